// A mistake in the input stops the run, with a message that says where it is.
import server/scenarios { run_command, write_file }
import ../main { example_names, example_policy, refusal, with_files }

test "a mistake in a file is reported with its place" with scenarios {
  with_files(() => {
    expect run_command("sizes policy x") == refusal("x: no such file or folder")
    write_file("x", "ä = ae")
    expect run_command("sizes x names") == refusal("x: a line such as \"max-length 63\" is needed")
    write_file("x", "foo Ann\nbar\n")
    expect run_command("sizes policy x") == refusal("x:2: a name needs an owner")
    write_file("x", [u8(0xe4), ' ', 'A'])
    expect run_command("sizes policy x") == refusal("x: it isn't UTF-8 text")
  })
}

test "a comment after an owner is a mistake, and doesn't make another owner" with scenarios {
  message = "an owner can't have # as a word: in a names file, a comment needs a line of its own"
  with_files(() => {
    write_file("x", "# Renewed in May\nbär Ann # renewed\n")
    expect run_command("check policy x baer Ann") == refusal("x:2: {message}")
    expect run_command("check policy names mär 'Customer # 12'")
      == refusal("the application: {message}")
  })
}

test "a register whose lines end with a bare CR isn't taken for an empty one" with scenarios {
  with_files(() => {
    write_file("x", "# Names\rbär Ann\r")
    expect run_command("check policy x baer Eve")
      == refusal("x:1: lines have to end with LF or CR LF")
  })
}

test "a limit that's written with = isn't taken for a substitution" with scenarios {
  message = "a limit isn't a substitution: write it in the policy file, as in \"max-length 63\""
  with_files(() => {
    write_file("x", "max-length 9\nmin-length=4\nae -> x\noe -> x")
    write_file("y", "baer Ann")
    expect run_command("check x y boer Eve") == refusal("x:2: {message}")
    expect run_command("impact policy names 'max-length = 30'")
      == refusal("\"max-length = 30\": {message}")
  })
}

test "a day gets no report if a file can't be read whole" with scenarios {
  with_files(names: "bonn Ann\n", day: "bär Ann\n", () => {
    expect run_command("apply policy names x") == refusal("x: no such file or folder")
    write_file("x", [u8(0xe4), ' ', 'A'])
    expect run_command("apply policy names x") == refusal("x: it isn't UTF-8 text")
    write_file("x", "bär Ann\nköln Bob\rbonn Cy\n")
    expect run_command("apply policy names x") == refusal("x:2: lines have to end with LF or CR LF")
    write_file("x", "bonn\n")
    expect run_command("apply policy x day") == refusal("x:1: a name needs an owner")
    expect run_command("apply policy x missing") == refusal("x:1: a name needs an owner")
  })
}

// Changes one byte of a valid input, or truncates the input there.
test "a damaged file is either read or refused" (is_policy: Bool, position: u16, new_byte: u8?)
    with scenarios {
  var damaged = copy (if is_policy { example_policy } else { example_names }).bytes
  index = Int(position) % damaged.size
  if new_byte is some(byte) { damaged[index] = byte } else { damaged.truncate(index) }
  with_files(() => {
    write_file(if is_policy { "policy" } else { "names" }, damaged)
    result = run_command("sizes policy names")
    expect result.exit_code == if result.stdout.is_empty() { 2 } else { 0 }
  })
}

test "a substitution whose sides are read the same is a mistake" with scenarios {
  with_files(policy: "max-length 63\n# Greek\nᾳ = αι\n", names: "αιδω Ann\n", () => {
    expect run_command("sizes policy names")
      == refusal("policy:3: a substitution has the same spelling twice")
  })
}
