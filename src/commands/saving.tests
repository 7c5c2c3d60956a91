// What `apply --save` writes, when it refuses, and what's left after faults and races.
import server/scenarios { CommandResult, read_file, run_command, start_command, write_file }
import ../main { costly_name, overlapping_policy, refusal, with_files }

fn lost_lines(file: Str) -> CommandResult {
  refusal("{file}: nothing was saved, because lines in it would be lost")
}

test "saving keeps the register as it was typed, and adds each allowed name once" with scenarios {
  names = "# The register\nmüller   Müller GmbH"
  applications =
    "BÄR   Ann   Lee\r\nbaer Bob\r\nmüller Müller GmbH\r\nmueller Müller GmbH\r\nbär Ann Lee\r\n"
  stdout = """
    5 applications: 4 allowed, 1 blocked, 0 refused.
    Newly reserved: 2 spellings.
    line 1: Allowed: bär (Ann Lee) would reserve 2 spellings.
    line 2: Blocked: baer (Bob) clashes with 1 name.
      with bär (Ann Lee) it shares 2 spellings: baer, bär
    line 3: Allowed: müller (Müller GmbH) would reserve 2 spellings.
    line 4: Allowed: mueller (Müller GmbH) would reserve 2 spellings.
    line 5: Allowed: bär (Ann Lee) would reserve 2 spellings.

    """
  sizes = """
    Name     Owner        Spellings
    müller   Müller GmbH          2
    bär      Ann Lee              2
    mueller  Müller GmbH          2

    """
  file = each("names", "new")
  with_files(names: names, day: applications, () => {
    expect run_command("apply policy names day") == CommandResult { exit_code: 1, stdout }
    expect read_file("names") == names
    expect run_command("apply policy names day --save {file}")
      == CommandResult { exit_code: 1, stdout }
    expect read_file(file) == "{names}\nbär Ann Lee\nmueller Müller GmbH\n"
    expect run_command("sizes policy {file}") == CommandResult { stdout: sizes }
    expect file == "names" or read_file("names") == names
  })
}

test "the register is saved even if nothing is added" with scenarios {
  names = "\u{feff}# Names\r\nbär Ann"
  with_files(names: names, day: "baer Bob\nbär Ann\n", () => {
    if each(none, some(""), some("\u{feff}# Names")) is some(earlier) { write_file("new", earlier) }
    expect run_command("apply policy names day --save new").exit_code == 1
    expect read_file("new") == names
  })
}

test "a save is refused if it would wipe out the register or the policy" with scenarios {
  (operands, file) = each(("day names", "names"), ("names day", "policy"), ("names day", "day"))
  with_files(names: "müller Ann\nbonn Cy\n", day: "mueller Eve\nkiel Dee\n", () => {
    before = read_file(file)
    expect run_command("apply policy {operands} --save {file}") == lost_lines(file)
    expect read_file(file) == before
  })
}

test "an earlier copy takes one day's names, twice over, but not another day's" with scenarios {
  stdout = """
    2 applications: 1 allowed, 1 blocked, 0 refused.
    Newly reserved: 1 spelling.
    line 1: Blocked: mueller (Eve) clashes with 1 name.
      with müller (Ann) it shares 2 spellings: mueller, müller
    line 2: Allowed: kiel (Dee) would reserve 1 spelling.

    """
  with_files(names: "müller Ann\nbonn Cy\n", day: "mueller Eve\nkiel Dee\n", () => {
    write_file("copy", "müller Ann\n")
    write_file("later", "ulm Fay\n")
    for _ in 0..2 {
      expect run_command("apply policy names day --save copy")
        == CommandResult { exit_code: 1, stdout }
    }

    expect run_command("apply policy names later --save copy") == lost_lines("copy")
    expect read_file("copy") == "müller Ann\nbonn Cy\nkiel Dee\n"
  })
}

test "a save doesn't make the file's last line longer" with scenarios {
  with_files(names: "müller Anna\n", day: "ulm Fay\n", () => {
    write_file("copy", "müller Ann")
    expect run_command("apply policy names day --save copy") == lost_lines("copy")
    expect read_file("copy") == "müller Ann"
  })
}

// FILE has the start of what would be saved, cut at any byte, and perhaps something else after it.
test "a save goes ahead just if each of the file's lines stays as it is" with scenarios {
  set_time_limit(120s)
  names = "# Ü\r\nbär A\n\nulm Bo"
  saved = "{names}\nbonn C\n"
  held = concat([saved.bytes[..each(0..=saved.size)], each("", "\n", "\r", "x")])
  text = held.utf8_lossy()
  lines = text.trim_suffix("\r").lines()
  loses_nothing = saved.bytes.starts_with(held) and saved.lines().first_items(lines.size) == lines
  with_files(names: names, day: "bonn C\n", () => {
    write_file("copy", held)
    result = run_command("apply policy names day --save copy")
    if loses_nothing {
      expect result.exit_code == 0 and read_file("copy") == saved
    } else {
      expect result == lost_lines("copy") and scenarios.read_file_bytes("copy") == held
    }
  })
}

test "a run that stops leaves the file as it was" with scenarios {
  set_time_limit(120s)
  with_files(names: "müller Müller GmbH\n", day: "bär Ann\nköln Bob\rbonn Cy\n", () => {
    expect run_command("apply policy names day --save names")
      == refusal("day:2: lines have to end with LF or CR LF")
    expect read_file("names") == "müller Müller GmbH\n"

    write_file("policy", "{overlapping_policy}o -> a\nu -> a\n")
    write_file("names", "{costly_name} Eve\n")
    write_file("day", "paris Ann\n{"a".repeat(63)} Bob\n")
    expect run_command("apply policy names day --save new")
      == refusal("{costly_name} is too costly to count")
    expect read_file("new") is none
  })
}

test "there's no report if the register can't be saved" with scenarios {
  with_files(names: "bonn Ann\n", day: "bär Ann\n", () => {
    expect run_command("apply policy names day --save x/new")
      == refusal("x/new: no such file or folder")
  })
}

test "wherever the disk fails, the file changes just if there's a report" with scenarios {
  (file, change) = (each("names", "new"), each(0..=20))
  with_files(names: "bonn Ann\n", day: "bär Ann\n", () => {
    before = read_file(file)
    scenarios.main_host().edit_disk(disk => { disk.failing_changes = [change] })
    result = run_command("apply policy names day --save {file}")
    if result.exit_code == 2 {
      expect result.stdout == "" and read_file(file) == before
      expect change < 20  // So no change was left out.
    } else {
      expect result.exit_code == 0 and read_file(file) == "bonn Ann\nbär Ann\n"
    }
  })
}

test "the register is saved whole or not at all" with scenarios {
  set_time_limit(120s)
  with_files(names: "bonn Ann", day: "bär Ann\nköln Bob\n", () => {
    scenarios.check_all_or_nothing("apply policy names day --save names")
  })
}

test "two runs that save to one register lose no name, and let in no clash" with scenarios {
  set_time_limit(120s)
  with_files(names: "bonn Ann\n", day: "grünkohl Ann\nbär Ann\n", () => {
    write_file("other", "gruenkohl Bob\nköln Bob\n")
    scenarios.check_concurrent(
      "apply policy names day --save names",
      "apply policy names other --save names",
    )
  })
}

test "of two days that are saved to one new file at once, the later is refused" with scenarios {
  set_time_limit(120s)
  with_files(names: "bonn Ann\n", day: "bär Ann\n", () => {
    write_file("other", "köln Bob\n")
    first = start_command("apply policy names day --save new")
    second = start_command("apply policy names other --save new")
    codes = [first.wait_for_exit(1m), second.wait_for_exit(1m)]
    expect codes.has(0) and codes.has(2)
    expect read_file("new") == "bonn Ann\n{if codes[0] == 0 { "bär Ann" } else { "köln Bob" }}\n"
  })
}
