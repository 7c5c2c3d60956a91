// Names and owners are the same to every command, however they were typed.
import server/scenarios { CommandResult, run_command, write_file }
import ../main { with_files }

test "an invisible character doesn't turn an owner into their own rival" with scenarios {
  with_files(() => {
    write_file("x", "bär Ann\u{200b}")
    expect run_command("check policy x baer Ann")
      == CommandResult { stdout: "Allowed: baer (Ann) would reserve 2 spellings.\n" }
  })
}

test "a # that's part of a longer word is part of the owner" with scenarios {
  expected = """
    1 clash among 4 names.
      bär (Customer #12) and baer (Customer #13) share 2 spellings: baer, bär

    """
  with_files(() => {
    write_file("x", "bär Customer #12\nbaer Customer #13\nmär C# Ltd\nmaer C# Ltd\n")
    expect run_command("clashes policy x") == CommandResult { exit_code: 1, stdout: expected }
  })
}

test "an old Cyrillic letter or an iota subscript doesn't make another name" with scenarios {
  applications =
    "м\u{1c82}сква Eve\nαιδω Eve\nᾴδω Bob\nα\u{345}\u{301}δω Eve\nοδοσ Eve\nstrasse Eve\n"
  stdout = """
    6 applications: 3 allowed, 3 blocked, 0 refused.
    Newly reserved: 3 spellings.
    line 1: Blocked: москва (Eve) clashes with 1 name.
      with москва (Ann) it shares 1 spelling: москва
    line 2: Blocked: αιδω (Eve) clashes with 1 name.
      with αιδω (Ann) it shares 1 spelling: αιδω
    line 3: Allowed: άιδω (Bob) would reserve 1 spelling.
    line 4: Blocked: άιδω (Eve) clashes with 1 name.
      with άιδω (Bob) it shares 1 spelling: άιδω
    line 5: Allowed: οδοσ (Eve) would reserve 1 spelling.
    line 6: Allowed: strasse (Eve) would reserve 1 spelling.

    """
  rules = "max-length 63\n"
  names = "москва Ann\nᾳδω Ann\nοδος Ann\nstraße Ann\n"
  with_files(policy: rules, names: names, day: applications, () => {
    expect run_command("apply policy names day") == CommandResult { exit_code: 1, stdout }
  })
}

test "an iota subscript is a letter to the table and to the limits" with scenarios {
  stdout = """
    Name   Owner  Spellings
    ωιδη   Ann            2
    ωιδης  Bob            1
    тот    Cy             1
    тот    Dee            1
    Reserved in all: 4 spellings for 4 names.

    """
  names = "ῳδη Ann\nωιδη Ann\nῳδης Bob\n\u{1c84}\u{1c82}\u{1c85} Cy\nтот Dee\n"
  with_files(policy: "max-length 4\nῳ = ω\n", names: names, () => {
    expect run_command("sizes policy names --total") == CommandResult { stdout }
  })
}

test "each command gives the same report however a letter was typed" with scenarios {
  set_time_limit(120s)
  (usual, typed) =
    each(("т", "\u{1c85}"), ("ӧ", "\u{1c82}\u{308}"), ("ἄι", "ᾌ"), ("ῶι", "ω\u{345}\u{342}"))
  command = each(
    "sizes policy names --total",
    "clashes policy names",
    "check policy names a*b Eve",
    "apply policy names day",
    "impact policy names *=y",
  )
  var reports = List<CommandResult>()
  for letter in [usual, typed] {
    names = "a{letter}b Ann\na{usual}b Ann\na{usual}b Bob\naxb Cy\nayb Dee\n"
    day = "a{letter}b Eve\n{usual} Eve\n{letter} Fay\n"
    with_files(policy: "max-length 9\n{letter} -> x\n", names: names, day: day, () => {
      reports.push(run_command(command.replace("*", letter)))
    })
  }

  expect reports[0].stderr == "" and reports[1] == reports[0]
}

test "an owner's case matters, but not its spacing or how it was typed" with scenarios {
  stdout = """
    2 clashes among 3 names.
      bär (Zoë Lee) and bär (zoë lee) share 2 spellings: baer, bär
      baer (Zoë Lee) and bär (zoë lee) share 2 spellings: baer, bär

    """
  rules = "max-length 63\r\nä = ae\r\n"
  names = "bär  Zoë   Lee\r\nbaer Zoe\u{308} L\u{200b}ee\r\nBÄR Zoë Lee\r\nbär zoë lee\r\n"
  with_files(policy: rules, names: names, () => {
    expect run_command("clashes policy names") == CommandResult { exit_code: 1, stdout }
  })
}
