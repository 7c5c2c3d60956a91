// These tests run the real main on a simulated machine.
import server/scenarios { CommandResult, read_file, run_command, start_command, write_file }
import ./model
import ./samples

// The example's table is German, and its names have from 3 to 20 letters.
const example_policy: Str = embed "../example/policy.txt"
const example_names: Str = embed "../example/names.txt"

// The overlapping substitutions make this name meet the limit on work.
const overlapping_policy = "max-length 63\no = oo = ou = u\nu = uu = w\n"
const costly_name = "oouuuououuoooooouuuuuouoououuouuuuuouuooooouoooouououoouuooouou"

// Runs the scene on a machine that has the files "policy", "names" and "day".
fn with_files(
  policy: Str = example_policy,
  names: Str = example_names,
  day: Str = "",
  scene: fn(),
) {
  files = [("policy", policy.bytes), ("names", names.bytes), ("day", day.bytes)]
  scenarios.run(main, autostart: false, files: files, scene)
}

fn refusal(message: Str) -> CommandResult {
  CommandResult { exit_code: 2, stderr: "variants: {message}\n" }
}

test "sizes lists each name's bundle, in the file's order" with scenarios {
  expected = """
    Name                 Owner         Spellings
    müller               Müller GmbH           2
    mueller              Anna Mueller          2
    straße               City of Bonn          2
    strasse              City of Bonn          2
    flussschifffahrt     Rhein AG              3
    größenmaßstäbe       Institut Maß         16
    süßwarengroßhändler  Zucker KG             5
    søren                Søren Holm            1
    sören                Sören Brandt          2

    """
  with_files(() => {
    expect run_command("sizes policy names") == CommandResult { stdout: expected }
  })
}

test "clashes lists the names of different owners that share spellings" with scenarios {
  expected = """
    1 clash among 9 names.
      müller (Müller GmbH) and mueller (Anna Mueller) share 2 spellings: mueller, müller

    """
  with_files(() => {
    expect run_command("clashes policy names") == CommandResult { exit_code: 1, stdout: expected }
    write_file("empty", "")
    expect run_command("clashes policy empty")
      == CommandResult { stdout: "0 clashes among 0 names.\n" }
  })
}

test "an application that clashes is blocked, and the spellings are shown" with scenarios {
  expected = """
    Blocked: größenmassstaebe (Eve) clashes with 1 name.
      with größenmaßstäbe (Institut Maß) it shares 16 spellings: groessenmassstaebe and 15 more

    """
  with_files(() => {
    expect run_command("check policy names Größenmassstaebe Eve --show 1")
      == CommandResult { exit_code: 1, stdout: expected }
    expect run_command("check policy names müller Eve").stdout.lines().size == 3
  })
}

test "an owner's own names don't block an application" with scenarios {
  with_files(() => {
    expect run_command("check policy names soeren 'Sören Brandt'")
      == CommandResult { stdout: "Allowed: soeren (Sören Brandt) would reserve 2 spellings.\n" }
    expect run_command("check policy names soeren 'Søren Holm'").exit_code == 1
  })
}

test "an invisible character doesn't turn an owner into their own rival" with scenarios {
  with_files(() => {
    write_file("x", "bär Ann\u{200b}")
    expect run_command("check policy x baer Ann")
      == CommandResult { stdout: "Allowed: baer (Ann) would reserve 2 spellings.\n" }
  })
}

test "a comment after an owner is a mistake, and doesn't make another owner" with scenarios {
  message = "an owner can't have # as a word: in a names file, a comment needs a line of its own"
  with_files(() => {
    write_file("x", "# Renewed in May\nbär Ann # renewed\n")
    expect run_command("check policy x baer Ann") == refusal("x:2: {message}")
    expect run_command("check policy names mär 'Customer # 12'")
      == refusal("the application: {message}")
  })
}

test "a # that's part of a longer word is part of the owner" with scenarios {
  expected = """
    1 clash among 4 names.
      bär (Customer #12) and baer (Customer #13) share 2 spellings: baer, bär

    """
  with_files(() => {
    write_file("x", "bär Customer #12\nbaer Customer #13\nmär C# Ltd\nmaer C# Ltd\n")
    expect run_command("clashes policy x") == CommandResult { exit_code: 1, stdout: expected }
  })
}

test "a spelling that starts with xn-- blocks nobody" with scenarios {
  with_files(policy: "max-length 63\ny -> x\nz -> x\n", names: "yn--abc Ann\n", () => {
    expect run_command("check policy names zn--abc Eve")
      == CommandResult { stdout: "Allowed: zn--abc (Eve) would reserve 1 spelling.\n" }
    write_file("names", "yn--abc Ann\nzn--abc Eve\n")
    expect run_command("clashes policy names")
      == CommandResult { stdout: "0 clashes among 2 names.\n" }
  })
}

test "a spelling that starts with xn-- isn't counted, whatever wrote it" with scenarios {
  expected = """
    Name     Owner  Spellings
    xn-bär   Ann            2
    axn-bär  Bob            4
    ksn-b    Eve            3
    ab-cd    Eve            2

    """
  rules = "max-length 63\n- -> --\nä = ae\nks -> x\n"
  names = "xn-bär Ann\naxn-bär Bob\nksn-b Eve\nab-cd Eve\n"
  with_files(policy: rules, names: names, () => {
    expect run_command("sizes policy names") == CommandResult { stdout: expected }
  })
}

test "a spelling that starts with xn-- is no part of an impact" with scenarios {
  expected = """
    Bundles that grow: 2 of 4
      yn-abc (Ann) from 2 to 3 spellings
      zn-abc (Bob) from 2 to 3 spellings
    New clashes: 0
    Existing clashes that grow: 1
      yn-abc (Ann) and zn-abc (Bob) from 2 to 3 spellings: xn-abc, yn-abc, zn-abc

    """
  rules = "max-length 63\ny = z\n"
  names = "yn--abc Ann\nzn--abc Bob\nyn-abc Ann\nzn-abc Bob\n"
  with_files(policy: rules, names: names, () => {
    expect run_command("impact policy names 'x = y = z'") == CommandResult { stdout: expected }
  })
}

test "an application that's too costly to count gets no verdict" with scenarios {
  set_time_limit(120s)
  with_files(policy: overlapping_policy, names: "tokyo Ann\n", () => {
    expect run_command("check policy names {costly_name} Eve")
      == refusal("{costly_name} is too costly to count")
  })
}

test "a shorter name under the same table gets its exact count" with scenarios {
  name = "oououuuuoououuouuoouoooououoou"
  stdout = "Allowed: {name} (Eve) would reserve 782,906,435,093,340,906 spellings.\n"
  with_files(policy: overlapping_policy, names: "tokyo Ann\n", () => {
    expect run_command("check policy names {name} Eve") == CommandResult { stdout }
  })
}

test "an application has to be a valid name" with scenarios {
  with_files(() => {
    too_short = "Refused: öl (Eve) has 2 letters, and a name must have 3 to 20.\n"
    expect run_command("check policy names öl Eve")
      == CommandResult { exit_code: 1, stdout: too_short }
    expect run_command("check policy names oel.de Eve")
      == refusal("the application: a name can't have a dot, so leave off the registry's ending")
    expect run_command("check policy names oel ' '")
      == refusal("the application: a name needs an owner")
    expect run_command("check policy names müller Eve --show 0").exit_code == 2
  })
}

test "one owner's many spellings each clash with another's, in the file's order" with scenarios {
  stdout = """
    6 clashes among 6 names.
      été (Ann) and ète (Eve) share 25 spellings: ete and 24 more
      été (Ann) and ete (Eve) share 25 spellings: ete and 24 more
      ete (Ann) and ète (Eve) share 25 spellings: ete and 24 more
      ete (Ann) and ete (Eve) share 25 spellings: ete and 24 more
      ète (Eve) and ëtë (Ann) share 25 spellings: ete and 24 more
      ëtë (Ann) and ete (Eve) share 25 spellings: ete and 24 more

    """
  names = "été Ann\nete Ann\nlyon Bob\nète Eve\nëtë Ann\nete Eve\n"
  with_files(policy: "max-length 63\ne = é = è = ê = ë\n", names: names, () => {
    expect run_command("clashes policy names --show 1") == CommandResult { exit_code: 1, stdout }
  })
}

test "the total follows the table, and doesn't widen it" with scenarios {
  stdout = """
    Name    Owner  Spellings
    müller  Ann            2
    größe   Bob            4
    bonn    Cy             1
    Reserved in all: 7 spellings for 3 names.

    """
  with_files(names: "müller Ann\ngröße Bob\nbonn Cy\n", () => {
    expect run_command("sizes policy names --total") == CommandResult { stdout }
  })
}

test "a total may be of one name, or none" with scenarios {
  stdout = """
    Name  Owner  Spellings
    bonn  Cy             1
    Reserved in all: 1 spelling for 1 name.

    """
  with_files(names: "bonn Cy\n", () => {
    expect run_command("sizes --total policy names") == CommandResult { stdout }
    write_file("names", "# Nothing is registered yet\n")
    expect run_command("sizes policy names --total") == CommandResult {
      stdout: "Name  Owner  Spellings\nReserved in all: 0 spellings for 0 names.\n",
    }
  })
}

test "a name that reserves nothing is one of the total's names" with scenarios {
  stdout = """
    Name       Owner  Spellings
    ab         Ann            0
    grüße      Bob            3
    tü         Cy             1
    wuppertal  Dee            0
    Reserved in all: 4 spellings for 4 names.

    """
  names = "ab Ann\ngrüße Bob\ntü Cy\nwuppertal Dee\n"
  with_files(policy: "min-length 3\nmax-length 6\nü = ue\nß = ss\n", names: names, () => {
    expect run_command("sizes policy names --total") == CommandResult { stdout }
  })
}

test "the total counts a spelling once, and a name once for each of its rows" with scenarios {
  stdout = """
    Name     Owner  Spellings
    müller   Ann            2
    mueller  Ann            2
    müller   Bob            2
    Reserved in all: 2 spellings for 3 names.

    """
  with_files(names: "müller Ann\nmueller Ann\nmüller Bob\nMüller Ann\n", () => {
    expect run_command("sizes policy names --total") == CommandResult { stdout }
  })
}

test "the total is never rounded" with scenarios {
  (first, second) = ("e".repeat(40), "a".repeat(63))
  stdout = """
    {"Name".pad_end(63)}  Owner                   Spellings
    {first.pad_end(63)}  Ann    12,157,665,459,056,928,801
    {second}  Bob     9,223,372,036,854,775,808
    {"lyon".pad_end(63)}  Cy                              1
    Reserved in all: 21,381,037,495,911,704,610 spellings for 3 names.

    """
  rules = "max-length 63\ne = é = è\na = à\n"
  names = "{first} Ann\n{second} Bob\nlyon Cy\n"
  with_files(policy: rules, names: names, () => {
    expect run_command("sizes policy names --total") == CommandResult { stdout }
  })
}

test "a mistake or a costly name leaves neither the table nor the total" with scenarios {
  set_time_limit(120s)
  with_files(names: "müller Ann\nköln.de Bob\n", () => {
    expect run_command("sizes policy names --total")
      == refusal("names:2: a name can't have a dot, so leave off the registry's ending")
    write_file("policy", overlapping_policy)
    write_file("names", "paris Ann\n{costly_name} Eve\n")
    expect run_command("sizes policy names --total")
      == refusal("{costly_name} is too costly to count")
  })
}

test "only sizes takes --total, and its help says so" with scenarios {
  (command, operands) =
    each(("clashes", ""), ("check", "bonn Eve"), ("apply", "names"), ("impact", "ø=oe"))
  with_files(() => {
    result = run_command("{command} policy names {operands} --total")
    expect result.exit_code == 2 and result.stdout == "" and result.stderr.contains("--total")
    expect run_command("sizes --help").stdout.contains("--total")
  })
}

test "each application gets a verdict, and a bad one doesn't hold up the rest" with scenarios {
  applications = """
    # Thursday
    grünkohl Ann
    Gruenkohl Bob

    mueller Eve
    ab Eve
    köln.de Eve
    bonn
    bonn Cy # paid
    bonn Dee

    """
  stdout = """
    8 applications: 2 allowed, 2 blocked, 4 refused.
    Newly reserved: 3 spellings.
    line 2: Allowed: grünkohl (Ann) would reserve 2 spellings.
    line 3: Blocked: gruenkohl (Bob) clashes with 1 name.
      with grünkohl (Ann) it shares 2 spellings: gruenkohl, grünkohl
    line 5: Blocked: mueller (Eve) clashes with 1 name.
      with müller (Müller GmbH) it shares 2 spellings: mueller, müller
    line 6: Refused: ab (Eve) has 2 letters, and a name must have 3 to 20.
    line 7: Refused: a name can't have a dot, so leave off the registry's ending
    line 8: Refused: a name needs an owner
    line 9: Refused: an owner can't have # as a word: in a names file, a comment needs a line of its own
    line 10: Allowed: bonn (Dee) would reserve 1 spelling.

    """
  with_files(names: "müller Müller GmbH\n", day: applications, () => {
    expect run_command("apply policy names day") == CommandResult { exit_code: 1, stdout }
  })
}

test "only an application that's allowed blocks later ones" with scenarios {
  applications = "möller Bob\nmoller Cy\nmöller Dee\nmöller Ann\nmöller Bob\ntür Bob\ntuer Cy\n"
  stdout = """
    7 applications: 2 allowed, 5 blocked, 0 refused.
    Newly reserved: 3 spellings.
    line 1: Blocked: möller (Bob) clashes with 1 name.
      with moeller (Ann) it shares 1 spelling: moeller
    line 2: Allowed: moller (Cy) would reserve 1 spelling.
    line 3: Blocked: möller (Dee) clashes with 2 names.
      with moeller (Ann) it shares 1 spelling: moeller
      with moller (Cy) it shares 1 spelling: moller
    line 4: Blocked: möller (Ann) clashes with 1 name.
      with moller (Cy) it shares 1 spelling: moller
    line 5: Blocked: möller (Bob) clashes with 2 names.
      with moeller (Ann) it shares 1 spelling: moeller
      with moller (Cy) it shares 1 spelling: moller
    line 6: Allowed: tür (Bob) would reserve 2 spellings.
    line 7: Blocked: tuer (Cy) clashes with 1 name.
      with tür (Bob) it shares 2 spellings: tuer and 1 more

    """
  rules = "max-length 20\nö -> oe\nö -> o\nü = ue\n"
  names = "moeller Ann\n"
  with_files(policy: rules, names: names, day: applications, () => {
    expect run_command("apply policy names day --show 1") == CommandResult { exit_code: 1, stdout }
  })
}

test "an owner's overlapping bundles count once, and not for what's registered" with scenarios {
  applications = "grüße Ann\ngrueße Ann\ngrüße Ann\ngrüsse Ann\nsüß Bob\n"
  stdout = """
    5 applications: 5 allowed, 0 blocked, 0 refused.
    Newly reserved: 6 spellings.
    line 1: Allowed: grüße (Ann) would reserve 3 spellings.
    line 2: Allowed: grueße (Ann) would reserve 3 spellings.
    line 3: Allowed: grüße (Ann) would reserve 3 spellings.
    line 4: Allowed: grüsse (Ann) would reserve 1 spelling.
    line 5: Allowed: süß (Bob) would reserve 4 spellings.

    """
  rules = "max-length 6\nü = ue\nß -> ss\n"
  names = "grüsse Ann\n"
  with_files(policy: rules, names: names, day: applications, () => {
    expect run_command("apply policy names day") == CommandResult { stdout }
  })
}

test "new spellings are counted exactly, though they're too many to list" with scenarios {
  (plain, grave, acute) = ("e".repeat(40), "è".repeat(40), "é".repeat(40))
  applications = "{grave} Ann\n{acute} Ann\n"
  stdout = """
    2 applications: 2 allowed, 0 blocked, 0 refused.
    Newly reserved: 12,157,664,359,545,301,025 spellings.
    line 1: Allowed: {grave} (Ann) would reserve 12,157,665,459,056,928,801 spellings.
    line 2: Allowed: {acute} (Ann) would reserve 1,099,511,627,776 spellings.

    """
  rules = "max-length 63\ne = é\nè -> e\nè -> é\n"
  names = "{plain} Ann\n"
  with_files(policy: rules, names: names, day: applications, () => {
    expect run_command("apply policy names day") == CommandResult { stdout }
  })
}

test "an application that's too costly to count doesn't hold up the rest" with scenarios {
  set_time_limit(120s)
  applications = "{costly_name} Eve\nrom Bob\nrum Cy\n"
  stdout = """
    3 applications: 1 allowed, 1 blocked, 1 refused.
    Newly reserved: 4 spellings.
    line 1: Refused: {costly_name} is too costly to count
    line 2: Allowed: rom (Bob) would reserve 4 spellings.
    line 3: Blocked: rum (Cy) clashes with 1 name.
      with rom (Bob) it shares 4 spellings: rom, room, roum and 1 more

    """
  with_files(policy: overlapping_policy, names: "paris Ann\n", day: applications, () => {
    expect run_command("apply policy names day") == CommandResult { exit_code: 1, stdout }
  })
}

test "an old Cyrillic letter or an iota subscript doesn't make another name" with scenarios {
  applications =
    "м\u{1c82}сква Eve\nαιδω Eve\nᾴδω Bob\nα\u{345}\u{301}δω Eve\nοδοσ Eve\nstrasse Eve\n"
  stdout = """
    6 applications: 3 allowed, 3 blocked, 0 refused.
    Newly reserved: 3 spellings.
    line 1: Blocked: москва (Eve) clashes with 1 name.
      with москва (Ann) it shares 1 spelling: москва
    line 2: Blocked: αιδω (Eve) clashes with 1 name.
      with αιδω (Ann) it shares 1 spelling: αιδω
    line 3: Allowed: άιδω (Bob) would reserve 1 spelling.
    line 4: Blocked: άιδω (Eve) clashes with 1 name.
      with άιδω (Bob) it shares 1 spelling: άιδω
    line 5: Allowed: οδοσ (Eve) would reserve 1 spelling.
    line 6: Allowed: strasse (Eve) would reserve 1 spelling.

    """
  rules = "max-length 63\n"
  names = "москва Ann\nᾳδω Ann\nοδος Ann\nstraße Ann\n"
  with_files(policy: rules, names: names, day: applications, () => {
    expect run_command("apply policy names day") == CommandResult { exit_code: 1, stdout }
  })
}

test "an iota subscript is a letter to the table and to the limits" with scenarios {
  stdout = """
    Name   Owner  Spellings
    ωιδη   Ann            2
    ωιδης  Bob            1
    тот    Cy             1
    тот    Dee            1
    Reserved in all: 4 spellings for 4 names.

    """
  names = "ῳδη Ann\nωιδη Ann\nῳδης Bob\n\u{1c84}\u{1c82}\u{1c85} Cy\nтот Dee\n"
  with_files(policy: "max-length 4\nῳ = ω\n", names: names, () => {
    expect run_command("sizes policy names --total") == CommandResult { stdout }
  })
}

test "each command gives the same report however a letter was typed" with scenarios {
  set_time_limit(120s)
  (usual, typed) =
    each(("т", "\u{1c85}"), ("ӧ", "\u{1c82}\u{308}"), ("ἄι", "ᾌ"), ("ῶι", "ω\u{345}\u{342}"))
  command = each(
    "sizes policy names --total",
    "clashes policy names",
    "check policy names a*b Eve",
    "apply policy names day",
    "impact policy names *=y",
  )
  var reports = List<CommandResult>()
  for letter in [usual, typed] {
    names = "a{letter}b Ann\na{usual}b Ann\na{usual}b Bob\naxb Cy\nayb Dee\n"
    day = "a{letter}b Eve\n{usual} Eve\n{letter} Fay\n"
    with_files(policy: "max-length 9\n{letter} -> x\n", names: names, day: day, () => {
      reports.push(run_command(command.replace("*", letter)))
    })
  }

  expect reports[0].stderr == "" and reports[1] == reports[0]
}

test "a day may have one application, or none" with scenarios {
  stdout = """
    1 application: 1 allowed, 0 blocked, 0 refused.
    Newly reserved: 1 spelling.
    line 1001: Allowed: bonn (Ann) would reserve 1 spelling.

    """
  with_files(names: "", day: "{"\n".repeat(1000)}bonn Ann", () => {
    expect run_command("apply policy names day") == CommandResult { stdout }
    write_file("day", "# Sunday\n")
    expect run_command("apply policy names day") == CommandResult {
      stdout: "0 applications: 0 allowed, 0 blocked, 0 refused.\nNewly reserved: 0 spellings.\n",
    }
  })
}

test "a day gets no report if a file can't be read whole" with scenarios {
  with_files(names: "bonn Ann\n", day: "bär Ann\n", () => {
    expect run_command("apply policy names x") == refusal("x: no such file or folder")
    write_file("x", [u8(0xe4), ' ', 'A'])
    expect run_command("apply policy names x") == refusal("x: it isn't UTF-8 text")
    write_file("x", "bär Ann\nköln Bob\rbonn Cy\n")
    expect run_command("apply policy names x") == refusal("x:2: lines have to end with LF or CR LF")
    write_file("x", "bonn\n")
    expect run_command("apply policy x day") == refusal("x:1: a name needs an owner")
    expect run_command("apply policy x missing") == refusal("x:1: a name needs an owner")
  })
}

test "saving keeps the register as it was typed, and adds each allowed name once" with scenarios {
  names = "# The register\nmüller   Müller GmbH"
  applications =
    "BÄR   Ann   Lee\r\nbaer Bob\r\nmüller Müller GmbH\r\nmueller Müller GmbH\r\nbär Ann Lee\r\n"
  stdout = """
    5 applications: 4 allowed, 1 blocked, 0 refused.
    Newly reserved: 2 spellings.
    line 1: Allowed: bär (Ann Lee) would reserve 2 spellings.
    line 2: Blocked: baer (Bob) clashes with 1 name.
      with bär (Ann Lee) it shares 2 spellings: baer, bär
    line 3: Allowed: müller (Müller GmbH) would reserve 2 spellings.
    line 4: Allowed: mueller (Müller GmbH) would reserve 2 spellings.
    line 5: Allowed: bär (Ann Lee) would reserve 2 spellings.

    """
  sizes = """
    Name     Owner        Spellings
    müller   Müller GmbH          2
    bär      Ann Lee              2
    mueller  Müller GmbH          2

    """
  file = each("names", "new")
  with_files(names: names, day: applications, () => {
    expect run_command("apply policy names day") == CommandResult { exit_code: 1, stdout }
    expect read_file("names") == names
    expect run_command("apply policy names day --save {file}")
      == CommandResult { exit_code: 1, stdout }
    expect read_file(file) == "{names}\nbär Ann Lee\nmueller Müller GmbH\n"
    expect run_command("sizes policy {file}") == CommandResult { stdout: sizes }
    expect file == "names" or read_file("names") == names
  })
}

test "the register is saved even if nothing is added" with scenarios {
  names = "\u{feff}# Names\r\nbär Ann"
  with_files(names: names, day: "baer Bob\nbär Ann\n", () => {
    if each(none, some(""), some("\u{feff}# Names")) is some(earlier) { write_file("new", earlier) }
    expect run_command("apply policy names day --save new").exit_code == 1
    expect read_file("new") == names
  })
}

fn lost_lines(file: Str) -> CommandResult {
  refusal("{file}: nothing was saved, because lines in it would be lost")
}

test "a save is refused if it would wipe out the register or the policy" with scenarios {
  (operands, file) = each(("day names", "names"), ("names day", "policy"), ("names day", "day"))
  with_files(names: "müller Ann\nbonn Cy\n", day: "mueller Eve\nkiel Dee\n", () => {
    before = read_file(file)
    expect run_command("apply policy {operands} --save {file}") == lost_lines(file)
    expect read_file(file) == before
  })
}

test "an earlier copy takes one day's names, twice over, but not another day's" with scenarios {
  stdout = """
    2 applications: 1 allowed, 1 blocked, 0 refused.
    Newly reserved: 1 spelling.
    line 1: Blocked: mueller (Eve) clashes with 1 name.
      with müller (Ann) it shares 2 spellings: mueller, müller
    line 2: Allowed: kiel (Dee) would reserve 1 spelling.

    """
  with_files(names: "müller Ann\nbonn Cy\n", day: "mueller Eve\nkiel Dee\n", () => {
    write_file("copy", "müller Ann\n")
    write_file("later", "ulm Fay\n")
    for _ in 0..2 {
      expect run_command("apply policy names day --save copy")
        == CommandResult { exit_code: 1, stdout }
    }

    expect run_command("apply policy names later --save copy") == lost_lines("copy")
    expect read_file("copy") == "müller Ann\nbonn Cy\nkiel Dee\n"
  })
}

test "a save doesn't make the file's last line longer" with scenarios {
  with_files(names: "müller Anna\n", day: "ulm Fay\n", () => {
    write_file("copy", "müller Ann")
    expect run_command("apply policy names day --save copy") == lost_lines("copy")
    expect read_file("copy") == "müller Ann"
  })
}

// FILE has the start of what would be saved, cut at any byte, and perhaps something else after it.
test "a save goes ahead just if each of the file's lines stays as it is" with scenarios {
  set_time_limit(120s)
  names = "# Ü\r\nbär A\n\nulm Bo"
  saved = "{names}\nbonn C\n"
  held = concat([saved.bytes[..each(0..=saved.size)], each("", "\n", "\r", "x")])
  text = held.utf8_lossy()
  lines = text.trim_suffix("\r").lines()
  loses_nothing = saved.bytes.starts_with(held) and saved.lines().first_items(lines.size) == lines
  with_files(names: names, day: "bonn C\n", () => {
    write_file("copy", held)
    result = run_command("apply policy names day --save copy")
    if loses_nothing {
      expect result.exit_code == 0 and read_file("copy") == saved
    } else {
      expect result == lost_lines("copy") and scenarios.read_file_bytes("copy") == held
    }
  })
}

test "a run that stops leaves the file as it was" with scenarios {
  set_time_limit(120s)
  with_files(names: "müller Müller GmbH\n", day: "bär Ann\nköln Bob\rbonn Cy\n", () => {
    expect run_command("apply policy names day --save names")
      == refusal("day:2: lines have to end with LF or CR LF")
    expect read_file("names") == "müller Müller GmbH\n"

    write_file("policy", "{overlapping_policy}o -> a\nu -> a\n")
    write_file("names", "{costly_name} Eve\n")
    write_file("day", "paris Ann\n{"a".repeat(63)} Bob\n")
    expect run_command("apply policy names day --save new")
      == refusal("{costly_name} is too costly to count")
    expect read_file("new") is none
  })
}

test "there's no report if the register can't be saved" with scenarios {
  with_files(names: "bonn Ann\n", day: "bär Ann\n", () => {
    expect run_command("apply policy names day --save x/new")
      == refusal("x/new: no such file or folder")
  })
}

test "wherever the disk fails, the file changes just if there's a report" with scenarios {
  (file, change) = (each("names", "new"), each(0..=20))
  with_files(names: "bonn Ann\n", day: "bär Ann\n", () => {
    before = read_file(file)
    scenarios.main_host().edit_disk(disk => { disk.failing_changes = [change] })
    result = run_command("apply policy names day --save {file}")
    if result.exit_code == 2 {
      expect result.stdout == "" and read_file(file) == before
      expect change < 20  // So no change was left out.
    } else {
      expect result.exit_code == 0 and read_file(file) == "bonn Ann\nbär Ann\n"
    }
  })
}

test "the register is saved whole or not at all" with scenarios {
  set_time_limit(120s)
  with_files(names: "bonn Ann", day: "bär Ann\nköln Bob\n", () => {
    scenarios.check_all_or_nothing("apply policy names day --save names")
  })
}

test "two runs that save to one register lose no name, and let in no clash" with scenarios {
  set_time_limit(120s)
  with_files(names: "bonn Ann\n", day: "grünkohl Ann\nbär Ann\n", () => {
    write_file("other", "gruenkohl Bob\nköln Bob\n")
    scenarios.check_concurrent(
      "apply policy names day --save names",
      "apply policy names other --save names",
    )
  })
}

test "of two days that are saved to one new file at once, the later is refused" with scenarios {
  set_time_limit(120s)
  with_files(names: "bonn Ann\n", day: "bär Ann\n", () => {
    write_file("other", "köln Bob\n")
    first = start_command("apply policy names day --save new")
    second = start_command("apply policy names other --save new")
    codes = [first.wait_for_exit(1m), second.wait_for_exit(1m)]
    expect codes.has(0) and codes.has(2)
    expect read_file("new") == "bonn Ann\n{if codes[0] == 0 { "bär Ann" } else { "köln Bob" }}\n"
  })
}

test "impact shows the bundles and the clashes that would grow" with scenarios {
  expected = """
    Bundles that grow: 3 of 9
      müller (Müller GmbH) from 2 to 4 spellings
      mueller (Anna Mueller) from 2 to 4 spellings
      søren (Søren Holm) from 1 to 2 spellings
    New clashes: 1
      søren (Søren Holm) and sören (Sören Brandt) share 1 spelling: soeren
    Existing clashes that grow: 1
      müller (Müller GmbH) and mueller (Anna Mueller) from 2 to 4 spellings: mueler and 3 more

    """
  with_files(() => {
    expect run_command("impact policy names 'ø = oe' 'll -> l' --show 1")
      == CommandResult { exit_code: 1, stdout: expected }
  })
}

test "a substitution that's in the table already has no impact" with scenarios {
  expected = "Bundles that grow: 0 of 9\nNew clashes: 0\nExisting clashes that grow: 0\n"
  with_files(() => {
    expect run_command("impact policy names ä=ae") == CommandResult { stdout: expected }
    expect run_command("impact policy names 'ä ='") == refusal("\"ä =\": a spelling is missing")
  })
}

test "a mistake in a file is reported with its place" with scenarios {
  with_files(() => {
    expect run_command("sizes policy x") == refusal("x: no such file or folder")
    write_file("x", "ä = ae")
    expect run_command("sizes x names") == refusal("x: a line such as \"max-length 63\" is needed")
    write_file("x", "foo Ann\nbar\n")
    expect run_command("sizes policy x") == refusal("x:2: a name needs an owner")
    write_file("x", [u8(0xe4), ' ', 'A'])
    expect run_command("sizes policy x") == refusal("x: it isn't UTF-8 text")
  })
}

test "a register whose lines end with a bare CR isn't taken for an empty one" with scenarios {
  with_files(() => {
    write_file("x", "# Names\rbär Ann\r")
    expect run_command("check policy x baer Eve")
      == refusal("x:1: lines have to end with LF or CR LF")
  })
}

test "a limit that's written with = isn't taken for a substitution" with scenarios {
  message = "a limit isn't a substitution: write it in the policy file, as in \"max-length 63\""
  with_files(() => {
    write_file("x", "max-length 9\nmin-length=4\nae -> x\noe -> x")
    write_file("y", "baer Ann")
    expect run_command("check x y boer Eve") == refusal("x:2: {message}")
    expect run_command("impact policy names 'max-length = 30'")
      == refusal("\"max-length = 30\": {message}")
  })
}

// Changes one byte of a valid input, or truncates the input there.
test "a damaged file is either read or refused" (is_policy: Bool, position: u16, new_byte: u8?)
    with scenarios {
  var damaged = copy (if is_policy { example_policy } else { example_names }).bytes
  index = Int(position) % damaged.size
  if new_byte is some(byte) { damaged[index] = byte } else { damaged.truncate(index) }
  with_files(() => {
    write_file(if is_policy { "policy" } else { "names" }, damaged)
    result = run_command("sizes policy names")
    expect result.exit_code == if result.stdout.is_empty() { 2 } else { 0 }
  })
}

test "lost output is reported" with scenarios {
  with_files(() => {
    process = start_command("sizes policy names")
    process.close_output()
    expect process.wait_for_exit(1m) == 3
  })
}

test "the help describes each command" with scenarios {
  with_files(() => {
    expect run_command("--help").stdout.contains("NAME OWNER        allow or block an application")
  })
}

// The proofs stop before the reports, so these tests compare all that's printed with the model.
type FewShown = Int where 1 <= it <= 5

fn spellings(count: Int) -> Text { count.with_noun("spelling", "spellings") }

fn shared(clash: model.Clash, show: Size) -> Text {
  hidden = clash.spellings.size - show
  more = if hidden > 0 { " and {hidden.with_commas()} more" } else { "" }
  "{spellings(clash.spellings.size)}: {clash.spellings.first_items(show).join(", ")}{more}"
}

fn clash_lines(found: [model.Clash], show: Size) -> Text {
  found.map(clash => "  {clash.first} and {clash.second} share {shared(clash, show)}\n").join("")
}

test "sizes prints the model's counts" (seed: u64) with scenarios {
  samples.Sample { world, entries } = samples.wide(seed)
  expected = Set.of(entries).map(entry => {
    "{entry.name} {entry.owner} {world.bundle(entry.name).size.with_commas()}"
  })

  with_files(policy: world.policy_file(), names: model.names_file(entries), () => {
    result = run_command("sizes policy names")
    expect result.exit_code == 0 and result.stderr == ""
    expect result.stdout.lines()[1..].map(line => line.words().list().join(" ")) == expected
  })
}

test "sizes --total adds the model's total to the same table" (seed: u64) with scenarios {
  set_time_limit(120s)
  samples.Sample { world, entries } = samples.wide(seed)
  names = Set.of(entries).size.with_noun("name", "names")
  line = "Reserved in all: {spellings(world.reserved(entries).size)} for {names}.\n"
  with_files(policy: world.policy_file(), names: model.names_file(entries), () => {
    stdout = run_command("sizes policy names").stdout + line
    expect run_command("sizes policy names --total") == CommandResult { stdout }
  })
}

test "clashes prints the model's clashes" (seed: u64, show: FewShown?) with scenarios {
  set_time_limit(120s)
  samples.Sample { world, entries } = samples.wide(seed)
  found = world.clashes(entries)
  names = Set.of(entries).size.with_noun("name", "names")
  stdout =
    "{found.size.with_noun("clash", "clashes")} among {names}.\n{clash_lines(found, show else 3)}"
  option = if show is some(count) { " --show {count}" } else { "" }
  with_files(policy: world.policy_file(), names: model.names_file(entries), () => {
    expect run_command("clashes policy names{option}")
      == CommandResult { exit_code: if found.is_empty() { 0 } else { 1 }, stdout }
  })
}

fn models_check(
  world: model.World,
  entries: [model.Entry],
  applicant: model.Entry,
  show: Size,
) -> CommandResult {
  label = applicant.label()
  match world.verdict(entries, applicant) {
    :allowed(size) => CommandResult {
      stdout: "Allowed: {label} would reserve {spellings(size)}.\n",
    }
    :bad_length => {
      length = applicant.name.char_count().with_noun("letter", "letters")
      limits = "{world.shortest} to {world.longest}"
      stdout = "Refused: {label} has {length}, and a name must have {limits}.\n"
      CommandResult { exit_code: 1, stdout }
    }
    :blocked(found) => {
      lines = found.map(clash => "  with {clash.second} it shares {shared(clash, show)}\n").join("")
      stdout = "Blocked: {label} clashes with {found.size.with_noun("name", "names")}.\n{lines}"
      CommandResult { exit_code: 1, stdout }
    }
  }
}

test "check prints the model's verdict" (seed: u64, show: FewShown) with scenarios {
  set_time_limit(120s)
  samples.Sample { world, entries } = samples.wide(seed)
  applicant = entries[0]
  with_files(policy: world.policy_file(), names: model.names_file(entries[1..]), () => {
    expect run_command("check policy names {applicant.name} {applicant.owner} --show {show}")
      == models_check(world, entries[1..], applicant, show)
  })
}

fn models_apply(
  world: model.World,
  entries: [model.Entry],
  applicants: [model.Entry],
  show: Size,
) -> CommandResult {
  var held = copy entries, verdicts = List<Text>()
  for at, applicant in applicants {
    checked = models_check(world, held, applicant, show)
    verdicts.push("line {at + 1}: {checked.stdout}")
    if checked.exit_code == 0 { held.push(applicant) }
  }

  fresh = world.reserved(held[entries.size..]).difference(world.reserved(entries))
  totals = ["Allowed", "Blocked", "Refused"].map(word => {
    "{verdicts.count(verdict => verdict.contains(word))} {word.lower_ascii()}"
  })

  stdout = "{applicants.size} applications: {totals.join(", ")}.\n"
    + "Newly reserved: {spellings(fresh.size)}.\n{verdicts.join("")}"
  CommandResult {
    exit_code: if held.size == entries.size + applicants.size { 0 } else { 1 },
    stdout,
  }
}

type Scripts = wide | joining | nearly_encoded

// Many of a sample's names are variants of the one before, so the register takes every third. With
// one owner nobody is blocked, and the bundles overlap the most.
fn draw_day(
  seed: u64,
  scripts: Scripts,
  has_one_owner: Bool,
) -> (samples.Sample, List<model.Entry>) {
  var sample = match scripts {
    :wide => samples.wide(seed)
    :joining => samples.joining(seed)
    :nearly_encoded => samples.nearly_encoded(seed)
  }

  if has_one_owner {
    for edit entry in sample.entries { entry.owner = "ann" }
  }

  entries = List.filled_by(5, at => sample.entries[3 * at + 1])
  (samples.Sample { world: sample.world, entries }, sample.entries + sample.entries[..3])
}

test "apply prints the model's verdicts and totals" (
  seed: u64,
  scripts: Scripts,
  has_one_owner: Bool,
  show: FewShown,
) with scenarios {
  set_time_limit(120s)
  (samples.Sample { world, entries }, applicants) = draw_day(seed, scripts, has_one_owner)
  rules = world.policy_file()
  names = model.names_file(entries)
  day = model.names_file(applicants)
  with_files(policy: rules, names: names, day: day, () => {
    expect run_command("apply policy names day --show {show}")
      == models_apply(world, entries, applicants, show)
  })
}

fn models_impact(
  current: model.World,
  proposed: model.World,
  entries: [model.Entry],
  show: Size,
) -> CommandResult {
  impact = model.impact(current, proposed, entries)
  grown = impact.grown.map(each => {
    "  {each.label} from {each.before.with_commas()} to {spellings(each.after)}\n"
  })

  wider = impact.wider_clashes.map(each => {
    pair = "{each.clash.first} and {each.clash.second}"
    "  {pair} from {each.before.with_commas()} to {shared(each.clash, show)}\n"
  })

  stdout = "Bundles that grow: {grown.size} of {Set.of(entries).size}\n{grown.join("")}"
    + "New clashes: {impact.new_clashes.size}\n{clash_lines(impact.new_clashes, show)}"
    + "Existing clashes that grow: {wider.size}\n{wider.join("")}"
  CommandResult { exit_code: if impact.new_clashes.is_empty() { 0 } else { 1 }, stdout }
}

test "impact prints the model's differences" (seed: u64, show: FewShown) with scenarios {
  set_time_limit(120s)
  samples.Sample { world, entries } = samples.wide(seed)
  added = world.rules.first_items(2)
  if added.is_empty() { return }
  current = model.World { ..world, rules: world.rules[added.size..] }
  proposals = added.map(rule => "'{rule.line()}'").join(" ")
  with_files(policy: current.policy_file(), names: model.names_file(entries), () => {
    expect run_command("impact policy names --show {show} -- {proposals}")
      == models_impact(current, world, entries, show)
  })
}
