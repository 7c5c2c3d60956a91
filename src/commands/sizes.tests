// `sizes`, with and without `--total`.
import server/scenarios { CommandResult, run_command, write_file }
import ../main { costly_name, overlapping_policy, refusal, with_files }

test "sizes lists each name's bundle, in the file's order" with scenarios {
  expected = """
    Name                 Owner         Spellings
    müller               Müller GmbH           2
    mueller              Anna Mueller          2
    straße               City of Bonn          2
    strasse              City of Bonn          2
    flussschifffahrt     Rhein AG              3
    größenmaßstäbe       Institut Maß         16
    süßwarengroßhändler  Zucker KG             5
    søren                Søren Holm            1
    sören                Sören Brandt          2

    """
  with_files(() => {
    expect run_command("sizes policy names") == CommandResult { stdout: expected }
  })
}

test "a spelling that starts with xn-- isn't counted, whatever wrote it" with scenarios {
  expected = """
    Name     Owner  Spellings
    xn-bär   Ann            2
    axn-bär  Bob            4
    ksn-b    Eve            3
    ab-cd    Eve            2

    """
  rules = "max-length 63\n- -> --\nä = ae\nks -> x\n"
  names = "xn-bär Ann\naxn-bär Bob\nksn-b Eve\nab-cd Eve\n"
  with_files(policy: rules, names: names, () => {
    expect run_command("sizes policy names") == CommandResult { stdout: expected }
  })
}

test "the total follows the table, and doesn't widen it" with scenarios {
  stdout = """
    Name    Owner  Spellings
    müller  Ann            2
    größe   Bob            4
    bonn    Cy             1
    Reserved in all: 7 spellings for 3 names.

    """
  with_files(names: "müller Ann\ngröße Bob\nbonn Cy\n", () => {
    expect run_command("sizes policy names --total") == CommandResult { stdout }
  })
}

test "a total may be of one name, or none" with scenarios {
  stdout = """
    Name  Owner  Spellings
    bonn  Cy             1
    Reserved in all: 1 spelling for 1 name.

    """
  with_files(names: "bonn Cy\n", () => {
    expect run_command("sizes --total policy names") == CommandResult { stdout }
    write_file("names", "# Nothing is registered yet\n")
    expect run_command("sizes policy names --total") == CommandResult {
      stdout: "Name  Owner  Spellings\nReserved in all: 0 spellings for 0 names.\n",
    }
  })
}

test "a name that reserves nothing is one of the total's names" with scenarios {
  stdout = """
    Name       Owner  Spellings
    ab         Ann            0
    grüße      Bob            3
    tü         Cy             1
    wuppertal  Dee            0
    Reserved in all: 4 spellings for 4 names.

    """
  names = "ab Ann\ngrüße Bob\ntü Cy\nwuppertal Dee\n"
  with_files(policy: "min-length 3\nmax-length 6\nü = ue\nß = ss\n", names: names, () => {
    expect run_command("sizes policy names --total") == CommandResult { stdout }
  })
}

test "the total counts a spelling once, and a name once for each of its rows" with scenarios {
  stdout = """
    Name     Owner  Spellings
    müller   Ann            2
    mueller  Ann            2
    müller   Bob            2
    Reserved in all: 2 spellings for 3 names.

    """
  with_files(names: "müller Ann\nmueller Ann\nmüller Bob\nMüller Ann\n", () => {
    expect run_command("sizes policy names --total") == CommandResult { stdout }
  })
}

test "the total is never rounded" with scenarios {
  (first, second) = ("e".repeat(40), "a".repeat(63))
  stdout = """
    {"Name".pad_end(63)}  Owner                   Spellings
    {first.pad_end(63)}  Ann    12,157,665,459,056,928,801
    {second}  Bob     9,223,372,036,854,775,808
    {"lyon".pad_end(63)}  Cy                              1
    Reserved in all: 21,381,037,495,911,704,610 spellings for 3 names.

    """
  rules = "max-length 63\ne = é = è\na = à\n"
  names = "{first} Ann\n{second} Bob\nlyon Cy\n"
  with_files(policy: rules, names: names, () => {
    expect run_command("sizes policy names --total") == CommandResult { stdout }
  })
}

test "a mistake or a costly name leaves neither the table nor the total" with scenarios {
  set_time_limit(120s)
  with_files(names: "müller Ann\nköln.de Bob\n", () => {
    expect run_command("sizes policy names --total")
      == refusal("names:2: a name can't have a dot, so leave off the registry's ending")
    write_file("policy", overlapping_policy)
    write_file("names", "paris Ann\n{costly_name} Eve\n")
    expect run_command("sizes policy names --total")
      == refusal("{costly_name} is too costly to count")
  })
}

test "only sizes takes --total, and its help says so" with scenarios {
  (command, operands) =
    each(("clashes", ""), ("check", "bonn Eve"), ("apply", "names"), ("impact", "ø=oe"))
  with_files(() => {
    result = run_command("{command} policy names {operands} --total")
    expect result.exit_code == 2 and result.stdout == "" and result.stderr.contains("--total")
    expect run_command("sizes --help").stdout.contains("--total")
  })
}

test "the table lines up wide letters and separate marks" with scenarios {
  stdout = """
    Name      Owner  Spellings
    ssss      Ann            5
    a         Bob            2
    コーヒー  Cy             2
    力\u{3099}ス      Dee            2
    ẹ\u{301}ẹ        Eve            2

    """
  rules = "max-length 10\nß = ss\na -> b\nb -> c\nー = -\n力 = カ\nẹ = e\n"
  names = "ssss Ann\na Bob\nコーヒー Cy\n力\u{3099}ス Dee\nẹ\u{301}ẹ Eve\n"
  with_files(policy: rules, names: names, () => {
    expect run_command("sizes policy names") == CommandResult { stdout }
  })
}
