// `impact`, on proposed substitutions.
import server/scenarios { CommandResult, run_command }
import ../main { refusal, with_files }

test "impact shows the bundles and the clashes that would grow" with scenarios {
  expected = """
    Bundles that grow: 3 of 9
      müller (Müller GmbH) from 2 to 4 spellings
      mueller (Anna Mueller) from 2 to 4 spellings
      søren (Søren Holm) from 1 to 2 spellings
    New clashes: 1
      søren (Søren Holm) and sören (Sören Brandt) share 1 spelling: soeren
    Existing clashes that grow: 1
      müller (Müller GmbH) and mueller (Anna Mueller) from 2 to 4 spellings: mueler and 3 more

    """
  with_files(() => {
    expect run_command("impact policy names 'ø = oe' 'll -> l' --show 1")
      == CommandResult { exit_code: 1, stdout: expected }
  })
}

test "a substitution that's in the table already has no impact" with scenarios {
  expected = "Bundles that grow: 0 of 9\nNew clashes: 0\nExisting clashes that grow: 0\n"
  with_files(() => {
    expect run_command("impact policy names ä=ae") == CommandResult { stdout: expected }
    expect run_command("impact policy names 'ä ='") == refusal("\"ä =\": a spelling is missing")
  })
}

test "a spelling that starts with xn-- is no part of an impact" with scenarios {
  expected = """
    Bundles that grow: 2 of 4
      yn-abc (Ann) from 2 to 3 spellings
      zn-abc (Bob) from 2 to 3 spellings
    New clashes: 0
    Existing clashes that grow: 1
      yn-abc (Ann) and zn-abc (Bob) from 2 to 3 spellings: xn-abc, yn-abc, zn-abc

    """
  rules = "max-length 63\ny = z\n"
  names = "yn--abc Ann\nzn--abc Bob\nyn-abc Ann\nzn-abc Bob\n"
  with_files(policy: rules, names: names, () => {
    expect run_command("impact policy names 'x = y = z'") == CommandResult { stdout: expected }
  })
}

test "a bundle doesn't grow by spellings that are too long" with scenarios {
  stdout = """
    Bundles that grow: 3 of 5
      søren (Ann) from 1 to 2 spellings
      müller (Cy) from 2 to 4 spellings
      mueller (Dee) from 2 to 4 spellings
    New clashes: 1
      søren (Ann) and sören (Bob) share 1 spelling: soeren
    Existing clashes that grow: 1
      müller (Cy) and mueller (Dee) from 2 to 4 spellings: mueler, mueller, müler and 1 more

    """
  rules = "max-length 7\nö = oe\nü = ue\n"
  names = "søren Ann\nsören Bob\nmüller Cy\nmueller Dee\nsøndergaard Eve\n"
  with_files(policy: rules, names: names, () => {
    expect run_command("impact policy names 'ø = oe' 'll -> l'")
      == CommandResult { exit_code: 1, stdout }
  })
}
