// `clashes`, on a whole register.
import server/scenarios { CommandResult, run_command, write_file }
import ../main { with_files }

test "clashes lists the names of different owners that share spellings" with scenarios {
  expected = """
    1 clash among 9 names.
      müller (Müller GmbH) and mueller (Anna Mueller) share 2 spellings: mueller, müller

    """
  with_files(() => {
    expect run_command("clashes policy names") == CommandResult { exit_code: 1, stdout: expected }
    write_file("empty", "")
    expect run_command("clashes policy empty")
      == CommandResult { stdout: "0 clashes among 0 names.\n" }
  })
}

test "one owner's many spellings each clash with another's, in the file's order" with scenarios {
  stdout = """
    6 clashes among 6 names.
      été (Ann) and ète (Eve) share 25 spellings: ete and 24 more
      été (Ann) and ete (Eve) share 25 spellings: ete and 24 more
      ete (Ann) and ète (Eve) share 25 spellings: ete and 24 more
      ete (Ann) and ete (Eve) share 25 spellings: ete and 24 more
      ète (Eve) and ëtë (Ann) share 25 spellings: ete and 24 more
      ëtë (Ann) and ete (Eve) share 25 spellings: ete and 24 more

    """
  names = "été Ann\nete Ann\nlyon Bob\nète Eve\nëtë Ann\nete Eve\n"
  with_files(policy: "max-length 63\ne = é = è = ê = ë\n", names: names, () => {
    expect run_command("clashes policy names --show 1") == CommandResult { exit_code: 1, stdout }
  })
}
