// `check`, on one application.
import server/scenarios { CommandResult, run_command, write_file }
import ../main { costly_name, overlapping_policy, refusal, with_files }

// Under this table, two names can share spellings though neither is in the other's bundle.
const merging_policy = "min-length 4\nmax-length 20\nä = ae\næ = ae\nß -> ss\n"
const bear_names = "bærstraße Bob\nbärstrasse Eve\nbaerstrasse Ann\nbarstraße Cy\nbaer Dee\n"

test "an application that clashes is blocked, and the spellings are shown" with scenarios {
  expected = """
    Blocked: größenmassstaebe (Eve) clashes with 1 name.
      with größenmaßstäbe (Institut Maß) it shares 16 spellings: groessenmassstaebe and 15 more

    """
  with_files(() => {
    expect run_command("check policy names Größenmassstaebe Eve --show 1")
      == CommandResult { exit_code: 1, stdout: expected }
    expect run_command("check policy names müller Eve").stdout.lines().size == 3
  })
}

test "an owner's own names don't block an application" with scenarios {
  with_files(() => {
    expect run_command("check policy names soeren 'Sören Brandt'")
      == CommandResult { stdout: "Allowed: soeren (Sören Brandt) would reserve 2 spellings.\n" }
    expect run_command("check policy names soeren 'Søren Holm'").exit_code == 1
  })
}

test "an application has to be a valid name" with scenarios {
  with_files(() => {
    too_short = "Refused: öl (Eve) has 2 letters, and a name must have 3 to 20.\n"
    expect run_command("check policy names öl Eve")
      == CommandResult { exit_code: 1, stdout: too_short }
    expect run_command("check policy names oel.de Eve")
      == refusal("the application: a name can't have a dot, so leave off the registry's ending")
    expect run_command("check policy names oel ' '")
      == refusal("the application: a name needs an owner")
    expect run_command("check policy names müller Eve --show 0").exit_code == 2
  })
}

test "a spelling that starts with xn-- blocks nobody" with scenarios {
  with_files(policy: "max-length 63\ny -> x\nz -> x\n", names: "yn--abc Ann\n", () => {
    expect run_command("check policy names zn--abc Eve")
      == CommandResult { stdout: "Allowed: zn--abc (Eve) would reserve 1 spelling.\n" }
    write_file("names", "yn--abc Ann\nzn--abc Eve\n")
    expect run_command("clashes policy names")
      == CommandResult { stdout: "0 clashes among 2 names.\n" }
  })
}

test "an application that's too costly to count gets no verdict" with scenarios {
  set_time_limit(120s)
  with_files(policy: overlapping_policy, names: "tokyo Ann\n", () => {
    expect run_command("check policy names {costly_name} Eve")
      == refusal("{costly_name} is too costly to count")
  })
}

test "a shorter name under the same table gets its exact count" with scenarios {
  name = "oououuuuoououuouuoouoooououoou"
  stdout = "Allowed: {name} (Eve) would reserve 782,906,435,093,340,906 spellings.\n"
  with_files(policy: overlapping_policy, names: "tokyo Ann\n", () => {
    expect run_command("check policy names {name} Eve") == CommandResult { stdout }
  })
}

test "an application is shown each rival, but not its owner's name" with scenarios {
  stdout = """
    Blocked: bärstraße (Eve) clashes with 2 names.
      with bærstraße (Bob) it shares 2 spellings: baerstrasse and 1 more
      with baerstrasse (Ann) it shares 2 spellings: baerstrasse and 1 more

    """
  with_files(policy: merging_policy, names: bear_names, () => {
    expect run_command("check policy names BÄRSTRAßE Eve --show 1")
      == CommandResult { exit_code: 1, stdout }
  })
}

test "an application that's too short is refused for that, though it has a rival" with scenarios {
  stdout = "Refused: bär (Eve) has 3 letters, and a name must have 4 to 20.\n"
  with_files(policy: merging_policy, names: bear_names, () => {
    expect run_command("check policy names bär Eve") == CommandResult { exit_code: 1, stdout }
  })
}

test "after --, an owner may look like an option" with scenarios {
  stdout = "Allowed: bärs (-h) would reserve 2 spellings.\n"
  with_files(policy: merging_policy, names: bear_names, () => {
    expect run_command("check -- policy names bärs -h") == CommandResult { stdout }
  })
}
