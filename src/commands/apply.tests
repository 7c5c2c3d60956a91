// `apply`, on a day's applications. saving.tests has `--save`.
import server/scenarios { CommandResult, run_command, write_file }
import ../main { costly_name, overlapping_policy, with_files }

test "each application gets a verdict, and a bad one doesn't hold up the rest" with scenarios {
  applications = """
    # Thursday
    grünkohl Ann
    Gruenkohl Bob

    mueller Eve
    ab Eve
    köln.de Eve
    bonn
    bonn Cy # paid
    bonn Dee

    """
  stdout = """
    8 applications: 2 allowed, 2 blocked, 4 refused.
    Newly reserved: 3 spellings.
    line 2: Allowed: grünkohl (Ann) would reserve 2 spellings.
    line 3: Blocked: gruenkohl (Bob) clashes with 1 name.
      with grünkohl (Ann) it shares 2 spellings: gruenkohl, grünkohl
    line 5: Blocked: mueller (Eve) clashes with 1 name.
      with müller (Müller GmbH) it shares 2 spellings: mueller, müller
    line 6: Refused: ab (Eve) has 2 letters, and a name must have 3 to 20.
    line 7: Refused: a name can't have a dot, so leave off the registry's ending
    line 8: Refused: a name needs an owner
    line 9: Refused: an owner can't have # as a word: in a names file, a comment needs a line of its own
    line 10: Allowed: bonn (Dee) would reserve 1 spelling.

    """
  with_files(names: "müller Müller GmbH\n", day: applications, () => {
    expect run_command("apply policy names day") == CommandResult { exit_code: 1, stdout }
  })
}

test "a day may have one application, or none" with scenarios {
  stdout = """
    1 application: 1 allowed, 0 blocked, 0 refused.
    Newly reserved: 1 spelling.
    line 1001: Allowed: bonn (Ann) would reserve 1 spelling.

    """
  with_files(names: "", day: "{"\n".repeat(1000)}bonn Ann", () => {
    expect run_command("apply policy names day") == CommandResult { stdout }
    write_file("day", "# Sunday\n")
    expect run_command("apply policy names day") == CommandResult {
      stdout: "0 applications: 0 allowed, 0 blocked, 0 refused.\nNewly reserved: 0 spellings.\n",
    }
  })
}

test "only an application that's allowed blocks later ones" with scenarios {
  applications = "möller Bob\nmoller Cy\nmöller Dee\nmöller Ann\nmöller Bob\ntür Bob\ntuer Cy\n"
  stdout = """
    7 applications: 2 allowed, 5 blocked, 0 refused.
    Newly reserved: 3 spellings.
    line 1: Blocked: möller (Bob) clashes with 1 name.
      with moeller (Ann) it shares 1 spelling: moeller
    line 2: Allowed: moller (Cy) would reserve 1 spelling.
    line 3: Blocked: möller (Dee) clashes with 2 names.
      with moeller (Ann) it shares 1 spelling: moeller
      with moller (Cy) it shares 1 spelling: moller
    line 4: Blocked: möller (Ann) clashes with 1 name.
      with moller (Cy) it shares 1 spelling: moller
    line 5: Blocked: möller (Bob) clashes with 2 names.
      with moeller (Ann) it shares 1 spelling: moeller
      with moller (Cy) it shares 1 spelling: moller
    line 6: Allowed: tür (Bob) would reserve 2 spellings.
    line 7: Blocked: tuer (Cy) clashes with 1 name.
      with tür (Bob) it shares 2 spellings: tuer and 1 more

    """
  rules = "max-length 20\nö -> oe\nö -> o\nü = ue\n"
  names = "moeller Ann\n"
  with_files(policy: rules, names: names, day: applications, () => {
    expect run_command("apply policy names day --show 1") == CommandResult { exit_code: 1, stdout }
  })
}

test "an owner's overlapping bundles count once, and not for what's registered" with scenarios {
  applications = "grüße Ann\ngrueße Ann\ngrüße Ann\ngrüsse Ann\nsüß Bob\n"
  stdout = """
    5 applications: 5 allowed, 0 blocked, 0 refused.
    Newly reserved: 6 spellings.
    line 1: Allowed: grüße (Ann) would reserve 3 spellings.
    line 2: Allowed: grueße (Ann) would reserve 3 spellings.
    line 3: Allowed: grüße (Ann) would reserve 3 spellings.
    line 4: Allowed: grüsse (Ann) would reserve 1 spelling.
    line 5: Allowed: süß (Bob) would reserve 4 spellings.

    """
  rules = "max-length 6\nü = ue\nß -> ss\n"
  names = "grüsse Ann\n"
  with_files(policy: rules, names: names, day: applications, () => {
    expect run_command("apply policy names day") == CommandResult { stdout }
  })
}

test "new spellings are counted exactly, though they're too many to list" with scenarios {
  (plain, grave, acute) = ("e".repeat(40), "è".repeat(40), "é".repeat(40))
  applications = "{grave} Ann\n{acute} Ann\n"
  stdout = """
    2 applications: 2 allowed, 0 blocked, 0 refused.
    Newly reserved: 12,157,664,359,545,301,025 spellings.
    line 1: Allowed: {grave} (Ann) would reserve 12,157,665,459,056,928,801 spellings.
    line 2: Allowed: {acute} (Ann) would reserve 1,099,511,627,776 spellings.

    """
  rules = "max-length 63\ne = é\nè -> e\nè -> é\n"
  names = "{plain} Ann\n"
  with_files(policy: rules, names: names, day: applications, () => {
    expect run_command("apply policy names day") == CommandResult { stdout }
  })
}

test "an application that's too costly to count doesn't hold up the rest" with scenarios {
  set_time_limit(120s)
  applications = "{costly_name} Eve\nrom Bob\nrum Cy\n"
  stdout = """
    3 applications: 1 allowed, 1 blocked, 1 refused.
    Newly reserved: 4 spellings.
    line 1: Refused: {costly_name} is too costly to count
    line 2: Allowed: rom (Bob) would reserve 4 spellings.
    line 3: Blocked: rum (Cy) clashes with 1 name.
      with rom (Bob) it shares 4 spellings: rom, room, roum and 1 more

    """
  with_files(policy: overlapping_policy, names: "paris Ann\n", day: applications, () => {
    expect run_command("apply policy names day") == CommandResult { exit_code: 1, stdout }
  })
}

// Ann holds 60 spellings of "federation-europeenne-des-eleves". Each word has the ten "e"s of one.
const anns_accents = """
  eéeèèeeeeè éeeééeeéee ééeeéééeéè eeeèéeéeéé eèèéèèeeéé eeeèéèéeee èeèéeéèéeé eeeéeeéeéè eeéeééeééé
  eèeéeèéeéè eéeéeèeééé eèeèeeeeee eeèeéeeéèe èeeèèèeeèè eèeèeeeéée eeèéeéeéeè eèèeèeeééè éèeééèèeée
  eèeéeeèèèè eeeeeéeèèe eeeéèèeeee èéeeéeeéée eèèeéèeèèe eeéèèèeeéè èeeéeeeéèé éeeeéeeèèe eèééeeeeéè
  éèèèeéééeè eeeééeéeeè eéééeéeeeé eeeèeeeèeé èeèeééeéèè èééèèeéeèé èèeeeèééeé èeèeeeeéee eèéeeeeeeé
  eeéeéeeèee éeeèeeéèeè eeéèéèéeèe èeéeéeeeee eeeèeèèéee eèééèeeééè éeeéeeéèée eeèeeeeéeé eeeeéeeeèe
  eéeééèèeeè èeééeèéeee èèééèèéeéé eeèééeéeee eéeèeéeèee eeeeééeeee eeéeéééeee eeeeéèeeeè èèééèèeeee
  éeéeéeéèée eeéeeeeeeé éèeéèeeèèé éeèeèeèeeé éeeèeeeeée eèèeeeeeée
  """

fn anns_line(accents: Str) -> Text {
  parts = "federation-europeenne-des-eleves".split('e').list()
  var line = copy parts[0]
  for at, accent in accents.char_list() { line.add("{accent}{parts[at + 1]}") }
  "{line} Ann\n"
}

test "new spellings count once among an owner's many overlapping names" with scenarios {
  applications = """
    fèdération-éuropeénné-dés-éleves Ann
    féderation-èuropèenne-des-eleves Ann
    fèdération-éuropeénné-dés-éleves Ann
    lyon Bob
    fedération-europeenne-dés-elévès Ann
    federation-europeenne-des-eleves Ann
    féderation-èuropèenne-des-eleves Ann

    """
  stdout = """
    7 applications: 7 allowed, 0 blocked, 0 refused.
    Newly reserved: 53 spellings.
    line 1: Allowed: fèdération-éuropeénné-dés-éleves (Ann) would reserve 3,456 spellings.
    line 2: Allowed: féderation-èuropèenne-des-eleves (Ann) would reserve 17,496 spellings.
    line 3: Allowed: fèdération-éuropeénné-dés-éleves (Ann) would reserve 3,456 spellings.
    line 4: Allowed: lyon (Bob) would reserve 1 spelling.
    line 5: Allowed: fedération-europeenne-dés-elévès (Ann) would reserve 11,664 spellings.
    line 6: Allowed: federation-europeenne-des-eleves (Ann) would reserve 59,049 spellings.
    line 7: Allowed: féderation-èuropèenne-des-eleves (Ann) would reserve 17,496 spellings.

    """
  names = anns_accents.words().map(accents => anns_line(accents)).join("")
  with_files(policy: "max-length 63\ne = é\ne = è\n", names: names, day: applications, () => {
    expect run_command("apply policy names day") == CommandResult { stdout }
  })
}
