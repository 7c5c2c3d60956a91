// The proofs stop before the reports, so these tests compare all that's printed with the model.
import server/scenarios { CommandResult, run_command }
import ../main { with_files }
import ../model
import ../samples

type FewShown = Int where 1 <= it <= 5

fn spellings(count: Int) -> Text { count.with_noun("spelling", "spellings") }

fn shared(clash: model.Clash, show: Size) -> Text {
  hidden = clash.spellings.size - show
  more = if hidden > 0 { " and {hidden.with_commas()} more" } else { "" }
  "{spellings(clash.spellings.size)}: {clash.spellings.first_items(show).join(", ")}{more}"
}

fn clash_lines(found: [model.Clash], show: Size) -> Text {
  found.map(clash => "  {clash.first} and {clash.second} share {shared(clash, show)}\n").join("")
}

fn models_check(
  world: model.World,
  entries: [model.Entry],
  applicant: model.Entry,
  show: Size,
) -> CommandResult {
  label = applicant.label()
  match world.verdict(entries, applicant) {
    :allowed(size) => CommandResult {
      stdout: "Allowed: {label} would reserve {spellings(size)}.\n",
    }
    :bad_length => {
      length = applicant.name.char_count().with_noun("letter", "letters")
      limits = "{world.shortest} to {world.longest}"
      stdout = "Refused: {label} has {length}, and a name must have {limits}.\n"
      CommandResult { exit_code: 1, stdout }
    }
    :blocked(found) => {
      lines = found.map(clash => "  with {clash.second} it shares {shared(clash, show)}\n").join("")
      stdout = "Blocked: {label} clashes with {found.size.with_noun("name", "names")}.\n{lines}"
      CommandResult { exit_code: 1, stdout }
    }
  }
}

fn models_apply(
  world: model.World,
  entries: [model.Entry],
  applicants: [model.Entry],
  show: Size,
) -> CommandResult {
  var held = copy entries, verdicts = List<Text>()
  for at, applicant in applicants {
    checked = models_check(world, held, applicant, show)
    verdicts.push("line {at + 1}: {checked.stdout}")
    if checked.exit_code == 0 { held.push(applicant) }
  }

  fresh = world.reserved(held[entries.size..]).difference(world.reserved(entries))
  totals = ["Allowed", "Blocked", "Refused"].map(word => {
    "{verdicts.count(verdict => verdict.contains(word))} {word.lower_ascii()}"
  })

  stdout = "{applicants.size} applications: {totals.join(", ")}.\n"
    + "Newly reserved: {spellings(fresh.size)}.\n{verdicts.join("")}"
  CommandResult {
    exit_code: if held.size == entries.size + applicants.size { 0 } else { 1 },
    stdout,
  }
}

fn models_impact(
  current: model.World,
  proposed: model.World,
  entries: [model.Entry],
  show: Size,
) -> CommandResult {
  impact = model.impact(current, proposed, entries)
  grown = impact.grown.map(each => {
    "  {each.label} from {each.before.with_commas()} to {spellings(each.after)}\n"
  })

  wider = impact.wider_clashes.map(each => {
    pair = "{each.clash.first} and {each.clash.second}"
    "  {pair} from {each.before.with_commas()} to {shared(each.clash, show)}\n"
  })

  stdout = "Bundles that grow: {grown.size} of {Set.of(entries).size}\n{grown.join("")}"
    + "New clashes: {impact.new_clashes.size}\n{clash_lines(impact.new_clashes, show)}"
    + "Existing clashes that grow: {wider.size}\n{wider.join("")}"
  CommandResult { exit_code: if impact.new_clashes.is_empty() { 0 } else { 1 }, stdout }
}

type Scripts = wide | joining | nearly_encoded

// Many of a sample's names are variants of the one before, so the register takes every third. With
// one owner nobody is blocked, and the bundles overlap the most.
fn draw_day(
  seed: u64,
  scripts: Scripts,
  has_one_owner: Bool,
) -> (samples.Sample, List<model.Entry>) {
  var sample = match scripts {
    :wide => samples.wide(seed)
    :joining => samples.joining(seed)
    :nearly_encoded => samples.nearly_encoded(seed)
  }

  if has_one_owner {
    for edit entry in sample.entries { entry.owner = "ann" }
  }

  entries = List.filled_by(5, at => sample.entries[3 * at + 1])
  (samples.Sample { world: sample.world, entries }, sample.entries + sample.entries[..3])
}

test "sizes prints the model's counts" (seed: u64) with scenarios {
  samples.Sample { world, entries } = samples.wide(seed)
  expected = Set.of(entries).map(entry => {
    "{entry.name} {entry.owner} {world.bundle(entry.name).size.with_commas()}"
  })

  with_files(policy: world.policy_file(), names: model.names_file(entries), () => {
    result = run_command("sizes policy names")
    expect result.exit_code == 0 and result.stderr == ""
    expect result.stdout.lines()[1..].map(line => line.words().list().join(" ")) == expected
  })
}

test "sizes --total adds the model's total to the same table" (seed: u64) with scenarios {
  set_time_limit(120s)
  samples.Sample { world, entries } = samples.wide(seed)
  names = Set.of(entries).size.with_noun("name", "names")
  line = "Reserved in all: {spellings(world.reserved(entries).size)} for {names}.\n"
  with_files(policy: world.policy_file(), names: model.names_file(entries), () => {
    stdout = run_command("sizes policy names").stdout + line
    expect run_command("sizes policy names --total") == CommandResult { stdout }
  })
}

test "clashes prints the model's clashes" (seed: u64, show: FewShown?) with scenarios {
  set_time_limit(120s)
  samples.Sample { world, entries } = samples.wide(seed)
  found = world.clashes(entries)
  names = Set.of(entries).size.with_noun("name", "names")
  stdout =
    "{found.size.with_noun("clash", "clashes")} among {names}.\n{clash_lines(found, show else 3)}"
  option = if show is some(count) { " --show {count}" } else { "" }
  with_files(policy: world.policy_file(), names: model.names_file(entries), () => {
    expect run_command("clashes policy names{option}")
      == CommandResult { exit_code: if found.is_empty() { 0 } else { 1 }, stdout }
  })
}

test "check prints the model's verdict" (seed: u64, show: FewShown) with scenarios {
  set_time_limit(120s)
  samples.Sample { world, entries } = samples.wide(seed)
  applicant = entries[0]
  with_files(policy: world.policy_file(), names: model.names_file(entries[1..]), () => {
    expect run_command("check policy names {applicant.name} {applicant.owner} --show {show}")
      == models_check(world, entries[1..], applicant, show)
  })
}

test "apply prints the model's verdicts and totals" (
  seed: u64,
  scripts: Scripts,
  has_one_owner: Bool,
  show: FewShown,
) with scenarios {
  set_time_limit(120s)
  (samples.Sample { world, entries }, applicants) = draw_day(seed, scripts, has_one_owner)
  rules = world.policy_file()
  names = model.names_file(entries)
  day = model.names_file(applicants)
  with_files(policy: rules, names: names, day: day, () => {
    expect run_command("apply policy names day --show {show}")
      == models_apply(world, entries, applicants, show)
  })
}

test "impact prints the model's differences" (seed: u64, show: FewShown) with scenarios {
  set_time_limit(120s)
  samples.Sample { world, entries } = samples.wide(seed)
  added = world.rules.first_items(2)
  if added.is_empty() { return }
  current = model.World { ..world, rules: world.rules[added.size..] }
  proposals = added.map(rule => "'{rule.line()}'").join(" ")
  with_files(policy: current.policy_file(), names: model.names_file(entries), () => {
    expect run_command("impact policy names --show {show} -- {proposals}")
      == models_impact(current, world, entries, show)
  })
}
