import ./model
import ./register
import ./samples

const show_all = Int.max_value()

fn as_model(clash: Clash) -> model.Clash {
  expect clash.count.decimal() == "{clash.shown.size}"
  spellings = clash.shown.map(letters => Text.from_chars(letters))
  model.Clash { first: "{clash.first}", second: "{clash.second}", spellings }
}

// Returns the spellings that block Eve's application for a name.
fn blocking(policy_file: Str, names_file: Str, name: Str) -> List<Text> {
  application = Registration.parse(name, "Eve")
  match judge(policy.parse(policy_file), register.parse(names_file), application, show_all) {
    :allowed(_) => []
    :bad_length => panic("the test's name is within its limits")
    :blocked(found) => found.flat_map(clash => as_model(clash).spellings)
  }
}

test "two names can clash over a spelling that's neither of them" {
  expect blocking("max-length 4\nä = ae\næ = ae", "bär Ann", "bær") == ["baer"]
}

test "a shared spelling that's outside the limits blocks nobody" {
  expect blocking("max-length 3\nä = ae\næ = ae", "bär Ann", "bær") == []
  expect blocking("min-length 4\nmax-length 9\nae -> x\noe -> x", "baer Ann", "boer") == []
}

test "a shared spelling that starts with a vowel sign blocks nobody" {
  rules = "max-length 9\nइ = \u{93f}\nई = \u{93f}"
  expect blocking(rules, "इस Ann", "ईस") == []
  expect blocking(rules, "सइ Ann", "सई") == ["स\u{93f}"]
}

test "a variant whose letters join clashes with the joined name" {
  expect blocking("max-length 9\nي = ی", "مسی\u{654}ول Ann", "مسئول") == ["مسئول"]
  expect blocking("max-length 9\n力 = カ", "力\u{3099}ス Ann", "ガス") == ["ガス"]
  expect blocking("max-length 9\nள = \u{bd7}", "ஒள Ann", "ஔ") == ["ஔ"]
}

test "a registered name that's now too long still holds its valid variants" {
  expect blocking("max-length 3\nä = ae", "baer Ann", "bär") == ["bär"]
}

fn expect_models_verdict(world: model.World, entries: [model.Entry], applicant: model.Entry) {
  application = Registration.parse(applicant.name, applicant.owner)
  registrations = register.parse(model.names_file(entries))
  verdict: model.Verdict = match judge(
    policy.parse(world.policy_file()),
    registrations,
    application,
    show_all,
  ) {
    :allowed(size) => :allowed(size.decimal().to_int() else panic("a sample's bundle is small"))
    :bad_length => :bad_length
    :blocked(found) => :blocked(found.map(clash => as_model(clash)))
  }

  expect verdict == world.verdict(entries, applicant)
}

test "a verdict is the model's" (
  small: samples.SmallWorld,
  entries: List<samples.SmallEntry>,
  applicant: samples.SmallEntry,
) {
  expect_models_verdict(small.world(), entries.map(each => each.entry()), applicant.entry())
}

test "a verdict is the model's in a wide world" (seed: u64) {
  sample = samples.wide(seed)
  expect_models_verdict(sample.world, sample.entries[1..], sample.entries[0])
}

fn clashes_in(world: model.World, entries: [model.Entry]) -> List<model.Clash> {
  registrations = register.parse(model.names_file(entries))
  among(policy.parse(world.policy_file()), registrations, show_all).map(clash => as_model(clash))
}

test "a register's clashes are the model's" (
  small: samples.SmallWorld,
  small_entries: List<samples.SmallEntry>,
) {
  (world, entries) = (small.world(), small_entries.map(each => each.entry()))
  expect clashes_in(world, entries) == world.clashes(entries)
}

test "a register's clashes are the model's in a wide world" (seed: u64) {
  set_time_limit(120s)
  sample = samples.wide(seed)
  expect clashes_in(sample.world, sample.entries) == sample.world.clashes(sample.entries)
}

test "a register's clashes are the model's where letters join" (seed: u64) {
  set_time_limit(120s)
  sample = samples.joining(seed)
  expect clashes_in(sample.world, sample.entries) == sample.world.clashes(sample.entries)
}

test "a register's clashes are the model's where variants look encoded" (seed: u64) {
  set_time_limit(120s)
  sample = samples.nearly_encoded(seed)
  expect clashes_in(sample.world, sample.entries) == sample.world.clashes(sample.entries)
}

test "no clash is missed when every short name is taken" (small: samples.SmallWorld) {
  set_time_limit(120s)
  (world, entries) = (small.world(), samples.all_short_names())
  expect clashes_in(world, entries) == world.clashes(entries)
}

test "one name with two owners is a clash, even with no substitutions" {
  found = among(policy.parse("max-length 9"), register.parse("bar Ann\nbar Bob"), 1)
  expect found.map(clash => as_model(clash).spellings) == [["bar"]]
}
