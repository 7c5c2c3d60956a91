import ./model
import ./samples

fn outcome_of(rulebook: Policy, names: Str, applications: Str) -> Outcome {
  judge_in_order(rulebook, register.parse(names), register.parse_applications(applications), 1)
}

fn Outcome.summary(self) -> Text {
  "{@added.map(each => "{each}").join(", ")}: {@newly_reserved}"
}

test "the first to apply gets the spellings, and one who's blocked holds nothing" {
  rulebook = policy.parse("max-length 20\nö -> oe\nö -> o")
  outcome = outcome_of(rulebook, "moeller Ann", "möller Bob\nmoller Cy\nmöller Ann")
  expect outcome.rulings.map(ruling => ruling.is_allowed()) == [false, true, false]
  expect outcome.summary() == "moller (Cy): 1"
}

test "a spelling that's reserved twice over counts once, and a repeat is added once" {
  rulebook = policy.parse("max-length 20\né -> e")
  outcome = outcome_of(rulebook, "ete Ann", "éte Ann\neté Ann\nété Ann\néte Ann\nete Ann")
  expect outcome.rulings.all(ruling => ruling.is_allowed())
  expect outcome.summary() == "éte (Ann), eté (Ann), été (Ann): 3"
}

fn overlapping() -> Policy {
  Policy {
    ..policy.parse("max-length 20\no -> oo\no -> u\nu -> uu\nu -> o\no -> a\nu -> a"),
    max_steps: 50_000,
  }
}

test "an application that's too costly to count is refused, and holds nothing" {
  outcome = outcome_of(overlapping(), "", "oouuuououu Eve\naaaaaaaaaa Bob")
  expect outcome.rulings[0] == :too_costly(:name("oouuuououu".char_list()))
  expect outcome.summary() == "aaaaaaaaaa (Bob): 1"
}

test "an application that's too long is refused for that, however costly it is" {
  expect outcome_of(overlapping(), "", "{"oou".repeat(7)} Eve").rulings[0]
    is :judged(_, :bad_length)
}

test "a registered name that's too costly stops the day, but only if it's needed" {
  owner = each("Ann", "Bob")
  expect outcome_of(overlapping(), "oouuuououu Ann", "aaaaaaaaaa {owner}") fails TooCostly.name([
    'o',
    'o',
    ..,
  ])
  expect outcome_of(overlapping(), "oouuuououu Ann", "paris {owner}").summary()
    == "paris ({owner}): 1"
}

test "an application whose new spellings are too costly to count is refused, and holds nothing" {
  names = samples.entangled("x")
  applications = "{"x".repeat(20)} Ann\n{"b".repeat(20)} Bob"
  rulebook = policy.parse("max-length 20\nx -> a\nx -> b")
  expect outcome_of(rulebook, names, applications).summary()
    == "{"x".repeat(20)} (Ann): {8.pow(10)}"

  outcome = outcome_of(Policy { ..rulebook, max_steps: 500_000 }, names, applications)
  expect outcome.rulings[0] == :too_costly(:name("x".repeat(20).char_list()))
  expect outcome.summary() == "{"b".repeat(20)} (Bob): 1"

  // It costs little if any one name has all of its spellings.
  wider = Policy {
    ..policy.parse("max-length 20\nx -> a\nx -> b\ny -> a\ny -> b\ny -> x"),
    max_steps: 500_000,
  }

  expect outcome_of(wider, "{names}{"y".repeat(20)} Ann", applications).summary()
    == "{"x".repeat(20)} (Ann): 0"
}

test "the new spellings are the model's when one owner takes every short name" (
  small: samples.SmallWorld,
) {
  set_time_limit(120s)

  // With these two lines, most names of the same length overlap.
  var world = small.world()
  for letter in ["e", "ä"] {
    world.rules.push(model.Rule { sides: [letter, "a"], is_one_way: true })
  }

  entries = samples.all_short_names().map(entry => model.Entry { ..entry, owner: "Ann" })
  (registered, applicants) = (entries[..20], entries[20..])

  // The lower limit has even these small bundles counted by a pile.
  rulebook = Policy { ..policy.parse(world.policy_file()), max_steps: 2_000_000 }
  outcome = outcome_of(rulebook, model.names_file(registered), model.names_file(applicants))
  allowed = applicants.filter(entry => world.allows_length(entry.name))
  expect outcome.newly_reserved.to_u64()
    == u64(world.reserved(allowed).difference(world.reserved(registered)).size)
}
