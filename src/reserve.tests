import ./model
import ./samples

fn total_of(rules: Str, names: Str) -> Text {
  total(policy.parse(rules), register.parse(names)).decimal()
}

test "a spelling counts once, whoever reserves it" {
  owner = each("Ann", "Bob")
  expect total_of("max-length 20\nü = ue", "müller Ann\nmueller {owner}") == "2"
  expect total_of("max-length 20\nü = ue", "müller Ann\nmüller {owner}") == "2"
}

test "bundles that overlap in part give the same total in any order" {
  names = ["éte Ann", "eté Bob", "ète Cy"]
  first = each(0..3)
  expect total_of("max-length 20\né -> e\nè -> e", (names[first..] + names[..first]).join("\n"))
    == "4"
}

test "names that share only a spelling outside the limits both count in full" {
  expect total_of("max-length 3\nä -> ae\næ -> ae", "bär Ann\nbær Bob") == "2"
}

test "huge bundles that overlap are counted exactly" {
  names = "{"é".repeat(63)} Ann\n{"è".repeat(63)} Bob\n{"ê".repeat(63)} Cy"

  // Each has 2^63 spellings, and all three have the one with no accent.
  expect total_of("max-length 63\ne = é\ne = è\ne = ê", names) == "27670116110564327422"
}

test "a name whose new spellings are too costly to count stops the total" {
  // The first ten letters of a spelling can leave any subset of these names in play.
  earlier =
    List.filled_by(10, at => "{"{"x".repeat(at)}a{"x".repeat(9 - at)}".repeat(2)} Ann\n").join("")
  names = register.parse("{earlier}{"x".repeat(20)} Bob")
  rulebook = policy.parse("max-length 20\nx -> a\nx -> b")
  expect total(rulebook, names).to_u64() == u64(3.pow(20))
  expect total(Policy { ..rulebook, max_steps: 500_000 }, names) fails TooCostly.name(_)
}

test "a register of any size has a total if its names are cheap" {
  strict = Policy { ..policy.parse("max-length 9\nä = ae"), max_steps: 50_000 }
  names = List.filled_by(1000, number => "bär{number} Ann\nbaer{number} Bob\n").join("")
  expect total(strict, register.parse(names)).to_u64() == 2000
}

fn expect_models_total(world: model.World, entries: [model.Entry]) {
  expect total_of(world.policy_file(), model.names_file(entries))
    == "{world.reserved(entries).size}"
}

test "the total is the model's, in a crowded register" (small: samples.SmallWorld) {
  set_time_limit(120s)
  expect_models_total(small.world(), samples.crowded_register())
}

test "the total is the model's, in any script" (seed: u64) {
  set_time_limit(120s)
  for sample in [samples.wide(seed), samples.joining(seed), samples.nearly_encoded(seed)] {
    expect_models_total(sample.world, sample.entries)
  }
}
