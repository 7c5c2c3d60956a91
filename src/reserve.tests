import ./model
import ./samples
import ./work { TooCostly }

fn total_of(rules: Str, names: Str) -> Text {
  total(policy.parse(rules), register.parse(names)).decimal()
}

test "a spelling counts once, whoever reserves it" {
  owner = each("Ann", "Bob")
  expect total_of("max-length 20\nü = ue", "müller Ann\nmueller {owner}") == "2"
  expect total_of("max-length 20\nü = ue", "müller Ann\nmüller {owner}") == "2"
}

test "bundles that overlap in part give the same total in any order" {
  names = ["éte Ann", "eté Bob", "ète Cy"]
  first = each(0..3)
  expect total_of("max-length 20\né -> e\nè -> e", (names[first..] + names[..first]).join("\n"))
    == "4"
}

test "a name adds nothing only if others have all of its spellings" {
  names = "téte Ann\ntete Bob\ntete Cy\nthé Ann\nthè Ann"
  expect total_of("max-length 20\ne = é\ne = è", names) == "12"
}

test "names that share only a spelling outside the limits both count in full" {
  expect total_of("max-length 3\nä -> ae\næ -> ae", "bär Ann\nbær Bob") == "2"
}

test "huge bundles that overlap are counted exactly" {
  names = "{"é".repeat(63)} Ann\n{"è".repeat(63)} Bob\n{"ê".repeat(63)} Cy"

  // Each has 2^63 spellings, and all three have the one with no accent.
  expect total_of("max-length 63\ne = é\ne = è\ne = ê", names) == "27670116110564327422"
}

test "a name whose new spellings are too costly to count stops the total" {
  rulebook = policy.parse("max-length 20\nx -> a\nx -> b\ny -> a\ny -> b")
  strict = Policy { ..rulebook, max_steps: 500_000 }
  names = register.parse("{samples.entangled("y")}{"x".repeat(20)} Bob")
  with_y = (9.pow(10) - 8.pow(10)) - (4.pow(10) - 3.pow(10))
  expect total(rulebook, names).to_u64() == u64(3.pow(20) + with_y)
  expect total(strict, names) fails TooCostly.name(_)

  // It costs little if one name has all the spellings of the others.
  covered = register.parse("{samples.entangled("x")}{"x".repeat(20)} Bob")
  expect total(strict, covered).to_u64() == u64(3.pow(20))
}

test "a register of any size has a total if its names are cheap" {
  strict = Policy { ..policy.parse("max-length 9\nä = ae"), max_steps: 50_000 }
  names = List.filled_by(1000, number => "bär{number} Ann\nbaer{number} Bob\n").join("")
  expect total(strict, register.parse(names)).to_u64() == 2000
}

fn expect_models_total(world: model.World, entries: [model.Entry]) {
  expect total_of(world.policy_file(), model.names_file(entries))
    == "{world.reserved(entries).size}"
}

test "the total is the model's when every short name is taken" (small: samples.SmallWorld) {
  set_time_limit(120s)
  expect_models_total(small.world(), samples.all_short_names())
}

test "the total is the model's, in any script" (seed: u64) {
  set_time_limit(120s)
  for sample in [samples.wide(seed), samples.joining(seed), samples.nearly_encoded(seed)] {
    expect_models_total(sample.world, sample.entries)
  }
}
