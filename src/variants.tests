import ./model
import ./samples

fn size(rules: Str, name: Str, limits: Str = "max-length 63") -> Text {
  bundle_size(policy.parse("{limits}\n{rules}"), spelling.parse_name(name)).decimal()
}

test "a name is in its own bundle, with each mix of substitutions" {
  expect size("", "müller") == "1"
  expect size("ü = ue", each("müller", "mueller")) == "2"
  expect size("ü = ue\nß = ss", "grüße") == "4"
  expect size("ß -> ss", "straße") == "2"
  expect size("ß -> ss", "strasse") == "1"
}

test "a spelling that's reached in several ways counts once" {
  expect size("s -> ss", "sss") == "4"  // There are eight ways, but only the length differs.
  expect size("a -> x\nb -> y\nab -> xy", "ab") == "4"
  expect size("a -> ax\nb -> xb", "ab") == "3"
}

test "overlapping substitutions are alternatives" {
  expect size("ß = ss", "sss") == "3"
  expect size("ß = ss", "s".repeat(63)) == "10610209857723"  // The 64th Fibonacci number.
}

test "what a substitution wrote isn't replaced again" { expect size("a -> b\nb -> c", "a") == "2" }

test "only the spellings within the limits count" {
  expect size("ä = ae", "äää", "max-length 6") == "8"
  expect size("ä = ae", "äää", "max-length 5") == "7"
  expect size("ä = ae", "äää", "min-length 4\nmax-length 5") == "6"
  expect size("ä = ae", "äää", "max-length 2") == "0"
  expect size("ä = ae", "aeae", "max-length 2") == "1"  // The name is too long, but "ää" isn't.
  expect size("ä = ae", "äää", "max-length 9223372036854775807") == "8"
}

test "a variant can't start or end with a hyphen" {
  expect size("ー = -", "コーヒー") == "2"
  expect size("x -> -", "xxx") == "2"
}

test "a separate accent stays with its letter" {
  expect size("ẹ = e", "ẹ\u{301}") == "1"
  expect size("ẹ\u{301} = é", "ẹ\u{301}") == "2"
}

test "a spelling whose letters join counts once, and at its joined length" {
  expect size("ड = र\nड\u{93c} = \u{931}", "ड\u{93c}") == "2"
  expect size("ड = र", "ड\u{93c}", "max-length 1") == "1"
  expect size("ड = र", "ड\u{93c}", "min-length 2\nmax-length 2") == "1"
}

test "a variant that needs more than one join of neighbors takes a line of its own" {
  (rule, name, own_line) = each(
    ("力 -> ی\u{654}", "力\u{3099}", "力\u{3099} -> ی\u{3099}\u{654}"),  // Two marks change places.
    ("ی -> ي", "ی\u{64e}\u{654}", "ی\u{64e}\u{654} -> ئ\u{64e}"),        // A mark comes between.
  )
  expect size(rule, name) == "1"
  expect size("{rule}\n{own_line}", name) == "2"
}

test "two substitutions aren't made together if what they write would join" {
  expect size("ی -> ي\n\u{655} -> \u{654}", "ی\u{655}") == "3"
}

test "a count can be too large for 128 bits" {
  expect size("a = á = à = â = ã", "a".repeat(63))
    == "108420217248550443400745280086994171142578125"
}

fn first_variants(rulebook: Policy, name: Spelling, wanted: Int) -> List<List<Char>> {
  var budget = Budget(rulebook.max_steps)
  bundle(rulebook, name).first(wanted, edit budget)
}

fn expect_models_bundle(world: model.World, name: Str) {
  expected = world.bundle(name)
  expect size(world.policy_file(), name, "") == "{expected.size}"
  found = first_variants(policy.parse(world.policy_file()), name.char_list(), expected.size + 1)
  expect found.map(variant => Text.from_chars(variant)) == expected
}

test "a bundle has just the model's spellings" (small: samples.SmallWorld, letters: samples.Name) {
  expect_models_bundle(small.world(), samples.spell(letters))
}

test "a bundle is the model's in a wide world" (seed: u64) {
  sample = samples.wide(seed)
  for entry in sample.entries.first_items(4) { expect_models_bundle(sample.world, entry.name) }
}

test "a bundle is the model's where letters join" (seed: u64) {
  sample = samples.joining(seed)
  for entry in sample.entries.first_items(4) { expect_models_bundle(sample.world, entry.name) }
}

test "a bundle is the model's where variants look encoded" (seed: u64) {
  sample = samples.nearly_encoded(seed)
  for entry in sample.entries.first_items(4) { expect_models_bundle(sample.world, entry.name) }
}

// Otherwise one spelling could be counted twice, or be reserved for one owner and given to another.
test "each spelling in a bundle reads back as itself, however its letters meet" (seed: u64) {
  set_time_limit(120s)
  samples.Sample { world, entries } = each(samples.tangled(seed), samples.nearly_encoded(seed))
  rulebook = policy.parse(world.policy_file())
  for entry in entries {
    found = first_variants(rulebook, spelling.parse_name(entry.name), Int.max_value())
    for variant in found {
      expect spelling.parse_name(Text.from_chars(variant)) == variant
    }

    written = Set.of(found.map(variant => Text.from_chars(variant)))
    expect written.has_all(Set.of(world.plain_variants(entry.name)))
    expect Set.of(world.bundle(entry.name)).has_all(written)
  }
}
