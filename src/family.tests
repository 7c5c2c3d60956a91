import ./samples

fn grouped(rules: Str, names: Str) -> Text {
  families = Families(policy.parse("max-length 63\n{rules}").table)
  groups = names.words().list().group_by(name => families.of(name.char_list()))
  groups.values().map(group => group.join(" ")).join(", ")
}

test "names are of one family if a chain of substitutions links their letters" {
  expect grouped("é -> è\nê -> è\ne -> ê", "thé tha the thee thê") == "thé the thê, tha, thee"
}

test "a run's length only matters if no substitution can change it" {
  expect grouped("ä = ae\nr = l", "bär baer bal bärr br") == "bär baer bal, bärr, br"
}

test "each of the model's variants is of its name's family" (seed: u64) {
  set_time_limit(120s)
  samples.Sample { world, entries } = each(samples.wide(seed), samples.joining(seed))
  families = Families(policy.parse(world.policy_file()).table)
  for entry in entries.first_items(4) {
    family = families.of(entry.name.char_list())
    expect world.bundle(entry.name).all(variant => families.of(variant.char_list()) == family)
  }
}
