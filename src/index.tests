import ./model
import ./register
import ./samples
import ./variants

fn candidates(rules: Str, names: Str, name: Str) -> List<Text> {
  rulebook = policy.parse("max-length 63\n{rules}")
  registrations = register.parse(names.words().map(word => "{word} Ann").join("\n"))
  Index(rulebook.table, registrations)
    .candidates(variants.bundle(rulebook, name.char_list()), rulebook.max_steps)
    .map(position => Text.from_chars(registrations[position].name))
}

test "names that only start alike are passed over" {
  expect candidates("ä = ae\næ = ae", "bæren bær b baer bar bä bär", "bär")
    == ["bær", "baer", "bär"]
  expect candidates("ä = ae", "", "bär") == []
}

test "substitutions needn't line up in the two names" {
  expect candidates("x -> ab\ny -> bc", "ay xc ax", "xc") == ["ay", "xc"]
}

type Few = Int where 0 <= it <= 8

test "an index that grew finds what a new one would" (
  seed: u64,
  at_first: Few,
  max_unsettled: Few,
) {
  sample = samples.wide(seed)
  rulebook = policy.parse(sample.world.policy_file())
  names = register.parse(model.names_file(sample.entries))
  first = names.first_items(at_first)
  var grown = Index(rulebook.table, first)
  for name in names[first.size..] { grown.add(name, max_unsettled) }

  whole = Index(rulebook.table, names)
  for each in names {
    bundle = variants.bundle(rulebook, each.name)
    expect grown.candidates(bundle, rulebook.max_steps)
      == whole.candidates(bundle, rulebook.max_steps)
  }
}
