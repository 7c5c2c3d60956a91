import ./register
import ./variants

fn candidates(rules: Str, names: Str, name: Str) -> List<Text> {
  rulebook = policy.parse("max-length 63\n{rules}")
  registrations = register.parse(names.words().map(word => "{word} Ann").join("\n"))
  Index(rulebook.table, registrations)
    .candidates(variants.bundle(rulebook, name.char_list()), rulebook.max_steps)
    .map(position => Text.from_chars(registrations[position].name))
}

test "names that only start alike are passed over" {
  expect candidates("ä = ae\næ = ae", "bæren bær b baer bar bä bär", "bär")
    == ["bær", "baer", "bär"]
  expect candidates("ä = ae", "", "bär") == []
}

test "substitutions needn't line up in the two names" {
  expect candidates("x -> ab\ny -> bc", "ay xc ax", "xc") == ["ay", "xc"]
}
