fn written(substitutions: [Substitution]) -> Text {
  substitutions
    .map(each => "{Text.from_chars(each.original)}>{Text.from_chars(each.replacement)}")
    .join(" ")
}

test "a substitution goes one way, both ways or around a group" {
  expect written(parse_substitutions("ß -> ss")) == "ß>ss"
  expect written(parse_substitutions("Ä=AE")) == "ä>ae ae>ä"
  expect written(parse_substitutions("a = b = c")) == "a>b a>c b>a b>c c>a c>b"
  expect written(parse_substitutions("a-->-")) == "a->-"
}

test "a malformed substitution is refused" {
  text = each("", "ä", "ä ae", "ä =", "-> a", "a -> b -> c", "a = b -> c", "a = A", "a b = c")
  expect parse_substitutions(text) fails Mistake { .. }
}

test "a group can't repeat a side anywhere" {
  expect parse_substitutions(each("a = b = a", "a = b = b")) fails Mistake { .. }
}

test "any kind of space may surround a side, and a comment starts at the first #" {
  expect written(parse("max-length 9\nß\u{a0}->\u{3000}ss # see #12").table.all()) == "ß>ss"
}

test "a policy has limits, substitutions, comments and blank lines" {
  policy =
    parse("\u{feff}# German\r\nmax-length 63\r\n\r\nä = ae  # umlaut\r\nmin-length 3\r\nae -> ä")
  expect policy.limits == Limits { shortest: 3, longest: 63 }
  expect written(policy.table.all()) == "ä>ae ae>ä"
  expect written(policy.table.starting_with('a')) == "ae>ä"
  expect policy.table.starting_with('e').is_empty()
  expect parse("max-length 1").limits == Limits { shortest: 1, longest: 1 }
}

test "a mistake in a policy is reported with its line" {
  line = each("max-length 5", "min-length 0", "min-length x", "min-length", "min-length 1 2", "ä")
  expect parse("max-length 9\n\n{line}") fails Mistake { line: some(3), .. }
}

test "a policy needs limits that some spelling could meet" {
  expect parse(each("ä = ae", "min-length 4\nmax-length 3")) fails Mistake { line: none, .. }
}

test "no substitution is lost in a comment that ends with a bare CR" {
  expect parse("max-length 9  # limit\rä = ae\r") fails Mistake { line: some(1), .. }
}

test "however a limit is written, it's either set or refused" {
  name = each("min-length", "max-length", "Min-Length", "MAX-LENGTH", "minlength", "max_length")
  line = "{name}{each("", " ", "\t")}{each("", "=", "==", ":", "->", "-->")}{each("", " ")}4"
  expect parse_substitutions(line) fails Mistake { .. }

  is_minimum = name.lower_ascii().starts_with("min")
  other = if is_minimum { "max-length 9" } else { "min-length 2" }
  policy = parse("{other}\n{line}") catch _ { return }
  expect (if is_minimum { policy.limits.shortest } else { policy.limits.longest }) == 4
}
