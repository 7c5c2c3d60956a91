import unicode

fn listed(text: Str) -> Text { parse(text).map(registration => "{registration}").join(", ") }

test "each line has a name and then its owner" {
  expect listed("") == ""
  expect listed("# Names\r\n Müller\tMu\u{308}ller   GmbH \r\n\r\nbar Customer #12")
    == "müller (Müller GmbH), bar (Customer #12)"
}

test "any kind of space is spacing" {
  space = each("\u{a0}", "\u{3000}")
  expect listed("{space}bar{space}Ann{space}Lee{space}\n{space}# Note\n{space}") == "bar (Ann Lee)"
}

test "owners that only look alike are different" {
  expect listed("bar A2\nbar A²") == "bar (A2), bar (A²)"
  expect listed("bar ᾳ\u{1c82}\nbar αιо") == "bar (ᾳ\u{1c82}), bar (αιо)"
}

test "a repeated name is kept only if it has another owner" {
  expect listed("bar Ann\nBAR Ann\nbar ann") == "bar (Ann), bar (ann)"
}

test "a mistake is reported with its line" {
  line = each("bar", "bar.de Ann", "-bar Ann", "bar,Ann", "bar A\u{1b}nn")
  expect parse("# Names\nfoo Ann\n{line}") fails Mistake { line: some(3), .. }
}

test "no name is lost behind another kind of line ending" {
  ending = each("\r", "\u{b}", "\u{c}", "\u{85}", "\u{2028}", "\u{2029}")
  first = each("bär Ann", "# Names")
  expect parse("foo Ann\n{first}{ending}baer Bob") fails Mistake { line: some(2), .. }

  // At either end of a line, it hides nothing.
  expect listed("{ending}bär Ann{ending}\r\nbaer Bob{ending}") == "bär (Ann), baer (Bob)"
}

test "owners that print the same are the same, wherever something invisible is put" {
  invisible = List
    .filled_by(0xf0000, code => Char.of(u32(code)))
    .filter_map(char => char)
    .filter(char => unicode.is_default_ignorable(char))
  (before, after) = each(("", "Zoë Lee"), ("Zoe", "\u{308} Lee"), ("Zoë ", " Lee"), ("Zoë Lee", ""))
  for char in invisible {
    line = "bar {before}{char}{after}"
    if char.is_unsafe_to_print() {
      expect parse(line) fails Mistake { .. }
    } else {
      expect listed(line) == "bar (Zoë Lee)"
    }

    expect parse("bar {char}") fails Mistake { .. }
  }
}

// The parts of an owner. Some gaps and some words have a character that isn't seen.
table Word    | typed: Str        | printed: Str {
  plain       | "Ann"             | "Ann"
  hash        | "#"               | "#"
  padded_hash | "\u{200b}#\u{ad}" | "#"
  number      | "#12"             | "#12"
  sharp       | "C#"              | "C#"
  two_hashes  | "#\u{200b}#"      | "##"
}

table Gap | typed: Str {
  space   | " "
  tab     | "\t"
  wide    | "\u{3000}"
  mixed   | "\u{a0}\u{200b} "
}

test "an owner is read whole, unless a comment could start anywhere in it" (
  first: (Gap, Word),
  rest: List<(Gap, Word)>,
) {
  parts = [first].list() + rest.first_items(4)
  typed = parts.map(((gap, word)) => "{gap.typed}{word.typed}").join("")
  words = parts.map(((_, word)) => word.printed)
  if words.has("#") {
    expect parse("foo Ann\nbar{typed}") fails Mistake { line: some(2), .. }
    expect Registration.parse("bar", typed) fails Mistake { .. }
  } else {
    expect listed("bar{typed}") == "bar ({words.join(" ")})"
    expect Registration.parse("bar", typed).owner == words.join(" ")
  }
}

test "each application is kept with its line, even a repeat or a mistake" {
  request = Request.valid(Registration.parse("bär", "Ann"))
  expect parse_applications("# Thursday\nbär Ann\r\n\nbonn\n BÄR  Ann") == [
    Application { line: 2, request },
    Application { line: 4, request: :mistaken("a name needs an owner") },
    Application { line: 5, request },
  ]
}

test "no application is lost behind another kind of line ending" {
  ending = each("\r", "\u{b}", "\u{c}", "\u{85}", "\u{2028}", "\u{2029}")
  first = each("bär Ann", "# Thursday", "köln.de")
  expect parse_applications("bonn\n{first}{ending}baer Bob") fails Mistake { line: some(2), .. }
}

test "a last line is ended only if another comes after it" {
  added = parse("bär Ann")
  expect with_added("", added) == "bär Ann\n"
  expect with_added("# Names\r\n", added) == "# Names\r\nbär Ann\n"
  expect with_added("# Names", added) == "# Names\nbär Ann\n"
  expect with_added("# Names", []) == "# Names"
}

test "a saved name reads back the same, whatever character it or its owner has" {
  set_time_limit(120s)
  var added = Set<Registration>()
  for code in 0..0x20000 {
    char = Char.of(u32(code)) else continue
    for (name, owner) in [("{char}", "Ann"), ("a{char}\u{307}", "Ann"), ("a", "{char}\u{307}")] {
      _ = added.add(Registration.parse(name, owner) catch _ { continue })
    }
  }

  text = "\u{feff}bonn Bob\r"
  expect parse(with_added(text, added.keys())) == parse(text) + added.keys()
}
