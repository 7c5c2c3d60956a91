test "case, width and separately typed accents make no difference" {
  typed = each("müller", "MÜLLER", "mu\u{308}ller", "MU\u{308}LLER", "ｍüller")
  expect parse_name(typed) == "müller".char_list()
}

test "a name is normalized both before and after it's put in lower case" {
  expect parse_name("ℌaus") == "haus".char_list()  // "ℌ" has no lower case until it's an "H".
  expect parse_name("J\u{30c}") == ['ǰ']           // Only the small letter has a joined form.
}

test "each sign, the digits of any script and names that only look encoded are kept" {
  typed =
    each("\u{375}α", "ג\u{5f3}", "א\u{5f4}ב", "ཀ\u{f0b}ཁ", "二〇", "ア・イ", "ب٣", "xn-a", "axn--b")
  expect parse_name(typed) == typed.char_list()
}

test "the letters that registries treat specially are kept" {
  typed = each("straße", "οδός", "col·legi", "हिन्दी", "コーヒー", "a-1")
  expect parse_name(typed) == typed.char_list()
}

test "old Cyrillic letters and iota subscripts are read as the usual letters" {
  old_letters = "\u{1c80}\u{1c81}\u{1c82}\u{1c83}\u{1c84}\u{1c85}\u{1c86}\u{1c87}\u{1c88}"
  expect parse_name(old_letters) == "вдосттъѣꙋ".char_list()
  typed = each("ᾴ", "ᾳ\u{301}", "ᾼ\u{301}", "ά\u{345}", "Α\u{345}\u{301}")
  expect parse_name("İß{typed}ς") == "ißάις".char_list()
  expect parse_part("\u{345}α") fails :leading_mark
}

test "what can't be a name is refused" {
  expect parse_name("") fails :empty
  expect parse_name("müller.de") fails :bad_character('.')
  expect parse_name("a b") fails :bad_character(' ')
  expect parse_name("a\u{200b}b") fails :bad_character('\u{200b}')
  expect parse_name("a\u{fe0f}") fails :bad_character('\u{fe0f}')
  expect parse_name(each("\u{308}a", "\u{93f}")) fails :leading_mark
  expect parse_name(each("-a", "a-", "-")) fails :hyphen_at_edge
  expect parse_name("XN--mller-kva") fails :encoded
}

test "a part of a name may be a hyphen or a vowel sign, but not a bare accent" {
  expect parse_part("-") == ['-']
  expect parse_part("\u{93f}") == ['\u{93f}']
  expect parse_part("\u{308}") fails :leading_mark
}

test "a name that's printed reads back the same" (typed: Text) {
  name = parse_name(typed) catch _ { return }
  expect parse_name(Text.from_chars(name)) == name
}

// Browsers go by Unicode's full case folding, which the program doesn't use.
fn folded(text: Str) -> Text { unicode.nfkc(unicode.fold_full(unicode.nfkd(text))) }

test "any letter is the same name as what a browser folds it to, with any accents" {
  set_time_limit(120s)
  kept_apart = "ßςİ".char_list()
  for code in 0..0x20000 {
    char = Char.of(u32(code)) else continue
    for typed in ["{char}", "α{char}", "{char}\u{308}", "{char}\u{345}\u{301}", "ᾴ{char}"] {
      name = parse_part(typed) catch _ { continue }
      if kept_apart.any(letter => letter == char or name.has(letter)) { continue }
      expect parse_part(folded(typed)) == name
      expect folded(Text.from_chars(name)) == folded(typed)
    }
  }
}
