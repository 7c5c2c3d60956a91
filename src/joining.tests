import random

fn all_letters() -> List<Char> {
  List.filled_by(0x110000, code => Char.of(u32(code))).filter_map(letter => letter)
}

test "every letter that joins or moves is known" {
  set_time_limit(120s)
  for letter in all_letters()
      .filter(each => unicode.category(each) is not :unassigned | :private_use) {
    parts = unicode.nfd("{letter}").char_list()
    if normalize([letter]) != [letter] { continue }  // No name has this one.
    expect not parts[1..].any(part => stands_alone(part))
    if stands_alone(letter) {
      expect stands_alone(parts[0]) and not is_ordered_mark(letter)
    }

    if parts.size > 1 and not spelling.is_accent(parts[parts.size - 1]) {
      first = normalize(parts[..parts.size - 1])[0]
      expect partners_after(first).has(parts[parts.size - 1])
      expect partners_before(parts[parts.size - 1]).has(first)
    }
  }
}

// Letters that join in twos and threes, marks of several ranks, and letters that come between.
const awkward =
  "eα\u{305}\u{316}\u{301}\u{323}\u{345}éẹ\u{5b0}ي\u{654}\u{64e}\u{651}ئ\u{9c7}\u{9be}\u{9bc}"
    + "\u{1100}\u{1161}\u{11a8}가\u{cc6}\u{cc2}\u{cd5}\u{dd9}\u{dcf}\u{dca}\u{1138b}\u{113c2}\u{113c5}"

test "a letter may be added just if the spelling stays normal" (seed: u64) {
  var rng = random.new(seed), tail = no_letters, word = List<Char>()
  letters = awkward.char_list()
  for _ in 0..200 {
    letter = letters[rng.below(letters.size)]
    longer = word + [letter]
    next = tail.after(letter)
    expect (next is not none) == (normalize(longer) == longer)
    if next is some(accepted) {
      tail = accepted
      word = longer
    }
  }
}

fn expect_agreement(word: [Char], tail: Tail, letters: [Char], more: Int) {
  if more == 0 { return }
  for letter in letters {
    longer = word + [letter]
    next = tail.after(letter)
    expect (next is not none) == (normalize(longer) == longer)
    if next is some(accepted) { expect_agreement(longer, accepted, letters, more - 1) }
  }
}

test "the same holds of every spelling of up to four awkward letters" {
  set_time_limit(120s)
  expect_agreement([], no_letters, awkward.char_list(), 4)
}

test "a mark that's kept from joining doesn't stop the spelling there" {
  var tail = no_letters
  for letter in each("ي\u{301}\u{654}\u{cc2}", "e\u{305}\u{301}\u{301}").chars {
    next = tail.after(letter)
    expect next is not none
    if next is some(accepted) { tail = accepted }
  }
}
