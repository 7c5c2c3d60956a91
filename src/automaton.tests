import ./work

// Walks a plain list of words. A place is the number of letters written, and the words' endings.
type Listed { words: List<Text> }

Listed is Walk {
  Place = (Int, List<Text>)

  spec fn spells(self, word: [Char]) -> Bool { @finishes((0, @words), word) }

  spec fn finishes(self, place: (Int, List<Text>), word: [Char]) -> Bool {
    any ending in place.1 { ending.char_list() == word }
  }

  fn start(self) -> (Int, List<Text>) { (0, @words) }
  fn is_end(self, place: (Int, List<Text>)) -> Bool { place.1.has("") }

  fn moves(self, place: (Int, List<Text>), edit _budget: Budget) -> List<Move<(Int, List<Text>)>> {
    ['a', 'b'].list().filter_map((letter: Char) => {
      endings: List<Text> =
        place.1.filter_map(word => word.strip_prefix("{letter}").map(rest => copy rest))
      if endings.is_empty() { none } else { Move { letter, to: (place.0 + 1, endings) } }
    })
  }
}

// With two letters, generated words often repeat, and start or end alike.
type Letter = a | b

fn texts(words: [List<Letter>]) -> List<Text> {
  words.map(word => word.map(letter => letter.name).join(""))
}

fn automaton_of(words: [Text]) -> Automaton {
  var budget = Budget(work.max_steps)
  build(Listed { words }, edit budget)
}

fn intersection_of(left: [Text], right: [Text]) -> Automaton {
  var budget = Budget(work.max_steps)
  intersect(automaton_of(left), automaton_of(right), edit budget)
}

fn count_text(automaton: Automaton) -> Text {
  var budget = Budget(work.max_steps)
  automaton.count(edit budget).decimal()
}

test "each distinct word counts once" (generated: List<List<Letter>>) {
  words = texts(generated)
  expect count_text(automaton_of(words)) == "{Set.of(words).size}"
}

test "words that end alike share their states" {
  automaton = automaton_of(["aab", "bab"])
  expect automaton.states.size == 4
  expect automaton.states[0].after('b') == 1
  expect automaton.states[1].after('b') is none
}

fn first_texts(automaton: Automaton, wanted: Size) -> List<Text> {
  var budget = Budget(work.max_steps)
  automaton.first(wanted, edit budget).map(letters => Text.from_chars(letters))
}

test "the first words come in order, once each" (generated: List<List<Letter>>, wanted: u8) {
  words = texts(generated)
  expect first_texts(automaton_of(words), wanted)
    == Set.of(words).keys().sorted().first_items(wanted)
}

test "an intersection has the words that are in both" (
  left: List<List<Letter>>,
  right: List<List<Letter>>,
) {
  shared = Set.of(texts(left)).intersection(Set.of(texts(right))).keys().sorted()
  both = intersection_of(texts(left), texts(right))
  expect first_texts(both, shared.size + 1) == shared
  expect count_text(both) == "{shared.size}"
}

test "a path that leads to no word is passed over" {
  both = intersection_of(["aaa", "b"], ["aab", "b"])
  expect first_texts(both, 5) == ["b"]
}

type FewLists = List<List<List<Letter>>> where it.size <= 4

test "a subtraction leaves the words that none of the others has" (
  kept: List<List<Letter>>,
  removed: FewLists,
) {
  left =
    Set.of(texts(kept.filter(word => not removed.any(words => words.has(word))))).keys().sorted()
  var budget = Budget(work.max_steps)
  others = removed.map(words => automaton_of(texts(words)))
  rest = subtract(automaton_of(texts(kept)), others, edit budget)
  expect first_texts(rest, left.size + 1) == left
  expect count_text(rest) == "{left.size}"
}

fn union_of(left: [Text], right: [Text]) -> Automaton {
  var budget = Budget(work.max_steps)
  unite(automaton_of(left), automaton_of(right), edit budget)
}

test "a union has the words that are in either, with no state to spare" (
  left: List<List<Letter>>,
  right: List<List<Letter>>,
) {
  words = Set.of(texts(left + right)).keys().sorted()
  either = union_of(texts(left), texts(right))
  expect first_texts(either, words.size + 1) == words
  expect either.states.size == automaton_of(words).states.size
}
