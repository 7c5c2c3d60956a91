// Unicode joins some letters into one when they meet, as it does "カ" and a dakuten, and puts some
// marks in a fixed order. Names are read in that normal form, so their variants have to be in it
// too.
import unicode
import ./automaton { Automaton, Move, Walk }
import ./spelling
import ./work { Budget }

part proofs/joining

pub fn normalize(letters: [Char]) -> List<Char> {
  unicode.nfc(Text.from_chars(letters)).char_list()
}

// True if no letter before this one can join it or change places with it. Apart from marks, that
// only happens to the parts of a Korean syllable and to two vowels of Kirat Rai.
fn stands_alone(letter: Char) -> Bool {
  if letter < '\u{300}' { return true }
  not (spelling.is_mark(letter) or letter is '\u{1161}'..='\u{11c2}' | '\u{16d67}'..='\u{16d68}')
}

// True for a mark that's put in order with its neighbors. U+0345 comes last in that order, so any
// other such mark moves in front of it.
fn is_ordered_mark(letter: Char) -> Bool {
  letter == '\u{345}' or not unicode.nfd("\u{345}{letter}").starts_with("\u{345}")
}

// All of a normal spelling that the next letter could disturb: its last letter that isn't an
// ordered mark, and the first of the highest-ranking marks after that.
data Tail { base: Char, mark: Char? = none }

// Nothing joins a space.
const no_letters = Tail { base: ' ' }

// Returns none if the spelling would no longer be normal with `letter` added.
fn Tail.after(self, letter: Char) -> Tail? {
  // The claims about variants call this, and would say nothing if it didn't return.
  claim never panics
  claim terminates

  if stands_alone(letter) { return Tail { base: letter } }
  text = if @mark is some(mark) { "{@base}{mark}{letter}" } else { "{@base}{letter}" }
  if unicode.nfc(text) != text { return none }
  if not is_ordered_mark(letter) { return Tail { base: letter } }

  // The earlier of two marks of one rank is kept, since it may be all that stops the later joining.
  if @mark is some(mark) and unicode.nfd("{letter}{mark}") == "{letter}{mark}" { return self }
  Tail { base: @base, mark: letter }
}

spec fn Tail.stays_normal(self, word: [Char]) -> Bool {
  decreases word.size

  word.size == 0 or (@after(word[0]) is some(next) and next.stays_normal(word[1..]))
}

// True if the word has no letters left to join, and its marks are in order.
pub spec fn is_normal(word: [Char]) -> Bool { no_letters.stays_normal(word) }

// Follows an automaton along just its normal spellings.
type Normal { all: read Automaton }

Normal is Walk {
  Place = (Size, Tail)

  spec fn spells(self, word: [Char]) -> Bool { @all.accepts(word) and is_normal(word) }

  spec fn finishes(self, place: (Size, Tail), word: [Char]) -> Bool {
    @all.accepts_from(place.0, word) and place.1.stays_normal(word)
  }

  fn start(self) -> (Size, Tail) { (0, no_letters) }

  fn is_end(self, place: (Size, Tail)) -> Bool { @all.states[place.0].is_end }

  fn moves(self, place: (Size, Tail), edit budget: Budget) -> List<Move<(Size, Tail)>> {
    var moves = List<Move<(Size, Tail)>>()
    edges = @all.states[place.0].edges
    for edge in edges {
      if place.1.after(edge.letter) is some(tail) {
        moves.push(Move { letter: edge.letter, to: (edge.to, tail) })
      }
    }

    budget.spend(:mark, edges.count(edge => not stands_alone(edge.letter)))
    moves
  }
}

// Returns just the spellings that are normal.
pub fn keep_normal(take all: Automaton, edit budget: Budget) -> Automaton {
  claim if succeeds {
    every word: List<Char> {
      result.accepts(word) == (all.accepts(word) and is_normal(word))
    }
  }

  // Most bundles have no marks, and needn't be built again.
  if all.states.all(state => state.edges.all(edge => stands_alone(edge.letter))) {
    prove every word: List<Char> { not all.accepts(word) or is_normal(word) } by {
      lone_letters_are_normal(all, 0, no_letters, word)
    }

    return all
  }

  automaton.build(Normal { all }, edit budget)
}

// Lists the pairs of letters that join. It leaves out accents, which stay with their letter.
fn find_pairs() -> List<(Char, Char)> {
  var pairs = List<(Char, Char)>()
  for code in 0x600..0x17000 {
    joined = Char.of(u32(code)) else continue
    var parts = unicode.nfd("{joined}")
    second = parts.pop() else panic("a letter has at least one part")
    [first] = unicode.nfc(parts).char_list()[..] else continue
    if unicode.compose_chars(first, second) == joined and not spelling.is_accent(second) {
      pairs.push((first, second))
    }
  }

  pairs
}

const pairs_by_first = find_pairs().group_by(pair => pair.0)
const pairs_by_second = find_pairs().group_by(pair => pair.1)

// Returns the letters that would join this one if they came after it.
pub fn partners_after(letter: Char) -> List<Char> {
  if pairs_by_first.get(letter) is some(pairs) { pairs.map(pair => pair.1) } else { [] }
}

// Returns the letters that would join this one if they came before it.
pub fn partners_before(letter: Char) -> List<Char> {
  if pairs_by_second.get(letter) is some(pairs) { pairs.map(pair => pair.0) } else { [] }
}
