// Puts the spellings of two automata into one.
part of automaton

// Follows two automata for as long as either has a path. A place is a state of each that does.
type Either { left: read Automaton, right: read Automaton }

fn Automaton.edges_of(self, id: Size?) -> [Move<Size>] {
  if id is some(at) { @states[at].edges } else { [] }
}

fn Automaton.next_state(self, id: Size?, letter: Char) -> Size? { @states[try id].after(letter) }

Either is Walk {
  Place = (Size?, Size?)

  spec fn spells(self, word: [Char]) -> Bool { @left.accepts(word) or @right.accepts(word) }

  spec fn finishes(self, place: (Size?, Size?), word: [Char]) -> Bool {
    (place.0 is some(left) and @left.accepts_from(left, word))
      or (place.1 is some(right) and @right.accepts_from(right, word))
  }

  fn start(self) -> (Size?, Size?) { (0, 0) }

  fn is_end(self, place: (Size?, Size?)) -> Bool {
    (place.0 is some(left) and @left.states[left].is_end)
      or (place.1 is some(right) and @right.states[right].is_end)
  }

  fn moves(self, place: (Size?, Size?), edit budget: Budget) -> List<Move<(Size?, Size?)>> {
    edges = @left.edges_of(place.0) + @right.edges_of(place.1)
    letters = letters_of(edges)
    budget.spend(:scan, letters.size * edges.size)
    letters.map(letter => {
      Move { letter, to: (@left.next_state(place.0, letter), @right.next_state(place.1, letter)) }
    })
  }
}

// Returns the spellings that are in either. It merges the states that end alike, or a union of many
// bundles would have a state for each subset of them that some letters leave in play.
pub fn unite(left: Automaton, right: Automaton, edit budget: Budget) -> Automaton {
  claim if succeeds {
    every word: List<Char> {
      result.accepts(word) == (left.accepts(word) or right.accepts(word))
    }
  }

  build(Either { left, right }, edit budget).merged(edit budget)
}
