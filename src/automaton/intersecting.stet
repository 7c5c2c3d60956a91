// Finds the spellings that two automata share.
part of automaton

// Follows two automata at once. A place is a state of each.
type Both { left: read Automaton, right: read Automaton }

Both is Walk {
  Place = (Size, Size)

  spec fn spells(self, word: [Char]) -> Bool { @left.accepts(word) and @right.accepts(word) }

  spec fn finishes(self, place: (Size, Size), word: [Char]) -> Bool {
    @left.accepts_from(place.0, word) and @right.accepts_from(place.1, word)
  }

  fn start(self) -> (Size, Size) { (0, 0) }

  fn is_end(self, place: (Size, Size)) -> Bool {
    @left.states[place.0].is_end and @right.states[place.1].is_end
  }

  fn moves(self, place: (Size, Size), edit budget: Budget) -> List<Move<(Size, Size)>> {
    var moves = List<Move<(Size, Size)>>()
    edges = @left.states[place.0].edges
    budget.spend(:scan, edges.size * @right.states[place.1].edges.size)
    for at, edge in edges {
      // The moves stay in order because the left state's edges are.
      invariant every move in moves {
        every later in edges[at..] { move.letter < later.letter }
      }

      if @right.states[place.1].after(edge.letter) is some(to) {
        moves.push(Move { letter: edge.letter, to: (edge.to, to) })
      }
    }

    moves
  }
}

// Returns the spellings that are in both.
pub fn intersect(left: Automaton, right: Automaton, edit budget: Budget) -> Automaton {
  claim if succeeds {
    every word: List<Char> {
      result.accepts(word) == (left.accepts(word) and right.accepts(word))
    }
  }

  build(Both { left, right }, edit budget)
}
