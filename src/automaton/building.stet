// Builds an automaton from a walk. Every automaton is made this way.
part of automaton

// Returns the letters that the moves write, in order.
pub fn letters_of<P>(moves: [Move<P>]) -> List<Char> {
  claim every j in 0..result.size {
    every i in 0..j { result[i] < result[j] }
  }

  claim every move in moves { result.has(move.letter) }

  var letters = moves.map(move => move.letter)
  letters.sort()
  letters.dedup()
  letters
}

// Describes a set of spellings a letter at a time, so that an automaton can be built for it. A
// place stands for all that's known after some letters. Spellings that reach equal places share a
// state, so a place has to fix how many letters came before it.
pub trait Walk {
  type Place: Key + Copy + Owned

  // True if `word` is in the set.
  spec spells(self, word: [Char]) -> Bool

  // True if `word` would finish a spelling from `place`.
  spec finishes(self, place: Self.Place, word: [Char]) -> Bool

  start(self) -> Self.Place
    claim every word: List<Char> { @finishes(result, word) == @spells(word) }

  is_end(self, place: Self.Place) -> Bool
    claim result == @finishes(place, [])

  moves(self, place: Self.Place, edit budget: Budget) -> List<Move<Self.Place>> fails Exhausted
    claim if succeeds { is_deterministic(result) }
    claim if succeeds {
      every word: List<Char> {
        word.size == 0
          or @finishes(place, word)
            == any move in result { move.letter == word[0] and @finishes(move.to, word[1..]) }
      }
    }
}

// Gives each distinct place a number, in the order that they're met.
type Numbering<P: Key + Copy + Owned> { places: List<P>, numbers: Map<P, Size> }
  claim every place, number in @numbers {
    number < @places.size and identical(@places[number], place)
  }

fn Numbering.number_of(edit self, place: P) -> Size {
  claim result < @places.size and identical(@places[result], place)
  claim (old @places).is_prefix_of(@places)
  claim @places.size <= old @places.size + 1

  if @numbers.get(place) is some(number) { return number }
  number = @places.size
  @numbers[place] = number
  @places.push(place)
  number
}

// Returns the state for a place, and numbers the places that it leads to.
fn visit<W: Walk>(
  walk: W,
  place: W.Place,
  edit numbering: Numbering<W.Place>,
  edit budget: Budget,
) -> State {
  claim (old numbering.places).is_prefix_of(numbering.places)
  claim if succeeds {
    is_deterministic(result.edges) and stands_for(walk, result, place, numbering.places)
  }

  moves = walk.moves(place, edit budget)
  budget.spend(:state)
  budget.spend(:edge, moves.size)
  var edges = List<Move<Size>>()
  for at, move in moves {
    invariant (old numbering.places).is_prefix_of(numbering.places) and edges.size == at
    invariant every i, edge in edges {
      edge.letter == moves[i].letter
        and edge.to < numbering.places.size
        and identical(numbering.places[edge.to], moves[i].to)
    }

    edges.push(Move { letter: move.letter, to: numbering.number_of(move.to) })
  }

  State { is_end: walk.is_end(place), edges }
}

// Builds breadth first, which puts the states in order of how many letters lead to them.
pub fn build<W: Walk>(walk: W, edit budget: Budget) -> Automaton {
  claim if succeeds {
    every word: List<Char> { result.accepts(word) == walk.spells(word) }
  }

  var numbering = Numbering<W.Place> { places: [], numbers: Map() }, states = List<State>()
  start = walk.start()
  _ = numbering.number_of(start)
  while states.size < numbering.places.size {
    // Each finished state behaves as the place with the same number does.
    invariant every id, state in states {
      stands_for(walk, state, numbering.places[id], numbering.places)
    }

    state = visit(walk, numbering.places[states.size], edit numbering, edit budget)
    states.push(state)
  }

  built = Automaton { states }
  prove every word: List<Char> { built.accepts(word) == walk.finishes(start, word) } by {
    accepts_as_walked(walk, built, numbering.places, 0, word)
  }

  built
}
