// Makes an automaton smaller by merging the states that end alike.
part of automaton

spec fn Automaton.end_alike(self, first: Int, second: Int) -> Bool {
  every word: List<Char> { @accepts_from(first, word) == @accepts_from(second, word) }
}

// Returns, for each state, the one that stands in for all that have its depth and its endings.
fn Automaton.stand_ins(self, edit budget: Budget) -> List<Size> {
  claim if succeeds { result.size == @states.size }
  claim if succeeds {
    every id, stand_in in result { @end_alike(id, stand_in) }
  }

  budget.spend(:state, @states.size)
  depths = @depths()
  var stand_ins: List<Size> = List.filled_by(@states.size, id => id)
  var seen = Map<(Int, State), Size>()
  for id, state in reverse @states {
    invariant every each, stand_in in stand_ins { @end_alike(each, stand_in) }
    invariant every key, each in seen { @acts_as(each, key.1) }

    edges = state.edges.map(edge => Move { letter: edge.letter, to: stand_ins[edge.to] })
    redirected = State { is_end: state.is_end, edges }
    prove @acts_as(id, redirected)
    stand_ins[id] = seen.get_or_insert((depths[id], redirected), id)
  }

  stand_ins
}

// Follows an automaton through just its stand-ins.
type Merged { all: read Automaton, stand_ins: List<Size> }
  claim every id, stand_in in @stand_ins { @all.end_alike(id, stand_in) }

Merged is Walk {
  Place = Size

  spec fn spells(self, word: [Char]) -> Bool { @all.accepts(word) }
  spec fn finishes(self, place: Size, word: [Char]) -> Bool { @all.accepts_from(place, word) }

  fn start(self) -> Size { 0 }
  fn is_end(self, place: Size) -> Bool { @all.states[place].is_end }

  fn moves(self, place: Size, edit _budget: Budget) -> List<Move<Size>> {
    @all.states[place].edges.map(edge => Move { letter: edge.letter, to: @stand_ins[edge.to] })
  }
}

fn Automaton.merged(self, edit budget: Budget) -> Automaton {
  claim if succeeds {
    every word: List<Char> { result.accepts(word) == @accepts(word) }
  }

  stand_ins = @stand_ins(edit budget)
  build(Merged { all: self, stand_ins }, edit budget)
}
