// Lemmas about building an automaton, and about the list of its spellings.
part of automaton

proof fn endings_start_with(automaton: Automaton, id: Int, fewer: Int, more: Int) {
  require 0 <= id < automaton.states.size and 0 <= fewer <= more <= automaton.states[id].edges.size
  decreases more
  claim automaton.endings_by(id, fewer).is_prefix_of(automaton.endings_by(id, more))

  if fewer < more { endings_start_with(automaton, id, fewer, more - 1) }
}

proof fn endings_are_accepted(automaton: Automaton, id: Int, branches: Int, word: [Char]) {
  require 0 <= id < automaton.states.size and 0 <= branches <= automaton.states[id].edges.size
  decreases (word.size, branches)
  claim automaton.endings_by(id, branches).has(word)
    == if word.size == 0 {
      automaton.states[id].is_end
    } else {
      any edge in automaton.states[id].edges[..branches] {
        edge.letter == word[0] and automaton.accepts_from(edge.to, word[1..])
      }
    }

  if branches == 0 { return }
  edge = automaton.states[id].edges[branches - 1]
  endings_are_accepted(automaton, id, branches - 1, word)
  if word.size > 0 {
    endings_are_accepted(automaton, edge.to, automaton.states[edge.to].edges.size, word[1..])
  }
}

proof fn endings_ascend(automaton: Automaton, id: Int, branches: Int) {
  require 0 <= id < automaton.states.size and 0 <= branches <= automaton.states[id].edges.size
  decreases (automaton.states.size - id, branches)
  claim is_ascending(automaton.endings_by(id, branches))

  if branches == 0 { return }
  edge = automaton.states[id].edges[branches - 1]
  endings_ascend(automaton, id, branches - 1)
  endings_ascend(automaton, edge.to, automaton.states[edge.to].edges.size)

  // The earlier endings start with earlier letters than this edge's.
  prove every word in automaton.endings_by(id, branches - 1) {
    word.size == 0 or word[0] < edge.letter
  }
}

proof fn endings_are_short(automaton: Automaton, id: Int, branches: Int) {
  require 0 <= id < automaton.states.size and 0 <= branches <= automaton.states[id].edges.size
  decreases (automaton.states.size - id, branches)
  claim every word in automaton.endings_by(id, branches) { word.size < automaton.states.size - id }

  if branches == 0 { return }
  edge = automaton.states[id].edges[branches - 1]
  endings_are_short(automaton, id, branches - 1)
  endings_are_short(automaton, edge.to, automaton.states[edge.to].edges.size)
}

// True if the state's edges do what the walk does at `place`, where state n stands for `places[n]`.
spec fn stands_for<W: Walk>(walk: W, state: State, place: W.Place, places: [W.Place]) -> Bool {
  state.is_end == walk.finishes(place, [])
    and (every edge in state.edges { edge.to < places.size })
    and every word: List<Char> {
      word.size == 0
        or walk.finishes(place, word) == any edge in state.edges {
          edge.letter == word[0] and walk.finishes(places[edge.to], word[1..])
        }
    }
}

proof fn accepts_as_walked<W: Walk>(
  walk: W,
  automaton: Automaton,
  places: [W.Place],
  id: Int,
  word: [Char],
) {
  require places.size == automaton.states.size and 0 <= id < places.size and word.size <= 1 << 48
  require every each, state in automaton.states { stands_for(walk, state, places[each], places) }
  decreases word.size
  claim automaton.accepts_from(id, word) == walk.finishes(places[id], word)

  if word.size == 0 { return }
  prove every edge in automaton.states[id].edges {
    automaton.accepts_from(edge.to, word[1..]) == walk.finishes(places[edge.to], word[1..])
  } by {
    accepts_as_walked(walk, automaton, places, edge.to, word[1..])
  }
}

proof fn accepts_nothing(automaton: Automaton, id: Int, word: [Char]) {
  require every state in automaton.states { not state.is_end }
  decreases word.size
  claim not automaton.accepts_from(id, word)

  state = automaton.states.get(id) else return
  if word.size == 0 { return }
  prove every edge in state.edges { not automaton.accepts_from(edge.to, word[1..]) } by {
    accepts_nothing(automaton, edge.to, word[1..])
  }
}

// True if state `id` has the endings that it would have with the edges of `state`.
spec fn Automaton.acts_as(self, id: Int, state: State) -> Bool {
  every word: List<Char> {
    @accepts_from(id, word)
      == if word.size == 0 {
        state.is_end
      } else {
        any edge in state.edges { edge.letter == word[0] and @accepts_from(edge.to, word[1..]) }
      }
  }
}
