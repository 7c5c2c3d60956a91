// Lemmas about the list of an automaton's spellings.
part of automaton

proof fn endings_start_with(automaton: Automaton, id: Int, fewer: Int, more: Int) {
  require 0 <= id < automaton.states.size and 0 <= fewer <= more <= automaton.states[id].edges.size
  decreases more
  claim automaton.endings_by(id, fewer).is_prefix_of(automaton.endings_by(id, more))

  if fewer < more { endings_start_with(automaton, id, fewer, more - 1) }
}

proof fn endings_are_accepted(automaton: Automaton, id: Int, branches: Int, word: [Char]) {
  require 0 <= id < automaton.states.size and 0 <= branches <= automaton.states[id].edges.size
  decreases (word.size, branches)
  claim automaton.endings_by(id, branches).has(word)
    == if word.size == 0 {
      automaton.states[id].is_end
    } else {
      any edge in automaton.states[id].edges[..branches] {
        edge.letter == word[0] and automaton.accepts_from(edge.to, word[1..])
      }
    }

  if branches == 0 { return }
  edge = automaton.states[id].edges[branches - 1]
  endings_are_accepted(automaton, id, branches - 1, word)
  prefixed_has(edge.letter, automaton.endings(edge.to), word)
  if word.size > 0 {
    endings_are_accepted(automaton, edge.to, automaton.states[edge.to].edges.size, word[1..])
    prove automaton.endings(edge.to).has(word[1..]) == automaton.accepts_from(edge.to, word[1..])
  }
}

proof fn prefixed_has(letter: Char, endings: [List<Char>], word: [Char]) {
  claim endings.map(ending => [letter] + ending).has(word)
    == (word.size > 0 and word[0] == letter and endings.has(word[1..]))

  if word.size > 0 { prove word == [word[0]] + word[1..] }
  prove every ending in endings { ([letter] + ending)[1..] == ending }
}

proof fn endings_are_distinct(automaton: Automaton, id: Int, branches: Int) {
  require 0 <= id < automaton.states.size and 0 <= branches <= automaton.states[id].edges.size
  decreases (automaton.states.size - id, branches)
  claim automaton.endings_by(id, branches).all_distinct(word => word)

  if branches == 0 { return }
  edge = automaton.states[id].edges[branches - 1]
  endings_are_distinct(automaton, id, branches - 1)
  endings_are_distinct(automaton, edge.to, automaton.states[edge.to].edges.size)

  // The earlier endings start with other letters than this edge's.
  prove every word in automaton.endings_by(id, branches - 1) {
    word.size == 0 or word[0] < edge.letter
  } by {
    endings_are_accepted(automaton, id, branches - 1, word)
  }

  prove every ending in automaton.endings(edge.to) { ([edge.letter] + ending)[1..] == ending }
}
