// Why a bundle with no marks needs no checking.
part of joining

proof fn lone_letters_are_normal(all: Automaton, id: Int, tail: Tail, word: [Char]) {
  require every state in all.states {
    every edge in state.edges { stands_alone(edge.letter) }
  }

  decreases word.size
  claim if all.accepts_from(id, word) { tail.stays_normal(word) }

  if word.size == 0 or not all.accepts_from(id, word) { return }
  prove every edge in all.states[id].edges {
    if all.accepts_from(edge.to, word[1..]) { Tail { base: word[0] }.stays_normal(word[1..]) }
  } by {
    lone_letters_are_normal(all, edge.to, Tail { base: word[0] }, word[1..])
  }
}
