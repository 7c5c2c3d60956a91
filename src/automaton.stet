// A finite set of spellings, held as a deterministic automaton with no cycles. Each spelling has
// just one path through it, so counting paths counts distinct spellings.
import big { Nat }
import ./hashing
import ./listing { is_ascending, is_count, lists }
import ./work { Budget, Exhausted }

part automaton/building, automaton/counting, automaton/shape
part automaton/intersecting, automaton/subtracting, automaton/uniting, automaton/merging
part proofs/automaton

// A step that writes one letter.
pub data Move<P> { letter: Char, to: P }

// True if the moves are in order of their letters, with at most one for each.
pub spec fn is_deterministic<P>(moves: [Move<P>]) -> Bool {
  every j in 0..moves.size {
    every i in 0..j { moves[i].letter < moves[j].letter }
  }
}

pub data State { is_end: Bool, edges: List<Move<Size>> }

// Spellings begin at state 0, and every edge leads to a later state.
pub type Automaton { pub readonly states: List<State> }
  where states.size > 0 and every id, state in states {
    every edge in state.edges { id < edge.to < states.size }
  }
  claim every state in @states { is_deterministic(state.edges) }

// True if `word` leads from state `id` to an end.
pub spec fn Automaton.accepts_from(self, id: Int, word: [Char]) -> Bool {
  decreases word.size

  state = @states.get(id) else return false
  if word.size == 0 { return state.is_end }
  any edge in state.edges { edge.letter == word[0] and @accepts_from(edge.to, word[1..]) }
}

pub spec fn Automaton.accepts(self, word: [Char]) -> Bool { @accepts_from(0, word) }

// Lists the ways to finish from state `id`, by stopping there or by one of its first `branches`
// edges.
spec fn Automaton.endings_by(self, id: Int, branches: Int) -> [List<Char>] {
  decreases (@states.size - id, branches)

  state = @states.get(id) else return []
  edge = state.edges.get(branches - 1) else return if state.is_end { [[]] } else { [] }
  @endings_by(id, branches - 1)
    + @endings_by(edge.to, @states[edge.to].edges.size).map(ending => [edge.letter] + ending)
}

spec fn Automaton.endings(self, id: Int) -> [List<Char>] {
  state = @states.get(id) else return []
  @endings_by(id, state.edges.size)
}

// The list that the program never makes. `lists_each_once` says what's in it.
pub spec fn Automaton.spellings(self) -> [List<Char>] { @endings(0) }

pub proof fn lists_each_once(automaton: Automaton) {
  claim every word: List<Char> { automaton.spellings().has(word) == automaton.accepts(word) }
  claim automaton.spellings().all_distinct(word => word)
  claim lists(automaton.spellings(), word => automaton.accepts(word))

  prove every word: List<Char> { automaton.spellings().has(word) == automaton.accepts(word) } by {
    endings_are_accepted(automaton, 0, automaton.states[0].edges.size, word)
  }

  endings_ascend(automaton, 0, automaton.states[0].edges.size)
  endings_are_short(automaton, 0, automaton.states[0].edges.size)
}

// Returns the state that `letter` leads to.
pub fn State.after(self, letter: Char) -> Size? {
  claim (result is none) == every edge in @edges { edge.letter != letter }
  claim if result is some(to) {
    any edge in @edges { edge.letter == letter and edge.to == to }
  }

  @edges.first_where(edge => edge.letter == letter)?.to
}
