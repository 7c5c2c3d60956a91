// Measures an automaton's states and edges, for the code that looks for ways to save work.
part of automaton

pub fn Automaton.edge_count(self) -> Int { @states.sum(state => state.edges.size) }

// Returns the number of letters that lead to each state.
pub fn Automaton.depths(self) -> List<Int> {
  var depths = List.filled(@states.size, 0)
  for id, state in @states {
    for edge in state.edges { depths[edge.to] = depths[id] + 1 }
  }

  depths
}

// Returns a number that's the same for equal automata, and seldom for others.
pub fn Automaton.fingerprint(self) -> u64 {
  var hash: u64 = 0
  for state in @states {
    for edge in state.edges { hash = hashing.with_letter(hash, edge.letter) }
  }

  hash
}
