// Counts an automaton's spellings, and picks out the first few, without listing the rest.
part of automaton

// Returns, for each state, the number of ways to finish a spelling from it.
fn Automaton.counts(self, edit budget: Budget) -> List<Nat> {
  claim if succeeds { result.size == @states.size }
  claim if succeeds {
    every id, count in result { count.value() == @endings(id).size }
  }

  var counts = List.filled(@states.size, Nat.zero())
  for id in reverse 0..@states.size {
    invariant every done in id..@states.size { counts[done].value() == @endings(done).size }

    var count = Nat.from_u64(if @states[id].is_end { 1 } else { 0 })
    for branch, edge in @states[id].edges {
      invariant count.value() == @endings_by(id, branch).size

      count = count.add(counts[edge.to])
      budget.spend(:scan, count.limbs.size)
    }

    budget.spend(:store, count.limbs.size)
    counts[id] = count
  }

  counts
}

// Returns the number of spellings.
pub fn Automaton.count(self, edit budget: Budget) -> Nat {
  claim if succeeds { result.value() == @spellings().size }

  @counts(edit budget)[0]
}

// Returns the spelling that has `rank` others before it, by skipping whole branches.
fn Automaton.spelling_at(self, counts: [Nat], rank: Nat) -> List<Char> {
  proved require counts.size == @states.size
  proved require every id, count in counts { count.value() == @endings(id).size }
  proved require rank.value() < @spellings().size
  claim result == @spellings()[rank.value()]

  var letters = List<Char>(), id: Size = 0, to_skip = copy rank
  loop {
    invariant @spellings()[rank.value()] == letters + @endings(id)[to_skip.value()]

    spec within = to_skip.value()
    proof endings_start_with(self, id, 0, @states[id].edges.size)
    state = @states[id]
    if state.is_end {
      to_skip = to_skip.checked_sub(Nat.from_u64(1)) else return letters
    }

    var branch = 0
    while to_skip.checked_sub(counts[state.edges[branch].to]) is some(rest) {
      invariant within == @endings_by(id, branch).size + to_skip.value()

      to_skip = rest
      branch += 1
    }

    proof endings_start_with(self, id, branch + 1, state.edges.size)
    letters.push(state.edges[branch].letter)
    id = state.edges[branch].to
  }
}

// Returns the first `wanted` spellings in order of their code points, or all if there are fewer.
pub fn Automaton.first(self, wanted: Int, edit budget: Budget) -> List<List<Char>> {
  require wanted >= 0
  claim if succeeds { result == @spellings()[..min(wanted, @spellings().size)] }

  counts = @counts(edit budget)
  var spellings = List<List<Char>>()
  for index in 0..wanted {
    rank = Nat.from_u64(u64(index))
    if rank.compare(counts[0]) >= 0 { break }
    spellings.push(@spelling_at(counts, rank))
  }

  spellings
}
