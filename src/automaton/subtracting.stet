// Finds the spellings that one automaton has and some others lack.
part of automaton

// Follows one automaton, and all the `removed` ones beside it. A place is a state of the first, and
// a follower for each of the others that has a path for the same letters.
type Without { kept: read Automaton, removed: [Automaton] }

// These are small, since they take most of the memory of a costly subtraction.
data Follower { which: u32, id: u32 }

spec fn Without.any_accepts(self, followers: [Follower], word: [Char]) -> Bool {
  any each in followers {
    @removed.get(each.which) is some(automaton) and automaton.accepts_from(each.id, word)
  }
}

fn Without.followers_after(
  self,
  followers: [Follower],
  letter: Char,
  edit budget: Budget,
) -> List<Follower> {
  claim if succeeds {
    every word: List<Char> {
      if word.size > 0 and word[0] == letter {
        @any_accepts(followers, word) == @any_accepts(result, word[1..])
      }
    }
  }

  var next = List<Follower>()
  for each in followers {
    state = @removed[each.which].states[each.id]
    budget.spend(:scan, state.edges.size)
    if state.after(letter) is some(id) { next.push(Follower { which: each.which, id: u32(id) }) }
  }

  budget.spend(:follower, followers.size)
  next
}

Without is Walk {
  Place = (Size, List<Follower>)

  spec fn spells(self, word: [Char]) -> Bool {
    @kept.accepts(word) and every automaton in @removed { not automaton.accepts(word) }
  }

  spec fn finishes(self, place: (Size, List<Follower>), word: [Char]) -> Bool {
    @kept.accepts_from(place.0, word) and not @any_accepts(place.1, word)
  }

  fn start(self) -> (Size, List<Follower>) {
    (0, List.filled_by(@removed.size, which => Follower { which: u32(which), id: 0 }))
  }

  fn is_end(self, place: (Size, List<Follower>)) -> Bool {
    @kept.states[place.0].is_end
      and not place.1.any(each => @removed[each.which].states[each.id].is_end)
  }

  fn moves(
    self,
    place: (Size, List<Follower>),
    edit budget: Budget,
  ) -> List<Move<(Size, List<Follower>)>> {
    var moves = List<Move<(Size, List<Follower>)>>()
    for edge in @kept.states[place.0].edges {
      followers = @followers_after(place.1, edge.letter, edit budget)
      moves.push(Move { letter: edge.letter, to: (edge.to, followers) })
    }

    moves
  }
}

fn Automaton.has_no_end(self) -> Bool {
  claim if result {
    every word: List<Char> { not @accepts(word) }
  }

  if @states.any(state => state.is_end) { return false }
  prove every word: List<Char> { not @accepts(word) } by { accepts_nothing(self, 0, word) }
  true
}

// Returns the spellings that are in `kept` and in none of the `removed`.
fn subtract(kept: Automaton, removed: [Automaton], edit budget: Budget) -> Automaton {
  claim if succeeds {
    every word: List<Char> {
      result.accepts(word)
        == (kept.accepts(word) and every each in removed { not each.accepts(word) })
    }
  }

  // The largest often has them all, as the bundle of "cafe" has that of "café" if each accent has a
  // line of its own in the table. Following the rest too could take exponentially longer.
  if removed.size > 1 and removed.find_max_by(each => each.edge_count()) is some(at) {
    rest = build(Without { kept, removed: removed[at..at + 1] }, edit budget)
    if rest.has_no_end() { return rest }
  }

  build(Without { kept, removed }, edit budget)
}

// Counts the spellings that are in `kept` and in none of the `removed`.
pub fn count_missing(kept: Automaton, removed: [Automaton], edit budget: Budget) -> Nat {
  claim if succeeds {
    is_count(
      result.value(),
      word => kept.accepts(word) and every each in removed { not each.accepts(word) },
    )
  }

  rest = subtract(kept, removed, edit budget)
  proof lists_each_once(rest)
  rest.count(edit budget)
}
