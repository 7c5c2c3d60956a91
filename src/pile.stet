// Holds the spellings of many bundles in a few automata, so that a name needn't be compared with
// each of them. It's only a shortcut, and gives up on anything that's costly.
import big { Nat }
import ./automaton { Automaton }
import ./listing { is_count }
import ./work { Budget, Exhausted }

// The first `settled` parts were too costly to unite with the next, and aren't tried again.
pub type Pile { parts: List<Automaton> = [], settled: Size = 0, max_steps: Size }

pub spec fn Pile.has(self, word: [Char]) -> Bool {
  any part in @parts { part.accepts(word) }
}

// Each try gets half of the limit on work, since its time is lost if it's given up.
pub fn Pile.new(limit: Size) -> Pile {
  claim every word: List<Char> { not result.has(word) }

  Pile { max_steps: limit / 2 }
}

// Only parts of about the same size are united, so that a large one is seldom built again.
fn Pile.compact(edit self) {
  claim every word: List<Char> { @has(word) == (old self).has(word) }

  while @parts[@settled..] is [.., older, newer] and older.states.size <= 2 * newer.states.size {
    var budget = Budget(@max_steps)
    union = automaton.unite(older, newer, edit budget) catch Exhausted(_) {
      @settled = @parts.size - 1
      return
    }

    @parts.truncate(@parts.size - 2)
    @parts.push(union)
  }
}

pub fn Pile.add(edit self, take bundle: Automaton) {
  claim every word: List<Char> { @has(word) == ((old self).has(word) or bundle.accepts(word)) }

  @compact()
  @parts.push(bundle)
}

// Counts the bundle's spellings that the pile lacks, or gives up.
pub fn Pile.count_missing(self, bundle: Automaton) -> Nat? {
  claim if result is some(count) {
    is_count(count.value(), word => bundle.accepts(word) and not @has(word))
  }

  var budget = Budget(@max_steps)
  rest = automaton.subtract(bundle, @parts, edit budget) catch Exhausted(_) { return none }
  proof automaton.lists_each_once(rest)
  rest.count(edit budget) catch Exhausted(_) { return none }
}
