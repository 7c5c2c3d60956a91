// Holds the spellings of many bundles in a few automata, so that a name needn't be compared with
// each of them. It's only a shortcut, and gives up on anything that's costly.
import big { Nat }
import parallel
import ./automaton { Automaton }
import ./listing { is_count }
import ./policy { Policy }
import ./register { Registration }
import ./variants { is_bundle, is_valid_variant }
import ./work { Budget, Exhausted, TooCostly }

// The `parts` have the spellings of the `names` between them. The first `settled` parts were too
// costly to unite with the next, and aren't tried again.
pub type Pile {
  pub readonly policy: read Policy,
  pub readonly names: Set<Registration> = Set(),
  parts: List<Automaton> = [],
  settled: Size = 0,
}
  claim every word: List<Char> {
    @has(word) == any each in @names { is_valid_variant(@policy, each.name, word) }
  }

pub spec fn Pile.has(self, word: [Char]) -> Bool {
  any part in @parts { part.accepts(word) }
}

pub fn Pile.new(policy: Policy) -> Pile {
  claim identical(result.policy, policy) and result.names.is_empty()

  Pile { policy }
}

// Each try gets half of the limit on work, since its time is lost if it's given up.
fn Pile.new_budget(self) -> Budget { Budget(@policy.max_steps / 2) }

// Only parts of about the same size are united, so that a large one is seldom built again.
fn Pile.compact(edit self) {
  claim identical(@policy, old @policy) and identical(@names, old @names)

  while @parts[@settled..] is [.., older, newer] and older.states.size <= 2 * newer.states.size {
    var budget = @new_budget()
    union = automaton.unite(older, newer, edit budget) catch Exhausted(_) {
      @settled = @parts.size - 1
      return
    }

    @parts.truncate(@parts.size - 2)
    @parts.push(union)
  }
}

pub fn Pile.add(edit self, registration: Registration, take bundle: Automaton) {
  proved require is_bundle(@policy, registration.name, bundle)
  claim identical(@policy, old @policy)
  claim every each: Registration {
    @names.has(each) == ((old @names).has(each) or each == registration)
  }

  @compact()
  @parts.push(bundle)
  @names.add(registration)
}

// Large bundles often have all the spellings of small ones, so this order keeps a pile small.
pub fn largest_first(policy: Policy, names: [Registration]) -> List<Registration> {
  claim if succeeds {
    every each: Registration { result.has(each) == names.has(each) }
  }

  edges = parallel.map(names, each => variants.bundle(policy, each.name).edge_count())
  var positions = List.filled_by(names.size, position => position)
  positions.sort_by(position => -edges[position])
  positions.map(position => names[position])
}

// Adds the names that it lacks. Returns false if it gave up, because one is too costly.
pub fn Pile.extend(edit self, names: [Registration]) -> Bool {
  claim identical(@policy, old @policy)
  claim every each in @names { (old @names).has(each) or names.has(each) }
  claim if result {
    every each in names { @names.has(each) }
  }

  {
    newcomers = largest_first(@policy, names.filter(each => not @names.has(each)))
    for at, each in newcomers {
      invariant every other in names { @names.has(other) or newcomers[at..].has(other) }

      @add(each, variants.bundle(@policy, each.name))
    }

    true
  } catch TooCostly(_) {
    false
  }
}

// Counts the bundle's spellings that the pile lacks, or gives up.
pub fn Pile.count_missing(self, bundle: Automaton) -> Nat? {
  claim if result is some(count) {
    is_count(count.value(), word => bundle.accepts(word) and not @has(word))
  }

  var budget = @new_budget()
  automaton.count_missing(bundle, @parts, edit budget) catch Exhausted(_) { return none }
}
