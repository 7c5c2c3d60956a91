// Counts the spellings that names reserve between them, each once.
import big { Nat }
import parallel
import ./automaton { Automaton }
import ./index { Index }
import ./listing { is_count }
import ./policy { Policy }
import ./register { Registration }
import ./spelling { Spelling }
import ./variants { is_valid_variant }
import ./work { Budget, Exhausted, TooCostly }

pub spec fn is_bundle(policy: Policy, name: [Char], bundle: Automaton) -> Bool {
  every word: List<Char> { bundle.accepts(word) == is_valid_variant(policy, name, word) }
}

pub spec fn is_reserved(policy: Policy, names: [Registration], word: [Char]) -> Bool {
  any each in names { is_valid_variant(policy, each.name, word) }
}

pub spec fn is_new(policy: Policy, name: [Char], held: [Registration], word: [Char]) -> Bool {
  is_valid_variant(policy, name, word) and not is_reserved(policy, held, word)
}

// Counts the spellings of the name's bundle that none of the others has.
pub fn count_new(policy: Policy, name: Spelling, bundle: Automaton, others: [Registration]) -> Nat {
  proved require is_bundle(policy, name, bundle)
  claim if succeeds {
    is_count(result.value(), word => is_new(policy, name, others, word))
  }

  if others.any(other => other.name == name) { return Nat.zero() }
  var reserved = List<Automaton>()
  for at, other in others {
    invariant reserved.size == at
      and every i, each in reserved { is_bundle(policy, others[i].name, each) }

    theirs = variants.bundle(policy, other.name)
    if theirs == bundle { return Nat.zero() }
    reserved.push(theirs)
  }

  var budget = Budget(policy.max_steps)
  {
    rest = automaton.subtract(bundle, reserved, edit budget)
    proof automaton.lists_each_once(rest)
    prove every word: List<Char> { rest.accepts(word) == is_new(policy, name, others, word) }
    rest.count(edit budget)
  } catch Exhausted(_) {
    fail TooCostly.name(name)
  }
}

// Enough of a bundle to guess which other has all of its spellings. `first` has its first spelling,
// if there is one. That's usually the one with no accents, which a name's other spellings have too.
data Sketch { first: List<List<Char>>, edges: Int }

fn Sketch.of(policy: Policy, name: Spelling) -> Sketch {
  bundle = variants.bundle(policy, name)
  var budget = Budget(policy.max_steps)
  first = bundle.first(1, edit budget) catch Exhausted(_) { fail TooCostly.name(name) }
  Sketch { first, edges: bundle.edge_count() }
}

// Returns, for each name, the position of the largest bundle that has the same first spelling.
fn leaders(policy: Policy, names: [Registration]) -> List<Size> {
  sketches = parallel.map(names, each => Sketch.of(policy, each.name))
  var largest = Map<List<List<Char>>, Size>()
  for position, sketch in sketches {
    edit leader = largest.get_or_insert(sketch.first, position)
    if sketch.edges > sketches[leader].edges { leader = position }
  }

  sketches.map(sketch => largest.get(sketch.first) else panic("each first spelling has a leader"))
}

fn is_covered(policy: Policy, name: Spelling, other: Registration) -> Bool {
  count_new(policy, name, variants.bundle(policy, name), [other]).is_zero()
}

// Leaves out each name whose leader has all of its spellings. Without this, each of thousands of
// spellings of one name would find all the others in the index.
fn thin_out(policy: Policy, names: [Registration]) -> List<Registration> {
  leader = leaders(policy, names)
  kept = parallel.filled_by(names.size, at => {
    is_needed = leader[at] == at or not is_covered(policy, names[at].name, names[leader[at]])
    if is_needed { some(names[at]) } else { none }
  })

  kept.filter_map(each => each)
}

// Counts the spellings that the name at `position` adds to those before it.
fn count_added(policy: Policy, names: [Registration], index: Index, position: Size) -> Nat {
  name = names[position].name
  bundle = variants.bundle(policy, name)
  earlier = index.candidates(bundle, policy.max_steps).filter(other => other < position)
  count_new(policy, name, bundle, earlier.map(other => names[other]))
}

// Counts the spellings that any of the names has, whoever owns it.
pub fn total(policy: Policy, registrations: [Registration]) -> Nat {
  names = thin_out(policy, registrations)
  index = Index(policy.table, names)
  gains = parallel.filled_by(names.size, position => count_added(policy, names, index, position))
  var sum = Nat.zero()
  for gain in gains { sum = sum.add(gain) }
  sum
}
