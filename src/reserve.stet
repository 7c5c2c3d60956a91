// Counts the spellings that names reserve between them, each once.
import big { Nat }
import parallel
import ./automaton { Automaton }
import ./index { Index }
import ./listing { is_count }
import ./policy { Policy }
import ./register { Registration }
import ./spelling { Spelling }
import ./variants { is_valid_variant }
import ./work { Budget, Exhausted, TooCostly }

pub spec fn is_bundle(policy: Policy, name: [Char], bundle: Automaton) -> Bool {
  every word: List<Char> { bundle.accepts(word) == is_valid_variant(policy, name, word) }
}

pub spec fn is_reserved(policy: Policy, names: [Registration], word: [Char]) -> Bool {
  any each in names { is_valid_variant(policy, each.name, word) }
}

pub spec fn is_new(policy: Policy, name: [Char], held: [Registration], word: [Char]) -> Bool {
  is_valid_variant(policy, name, word) and not is_reserved(policy, held, word)
}

// Counts the spellings of the name's bundle that none of the others has.
pub fn count_new(policy: Policy, name: Spelling, bundle: Automaton, others: [Registration]) -> Nat {
  proved require is_bundle(policy, name, bundle)
  claim if succeeds {
    is_count(result.value(), word => is_new(policy, name, others, word))
  }

  if others.any(other => other.name == name) { return Nat.zero() }
  var reserved = List<Automaton>()
  for at, other in others {
    invariant reserved.size == at
      and every i, each in reserved { is_bundle(policy, others[i].name, each) }

    theirs = variants.bundle(policy, other.name)
    if theirs == bundle { return Nat.zero() }
    reserved.push(theirs)
  }

  var budget = Budget(policy.max_steps)
  {
    rest = automaton.subtract(bundle, reserved, edit budget)
    proof automaton.lists_each_once(rest)
    prove every word: List<Char> { rest.accepts(word) == is_new(policy, name, others, word) }
    rest.count(edit budget)
  } catch Exhausted(_) {
    fail TooCostly.name(name)
  }
}

// Counts the spellings that the name at `position` adds to those before it.
fn count_added(policy: Policy, names: [Registration], index: Index, position: Size) -> Nat {
  name = names[position].name
  bundle = variants.bundle(policy, name)
  earlier = index.candidates(bundle, policy.max_steps).filter(other => other < position)
  count_new(policy, name, bundle, earlier.map(other => names[other]))
}

// Counts the spellings that any of the names has, whoever owns it.
pub fn total(policy: Policy, names: [Registration]) -> Nat {
  index = Index(policy.table, names)
  gains = parallel.filled_by(names.size, position => count_added(policy, names, index, position))
  var sum = Nat.zero()
  for gain in gains { sum = sum.add(gain) }
  sum
}
