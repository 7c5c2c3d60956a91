// Counts the spellings that names reserve between them, each once.
import big { Nat }
import parallel
import ./automaton { Automaton }
import ./family { Families }
import ./index { Index }
import ./listing { is_count }
import ./pile { Pile }
import ./policy { Policy }
import ./register { Registration }
import ./spelling { Spelling }
import ./variants { is_bundle, is_valid_variant }
import ./work { Budget, Exhausted, TooCostly }

part proofs/reserve

// These only affect speed. A pile pays off for a name that overlaps `crowd_size` others.
pub const crowd_size = 16
const large_family = 1000
const sample_gap = 64

pub spec fn is_reserved(policy: Policy, names: [Registration], word: [Char]) -> Bool {
  any each in names { is_valid_variant(policy, each.name, word) }
}

pub spec fn is_new(policy: Policy, name: [Char], held: [Registration], word: [Char]) -> Bool {
  is_valid_variant(policy, name, word) and not is_reserved(policy, held, word)
}

spec fn is_reserve_size(policy: Policy, names: [Registration], size: Int) -> Bool {
  is_count(size, word => is_reserved(policy, names, word))
}

pub spec fn is_gain(policy: Policy, name: [Char], held: [Registration], gain: Int) -> Bool {
  is_count(gain, word => is_new(policy, name, held, word))
}

// Counts the spellings of the name's bundle that none of the others has.
pub fn count_new(
  policy: Policy,
  name: Spelling,
  bundle: Automaton,
  others: [Registration],
  max_steps: Size,
) -> Nat {
  proved require is_bundle(policy, name, bundle)
  claim if succeeds { is_gain(policy, name, others, result.value()) }

  if others.any(other => other.name == name) { return Nat.zero() }
  var reserved = List<Automaton>()
  for at, other in others {
    invariant reserved.size == at
      and every i, each in reserved { is_bundle(policy, others[i].name, each) }

    theirs = variants.bundle(policy, other.name)
    if theirs == bundle { return Nat.zero() }
    reserved.push(theirs)
  }

  var budget = Budget(max_steps)
  {
    rest = automaton.subtract(bundle, reserved, edit budget)
    proof automaton.lists_each_once(rest)
    prove every word: List<Char> { rest.accepts(word) == is_new(policy, name, others, word) }
    rest.count(edit budget)
  } catch Exhausted(_) {
    fail TooCostly.name(name)
  }
}

// Large bundles often have all the spellings of small ones, so this order keeps a pile small.
fn largest_first(policy: Policy, names: [Registration]) -> List<Registration> {
  claim if succeeds {
    every each: Registration { result.has(each) == names.has(each) }
  }

  edges = parallel.map(names, each => variants.bundle(policy, each.name).edge_count())
  var positions = List.filled_by(names.size, position => position)
  positions.sort_by(position => -edges[position])
  positions.map(position => names[position])
}

// A pile that knows whose bundles it has, so that it can be kept from one count to the next.
pub type Crowd {
  pub readonly policy: ProofOnly<Policy>,
  pub readonly names: Set<Registration>,
  pub readonly pile: Pile,
}
  claim every word: List<Char> {
    @pile.has(word) == any each in @names { is_valid_variant(@policy, each.name, word) }
  }

pub fn Crowd.new(policy: Policy) -> Crowd {
  claim identical(result.policy, policy) and result.names.is_empty()

  Crowd { policy: proof_only(policy), names: Set(), pile: Pile(policy.max_steps) }
}

pub fn Crowd.extend(edit self, policy: Policy, names: [Registration]) {
  proved require identical(policy, @policy)
  claim identical(@policy, old @policy)
  claim every each in @names { (old @names).has(each) or names.has(each) }
  claim if succeeds {
    every each in names { @names.has(each) }
  }

  newcomers = largest_first(policy, names.filter(each => not @names.has(each)))
  for at, each in newcomers {
    invariant every other in names { @names.has(other) or newcomers[at..].has(other) }

    @pile.add(variants.bundle(policy, each.name))
    @names.add(each)
  }
}

// Counts the spellings that the name at `position` adds to those before it.
fn count_added(policy: Policy, names: [Registration], index: Index, position: Size) -> Nat {
  proved require identical(index.table, policy.table) and index.registrations == names
  proved require position < names.size
  claim if succeeds {
    is_gain(policy, names[position].name, names[..position], result.value())
  }

  name = names[position].name
  bundle = variants.bundle(policy, name)
  earlier = index.candidates(bundle, policy.max_steps).filter(other => other < position)
  count_new(policy, name, bundle, earlier.map(other => names[other]), policy.max_steps)
}

// Compares each name with each earlier one that it may overlap.
fn total_by_index(policy: Policy, names: [Registration]) -> Nat {
  claim if succeeds { is_reserve_size(policy, names, result.value()) }

  index = Index(policy.table, names)
  positions = List.filled_by(names.size, position => position)
  gains = parallel.map(positions, position => count_added(policy, names, index, position))
  var sum = Nat.zero()
  for at, gain in gains {
    // The sum so far is the total of the names so far.
    invariant is_reserve_size(policy, names[..at], sum.value())

    proof add_gain(policy, names, at, sum.value(), gain.value())
    sum = sum.add(gain)
  }

  sum
}

// Compares each name with a pile of the earlier ones. Returns none if the pile gives up.
fn total_by_pile(policy: Policy, names: [Registration]) -> Nat? {
  claim if succeeds and result is some(sum) { is_reserve_size(policy, names, sum.value()) }

  var sum = Nat.zero(), pile = Pile(policy.max_steps)
  for at, each in names {
    // The sum counts the spellings of the names so far, and the pile has just those.
    invariant is_reserve_size(policy, names[..at], sum.value())
    invariant every word: List<Char> { pile.has(word) == is_reserved(policy, names[..at], word) }

    bundle = variants.bundle(policy, each.name)
    gain = try pile.count_missing(bundle)
    proof add_gain(policy, names, at, sum.value(), gain.value())
    sum = sum.add(gain)
    if not gain.is_zero() { pile.add(bundle) }
  }

  sum
}

// True for a large family whose names seldom overlap, as under a table that links most letters. The
// index is much quicker than a pile there. A sample will do, since both give the same total.
fn is_sparse(policy: Policy, names: [Registration]) -> Bool {
  if names.size < large_family { return false }
  index = Index(policy.table, names)
  var overlaps = 0
  for at in 0..names.size by sample_gap {
    overlaps += index.candidates(variants.bundle(policy, names[at].name), policy.max_steps).size
    if overlaps * sample_gap > names.size * crowd_size { return false }
  }

  true
}

fn total_of_family(policy: Policy, members: [Registration]) -> Nat {
  claim if succeeds { is_reserve_size(policy, members, result.value()) }

  if members is [only] { return variants.bundle_size(policy, only.name) }
  names = largest_first(policy, members)
  if is_sparse(policy, names) { return total_by_index(policy, names) }
  total_by_pile(policy, names) else total_by_index(policy, names)
}

fn by_family(policy: Policy, names: [Registration]) -> List<List<Registration>> {
  claim are_apart(policy, result)
  claim every word: List<Char> {
    any_reserves(policy, result, word) == is_reserved(policy, names, word)
  }

  families = Families(policy.table)
  names.group_by(each => families.of(each.name)).values()
}

// Counts the spellings that any of the names has, whoever owns it.
pub fn total(policy: Policy, registrations: [Registration]) -> Nat {
  claim if succeeds { is_reserve_size(policy, registrations, result.value()) }

  groups = by_family(policy, registrations)
  counts = parallel.map(groups, names => total_of_family(policy, names))
  var sum = Nat.zero()
  for at, count in counts {
    invariant is_size_of_groups(policy, groups[..at], sum.value())

    proof add_group(policy, groups, at, sum.value(), count.value())
    sum = sum.add(count)
  }

  sum
}
