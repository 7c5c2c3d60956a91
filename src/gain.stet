// Counts a name's *gain*: the spellings that it has and some other names lack. The total and a
// day's "Newly reserved" are both sums of gains, and this module chooses how each is counted.
//
// There are two ways, and both are exact. Counting *directly* subtracts the bundle of each name
// that the index can't rule out. Counting *by pile* subtracts a few automata that hold many bundles
// between them, which is quicker in a crowd. A pile may give up, and the count is then made
// directly, so only a direct count ever finds a gain too costly.
//
// The total goes family by family, in `total_of_family`:
// - A name that's alone in its family gains its whole bundle.
// - A large family whose names seldom overlap is counted directly.
// - Any other is counted by pile, and starts over directly if the pile gives up.
//
// A day goes application by application, in `OwnerPiles.count_gain`:
// - One whose very bundle was allowed to its owner earlier gains nothing, and doesn't come here.
// - One that's near just a few of its owner's names is counted directly.
// - So is one that's near many, until that first proves slow for its owner and family.
// - From then on, those are counted by pile.
import big { Nat }
import parallel
import ./automaton { Automaton }
import ./family { Families, Family }
import ./index { Index }
import ./listing { is_count }
import ./pile { Pile, largest_first }
import ./policy { Policy }
import ./register { Registration }
import ./spelling { Spelling }
import ./variants { is_bundle, is_valid_variant }
import ./work { Budget, Exhausted, TooCostly }

part proofs/gain

// These choose the way to count, so they never change a count. They can change which names are too
// costly, since a pile may answer where a direct count would meet the limit.
const crowd_size = 16      // A pile pays off for a name that overlaps this many others.
const large_family = 1000  // A smaller family isn't worth sampling.
const sample_gap = 64      // A sample has one name in this many.

// A direct count is slow if it takes more than a thousandth of the limit on work. That's about two
// milliseconds, at which a day of 50,000 applications would take over a minute.
const slow_count_divisor = 1000

pub spec fn is_reserved(policy: Policy, names: [Registration], word: [Char]) -> Bool {
  any each in names { is_valid_variant(policy, each.name, word) }
}

pub spec fn is_new(policy: Policy, name: [Char], held: [Registration], word: [Char]) -> Bool {
  is_valid_variant(policy, name, word) and not is_reserved(policy, held, word)
}

pub spec fn is_reserve_size(policy: Policy, names: [Registration], size: Int) -> Bool {
  is_count(size, word => is_reserved(policy, names, word))
}

pub spec fn is_gain(policy: Policy, name: [Char], held: [Registration], gain: Int) -> Bool {
  is_count(gain, word => is_new(policy, name, held, word))
}

// Counts the spellings of the name's bundle that none of the others has.
fn count_directly(
  policy: Policy,
  name: Spelling,
  bundle: Automaton,
  others: [Registration],
  max_steps: Size,
) -> Nat {
  proved require is_bundle(policy, name, bundle)
  claim if succeeds { is_gain(policy, name, others, result.value()) }

  if others.any(other => other.name == name) { return Nat.zero() }
  var reserved = List<Automaton>()
  for at, other in others {
    invariant reserved.size == at
      and every i, each in reserved { is_bundle(policy, others[i].name, each) }

    theirs = variants.bundle(policy, other.name)
    if theirs == bundle { return Nat.zero() }
    reserved.push(theirs)
  }

  var budget = Budget(max_steps)
  automaton.count_missing(bundle, reserved, edit budget) catch Exhausted(_) {
    fail TooCostly.name(name)
  }
}

// Counts the spellings that the name at `position` adds to those before it.
fn count_added(policy: Policy, names: [Registration], index: Index, position: Size) -> Nat {
  proved require identical(index.table, policy.table) and index.registrations == names
  proved require position < names.size
  claim if succeeds {
    is_gain(policy, names[position].name, names[..position], result.value())
  }

  name = names[position].name
  bundle = variants.bundle(policy, name)
  earlier = index.candidates(bundle, policy.max_steps).filter(other => other < position)
  count_directly(policy, name, bundle, earlier.map(other => names[other]), policy.max_steps)
}

// Compares each name with each earlier one that it may overlap.
fn total_directly(policy: Policy, names: [Registration]) -> Nat {
  claim if succeeds { is_reserve_size(policy, names, result.value()) }

  index = Index(policy.table, names)
  positions = List.filled_by(names.size, position => position)
  gains = parallel.map(positions, position => count_added(policy, names, index, position))
  var sum = Nat.zero()
  for at, gain in gains {
    // The sum so far is the total of the names so far.
    invariant is_reserve_size(policy, names[..at], sum.value())

    proof add_gain(policy, names, at, sum.value(), gain.value())
    sum = sum.add(gain)
  }

  sum
}

// Compares each name with a pile of the earlier ones. Returns none if the pile gives up.
fn total_by_pile(policy: Policy, names: [Registration]) -> Nat? {
  claim if succeeds and result is some(sum) { is_reserve_size(policy, names, sum.value()) }

  var sum = Nat.zero(), pile = Pile(policy)
  for at, each in names {
    // The sum counts the spellings of the names so far, and the pile has just those.
    invariant is_reserve_size(policy, names[..at], sum.value()) and identical(pile.policy, policy)
    invariant every word: List<Char> { pile.has(word) == is_reserved(policy, names[..at], word) }

    bundle = variants.bundle(policy, each.name)
    gain = try pile.count_missing(bundle)
    proof add_gain(policy, names, at, sum.value(), gain.value())
    sum = sum.add(gain)
    if not gain.is_zero() { pile.add(each, bundle) }
  }

  sum
}

// True for a large family whose names seldom overlap, as under a table that links most letters. The
// index is much quicker than a pile there. A sample will do, since both give the same total.
fn is_sparse(policy: Policy, names: [Registration]) -> Bool {
  if names.size < large_family { return false }
  index = Index(policy.table, names)
  var overlaps = 0
  for at in 0..names.size by sample_gap {
    overlaps += index.candidates(variants.bundle(policy, names[at].name), policy.max_steps).size
    if overlaps * sample_gap > names.size * crowd_size { return false }
  }

  true
}

pub fn total_of_family(policy: Policy, members: [Registration]) -> Nat {
  claim if succeeds { is_reserve_size(policy, members, result.value()) }

  if members is [only] { return variants.bundle_size(policy, only.name) }
  names = largest_first(policy, members)
  if is_sparse(policy, names) { return total_directly(policy, names) }
  total_by_pile(policy, names) else total_directly(policy, names)
}

// A day's piles, by family and owner.
pub type OwnerPiles {
  pub readonly policy: read Policy,
  families: Families,
  piles: Map<(Family, Text), Pile> = Map(),
}
  claim every _, pile in @piles { identical(pile.policy, @policy) }

pub spec fn OwnerPiles.are_drawn_from(self, held: [Registration]) -> Bool {
  every _, pile in @piles {
    every each in pile.names { held.has(each) }
  }
}

pub fn OwnerPiles.new(policy: Policy) -> OwnerPiles {
  claim identical(result.policy, policy) and result.are_drawn_from([])

  OwnerPiles { policy, families: Families(policy.table) }
}

// Counts the spellings that an application adds to the `held` names. Of those, only its owner's
// `own` can have any of its spellings.
pub fn OwnerPiles.count_gain(
  edit self,
  application: Registration,
  bundle: Automaton,
  own: [Registration],
  held: ProofOnly<List<Registration>>,
) -> Nat {
  proved require is_bundle(@policy, application.name, bundle)
  proved require @are_drawn_from(held) and every each in own { held.has(each) }
  proved require every word: List<Char> {
    is_new(@policy, application.name, own, word) == is_new(@policy, application.name, held, word)
  }

  claim identical(@policy, old @policy) and @are_drawn_from(held)
  claim if succeeds { is_gain(@policy, application.name, held, result.value()) }

  if own.size >= crowd_size {
    key = (@families.of(application.name), copy application.owner)

    // A pile takes a while to make, so there's none until a count has proved slow without it.
    if not @piles.has(key) {
      few_steps = @policy.max_steps / slow_count_divisor
      {
        return count_directly(@policy, application.name, bundle, own, few_steps)
      } catch TooCostly(_) {}
    }

    edit pile = @piles.get_or_insert(key, Pile(@policy))
    if pile.extend(own) and pile.count_missing(bundle) is some(gain) { return gain }
  }

  count_directly(@policy, application.name, bundle, own, @policy.max_steps)
}
