// Decides which reservations clash.
import big { Nat }
import parallel
import ./automaton { Automaton }
import ./listing { Listing, are_first, is_count, lists }
import ./policy { Policy }
import ./register { Registration }
import ./rivals { RivalIndex }
import ./variants { is_bundle, is_bundle_size, is_valid_variant }
import ./work { Budget, Exhausted, TooCostly }

part proofs/clashes

// How many of a clash's spellings to show. A clash always shows one.
pub type ShowCount = Int where 1 <= it

// Two owners' names that share `count` valid spellings, of which `shown` has the first few.
pub data Clash { first: Registration, second: Registration, count: Nat, shown: List<List<Char>> }

pub spec fn is_shared(
  policy: Policy,
  first: Registration,
  second: Registration,
  word: [Char],
) -> Bool {
  is_valid_variant(policy, first.name, word) and is_valid_variant(policy, second.name, word)
}

pub spec fn are_rivals(policy: Policy, first: Registration, second: Registration) -> Bool {
  first.owner != second.owner and any word: List<Char> { is_shared(policy, first, second, word) }
}

pub spec fn has_no_rival(policy: Policy, application: Registration, held: [Registration]) -> Bool {
  every other in held { not are_rivals(policy, application, other) }
}

// True if the clash is between two owners, and shows spellings that both of them claim.
pub spec fn Clash.is_real(self, policy: Policy) -> Bool {
  @first.owner != @second.owner
    and @shown.size > 0
    and every word in @shown { is_shared(policy, @first, @second, word) }
}

// True if the clash counts each valid spelling that its names share once, and shows the first
// `show` of them in order.
pub spec fn Clash.is_exact(self, policy: Policy, show: ShowCount) -> Bool {
  opaque

  is_count(@count.value(), word => is_shared(policy, @first, @second, word))
    and are_first(@shown, show, word => is_shared(policy, @first, @second, word))
}

// `first_bundle` is the bundle of `first`'s name, which callers compare with many others.
fn clash_between(
  policy: Policy,
  first: Registration,
  first_bundle: Automaton,
  second: Registration,
  show: ShowCount,
) -> Clash? {
  proved require is_bundle(policy, first.name, first_bundle)
  claim if succeeds { (result is not none) == are_rivals(policy, first, second) }
  claim if succeeds and result is some(clash) {
    clash.first == first and clash.second == second and clash.is_real(policy)
  }

  claim if succeeds and result is some(clash) { clash.is_exact(policy, show) }

  if first.owner == second.owner { return none }
  second_bundle = variants.bundle(policy, second.name)
  var budget = Budget(policy.max_steps)
  {
    shared = automaton.intersect(first_bundle, second_bundle, edit budget)
    shown = shared.first(show, edit budget)
    proof automaton.lists_each_once(shared)
    prove every word in shown {
      shared.spellings().has(word) and is_shared(policy, first, second, word)
    }

    spec all = Listing { words: shared.spellings() }
    prove lists(all.words, word => is_shared(policy, first, second, word))
    if shown.is_empty() { return none }
    Clash { first, second, count: shared.count(edit budget), shown }
  } catch Exhausted(_) {
    fail TooCostly.pair(first.name, second.name)
  }
}

pub type Verdict = allowed(bundle_size: Nat) | bad_length | blocked(List<Clash>)

// True if it's the verdict that the application deserves against these names. Nobody is blocked
// without being shown a valid spelling that another owner's name claims too. Each rival comes once,
// in the register's order, with the right count and spellings.
pub spec fn Verdict.is_right(
  self,
  policy: Policy,
  registrations: [Registration],
  application: Registration,
  show: ShowCount,
) -> Bool {
  has_valid_length = policy.limits.shortest <= application.name.size <= policy.limits.longest
  match self {
    :bad_length => not has_valid_length
    :allowed(size) => {
      has_valid_length
        and is_bundle_size(policy, application.name, size)
        and has_no_rival(policy, application, registrations)
    }
    :blocked(found) => {
      has_valid_length
        and found.size > 0
        and found.map(clash => clash.second)
          == registrations.filter(other => are_rivals(policy, application, other))
        and every clash in found {
          clash.first == application and clash.is_real(policy) and clash.is_exact(policy, show)
        }
    }
  }
}

// Compares the application with every registered name.
pub fn judge(
  policy: Policy,
  registrations: [Registration],
  application: Registration,
  show: ShowCount,
) -> Verdict {
  claim if succeeds { result.is_right(policy, registrations, application, show) }

  if not policy.limits.allows(application.name.size) { return :bad_length }
  bundle = variants.bundle(policy, application.name)
  outcomes =
    parallel.map(registrations, other => clash_between(policy, application, bundle, other, show))
  proof rivals_in_order(policy, application, registrations, outcomes)
  found = outcomes.filter_map(outcome => outcome)
  if found.is_empty() {
    :allowed(variants.bundle_size(policy, application.name))
  } else {
    :blocked(found)
  }
}

// Each pair of rivals once, in the register's order, as comparing all the names would find them.
pub spec fn rival_pairs(
  policy: Policy,
  registrations: [Registration],
) -> [(Registration, Registration)] {
  range_list(0, registrations.size)
    .flat_map(position => later_rivals(policy, registrations, position))
}

spec fn later_rivals(
  policy: Policy,
  registrations: [Registration],
  position: Int,
) -> [(Registration, Registration)] {
  first = registrations.get(position) else return []
  registrations[position + 1..]
    .filter(other => are_rivals(policy, first, other))
    .map(other => (first, other))
}

pub proof fn pairs_are_the_rivals(
  policy: Policy,
  registrations: [Registration],
  first: Registration,
  second: Registration,
) {
  claim rival_pairs(policy, registrations).has((first, second))
    == (are_rivals(policy, first, second) and any j in 0..registrations.size {
      registrations[j] == second and any i in 0..j { registrations[i] == first }
    })

  has_every_rival(policy, registrations)
  prove every i in 0..registrations.size {
    if later_rivals(policy, registrations, i).has((first, second)) {
      are_rivals(policy, first, second)
        and registrations[i] == first
        and any j in i + 1..registrations.size { registrations[j] == second }
    }
  }
}

// Returns the clashes between the name at `position` and those that come after it.
fn with_later_names(
  policy: Policy,
  registrations: [Registration],
  names: RivalIndex,
  position: Size,
  show: ShowCount,
) -> List<Clash> {
  proved require identical(names.table, policy.table) and names.registrations == registrations
  claim if succeeds {
    every clash in result {
      registrations.has(clash.first) and registrations.has(clash.second) and clash.is_real(policy)
    }
  }

  claim if succeeds {
    every clash in result { clash.is_exact(policy, show) }
  }

  claim if succeeds {
    result.map(clash => (clash.first, clash.second))
      == later_rivals(policy, registrations, position)
  }

  first = registrations[position]
  bundle = variants.bundle(policy, first.name)
  later = names.after(position, bundle, policy.max_steps)
  found =
    later.filter_map(other => clash_between(policy, first, bundle, registrations[other], show))
  prove every other in position + 1..registrations.size {
    if are_rivals(policy, first, registrations[other]) {
      any each in later { each == other }
    }
  }

  proof candidates_suffice(policy, registrations, position, later, registrations.size)
  prove found.map(clash => (clash.first, clash.second))
    == rivals_at(policy, registrations, position, later)
  found
}

// Returns every clash among the registered names, in the register's order.
pub fn among(policy: Policy, registrations: [Registration], show: ShowCount) -> List<Clash> {
  claim if succeeds {
    every clash in result {
      registrations.has(clash.first) and registrations.has(clash.second) and clash.is_real(policy)
    }
  }

  claim if succeeds {
    every clash in result { clash.is_exact(policy, show) }
  }

  claim if succeeds {
    result.map(clash => (clash.first, clash.second)) == rival_pairs(policy, registrations)
  }

  // No clash between two owners is missed.
  claim if succeeds {
    every j in 0..registrations.size {
      every i in 0..j {
        if are_rivals(policy, registrations[i], registrations[j]) {
          any clash in result {
            clash.first == registrations[i] and clash.second == registrations[j]
          }
        }
      }
    }
  }

  names = RivalIndex(policy.table, registrations)
  positions = List.filled_by(registrations.size, position => position)
  found = parallel.map(positions, position => {
    with_later_names(policy, registrations, names, position, show)
  })

  proof join_in_order(policy, registrations, found)
  proof has_every_rival(policy, registrations)
  found.flat_map(clashes => clashes)
}
