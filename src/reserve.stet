// Counts the spellings that the registered names reserve, one by one and between them.
import big { Nat }
import parallel
import ./family { Families }
import ./gain { is_reserve_size, is_reserved, total_of_family }
import ./listing { is_count }
import ./policy { Policy }
import ./register { Registration }
import ./variants { is_bundle_size }

part proofs/reserve

// Returns the size of each name's bundle.
pub fn sizes(policy: Policy, registrations: [Registration]) -> List<Nat> {
  claim if succeeds { result.size == registrations.size }
  claim if succeeds {
    every at, size in result { is_bundle_size(policy, registrations[at].name, size) }
  }

  parallel.map(registrations, each => variants.bundle_size(policy, each.name))
}

fn by_family(policy: Policy, names: [Registration]) -> List<List<Registration>> {
  claim are_apart(policy, result)
  claim every word: List<Char> {
    any_reserves(policy, result, word) == is_reserved(policy, names, word)
  }

  families = Families(policy.table)
  names.group_by(each => families.of(each.name)).values()
}

// Counts the spellings that any of the names has, whoever owns it. Families share none, so their
// totals add up.
pub fn total(policy: Policy, registrations: [Registration]) -> Nat {
  claim if succeeds { is_reserve_size(policy, registrations, result.value()) }

  groups = by_family(policy, registrations)
  counts = parallel.map(groups, names => total_of_family(policy, names))
  var sum = Nat.zero()
  for at, count in counts {
    invariant is_size_of_groups(policy, groups[..at], sum.value())

    proof add_group(policy, groups, at, sum.value(), count.value())
    sum = sum.add(count)
  }

  sum
}
