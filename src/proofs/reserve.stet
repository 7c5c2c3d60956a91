// Lemmas about adding up the spellings of groups of names.
part of reserve

spec fn any_reserves(policy: Policy, groups: [List<Registration>], word: [Char]) -> Bool {
  any group in groups { is_reserved(policy, group, word) }
}

spec fn is_size_of_groups(policy: Policy, groups: [List<Registration>], size: Int) -> Bool {
  is_count(size, word => any_reserves(policy, groups, word))
}

// True if no two groups reserve the same spelling.
spec fn are_apart(policy: Policy, groups: [List<Registration>]) -> Bool {
  every j in 0..groups.size {
    every i in 0..j {
      every word: List<Char> {
        not (is_reserved(policy, groups[i], word) and is_reserved(policy, groups[j], word))
      }
    }
  }
}

proof fn add_group(policy: Policy, groups: [List<Registration>], at: Int, sum: Int, count: Int) {
  require 0 <= at < groups.size and are_apart(policy, groups)
  require is_size_of_groups(policy, groups[..at], sum)
  require is_reserve_size(policy, groups[at], count)
  claim is_size_of_groups(policy, groups[..at + 1], sum + count)

  (group, before, after) = (groups[at], groups[..at], groups[..at + 1])
  listing.add_counts(
    sum,
    word => any_reserves(policy, before, word),
    count,
    word => is_reserved(policy, group, word),
    word => any_reserves(policy, after, word),
  )
}
