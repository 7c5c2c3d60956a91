// A lemma about adding up gains.
part of gain

proof fn add_gain(policy: Policy, names: [Registration], at: Int, sum: Int, gain: Int) {
  require 0 <= at < names.size
  require is_reserve_size(policy, names[..at], sum)
  require is_gain(policy, names[at].name, names[..at], gain)
  claim is_reserve_size(policy, names[..at + 1], sum + gain)

  (name, before, after) = (names[at].name, names[..at], names[..at + 1])
  listing.add_counts(
    sum,
    word => is_reserved(policy, before, word),
    gain,
    word => is_new(policy, name, before, word),
    word => is_reserved(policy, after, word),
  )
}
