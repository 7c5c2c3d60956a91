// A lemma about one pair of names under both policies.
part of impact

// The same clash under both policies has more spellings just if its count differs.
proof fn compare_clash(
  current: Policy,
  proposed: Policy,
  clash: Clash,
  show: ShowCount,
  before: Nat,
) {
  require extends(proposed, current) and clash.is_exact(proposed, show)
  require is_shared_count(current, clash.first, clash.second, before)
  claim before.value() <= clash.count.value()
  claim (before != clash.count) == shares_more(current, proposed, clash.first, clash.second)
  claim (before != clash.count) == (before.value() < clash.count.value())

  before.equals_by_value(clash.count)
  listing.compare_counts(
    before.value(),
    word => is_shared(current, clash.first, clash.second, word),
    clash.count.value(),
    word => is_shared(proposed, clash.first, clash.second, word),
  )
}
