import ./policy
import ./samples
import ./variants

type Limit = Int where 20_000 <= it <= 2_000_000

test "a pile counts as the model does, whichever unions it gave up on" (seed: u64, limit: Limit?) {
  set_time_limit(120s)
  samples.Sample { world, entries } = samples.wide(seed)
  rulebook = policy.parse(world.policy_file())
  var pile = Pile(limit else work.max_steps), reserved = Set<Text>()
  for entry in entries {
    bundle = variants.bundle(rulebook, entry.name.char_list())
    before = reserved.size
    reserved.extend(world.bundle(entry.name))
    expect Pile { ..pile, max_steps: work.max_steps }.count_missing(bundle)
      == Nat.from_u64(u64(reserved.size - before))
    pile.add(bundle)
  }
}
