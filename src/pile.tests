import ./samples

type Limit = Int where 20_000 <= it <= 2_000_000

test "a pile counts as the model does, whichever unions it gave up on" (seed: u64, limit: Limit?) {
  set_time_limit(120s)
  samples.Sample { world, entries } = samples.wide(seed)
  rulebook = policy.parse(world.policy_file())
  strict = Policy { ..rulebook, max_steps: limit else work.max_steps }
  var pile = Pile(strict), reserved = Set<Text>()
  for entry in entries {
    registration = Registration { name: entry.name.char_list(), owner: entry.owner }
    bundle = variants.bundle(rulebook, registration.name)
    before = reserved.size
    reserved.extend(world.bundle(entry.name))
    expect Pile { ..pile, policy: rulebook }.count_missing(bundle)
      == Nat.from_u64(u64(reserved.size - before))
    pile.add(registration, bundle)
  }
}
