import ./policy
import ./samples
import ./variants

// Does what clashes.stet does with two bundles.
fn steps_to_compare(left: Automaton, right: Automaton) -> Size {
  var budget = work.Budget(work.max_steps)
  shared = automaton.intersect(left, right, edit budget)
  _ = shared.first(1, edit budget)
  _ = shared.count(edit budget)
  work.max_steps - budget.steps_left
}

test "outlines never promise fewer steps than a comparison takes" (seed: u64) {
  sample = samples.wide(seed)
  rulebook = policy.parse(sample.world.policy_file())
  bundles = sample.entries.map(entry => variants.bundle(rulebook, entry.name.char_list()))
  var all = Outline()
  for other in bundles {
    all.widen(Outline.of(other))
    expect not Outline.of(bundles[0]).compares_within(all, steps_to_compare(bundles[0], other) - 1)
  }

  expect all.compares_within(all, work.max_steps)
}
