import ./model
import ./register
import ./samples

// Tries adding the first `added` lines of the proposed table to the others.
fn expect_models_impact(proposed: model.World, added: Size, entries: [model.Entry]) {
  current = model.World { ..proposed, rules: proposed.rules[added..] }
  impact = of_adding(
    proposed.rules[..added].flat_map(rule => policy.parse_substitutions(rule.line())),
    policy.parse(current.policy_file()),
    register.parse(model.names_file(entries)),
    1,
  )

  expected = model.impact(current, proposed, entries)
  expect impact.grown.map(each => "{each.registration} {each.before} {each.after}")
    == expected.grown.map(each => "{each.label} {each.before} {each.after}")
  expect impact.new_clashes.map(clash => summary(clash))
    == expected.new_clashes.map(clash => models_summary(clash))
  expect impact.wider_clashes.map(each => "{summary(each.clash)} {each.before}")
    == expected.wider_clashes.map(each => "{models_summary(each.clash)} {each.before}")
}

fn summary(clash: Clash) -> Text { "{clash.first} {clash.second} {clash.count}" }

fn models_summary(clash: model.Clash) -> Text {
  "{clash.first} {clash.second} {clash.spellings.size}"
}

test "an impact is the difference between two runs of the model" (
  small: samples.SmallWorld,
  entries: List<samples.SmallEntry>,
) {
  if small.rules.is_empty() { return }
  expect_models_impact(small.world(), 1, entries.map(each => each.entry()))
}

test "the impact of several lines is the model's in a wide world" (seed: u64) {
  set_time_limit(120s)
  sample = samples.wide(seed)
  expect_models_impact(sample.world, sample.world.rules.size.ceil_div(3), sample.entries)
}
