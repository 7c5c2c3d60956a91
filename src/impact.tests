import ./model
import ./register
import ./samples

// Tries adding the first `added` lines of the proposed table to the others.
fn expect_models_impact(proposed: model.World, added: Size, entries: [model.Entry]) {
  current = model.World { ..proposed, rules: proposed.rules[added..] }
  impact = of_adding(
    proposed.rules[..added].flat_map(rule => policy.parse_substitutions(rule.line())),
    policy.parse(current.policy_file()),
    register.parse(model.names_file(entries)),
    1,
  )

  var grown = List<Text>()
  for entry in Set.of(entries) {
    (before, after) = (current.bundle(entry.name).size, proposed.bundle(entry.name).size)
    expect before <= after
    if before < after { grown.push("{entry.label()} {before} {after}") }
  }

  expect impact.grown.map(each => "{each.registration} {each.before} {each.after}") == grown

  var new_clashes = List<Text>(), wider_clashes = List<Text>()
  known = current.clashes(entries)
  for clash in proposed.clashes(entries) {
    line = "{clash.first} {clash.second} {clash.spellings.size}"
    match known.first_where(each => each.first == clash.first and each.second == clash.second) {
      none => new_clashes.push(line)
      some(before) => if before != clash { wider_clashes.push("{line} {before.spellings.size}") }
    }
  }

  expect impact.new_clashes.map(clash => summary(clash)) == new_clashes
  expect impact.wider_clashes.map(each => "{summary(each.clash)} {each.before}") == wider_clashes
}

fn summary(clash: Clash) -> Text { "{clash.first} {clash.second} {clash.count}" }

test "an impact is the difference between two runs of the model" (
  small: samples.SmallWorld,
  entries: List<samples.SmallEntry>,
) {
  if small.rules.is_empty() { return }
  expect_models_impact(small.world(), 1, entries.map(each => each.entry()))
}

test "the impact of several lines is the model's in a wide world" (seed: u64) {
  set_time_limit(120s)
  sample = samples.wide(seed)
  expect_models_impact(sample.world, sample.world.rules.size.ceil_div(3), sample.entries)
}
