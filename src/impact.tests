import ./model
import ./register

test "an impact is the difference between two runs of the model" (
  proposed: model.World,
  entries: List<model.Entry>,
) {
  added = proposed.rules.first() else return
  current = model.World { ..proposed, rules: proposed.rules[1..] }
  impact = of_adding(
    policy.parse_substitutions(added.line()),
    policy.parse(current.policy_file()),
    register.parse(model.names_file(entries)),
    1,
  )

  var grown = List<Text>()
  for entry in Set.of(entries) {
    (before, after) = (current.bundle(entry.name()).size, proposed.bundle(entry.name()).size)
    expect before <= after
    if before < after { grown.push("{entry.label()} {before} {after}") }
  }

  expect impact.grown.map(each => "{each.registration} {each.before} {each.after}") == grown

  var new_clashes = List<Text>(), wider_clashes = List<Text>()
  known = current.clashes(entries)
  for clash in proposed.clashes(entries) {
    line = "{clash.first} {clash.second} {clash.spellings.size}"
    match known.first_where(each => each.first == clash.first and each.second == clash.second) {
      none => new_clashes.push(line)
      some(before) => if before != clash { wider_clashes.push("{line} {before.spellings.size}") }
    }
  }

  expect impact.new_clashes.map(clash => summary(clash)) == new_clashes
  expect impact.wider_clashes.map(each => "{summary(each.clash)} {each.before}") == wider_clashes
}

fn summary(clash: Clash) -> Text { "{clash.first} {clash.second} {clash.count}" }
