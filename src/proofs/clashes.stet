// Lemmas about the list of rivals.
part of clashes

// The pairs of the name at `position` and each of its rivals among the `others`.
spec fn rivals_at(
  policy: Policy,
  registrations: [Registration],
  position: Int,
  others: [Size],
) -> [(Registration, Registration)] {
  require 0 <= position < registrations.size
  require every other in others { other < registrations.size }

  first = registrations[position]
  others
    .filter(other => are_rivals(policy, first, registrations[other]))
    .map(other => (first, registrations[other]))
}

// Comparing a name with some of the later ones, up to `end`, is enough if they include its rivals.
proof fn candidates_suffice(
  policy: Policy,
  registrations: [Registration],
  position: Int,
  others: [Size],
  end: Int,
) {
  require 0 <= position < end <= registrations.size
  require every j in 0..others.size {
    position < others[j] < end and every i in 0..j { others[i] < others[j] }
  }

  require every other in position + 1..end {
    if are_rivals(policy, registrations[position], registrations[other]) {
      any each in others { each == other }
    }
  }

  decreases end
  claim rivals_at(policy, registrations, position, others)
    == later_rivals(policy, registrations[..end], position)

  if end == position + 1 { return }
  last = end - 1
  pair = (registrations[position], registrations[last])
  added = if are_rivals(policy, pair.0, pair.1) { [pair] } else { [] }
  prove later_rivals(policy, registrations[..end], position)
    == later_rivals(policy, registrations[..last], position) + added
  if others.size > 0 and others[others.size - 1] == last {
    candidates_suffice(policy, registrations, position, others[..others.size - 1], last)
  } else {
    candidates_suffice(policy, registrations, position, others, last)
  }
}

// `outcomes` has the application's clash with each registered name, if there is one.
proof fn rivals_in_order(
  policy: Policy,
  application: Registration,
  registrations: [Registration],
  outcomes: [Clash?],
) {
  require outcomes.size == registrations.size and every i, outcome in outcomes {
    outcome?.second
      == if are_rivals(policy, application, registrations[i]) {
        some(registrations[i])
      } else {
        none
      }
  }

  decreases outcomes.size
  claim outcomes.filter_map(outcome => outcome).map(clash => clash.second)
    == registrations.filter(other => are_rivals(policy, application, other))

  last = outcomes.size - 1
  if last >= 0 {
    rivals_in_order(policy, application, registrations[..last], outcomes[..last])
  }
}

// `found` has the clashes of each of the first names with those after it.
proof fn join_in_order(policy: Policy, registrations: [Registration], found: [List<Clash>]) {
  require every position, clashes in found {
    clashes.map(clash => (clash.first, clash.second))
      == later_rivals(policy, registrations, position)
  }

  decreases found.size
  claim found.flat_map(clashes => clashes).map(clash => (clash.first, clash.second))
    == range_list(0, found.size).flat_map(position => later_rivals(policy, registrations, position))

  if found.size > 0 {
    join_in_order(policy, registrations, found[..found.size - 1])
  }
}

proof fn has_every_rival(policy: Policy, registrations: [Registration]) {
  claim every j in 0..registrations.size {
    every i in 0..j {
      if are_rivals(policy, registrations[i], registrations[j]) {
        rival_pairs(policy, registrations).has((registrations[i], registrations[j]))
      }
    }
  }

  prove every j in 0..registrations.size {
    every i in 0..j {
      if are_rivals(policy, registrations[i], registrations[j]) {
        later_rivals(policy, registrations, i).has((registrations[i], registrations[j]))
      }
    }
  }
}
