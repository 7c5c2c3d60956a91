// Lemmas about the list of rivals.
part of clashes

// The pairs of the name at `position` and each of its rivals among the `others`.
spec fn rivals_at(
  policy: Policy,
  registrations: [Registration],
  position: Int,
  others: [Size],
) -> [(Registration, Registration)] {
  require 0 <= position < registrations.size
  require every other in others { other < registrations.size }

  first = registrations[position]
  others
    .filter(other => are_rivals(policy, first, registrations[other]))
    .map(other => (first, registrations[other]))
}

// Comparing a name with some of the later ones, up to `end`, is enough if they include its rivals.
proof fn candidates_suffice(
  policy: Policy,
  registrations: [Registration],
  position: Int,
  others: [Size],
  end: Int,
) {
  require 0 <= position < end <= registrations.size
  require every j in 0..others.size {
    position < others[j] < end and every i in 0..j { others[i] < others[j] }
  }

  require every other in position + 1..end {
    if are_rivals(policy, registrations[position], registrations[other]) {
      any each in others { each == other }
    }
  }

  decreases end
  claim rivals_at(policy, registrations, position, others)
    == later_rivals(policy, registrations[..end], position)

  if end == position + 1 { return }
  last = end - 1
  pair = (registrations[position], registrations[last])
  added = if are_rivals(policy, pair.0, pair.1) { [pair] } else { [] }
  prove later_rivals(policy, registrations[..end], position)
    == later_rivals(policy, registrations[..last], position) + added
  if others.size > 0 and others[others.size - 1] == last {
    candidates_suffice(policy, registrations, position, others[..others.size - 1], last)
  } else {
    candidates_suffice(policy, registrations, position, others, last)
  }
}

proof fn has_every_rival(policy: Policy, registrations: [Registration]) {
  claim every j in 0..registrations.size {
    every i in 0..j {
      if are_rivals(policy, registrations[i], registrations[j]) {
        rival_pairs(policy, registrations).has((registrations[i], registrations[j]))
      }
    }
  }

  prove every j in 0..registrations.size {
    every i in 0..j {
      if are_rivals(policy, registrations[i], registrations[j]) {
        later_rivals(policy, registrations, i).has((registrations[i], registrations[j]))
      }
    }
  }
}
