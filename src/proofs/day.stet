// Lemmas about the register as it grows through a day.
part of day

// Looking at some of the names is enough if they include all that are wanted.
proof fn picking_suffices(
  held: [Registration],
  positions: [Size],
  is_wanted: fn(Registration) -> Bool,
) {
  require every j in 0..positions.size {
    positions[j] < held.size and every i in 0..j { positions[i] < positions[j] }
  }

  require every at, each in held {
    if is_wanted(each) {
      any position in positions { position == at }
    }
  }

  decreases held.size
  claim positions.map(position => held[position]).filter(is_wanted) == held.filter(is_wanted)

  last = held.size - 1
  if last < 0 { return }
  earlier = if positions.last() == last { positions[..positions.size - 1] } else { positions }
  picking_suffices(held[..last], earlier, is_wanted)
  prove earlier.map(position => held[..last][position]) == earlier.map(position => held[position])
}

proof fn holds_just_the_allowed(registered: [Registration], rulings: [Ruling]) {
  decreases rulings.size
  claim every each: Registration {
    register_after(registered, rulings).has(each)
      == (registered.has(each) or any ruling in rulings {
        ruling is :judged(application, :allowed(_)) and application == each
      })
  }

  if rulings.size > 0 {
    holds_just_the_allowed(registered, rulings[..rulings.size - 1])
  }
}

// Of two allowed applications, the later was compared with the earlier.
proof fn allowed_are_no_rivals(policy: Policy, registered: [Registration], rulings: [Ruling]) {
  require every at, ruling in rulings {
    if ruling is :judged(application, :allowed(_)) {
      has_no_rival(policy, application, register_after(registered, rulings[..at]))
    }
  }

  decreases rulings.size
  claim every ruling in rulings {
    if ruling is :judged(application, :allowed(_)) {
      has_no_rival(policy, application, registered) and every another in rulings {
        if another is :judged(other, :allowed(_)) { not are_rivals(policy, application, other) }
      }
    }
  }

  if rulings.size == 0 { return }
  allowed_are_no_rivals(policy, registered, rulings[..rulings.size - 1])
  holds_just_the_allowed(registered, rulings[..rulings.size - 1])
}
