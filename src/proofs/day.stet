// Lemmas about the register as it grows through a day.
part of day

proof fn holds_just_the_allowed(registered: [Registration], rulings: [Ruling]) {
  decreases rulings.size
  claim every each: Registration {
    register_after(registered, rulings).has(each)
      == (registered.has(each) or any ruling in rulings {
        ruling is :judged(application, :allowed(_)) and application == each
      })
  }

  if rulings.size > 0 {
    holds_just_the_allowed(registered, rulings[..rulings.size - 1])
  }
}

// Of two allowed applications, the later was compared with the earlier.
proof fn allowed_are_no_rivals(policy: Policy, registered: [Registration], rulings: [Ruling]) {
  require every at, ruling in rulings {
    if ruling is :judged(application, :allowed(_)) {
      has_no_rival(policy, application, register_after(registered, rulings[..at]))
    }
  }

  decreases rulings.size
  claim every ruling in rulings {
    if ruling is :judged(application, :allowed(_)) {
      has_no_rival(policy, application, registered) and every another in rulings {
        if another is :judged(other, :allowed(_)) { not are_rivals(policy, application, other) }
      }
    }
  }

  if rulings.size == 0 { return }
  allowed_are_no_rivals(policy, registered, rulings[..rulings.size - 1])
  holds_just_the_allowed(registered, rulings[..rulings.size - 1])
}
