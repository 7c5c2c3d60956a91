// Judges a day's applications, first come, first served.
import big { Nat }
import ./automaton { Automaton }
import ./clashes { ShowCount, Verdict }
import ./index { Index }
import ./policy { Policy }
import ./register { Application, Registration }
import ./spelling { Spelling }
import ./variants
import ./work { Budget, Exhausted, TooCostly }

pub type Ruling = judged(Registration, Verdict) | mistaken(message: Text) | too_costly(TooCostly)

pub fn Ruling.is_allowed(self) -> Bool { self is :judged(_, :allowed(_)) }

// There's a ruling for each application. `added` is what the register gains.
pub data Outcome { rulings: List<Ruling>, added: List<Registration>, newly_reserved: Nat }

// The register as it stands partway through the day.
type Ledger { held: List<Registration>, listed: Set<Registration>, index: Index }

fn Ledger.new(policy: Policy, registered: [Registration]) -> Ledger {
  from registered

  Ledger { held: registered, listed: Set.of(registered), index: Index(policy.table, registered) }
}

fn Ledger.add(edit self, registration: Registration) {
  from registration

  if not @listed.add(registration) { return }
  @held.push(copy registration)
  @index.add(registration)
}

// Counts the spellings of the name's bundle that none of the others has.
fn count_new(policy: Policy, name: Spelling, bundle: Automaton, others: [Registration]) -> Nat {
  var reserved = List<Automaton>()
  for other in others {
    theirs = variants.bundle(policy, other.name)
    if theirs == bundle { return Nat.zero() }
    reserved.push(theirs)
  }

  var budget = Budget(policy.max_steps)
  automaton.subtract(bundle, reserved, edit budget).count(edit budget) catch Exhausted(_) {
    fail TooCostly.name(name)
  }
}

// `gain` is how many spellings the application would newly reserve.
data Decision { verdict: Verdict, gain: Nat = Nat.zero() }

fn Ledger.decide(self, policy: Policy, application: Registration, show: ShowCount) -> Decision {
  if not policy.limits.allows(application.name.size) { return Decision { verdict: :bad_length } }
  bundle = variants.bundle(policy, application.name)
  near = @index.candidates(bundle, policy.max_steps).map(position => @held[position])
  verdict = clashes.judge(policy, near, application, show)
  if verdict is not :allowed(_) or @listed.has(application) { return Decision { verdict } }

  // It has no rival, so only its owner's names can have any of its spellings.
  own = near.filter(other => other.owner == application.owner)
  Decision { verdict, gain: count_new(policy, application.name, bundle, own) }
}

// Fails only if it needs the bundle of a registered name that's too costly.
pub fn judge_in_order(
  policy: Policy,
  registered: [Registration],
  applications: [Application],
  show: ShowCount,
) -> Outcome {
  var ledger = Ledger(policy, registered), rulings = List<Ruling>(), newly_reserved = Nat.zero()
  for each in applications {
    match each.request {
      :mistaken(message) => rulings.push(:mistaken(message))
      :valid(application) => {
        decision = ledger.decide(policy, application, show) catch cause {
          // No applicant is refused because someone else's name is too costly.
          if cause is :name(name) and name != application.name { fail cause }
          rulings.push(:too_costly(cause))
          continue
        }

        if decision.verdict is :allowed(_) {
          ledger.add(application)
          newly_reserved = newly_reserved.add(decision.gain)
        }

        rulings.push(:judged(application, decision.verdict))
      }
    }
  }

  Outcome { rulings, added: ledger.held[registered.size..], newly_reserved }
}
