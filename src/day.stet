// Judges a day's applications, first come, first served.
import big { Nat }
import ./automaton { Automaton }
import ./clashes { ShowCount, Verdict }
import ./index { Index }
import ./policy { Policy }
import ./register { Application, Registration, Request }
import ./spelling { Spelling }
import ./variants
import ./work { Budget, Exhausted, TooCostly }

pub type Ruling = judged(Registration, Verdict) | mistaken(message: Text) | too_costly(TooCostly)

pub fn Ruling.is_allowed(self) -> Bool { self is :judged(_, :allowed(_)) }

// There's a ruling for each application. `added` is what the register gains.
pub data Outcome { rulings: List<Ruling>, added: List<Registration>, newly_reserved: Nat }

// The register as it stands partway through the day. `precedents` has allowed applications, by the
// fingerprints of their bundles.
type Ledger {
  held: List<Registration>,
  listed: Set<Registration>,
  index: Index,
  precedents: Map<u64, Registration> = Map(),
  newly_reserved: Nat = Nat.zero(),
}

fn Ledger.new(policy: Policy, registered: [Registration]) -> Ledger {
  from registered

  Ledger { held: registered, listed: Set.of(registered), index: Index(policy.table, registered) }
}

// `gain` is the number of its spellings that no name in the ledger has.
fn Ledger.add(edit self, registration: Registration, bundle: Automaton, gain: Nat) {
  from registration

  @newly_reserved = @newly_reserved.add(gain)
  @precedents[bundle.fingerprint()] = copy registration
  if not @listed.add(registration) { return }
  @held.push(copy registration)
  @index.add(registration)
}

// True if the owner has been allowed the very same bundle today. Without this, each of an owner's
// thousands of spellings of a name would find all the others in the index.
fn Ledger.has_precedent(self, policy: Policy, owner: Str, bundle: Automaton) -> Bool {
  @precedents.get(bundle.fingerprint()) is some(earlier)
    and earlier.owner == owner
    and variants.bundle(policy, earlier.name) == bundle
}

// Counts the spellings of the name's bundle that none of the others has.
fn count_new(policy: Policy, name: Spelling, bundle: Automaton, others: [Registration]) -> Nat {
  if others.any(other => other.name == name) { return Nat.zero() }
  var reserved = List<Automaton>()
  for other in others {
    theirs = variants.bundle(policy, other.name)
    if theirs == bundle { return Nat.zero() }
    reserved.push(theirs)
  }

  var budget = Budget(policy.max_steps)
  automaton.subtract(bundle, reserved, edit budget).count(edit budget) catch Exhausted(_) {
    fail TooCostly.name(name)
  }
}

// Gives the application its verdict, and adds it if it's allowed.
fn Ledger.judge(edit self, policy: Policy, application: Registration, show: ShowCount) -> Verdict {
  from application

  if not policy.limits.allows(application.name.size) { return :bad_length }
  bundle = variants.bundle(policy, application.name)
  if @has_precedent(policy, application.owner, bundle) {
    size = variants.bundle_size(policy, application.name)
    @add(application, bundle, Nat.zero())
    return :allowed(size)
  }

  near = @index.candidates(bundle, policy.max_steps).map(position => @held[position])
  verdict = clashes.judge(policy, near, application, show)
  if verdict is not :allowed(_) { return verdict }

  // It has no rival, so only its owner's names can have any of its spellings.
  own = near.filter(other => other.owner == application.owner)
  @add(application, bundle, count_new(policy, application.name, bundle, own))
  verdict
}

fn Ledger.rule_on(edit self, policy: Policy, request: Request, show: ShowCount) -> Ruling {
  from request

  match request {
    :mistaken(message) => :mistaken(message)
    :valid(application) => {
      verdict = @judge(policy, application, show) catch cause {
        // No applicant is refused because a registered name is too costly.
        if cause is :name(name) and name != application.name { fail cause }
        return :too_costly(cause)
      }

      :judged(copy application, verdict)
    }
  }
}

// Fails only if it needs the bundle of a registered name that's too costly.
pub fn judge_in_order(
  policy: Policy,
  registered: [Registration],
  applications: [Application],
  show: ShowCount,
) -> Outcome {
  var ledger = Ledger(policy, registered), rulings = List<Ruling>()
  for each in applications { rulings.push(ledger.rule_on(policy, each.request, show)) }
  Outcome { rulings, added: ledger.held[registered.size..], newly_reserved: ledger.newly_reserved }
}
