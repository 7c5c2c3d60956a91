// Judges a day's applications, first come, first served.
import big { Nat }
import ./automaton { Automaton }
import ./clashes { ShowCount, Verdict, are_rivals, has_no_rival }
import ./gain { OwnerPiles, is_gain, is_new, is_reserved }
import ./holdings { Holdings, covers_overlaps, with_name }
import ./listing { is_count }
import ./policy { Policy }
import ./register { Application, Registration, Request }
import ./variants { is_bundle }
import ./work { TooCostly }

part proofs/day

pub type Ruling = judged(Registration, Verdict) | mistaken(message: Text) | too_costly(TooCostly)

pub fn Ruling.is_allowed(self) -> Bool { self is :judged(_, :allowed(_)) }

// There's a ruling for each application. `added` is what the register gains.
pub data Outcome { rulings: List<Ruling>, added: List<Registration>, newly_reserved: Nat }

// The register with each allowed application at its end, unless it's there already.
pub spec fn register_after(registered: [Registration], rulings: [Ruling]) -> [Registration] {
  last = rulings.last() else return registered
  last.applied_to(register_after(registered, rulings[..rulings.size - 1]))
}

spec fn Ruling.applied_to(self, held: [Registration]) -> [Registration] {
  if self is :judged(application, :allowed(_)) { with_name(held, application) } else { held }
}

spec fn Ruling.is_right(
  self,
  policy: Policy,
  held: [Registration],
  request: Request,
  show: ShowCount,
) -> Bool {
  opaque

  match self {
    :judged(application, verdict) => {
      request == :valid(application) and verdict.is_right(policy, held, application, show)
    }
    :mistaken(message) => request == :mistaken(message)
    :too_costly(:name(name)) => request is :valid(application) and application.name == name
    :too_costly(:pair(_, _)) => request is :valid(_)
  }
}

spec fn is_gained(
  policy: Policy,
  before: [Registration],
  after: [Registration],
  word: [Char],
) -> Bool {
  is_reserved(policy, after, word) and not is_reserved(policy, before, word)
}

// What the day has come to so far. `precedents` has allowed applications, by the fingerprints of
// their bundles.
type Ledger {
  policy: read Policy,
  registered: [Registration],
  held: Holdings,
  piles: OwnerPiles,
  precedents: Map<u64, Registration> = Map(),
  newly_reserved: Nat = Nat.zero(),
}
  claim identical(@held.policy, @policy) and identical(@piles.policy, @policy)
  claim every _, each in @precedents {
    @held.names.has(each) and has_no_rival(@policy, each, @held.names)
  }
  claim @piles.are_drawn_from(@held.names)
  claim @registered.is_prefix_of(@held.names)
  claim is_count(
    @newly_reserved.value(),
    word => is_gained(@policy, @registered, @held.names, word),
  )

fn Ledger.new(policy: Policy, registered: [Registration]) -> Ledger {
  claim identical(result.policy, policy)
    and result.registered == registered
    and result.held.names == registered

  Ledger { policy, registered, held: Holdings(policy, registered), piles: OwnerPiles(policy) }
}

// `gain` is the number of its spellings that no name in the ledger has.
fn Ledger.add(edit self, registration: Registration, bundle: Automaton, gain: Nat) {
  from registration
  proved require has_no_rival(@policy, registration, @held.names)
  proved require is_gain(@policy, registration.name, @held.names, gain.value())
  claim identical(@policy, old @policy) and @registered == old @registered
  claim @held.names == with_name(old @held.names, registration)

  proof listing.add_counts(
    @newly_reserved.value(),
    word => is_gained(@policy, @registered, @held.names, word),
    gain.value(),
    word => is_new(@policy, registration.name, @held.names, word),
    word => is_gained(@policy, @registered, with_name(@held.names, registration), word),
  )
  @newly_reserved = @newly_reserved.add(gain)
  @precedents[bundle.fingerprint()] = copy registration
  @held.add(registration, bundle)
}

// True if the owner has been allowed the very same bundle today. Without this, each of an owner's
// thousands of spellings of a name would find all the others in the index.
fn Ledger.has_precedent(self, application: Registration, bundle: Automaton) -> Bool {
  proved require is_bundle(@policy, application.name, bundle)
  claim if succeeds and result { has_no_rival(@policy, application, @held.names) }
  claim if succeeds and result {
    every word: List<Char> { not is_new(@policy, application.name, @held.names, word) }
  }

  @precedents.get(bundle.fingerprint()) is some(earlier)
    and earlier.owner == application.owner
    and variants.bundle(@policy, earlier.name) == bundle
}

// Adds an application that has no rival, and counts what it gains.
fn Ledger.count_and_add(
  edit self,
  application: Registration,
  bundle: Automaton,
  near: [Registration],
) {
  from application
  proved require is_bundle(@policy, application.name, bundle)
  proved require has_no_rival(@policy, application, @held.names)
  proved require covers_overlaps(@policy, application, near, @held.names)
  claim identical(@policy, old @policy) and @registered == old @registered
  claim @held.names
    == if succeeds { with_name(old @held.names, application) } else { old @held.names }

  // It has no rival, so only its owner's names can have any of its spellings.
  own = near.filter(other => other.owner == application.owner)
  gain = @piles.count_gain(application, bundle, own, proof_only(@held.names))
  @add(application, bundle, gain)
}

// Gives the application its verdict, and adds it if it's allowed.
fn Ledger.judge(edit self, application: Registration, show: ShowCount) -> Verdict {
  from application
  claim identical(@policy, old @policy) and @registered == old @registered
  claim if succeeds { result.is_right(@policy, old @held.names, application, show) }
  claim @held.names
    == if succeeds and result is :allowed(_) {
      with_name(old @held.names, application)
    } else {
      old @held.names
    }

  if not @policy.limits.allows(application.name.size) { return :bad_length }
  bundle = variants.bundle(@policy, application.name)

  // Even a name that it shares nothing with could be too costly to compare. Passing over that one
  // would allow what `check` refuses, and the two could then stop every run of `clashes`.
  may_skip_names = @held.are_cheap_to_compare(bundle)
  if may_skip_names and @has_precedent(application, bundle) {
    size = variants.bundle_size(@policy, application.name)
    @add(application, bundle, Nat.zero())
    return :allowed(size)
  }

  near = @held.near(application, bundle)
  compared = if may_skip_names { near[..] } else { @held.names[..] }
  verdict = clashes.judge(@policy, compared, application, show)
  if verdict is :allowed(_) { @count_and_add(application, bundle, near) }
  verdict
}

fn Ledger.rule_on(edit self, request: Request, show: ShowCount) -> Ruling {
  from request
  claim identical(@policy, old @policy) and @registered == old @registered
  claim if succeeds { result.is_right(@policy, old @held.names, request, show) }
  claim if succeeds { @held.names == result.applied_to(old @held.names) }

  match request {
    :mistaken(message) => :mistaken(message)
    :valid(application) => {
      verdict = @judge(application, show) catch cause {
        // No applicant is refused because a registered name is too costly.
        if cause is :name(name) and name != application.name { fail cause }
        return :too_costly(cause)
      }

      :judged(copy application, verdict)
    }
  }
}

// Fails only if it needs the bundle of a registered name that's too costly.
pub fn judge_in_order(
  policy: Policy,
  registered: [Registration],
  applications: [Application],
  show: ShowCount,
) -> Outcome {
  claim if succeeds { result.rulings.size == applications.size }
  claim if succeeds {
    every at, ruling in result.rulings {
      ruling.is_right(
        policy,
        register_after(registered, result.rulings[..at]),
        applications[at].request,
        show,
      )
    }
  }

  claim if succeeds {
    registered + result.added == register_after(registered, result.rulings)
  }

  // No allowed application shares a valid spelling with another owner's name, old or new.
  claim if succeeds {
    every ruling in result.rulings {
      if ruling is :judged(application, :allowed(_)) {
        has_no_rival(policy, application, registered) and every another in result.rulings {
          if another is :judged(other, :allowed(_)) { not are_rivals(policy, application, other) }
        }
      }
    }
  }

  // A newly reserved spelling counts once.
  claim if succeeds {
    is_count(
      result.newly_reserved.value(),
      word => is_gained(policy, registered, register_after(registered, result.rulings), word),
    )
  }

  var ledger = Ledger(policy, registered), rulings = List<Ruling>()
  for done, each in applications {
    invariant identical(ledger.policy, policy) and rulings.size == done
    invariant ledger.held.names == register_after(registered, rulings)
      and ledger.registered == registered

    // A ruling stays right, since it depends only on those before it.
    invariant every at, ruling in rulings {
      ruling.is_right(
        policy,
        register_after(registered, rulings[..at]),
        applications[at].request,
        show,
      )
    }

    rulings.push(ledger.rule_on(each.request, show))
  }

  proof allowed_are_no_rivals(policy, registered, rulings)
  Outcome {
    rulings,
    added: ledger.held.names[registered.size..],
    newly_reserved: ledger.newly_reserved,
  }
}
