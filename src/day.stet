// Judges a day's applications, first come, first served.
import big { Nat }
import parallel
import ./automaton { Automaton }
import ./clashes { ShowCount, Verdict, are_rivals, has_no_rival }
import ./gain { OwnerPiles, is_gain, is_new, is_reserved }
import ./index { Index }
import ./listing { is_count }
import ./outline { Outline }
import ./policy { Policy }
import ./register { Application, Registration, Request }
import ./variants { is_bundle }
import ./work { TooCostly }

part proofs/day

pub type Ruling = judged(Registration, Verdict) | mistaken(message: Text) | too_costly(TooCostly)

pub fn Ruling.is_allowed(self) -> Bool { self is :judged(_, :allowed(_)) }

// There's a ruling for each application. `added` is what the register gains.
pub data Outcome { rulings: List<Ruling>, added: List<Registration>, newly_reserved: Nat }

// The register with each allowed application at its end, unless it's there already.
pub spec fn register_after(registered: [Registration], rulings: [Ruling]) -> [Registration] {
  last = rulings.last() else return registered
  last.applied_to(register_after(registered, rulings[..rulings.size - 1]))
}

spec fn Ruling.applied_to(self, held: [Registration]) -> [Registration] {
  if self is :judged(application, :allowed(_)) { with_name(held, application) } else { held }
}

spec fn with_name(held: [Registration], added: Registration) -> [Registration] {
  if held.has(added) { held } else { held + [added] }
}

spec fn Ruling.is_right(
  self,
  policy: Policy,
  held: [Registration],
  request: Request,
  show: ShowCount,
) -> Bool {
  opaque

  match self {
    :judged(application, verdict) => {
      request == :valid(application) and verdict.is_right(policy, held, application, show)
    }
    :mistaken(message) => request == :mistaken(message)
    :too_costly(:name(name)) => request is :valid(application) and application.name == name
    :too_costly(:pair(_, _)) => request is :valid(_)
  }
}

spec fn is_gained(
  policy: Policy,
  before: [Registration],
  after: [Registration],
  word: [Char],
) -> Bool {
  is_reserved(policy, after, word) and not is_reserved(policy, before, word)
}

// The register as it stands partway through the day. `precedents` has allowed applications, by the
// fingerprints of their bundles.
type Ledger {
  policy: read Policy,
  registered: [Registration],
  held: List<Registration>,
  listed: Set<Registration>,
  index: Index,
  outline: Outline,
  piles: OwnerPiles,
  precedents: Map<u64, Registration> = Map(),
  newly_reserved: Nat = Nat.zero(),
}
  claim every each: Registration { @listed.has(each) == @held.has(each) }
  claim identical(@index.table, @policy.table) and @index.registrations == @held
  claim every _, each in @precedents { @held.has(each) and has_no_rival(@policy, each, @held) }
  claim identical(@piles.policy, @policy) and @piles.are_drawn_from(@held)
  claim @registered.is_prefix_of(@held)
  claim is_count(@newly_reserved.value(), word => is_gained(@policy, @registered, @held, word))

// Leaves out a name that's too costly, which stops the day only if an application needs it.
fn outline_of(policy: Policy, names: [Registration]) -> Outline {
  parallel.fold(
    names.size,
    256,
    Outline(),
    (widest, at) => {
      bundle = variants.bundle(policy, names[at].name) catch TooCostly(_) { return }
      widest.widen(Outline.of(bundle))
    },
    (widest, later) => widest.widen(later),
  )
}

fn Ledger.new(policy: Policy, registered: [Registration]) -> Ledger {
  claim identical(result.policy, policy)
    and result.registered == registered
    and result.held == registered

  Ledger {
    policy,
    registered,
    held: registered,
    listed: Set.of(registered),
    index: Index(policy.table, registered),
    outline: outline_of(policy, registered),
    piles: OwnerPiles(policy),
  }
}

// `gain` is the number of its spellings that no name in the ledger has.
fn Ledger.add(edit self, registration: Registration, bundle: Automaton, gain: Nat) {
  from registration
  proved require has_no_rival(@policy, registration, @held)
  proved require is_gain(@policy, registration.name, @held, gain.value())
  claim identical(@policy, old @policy) and @registered == old @registered
  claim @held == with_name(old @held, registration)

  proof listing.add_counts(
    @newly_reserved.value(),
    word => is_gained(@policy, @registered, @held, word),
    gain.value(),
    word => is_new(@policy, registration.name, @held, word),
    word => is_gained(@policy, @registered, with_name(@held, registration), word),
  )
  @newly_reserved = @newly_reserved.add(gain)
  @precedents[bundle.fingerprint()] = copy registration
  if not @listed.add(registration) { return }
  @held.push(copy registration)
  @index.add(registration)
  @outline.widen(Outline.of(bundle))
}

// True if the owner has been allowed the very same bundle today. Without this, each of an owner's
// thousands of spellings of a name would find all the others in the index.
fn Ledger.has_precedent(self, application: Registration, bundle: Automaton) -> Bool {
  proved require is_bundle(@policy, application.name, bundle)
  claim if succeeds and result { has_no_rival(@policy, application, @held) }
  claim if succeeds and result {
    every word: List<Char> { not is_new(@policy, application.name, @held, word) }
  }

  @precedents.get(bundle.fingerprint()) is some(earlier)
    and earlier.owner == application.owner
    and variants.bundle(@policy, earlier.name) == bundle
}

// True if `near` is some of the `held` names, with all that share a spelling with the application.
spec fn covers_overlaps(
  policy: Policy,
  application: Registration,
  near: [Registration],
  held: [Registration],
) -> Bool {
  (every other in near { held.has(other) }) and every other in held {
    if any word: List<Char> { clashes.is_shared(policy, application, other, word) } {
      near.has(other)
    }
  }
}

// Returns the names that the index can't rule out, in the register's order.
fn Ledger.near(self, application: Registration, bundle: Automaton) -> List<Registration> {
  proved require is_bundle(@policy, application.name, bundle)
  claim result.filter(other => are_rivals(@policy, application, other))
    == @held.filter(other => are_rivals(@policy, application, other))
  claim covers_overlaps(@policy, application, result, @held)

  positions = @index.candidates(bundle, @policy.max_steps)
  near = positions.map(position => @held[position])
  proof picking_suffices(@held, positions, other => are_rivals(@policy, application, other))
  near
}

// Adds an application that has no rival, and counts what it gains.
fn Ledger.admit(edit self, application: Registration, bundle: Automaton, near: [Registration]) {
  from application
  proved require is_bundle(@policy, application.name, bundle)
  proved require has_no_rival(@policy, application, @held)
  proved require covers_overlaps(@policy, application, near, @held)
  claim identical(@policy, old @policy) and @registered == old @registered
  claim @held == if succeeds { with_name(old @held, application) } else { old @held }

  // It has no rival, so only its owner's names can have any of its spellings.
  own = near.filter(other => other.owner == application.owner)
  prove every word: List<Char> {
    is_new(@policy, application.name, own, word) == is_new(@policy, application.name, @held, word)
  }

  gain = @piles.count_gain(application, bundle, own, proof_only(@held))
  @add(application, bundle, gain)
}

// Gives the application its verdict, and adds it if it's allowed.
fn Ledger.judge(edit self, application: Registration, show: ShowCount) -> Verdict {
  from application
  claim identical(@policy, old @policy) and @registered == old @registered
  claim if succeeds { result.is_right(@policy, old @held, application, show) }
  claim @held
    == if succeeds and result is :allowed(_) {
      with_name(old @held, application)
    } else {
      old @held
    }

  if not @policy.limits.allows(application.name.size) { return :bad_length }
  bundle = variants.bundle(@policy, application.name)

  // Even a name that it shares nothing with could be too costly to compare. Passing over that one
  // would allow what `check` refuses, and the two could then stop every run of `clashes`.
  may_skip_names = Outline.of(bundle).compares_within(@outline, @policy.max_steps)
  if may_skip_names and @has_precedent(application, bundle) {
    size = variants.bundle_size(@policy, application.name)
    @add(application, bundle, Nat.zero())
    return :allowed(size)
  }

  near = @near(application, bundle)
  compared = if may_skip_names { near[..] } else { @held[..] }
  verdict = clashes.judge(@policy, compared, application, show)
  if verdict is :allowed(_) { @admit(application, bundle, near) }
  verdict
}

fn Ledger.rule_on(edit self, request: Request, show: ShowCount) -> Ruling {
  from request
  claim identical(@policy, old @policy) and @registered == old @registered
  claim if succeeds { result.is_right(@policy, old @held, request, show) }
  claim if succeeds { @held == result.applied_to(old @held) }

  match request {
    :mistaken(message) => :mistaken(message)
    :valid(application) => {
      verdict = @judge(application, show) catch cause {
        // No applicant is refused because a registered name is too costly.
        if cause is :name(name) and name != application.name { fail cause }
        return :too_costly(cause)
      }

      :judged(copy application, verdict)
    }
  }
}

// Fails only if it needs the bundle of a registered name that's too costly.
pub fn judge_in_order(
  policy: Policy,
  registered: [Registration],
  applications: [Application],
  show: ShowCount,
) -> Outcome {
  claim if succeeds { result.rulings.size == applications.size }
  claim if succeeds {
    every at, ruling in result.rulings {
      ruling.is_right(
        policy,
        register_after(registered, result.rulings[..at]),
        applications[at].request,
        show,
      )
    }
  }

  claim if succeeds {
    registered + result.added == register_after(registered, result.rulings)
  }

  // No allowed application shares a valid spelling with another owner's name, old or new.
  claim if succeeds {
    every ruling in result.rulings {
      if ruling is :judged(application, :allowed(_)) {
        has_no_rival(policy, application, registered) and every another in result.rulings {
          if another is :judged(other, :allowed(_)) { not are_rivals(policy, application, other) }
        }
      }
    }
  }

  // A newly reserved spelling counts once.
  claim if succeeds {
    is_count(
      result.newly_reserved.value(),
      word => is_gained(policy, registered, register_after(registered, result.rulings), word),
    )
  }

  var ledger = Ledger(policy, registered), rulings = List<Ruling>()
  for done, each in applications {
    invariant identical(ledger.policy, policy) and rulings.size == done
    invariant ledger.held == register_after(registered, rulings) and ledger.registered == registered

    // A ruling stays right, since it depends only on those before it.
    invariant every at, ruling in rulings {
      ruling.is_right(
        policy,
        register_after(registered, rulings[..at]),
        applications[at].request,
        show,
      )
    }

    rulings.push(ledger.rule_on(each.request, show))
  }

  proof allowed_are_no_rivals(policy, registered, rulings)
  Outcome { rulings, added: ledger.held[registered.size..], newly_reserved: ledger.newly_reserved }
}
