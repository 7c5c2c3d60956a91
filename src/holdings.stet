// The register as it stands partway through a day, and which of its names an application has to be
// compared with.
import parallel
import ./automaton { Automaton }
import ./clashes { are_rivals, is_shared }
import ./index { Index }
import ./outline { Outline }
import ./policy { Policy }
import ./register { Registration }
import ./variants { is_bundle }
import ./work { TooCostly }

part proofs/holdings

pub type Holdings {
  pub readonly policy: read Policy,
  pub readonly names: List<Registration>,
  listed: Set<Registration>,
  index: Index,
  outline: Outline,
}
  claim every each: Registration { @listed.has(each) == @names.has(each) }
  claim identical(@index.table, @policy.table) and @index.registrations == @names

// Leaves out a name that's too costly, which stops the day only if an application needs it.
fn outline_of(policy: Policy, names: [Registration]) -> Outline {
  parallel.fold(
    names.size,
    256,
    Outline(),
    (widest, at) => {
      bundle = variants.bundle(policy, names[at].name) catch TooCostly(_) { return }
      widest.widen(Outline.of(bundle))
    },
    (widest, later) => widest.widen(later),
  )
}

pub fn Holdings.new(policy: Policy, registered: [Registration]) -> Holdings {
  claim identical(result.policy, policy) and result.names == registered

  Holdings {
    policy,
    names: registered,
    listed: Set.of(registered),
    index: Index(policy.table, registered),
    outline: outline_of(policy, registered),
  }
}

pub spec fn with_name(held: [Registration], added: Registration) -> [Registration] {
  if held.has(added) { held } else { held + [added] }
}

pub fn Holdings.add(edit self, registration: Registration, bundle: Automaton) {
  from registration
  claim identical(@policy, old @policy) and @names == with_name(old @names, registration)

  if not @listed.add(registration) { return }
  @names.push(copy registration)
  @index.add(registration)
  @outline.widen(Outline.of(bundle))
}

// True only if no comparison of the bundle with one of the names can meet the limit on work.
pub fn Holdings.are_cheap_to_compare(self, bundle: Automaton) -> Bool {
  Outline.of(bundle).compares_within(@outline, @policy.max_steps)
}

// True if `near` is some of the `held` names, with all that share a spelling with the application.
pub spec fn covers_overlaps(
  policy: Policy,
  application: Registration,
  near: [Registration],
  held: [Registration],
) -> Bool {
  (every other in near { held.has(other) }) and every other in held {
    if any word: List<Char> { is_shared(policy, application, other, word) } { near.has(other) }
  }
}

// Returns the names that the index can't rule out, in the register's order.
pub fn Holdings.near(self, application: Registration, bundle: Automaton) -> List<Registration> {
  proved require is_bundle(@policy, application.name, bundle)
  claim result.filter(other => are_rivals(@policy, application, other))
    == @names.filter(other => are_rivals(@policy, application, other))
  claim covers_overlaps(@policy, application, result, @names)

  positions = @index.candidates(bundle, @policy.max_steps)
  near = positions.map(position => @names[position])
  proof picking_suffices(@names, positions, other => are_rivals(@policy, application, other))
  near
}
