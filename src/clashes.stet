// Decides which reservations clash.
import big { Nat }
import parallel
import ./automaton { Automaton }
import ./index { Index }
import ./policy { Policy }
import ./register { Registration }
import ./variants

// How many of a clash's spellings to show. A clash always shows one.
pub type ShowCount = Int where 1 <= it

// Two owners' names that share `count` valid spellings, of which `shown` has the first few.
pub data Clash { first: Registration, second: Registration, count: Nat, shown: List<List<Char>> }

// `first_bundle` is the bundle of `first`'s name, which callers compare with many others.
fn clash_between(
  policy: Policy,
  first: Registration,
  first_bundle: Automaton,
  second: Registration,
  show: ShowCount,
) -> Clash? {
  if first.owner == second.owner { return none }
  shared = automaton.intersect(first_bundle, variants.bundle(policy, second.name))
  shown = shared.first(show)
  if shown.is_empty() { return none }
  Clash { first, second, count: shared.count(), shown }
}

pub type Verdict = allowed | bad_length | blocked(List<Clash>)

// Compares the application with every registered name.
pub fn judge(
  policy: Policy,
  registrations: [Registration],
  application: Registration,
  show: ShowCount,
) -> Verdict {
  if not policy.limits.allows(application.name.size) { return :bad_length }
  bundle = variants.bundle(policy, application.name)
  outcomes =
    parallel.map(registrations, other => clash_between(policy, application, bundle, other, show))
  found = outcomes.filter_map(outcome => outcome)
  if found.is_empty() { :allowed } else { :blocked(found) }
}

// Returns every clash among the registered names, in the register's order.
pub fn among(policy: Policy, registrations: [Registration], show: ShowCount) -> List<Clash> {
  names = Index(policy.table, registrations)
  found = parallel.filled_by(registrations.size, position => {
    first = registrations[position]
    bundle = variants.bundle(policy, first.name)
    names.candidates(bundle)
      .filter(other => other > position)
      .filter_map(other => clash_between(policy, first, bundle, registrations[other], show))
  })

  found.flat_map(clashes => clashes)
}
