// Works out what adding substitutions would do to the registered names. It only ever adds
// spellings, so no bundle shrinks and no clash goes away.
import big { Nat }
import parallel
import ./clashes { Clash, ShowCount }
import ./listing
import ./policy { Policy, Substitution }
import ./register { Registration }
import ./spelling { Spelling }
import ./variants { is_bundle_size, is_valid_variant }

pub data Growth { registration: Registration, before: Nat, after: Nat }

// A clash that was there already, over `before` spellings.
pub data WiderClash { clash: Clash, before: Nat }

// `policy` is the one that was tried out.
pub data Impact {
  policy: ProofOnly<Policy>,
  grown: List<Growth>,
  new_clashes: List<Clash>,
  wider_clashes: List<WiderClash>,
}

// No name loses a spelling under the policy that `of_adding` tries out.
pub proof fn proposal_loses_nothing(
  current: Policy,
  added: [Substitution],
  name: Spelling,
  word: [Char],
) {
  require is_valid_variant(current, name, word)
  claim if current.with_added(added) returns proposed { is_valid_variant(proposed, name, word) }

  if current.with_added(added) returns proposed {
    variants.adding_loses_nothing(current, proposed, name, word)
  }
}

// True if `proposed` gives each name all the spellings that `current` does.
spec fn extends(proposed: Policy, current: Policy) -> Bool {
  every name: Spelling {
    every word: List<Char> {
      not is_valid_variant(current, name, word) or is_valid_variant(proposed, name, word)
    }
  }
}

spec fn gains_spelling(current: Policy, proposed: Policy, name: [Char]) -> Bool {
  any word: List<Char> {
    is_valid_variant(proposed, name, word) and not is_valid_variant(current, name, word)
  }
}

spec fn Growth.is_exact(self, current: Policy, proposed: Policy) -> Bool {
  opaque

  is_bundle_size(current, @registration.name, @before)
    and is_bundle_size(proposed, @registration.name, @after)
    and @before.value() < @after.value()
}

fn growth(current: Policy, proposed: Policy, registration: Registration) -> Growth? {
  proved require extends(proposed, current)
  claim (result is not none) == gains_spelling(current, proposed, registration.name)
  claim if result is some(grown) {
    grown.registration == registration and grown.is_exact(current, proposed)
  }

  before = variants.bundle_size(current, registration.name)
  after = variants.bundle_size(proposed, registration.name)
  proof before.equals_by_value(after)
  proof listing.compare_counts(
    before.value(),
    word => is_valid_variant(current, registration.name, word),
    after.value(),
    word => is_valid_variant(proposed, registration.name, word),
  )
  if before == after { none } else { Growth { registration, before, after } }
}

pub fn of_adding(
  added: [Substitution],
  current: Policy,
  registrations: [Registration],
  show: ShowCount,
) -> Impact {
  claim result.policy.limits == current.limits
  claim every each: Substitution {
    result.policy.table.has(each) == (current.table.has(each) or added.has(each))
  }

  // The bundles that grow are just those that gain a spelling, in the register's order.
  claim result.grown.map(each => each.registration)
    == registrations.filter(each => gains_spelling(current, result.policy, each.name))
  claim every each in result.grown { each.is_exact(current, result.policy) }

  proposed = current.with_added(added)
  prove every name: Spelling {
    every word: List<Char> {
      if is_valid_variant(current, name, word) { is_valid_variant(proposed, name, word) }
    }
  } by {
    variants.adding_loses_nothing(current, proposed, name, word)
  }

  grown =
    parallel.map(registrations, each => growth(current, proposed, each)).filter_map(each => each)

  known = Map.of(
    clashes.among(current, registrations, 1),
    clash => ((clash.first, clash.second), clash.count),
  )
  var impact = Impact { policy: proof_only(proposed), grown, new_clashes: [], wider_clashes: [] }
  for clash in clashes.among(proposed, registrations, show) {
    match known.get((clash.first, clash.second)) {
      none => impact.new_clashes.push(clash)
      some(before) => if before != clash.count {
        impact.wider_clashes.push(WiderClash { clash, before })
      }
    }
  }

  impact
}
