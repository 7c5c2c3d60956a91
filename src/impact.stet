// Works out what adding substitutions would do to the registered names. It only ever adds
// spellings, so no bundle shrinks and no clash goes away.
import big { Nat }
import parallel
import ./clashes { Clash, ShowCount }
import ./policy { Policy, Substitution }
import ./register { Registration }
import ./spelling { Spelling }
import ./variants { is_valid_variant }

pub data Growth { registration: Registration, before: Nat, after: Nat }

// A clash that was there already, over `before` spellings.
pub data WiderClash { clash: Clash, before: Nat }

pub data Impact { grown: List<Growth>, new_clashes: List<Clash>, wider_clashes: List<WiderClash> }

// No name loses a spelling under the policy that `of_adding` tries out.
pub proof fn proposal_loses_nothing(
  current: Policy,
  added: [Substitution],
  name: Spelling,
  word: [Char],
) {
  require is_valid_variant(current, name, word)
  claim if current.with_added(added) returns proposed { is_valid_variant(proposed, name, word) }

  if current.with_added(added) returns proposed {
    variants.adding_loses_nothing(current, proposed, name, word)
  }
}

fn growth(current: Policy, proposed: Policy, registration: Registration) -> Growth? {
  before = variants.bundle_size(current, registration.name)
  after = variants.bundle_size(proposed, registration.name)
  if before == after { none } else { Growth { registration, before, after } }
}

pub fn of_adding(
  added: [Substitution],
  current: Policy,
  registrations: [Registration],
  show: ShowCount,
) -> Impact {
  proposed = current.with_added(added)
  grown =
    parallel.map(registrations, each => growth(current, proposed, each)).filter_map(each => each)

  known = Map.of(
    clashes.among(current, registrations, 1),
    clash => ((clash.first, clash.second), clash.count),
  )
  var impact = Impact { grown, new_clashes: [], wider_clashes: [] }
  for clash in clashes.among(proposed, registrations, show) {
    match known.get((clash.first, clash.second)) {
      none => impact.new_clashes.push(clash)
      some(before) => if before != clash.count {
        impact.wider_clashes.push(WiderClash { clash, before })
      }
    }
  }

  impact
}
