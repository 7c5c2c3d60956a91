// Works out what adding substitutions would do to the registered names. It only ever adds
// spellings, so no bundle shrinks and no clash goes away.
import big { Nat }
import parallel
import ./clashes { Clash, ShowCount, are_rivals, is_shared, rival_pairs }
import ./listing { is_count }
import ./policy { Policy, Substitution }
import ./register { Registration }
import ./spelling { Spelling }
import ./variants { is_bundle_size, is_valid_variant }

part proofs/impact

pub data Growth { registration: Registration, before: Nat, after: Nat }

// A clash that was there already, over `before` spellings.
pub data WiderClash { clash: Clash, before: Nat }

// `policy` is the one that was tried out.
pub data Impact {
  policy: ProofOnly<Policy>,
  grown: List<Growth>,
  new_clashes: List<Clash>,
  wider_clashes: List<WiderClash>,
}

// No name loses a spelling under the policy that `of_adding` tries out.
pub proof fn proposal_loses_nothing(
  current: Policy,
  added: [Substitution],
  name: Spelling,
  word: [Char],
) {
  require is_valid_variant(current, name, word)
  claim if current.with_added(added) returns proposed { is_valid_variant(proposed, name, word) }

  if current.with_added(added) returns proposed {
    variants.adding_loses_nothing(current, proposed, name, word)
  }
}

// True if `proposed` gives each name all the spellings that `current` does.
spec fn extends(proposed: Policy, current: Policy) -> Bool {
  every name: Spelling {
    every word: List<Char> {
      not is_valid_variant(current, name, word) or is_valid_variant(proposed, name, word)
    }
  }
}

spec fn gains_spelling(current: Policy, proposed: Policy, name: [Char]) -> Bool {
  any word: List<Char> {
    is_valid_variant(proposed, name, word) and not is_valid_variant(current, name, word)
  }
}

spec fn Growth.is_exact(self, current: Policy, proposed: Policy) -> Bool {
  opaque

  is_bundle_size(current, @registration.name, @before)
    and is_bundle_size(proposed, @registration.name, @after)
    and @before.value() < @after.value()
}

fn growth(current: Policy, proposed: Policy, registration: Registration) -> Growth? {
  proved require extends(proposed, current)
  claim if succeeds {
    (result is not none) == gains_spelling(current, proposed, registration.name)
  }

  claim if succeeds and result is some(grown) {
    grown.registration == registration and grown.is_exact(current, proposed)
  }

  before = variants.bundle_size(current, registration.name)
  after = variants.bundle_size(proposed, registration.name)
  proof before.equals_by_value(after)
  proof listing.compare_counts(
    before.value(),
    word => is_valid_variant(current, registration.name, word),
    after.value(),
    word => is_valid_variant(proposed, registration.name, word),
  )
  if before == after { none } else { Growth { registration, before, after } }
}

spec fn shares_more(
  current: Policy,
  proposed: Policy,
  first: Registration,
  second: Registration,
) -> Bool {
  any word: List<Char> {
    is_shared(proposed, first, second, word) and not is_shared(current, first, second, word)
  }
}

spec fn is_shared_count(
  policy: Policy,
  first: Registration,
  second: Registration,
  count: Nat,
) -> Bool {
  is_count(count.value(), word => is_shared(policy, first, second, word))
}

spec fn WiderClash.is_exact(self, current: Policy, proposed: Policy, show: ShowCount) -> Bool {
  opaque

  @clash.is_real(proposed)
    and @clash.is_exact(proposed, show)
    and is_shared_count(current, @clash.first, @clash.second, @before)
    and @before.value() < @clash.count.value()
}

// Returns the number of spellings that each pair of rivals shares.
fn shared_counts(
  policy: Policy,
  registrations: [Registration],
) -> Map<(Registration, Registration), Nat> {
  claim if succeeds {
    every pair: (Registration, Registration) {
      result.has(pair) == rival_pairs(policy, registrations).has(pair)
    }
  }

  claim if succeeds {
    every pair, count in result { is_shared_count(policy, pair.0, pair.1, count) }
  }

  Map.of(
    clashes.among(policy, registrations, 1),
    clash => ((clash.first, clash.second), clash.count),
  )
}

pub fn of_adding(
  added: [Substitution],
  current: Policy,
  registrations: [Registration],
  show: ShowCount,
) -> Impact {
  claim if succeeds { result.policy.limits == current.limits }
  claim if succeeds {
    every each: Substitution {
      result.policy.table.has(each) == (current.table.has(each) or added.has(each))
    }
  }

  // The bundles that grow are just those that gain a spelling, in the register's order.
  claim if succeeds {
    result.grown.map(each => each.registration)
      == registrations.filter(each => gains_spelling(current, result.policy, each.name))
  }

  claim if succeeds {
    every each in result.grown { each.is_exact(current, result.policy) }
  }

  // The new clashes are just the rivals that weren't rivals before.
  claim if succeeds {
    result.new_clashes.map(clash => (clash.first, clash.second))
      == rival_pairs(result.policy, registrations)
        .filter(pair => not are_rivals(current, pair.0, pair.1))
  }

  claim if succeeds {
    every clash in result.new_clashes {
      clash.is_real(result.policy) and clash.is_exact(result.policy, show)
    }
  }

  // The wider ones are just those that were rivals, and share a spelling that they didn't before.
  claim if succeeds {
    result.wider_clashes.map(each => (each.clash.first, each.clash.second))
      == rival_pairs(result.policy, registrations).filter(pair => {
        are_rivals(current, pair.0, pair.1) and shares_more(current, result.policy, pair.0, pair.1)
      })
  }

  claim if succeeds {
    every each in result.wider_clashes { each.is_exact(current, result.policy, show) }
  }

  proposed = current.with_added(added)
  prove every name: Spelling {
    every word: List<Char> {
      if is_valid_variant(current, name, word) { is_valid_variant(proposed, name, word) }
    }
  } by {
    variants.adding_loses_nothing(current, proposed, name, word)
  }

  grown =
    parallel.map(registrations, each => growth(current, proposed, each)).filter_map(each => each)

  known = shared_counts(current, registrations)
  found = clashes.among(proposed, registrations, show)
  spec pairs = rival_pairs(proposed, registrations)
  var new_clashes = List<Clash>(), wider_clashes = List<WiderClash>()
  for at, clash in found {
    invariant new_clashes.map(each => (each.first, each.second))
      == pairs[..at].filter(pair => not are_rivals(current, pair.0, pair.1))
    invariant every each in new_clashes { each.is_real(proposed) and each.is_exact(proposed, show) }
    invariant wider_clashes.map(each => (each.clash.first, each.clash.second))
      == pairs[..at].filter(
        pair => are_rivals(current, pair.0, pair.1)
          and shares_more(current, proposed, pair.0, pair.1)
      )
    invariant every each in wider_clashes { each.is_exact(current, proposed, show) }

    prove pairs[at] == (clash.first, clash.second)
    prove known.has((clash.first, clash.second))
        == are_rivals(current, clash.first, clash.second) by {
      clashes.pairs_are_the_rivals(proposed, registrations, clash.first, clash.second)
      clashes.pairs_are_the_rivals(current, registrations, clash.first, clash.second)
    }

    match known.get((clash.first, clash.second)) {
      none => new_clashes.push(clash)
      some(before) => {
        proof compare_clash(current, proposed, clash, show, before)
        if before != clash.count { wider_clashes.push(WiderClash { clash, before }) }
      }
    }
  }

  Impact { policy: proof_only(proposed), grown, new_clashes, wider_clashes }
}
