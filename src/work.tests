// These tests lower the limit, so that some of the drawn names and pairs meet it and some don't.
import random
import ./clashes
import ./day { Ruling }
import ./impact
import ./index { Index }
import ./policy { Policy }
import ./register { Application, Registration }
import ./variants

type FewSteps = Int where 500_000 <= it <= 3_500_000

fn limited(rulebook: Policy, steps: Size) -> Policy { Policy { ..rulebook, max_steps: steps } }

// A run of "p" and a run of "q" split the same spelling in different places, so they can cost more
// to compare than to count.
fn crossing_policy() -> Policy {
  policy.parse("max-length 63\np -> a\np -> ba\np -> bb\nq -> b\nq -> aa\nq -> ab")
}

// Names with different last letters share nothing, but may be just as costly to compare.
fn draw_names(seed: u64) -> List<Registration> {
  var rng = random.new(seed)
  List.filled_by(4, owner => {
    run = ["p", "q"][rng.below(2)].repeat(rng.between(18, 24))
    Registration.parse("{run}{["e", "f"][rng.below(2)]}", "{owner}")
  })
}

fn refusal(rulebook: Policy, names: [Registration]) -> TooCostly? {
  _ = clashes.among(rulebook, names, 3) catch cause { return cause }
  none
}

fn checks_refusal(
  rulebook: Policy,
  names: [Registration],
  application: Registration,
) -> TooCostly? {
  _ = clashes.judge(rulebook, names, application, 3) catch cause { return cause }
  none
}

fn is_allowed(rulebook: Policy, names: [Registration], application: Registration) -> Bool {
  _ = variants.bundle_size(rulebook, application.name) catch _ { return false }
  (clashes.judge(rulebook, names, application, 3) is :allowed(..)) catch _ { false }
}

test "a budget can be spent to its last step, and no further" {
  var budget = Budget(Task.state.steps + 2)
  budget.spend(:state)
  expect budget.spend(:scan, 3) fails Exhausted {}
  budget.spend(:scan, 2)
  expect budget.steps_left == 0
}

test "a register is refused just if a name or two of it would be alone" (
  seed: u64,
  steps: FewSteps,
) {
  set_time_limit(120s)
  (rulebook, names) = (crossing_policy(), draw_names(seed))
  strict = limited(rulebook, steps)
  var causes = names.filter_map(each => refusal(strict, [each]))
  for at, first in names {
    causes.append(names[at + 1..].filter_map(second => refusal(strict, [first, second])))
  }

  match refusal(strict, names) {
    some(cause) => expect causes.has(cause)
    none => {
      expect causes == []
      expect clashes.among(strict, names, 3) == clashes.among(rulebook, names, 3)
    }
  }
}

test "the index finds a name just if it would with no others" (seed: u64, steps: FewSteps) {
  set_time_limit(120s)
  (rulebook, names) = (crossing_policy(), draw_names(seed))
  bundle = variants.bundle(rulebook, names[0].name)
  found = Index(rulebook.table, names).candidates(bundle, steps)
  for position, name in names {
    expect found.has(position) == (Index(rulebook.table, [name]).candidates(bundle, steps) == [0])
  }
}

test "an application that's allowed never stops a later search for clashes" (
  seed: u64,
  steps: FewSteps,
) {
  set_time_limit(120s)
  (rulebook, names) = (crossing_policy(), draw_names(seed))
  strict = limited(rulebook, steps)
  var held = List<Registration>()
  for application in names {
    if is_allowed(strict, held, application) { held.push(application) }
  }

  expect clashes.among(strict, held, 3) == []
  expect clashes.among(strict, held.reversed(), 3) == []
}

fn expect_checks_rulings(seed: u64, steps: Size) {
  (rulebook, names) = (crossing_policy(), draw_names(seed))
  strict = limited(rulebook, steps)
  outcome = day.judge_in_order(
    strict,
    [],
    names.map(each => Application { line: 1, request: :valid(each) }),
    3,
  )
  var held = List<Registration>()
  for at, application in names {
    ruling = outcome.rulings[at]
    if ruling is :too_costly(cause) {
      expect checks_refusal(strict, held, application) == cause
    } else {
      expect checks_refusal(strict, held, application) is none
      expect ruling == Ruling.judged(application, clashes.judge(rulebook, held, application, 3))
    }

    if ruling.is_allowed() { held.push(application) }
  }

  expect outcome.added == held
  expect clashes.among(strict, held, 3) == []
}

test "a day's application gets check's verdict, or check's refusal" (seed: u64, steps: FewSteps) {
  set_time_limit(120s)
  expect_checks_rulings(seed, steps)
}

test "a costly pair is refused even if the index could rule it out" {
  expect_checks_rulings(6, 1_823_967)
}

test "a register of any size is answered if its names and pairs are cheap" {
  strict = limited(policy.parse("max-length 9\n0 = 1 = 2 = 3 = 4 = 5 = 6 = 7 = 8 = 9"), 50_000)
  others = List.filled_by(1000, number => "{number.zero_pad(3)}x Bob")
  names = register.parse("000 Ann\n{others.join("\n")}\n999 Eve")
  expect clashes.among(strict, names[..1] + names[900..], 1).size == 1
  expect is_allowed(strict, names[1..1001], names[0])
}

test "a proposal is held to the same limit" {
  strict = limited(policy.parse("max-length 63"), 50_000)
  names = register.parse("tokyo Ann\noouuuououu Bob")
  expect impact.of_adding(policy.parse_substitutions("k = c"), strict, names, 1).grown.size == 1
  expect impact.of_adding(
    policy.parse_substitutions("o = oo = ou = u"),
    strict,
    names,
    1,
  ) fails TooCostly.name(['o', 'o', ..])
}

test "low limits refuse some names and some pairs, and leave some registers alone" {
  set_time_limit(120s)
  causes = List.filled_by(60, seed => {
    refusal(limited(crossing_policy(), 500_000 + 50_000 * seed), draw_names(u64(seed)))
  })

  expect causes.count(cause => cause is some(:name(_))) >= 5
  expect causes.count(cause => cause is none) >= 5
  expect causes.count(cause => cause is some(:pair(_, _))) >= 5
}
