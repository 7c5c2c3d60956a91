// These tests see which way of counting is taken. reserve.tests and day.tests check the counts.
import ./reserve { total }
import ./samples

test "names that share nothing have a total, even if a pile gives up on them" {
  rulebook = policy.parse("max-length 30\nx -> a\nx -> b")
  lines = samples.entangled("x").lines().map(line => copy line)
  names = List.filled_by(10, at => lines[at].replace(" ", "{"a".repeat(at)}{"b".repeat(9 - at)} "))
  strict = Policy { ..rulebook, max_steps: 500_000 }
  registrations = register.parse(names.join("\n"))
  expect total_by_pile(strict, registrations) is none
  expect total(strict, registrations).to_u64() == u64(10 * 3.pow(18))
}

test "a large family has its total, whether its names overlap seldom or often" {
  (rule, is_seldom, expected) =
    each(("aaaaaaaaaaa -> bbbbbbbbbbb", true, 1025), ("a -> b", false, 2048))
  rulebook = policy.parse("max-length 11\n{rule}")
  lines = List.filled_by(1024, number => "{number.to_radix(2, 11)} Ann\n").join("")
  names = register.parse(lines.replace("0", "a").replace("1", "b"))
  expect is_sparse(rulebook, names) == is_seldom
  expect total(rulebook, names).to_u64() == u64(expected)
}
