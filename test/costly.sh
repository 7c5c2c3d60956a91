#!/bin/sh
# Gives the built program names that are costly in each way that we know of. A run has to stop in
# time, and say so.
. "$(dirname "$0")/helpers.sh"

# Takes the message, and then the arguments.
expect_refusal() {
  refusal="variants: $1"
  shift
  run 2 "$@"
  [ ! -s out ] && [ "$(cat err)" = "$refusal" ] ||
    fail "expected just '$refusal', but got: $(head -c 200 out err)"
}

# Takes a seed, and draws a name of 63 letters from "o" and "u".
draw() {
  awk -v x="$1" 'BEGIN {
    for (i = 0; i < 63; i++) { x = (x * 75 + 74) % 65537; printf "%s", (x % 2 ? "o" : "u") }
  }'
}

expect_costly_size() {
  printf '%s Ann\n' "$1" > names
  expect_refusal "$1 is too costly to count" sizes policy names
}

# Overlapping substitutions make many states. README.md's example has to stop in 10 seconds.
cpu_seconds=10
printf 'max-length 63\no = oo = ou = u\nu = uu = w\n' > policy
name=oouuuououuoooooouuuuuouoououuouuuuuouuooooouoooouououoouuooouou
echo 'tokyo Ann' > names
expect_refusal "$name is too costly to count" check policy names "$name" Eve

# This much of that name takes about a second.
echo "$(echo "$name" | cut -c -38) Ann" > names
run 0 sizes policy names
expect_text out 198,777,392,831,477,144,939,992

# Each command names the first costly name in the register.
cpu_seconds=30
printf 'tokyo Ann\n%s Bob\n%s Cy\n' "$(draw 1)" "$(draw 2)" > names
message="$(draw 1) is too costly to count"
expect_refusal "$message" sizes policy names
expect_refusal "$message" clashes policy names
expect_refusal "$message" check policy names kyoto Eve
echo 'max-length 63' > plain
expect_refusal "$message" impact plain names 'o = oo = ou = u' 'u = uu = w'

# Few states, each with many ways to reach it.
printf 'max-length 99999\na -> aa\n' > policy
expect_costly_size "$(repeat a 9000)"

# Few ways, each with many substitutions to try.
seq 2000 | sed 's/.*/a& -> b/' >> policy
expect_costly_size "$(repeat a 2000)"

# Long replacements, which each state holds the rest of.
printf 'max-length 99999\na -> %s\n' "$(repeat b 30)" > policy
expect_costly_size "$(repeat a 900)"

# A small automaton, whose counts have many digits.
printf 'max-length 999999\na = b = c = d = e = f = g = h = i = j\n' > policy
expect_costly_size "$(repeat a 120000)"

# Two names that are cheap to count, but whose states pair up in millions of ways.
{
  printf 'max-length 63\ns -> a\ns -> c\nt -> a\nt -> b\n'
  for first in a b c d; do
    echo "r -> $first"
    for second in '' a b c d; do echo "z -> $first$second"; done
  done
} > policy
first=$(repeat z 12)s$(repeat r 12)
second=$(repeat z 12)t$(repeat r 12)
echo "$first Ann" > names
run 0 sizes policy names
expect_text out Ann
expect_refusal "$second and $first are too costly to compare" check policy names "$second" Eve
echo "$second Eve" > day
run 1 apply policy names day
expect_text out "line 1: Refused: $second and $first are too costly to compare"
echo "$second Bob" >> names
expect_refusal "$first and $second are too costly to compare" clashes policy names

# Their table can be printed, but isn't if its total can't be.
run 0 sizes policy names
expect_text out Bob
expect_refusal "$second is too costly to count" sizes policy names --total

# A shorter pair takes about a second.
printf 'zzzzzzzzzsrrrrrrrrr Ann\nzzzzzzzzztrrrrrrrrr Bob\n' > names
run 1 clashes policy names
expect_text out 'share 337,742,132,478,515,625 spellings'

# A name that's cheap to count, but whose first 30 letters can leave any subset of its owner's 30
# names in play. Once it's refused, it doesn't block the next application.
printf 'max-length 63\nx -> a\nx -> b\n' > policy
for at in $(seq 0 29); do
  half=$(repeat x "$at")a$(repeat x $((29 - at)))
  echo "$half$half Ann"
done > names
printf '%s Ann\n%s Bob\n' "$(repeat x 60)" "$(repeat b 60)" > day
run 1 apply policy names day
expect_text out "line 1: Refused: $(repeat x 60) is too costly to count"
grep -q '^line 2: Allowed' out
