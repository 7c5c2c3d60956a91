#!/bin/sh
# Runs each command of the built program on a large register and on huge bundles. crowded.py has the
# registers in which an owner holds many spellings of one name.
. "$(dirname "$0")/helpers.sh"

# Comparing these 200,000 names pair by pair would take days. Each thousandth has a rival.
printf 'max-length 63\nä = ae\nß = ss\n' > policy
awk 'BEGIN {
  for (i = 0; i < 200000; i++) print "bär-" i "-straße owner" i
  for (i = 0; i < 200000; i += 1000) print "baer-" i "-strasse rival\nbær-" i "-straße latecomer"
}' > names

run 0 sizes policy names
[ "$(grep -c ' 4$' out)" = 200200 ]

run 1 clashes policy names
expect_line out '200 clashes among 200,400 names.'

run 1 check policy names baer-199999-straße applicant
expect_line out 'Blocked: baer-199999-straße (applicant) clashes with 1 name.'

run 1 impact policy names 'æ = ae'
expect_line out 'New clashes: 400'

# A rival adds no spelling, and a latecomer adds two. The limit is under 10 seconds of four cores.
cpu_seconds=30
run 0 sizes policy names --total
expect_line out 'Reserved in all: 800,400 spellings for 200,400 names.'

# One owner takes 10,000 new names in three spellings each, and rivals try for old and new ones.
awk 'BEGIN {
  for (i = 200000; i < 210000; i++) {
    print "bär-" i "-straße Ann\nbaer-" i "-straße Ann\nbaer-" i "-strasse Ann"
    print "bär-" i "-strasse Bob\nbär-" (i - 100000) "-strasse Bob"
  }
}' > day
cpu_seconds=10
run 1 apply policy names day --save saved
expect_line out '50,000 applications: 30,000 allowed, 20,000 blocked, 0 refused.'
expect_line out 'Newly reserved: 40,000 spellings.'
grep Ann day | cat names - | cmp - saved

# Names of the DNS's full length, which share 5^63 spellings.
printf 'max-length 63\na = á = à = â = ã\n' > policy
plain=$(repeat a 63)
printf '%s Ann\n%s Bob\n' "$plain" "$(repeat á 63)" > names
run 1 clashes policy names --show 1
expect_text out "share 108,420,217,248,550,443,400,745,280,086,994,171,142,578,125 spellings: $plain"
