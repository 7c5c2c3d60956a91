#!/bin/sh
# Runs each command of the built program, $PROGRAM, on a large register and on huge bundles.
set -e

expect_line() {
  grep -qxF -- "$1" out || { echo "expected '$1', but got: $(head -5 out)"; exit 1; }
}

# Runs a command that finds a clash, and so exits with 1.
expect_clash() {
  code=0
  "$PROGRAM" "$@" > out || code=$?
  [ "$code" = 1 ] || { echo "$*: expected exit code 1, but got $code"; exit 1; }
}

# Comparing these 200,000 names pair by pair would take days. Each thousandth has a rival.
printf 'max-length 63\nä = ae\nß = ss\n' > policy
awk 'BEGIN {
  for (i = 0; i < 200000; i++) print "bär-" i "-straße owner" i
  for (i = 0; i < 200000; i += 1000) print "baer-" i "-strasse rival\nbær-" i "-straße latecomer"
}' > names

"$PROGRAM" sizes policy names > out
[ "$(grep -c ' 4$' out)" = 200200 ]

# Takes the names file and the total. The limit is on the processor's time, so that a busy machine
# doesn't fail the test, and is less than 10 seconds of four cores.
expect_total() {
  (ulimit -t 30 && exec "$PROGRAM" sizes policy "$1" --total > out)
  expect_line "Reserved in all: $2 names."
}

# A rival adds no spelling, and a latecomer adds two.
expect_total names '800,400 spellings for 200,400'

expect_clash clashes policy names
expect_line '200 clashes among 200,400 names.'

expect_clash check policy names baer-199999-straße applicant
expect_line 'Blocked: baer-199999-straße (applicant) clashes with 1 name.'

expect_clash impact policy names 'æ = ae'
expect_line 'New clashes: 400'

# Takes the totals of a launch day. Its 10 seconds are the processor's, so that a busy machine
# doesn't fail the test.
expect_day() {
  rm -f saved
  (ulimit -t 10 && expect_clash apply policy names day --save saved)
  expect_line "50,000 applications: $1."
  expect_line "Newly reserved: $2 spellings."
}

# One owner takes 10,000 new names in three spellings each, and rivals try for old and new ones.
awk 'BEGIN {
  for (i = 200000; i < 210000; i++) {
    print "bär-" i "-straße Ann\nbaer-" i "-straße Ann\nbaer-" i "-strasse Ann"
    print "bär-" i "-strasse Bob\nbär-" (i - 100000) "-strasse Bob"
  }
}' > day
expect_day '30,000 allowed, 20,000 blocked, 0 refused' 40,000
grep Ann day | cat names - | cmp - saved

# Every application is for another spelling of one name, and all but the second are from one owner.
printf 'max-length 63\ne = é = è = ê = ë\n' > policy
awk 'BEGIN {
  split("e é è ê ë", forms)
  for (i = 0; i < 50000; i++) {
    for (at = 0; at < 7; at++) printf "t%s", forms[int(i / 5 ^ at) % 5 + 1]
    print (i == 1 ? " Bob" : " Ann")
  }
}' > day
expect_day '49,999 allowed, 1 blocked, 0 refused' 78,125

# As a register, those names have one bundle between them. If each accent has a line of its own,
# their bundles all differ, and the one with no accents has all the others, wherever it's listed.
expect_total day '78,125 spellings for 50,000'
printf 'max-length 63\ne = é\ne = è\ne = ê\ne = ë\n' > policy
sort -r day > names
expect_total names '78,125 spellings for 50,000'

# Names of the DNS's full length, which share 5^63 spellings.
printf 'max-length 63\na = á = à = â = ã\n' > policy
plain=$(printf '%063d' 0 | tr 0 a)
accented=$(echo "$plain" | sed 's/a/á/g')
printf '%s Ann\n%s Bob\n' "$plain" "$accented" > names
expect_clash clashes policy names --show 1
grep -qF "share 108,420,217,248,550,443,400,745,280,086,994,171,142,578,125 spellings: $plain" out
