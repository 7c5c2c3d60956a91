# variants

A domain registry may reserve other spellings along with each name, such as `mueller` with `müller`.
Those spellings are the name's *bundle*. This command tells a policy officer how large each bundle
is, which spellings two owners both claim, and whether an application can be allowed. It counts
with an automaton, so even a huge bundle is counted exactly without being listed.

## Getting started
Build the program with `stet build -o tmp/variants`. Each command reads a policy file, which has the
length limits and the table of substitutions, and a names file, which lists the registered names and
their owners. The folder example/ has a German pair.

`sizes` counts each name's bundle. With `--total`, it also counts the spellings that the registry
holds in all. That's less than the sum of the column here, since `müller` and `mueller` have the same
two spellings, and so do `straße` and `strasse`.

    $ tmp/variants sizes example/policy.txt example/names.txt --total
    Name                 Owner         Spellings
    müller               Müller GmbH           2
    mueller              Anna Mueller          2
    straße               City of Bonn          2
    strasse              City of Bonn          2
    flussschifffahrt     Rhein AG              3
    größenmaßstäbe       Institut Maß         16
    süßwarengroßhändler  Zucker KG             5
    søren                Søren Holm            1
    sören                Sören Brandt          2
    Reserved in all: 31 spellings for 9 names.

Two names *clash* if they have different owners and share a valid spelling. `clashes` lists them,
with the first three shared spellings, or the first N with `--show N`.

    $ tmp/variants clashes example/policy.txt example/names.txt
    1 clash among 9 names.
      müller (Müller GmbH) and mueller (Anna Mueller) share 2 spellings: mueller, müller

`check` allows or blocks one application. A script that passes on other people's applications should
write `check -- POLICY NAMES NAME OWNER`, or an owner of `-h` would print the help and exit with 0.

    $ tmp/variants check example/policy.txt example/names.txt soeren "Eve Ltd"
    Blocked: soeren (Eve Ltd) clashes with 1 name.
      with sören (Sören Brandt) it shares 2 spellings: soeren, sören

`apply` judges a file of applications, first come, first served. It changes no file unless you add
`--save FILE`, which writes the register to FILE with the allowed names at its end.

    $ tmp/variants apply example/policy.txt example/names.txt example/applications.txt
    4 applications: 2 allowed, 1 blocked, 1 refused.
    Newly reserved: 2 spellings.
    line 2: Allowed: grünkohl (Ann Lee) would reserve 2 spellings.
    line 3: Blocked: gruenkohl (Bob) clashes with 1 name.
      with grünkohl (Ann Lee) it shares 2 spellings: gruenkohl, grünkohl
    line 4: Allowed: gruenkohl (Ann Lee) would reserve 2 spellings.
    line 5: Refused: a name needs an owner

`impact` shows what adding one or more substitutions would do, without changing the policy.

    $ tmp/variants impact example/policy.txt example/names.txt "ø = oe"
    Bundles that grow: 1 of 9
      søren (Søren Holm) from 1 to 2 spellings
    New clashes: 1
      søren (Søren Holm) and sören (Sören Brandt) share 1 spelling: soeren
    Existing clashes that grow: 0

## What's proved
These hold for any table, limits and names, whenever a run gives an answer. The proofs start from
what has been read into memory, and stop at the answer that's handed to the report.
- A bundle has every valid variant of its name, and nothing else. So it has the name itself if that's
  valid, and nothing outside the length limits.
- Every count is the exact number of distinct spellings. That covers a bundle, what two names share,
  the total, and the "Newly reserved" spellings, which an allowed application has and no registered
  name does.
- `clashes` finds every clash once, in the register's order, and nothing else.
- `check` blocks an application within the length limits if and only if it clashes, and finds each
  name that it clashes with. Every clash shows at least one shared spelling, and those shown are the
  first in order.
- `apply` judges each application by the same rule, against the register and those allowed before it,
  unless it refuses it as a mistake or as too costly. No allowed application clashes with a
  registered name or with another that's allowed.
- `--save` picks just the allowed applications that the register lacked, once each and in order. The
  text to be saved keeps every line of the names file, and every line that FILE had when it was read.
- `impact` finds exactly the bundles that grow, the new clashes and the clashes that grow, with the
  right counts before and after. No name loses a spelling.

## What's only tested
- The proofs define a variant by `is_valid_variant` in src/variants.stet. That this matches the rules
  below is tested against a slow model, which lists every variant. Which letters are marks, and how
  Unicode joins and normalizes letters, are only tested too.
- Reading the input, wording the reports and choosing the exit codes are tested, partly against the
  same model.
- Writing the saved file is tested, with kills, power cuts, a failing disk and two runs at once.
- It's only tested that a run ends quickly and without a crash, and which names are too costly. That
  an automaton has no cycles is checked each time one is built.

## File formats
A policy file needs a `max-length`. Its `min-length` is 1 unless it's given.

    min-length 3
    max-length 20
    ä = ae        # each may replace the other
    ß -> ss       # one way only
    o = ó = ò     # each may replace any other

A variant replaces any parts of the name that don't overlap, once each. It's valid if it's within the
length limits, is in Unicode's normal form, has no hyphen at either end, and starts neither with
`xn--` nor with a mark, such as a vowel sign. Where Unicode joins letters, a substitution is joined
only with one neighbor, so a variant that needs more joining than that takes a line of its own.

A names file, like a file of applications, has a name on each line, without the registry's ending,
and then its owner. Names and substitutions are read in lower case, however their accents were typed.

    # A comment needs a line of its own.
    müller   Müller GmbH

The owner is the whole rest of the line. A `#` as a word of its own is a mistake in any owner, but
one in a longer word, such as `C#` or `#renewed`, is part of the owner. NOTES.md has the finer rules.

A save may only add lines to the end of FILE, and happens whole or not at all. So FILE may be the
names file itself, an earlier copy of it, an empty or new file, or what the same run saved before.

## Exit codes
| Code | Meaning |
|-|-|
| 0 | The report was printed, and code 1 doesn't apply. |
| 1 | `clashes` found a clash, `impact` found a new one, or an application wasn't allowed. |
| 2 | Bad input, a refused or failed save, or a costly name stopped the run. There's no report, and FILE is as it was. |
| 3 | The output was lost. |

In a file of applications, a mistaken name or owner refuses just that application.

## The limit on work
If substitutions overlap heavily, an automaton can grow exponentially with the length of a name. So
counting one name's spellings, or comparing two names, may take at most 5,000,000,000 steps, which
src/work.stet defines. The limit doesn't depend on the clock, the machine or the register's size.
Meeting it takes a few seconds, and up to a few gigabytes on each core. The run then stops, though
`apply` refuses a costly application and goes on.

    $ tmp/variants check example/overlapping-policy.txt example/names.txt \
        oouuuououuoooooouuuuuouoououuouuuuuouuooooouoooouououoouuooouou Eve
    variants: oouuuououuoooooouuuuuouoououuouuuuuouuooooouoooouououoouuooouou is too costly to count

An ordinary register of a million names takes seconds, and so do most in which one owner holds
thousands of spellings of a name. These kinds can take minutes, or meet the limit:
- One owner holds hundreds of spellings of a name with about 20 accentable letters, each accent has a
  line of its own in the table, and the plain spelling isn't held. This slows the total and `apply`.
- Thousands of applications each overlap thousands of their owner's names, or thousands of different
  names start alike and each comes in dozens of spellings. This slows `apply`.
- Two owners each hold thousands of overlapping names that differ only in letters that the table
  links. This slows `clashes` and `impact`, even if the two don't clash.
- One owner holds many spellings under a table that links nearly all letters. This slows the total,
  `clashes` and `impact`.
