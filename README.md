# variants

Counts the spellings that a domain registry must reserve with each name (its *bundle*), and finds
the ones that two owners claim. It builds a deterministic automaton for each bundle and counts the
paths through it, so even a huge bundle is counted exactly without being listed.

Build it with `stet build -o tmp/variants`.

## Input
A policy file has the length limits and the substitution table. `max-length` is required, and
`min-length` is 1 unless it's given.

    min-length 3
    max-length 20
    ä = ae        # each may replace the other
    ß -> ss       # one way only
    o = ó = ò     # each may replace any other

A names file has a name on each line, without the registry's ending, and then its owner. The owner
is the whole rest of the line, so a comment needs a line of its own. An owner that has `#` as a word
of its own is a mistake, here or in an application. A `#` in a longer word, as in `Customer #12` or
`C# Ltd`, is part of the owner, so `#renewed` after an owner is no comment.

    # A comment
    müller   Müller GmbH

Names and substitutions are read in lower case, however their accents were typed. As in a browser,
the old Cyrillic letters U+1C80 to U+1C88 are read as the usual ones, and an iota subscript as `ι`,
so `ᾳδω` is `αιδω`.

A variant replaces any parts of the name that don't overlap, once each. It's valid if it's within
the length limits, has no hyphen at either end, and starts neither with `xn--` nor with a mark, such
as a vowel sign. Where Unicode joins letters, a substitution is joined only with one neighbor, so a
variant that needs more joining or reordering than that isn't counted unless the table has a line
for it. NOTES.md has the finer points.

## Commands
`sizes` counts each name's bundle.

    $ tmp/variants sizes example/policy.txt example/names.txt
    Name                 Owner         Spellings
    müller               Müller GmbH           2
    mueller              Anna Mueller          2
    straße               City of Bonn          2
    strasse              City of Bonn          2
    flussschifffahrt     Rhein AG              3
    größenmaßstäbe       Institut Maß         16
    süßwarengroßhändler  Zucker KG             5
    søren                Søren Holm            1
    sören                Sören Brandt          2

With `--total`, one more line gives the number of spellings that the registry holds in reserve. A
spelling counts once, however many names have it, so the total can be less than the sum of the last
column. Here that sum is 35, but `müller` and `mueller` have the same two spellings, and so do
`straße` and `strasse`.

    $ tmp/variants sizes example/policy.txt example/names.txt --total
    Name                 Owner         Spellings
    müller               Müller GmbH           2
    ...
    sören                Sören Brandt          2
    Reserved in all: 31 spellings for 9 names.

`clashes` lists the names of different owners that share spellings.

    $ tmp/variants clashes example/policy.txt example/names.txt
    1 clash among 9 names.
      müller (Müller GmbH) and mueller (Anna Mueller) share 2 spellings: mueller, müller

`check` allows or blocks an application.

    $ tmp/variants check example/policy.txt example/names.txt soeren "Eve Ltd"
    Blocked: soeren (Eve Ltd) clashes with 1 name.
      with sören (Sören Brandt) it shares 2 spellings: soeren, sören

`apply` judges a file of applications, which is written like a names file, first come, first served.
Each is judged as `check` would judge it once those allowed before it had joined the register. A line
with a mistaken name or owner is refused, and doesn't hold up the rest. "Newly reserved" counts each
spelling once that an allowed application has and no registered name had.

    $ tmp/variants apply example/policy.txt example/names.txt example/applications.txt
    4 applications: 2 allowed, 1 blocked, 1 refused.
    Newly reserved: 2 spellings.
    line 2: Allowed: grünkohl (Ann Lee) would reserve 2 spellings.
    line 3: Blocked: gruenkohl (Bob) clashes with 1 name.
      with grünkohl (Ann Lee) it shares 2 spellings: gruenkohl, grünkohl
    line 4: Allowed: gruenkohl (Ann Lee) would reserve 2 spellings.
    line 5: Refused: a name needs an owner

It changes no file unless it's given `--save FILE`. FILE then gets the names file as it is, and a line
for each allowed application that isn't in it yet. It's saved whole or not at all, before the report
is printed, and a run that exits with 2 leaves it as it was.

A save may only add lines to the end of FILE. So FILE may be the names file itself, an earlier copy
that the register has only grown from, an empty or new file, or what the same run saved before. With
any other, the run exits with 2, prints no report, and says that lines in FILE would be lost.

`impact` shows what adding one or more substitutions would do. It changes no file.

    $ tmp/variants impact example/policy.txt example/names.txt "ø = oe"
    Bundles that grow: 1 of 9
      søren (Søren Holm) from 1 to 2 spellings
    New clashes: 1
      søren (Søren Holm) and sören (Sören Brandt) share 1 spelling: soeren
    Existing clashes that grow: 0

A clash shows its first three spellings, or N with `--show N`. The exit code is 1 if `clashes` finds
one, `check` or `apply` doesn't allow an application, or `impact` finds a new clash. It's 2 if bad
input, a refused save or a name that's too costly stops the run, 3 if output was lost, and
otherwise 0. A script that passes on other people's applications should write
`check -- POLICY NAMES NAME OWNER`, or a name or an owner of `-h` would print the help and exit with 0.

With a German table and a million names, the commands take from 2 to 17 seconds on four cores, and
up to 500 MB. With a German or French table, `apply` judges 50,000 applications against 200,000 names
in 2 to 5 seconds and under 200 MB. `sizes --total` takes about a second for 200,000 names, and 6
seconds and 560 MB for 1,200,000.

## Crowded registers
Names are of one *family* if they differ only in letters that the table links, and only those can
share a spelling. An owner may hold thousands of names of one family, and that's usually quick. Each
of these took under a second, with the same four cores:
- The total of 200 spellings of a name with 14 `e`s, under `e = é` and `e = è`, and `apply` on them.
- The total of 14,000 spellings of a name with 10 `e`s, under `é -> e` and `è -> e`.
- `clashes` and `impact` on one owner's 50,000 spellings of a name.

These kinds can still be slow, or meet the limit on work:
- **Many spellings of a name with very many accentable letters,** if each accent has a line of its own
  and the plain spelling isn't held. Under `e = é` and `e = è`, the total of 200 spellings took 7
  seconds with 18 `e`s. With 20 it met the limit, after 80 seconds and 4.5 GB. `apply` is several
  times slower on these, and meets the limit sooner. Under one-way accents, the total of 2,000
  spellings with 24 `e`s took 10 seconds.
- **Thousands of applications that each overlap thousands of their owner's names,** without having the
  very same bundle. `apply` took 47 seconds for 20,000 applications for the 14,000 spellings above.
  It's as slow if thousands of different names start alike, each in dozens of spellings.
- **Two owners who each hold thousands of overlapping names in one family.** The time of `clashes` and
  `impact` grows with the square of the smaller holding, even if the two don't clash.
- **A crowd under a table that links nearly all letters,** so that most of the register is one family.
  The total, `clashes` and `impact` may then go through the crowd pair by pair, and the total may meet
  the limit.
- **Long names under substitutions that overlap heavily,** as described next.

## The limit on work
If substitutions overlap heavily, an automaton can grow exponentially with the length of a name. So
counting one name's bundle may take at most **5,000,000,000 steps**, and so may comparing two names
once their bundles are built. A step is about the work of comparing two letters, and src/work.stet
lists how many each task takes. The limit doesn't depend on the clock, the machine or the register's
size, nor on how many spellings there are, except through the digits of their count.

A run that meets the limit prints no report, exits with 2, and gives the name or the two names. With
`o = oo = ou = u` and `u = uu = w`, this takes about 2 seconds and 460 MB:

    $ tmp/variants check policy names oouuuououuoooooouuuuuouoououuouuuuuouuooooouoooouououoouuooouou Eve
    variants: oouuuououuoooooouuuuuouoououuouuuuuouuooooouoooouououoouuooouou is too costly to count

Other names and pairs took up to 6 seconds to meet it. A pair took up to 1.3 GB, and names or
replacements of many thousands of letters up to 3.6 GB. The limit is for each name and pair, and not
for a run, so a register with many costly names can take that much for each, one to a core at a time.

`apply` refuses just the application that meets the limit, and goes on. Counting an application's new
spellings has the same limit, and takes more steps the more of its owner's names it overlaps. Only a
registered name that's too costly stops the run, and only if its bundle is needed.

`sizes --total` has the same limit on counting the spellings that each name adds to those that it
overlaps. So it can stop at a name that plain `sizes` lists. That took about 5 seconds and 1.7 GB
for two names, and takes longer for a crowd.

## What's proved
These hold for any table, limits and names, whenever a run gives an answer. That it gives one isn't
proved: a run may be slow, or refuse a name as too costly.

Two names are *rivals* if they have different owners and share a valid spelling.
- A bundle has every valid variant of its name, and nothing else. So nothing outside the length
  limits is counted or shared.
- Each count, of a bundle or of what two names share, is the exact number of distinct spellings.
- The total is the exact number of distinct spellings that at least one registered name has.
- An application within the limits is blocked if and only if it has a rival. `check` finds each rival
  once, in the register's order.
- `clashes` finds every pair of rivals once, in the register's order, and no other pair. The families
  and the index that pick the pairs to compare are part of that proof.
- `apply` judges each application by the same rule as `check`, against the register and the
  applications allowed before it, unless it refuses it as a mistake or as too costly.
- No allowed application has a rival, in the register or among the others allowed.
- "Newly reserved" is the exact number of distinct spellings that an allowed application has and no
  registered name does.
- The names that `--save` picks to add are just the allowed applications that the register lacked,
  once each and in order. The text to be saved starts with the whole names file, unchanged, and
  anything more starts on a new line. The same goes for all that FILE held when the run read it.
  Writing the added lines and the file, and undoing a failed save, are only tested.
- Each clash that any command finds shows at least one spelling. Those shown are the first of the
  shared ones in order of their code points, with none twice, and are as many as were asked for, or
  all that there are.
- `impact` tries out a table with just the current and the added substitutions, and the same limits.
  It finds exactly the bundles that gain a spelling, the pairs that become rivals, and the rivals
  that come to share more, with the right counts before and after. No name loses a spelling.
- A name is in its own bundle, if it's a valid spelling itself. No spelling in a bundle has a hyphen
  at either end, or starts with a mark or `xn--`.

The proofs start from the table, limits and list of names in memory, and stop at the answer that's
handed to the report. They take "valid variant" from `is_valid_variant` in src/variants.stet, and
compare spellings and owners code point by code point.

## What's only tested
- That this definition of a variant is the one in NOTES.md. Answers are compared with a model that
  lists every variant, on tables of up to 20 lines, with groups such as `a = b = c`, separate accents
  and several scripts.
- Which letters are marks, which spellings are normalized, and joining a substitution's letter to its
  neighbor. So it's only tested that one spelling never comes in two encodings.
- Reading the files and the command line, and normalizing names and owners.
- Passing what was read to the proved code, wording the reports, and the exit codes. What each
  command prints is compared with the model too.
- Writing the saved file: that the added lines read back as the allowed applications, that it's whole
  after a kill, a power cut or a failing disk, and that two runs at once lose no name.
- The limit on work: that it stops costly names in time, that it lets through those that take
  about a second, that a refusal doesn't depend on the register's size, and that `apply` refuses the
  names and pairs that `check` does. The proofs say nothing of when a run or an application is too
  costly, only that an answer is exact if there is one.
- That a run ends without a crash, and its speed, including that counting lists no spellings and that
  the index spares most pairs a comparison. Crowded registers are timed under five kinds of table.

## What's checked at run time
That an automaton has no cycles is checked each time one is built.
