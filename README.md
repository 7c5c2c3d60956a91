# variants

Counts the spellings that a domain registry must reserve with each name (its *bundle*), and finds
the ones that two owners claim. It builds a deterministic automaton for each bundle and counts the
paths through it, so a bundle of any size is counted exactly without being listed.

Build it with `stet build -o tmp/variants`.

## Input
A policy file has the length limits and the substitution table. `max-length` is required, and
`min-length` is 1 unless it's given.

    min-length 3
    max-length 20
    ä = ae        # each may replace the other
    ß -> ss       # one way only
    o = ó = ò     # each may replace any other

A names file has a name on each line, without the registry's ending, and then its owner.

    # A comment
    müller   Müller GmbH

A variant replaces any parts of the name that don't overlap, once each. It's valid if it's within
the length limits and has no hyphen at either end. NOTES.md has the finer points.

## Commands
`sizes` counts each name's bundle.

    $ tmp/variants sizes example/policy.txt example/names.txt
    Name                 Owner         Spellings
    müller               Müller GmbH           2
    mueller              Anna Mueller          2
    straße               City of Bonn          2
    strasse              City of Bonn          2
    flussschifffahrt     Rhein AG              3
    größenmaßstäbe       Institut Maß         16
    süßwarengroßhändler  Zucker KG             5
    søren                Søren Holm            1
    sören                Sören Brandt          2

`clashes` lists the names of different owners that share spellings.

    $ tmp/variants clashes example/policy.txt example/names.txt
    1 clash among 9 names.
      müller (Müller GmbH) and mueller (Anna Mueller) share 2 spellings: mueller, müller

`check` allows or blocks an application.

    $ tmp/variants check example/policy.txt example/names.txt soeren "Eve Ltd"
    Blocked: soeren (Eve Ltd) clashes with 1 name.
      with sören (Sören Brandt) it shares 2 spellings: soeren, sören

`impact` shows what adding one or more substitutions would do. It changes no file.

    $ tmp/variants impact example/policy.txt example/names.txt "ø = oe"
    Bundles that grow: 1 of 9
      søren (Søren Holm) from 1 to 2 spellings
    New clashes: 1
      søren (Søren Holm) and sören (Sören Brandt) share 1 spelling: soeren
    Existing clashes that grow: 0

A clash shows its first three spellings, or N with `--show N`. The exit code is 1 if `clashes` finds
one, `check` doesn't allow the name or `impact` finds a new clash. It's 2 for bad input, 3 if output
was lost, and otherwise 0.

With a German table and a million names, the commands take from 2 to 17 seconds on four cores, and
up to 500 MB. The cost follows the size of the automata. A contrived table, where one letter has a
dozen replacements that overlap each other, can take seconds and gigabytes for a single long name.

## What's proved
These hold for every table, limits and names, once they've been read, whenever a run gives an answer.
- A bundle has every valid variant of its name, and nothing else. So nothing outside the length
  limits is counted or shared.
- Counting a bundle, or what two bundles share, gives the exact number of distinct spellings.
- An application within the limits is blocked if and only if it shares a valid spelling with another
  owner's name. Each such name is given, with at least one spelling that both really claim.
- Each clash found in a register is between two owners, and shows spellings that both really claim.
- A name within the limits is in its own bundle, no variant gains a hyphen at either end, and adding
  a substitution takes no spelling away.

## What's only tested
- That `clashes` and `impact` miss no clash, since they find the pairs to compare through an index,
  and the changes that `impact` works out. Both are compared with a model that lists every variant.
- Reading the files and the command line, normalizing names and owners, and putting the counts and
  spellings into the reports.
- That a run ends, and its speed. That an automaton has no cycles is checked each time one is built.
