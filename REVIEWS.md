# Reviews

## 2027-01-07, after `sizes --total`
I found no wrong count, wrong verdict or panic. I found two bugs of cost. Both need an unusual
register, in which one owner holds many accented spellings of a long name, but any applicant may
apply for those.

### What I tried
- All five commands, with `--total` and `--save`, against a separate model that lists every variant.
  They agreed on about 28,000 random tables and registers, with overlapping and one-way
  substitutions, tight limits, hyphens, `xn--` and repeats.
- About 6,000 tables with marks and joining letters. Each spelling shown, and each owner saved, read
  back unchanged.
- Byte-order marks, CR LF, Latin-1, a file cut short, and the program's output as its input.
- Saving through links, to a pipe and to a device, with the file changed during the run, and with 20
  runs at once on one register, which lost no name.
- 200,000 names with German, French, Vietnamese and Chinese tables, and 50,000 applications with all
  but the last. Each run took under 4 seconds on four cores.

### Bugs
Both use this `gen.py`, which writes COUNT random spellings of NAME:

    import random, sys  # python3 gen.py COUNT NAME
    random.seed(1)
    for _ in range(int(sys.argv[1])):
        print("".join(random.choice("eeéè") if c == "e" else c for c in sys.argv[2]), "Ann")

**1. With a French table of two lines, 200 names leave the registry with no total.**

    printf 'max-length 63\ne = é\ne = è\n' > policy
    python3 gen.py 200 federation-europeenne-des-entreprises-de-recherche > names
    variants sizes policy names --total

- Right: `Reserved in all: 4,781,062 spellings for 200 names.`, in under the 10 seconds that the
  ticket gives 200,000 names with a French table. A Python script that marks each spelling in a bit
  set gets that in 0.1 seconds. Plain `sizes` and `clashes` answer at once.
- Seen: after 17 seconds and 3.7 GB, it exits with 2 and
  `fedèration-europeénne-des-entreprises-de-recherchè is too costly to count`. README.md allows that
  `--total` may meet the limit, but puts that down to substitutions that overlap heavily, and at up
  to 7 seconds and 1.7 GB. Of this kind of register it says only that it's slower.
- The first 100 of those names give the right total, in 4.5 seconds and 1.6 GB. With a line for every
  French accent, 70 spellings of `societe-generale-des-telecommunications` were enough to be refused.
- Given the 200 as applications against an empty register, `apply` takes 73 seconds and refuses four
  as too costly. `check` allows the first of them, line 107, against the register that was saved.

**2. With one-way accents, the total of 14,000 names takes minutes, though the plain spelling is
registered.**

    printf 'max-length 63\né -> e\nè -> e\n' > policy
    name=federation-europeenne-des-eleves
    (echo "$name Ann"; python3 gen.py 20000 $name) > names
    variants sizes policy names --total

- Right: `Reserved in all: 39,919 spellings for 13,883 names.`, in under 10 seconds. Listing every
  variant into a Python set takes 0.4 seconds. README.md warns of a slow total only where the plain
  spelling isn't registered.
- Seen: that line, after 156 seconds. 1,889 names take 2.6 seconds, and 8,064 take 53. With `=` in
  place of `->`, all 13,883 take 0.1 seconds.

### For the owner to decide
These follow what's written down, or could be wanted, but could hurt a user. I saw each of them.
- **`--save` replaces FILE whatever it held, without warning.** With two arguments swapped,
  `apply policy day names --save names` drops each registered name that an application clashes with.
  Two runs of `apply policy names DAY --save new` both report their names as allowed, and `new` keeps
  only the later run's. `--save policy` overwrites the policy. Should a save that drops names from
  FILE be refused?
- **Exit code 3 comes after the save.** With the output on a full disk, the register has changed, and
  the verdicts are lost.
- **`apply` takes minutes where README.md says "slower".** With `e = é` and `e = è`, the plain name of
  bug 2 and then `gen.py 10000` of it take 191 seconds against an empty register. `sizes --total`
  counts the same 59,049 spellings in 0.1 seconds.
- **The wrong file can pass for a register.** `check policy policy mueller Eve` says Allowed. The
  output of `sizes` is read as a register too, with a name `name` and an owner `Ann 2`.
- **Anything after an owner makes another owner.** `müller Ann #renewed` blocks Ann's own `mueller`.
  A third column of dates, set off by tabs, makes her two names clash.
- **`ß-->ss` is read as `ß- -> ss`,** without warning, so `strasse` is allowed beside another owner's
  `straße`.
- **A clash that needs marks joined across another mark is missed,** as NOTES.md says. With `ی = ي`,
  two names that differ only in that letter don't clash if it has both a fatha and a hamza.
- **Spellings that the DNS can't hold are counted,** as NOTES.md says. With `max-length 63`, 62 `a`s
  and a `ü` are allowed, though their `xn--` form is over 63 bytes.
- **The total can be less than the sum of the column.** That's still the open question in NOTES.md.
  SPEC.md's "counts once" supports what the program does.

## 2027-01-07, a second look at the same code
I looked where the review above didn't, and found no wrong count, wrong verdict, lost name or panic.
I found one more bug of cost, in `clashes` and `impact`. The two bugs above are still open.

### What I tried
- Every code point but the line breaks, in a name and in an owner, and 60,000 letters with marks.
  Whatever was saved read back unchanged. I compared the names with what Python's `idna` makes of
  them by UTS 46, the mapping that browsers use.
- Tables for Greek, Arabic, kana, Hindi, Nordic letters and look-alikes such as `rn = m`, with 200,000
  names and 50,000 applications. I timed `sizes --total`, `clashes`, `apply` and `impact`, but didn't
  check their counts. Each took under 8 seconds, or from 24 to 55 with a large Greek table.
- One owner's many spellings under `clashes` and `impact`, and one costly name among ordinary ones.
- Groups of 1,000 letters, a name of a million letters, 400,000 marks on one letter, the largest
  `max-length` and `--show`, and a count of over 200 digits, which was the right Fibonacci number.
- Repeated and empty options, `-`, arguments that aren't UTF-8, UTF-16 and a closed output.
- 200 saves with a signal at a random moment, one that met a limit on file size, and one that waited
  for a run with a stalled pipe. The register was always whole.

### Bug
**`clashes` takes minutes to say that one owner's names don't clash.** The register is unusual, but
`apply` allows all of it, and test/large.sh gives one like it to `apply` and `sizes --total`. Unlike
the bugs above, it needs no separate or one-way lines in the table.

    printf 'max-length 63\ne = é = è = ê = ë\n' > policy
    python3 -c "
    import itertools as i
    for s in i.islice(i.product('eéèêë', repeat=7), 50000):
        print('f%sd%sration-%surop%s%snn%s-d%ss-arts Ann' % s)" > names
    variants clashes policy names

- Right: `0 clashes among 50,000 names.`, in seconds, since there's no second owner to clash with.
  `sizes --total` takes 0.5 seconds on this file, and `apply` allows all 50,000 against an empty
  register in 1.1. README.md gives no warning for `clashes`, `impact` or this kind of table.
- Seen: that line, after 403 seconds on four cores. The first 5,000 names take 3.4 seconds, and the
  first 20,000 take 61. On those 20,000, `impact` takes 108 seconds to say that `ü = ue` changes
  nothing.

### For the owner to decide
I saw each of these. The first three follow NOTES.md, or it doesn't rule them out.
- **Two owners can get the very same domain.** Lower case and NFKC merge fewer letters than UTS 46
  does. Eve is allowed `мᲂсква`, with U+1C82, beside Ann's `москва`, though both are `xn--80adxhks`.
  So is `αιδω` beside `ᾳδω`. This goes for U+1C80 to U+1C88 and each letter with an iota subscript.
  Should those be mapped, or refused?
- **Capitals can change a Greek or Turkish name.** `ΟΔΟΣ` is read as `οδοσ`, and `IŞIK` as `işik`, so
  they're allowed beside another owner's `οδος` and `ışık`. Browsers read them the same way, but
  nothing tells the officer that the table needs `σ = ς` or `i = ı`.
- **A line for Korean letters doesn't apply inside a syllable,** without warning. With `ㅐ = ㅔ`, `게`
  is allowed beside another owner's `개`.
- **One allowed name can slow later days over 200 times.** Take README.md's `o = oo = ou = u` and
  `u = uu = w`, with `max-length 63` and 200,000 plain names. `apply` judges 100 applications, for
  `our-wonderful-outdoor-woodwork-school-of-south-wolverhampton` with 1 to 100 after it, in 0.7
  seconds. Once Eve has been allowed `uouuuouoouuuouooououuooouuuuooouooouuuooooooouu`, the same report
  takes 161. I don't count it as a bug, since applications of under 50 letters weren't slowed.
- **An owner may be of any length, and `sizes` pads every row to it.** One allowed application with an
  owner of 5,000 letters takes the table of 200,000 names from 7 MB to 1 GB.
- **`min=3` and `minimum = 3` are read as substitutions,** without warning, though `min-length=3` is a
  mistake. `ab` is then allowed, and `mint` is blocked by another owner's `3t`.
- **Sindhi's `۽` and `۾` are refused in names,** though the rules for international names allow them.
