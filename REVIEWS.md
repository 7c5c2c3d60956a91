# Reviews

## 2027-01-07, after `sizes --total`
I found no wrong count, wrong verdict or panic. I found two bugs of cost. Both need an unusual
register, in which one owner holds many accented spellings of a long name, but any applicant may
apply for those.

### What I tried
- All five commands, with `--total` and `--save`, against a separate model that lists every variant.
  They agreed on about 28,000 random tables and registers, with overlapping and one-way
  substitutions, tight limits, hyphens, `xn--` and repeats.
- About 6,000 tables with marks and joining letters. Each spelling shown, and each owner saved, read
  back unchanged.
- Byte-order marks, CR LF, Latin-1, a file cut short, and the program's output as its input.
- Saving through links, to a pipe and to a device, with the file changed during the run, and with 20
  runs at once on one register, which lost no name.
- 200,000 names with German, French, Vietnamese and Chinese tables, and 50,000 applications with all
  but the last. Each run took under 4 seconds on four cores.

### Bugs
Both use this `gen.py`, which writes COUNT random spellings of NAME:

    import random, sys  # python3 gen.py COUNT NAME
    random.seed(1)
    for _ in range(int(sys.argv[1])):
        print("".join(random.choice("eeéè") if c == "e" else c for c in sys.argv[2]), "Ann")

**1. With a French table of two lines, 200 names leave the registry with no total.**

    printf 'max-length 63\ne = é\ne = è\n' > policy
    python3 gen.py 200 federation-europeenne-des-entreprises-de-recherche > names
    variants sizes policy names --total

- Right: `Reserved in all: 4,781,062 spellings for 200 names.`, in under the 10 seconds that the
  ticket gives 200,000 names with a French table. A Python script that marks each spelling in a bit
  set gets that in 0.1 seconds. Plain `sizes` and `clashes` answer at once.
- Seen: after 17 seconds and 3.7 GB, it exits with 2 and
  `fedèration-europeénne-des-entreprises-de-recherchè is too costly to count`. README.md allows that
  `--total` may meet the limit, but puts that down to substitutions that overlap heavily, and at up
  to 7 seconds and 1.7 GB. Of this kind of register it says only that it's slower.
- The first 100 of those names give the right total, in 4.5 seconds and 1.6 GB. With a line for every
  French accent, 70 spellings of `societe-generale-des-telecommunications` were enough to be refused.
- Given the 200 as applications against an empty register, `apply` takes 73 seconds and refuses four
  as too costly. `check` allows the first of them, line 107, against the register that was saved.

**2. With one-way accents, the total of 14,000 names takes minutes, though the plain spelling is
registered.**

    printf 'max-length 63\né -> e\nè -> e\n' > policy
    name=federation-europeenne-des-eleves
    (echo "$name Ann"; python3 gen.py 20000 $name) > names
    variants sizes policy names --total

- Right: `Reserved in all: 39,919 spellings for 13,883 names.`, in under 10 seconds. Listing every
  variant into a Python set takes 0.4 seconds. README.md warns of a slow total only where the plain
  spelling isn't registered.
- Seen: that line, after 156 seconds. 1,889 names take 2.6 seconds, and 8,064 take 53. With `=` in
  place of `->`, all 13,883 take 0.1 seconds.

### For the owner to decide
These follow what's written down, or could be wanted, but could hurt a user. I saw each of them.
- **`--save` replaces FILE whatever it held, without warning.** With two arguments swapped,
  `apply policy day names --save names` drops each registered name that an application clashes with.
  Two runs of `apply policy names DAY --save new` both report their names as allowed, and `new` keeps
  only the later run's. `--save policy` overwrites the policy. Should a save that drops names from
  FILE be refused?
- **Exit code 3 comes after the save.** With the output on a full disk, the register has changed, and
  the verdicts are lost.
- **`apply` takes minutes where README.md says "slower".** With `e = é` and `e = è`, the plain name of
  bug 2 and then `gen.py 10000` of it take 191 seconds against an empty register. `sizes --total`
  counts the same 59,049 spellings in 0.1 seconds.
- **The wrong file can pass for a register.** `check policy policy mueller Eve` says Allowed. The
  output of `sizes` is read as a register too, with a name `name` and an owner `Ann 2`.
- **Anything after an owner makes another owner.** `müller Ann #renewed` blocks Ann's own `mueller`.
  A third column of dates, set off by tabs, makes her two names clash.
- **`ß-->ss` is read as `ß- -> ss`,** without warning, so `strasse` is allowed beside another owner's
  `straße`.
- **A clash that needs marks joined across another mark is missed,** as NOTES.md says. With `ی = ي`,
  two names that differ only in that letter don't clash if it has both a fatha and a hamza.
- **Spellings that the DNS can't hold are counted,** as NOTES.md says. With `max-length 63`, 62 `a`s
  and a `ü` are allowed, though their `xn--` form is over 63 bytes.
- **The total can be less than the sum of the column.** That's still the open question in NOTES.md.
  SPEC.md's "counts once" supports what the program does.
