# Notes

## Rules that must always hold
1. A bundle has every valid spelling that the table gives for a name, and no other.
2. A spelling outside the length limits is never counted, and never blocks anyone.
3. Every spelling that's counted or shown is in the form that names are read in, and would itself be
   accepted as a name.
4. A spelling counts once, however many ways the substitutions reach it and however many names
   reserve it. That goes for a bundle, for the total and for what's newly reserved.
5. Counts are exact however large they are, and come without listing the spellings.
6. An application is blocked for a clash only when it shares a valid spelling with another owner's
   name, and that spelling is shown.
7. No clash between two owners gets through. None is missed in the register, and no allowed
   application has one with a name that was registered, or allowed in the same run.
8. A run gives its whole, exact report, or gives none and says why. No name is skipped or estimated.
9. A save never removes or changes a line of the file that it saves to, whichever file that is, and
   never loses or alters a registered name.
10. In names and substitutions, but not owners, every command reads the old Cyrillic letters U+1C80
    to U+1C88 as `в д о с т т ъ ѣ ꙋ`. It reads an iota subscript as `ι`, after its letter and that
    letter's accents, so `ᾳδω` is the same name as `αιδω`, and as long.

## Other rules
### Names and owners
- Names and substitutions are put in Unicode's NFKC form. They may have letters, digits, marks,
  hyphens and a few signs such as Catalan's `·`. A dot or the `xn--` form is refused.
- Owners are the same if they're spelled the same, apart from spacing and how accents were typed.
  Case matters. Invisible characters, such as a zero-width space or joiner, are dropped, but one that
  changes the direction of text is a mistake.
- A name that's listed twice with one owner counts once. With two owners, it's a clash, two rows of
  the table and two of the names in the total.
- A file's lines end with LF or CR LF. Any other line break in the middle of a line, such as a bare
  CR or U+2028, is a mistake, even in a comment.

### Substitutions and variants
- Substitutions don't chain. With `ä = ae` and `æ = ae`, `æ` isn't in the bundle of `ä`, though the
  two names clash over `ae`. An officer who wants all three in one bundle writes `ä = ae = æ`.
- A substitution whose sides are read the same, such as `A = a` or `ᾳ = αι`, is a mistake.
- Neither side of a substitution may be empty, or start with a bare accent or a bare iota subscript.
- A substitution can't start with the name of a limit, so `min-length=3` is a mistake.
- The length limits count the code points of the spelling as people read it. The DNS's own limit of
  63 bytes applies to the encoded `xn--` form, which the program doesn't work out, so a long accented
  variant may be counted that the DNS couldn't hold. Nor does it apply the other rules for
  international names, such as those on `ab--cd` or on mixing directions of writing.
- An accent from U+0300 to U+036F that has no joined form stays with its letter, so `ẹ = e` doesn't
  apply to `ẹ́`, though `ẹ́ = é` does. The marks of other scripts are letters in their own right.
- Where a substitution's letter joins the name's letter next to it, the variant has the joined
  letter. So `力 = カ` turns `力` with a dakuten into `ガ`. There's no variant, and so no clash over it,
  if a mark stands between the two letters, two marks have to change places, or both letters come
  from substitutions. With `ی = ي`, a `ی` that has both a fatha and a hamza stays as it is.

### Verdicts and reports
- A registered name outside the length limits is accepted, and holds just its valid variants. An
  application outside them is refused for its length, and isn't checked for clashes.
- An application for a name that its owner holds already is judged in full. If it's allowed, it
  reserves nothing new, and a later one that it blocks is shown it once.
- Reports follow the order of the names file. Shared spellings are in order of their code points.

### Costly names
- Only the work that a run needs is held to the limit. Plain `sizes` compares no names, `clashes` and
  `impact` compare just the pairs that src/rivals.stet can't rule out, and `check` compares the
  application with each name of another owner. So a registered name that's too costly stops `check`
  for everyone but its owner, until it's removed or the table is changed.
- `sizes --total` and `apply` also count the spellings that a name adds to those that it may overlap.
  If that meets the limit, the name is "too costly to count", though plain `sizes` lists it. They may
  first try a shortcut, in which each step gets half of the limit. Giving that up refuses nothing:
  the name is then counted directly, with the whole limit.
- `impact` is refused if a name or a pair is too costly under either table.
- If several names or pairs are too costly, the message gives one, and the same one on every run.
- `apply` refuses the same costly pairs as `check`, even those that share nothing. A registered name
  that's too costly stops it only if it needs that name's bundle. It needs those that src/index.stet
  can't rule out, and all of the other owners' if an application's automaton is so large that some
  comparison might meet the limit.

### Saving
- `--save` writes FILE even if no application is allowed, and does so before the report is printed.
- Runs that save to the same file take turns, and each reads NAMES when its turn comes. If another
  program changes FILE during a run, the run exits with 2 and saves nothing. Such a program takes no
  turn, so a change that it makes in the instant before the save can't be seen, and is lost.
- A save that fails after FILE was replaced is undone. If the disk refuses that too, a second message
  says so.
- A FILE whose last line has no end may go on with LF or CR LF. A copy of the register that differs
  only in its line endings, or in a byte-order mark, is refused.
