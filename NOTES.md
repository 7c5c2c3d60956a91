# Notes

## Open questions
None.

## Rules that must always hold
1. A bundle has every valid spelling that the table gives for a name, and no other.
2. A spelling counts once, however many ways the substitutions reach it, and is in the form that
   names are read in.
3. A spelling outside the length limits is never counted, and never blocks anyone.
4. An application is blocked for a clash only when it shares a valid spelling with another owner's
   name, and that spelling is shown.
5. No clash between two owners is missed.
6. Counts are exact however large they are, and come without listing the spellings.
7. Every spelling that's counted or shown would itself be accepted as a name, unchanged.
8. A run gives its whole, exact report, or gives none and says why. No name is skipped or estimated.
9. No allowed application shares a valid spelling with another owner's name, whether that was
   registered or allowed in the same run.
10. A newly reserved spelling counts once.
11. Saving never loses or alters a registered name. A save never removes or changes a line of the
    file that it saves to, whichever file that is.
12. The total of reserved spellings is never rounded, however large it is. It counts a spelling
    once, however many names reserve it.
13. Names that differ only in the old Cyrillic letters U+1C80 to U+1C88, or in an iota subscript for
    `ι`, are the same name to every command.

## Other rules
- Substitutions don't chain: what one wrote is never replaced again. With `ä = ae` and `æ = ae`, `æ`
  isn't in the bundle of `ä`, though the two names clash over `ae`. An officer who wants all three
  in one bundle writes `ä = ae = æ`.
- The length limits count the code points of the spelling as people read it. The DNS's own limit of
  63 bytes applies to the encoded `xn--` form, which the program doesn't work out, so a long accented
  variant may be counted that the DNS couldn't hold.
- Names and substitutions are read in lower case and in Unicode's NFKC form. They may have letters,
  digits, marks, hyphens and a few signs such as Catalan's `·`. A dot or the `xn--` form is refused.
- In names and substitutions, but not owners, U+1C80 to U+1C88 are read as `в д о с т т ъ ѣ ꙋ`. An
  iota subscript is read as `ι` after its letter and that letter's accents, and counts toward the
  length. One with no letter before it is a bare accent. `ß` and `ς` are kept, and `İ` is read as `i`.
- A substitution whose sides are read the same, such as `A = a` or `ᾳ = αι`, is a mistake.
- A variant that starts with `xn--` isn't valid, whichever substitutions wrote those letters. `xn--`
  later in a spelling is fine, and so is `ab--cd`. The other rules for international names, such as
  those on mixing directions of writing, aren't applied.
- Neither side of a substitution may be empty, or start with a bare accent.
- A substitution can't start with the name of a limit, so `min-length=3` is a mistake.
- An accent from U+0300 to U+036F that has no joined form stays with its letter, so `ẹ = e` doesn't
  apply to `ẹ́`, though `ẹ́ = é` does. The marks of other scripts are letters in their own right.
- Where a substitution's letter joins the name's letter next to it, the variant has the joined
  letter. So `力 = カ` turns `力` with a dakuten into `ガ`. A variant that still isn't in NFKC form
  isn't valid.
- A substitution is joined only with one neighbor. If a mark stands between the two letters, two
  marks have to change places, or both letters come from substitutions, there's no variant, and so
  no clash over it. With `ی = ي`, a `ی` that has both a fatha and a hamza stays as it is. An officer
  who wants such a variant writes a line for the letter with its marks.
- Owners are the same if they're spelled the same, apart from spacing and how accents were typed.
  Case matters. Invisible characters, such as a zero-width space or joiner, are dropped, but one that
  changes the direction of text is a mistake.
- A name that's listed twice with one owner counts once. With two owners, it clashes like any other,
  and is two of the names in the total, as it's two rows of the table.
- A registered name outside the length limits is accepted, and holds just its valid variants. An
  application outside them is refused for its length, and isn't checked for clashes.
- A name that the applicant holds already is judged like any other application.
- Reports follow the order of the names file. Shared spellings are in order of their code points.
- A file's lines end with LF or CR LF. Any other line break in the middle of a line, such as a bare
  CR or U+2028, is a mistake, even in a comment.
- A mistake in a file stops the run, and no report is printed. The exception is a mistaken name or
  owner in a file of applications, which refuses just that application.
- Only the work that a run needs is held to the limit. Plain `sizes` compares no names, `clashes` and
  `impact` compare just the pairs of one family that the index can't rule out, and `check` compares
  the application with each name of another owner. So a registered name that's too costly stops
  `check` for everyone but its owner, until it's removed or the table is changed.
- `sizes --total` also counts the spellings that each name adds to those that it may overlap, whoever
  owns them. If that meets the limit, the name is "too costly to count", though plain `sizes` lists it.
- The total and `apply` may first try a shortcut, in which each step gets half of the limit. Giving
  that up refuses nothing: the name is then counted directly, with the whole limit.
- `impact` is refused if a name or a pair is too costly under either table.
- If several names or pairs are too costly, the message gives one, and the same one on every run.
- `apply` refuses the same costly pairs as `check`, even those that share nothing. It needs the bundle
  of another owner's name only if the index can't rule that out, or the application's automaton is so
  large that some comparison might meet the limit. It needs those of the applicant's own names that
  the index can't rule out, to count new spellings. No other costly name in the register stops it.
- An allowed application that's listed with its owner already reserves nothing new, and a later one
  that it blocks is shown it once.
- Runs that save to the same file take turns, and each reads NAMES when its turn comes. If another
  program changes FILE during a run, the run exits with 2 and saves nothing. Such a program takes no
  turn, so a change that it makes in the instant before the save can't be seen, and is lost.
- A save that fails after FILE was replaced is undone. If the disk refuses that too, a second message
  says so.
- `--save` writes FILE even if no application is allowed.
- A FILE whose last line has no end may go on with LF or CR LF. A copy of the register that differs
  only in its line endings, or in a byte-order mark, is refused like any other file.
