// The policy officer's substitution table and length limits, and the file that holds them.
import unicode
import ./input { Mistake }
import ./joining
import ./spelling { Spelling }
import ./work

// `original` in a name may be written as `replacement` in a variant.
pub data Substitution { original: Spelling, replacement: Spelling }

// Returns the substitution, and a longer one for each neighbor that would join what it writes. So
// "力 -> カ" also turns "力" with a dakuten into "ガ".
fn Substitution.with_joined_forms(self) -> List<Substitution> {
  before = joining.partners_before(@replacement[0])
    .map(letter => ([letter].list() + @original, [letter].list() + @replacement))
  after = joining.partners_after(@replacement[@replacement.size - 1])
    .map(letter => (@original + [letter], @replacement + [letter]))
  var forms: List<Substitution> = [self]
  for (original, written) in before + after {
    // If the neighbor joins the original too, no name has the two apart.
    if joining.normalize(original) != original { continue }
    forms.push(Substitution { original, replacement: joining.normalize(written) })
  }

  forms
}

// The shortest and longest valid spellings, in letters.
pub data Limits { shortest: Int, longest: Int } where 1 <= shortest <= longest

pub fn Limits.allows(self, length: Int) -> Bool { @shortest <= length <= @longest }

// Substitutions are filed by their first letter, since a table for Chinese has thousands.
pub type Table { by_first_letter: Map<Char, List<Substitution>> = Map() }
  claim every letter, group in @by_first_letter {
    every each in group { each.original[0] == letter }
  }

pub spec fn Table.has(self, substitution: Substitution) -> Bool {
  @by_first_letter.get(substitution.original[0]) is some(group) and group.has(substitution)
}

pub fn Table.of(substitutions: [Substitution]) -> Table {
  claim every each: Substitution { result.has(each) == substitutions.has(each) }

  var table = Table {}
  for at, substitution in substitutions {
    invariant every each: Substitution { table.has(each) == substitutions[..at].has(each) }

    table.by_first_letter.get_or_insert(substitution.original[0], []).push_unique(substitution)
  }

  table
}

pub fn Table.starting_with(self, letter: Char) -> [Substitution] {
  claim every each: Substitution {
    result.has(each) == (@has(each) and each.original[0] == letter)
  }

  if @by_first_letter.get(letter) is some(substitutions) { substitutions } else { [] }
}

pub fn Table.all(self) -> List<Substitution> {
  claim every each: Substitution { result.has(each) == @has(each) }

  @by_first_letter.values().flat_map(group => group)
}

// Only tests set `max_steps`, so that small names can meet the limit on work.
pub data Policy { table: Table, limits: Limits, max_steps: Size = work.max_steps }

pub fn Policy.with_added(self, added: [Substitution]) -> Policy {
  claim result.limits == @limits
  claim every each: Substitution {
    result.table.has(each) == (@table.has(each) or added.has(each))
  }

  Policy { table: Table.of(@table.all() + added), limits: @limits, max_steps: @max_steps }
}

fn parse_side(text: Str) -> Spelling {
  spelling.parse_part(unicode.trim(text)) catch problem {
    fail Mistake { message: problem.message() }
  }
}

// True for the left side of a line such as "min-length=3", which was meant to set a limit.
fn names_a_limit(side: Spelling) -> Bool {
  Text.from_chars(side).replace("-", "")[..] is "minlength" | "maxlength"
}

// Reads "ß -> ss", which goes one way, or "ä = ae = æ", where each may replace each of the others.
pub fn parse_substitutions(text: Str) -> List<Substitution> {
  is_one_way = text.contains("->")
  parts = text.split_text(if is_one_way { "->" } else { "=" }).list()
  if parts.size < 2 or (is_one_way and (parts.size > 2 or text.has('='))) {
    fail Mistake { message: "expected a substitution, such as \"ä = ae\" or \"ß -> ss\"" }
  }

  sides = parts.map(part => parse_side(part))
  if names_a_limit(sides[0]) {
    fail Mistake {
      message: "a limit isn't a substitution: write it in the policy file, as in \"max-length 63\"",
    }
  }

  if Set.of(sides).size < sides.size {
    fail Mistake { message: "a substitution has the same spelling twice" }
  }

  if is_one_way {
    return Substitution { original: sides[0], replacement: sides[1] }.with_joined_forms()
  }

  var substitutions = List<Substitution>()
  for original in sides {
    for replacement in sides {
      if original != replacement { substitutions.push(Substitution { original, replacement }) }
    }
  }

  substitutions.flat_map(each => each.with_joined_forms())
}

// What has been read of a policy file so far.
type Draft { substitutions: List<Substitution> = [], shortest: Int? = none, longest: Int? = none }

fn set_limit(edit limit: Int?, setting: Str, value: Str) {
  if limit is not none { fail Mistake { message: "{setting} is given twice" } }
  if value.to_int() is some(length) and length >= 1 {
    limit = length
  } else {
    fail Mistake { message: "{setting} has to be a whole number, 1 or more" }
  }
}

fn Draft.read_line(edit self, line: Str) {
  input.require_one_line(line)
  content = line.cut('#').0
  match unicode.words(content)[..] {
    [] => {}
    ["min-length", value] => set_limit(edit @shortest, "min-length", value)
    ["max-length", value] => set_limit(edit @longest, "max-length", value)
    ["min-length" | "max-length", ..] => {
      fail Mistake { message: "expected a limit and one number, such as \"max-length 63\"" }
    }
    else => @substitutions.append(parse_substitutions(content))
  }
}

pub fn parse(text: Str) -> Policy {
  var draft = Draft {}
  for index, line in text.lines() {
    draft.read_line(line) catch mistake { fail Mistake { ..mistake, line: index + 1 } }
  }

  shortest = draft.shortest else 1
  longest = draft.longest
    else fail Mistake { message: "a line such as \"max-length 63\" is needed" }
  if shortest > longest { fail Mistake { message: "min-length is above max-length" } }
  Policy { table: Table.of(draft.substitutions), limits: Limits { shortest, longest } }
}
