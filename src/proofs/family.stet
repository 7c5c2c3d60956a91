// Why a variant is of its name's family.
part of family

// The pattern after `length` more letters of one kin.
spec fn Families.after_run(self, start: Family, kin: Char, length: Int) -> Family {
  decreases length
  claim if length > 0 and @elastic.has(kin) { result == @extend(start, kin) }

  if length <= 0 { start } else { @after_run(@extend(start, kin), kin, length - 1) }
}

proof fn skip_run(families: Families, start: Family, word: [Char], kin: Char, length: Int) {
  require 0 <= length <= word.size and every i in 0..length { families.kin.of(word[i]) == kin }
  decreases length
  claim families.after(start, word)
    == families.after(families.after_run(start, kin, length), word[length..])

  if length > 0 {
    skip_run(families, families.extend(start, kin), word[1..], kin, length - 1)
  }
}

proof fn rewriting_keeps_family(
  families: Families,
  start: Family,
  name: [Char],
  at: Int,
  word: [Char],
) {
  require 0 <= at <= name.size and rewrites(families.table, name, at, word)
  decreases word.size
  claim families.after(start, word) == families.after(start, name[at..])

  if at == name.size { return }
  kin = families.kin.of(name[at])
  if word[0] == name[at] and rewrites(families.table, name, at + 1, word[1..]) {
    rewriting_keeps_family(families, families.extend(start, kin), name, at + 1, word[1..])
    return
  }

  prove every each: Substitution {
    if families.table.has(each)
        and fits(each, name, at)
        and each.replacement.is_prefix_of(word)
        and rewrites(families.table, name, at + each.original.size, word[each.replacement.size..]) {
      families.after(start, word) == families.after(start, name[at..])
    }
  } by {
    (used, written) = (each.original.size, each.replacement.size)
    skip_run(families, start, name[at..], kin, used)
    skip_run(families, start, word, kin, written)
    rewriting_keeps_family(
      families,
      families.after_run(start, kin, used),
      name,
      at + used,
      word[written..],
    )
  }
}
