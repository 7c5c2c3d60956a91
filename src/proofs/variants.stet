// Lemmas about the ways to rewrite a name.
part of variants

proof fn ends_without_hyphen(table: Table, name: [Char], at: Int, word: [Char]) {
  require 0 <= at < name.size and name[name.size - 1] != '-' and rewrites(table, name, at, word)
  decreases word.size
  claim word.size > 0 and word[word.size - 1] != '-'

  if at + 1 < name.size and rewrites(table, name, at + 1, word[1..]) {
    ends_without_hyphen(table, name, at + 1, word[1..])
  }

  prove every each: Substitution {
    if fits(each, name, at)
        and each.replacement.is_prefix_of(word)
        and rewrites(table, name, at + each.original.size, word[each.replacement.size..]) {
      word[word.size - 1] != '-'
    }
  } by {
    end = at + each.original.size
    if end < name.size {
      ends_without_hyphen(table, name, end, word[each.replacement.size..])
    }
  }
}

proof fn still_rewrites(fewer: Table, more: Table, name: [Char], at: Int, word: [Char]) {
  require every each: Substitution { not fewer.has(each) or more.has(each) }
  decreases word.size
  claim if rewrites(fewer, name, at, word) { rewrites(more, name, at, word) }

  if word.size == 0 { return }
  still_rewrites(fewer, more, name, at + 1, word[1..])
  prove every each: Substitution {
    if each.replacement.is_prefix_of(word)
        and rewrites(fewer, name, at + each.original.size, word[each.replacement.size..]) {
      rewrites(more, name, at + each.original.size, word[each.replacement.size..])
    }
  } by {
    still_rewrites(fewer, more, name, at + each.original.size, word[each.replacement.size..])
  }
}
