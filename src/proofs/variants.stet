// Lemmas about writing a variant a letter at a time.
part of variants

proof fn prefix_by_first_letter(prefix: [Char], word: [Char]) {
  require prefix.size > 0 and word.size > 0
  claim prefix.is_prefix_of(word) == (prefix[0] == word[0] and prefix[1..].is_prefix_of(word[1..]))
  claim prefix.size > word.size or word[1..][prefix.size - 1..] == word[prefix.size..]
}
