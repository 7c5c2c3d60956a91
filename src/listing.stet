// What claims mean by "the number of spellings" and "the first spellings" of some kind. It's all
// said of a list that the program never makes, and none of it mentions an automaton.

// Unlike a list in the program, this can be of any length.
pub spec data Listing { words: List<List<Char>> }

// True if the words are in order of their code points, with none twice.
pub spec fn is_ascending(words: [List<Char>]) -> Bool {
  every j in 0..words.size {
    every i in 0..j { words[i] < words[j] }
  }
}

// True if `words` has each member once, in order, and nothing else. The last line only speaks of
// words that a List could hold, so the one before it rules out any longer ones.
pub spec fn lists(words: [List<Char>], is_member: fn([Char]) -> Bool) -> Bool {
  is_ascending(words)
    and (every word in words { word.size <= 1 << 48 })
    and every word: List<Char> { words.has(word) == is_member(word) }
}

pub spec fn is_count(count: Int, is_member: fn([Char]) -> Bool) -> Bool {
  any all: Listing { lists(all.words, is_member) and count == all.words.size }
}

// True if `words` are the first `wanted` members, or all of them if there are fewer.
pub spec fn are_first(words: [List<Char>], wanted: Int, is_member: fn([Char]) -> Bool) -> Bool {
  any all: Listing {
    lists(all.words, is_member) and words == all.words.first_items(wanted)
  }
}

// When members are only added, the count changes just if there's a new one.
pub proof fn compare_counts(
  before: Int,
  was_member: fn([Char]) -> Bool,
  after: Int,
  is_member: fn([Char]) -> Bool,
) {
  require is_count(before, was_member) and is_count(after, is_member)
  require every word: List<Char> { not was_member(word) or is_member(word) }
  claim before <= after
  claim (before < after) == any word: List<Char> { is_member(word) and not was_member(word) }

  prove every fewer: Listing {
    every more: Listing {
      if lists(fewer.words, was_member) and lists(more.words, is_member) {
        fewer.words.size <= more.words.size
          and (fewer.words.size < more.words.size)
            == any word: List<Char> { is_member(word) and not was_member(word) }
      }
    }
  } by {
    pigeonhole(fewer.words, word => word, more.words)
    if every word: List<Char> { not is_member(word) or was_member(word) } {
      pigeonhole(more.words, word => word, fewer.words)
    }
  }
}

// The counts of two kinds add up if no word is of both.
pub proof fn add_counts(
  first: Int,
  is_first: fn([Char]) -> Bool,
  second: Int,
  is_second: fn([Char]) -> Bool,
  is_either: fn([Char]) -> Bool,
) {
  require is_count(first, is_first) and is_count(second, is_second)
  require every word: List<Char> { not (is_first(word) and is_second(word)) }
  require every word: List<Char> { is_either(word) == (is_first(word) or is_second(word)) }
  claim is_count(first + second, is_either)

  prove every left: Listing {
    every right: Listing {
      if lists(left.words, is_first) and lists(right.words, is_second) {
        is_count(left.words.size + right.words.size, is_either)
      }
    }
  } by {
    all = Listing { words: merged(left.words, right.words) }
    merging_keeps_order(left.words, right.words)
    prove lists(all.words, is_either)
  }
}

spec fn merged(left: [List<Char>], right: [List<Char>]) -> [List<Char>] {
  decreases left.size + right.size
  claim result.size == left.size + right.size
  claim every word in result { left.has(word) or right.has(word) }
  claim every word in left + right { result.has(word) }

  if left.size == 0 or right.size == 0 { return left + right }
  if left[0] < right[0] {
    [left[0]] + merged(left[1..], right)
  } else {
    [right[0]] + merged(left, right[1..])
  }
}

proof fn merging_keeps_order(left: [List<Char>], right: [List<Char>]) {
  require is_ascending(left) and is_ascending(right) and every word in left { not right.has(word) }
  decreases left.size + right.size
  claim is_ascending(merged(left, right))

  if left.size == 0 or right.size == 0 { return }
  if left[0] < right[0] {
    merging_keeps_order(left[1..], right)
  } else {
    merging_keeps_order(left, right[1..])
  }
}
