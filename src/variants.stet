// Builds the automaton for a name's bundle: all of its valid variants.
import big { Nat }
import ./automaton { Automaton, Move, Walk, letters_of }
import ./joining
import ./listing { is_count }
import ./policy { Policy, Substitution, Table }
import ./spelling { Spelling, encoded_prefix }
import ./work { Budget, Exhausted, TooCostly }

part proofs/variants

// True if the substitution may be made at this position in the name.
pub spec fn fits(substitution: Substitution, name: [Char], at: Int) -> Bool {
  Substitution { original, replacement } = substitution
  end = at + original.size
  0 <= at
    and end <= name.size
    and name[at..end] == original
    and (at > 0 or (replacement[0] != '-' and not spelling.is_mark(replacement[0])))
    and (end < name.size or replacement[replacement.size - 1] != '-')
    and (end == name.size or not ('\u{300}' <= name[end] <= '\u{36f}'))
}

// The definition of a variant: `word` is the name from `at` on, with each letter either kept or
// replaced as part of one substitution.
pub spec fn rewrites(table: Table, name: [Char], at: Int, word: [Char]) -> Bool {
  decreases word.size

  if at < 0 or at >= name.size { return at == name.size and word.size == 0 }
  if word.size == 0 { return false }
  (word[0] == name[at] and rewrites(table, name, at + 1, word[1..])) or any each: Substitution {
    table.has(each)
      and fits(each, name, at)
      and each.replacement.is_prefix_of(word)
      and rewrites(table, name, at + each.original.size, word[each.replacement.size..])
  }
}

pub spec fn is_valid_variant(policy: Policy, name: [Char], word: [Char]) -> Bool {
  policy.limits.shortest <= word.size <= policy.limits.longest
    and rewrites(policy.table, name, 0, word)
    and not encoded_prefix.is_prefix_of(word)
    and joining.is_normal(word)
}

fn applies(substitution: Substitution, name: [Char], at: Size) -> Bool {
  claim result == fits(substitution, name, at)

  if at > name.size or not name[at..].starts_with(substitution.original) { return false }
  replacement = substitution.replacement
  if at == 0 and (replacement[0] == '-' or spelling.is_mark(replacement[0])) { return false }
  end = at + substitution.original.size
  if end == name.size { return replacement[replacement.size - 1] != '-' }

  // An accent that has no joined form, as on "ẹ́", stays with its letter. On another letter it might
  // have one, and the same spelling would then be written in two ways.
  not spelling.is_accent(name[end])
}

// One way to have written the start of a variant. The name is used up as far as `at`, and `pending`
// is the part of the last replacement that has yet to be written.
data Cursor { at: Size, pending: List<Char> }

Cursor is Ordered

// True if `word` would finish a variant from this cursor.
spec fn Cursor.finishes(self, table: Table, name: [Char], word: [Char]) -> Bool {
  @pending.is_prefix_of(word) and rewrites(table, name, @at, word[@pending.size..])
}

// True if one of the moves writes the first letter of `word`, and the rest would finish a variant.
spec fn any_move_finishes(moves: [Move<Cursor>], table: Table, name: [Char], word: [Char]) -> Bool {
  word.size > 0 and any move in moves {
    move.letter == word[0] and move.to.finishes(table, name, word[1..])
  }
}

fn Cursor.moves(self, table: Table, name: [Char], edit budget: Budget) -> List<Move<Cursor>> {
  claim if succeeds {
    every word: List<Char> {
      word.size == 0 or @finishes(table, name, word) == any_move_finishes(result, table, name, word)
    }
  }

  if @pending.size > 0 {
    return [Move { letter: @pending[0], to: Cursor { at: @at, pending: @pending[1..] } }]
  }

  if @at >= name.size { return [] }
  var moves: List<Move<Cursor>> = [
    Move { letter: name[@at], to: Cursor { at: @at + 1, pending: [] } },
  ]
  substitutions = table.starting_with(name[@at])
  budget.spend(:substitution, substitutions.size)
  for index, substitution in substitutions {
    invariant every word: List<Char> {
      word.size == 0
        or any_move_finishes(moves, table, name, word)
          == ((word[0] == name[@at] and rewrites(table, name, @at + 1, word[1..]))
            or any each in substitutions[..index] {
              fits(each, name, @at)
                and each.replacement.is_prefix_of(word)
                and rewrites(table, name, @at + each.original.size, word[each.replacement.size..])
            })
    }

    if applies(substitution, name, @at) {
      to = Cursor { at: @at + substitution.original.size, pending: substitution.replacement[1..] }
      moves.push(Move { letter: substitution.replacement[0], to })
    }
  }

  moves
}

// Every way to have written the same `length` letters. Following them together is what makes a
// spelling count once. The cursors are sorted, so that the same ones make an equal place.
// `looks_encoded` is true while the letters are the start of "xn--".
data Prefix { length: Size, cursors: List<Cursor>, looks_encoded: Bool }

// True if the prefix and then `word` would start with "xn--".
spec fn Prefix.becomes_encoded(self, word: [Char]) -> Bool {
  @looks_encoded and @length <= encoded_prefix.size and encoded_prefix[@length..].is_prefix_of(word)
}

fn Prefix.is_encoded(self) -> Bool { @looks_encoded and @length == encoded_prefix.size }

type Variants { policy: read Policy, name: [Char] }

// Returns the cursors that writing `letter` leads to, in order.
fn cursors_after(moves: [Move<Cursor>], letter: Char) -> List<Cursor> {
  claim every cursor in result {
    any move in moves { move.letter == letter and move.to == cursor }
  }

  claim every move in moves { move.letter != letter or result.has(move.to) }

  var cursors = moves.filter_map(move => if move.letter == letter { move.to } else { none })
  cursors.sort()
  cursors.dedup()
  cursors
}

fn Variants.all_moves(self, cursors: [Cursor], edit budget: Budget) -> List<Move<Cursor>> {
  claim if succeeds {
    every word: List<Char> {
      word.size == 0
        or @any_finishes(cursors, word) == any_move_finishes(result, @policy.table, @name, word)
    }
  }

  var moves = List<Move<Cursor>>()
  for cursor in cursors {
    next = cursor.moves(@policy.table, @name, edit budget)
    budget.spend(:move, next.size)
    budget.spend(:store, next.sum(move => move.to.pending.size))

    // Most places have one cursor.
    if moves.is_empty() { moves = next } else { moves.append(next) }
  }

  moves
}

spec fn Variants.any_finishes(self, cursors: [Cursor], word: [Char]) -> Bool {
  any cursor in cursors { cursor.finishes(@policy.table, @name, word) }
}

Variants is Walk {
  Place = Prefix

  spec fn spells(self, word: [Char]) -> Bool {
    @policy.limits.shortest <= word.size <= @policy.limits.longest
      and rewrites(@policy.table, @name, 0, word)
      and not encoded_prefix.is_prefix_of(word)
  }

  spec fn finishes(self, place: Prefix, word: [Char]) -> Bool {
    @policy.limits.shortest <= place.length + word.size <= @policy.limits.longest
      and @any_finishes(place.cursors, word)
      and not place.becomes_encoded(word)
  }

  fn start(self) -> Prefix {
    Prefix { length: 0, cursors: [Cursor { at: 0, pending: [] }], looks_encoded: true }
  }

  fn is_end(self, place: Prefix) -> Bool {
    @policy.limits.allows(place.length)
      and not place.is_encoded()
      and place.cursors.any(cursor => cursor.at == @name.size and cursor.pending.is_empty())
  }

  fn moves(self, place: Prefix, edit budget: Budget) -> List<Move<Prefix>> {
    if place.length >= @policy.limits.longest or place.is_encoded() { return [] }
    moves = @all_moves(place.cursors, edit budget)
    letters = letters_of(moves)
    budget.spend(:scan, letters.size * moves.size)
    letters.map(letter => {
      looks_encoded = place.looks_encoded and encoded_prefix.get(place.length) == letter
      to = Prefix { length: place.length + 1, cursors: cursors_after(moves, letter), looks_encoded }
      Move { letter, to }
    })
  }
}

// True if the automaton has each valid variant of the name, and nothing else.
pub spec fn is_bundle(policy: Policy, name: [Char], bundle: Automaton) -> Bool {
  every word: List<Char> { bundle.accepts(word) == is_valid_variant(policy, name, word) }
}

fn build_bundle(policy: Policy, name: Spelling, edit budget: Budget) -> Automaton {
  claim if succeeds { is_bundle(policy, name, result) }

  joining.keep_normal(automaton.build(Variants { policy, name }, edit budget), edit budget)
}

pub fn bundle(policy: Policy, name: Spelling) -> Automaton {
  claim if succeeds { is_bundle(policy, name, result) }

  var budget = Budget(policy.max_steps)
  build_bundle(policy, name, edit budget) catch Exhausted(_) { fail TooCostly.name(name) }
}

// True if the name has exactly `size` distinct valid variants.
pub spec fn is_bundle_size(policy: Policy, name: [Char], size: Nat) -> Bool {
  is_count(size.value(), word => is_valid_variant(policy, name, word))
}

pub fn bundle_size(policy: Policy, name: Spelling) -> Nat {
  claim if succeeds { is_bundle_size(policy, name, result) }

  var budget = Budget(policy.max_steps)
  variants = build_bundle(policy, name, edit budget) catch Exhausted(_) {
    fail TooCostly.name(name)
  }

  proof automaton.lists_each_once(variants)
  variants.count(edit budget) catch Exhausted(_) { fail TooCostly.name(name) }
}

// An owner can't be left without the very name that was registered.
pub proof fn name_is_in_its_bundle(policy: Policy, name: Spelling) {
  require policy.limits.allows(name.size) and joining.is_normal(name)
  require not encoded_prefix.is_prefix_of(name)
  claim is_valid_variant(policy, name, name)
}

// Nobody is blocked by a spelling that the DNS would refuse for its hyphens.
pub proof fn no_hyphen_at_edge(policy: Policy, name: Spelling, word: [Char]) {
  require name[0] != '-' and name[name.size - 1] != '-' and is_valid_variant(policy, name, word)
  claim word[0] != '-' and word[word.size - 1] != '-'

  ends_without_hyphen(policy.table, name, 0, word)
}

// Nor by one that starts with a mark, which no name may.
pub proof fn no_mark_at_start(policy: Policy, name: Spelling, word: [Char]) {
  require not spelling.is_mark(name[0]) and is_valid_variant(policy, name, word)
  claim not spelling.is_mark(word[0])
}

// Nor by any other that fails the check which names are put to, whatever rules that comes to have.
pub proof fn variant_could_be_a_name(policy: Policy, name: Spelling, word: Spelling) {
  require spelling.problem_as_name(name) is none and is_valid_variant(policy, name, word)
  claim spelling.problem_as_name(word) is none

  no_hyphen_at_edge(policy, name, word)
}

// An owner can't lose a spelling because the table grew.
pub proof fn adding_loses_nothing(current: Policy, proposed: Policy, name: Spelling, word: [Char]) {
  require proposed.limits == current.limits
  require every each: Substitution { not current.table.has(each) or proposed.table.has(each) }
  require is_valid_variant(current, name, word)
  claim is_valid_variant(proposed, name, word)

  still_rewrites(current.table, proposed.table, name, 0, word)
}
