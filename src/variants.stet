// Builds the automaton for a name's bundle: all of its valid variants.
import ./automaton { Automaton, Move, Walk }
import ./policy { Policy, Substitution, Table }
import ./spelling { Spelling }

// True if the substitution may be made at this position in the name.
fn applies(substitution: Substitution, name: [Char], at: Size) -> Bool {
  if at > name.size or not name[at..].starts_with(substitution.original) { return false }
  replacement = substitution.replacement
  if at == 0 and replacement[0] == '-' { return false }
  end = at + substitution.original.size
  if end == name.size { return replacement[replacement.size - 1] != '-' }

  // An accent that has no joined form, as on "ẹ́", stays with its letter. On another letter it might
  // have one, and the same spelling would then be written in two ways.
  not spelling.is_accent(name[end])
}

// One way to have written the start of a variant. The name is used up as far as `at`, and `pending`
// is the part of the last replacement that has yet to be written.
data Cursor { at: Size, pending: List<Char> }

Cursor is Ordered

fn Cursor.moves(self, table: Table, name: [Char]) -> List<Move<Cursor>> {
  if @pending.size > 0 {
    return [Move { letter: @pending[0], to: Cursor { at: @at, pending: @pending[1..] } }]
  }

  if @at >= name.size { return [] }
  var moves: List<Move<Cursor>> = [
    Move { letter: name[@at], to: Cursor { at: @at + 1, pending: [] } },
  ]
  for substitution in table.starting_with(name[@at]) {
    if applies(substitution, name, @at) {
      to = Cursor { at: @at + substitution.original.size, pending: substitution.replacement[1..] }
      moves.push(Move { letter: substitution.replacement[0], to })
    }
  }

  moves
}

// Every way to have written the same `length` letters. Following them together is what makes a
// spelling count once. The cursors are sorted, so that the same ones make an equal place.
data Prefix { length: Size, cursors: List<Cursor> }

type Variants { policy: read Policy, name: [Char] }

fn sorted_once<T: Ordered + Equal + Copy + Owned>(take items: List<T>) -> List<T> {
  items.sort()
  items.dedup()
  items
}

Variants is Walk {
  Place = Prefix

  fn start(self) -> Prefix {
    Prefix { length: 0, cursors: [Cursor { at: 0, pending: [] }] }
  }

  fn is_end(self, place: Prefix) -> Bool {
    @policy.limits.allows(place.length)
      and place.cursors.any(cursor => cursor.at == @name.size and cursor.pending.is_empty())
  }

  fn moves(self, place: Prefix) -> List<Move<Prefix>> {
    if place.length >= @policy.limits.longest { return [] }
    moves = place.cursors.flat_map(cursor => cursor.moves(@policy.table, @name))
    sorted_once(moves.map(move => move.letter)).map(letter => {
      cursors = sorted_once(moves.filter(move => move.letter == letter).map(move => move.to))
      Move { letter, to: Prefix { length: place.length + 1, cursors } }
    })
  }
}

pub fn bundle(policy: Policy, name: Spelling) -> Automaton {
  automaton.build(Variants { policy, name })
}
