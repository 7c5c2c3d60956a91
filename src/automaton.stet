// A finite set of spellings, held as a deterministic automaton with no cycles. Each spelling has
// just one path through it, so counting paths counts distinct spellings.
import big { Nat }

// A step that writes one letter.
pub data Move<P> { letter: Char, to: P }

// Describes a set of spellings a letter at a time, so that an automaton can be built for it. A
// place stands for all that's known after some letters. Spellings that reach equal places share a
// state, so a place has to fix how many letters came before it.
pub trait Walk {
  type Place: Key + Copy + Owned
  start(self) -> Self.Place
  is_end(self, place: Self.Place) -> Bool

  // There's at most one move for a letter, and they're in order of their letters.
  moves(self, place: Self.Place) -> List<Move<Self.Place>>
}

pub data State { is_end: Bool, edges: List<Move<Size>> }

// Spellings begin at state 0, and every edge leads to a later state.
pub type Automaton { pub readonly states: List<State> }
  where states.size > 0 and every id, state in states {
    every edge in state.edges { id < edge.to < states.size }
  }

// Gives each distinct place a number, in the order that they're met.
type Numbering<P: Key + Copy + Owned> { places: List<P>, numbers: Map<P, Size> }

fn Numbering.number_of(edit self, place: P) -> Size {
  if @numbers.get(place) is some(number) { return number }
  number = @places.size
  @numbers[place] = number
  @places.push(place)
  number
}

// Builds breadth first, which puts the states in order of how many letters lead to them.
pub fn build<W: Walk>(walk: W) -> Automaton {
  var numbering = Numbering<W.Place> { places: [], numbers: Map() }, states = List<State>()
  _ = numbering.number_of(walk.start())
  while states.size < numbering.places.size {
    place = numbering.places[states.size]
    is_end = walk.is_end(place)
    moves = walk.moves(place)
    var edges = List<Move<Size>>()
    for move in moves {
      edges.push(Move { letter: move.letter, to: numbering.number_of(move.to) })
    }

    states.push(State { is_end, edges })
  }

  Automaton { states }
}

// Returns the state that `letter` leads to.
pub fn State.after(self, letter: Char) -> Size? {
  @edges.first_where(edge => edge.letter == letter)?.to
}

// Returns, for each state, the number of ways to finish a spelling from it.
fn Automaton.counts(self) -> List<Nat> {
  var counts = List.filled(@states.size, Nat.zero())
  for id in reverse 0..@states.size {
    var count = Nat.from_u64(if @states[id].is_end { 1 } else { 0 })
    for edge in @states[id].edges { count = count.add(counts[edge.to]) }
    counts[id] = count
  }

  counts
}

// Returns the number of spellings.
pub fn Automaton.count(self) -> Nat { @counts()[0] }

// Returns the spelling that has `rank` others before it, by skipping whole branches.
fn Automaton.spelling_at(self, counts: [Nat], rank: Nat) -> List<Char> {
  var letters = List<Char>(), id: Size = 0, to_skip = copy rank
  loop {
    state = @states[id]
    if state.is_end {
      to_skip = to_skip.checked_sub(Nat.from_u64(1)) else return letters
    }

    var branch = 0
    while to_skip.checked_sub(counts[state.edges[branch].to]) is some(rest) {
      to_skip = rest
      branch += 1
    }

    letters.push(state.edges[branch].letter)
    id = state.edges[branch].to
  }
}

// Returns the first `wanted` spellings in order of their code points, or all if there are fewer.
pub fn Automaton.first(self, wanted: Int) -> List<List<Char>> {
  counts = @counts()
  var spellings = List<List<Char>>()
  for index in 0..wanted {
    rank = Nat.from_u64(u64(index))
    if rank.compare(counts[0]) >= 0 { break }
    spellings.push(@spelling_at(counts, rank))
  }

  spellings
}

// Follows two automata at once. A place is a state of each.
type Both { left: read Automaton, right: read Automaton }

Both is Walk {
  Place = (Size, Size)

  fn start(self) -> (Size, Size) { (0, 0) }

  fn is_end(self, place: (Size, Size)) -> Bool {
    @left.states[place.0].is_end and @right.states[place.1].is_end
  }

  fn moves(self, place: (Size, Size)) -> List<Move<(Size, Size)>> {
    var moves = List<Move<(Size, Size)>>()
    for edge in @left.states[place.0].edges {
      if @right.states[place.1].after(edge.letter) is some(to) {
        moves.push(Move { letter: edge.letter, to: (edge.to, to) })
      }
    }

    moves
  }
}

// Returns the spellings that are in both.
pub fn intersect(left: Automaton, right: Automaton) -> Automaton { build(Both { left, right }) }
