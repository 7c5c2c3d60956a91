// A finite set of spellings, held as a deterministic automaton with no cycles. Each spelling has
// just one path through it, so counting paths counts distinct spellings.
import big { Nat }
import ./listing { is_ascending, lists }
import ./work { Budget, Exhausted }

part proofs/automaton

// A step that writes one letter.
pub data Move<P> { letter: Char, to: P }

// True if the moves are in order of their letters, with at most one for each.
pub spec fn is_deterministic<P>(moves: [Move<P>]) -> Bool {
  every j in 0..moves.size {
    every i in 0..j { moves[i].letter < moves[j].letter }
  }
}

// Returns the letters that the moves write, in order.
pub fn letters_of<P>(moves: [Move<P>]) -> List<Char> {
  claim every j in 0..result.size {
    every i in 0..j { result[i] < result[j] }
  }

  claim every move in moves { result.has(move.letter) }

  var letters = moves.map(move => move.letter)
  letters.sort()
  letters.dedup()
  letters
}

// Describes a set of spellings a letter at a time, so that an automaton can be built for it. A
// place stands for all that's known after some letters. Spellings that reach equal places share a
// state, so a place has to fix how many letters came before it.
pub trait Walk {
  type Place: Key + Copy + Owned

  // True if `word` is in the set.
  spec spells(self, word: [Char]) -> Bool

  // True if `word` would finish a spelling from `place`.
  spec finishes(self, place: Self.Place, word: [Char]) -> Bool

  start(self) -> Self.Place
    claim every word: List<Char> { @finishes(result, word) == @spells(word) }

  is_end(self, place: Self.Place) -> Bool
    claim result == @finishes(place, [])

  moves(self, place: Self.Place, edit budget: Budget) -> List<Move<Self.Place>> fails Exhausted
    claim if succeeds { is_deterministic(result) }
    claim if succeeds {
      every word: List<Char> {
        word.size == 0
          or @finishes(place, word)
            == any move in result { move.letter == word[0] and @finishes(move.to, word[1..]) }
      }
    }
}

pub data State { is_end: Bool, edges: List<Move<Size>> }

// Spellings begin at state 0, and every edge leads to a later state.
pub type Automaton { pub readonly states: List<State> }
  where states.size > 0 and every id, state in states {
    every edge in state.edges { id < edge.to < states.size }
  }
  claim every state in @states { is_deterministic(state.edges) }

// True if `word` leads from state `id` to an end.
pub spec fn Automaton.accepts_from(self, id: Int, word: [Char]) -> Bool {
  decreases word.size

  state = @states.get(id) else return false
  if word.size == 0 { return state.is_end }
  any edge in state.edges { edge.letter == word[0] and @accepts_from(edge.to, word[1..]) }
}

pub spec fn Automaton.accepts(self, word: [Char]) -> Bool { @accepts_from(0, word) }

// Lists the ways to finish from state `id`, by stopping there or by one of its first `branches`
// edges.
spec fn Automaton.endings_by(self, id: Int, branches: Int) -> [List<Char>] {
  decreases (@states.size - id, branches)

  state = @states.get(id) else return []
  edge = state.edges.get(branches - 1) else return if state.is_end { [[]] } else { [] }
  @endings_by(id, branches - 1)
    + @endings_by(edge.to, @states[edge.to].edges.size).map(ending => [edge.letter] + ending)
}

spec fn Automaton.endings(self, id: Int) -> [List<Char>] {
  state = @states.get(id) else return []
  @endings_by(id, state.edges.size)
}

// The list that the program never makes. `lists_each_once` says what's in it.
pub spec fn Automaton.spellings(self) -> [List<Char>] { @endings(0) }

pub proof fn lists_each_once(automaton: Automaton) {
  claim every word: List<Char> { automaton.spellings().has(word) == automaton.accepts(word) }
  claim automaton.spellings().all_distinct(word => word)
  claim lists(automaton.spellings(), word => automaton.accepts(word))

  prove every word: List<Char> { automaton.spellings().has(word) == automaton.accepts(word) } by {
    endings_are_accepted(automaton, 0, automaton.states[0].edges.size, word)
  }

  endings_ascend(automaton, 0, automaton.states[0].edges.size)
  endings_are_short(automaton, 0, automaton.states[0].edges.size)
}

// Gives each distinct place a number, in the order that they're met.
type Numbering<P: Key + Copy + Owned> { places: List<P>, numbers: Map<P, Size> }
  claim every place, number in @numbers {
    number < @places.size and identical(@places[number], place)
  }

fn Numbering.number_of(edit self, place: P) -> Size {
  claim result < @places.size and identical(@places[result], place)
  claim (old @places).is_prefix_of(@places)
  claim @places.size <= old @places.size + 1

  if @numbers.get(place) is some(number) { return number }
  number = @places.size
  @numbers[place] = number
  @places.push(place)
  number
}

// Returns the state for a place, and numbers the places that it leads to.
fn visit<W: Walk>(
  walk: W,
  place: W.Place,
  edit numbering: Numbering<W.Place>,
  edit budget: Budget,
) -> State {
  claim (old numbering.places).is_prefix_of(numbering.places)
  claim if succeeds {
    is_deterministic(result.edges) and stands_for(walk, result, place, numbering.places)
  }

  moves = walk.moves(place, edit budget)
  budget.spend(:state)
  budget.spend(:edge, moves.size)
  var edges = List<Move<Size>>()
  for at, move in moves {
    invariant (old numbering.places).is_prefix_of(numbering.places) and edges.size == at
    invariant every i, edge in edges {
      edge.letter == moves[i].letter
        and edge.to < numbering.places.size
        and identical(numbering.places[edge.to], moves[i].to)
    }

    edges.push(Move { letter: move.letter, to: numbering.number_of(move.to) })
  }

  State { is_end: walk.is_end(place), edges }
}

// Builds breadth first, which puts the states in order of how many letters lead to them.
pub fn build<W: Walk>(walk: W, edit budget: Budget) -> Automaton {
  claim if succeeds {
    every word: List<Char> { result.accepts(word) == walk.spells(word) }
  }

  var numbering = Numbering<W.Place> { places: [], numbers: Map() }, states = List<State>()
  start = walk.start()
  _ = numbering.number_of(start)
  while states.size < numbering.places.size {
    // Each finished state behaves as the place with the same number does.
    invariant every id, state in states {
      stands_for(walk, state, numbering.places[id], numbering.places)
    }

    state = visit(walk, numbering.places[states.size], edit numbering, edit budget)
    states.push(state)
  }

  built = Automaton { states }
  prove every word: List<Char> { built.accepts(word) == walk.finishes(start, word) } by {
    accepts_as_walked(walk, built, numbering.places, 0, word)
  }

  built
}

// Returns the state that `letter` leads to.
pub fn State.after(self, letter: Char) -> Size? {
  claim (result is none) == every edge in @edges { edge.letter != letter }
  claim if result is some(to) {
    any edge in @edges { edge.letter == letter and edge.to == to }
  }

  @edges.first_where(edge => edge.letter == letter)?.to
}

// Returns a number that's the same for equal automata, and seldom for others.
pub fn Automaton.fingerprint(self) -> u64 {
  var hash: u64 = 0
  for state in @states {
    for edge in state.edges { hash = (hash ^ u64(Int(edge.letter))) *% 0x100000001b3 }
  }

  hash
}

// Returns, for each state, the number of ways to finish a spelling from it.
fn Automaton.counts(self, edit budget: Budget) -> List<Nat> {
  claim if succeeds { result.size == @states.size }
  claim if succeeds {
    every id, count in result { count.value() == @endings(id).size }
  }

  var counts = List.filled(@states.size, Nat.zero())
  for id in reverse 0..@states.size {
    invariant every done in id..@states.size { counts[done].value() == @endings(done).size }

    var count = Nat.from_u64(if @states[id].is_end { 1 } else { 0 })
    for branch, edge in @states[id].edges {
      invariant count.value() == @endings_by(id, branch).size

      count = count.add(counts[edge.to])
      budget.spend(:scan, count.limbs.size)
    }

    budget.spend(:store, count.limbs.size)
    counts[id] = count
  }

  counts
}

// Returns the number of spellings.
pub fn Automaton.count(self, edit budget: Budget) -> Nat {
  claim if succeeds { result.value() == @spellings().size }

  @counts(edit budget)[0]
}

// Returns the spelling that has `rank` others before it, by skipping whole branches.
fn Automaton.spelling_at(self, counts: [Nat], rank: Nat) -> List<Char> {
  proved require counts.size == @states.size
  proved require every id, count in counts { count.value() == @endings(id).size }
  proved require rank.value() < @spellings().size
  claim result == @spellings()[rank.value()]

  var letters = List<Char>(), id: Size = 0, to_skip = copy rank
  loop {
    invariant @spellings()[rank.value()] == letters + @endings(id)[to_skip.value()]

    spec within = to_skip.value()
    proof endings_start_with(self, id, 0, @states[id].edges.size)
    state = @states[id]
    if state.is_end {
      to_skip = to_skip.checked_sub(Nat.from_u64(1)) else return letters
    }

    var branch = 0
    while to_skip.checked_sub(counts[state.edges[branch].to]) is some(rest) {
      invariant within == @endings_by(id, branch).size + to_skip.value()

      to_skip = rest
      branch += 1
    }

    proof endings_start_with(self, id, branch + 1, state.edges.size)
    letters.push(state.edges[branch].letter)
    id = state.edges[branch].to
  }
}

// Returns the first `wanted` spellings in order of their code points, or all if there are fewer.
pub fn Automaton.first(self, wanted: Int, edit budget: Budget) -> List<List<Char>> {
  require wanted >= 0
  claim if succeeds { result == @spellings()[..min(wanted, @spellings().size)] }

  counts = @counts(edit budget)
  var spellings = List<List<Char>>()
  for index in 0..wanted {
    rank = Nat.from_u64(u64(index))
    if rank.compare(counts[0]) >= 0 { break }
    spellings.push(@spelling_at(counts, rank))
  }

  spellings
}

// Follows two automata at once. A place is a state of each.
type Both { left: read Automaton, right: read Automaton }

Both is Walk {
  Place = (Size, Size)

  spec fn spells(self, word: [Char]) -> Bool { @left.accepts(word) and @right.accepts(word) }

  spec fn finishes(self, place: (Size, Size), word: [Char]) -> Bool {
    @left.accepts_from(place.0, word) and @right.accepts_from(place.1, word)
  }

  fn start(self) -> (Size, Size) { (0, 0) }

  fn is_end(self, place: (Size, Size)) -> Bool {
    @left.states[place.0].is_end and @right.states[place.1].is_end
  }

  fn moves(self, place: (Size, Size), edit budget: Budget) -> List<Move<(Size, Size)>> {
    var moves = List<Move<(Size, Size)>>()
    edges = @left.states[place.0].edges
    budget.spend(:scan, edges.size * @right.states[place.1].edges.size)
    for at, edge in edges {
      // The moves stay in order because the left state's edges are.
      invariant every move in moves {
        every later in edges[at..] { move.letter < later.letter }
      }

      if @right.states[place.1].after(edge.letter) is some(to) {
        moves.push(Move { letter: edge.letter, to: (edge.to, to) })
      }
    }

    moves
  }
}

// Returns the spellings that are in both.
pub fn intersect(left: Automaton, right: Automaton, edit budget: Budget) -> Automaton {
  claim if succeeds {
    every word: List<Char> {
      result.accepts(word) == (left.accepts(word) and right.accepts(word))
    }
  }

  build(Both { left, right }, edit budget)
}

// Follows one automaton, and all the `removed` ones beside it. A place is a state of the first, and
// a follower for each of the others that has a path for the same letters.
type Without { kept: read Automaton, removed: [Automaton] }

// These are small, since they take most of the memory of a costly subtraction.
data Follower { which: u32, id: u32 }

spec fn Without.any_accepts(self, followers: [Follower], word: [Char]) -> Bool {
  any each in followers {
    @removed.get(each.which) is some(automaton) and automaton.accepts_from(each.id, word)
  }
}

fn Without.after(self, followers: [Follower], letter: Char, edit budget: Budget) -> List<Follower> {
  claim if succeeds {
    every word: List<Char> {
      if word.size > 0 and word[0] == letter {
        @any_accepts(followers, word) == @any_accepts(result, word[1..])
      }
    }
  }

  var next = List<Follower>()
  for each in followers {
    state = @removed[each.which].states[each.id]
    budget.spend(:scan, state.edges.size)
    if state.after(letter) is some(id) { next.push(Follower { which: each.which, id: u32(id) }) }
  }

  budget.spend(:follower, followers.size)
  next
}

Without is Walk {
  Place = (Size, List<Follower>)

  spec fn spells(self, word: [Char]) -> Bool {
    @kept.accepts(word) and every automaton in @removed { not automaton.accepts(word) }
  }

  spec fn finishes(self, place: (Size, List<Follower>), word: [Char]) -> Bool {
    @kept.accepts_from(place.0, word) and not @any_accepts(place.1, word)
  }

  fn start(self) -> (Size, List<Follower>) {
    (0, List.filled_by(@removed.size, which => Follower { which: u32(which), id: 0 }))
  }

  fn is_end(self, place: (Size, List<Follower>)) -> Bool {
    @kept.states[place.0].is_end
      and not place.1.any(each => @removed[each.which].states[each.id].is_end)
  }

  fn moves(
    self,
    place: (Size, List<Follower>),
    edit budget: Budget,
  ) -> List<Move<(Size, List<Follower>)>> {
    var moves = List<Move<(Size, List<Follower>)>>()
    for edge in @kept.states[place.0].edges {
      followers = @after(place.1, edge.letter, edit budget)
      moves.push(Move { letter: edge.letter, to: (edge.to, followers) })
    }

    moves
  }
}

fn Automaton.has_no_end(self) -> Bool {
  claim if result {
    every word: List<Char> { not @accepts(word) }
  }

  if @states.any(state => state.is_end) { return false }
  prove every word: List<Char> { not @accepts(word) } by { accepts_nothing(self, 0, word) }
  true
}

pub fn Automaton.edge_count(self) -> Int { @states.sum(state => state.edges.size) }

// Returns the spellings that are in `kept` and in none of the `removed`.
pub fn subtract(kept: Automaton, removed: [Automaton], edit budget: Budget) -> Automaton {
  claim if succeeds {
    every word: List<Char> {
      result.accepts(word)
        == (kept.accepts(word) and every each in removed { not each.accepts(word) })
    }
  }

  // The largest often has them all, as the bundle of "cafe" has that of "café" if each accent has a
  // line of its own in the table. Following the rest too could take exponentially longer.
  if removed.size > 1 and removed.find_max_by(each => each.edge_count()) is some(at) {
    rest = build(Without { kept, removed: removed[at..at + 1] }, edit budget)
    if rest.has_no_end() { return rest }
  }

  build(Without { kept, removed }, edit budget)
}

// Follows two automata for as long as either has a path. A place is a state of each that does.
type Either { left: read Automaton, right: read Automaton }

fn Automaton.edges_of(self, id: Size?) -> [Move<Size>] {
  if id is some(at) { @states[at].edges } else { [] }
}

fn Automaton.after(self, id: Size?, letter: Char) -> Size? { @states[try id].after(letter) }

Either is Walk {
  Place = (Size?, Size?)

  spec fn spells(self, word: [Char]) -> Bool { @left.accepts(word) or @right.accepts(word) }

  spec fn finishes(self, place: (Size?, Size?), word: [Char]) -> Bool {
    (place.0 is some(left) and @left.accepts_from(left, word))
      or (place.1 is some(right) and @right.accepts_from(right, word))
  }

  fn start(self) -> (Size?, Size?) { (0, 0) }

  fn is_end(self, place: (Size?, Size?)) -> Bool {
    (place.0 is some(left) and @left.states[left].is_end)
      or (place.1 is some(right) and @right.states[right].is_end)
  }

  fn moves(self, place: (Size?, Size?), edit budget: Budget) -> List<Move<(Size?, Size?)>> {
    edges = @left.edges_of(place.0) + @right.edges_of(place.1)
    letters = letters_of(edges)
    budget.spend(:scan, letters.size * edges.size)
    letters.map(letter => {
      Move { letter, to: (@left.after(place.0, letter), @right.after(place.1, letter)) }
    })
  }
}

// Returns the number of letters that lead to each state.
pub fn Automaton.depths(self) -> List<Int> {
  var depths = List.filled(@states.size, 0)
  for id, state in @states {
    for edge in state.edges { depths[edge.to] = depths[id] + 1 }
  }

  depths
}

spec fn Automaton.end_alike(self, first: Int, second: Int) -> Bool {
  every word: List<Char> { @accepts_from(first, word) == @accepts_from(second, word) }
}

// Returns, for each state, the one that stands in for all that have its depth and its endings.
fn Automaton.stand_ins(self, edit budget: Budget) -> List<Size> {
  claim if succeeds { result.size == @states.size }
  claim if succeeds {
    every id, stand_in in result { @end_alike(id, stand_in) }
  }

  budget.spend(:state, @states.size)
  depths = @depths()
  var stand_ins: List<Size> = List.filled_by(@states.size, id => id)
  var seen = Map<(Int, State), Size>()
  for id, state in reverse @states {
    invariant every each, stand_in in stand_ins { @end_alike(each, stand_in) }
    invariant every key, each in seen { @acts_as(each, key.1) }

    edges = state.edges.map(edge => Move { letter: edge.letter, to: stand_ins[edge.to] })
    redirected = State { is_end: state.is_end, edges }
    prove @acts_as(id, redirected)
    stand_ins[id] = seen.get_or_insert((depths[id], redirected), id)
  }

  stand_ins
}

// Follows an automaton through just its stand-ins.
type Merged { all: read Automaton, stand_ins: List<Size> }
  claim every id, stand_in in @stand_ins { @all.end_alike(id, stand_in) }

Merged is Walk {
  Place = Size

  spec fn spells(self, word: [Char]) -> Bool { @all.accepts(word) }
  spec fn finishes(self, place: Size, word: [Char]) -> Bool { @all.accepts_from(place, word) }

  fn start(self) -> Size { 0 }
  fn is_end(self, place: Size) -> Bool { @all.states[place].is_end }

  fn moves(self, place: Size, edit _budget: Budget) -> List<Move<Size>> {
    @all.states[place].edges.map(edge => Move { letter: edge.letter, to: @stand_ins[edge.to] })
  }
}

// Returns the spellings that are in either. It merges the states that end alike, or a union of many
// bundles would have a state for each subset of them that some letters leave in play.
pub fn unite(left: Automaton, right: Automaton, edit budget: Budget) -> Automaton {
  claim if succeeds {
    every word: List<Char> {
      result.accepts(word) == (left.accepts(word) or right.accepts(word))
    }
  }

  all = build(Either { left, right }, edit budget)
  stand_ins = all.stand_ins(edit budget)
  build(Merged { all, stand_ins }, edit budget)
}
