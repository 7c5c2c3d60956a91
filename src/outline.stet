// Tells from the sizes of bundles that comparing them can't meet the limit on work.
import ./automaton { Automaton }
import ./work { Task }

// The states that the same number of letters lead to, and the edges that leave them.
data Level { states: Int = 0, edges: Int = 0 }

// The most that any of some bundles has at each level.
pub type Outline { levels: List<Level> }

pub fn Outline.new() -> Outline { Outline { levels: [] } }

pub fn Outline.of(bundle: Automaton) -> Outline {
  var levels = List<Level>()
  for id, depth in bundle.depths() {
    if depth == levels.size { levels.push(Level {}) }
    levels[depth].states += 1
    levels[depth].edges += bundle.states[id].edges.size
  }

  Outline { levels }
}

pub fn Outline.widen(edit self, other: Outline) {
  for depth, theirs in other.levels {
    if depth == @levels.size { @levels.push(Level {}) }
    edit ours = @levels[depth]
    ours = Level { states: max(ours.states, theirs.states), edges: max(ours.edges, theirs.edges) }
  }
}

// True only if comparing a bundle of each outline takes at most `max_steps`. At worst it pairs all
// the states of each level, and all the edges, and then counts the shared spellings twice.
pub fn Outline.compares_within(self, other: Outline, max_steps: Size) -> Bool {
  shared_levels = min(@levels.size, other.levels.size)
  limbs = shared_levels / 3 + 1  // A letter adds at most 21 bits to a count, and a limb has 64.
  per_state = Task.state.steps + 2 * limbs * Task.store.steps
  per_edge = Task.edge.steps + (1 + 2 * limbs) * Task.scan.steps
  var steps: i128 = 0
  for depth in 0..shared_levels {
    (ours, theirs) = (@levels[depth], other.levels[depth])
    steps += i128(ours.states) * theirs.states * per_state
    steps += i128(ours.edges) * theirs.edges * per_edge
  }

  steps <= max_steps
}
