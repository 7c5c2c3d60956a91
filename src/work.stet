// The limit on the work of counting one name's bundle or its new spellings, or of comparing two
// names. Work is measured in steps and never by the clock, so the same names meet the limit on
// every run and machine.
import ./spelling { Spelling }

pub const max_steps = 5_000_000_000

// The steps follow the time that each task was measured to take, so that it takes about two seconds
// to meet the limit by any mix of them. Whatever could be answered in one second has to fit.
pub table Task | steps: Size {
  scan         | 1    // Compare one letter, or add 64 bits of a count.
  substitution | 3    // See whether a substitution applies.
  store        | 11   // Keep a copy of one letter, or 64 bits of a count.
  lookup       | 20   // Follow a letter or a substitution through the index.
  follower     | 60   // Follow a letter in a bundle whose spellings aren't new.
  edge         | 100  // Add an edge to an automaton.
  move         | 300  // Follow one way of writing a letter.
  mark         | 500  // See whether a mark keeps a spelling normal.
  state        | 600  // Add a state to an automaton, or a stop to a search of the index.
}

// The budget ran out. Whoever knows the names turns this into a TooCostly.
pub type Exhausted {}

pub type TooCostly = name(Spelling) | pair(Spelling, Spelling)

pub fn TooCostly.message(self) -> Text {
  match self {
    :name(name) => "{Text.from_chars(name)} is too costly to count"
    :pair(first, second) => {
      "{Text.from_chars(first)} and {Text.from_chars(second)} are too costly to compare"
    }
  }
}

pub type Budget { pub readonly steps_left: Size }

pub fn Budget.new(steps: Size) -> Budget { Budget { steps_left: steps } }

// Pays for doing the task `times` times.
pub fn Budget.spend(edit self, task: Task, times: Int = 1) {
  require times >= 0

  steps = times * task.steps
  if steps > @steps_left { fail Exhausted {} }
  @steps_left -= steps
}
