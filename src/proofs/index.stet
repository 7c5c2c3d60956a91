// Why the search misses no name. From each stop that leads to a name, it either finds that name or
// goes on to a deeper stop that leads to it too.
part of index

// True if the name of entry `i` has a variant in the bundle.
spec fn Index.shares(self, bundle: Automaton, i: Int) -> Bool {
  0 <= i < @entries.size and any word: List<Char> {
    bundle.accepts(word) and rewrites(@table, @entries[i].name, 0, word)
  }
}

// True if entry `i` is in the stop's node, and some word finishes both a spelling of the bundle and
// a variant of that entry's name.
spec fn Index.leads_to(self, bundle: Automaton, stop: Stop, i: Int) -> Bool {
  stop.node.start <= i < stop.node.end and i < @entries.size and any word: List<Char> {
    bundle.accepts_from(stop.id, word) and rewrites(@table, @entries[i].name, stop.node.depth, word)
  }
}

// True if one of the stops is deeper than `depth`, and leads to entry `i`.
spec fn Index.leads_on(self, bundle: Automaton, stops: [Stop], depth: Int, i: Int) -> Bool {
  any next in stops { next.node.depth > depth and @leads_to(bundle, next, i) }
}

spec fn Index.only_adds(self, before: [Stop], after: [Stop]) -> Bool {
  (every stop in before { after.has(stop) })
    and every stop in after { before.has(stop) or stop.node.is_sorted(@entries) }
}

// True if `stop` leads to entry `i` by a word that begins with `written`, in place of `letters`.
spec fn Index.leads_by(
  self,
  bundle: Automaton,
  stop: Stop,
  written: [Char],
  letters: [Char],
  i: Int,
) -> Bool {
  0 <= i < @entries.size
    and stop.node.depth <= @entries[i].name.size
    and letters.is_prefix_of(@entries[i].name[stop.node.depth..])
    and any word: List<Char> {
      written.is_prefix_of(word)
        and bundle.accepts_from(stop.id, word)
        and rewrites(@table, @entries[i].name, stop.node.depth + letters.size, word[written.size..])
    }
}

// True if `stops` lead on to each entry that `stop` leads to by writing `letters` as `written`.
spec fn Index.covers(
  self,
  bundle: Automaton,
  stop: Stop,
  written: [Char],
  letters: [Char],
  stops: [Stop],
) -> Bool {
  every i in stop.node.start..stop.node.end {
    if @leads_by(bundle, stop, written, letters, i) { @leads_on(bundle, stops, stop.node.depth, i) }
  }
}

// True if `stops` cover each way of writing `letter` next.
spec fn Index.covers_letter(
  self,
  bundle: Automaton,
  stop: Stop,
  letter: Char,
  stops: [Stop],
) -> Bool {
  @covers(bundle, stop, [letter], [letter], stops) and every undo: Substitution {
    if @undo.has(undo) and undo.original[0] == letter {
      @covers(bundle, stop, undo.original, undo.replacement, stops)
    }
  }
}

// True if each entry that `stop` leads to has been found, or a deeper stop leads to it.
spec fn Index.is_followed(
  self,
  bundle: Automaton,
  stop: Stop,
  found: Set<Size>,
  seen: Set<Stop>,
  waiting: [Stop],
) -> Bool {
  every i in 0..@entries.size {
    if @leads_to(bundle, stop, i) {
      found.has(@entries[i].position) or any next: Stop {
        (seen.has(next) or waiting.has(next))
          and next.node.depth > stop.node.depth
          and @leads_to(bundle, next, i)
      }
    }
  }
}

proof fn is_found(
  index: Index,
  bundle: Automaton,
  stop: Stop,
  found: Set<Size>,
  seen: Set<Stop>,
  i: Int,
) {
  require every each in seen { index.is_followed(bundle, each, found, seen, []) }
  require seen.has(stop) and index.leads_to(bundle, stop, i)
  decreases index.entries[i].name.size - stop.node.depth
  claim found.has(index.entries[i].position)

  prove every next in seen {
    if next.node.depth > stop.node.depth and index.leads_to(bundle, next, i) {
      found.has(index.entries[i].position)
    }
  } by {
    is_found(index, bundle, next, found, seen, i)
  }
}
