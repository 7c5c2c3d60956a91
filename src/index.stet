// Finds the registered names that may share a spelling with a bundle, so that a register needn't be
// compared pair by pair. It may find too many, since it doesn't ask where a substitution applies.
import ./automaton { Automaton }
import ./policy { Substitution, Table }
import ./register { Registration }
import ./variants { rewrites }

data Entry { name: [Char], position: Size }

// The sorted entries act as a trie. `undo` is the table with each substitution turned around.
pub type Index {
  entries: List<Entry>,
  undo: Table,
  pub readonly table: ProofOnly<Table>,
  pub readonly registrations: ProofOnly<List<Registration>>,
}
  claim every j in 0..@entries.size {
    every i in 0..j { @entries[i].name <= @entries[j].name }
  }
  claim every position, registration in @registrations {
    any entry in @entries {
      entry.position == position and entry.name == registration.name
    }
  }
  claim every each: Substitution {
    not @table.has(each)
      or @undo.has(Substitution { original: each.replacement, replacement: each.original })
  }

pub fn Index.new(table: Table, registrations: [Registration]) -> Index {
  from registrations
  claim identical(result.table, table) and result.registrations == registrations

  var entries = List<Entry>()
  for position, registration in registrations {
    invariant entries.size == position
    invariant every i, entry in entries {
      entry.position == i and entry.name == registrations[i].name
    }

    entries.push(Entry { name: registration.name, position })
  }

  entries.sort_by(entry => entry.name)
  turned =
    table.all().map(each => Substitution { original: each.replacement, replacement: each.original })
  Index {
    entries,
    undo: Table.of(turned),
    table: proof_only(table),
    registrations: proof_only(registrations),
  }
}

// A node of the trie: the entries from `start` up to `end`, which have the same first `depth`
// letters.
data Node { start: Size, end: Size, depth: Size }

// True if what's left of the node's names is in order, as the binary searches need.
spec fn Node.is_sorted(self, entries: [Entry]) -> Bool {
  @start <= @end <= entries.size
    and (every i in @start..@end { @depth <= entries[i].name.size })
    and every j in @start..@end {
      every i in @start..j { entries[i].name[@depth..] <= entries[j].name[@depth..] }
    }
}

fn Index.child(self, node: Node, letter: Char) -> Node? {
  proved require node.is_sorted(@entries)
  claim if result is some(child) { child.is_sorted(@entries) and child.depth == node.depth + 1 }
  claim every i in node.start..node.end {
    if @entries[i].name.get(node.depth) == letter {
      result is some(child) and child.start <= i < child.end
    }
  }

  Node { start, end, depth } = node
  below = @entries[start..end]
  low = below.partition_point(entry => entry.name.size == depth or entry.name[depth] < letter)
  count = below[low..].partition_point(entry => entry.name[depth] == letter)
  if count == 0 { return none }
  Node { start: start + low, end: start + low + count, depth: depth + 1 }
}

fn Index.descend(self, top: Node, letters: [Char]) -> Node? {
  proved require top.is_sorted(@entries)
  claim if result is some(node) {
    node.is_sorted(@entries) and node.depth == top.depth + letters.size
  }

  claim every i in top.start..top.end {
    if letters.is_prefix_of(@entries[i].name[top.depth..]) {
      result is some(node) and node.start <= i < node.end
    }
  }

  var node = top
  for at, letter in letters {
    invariant node.is_sorted(@entries) and node.depth == top.depth + at
    invariant every i in top.start..top.end {
      if letters.is_prefix_of(@entries[i].name[top.depth..]) { node.start <= i < node.end }
    }

    node = try @child(node, letter)
  }

  node
}

fn follow(bundle: Automaton, first: Size, letters: [Char]) -> Size? {
  claim every word: List<Char> {
    if letters.is_prefix_of(word) and bundle.accepts_from(first, word) {
      result is some(id) and bundle.accepts_from(id, word[letters.size..])
    }
  }

  var id = first
  for at, letter in letters {
    invariant every word: List<Char> {
      if letters.is_prefix_of(word) and bundle.accepts_from(first, word) {
        bundle.accepts_from(id, word[at..])
      }
    }

    id = try bundle.states[id].after(letter)
  }

  id
}

// Returns the names' positions in the register, in order. The search visits each pair of a state
// and a node for which some spelling leads to the state, and is a variant of the node's letters.
pub fn Index.candidates(self, bundle: Automaton) -> List<Size> {
  var found = Set<Size>(), seen = Set<(Size, Node)>()
  var waiting: List<(Size, Node)> = [(0, Node { start: 0, end: @entries.size, depth: 0 })]
  while waiting.pop() is some((id, node)) {
    invariant every (_, each) in waiting { each.is_sorted(@entries) }

    if not seen.add((id, node)) { continue }
    state = bundle.states[id]
    if state.is_end {
      for entry in @entries[node.start..node.end] {
        if entry.name.size > node.depth { break }  // The names that end here come first.
        found.add(entry.position)
      }
    }

    for edge in state.edges {
      if @descend(node, [edge.letter]) is some(child) { waiting.push((edge.to, child)) }
      for undo in @undo.starting_with(edge.letter) {
        next = follow(bundle, id, undo.original) else continue
        if @descend(node, undo.replacement) is some(child) { waiting.push((next, child)) }
      }
    }
  }

  found.keys().sorted()
}
