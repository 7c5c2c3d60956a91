// Finds the registered names that may share a spelling with a bundle, so that a register needn't be
// compared pair by pair. It may find too many, since it doesn't ask where a substitution applies.
import ./automaton { Automaton }
import ./policy { Substitution, Table }
import ./register { Registration }

data Entry { name: [Char], position: Size }

// The sorted entries act as a trie. `undo` is the table with each substitution turned around.
pub type Index { entries: List<Entry>, undo: Table }

pub fn Index.new(table: Table, registrations: [Registration]) -> Index {
  from registrations

  var entries = List<Entry>()
  for position, registration in registrations {
    entries.push(Entry { name: registration.name, position })
  }

  entries.sort_by(entry => entry.name)
  turned =
    table.all().map(each => Substitution { original: each.replacement, replacement: each.original })
  Index { entries, undo: Table.of(turned) }
}

// A node of the trie: the entries from `start` up to `end`, which have the same first `depth`
// letters.
data Node { start: Size, end: Size, depth: Size }

fn Index.descend(self, top: Node, letters: [Char]) -> Node? {
  var node = top
  for letter in letters {
    Node { start, end, depth } = node
    below = @entries[start..end]
    low = below.partition_point(entry => entry.name.size == depth or entry.name[depth] < letter)
    count = below[low..].partition_point(entry => entry.name[depth] == letter)
    if count == 0 { return none }
    node = Node { start: start + low, end: start + low + count, depth: depth + 1 }
  }

  node
}

fn follow(bundle: Automaton, first: Size, letters: [Char]) -> Size? {
  var id = first
  for letter in letters { id = try bundle.states[id].after(letter) }
  id
}

// Returns the names' positions in the register, in order. The search visits each pair of a state
// and a node for which some spelling leads to the state, and is a variant of the node's letters.
pub fn Index.candidates(self, bundle: Automaton) -> List<Size> {
  var found = Set<Size>(), seen = Set<(Size, Node)>()
  var waiting: List<(Size, Node)> = [(0, Node { start: 0, end: @entries.size, depth: 0 })]
  while waiting.pop() is some((id, node)) {
    if not seen.add((id, node)) { continue }
    state = bundle.states[id]
    if state.is_end {
      for entry in @entries[node.start..node.end] {
        if entry.name.size > node.depth { break }  // The names that end here come first.
        found.add(entry.position)
      }
    }

    for edge in state.edges {
      if @descend(node, [edge.letter]) is some(child) { waiting.push((edge.to, child)) }
      for undo in @undo.starting_with(edge.letter) {
        next = follow(bundle, id, undo.original) else continue
        if @descend(node, undo.replacement) is some(child) { waiting.push((next, child)) }
      }
    }
  }

  found.keys().sorted()
}
