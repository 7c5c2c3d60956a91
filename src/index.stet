// Finds the registered names that may share a spelling with a bundle, so that a register needn't be
// compared pair by pair. It may find too many, since it doesn't ask where a substitution applies.
import ./automaton { Automaton }
import ./policy { Substitution, Table }
import ./register { Registration }
import ./variants { rewrites }
import ./work { Budget, Exhausted }

part proofs/index

data Entry { name: [Char], position: Size }

spec fn are_in_order(entries: [Entry], start: Int, end: Int) -> Bool {
  0 <= start <= end <= entries.size and every j in start..end {
    every i in start..j { entries[i].name <= entries[j].name }
  }
}

fn sort_by_name(edit entries: List<Entry>) {
  claim are_in_order(entries, 0, entries.size) and is_permutation(entries, old entries)

  entries.sort_by(entry => entry.name)
}

// Sorted entries act as a trie. Those after the first `settled` were added lately, and are a trie
// of their own, so that adding one moves few others. `undo` is the table with each substitution
// turned around.
pub type Index {
  entries: List<Entry>,
  settled: Size,
  undo: Table,
  pub readonly table: ProofOnly<Table>,
  pub readonly registrations: ProofOnly<List<Registration>>,
}
  claim are_in_order(@entries, 0, @settled) and are_in_order(@entries, @settled, @entries.size)
  claim @entries.size == @registrations.size
  claim every position, registration in @registrations {
    any entry in @entries {
      entry.position == position and entry.name == registration.name
    }
  }
  claim every each: Substitution {
    not @table.has(each)
      or @undo.has(Substitution { original: each.replacement, replacement: each.original })
  }

pub fn Index.new(table: Table, registrations: [Registration]) -> Index {
  from registrations
  claim identical(result.table, table) and result.registrations == registrations

  Index.of_some(table, registrations, List.filled_by(registrations.size, position => position))
}

// Returns the index of a register that has just the `chosen` names.
pub fn Index.of_some(table: Table, registrations: [Registration], chosen: [Size]) -> Index {
  from registrations
  proved require every at in chosen { at < registrations.size }
  claim identical(result.table, table)
  claim result.registrations == chosen.map(at => registrations[at])

  var entries = List<Entry>()
  for position, at in chosen {
    entries.push(Entry { name: registrations[at].name, position })
  }

  sort_by_name(edit entries)
  turned =
    table.all().map(each => Substitution { original: each.replacement, replacement: each.original })
  Index {
    settled: entries.size,
    entries,
    undo: Table.of(turned),
    table: proof_only(table),
    registrations: proof_only(chosen.map(at => registrations[at])),
  }
}

// Adds a name to the end of the register. Only tests set `max_unsettled`.
pub fn Index.add(edit self, registration: Registration, max_unsettled: Size = 4096) {
  from registration

  claim identical(@table, old @table) and @registrations == old @registrations + [registration]

  earlier = @entries[@settled..].partition_point(entry => entry.name <= registration.name)
  @entries.insert(@settled + earlier, Entry { name: registration.name, position: @entries.size })
  @registrations = proof_only(@registrations + [registration])
  if @entries.size - @settled > max_unsettled {
    sort_by_name(edit @entries)
    @settled = @entries.size
  }
}

// A node of a trie: the entries from `start` up to `end`, which have the same first `depth`
// letters.
data Node { start: Size, end: Size, depth: Size }

// True if what's left of the node's names is in order, as the binary searches need.
spec fn Node.is_sorted(self, entries: [Entry]) -> Bool {
  @start <= @end <= entries.size
    and (every i in @start..@end { @depth <= entries[i].name.size })
    and every j in @start..@end {
      every i in @start..j { entries[i].name[@depth..] <= entries[j].name[@depth..] }
    }
}

fn Index.child(self, node: Node, letter: Char) -> Node? {
  proved require node.is_sorted(@entries)
  claim if result is some(child) { child.is_sorted(@entries) and child.depth == node.depth + 1 }
  claim every i in node.start..node.end {
    if @entries[i].name.get(node.depth) == letter {
      result is some(child) and child.start <= i < child.end
    }
  }

  Node { start, end, depth } = node
  below = @entries[start..end]
  low = below.partition_point(entry => entry.name.size == depth or entry.name[depth] < letter)
  count = below[low..].partition_point(entry => entry.name[depth] == letter)
  if count == 0 { return none }
  Node { start: start + low, end: start + low + count, depth: depth + 1 }
}

fn Index.descend(self, top: Node, letters: [Char]) -> Node? {
  proved require top.is_sorted(@entries)
  claim if result is some(node) {
    node.is_sorted(@entries) and node.depth == top.depth + letters.size
  }

  claim every i in top.start..top.end {
    if letters.is_prefix_of(@entries[i].name[top.depth..]) {
      result is some(node) and node.start <= i < node.end
    }
  }

  var node = top
  for at, letter in letters {
    invariant node.is_sorted(@entries) and node.depth == top.depth + at
    invariant every i in top.start..top.end {
      if letters.is_prefix_of(@entries[i].name[top.depth..]) { node.start <= i < node.end }
    }

    node = try @child(node, letter)
  }

  node
}

fn follow(bundle: Automaton, first: Size, letters: [Char]) -> Size? {
  claim every word: List<Char> {
    if letters.is_prefix_of(word) and bundle.accepts_from(first, word) {
      result is some(id) and bundle.accepts_from(id, word[letters.size..])
    }
  }

  var id = first
  for at, letter in letters {
    invariant every word: List<Char> {
      if letters.is_prefix_of(word) and bundle.accepts_from(first, word) {
        bundle.accepts_from(id, word[at..])
      }
    }

    id = try bundle.states[id].after(letter)
  }

  id
}

// A point in the search: some letters lead to the bundle's state `id`, and are a variant of the
// node's letters.
data Stop { id: Size, node: Node }

// Adds the stop at which the bundle has gone on by `written`, and the names by `letters`.
fn Index.add_step(
  self,
  bundle: Automaton,
  stop: Stop,
  written: [Char],
  letters: [Char],
  edit waiting: List<Stop>,
) {
  proved require stop.node.is_sorted(@entries) and letters.size > 0
  claim @only_adds(old waiting, waiting)
  claim @covers(bundle, stop, written, letters, waiting)

  id = follow(bundle, stop.id, written) else return
  node = @descend(stop.node, letters) else return
  waiting.push(Stop { id, node })
}

// Adds the stops that are one letter or one substitution further on.
fn Index.add_next(
  self,
  bundle: Automaton,
  stop: Stop,
  edit waiting: List<Stop>,
  edit budget: Budget,
) {
  proved require stop.node.is_sorted(@entries)
  claim @only_adds(old waiting, waiting)
  claim if succeeds {
    every i in stop.node.start..stop.node.end {
      if @leads_to(bundle, stop, i) and stop.node.depth < @entries[i].name.size {
        @leads_on(bundle, waiting, stop.node.depth, i)
      }
    }
  }

  edges = bundle.states[stop.id].edges
  budget.spend(:scan, edges.size * edges.size)
  for at, edge in edges {
    invariant @only_adds(old waiting, waiting)
    invariant every done in edges[..at] { @covers_letter(bundle, stop, done.letter, waiting) }

    @add_step(bundle, stop, [edge.letter], [edge.letter], edit waiting)
    undos = @undo.starting_with(edge.letter)
    budget.spend(:lookup, 1 + undos.size)
    for tried, undo in undos {
      invariant every done in undos[..tried] {
        @covers(bundle, stop, done.original, done.replacement, waiting)
      }

      @add_step(bundle, stop, undo.original, undo.replacement, edit waiting)
    }
  }
}

// Adds the positions of the names that end at the node.
fn Index.add_ended(self, node: Node, edit found: Set<Size>) {
  proved require node.is_sorted(@entries)
  claim every position in old found { found.has(position) }
  claim every i in node.start..node.end {
    @entries[i].name.size > node.depth or found.has(@entries[i].position)
  }

  for entry in @entries[node.start..node.end] {
    if entry.name.size > node.depth { break }  // The names that end here come first.
    found.add(entry.position)
  }
}

// Returns the positions of the names from entry `start` up to `end` that may share a spelling.
fn Index.search(self, bundle: Automaton, start: Size, end: Size, max_steps: Size) -> Set<Size> {
  proved require are_in_order(@entries, start, end)
  claim if succeeds {
    every i in start..end {
      if @shares(bundle, i) { result.has(@entries[i].position) }
    }
  }

  var found = Set<Size>(), seen = Set<Stop>(), budget = Budget(max_steps)
  root = Stop { id: 0, node: Node { start, end, depth: 0 } }
  var waiting: List<Stop> = [root]
  while waiting.pop() is some(stop) {
    invariant every each in waiting { each.node.is_sorted(@entries) }
    invariant seen.has(root) or waiting.has(root)
    invariant every each in seen { @is_followed(bundle, each, found, seen, waiting) }

    if not seen.add(stop) { continue }
    budget.spend(:state)
    if bundle.states[stop.id].is_end { @add_ended(stop.node, edit found) }
    @add_next(bundle, stop, edit waiting, edit budget)
  }

  prove every i in start..end {
    if @leads_to(bundle, root, i) { found.has(@entries[i].position) }
  } by {
    is_found(self, bundle, root, found, seen, i)
  }

  found
}

fn Index.search_both_tries(self, bundle: Automaton, max_steps: Size) -> Set<Size> {
  claim if succeeds {
    every i in 0..@entries.size {
      if @shares(bundle, i) { result.has(@entries[i].position) }
    }
  }

  var found = @search(bundle, 0, @settled, max_steps)
  if @settled < @entries.size {
    found.add_all(@search(bundle, @settled, @entries.size, max_steps))
  }

  found
}

// Searches for one name at a time. A name that's too costly to rule out is left in.
fn Index.search_singly(self, bundle: Automaton, max_steps: Size) -> Set<Size> {
  claim every i in 0..@entries.size {
    if @shares(bundle, i) { result.has(@entries[i].position) }
  }

  var found = Set<Size>()
  for at, entry in @entries {
    may_share = @search(bundle, at, at + 1, max_steps).has(entry.position) catch Exhausted(_) {
      true
    }

    if may_share { found.add(entry.position) }
  }

  found
}

// Returns the names' positions in the register, in order.
pub fn Index.candidates(self, bundle: Automaton, max_steps: Size) -> List<Size> {
  claim every j in 0..result.size {
    every i in 0..j { result[i] < result[j] }
  }

  // No name is missed that has a variant in the bundle.
  claim every position, registration in @registrations {
    if any word: List<Char> {
      bundle.accepts(word) and rewrites(@table, registration.name, 0, word)
    } {
      any found in result { found == position }
    }
  }

  // The work of one search grows with the register, so running out mustn't refuse anything. Nor may
  // it change which names are found, since comparing one of them might be refused.
  found = @search_both_tries(bundle, max_steps) catch Exhausted(_) {
    @search_singly(bundle, max_steps)
  }

  found.keys().sorted()
}
