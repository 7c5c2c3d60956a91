// A slow model that lists every variant. It's written from the rules in README.md and NOTES.md, and
// uses none of the program's code.
import unicode

// A line of the table. One that's one way has two sides.
pub data Rule { sides: List<Text>, is_one_way: Bool }

pub data World { rules: List<Rule>, shortest: Int, longest: Int }

pub fn Rule.line(self) -> Text {
  @sides.join(if @is_one_way { " -> " } else { " = " })
}

pub fn World.policy_file(self) -> Text {
  rules = @rules.map(rule => rule.line()).join("\n")
  "min-length {@shortest}\nmax-length {@longest}\n{rules}\n"
}

// Splits text into its letters, each with the separate accents that follow it. The model only ever
// matches these whole.
pub fn clusters(text: Str) -> List<Text> {
  var found = List<Text>()
  for char in text.chars {
    if not (0x300 <= Int(char) <= 0x36f) { found.push("") }
    found[found.size - 1].push_char(char)
  }

  found
}

// Lists all that `name` can be written as, by working back from its end.
fn World.rewritings(self, name: [Text]) -> List<Text> {
  var endings = List.filled(name.size + 1, Set<Text>())
  endings[name.size].add("")
  for at in reverse 0..name.size {
    var found = Set.of(endings[at + 1].map(ending => name[at] + ending))
    for rule in @rules {
      for side in rule.sides.first_items(if rule.is_one_way { 1 } else { rule.sides.size }) {
        original = clusters(side)
        if name[at..].first_items(original.size) != original { continue }
        for replacement in rule.sides {
          found.extend(endings[at + original.size].map(ending => replacement + ending))
        }
      }
    }

    endings[at] = found
  }

  endings[0].keys()
}

pub fn World.allows_length(self, text: Str) -> Bool { @shortest <= text.char_count() <= @longest }

// True if the text starts and ends as a name may.
pub fn has_valid_ends(text: Str) -> Bool {
  starts_with_mark = unicode.category(text.char_list()[0]) is :nonspacing_mark | :spacing_mark
  not (starts_with_mark or text.starts_with("xn--") or text.starts_with("-") or text.ends_with("-"))
}

fn World.is_valid(self, text: Str) -> Bool {
  @allows_length(text) and has_valid_ends(text) and unicode.nfc(text) == text
}

fn join_neighbors(text: Str) -> Text {
  var letters = List<Char>()
  for char in text.chars {
    if letters.last() is some(last) and unicode.compose_chars(last, char) is some(joined) {
      letters[letters.size - 1] = joined
    } else {
      letters.push(char)
    }
  }

  Text.from_chars(letters)
}

// Lists the valid variants of a name, in order.
pub fn World.bundle(self, name: Str) -> List<Text> {
  joined = Set.of(@rewritings(clusters(name)).map(text => join_neighbors(text)))
  joined.keys().filter(text => @is_valid(text)).sorted()
}

// Lists the valid variants in which nothing has to be joined.
pub fn World.plain_variants(self, name: Str) -> List<Text> {
  @rewritings(clusters(name)).filter(text => @is_valid(text))
}

pub data Entry { name: Text, owner: Text }

pub fn Entry.label(self) -> Text { "{@name} ({@owner})" }

pub fn names_file(entries: [Entry]) -> Text {
  entries.map(entry => "{entry.name} {entry.owner}\n").join("")
}

// Lists the spellings that any of the names reserves.
pub fn World.reserved(self, entries: [Entry]) -> Set<Text> {
  Set.of(entries.flat_map(entry => @bundle(entry.name)))
}

pub data Clash { first: Text, second: Text, spellings: List<Text> }

fn clash_of(first: Entry, ours: [Text], second: Entry, theirs: Set<Text>) -> Clash? {
  spellings = ours.filter(text => theirs.has(text))
  if first.owner == second.owner or spellings.is_empty() { return none }
  Clash { first: first.label(), second: second.label(), spellings }
}

fn World.clash(self, first: Entry, second: Entry) -> Clash? {
  clash_of(first, @bundle(first.name), second, Set.of(@bundle(second.name)))
}

// Compares every pair of names.
pub fn World.clashes(self, entries: [Entry]) -> List<Clash> {
  once = Set.of(entries).keys()
  bundles = once.map(entry => Set.of(@bundle(entry.name)))
  var found = List<Clash>()
  for i in 0..once.size {
    ours = bundles[i].keys()
    for j in i + 1..once.size {
      if clash_of(once[i], ours, once[j], bundles[j]) is some(clash) { found.push(clash) }
    }
  }

  found
}

pub type Verdict = allowed(bundle_size: Int) | bad_length | blocked(List<Clash>)

pub fn World.verdict(self, entries: [Entry], applicant: Entry) -> Verdict {
  if not @allows_length(applicant.name) { return :bad_length }
  found = Set.of(entries).filter_map(entry => @clash(applicant, entry))
  if found.is_empty() { :allowed(@bundle(applicant.name).size) } else { :blocked(found) }
}

pub data Growth { label: Text, before: Int, after: Int }
pub data WiderClash { clash: Clash, before: Int }
pub data Impact { grown: List<Growth>, new_clashes: List<Clash>, wider_clashes: List<WiderClash> }

// Works out the bundles and the clashes in both worlds, and lists the differences.
pub fn impact(current: World, proposed: World, entries: [Entry]) -> Impact {
  var grown = List<Growth>()
  for entry in Set.of(entries) {
    (before, after) = (current.bundle(entry.name).size, proposed.bundle(entry.name).size)
    expect before <= after
    if before < after { grown.push(Growth { label: entry.label(), before, after }) }
  }

  known = current.clashes(entries)
  var new_clashes = List<Clash>(), wider_clashes = List<WiderClash>()
  for clash in proposed.clashes(entries) {
    match known.first_where(each => each.first == clash.first and each.second == clash.second) {
      none => new_clashes.push(clash)
      some(earlier) => if earlier != clash {
        wider_clashes.push(WiderClash { clash, before: earlier.spellings.size })
      }
    }
  }

  Impact { grown, new_clashes, wider_clashes }
}
