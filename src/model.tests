// A slow model that lists every variant, and the small worlds that tests compare it on. It's
// written from the rules in NOTES.md, and uses none of the program's code.

// There are few letters, so that substitutions often overlap and bundles often meet.
pub table Letter | text: Str {
  a              | "a"
  e              | "e"
  umlaut         | "ä"
  hyphen         | "-"
}

pub type Part = List<Letter> where 1 <= it.size <= 3

pub type Name = List<Letter>
  where 1 <= it.size <= 5 and it[0] != :hyphen and it[it.size - 1] != :hyphen

pub data Rule { left: Part, right: Part, is_two_way: Bool } where left != right
pub type Rules = List<Rule> where it.size <= 5
pub type Shortest = Int where 1 <= it <= 4
pub type Slack = Int where 0 <= it <= 8
pub data World { rules: Rules, shortest: Shortest, slack: Slack }

pub fn spell(letters: [Letter]) -> Text { letters.map(letter => letter.text).join("") }

pub fn Rule.line(self) -> Text {
  "{spell(@left)} {if @is_two_way { "=" } else { "->" }} {spell(@right)}"
}

pub fn World.policy_file(self) -> Text {
  rules = @rules.map(rule => rule.line()).join("\n")
  "min-length {@shortest}\nmax-length {@shortest + @slack}\n{rules}\n"
}

// Lists what `rest` can be written as, once for each way of reaching it.
fn rewritings(pairs: [(Text, Text)], rest: Str) -> List<Text> {
  if rest.is_empty() { return [""] }
  var found = List<Text>()
  for (original, replacement) in pairs {
    if rest.strip_prefix(original) is some(after) {
      for ending in rewritings(pairs, after) { found.push(replacement + ending) }
    }
  }

  found
}

pub fn World.allows_length(self, text: Str) -> Bool {
  @shortest <= text.char_count() <= @shortest + @slack
}

// Lists the valid variants of a name, in order.
pub fn World.bundle(self, name: Str) -> List<Text> {
  var pairs = Set<(Text, Text)>()
  for letter in Letter.all { pairs.add((letter.text, letter.text)) }
  for rule in @rules {
    pairs.add((spell(rule.left), spell(rule.right)))
    if rule.is_two_way { pairs.add((spell(rule.right), spell(rule.left))) }
  }

  Set.of(rewritings(pairs.keys(), name))
    .keys()
    .filter(text => @allows_length(text) and not text.starts_with("-") and not text.ends_with("-"))
    .sorted()
}

pub type Owner = ann | bob | eve
pub data Entry { letters: Name, owner: Owner }

pub fn Entry.name(self) -> Text { spell(@letters) }
pub fn Entry.label(self) -> Text { "{@name()} ({@owner.name})" }

pub fn names_file(entries: [Entry]) -> Text {
  entries.map(entry => "{entry.name()} {entry.owner.name}\n").join("")
}

pub data Clash { first: Text, second: Text, spellings: List<Text> }

pub fn World.clash(self, first: Entry, second: Entry) -> Clash? {
  theirs = Set.of(@bundle(second.name()))
  spellings = @bundle(first.name()).filter(text => theirs.has(text))
  if first.owner == second.owner or spellings.is_empty() { return none }
  Clash { first: first.label(), second: second.label(), spellings }
}

// Compares every pair of names.
pub fn World.clashes(self, entries: [Entry]) -> List<Clash> {
  once = Set.of(entries).keys()
  var found = List<Clash>()
  for position, first in once {
    found.append(once[position + 1..].filter_map(second => @clash(first, second)))
  }

  found
}

// Every name of one to three letters, with the owners taking turns.
pub fn crowded_register() -> List<Entry> {
  ends = [Letter.a, Letter.e, Letter.umlaut]
  var names = List<Name>()
  for first in ends {
    names.push([first])
    for last in ends {
      names.push([first, last])
      for middle in Letter.all { names.push([first, middle, last]) }
    }
  }

  List.filled_by(names.size, at => Entry { letters: names[at], owner: Owner.all[at % 3] })
}
