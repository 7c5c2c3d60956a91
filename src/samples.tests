// The inputs on which tests compare the program with the model.
import random { Rng }
import unicode
import ./model { Entry, Rule, World }

// A small world has few letters, so that substitutions often overlap and bundles often meet.
pub table Letter | text: Str {
  a              | "a"
  e              | "e"
  umlaut         | "ä"
  hyphen         | "-"
}

pub type Part = List<Letter> where 1 <= it.size <= 3

pub type Name = List<Letter>
  where 1 <= it.size <= 5 and it[0] != :hyphen and it[it.size - 1] != :hyphen

pub data SmallRule { left: Part, right: Part, is_two_way: Bool } where left != right
pub type Rules = List<SmallRule> where it.size <= 5
pub type Shortest = Int where 1 <= it <= 4
pub type Slack = Int where 0 <= it <= 8
pub data SmallWorld { rules: Rules, shortest: Shortest, slack: Slack }
pub type Owner = ann | bob | eve
pub data SmallEntry { letters: Name, owner: Owner }

pub fn spell(letters: [Letter]) -> Text { letters.map(letter => letter.text).join("") }

pub fn SmallWorld.world(self) -> World {
  rules = @rules.map(rule => {
    Rule { sides: [spell(rule.left), spell(rule.right)], is_one_way: not rule.is_two_way }
  })

  World { rules, shortest: @shortest, longest: @shortest + @slack }
}

pub fn SmallEntry.entry(self) -> Entry { Entry { name: spell(@letters), owner: @owner.name } }

// Every name of one to three letters, with the owners taking turns.
pub fn all_short_names() -> List<Entry> {
  ends = [Letter.a, Letter.e, Letter.umlaut]
  var names = List<Name>()
  for first in ends {
    names.push([first])
    for last in ends {
      names.push([first, last])
      for middle in Letter.all { names.push([first, middle, last]) }
    }
  }

  List.filled_by(names.size, at => Entry { name: spell(names[at]), owner: Owner.all[at % 3].name })
}

// A names file of ten names of 20 letters, with "a" in two places ten letters apart. If the filler
// may be "a" or "b", the first ten letters of a spelling can leave any subset of them in play.
pub fn entangled(filler: Str) -> Text {
  halves = List.filled_by(10, at => "{filler.repeat(at)}a{filler.repeat(9 - at)}")
  halves.map(half => "{half}{half} Ann\n").join("")
}

// A wide world draws its letters from some of these scripts. They have letters of one to four
// bytes, one or two accents with no joined form, accents at both ends of their range, and a vowel
// sign, which is a letter in its own right.
const scripts: List<List<Text>> = [
  ["a", "e", "ä", "æ"],
  ["s", "ß", "1", "-"],
  ["ẹ", "ẹ\u{301}", "é", "ẹ\u{301}\u{301}"],
  ["q", "q\u{300}", "q\u{36f}", "ͱ"],
  ["吉", "𠮷", "क", "\u{93f}"],
]

// Each of these has a mark on a letter that it can't join, and a letter that it can.
const joining_scripts: List<List<Text>> = [
  ["ड", "ड\u{93c}", "र", "\u{931}"],
  ["ی", "ی\u{654}", "ي", "ئ"],
  ["力", "力\u{3099}", "カ", "ガ"],
]

// These may meet in any way: they join in twos and threes, across other marks and with accents, and
// their marks have an order.
const tangled_scripts: List<List<Text>> = [
  ["ی", "ي", "\u{654}", "\u{64e}", "\u{651}"],
  ["ক", "\u{9c7}", "\u{9be}", "\u{9bc}", "\u{9cd}"],
  ["\u{1100}", "\u{1161}", "\u{11a8}", "가"],
  ["e", "q", "é", "q\u{5b0}\u{301}", "\u{5b0}", "\u{1dc0}"],
  ["ಕ", "\u{cc6}", "\u{cc2}", "\u{cd5}"],
]

// These often come together as "xn--", at the start of a variant or later on.
const encoded_scripts: List<List<Text>> = [["x", "n", "-", "xn", "xn-", "n--", "-x"]]

pub data Sample { world: World, entries: List<Entry> }

fn pick(edit rng: Rng, items: [Text]) -> Text { items[rng.below(items.size)] }

// Returns from 1 to `most` of the items, joined.
fn some_of(edit rng: Rng, items: [Text], most: Int) -> Text {
  unicode.nfc(List.filled_by(rng.between(1, most), _ => pick(edit rng, items)).join(""))
}

// Makes a table of up to 20 lines, each with up to four sides. Its names are made of those sides,
// and many are variants of the name before, since names that were drawn apart would seldom clash.
fn draw(seed: u64, choices: [List<Text>]) -> Sample {
  var rng = random.new(seed)
  script_count = rng.between(1, choices.size)
  letters = rng.sample(choices, script_count).flat_map(script => script)
  var rules = List<Rule>()
  for _ in 0..rng.between(2, letters.size) {
    drawn = List.filled_by(rng.between(2, 4), _ => some_of(edit rng, letters, rng.between(1, 3)))
    sides = Set.of(drawn).keys()
    if sides.size > 1 {
      rules.push(Rule { sides, is_one_way: sides.size == 2 and rng.chance(0.6) })
    }
  }

  shortest = rng.between(1, 4)
  world = World { rules, shortest, longest: shortest + rng.below(10) }
  parts = letters + rules.flat_map(rule => rule.sides)
  var entries = List<Entry>(), related = List<Text>()
  while entries.size < 16 {
    is_fresh = related.is_empty() or rng.chance(0.4)
    name = if is_fresh { some_of(edit rng, parts, 3) } else { pick(edit rng, related) }
    if not model.has_valid_ends(name) or model.clusters(name).size > 6 {
      related.clear()
      continue
    }

    entries.push(Entry { name, owner: Owner.all[rng.below(3)].name })
    related = world.bundle(name)
  }

  Sample { world, entries }
}

pub fn wide(seed: u64) -> Sample { draw(seed, scripts) }
pub fn joining(seed: u64) -> Sample { draw(seed, joining_scripts) }
pub fn tangled(seed: u64) -> Sample { draw(seed, tangled_scripts) }
pub fn nearly_encoded(seed: u64) -> Sample { draw(seed, encoded_scripts) }

test "wide worlds have what small ones lack, and plenty of clashes" {
  drawn = List.filled_by(20, seed => wide(u64(seed)))
  expect drawn.count(sample => sample.world.rules.size > 5) >= 5
  expect drawn.count(sample => sample.world.rules.any(rule => rule.sides.size > 2)) >= 10
  clashes = drawn.flat_map(sample => sample.world.clashes(sample.entries))
  expect clashes.size >= 100
  expect clashes.count(clash => clash.spellings.any(text => text.contains("\u{301}"))) >= 10
}
