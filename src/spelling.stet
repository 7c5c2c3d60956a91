// Reads what people type into the one form that spellings are compared in.
import unicode

// A name or a part of one. Throughout the program, a "letter" is any one of its code points.
pub type Spelling = List<Char> where it.size > 0

pub type Problem = empty | bad_character(Char) | leading_mark | hyphen_at_edge | encoded

pub fn Problem.message(self) -> Text {
  match self {
    :empty => "a spelling is missing"
    :bad_character('.') => "a name can't have a dot, so leave off the registry's ending"
    :bad_character(letter) => "a name can't have the character U+{Int(letter).hex(4).upper_ascii()}"
    :leading_mark => "a spelling can't start with a combining mark"
    :hyphen_at_edge => "a name can't start or end with a hyphen"
    :encoded => "write the name in its own letters, and not in the xn-- form"
  }
}

// Punctuation and signs that some languages spell their domain names with, as Catalan does "l·l".
const signs: [Char] = ['-', '·', '\u{375}', '\u{5f3}', '\u{5f4}', '\u{f0b}', '〇', '・']

// True for an accent, a vowel sign or any other mark that needs a letter before it.
pub fn is_mark(letter: Char) -> Bool {
  unicode.category(letter) is :nonspacing_mark | :spacing_mark
}

fn is_allowed(letter: Char) -> Bool {
  if unicode.is_default_ignorable(letter) { return false }
  unicode.is_letter(letter) or unicode.is_digit(letter) or is_mark(letter) or signs.has(letter)
}

// True for a combining accent of the Latin, Greek and Cyrillic scripts.
pub fn is_accent(letter: Char) -> Bool { letter is '\u{300}'..='\u{36f}' }

// Browsers merge these, though lower case and NFKC don't: the iota subscript, and old forms of
// Cyrillic letters.
table usual_form(letter: Char) -> Char {
  '\u{345}'  => 'ι'
  '\u{1c80}' => 'в'
  '\u{1c81}' => 'д'
  '\u{1c82}' => 'о'
  '\u{1c83}' => 'с'
  '\u{1c84}' => 'т'
  '\u{1c85}' => 'т'
  '\u{1c86}' => 'ъ'
  '\u{1c87}' => 'ѣ'
  '\u{1c88}' => 'ꙋ'
  else       => letter
}

// True if the letter, or one of its parts, may have another usual form. Unicode joins an iota
// subscript to its letter, as in "ᾳ", and all of those joined letters are from U+1F80 to U+1FFF.
fn may_be_unusual(letter: Char) -> Bool {
  usual_form(letter) != letter or letter is '\u{1f80}'..='\u{1fff}'
}

// Taking a letter apart puts its iota subscript after its accents, wherever that was typed.
fn in_usual_forms(take letters: List<Char>) -> List<Char> {
  // Most names have no such letter, and needn't be taken apart.
  if not letters.any(letter => may_be_unusual(letter)) { return letters }
  parts = unicode.nfd(Text.from_chars(letters)).char_list()
  unicode.nfc(Text.from_chars(parts.map(part => usual_form(part)))).char_list()
}

// Reads one side of a substitution. Case and the way that an accent was typed make no difference,
// just as in a browser's address bar.
pub fn parse_part(text: Str) -> Spelling {
  letters = unicode.nfkc(unicode.lower_simple(unicode.nfkc(text))).char_list()
  first = letters.first() else fail Problem.empty
  if letters.first_where(letter => not is_allowed(letter)) is some(letter) {
    fail Problem.bad_character(letter)
  }

  if is_accent(first) { fail Problem.leading_mark }
  in_usual_forms(letters)
}

// How a name starts when it's in the DNS's encoded form.
pub const encoded_prefix: [Char] = ['x', 'n', '-', '-']

// Returns why a spelling could only be part of a name, or none if it could be a whole one.
pub fn problem_as_name(name: Spelling) -> Problem? {
  if is_mark(name[0]) { return :leading_mark }
  if name[0] == '-' or name[name.size - 1] == '-' { return :hyphen_at_edge }

  // Taken as plain letters, an encoded name would hide its clashes.
  if name.starts_with(encoded_prefix) { return :encoded }
  none
}

// Reads a whole name.
pub fn parse_name(text: Str) -> Spelling {
  name = parse_part(text)
  if problem_as_name(name) is some(problem) { fail problem }
  name
}
