// The registered names and their owners, and the file that lists them.
import unicode
import ./input { Mistake }
import ./spelling { Spelling }

pub data Registration { name: Spelling, owner: Text }

Registration is Shown {
  fn text(self) -> Text { "{Text.from_chars(@name)} ({@owner})" }
}

// True for a character that leaves no trace in print, such as a zero-width space. One that changes
// the direction of text does leave one.
fn is_invisible(char: Char) -> Bool {
  unicode.is_default_ignorable(char) and not char.is_unsafe_to_print()
}

// Two owners are the same if they're spelled the same, apart from spacing, invisible characters and
// how accents were typed.
fn parse_owner(text: Str) -> Text {
  visible = Text.from_chars(text.chars.filter(char => not is_invisible(char)))
  owner = unicode.nfc(unicode.words(visible).join(" "))
  if owner.is_empty() { fail Mistake { message: "a name needs an owner" } }
  if owner.chars.any(letter => letter.is_unsafe_to_print()) {
    fail Mistake { message: "an owner can't have a control character" }
  }

  // There's no telling a comment, as in "Ann # renewed", from an owner such as "Customer # 12".
  if owner.words().has("#") {
    fail Mistake {
      message: "an owner can't have # as a word: in a names file, a comment needs a line of its own",
    }
  }

  owner
}

pub fn Registration.parse(name: Str, owner: Str) -> Registration {
  letters = spelling.parse_name(name) catch problem { fail Mistake { message: problem.message() } }
  Registration { name: letters, owner: parse_owner(owner) }
}

// Returns the name and the owner as they were typed, or none for a blank line or a comment.
fn split_line(line: Str) -> (Str, Str)? {
  input.require_one_line(line)
  content = unicode.trim(line)
  if content.is_empty() or content.starts_with("#") { return none }
  unicode.split_prefix_where(content, letter => not letter.is_space())
}

fn parse_line(line: Str) -> Registration? {
  (name, owner) = try split_line(line)
  Registration.parse(name, owner)
}

// Reads lines such as "müller Müller GmbH". A repeat of a name with the same owner is dropped.
pub fn parse(text: Str) -> List<Registration> {
  var registrations = Set<Registration>()
  for index, line in text.lines() {
    listed = parse_line(line) catch mistake { fail Mistake { ..mistake, line: index + 1 } }
    if listed is some(registration) { registrations.add(registration) }
  }

  registrations.keys()
}

pub type Request = valid(Registration) | mistaken(message: Text)

pub data Application { line: Int, request: Request }

// Reads the same kind of file, but keeps each repeat, and each line whose name or owner is a
// mistake.
pub fn parse_applications(text: Str) -> List<Application> {
  var applications = List<Application>()
  for index, line in text.lines() {
    typed = split_line(line) catch mistake { fail Mistake { ..mistake, line: index + 1 } }
    (name, owner) = typed else continue
    request = Request.valid(Registration.parse(name, owner)) catch mistake {
      Request.mistaken(mistake.message)
    }

    applications.push(Application { line: index + 1, request })
  }

  applications
}

// Returns a names file with a line for each added name at its end.
pub fn with_added(text: Str, added: [Registration]) -> Text {
  // Nothing that's in the file is lost or altered, and its last line isn't made longer.
  claim text.bytes.is_prefix_of(result.bytes)
  claim if 0 < text.size < result.size { text.ends_with("\n") or result[text.size] == '\n' }

  var file = copy text
  if added.size > 0 and text.size > 0 and not text.ends_with("\n") { file.add("\n") }
  for each in added { file.add("{Text.from_chars(each.name)} {each.owner}\n") }
  file
}
