// What the policy, the register and the applications have in common as they're read.
import unicode

// A mistake in an input. `line` is none if it isn't in any one line of a file.
pub data Mistake { line: Int? = none, message: Text }

// Refuses a line that an editor would show as several, as in a file whose lines end with a bare CR.
// All but the first would otherwise be lost in a comment or an owner's name.
pub fn require_one_line(line: Str) {
  content = unicode.trim(line)
  if content.chars.any(char => char is '\u{b}'..='\r' | '\u{85}' | '\u{2028}' | '\u{2029}') {
    fail Mistake { message: "lines have to end with LF or CR LF" }
  }
}
