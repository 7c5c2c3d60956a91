// Adds lines to the end of a file, all of them or none.
import io

// True if `after` starts with all of `before`, and anything more starts on a new line.
spec fn keeps_lines(before: [u8], after: [u8]) -> Bool {
  end = before.size
  before.is_prefix_of(after)
    and if 0 < end < after.size {
      after[end - 1] == '\n'
        or after[end] == '\n'
        or (after[end] == '\r' and after.get(end + 1) == '\n')
    }
}

// The text to be saved lacks or changes a line that the file has.
pub type WouldLoseLines {}

fn only_adds_lines(before: [u8], after: [u8]) -> Bool {
  claim result == keeps_lines(before, after)

  added = after.strip_prefix(before) else return false
  if before.is_empty() or before.ends_with("\n") { return true }
  added.is_empty() or added.starts_with("\n") or added.starts_with("\r\n")
}

data Change { before: List<u8>?, after: List<u8> }

// A save can fail at its last sync, when the file has been replaced already.
fn undo(path: Path, change: Change) {
  if not io.exists(path) or io.read(path) != change.after { return }
  before = change.before else return io.remove(path)
  io.update(path, now => {
    if now != change.after[..] { fail io.error(path, :changed) }
    copy before
  })
}

// Waits for any other run that's saving the file, calls `prepare`, and saves the text from that.
pub fn in_turn<T: Owned, E>(path: Path, prepare: readonly fn() -> (T, Text) fails E) -> T {
  var prepared: T? = none, change: Change? = none
  io.update(path, before => {
    // Whichever file this is, none of its lines is removed or changed.
    claim if succeeds and before is some(held) { keeps_lines(held, result) }

    // Another program has changed the file. We can't start again, as an input may have been a pipe.
    if prepared is not none { fail io.error(path, :changed) }
    (value, text) = prepare()
    if before is some(held) and not only_adds_lines(held, text) { fail WouldLoseLines {} }
    prepared = value
    change = Change { before, after: copy text.bytes }
    text.into_bytes()
  }) catch io.Error(e) {
    if change is some(tried) and e.reason is not :changed {
      undo(path, tried) catch cause {
        io.print_error("variants: a failed save may not have been undone: {cause.unquoted()}")
      }
    }

    fail e
  }

  prepared else panic("nothing is saved before it's prepared")
}
