// Undo and Redo for one scene's words. The browser's own would replay keystrokes onto whatever the
// field holds by then. This keeps whole messages, so it can only bring back one that has been
// there.
import unicode
import extra/undo
import ../greeting { Message }

// Keystrokes of one kind, at one place. `tail` is how many characters come after it.
data Run { is_adding: Bool, tail: Int }

pub type Typing { versions: undo.History<Message> = undo.History<Message>.new(), run: Run? = none }

pub fn Typing.new() -> Typing { Typing {} }

// A word that's typed is one step, and so is a run of deleting.
pub fn Typing.record(edit self, before: Message, after: Message) {
  if before == after { return }
  change = difference(before, after)
  run = Run { is_adding: not change.added.is_empty(), tail: change.tail }
  can_continue = match (change.removed, change.added) {
    (0, [char]) => unicode.is_word_char(char)
    (1, []) => true
    else => false
  }

  if not can_continue or @run != run { @versions.record(before) }
  @run = run
}

// These return false if there was nothing to do.
pub fn Typing.undo(edit self, edit message: Message) -> Bool {
  @run = none
  @versions.undo(edit message)
}

pub fn Typing.redo(edit self, edit message: Message) -> Bool {
  @run = none
  @versions.redo(edit message)
}

// The new message, as far as the end of what has changed, which is where the caret belongs.
pub fn up_to_caret(before: Str, after: Str) -> Text {
  greeting.shortened(after, after.char_count() - difference(before, after).tail)
}

data Difference { removed: Int, added: List<Char>, tail: Int }

fn difference(before: Str, after: Str) -> Difference {
  (was, now) = (before.char_list(), after.char_list())
  head = shared_start(was, now)
  tail = shared_start(was[head..].reversed(), now[head..].reversed())
  Difference { removed: was.size - head - tail, added: now[head..now.size - tail], tail }
}

fn shared_start(one: [Char], other: [Char]) -> Int {
  var count = 0
  while count < min(one.size, other.size) and one[count] == other[count] { count += 1 }
  count
}
