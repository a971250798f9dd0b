// Goes through these messages, and returns the ones that Undo then brings back.
fn undone(messages: [Str]) -> List<Text> {
  var typing = Typing(), message: Message = messages[0], seen = List<Text>()
  for next in messages[1..] {
    typing.record(message, next)
    message = next
  }

  while typing.undo(edit message) { seen.push(message) }
  seen
}

expect undone(["", "h", "hi", "hi ", "hi j", "hi jo", "hi jo♥"]) == ["hi jo", "hi", ""]
expect undone(["old", "n", "ne", "new", "x"]) == ["new", "old"]
expect undone(["abc", "ab", "a", "ax", "yax", "yax"]) == ["ax", "a", "abc"]

expect up_to_caret("hi jo", "hi ♥ jo") == "hi ♥ " and up_to_caret("héllo jo", "ho jo") == "h"
expect up_to_caret("è", "é") == "é" and up_to_caret("aa", "a") == "a"

type Act = add(u8, u8) | delete(u8) | undo | redo

test "Undo and Redo give only messages that have been there, and reverse each other" (acts: [Act]) {
  var typing = Typing(), message: Message = "hi", had: List<Text> = ["hi"]
  for act in acts[..min(acts.size, 40)] {
    before = copy message
    var chars = message.char_list()
    match act {
      :add(at, char) => chars.insert(Int(at) % (chars.size + 1), ['a', 'é', ' ', '♥'][char % 4])
      :delete(at) => if not chars.is_empty() { _ = chars.remove(Int(at) % chars.size) }
      :undo => if typing.undo(edit message) {
        expect typing.redo(edit message) and message == before and typing.undo(edit message)
      }
      :redo => _ = typing.redo(edit message)
    }

    if act is :undo | :redo {
      expect had.has(message)
    } else {
      message = chars.map(char => "{char}").join("")
      typing.record(before, message)
      had.push(message)
    }
  }

  while typing.undo(edit message) { expect had.has(message) }
  expect message == "hi"
}
