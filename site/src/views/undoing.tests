// The keys for Undo and Redo, which the browser would also use for its own.
import json
import test_tabs { BrowserTab, css, role, wait }
import ../greeting { Greeting, Scene }
import ../tabs {
  clock, draw, has_smoke, listed, move_by_keys, open, open_empty, pass_count, save_elsewhere,
  saved_draft,
}

with test_tabs

fn shows(tab: BrowserTab, message: Str, passes: Str) -> Bool {
  tab.value("Message") == message and pass_count(tab) == passes
}

test "during a flight, the keys undo and redo a stroke, and leave the words" {
  tab = open("/")
  tab.type("Message", "we missed you")
  draw(tab, [(100.0, 560.0), (300.0, 560.0)])
  for (key, passes) in [("ctrl+z", "26"), ("ctrl+shift+z", "27")] {
    tab.click("Fly it")
    tab.press(key)
    expect shows(tab, "we missed you", passes) and tab.is_visible("Undo")
  }

  tab.reload()
  expect shows(tab, "we missed you", "27")
}

test "with nothing to undo or redo, the flight goes on" {
  tab = open("/")
  tab.type("Message", "we missed you")
  tab.click("Fly it")
  for key in ["ctrl+z", "ctrl+shift+z"] { tab.press(key) }
  wait(2500ms)
  expect shows(tab, "we missed you", "26") and tab.is_visible("Pause") and clock(tab) == "0:02"
}

const history_keys = ["ctrl+z", "ctrl+shift+z", "ctrl+y"]

// The browser has one history for all of a page's fields, and can use it wherever the focus is.
test "outside Message, no key for Undo or Redo changes the words, or takes the focus there" {
  set_time_limit(2m)
  tab = open("/")
  tab.type("Message", "hi jo")
  tab.press("ctrl+z")  // There's now typing to undo, and to redo.
  words = tab.value("Message")
  tab.click(each("Write", "Fly it"))
  is_sending = each(false, true)
  if is_sending {
    tab.click("Send it")
    tab.type("Who's it from?", "Al")
  }

  for place in if is_sending {
    ["Who's it from?", "Link", "Close"]
  } else {
    ["Wind", "Night", "Draw"]
  } {
    for key in history_keys {
      for _ in 0..3 {
        tab.press_in(place, key)
        expect listed(tab) == [words.trim()]
        expect tab.count(css("#message:focus")) == 0
      }
    }
  }
}

fn type_on(tab: BrowserTab, text: Str) {
  tab.press_in("Message", "end")
  for char in text.chars {
    tab.press(if char == ' ' { "space" } else { "{char}" })
  }
}

// Returns the message after each key.
fn undo_twice_and_redo(tab: BrowserTab) -> List<Text> {
  tab.click("Message")
  ["ctrl+z", "ctrl+z", "ctrl+shift+z"].map(key => {
    tab.press(key)
    tab.value("Message")
  })
}

test "in Message, the keys don't bring in a removed scene's words" {
  tab = open_empty()
  tab.click("Add a scene")
  tab.type("Message", "second")
  tab.click("Scene 1: Empty")
  tab.type("Message", "first")
  tab.click("Remove scene 1")
  for message in undo_twice_and_redo(tab) { expect "second".starts_with(message) }
}

test "nor do they repeat the words that came before a heart" {
  tab = open("/")
  tab.click("Add a scene")
  tab.type("Message", "hello")
  tab.click("Add a heart")
  for message in undo_twice_and_redo(tab) { expect "hello♥".starts_with(message) }
}

test "they undo and redo ordinary typing" {
  tab = open("/")
  type_on(tab, " sam")
  tab.press("ctrl+z")
  undone = tab.value("Message")
  expect undone.starts_with("Welcome home ♥") and "Welcome home ♥ sa".starts_with(undone)
  tab.press(each("ctrl+shift+z", "ctrl+y"))
  expect tab.value("Message") == "Welcome home ♥ sam"
}

test "they leave the caret where the words changed" {
  tab = open("/")
  tab.type("Message", "é♥ jo")
  for key in ["left", "left", "x", "end", "ctrl+z", "y"] { tab.press(key) }
  expect tab.value("Message") == "é♥ yjo"
}

test "typing can still be undone after a stroke, and during a flight" {
  tab = open("/")
  tab.type("Message", "hi jo")
  draw(tab, [(100.0, 560.0), (300.0, 560.0)])
  for button in ["Undo", "Redo", "Scene 1: hi jo", "Fly it"] { tab.click(button) }
  tab.press_in("Message", "ctrl+z")
  expect shows(tab, "hi", "5") and tab.is_visible("Undo")
}

// The ways that Message can change, or come to be another scene's, with no typing.
type Turn = heart | choose(Int) | swap | remove | undo | redo | swap_elsewhere(is_heard: Bool)

fn take_turn(tab: BrowserTab, turn: Turn) {
  match turn {
    :heart => tab.click("Add a heart")
    :choose(scene) => tab.click("Scene {scene}: z")
    :swap => {
      tab.focus(css(".sortable-row:last-child .sortable-handle"))
      move_by_keys(tab, -1)
    }
    :remove => tab.click("Remove scene 1")
    :undo => tab.click("Undo")
    :redo => tab.click("Redo")
    :swap_elsewhere(is_heard) => {
      swapped = Greeting { scenes: saved_draft(tab).scenes.reversed() }
      save_elsewhere(tab, swapped, is_heard: is_heard)
    }
  }
}

// Both scenes say "z" before each turn, so only their colors and their pasts tell them apart.
test "whatever came before, the keys bring back only words that this scene has had" {
  set_time_limit(2m)
  tab = open("/")
  tab.type("Message", "z")
  tab.click("Add a scene")
  tab.click("Gold")
  turns: List<Turn> = [
    :heart, :choose(1), :swap, :undo, :choose(1), :redo, :remove, :undo, :redo, :undo,
    :swap_elsewhere(true), :swap_elsewhere(false),
  ]

  for turn in turns {
    is_gold = has_smoke(tab, "Gold")
    for words in [if is_gold { "g" } else { "w" }, "z"] { tab.type("Message", words) }
    take_turn(tab, turn)
    for key in ["ctrl+z", "ctrl+z", "ctrl+z", "ctrl+shift+z", "ctrl+y"] {
      tab.press_in("Message", key)
      for scene in saved_draft(tab).scenes {
        had: List<Text> = if scene.smoke == :gold {
          ["", "g", "z", "z♥"]
        } else {
          ["Welcome home ♥", "w", "z"]
        }

        expect had.has(scene.message)
      }
    }

    tab.type("Message", "z")
  }
}
