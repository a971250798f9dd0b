// Undo and Redo in the page: their buttons, and their keys, which the browser would also use.
import json
import test_tabs { BrowserTab, css, wait }
import ../greeting { Greeting, Scene }
import ../tabs {
  caption, chosen, clock, draw, fly_scenes, has_smoke, is_marked, listed, move_by_keys, open,
  open_empty, open_with_scenes, pass_count, save_elsewhere, saved_draft, skip, sky_says, tank_level,
  tick_mark, use_up_tank,
}

with test_tabs

test "strokes can be undone, redone and erased, and erasing can be undone" {
  tab = open_empty()
  expect tab.is_disabled("Undo") and tab.is_disabled("Erase the drawing")
  draw(tab, tick_mark)
  draw(tab, [(900.0, 300.0)])
  expect pass_count(tab) == "3"
  tab.click("Undo")
  expect pass_count(tab) == "2"
  tab.press("ctrl+shift+z")
  expect pass_count(tab) == "3" and tab.is_disabled("Redo")
  tab.click("Erase the drawing")
  expect pass_count(tab) == "0"
  tab.press("ctrl+z")
  expect pass_count(tab) == "3"
}

test "Undo and Redo show the scene that a stroke is in" {
  tab = open_with_scenes(["A", "B"])
  draw(tab, [(100.0, 100.0), (200.0, 100.0)])
  for (button, is_drawn) in [("Undo", false), ("Redo", true)] {
    tab.click("Scene 1: A")
    tab.click(button)
    expect chosen(tab) == "Scene 2: B" and is_marked(tab, 130.0, 100.0) == is_drawn
  }
}

test "a removed scene gives back its smoke, and Undo brings it back as it left" {
  set_time_limit(2m)
  tab = open_with_scenes(["A", "B", "C"])
  tab.click("Scene 2: B")
  tab.click("Gold")
  use_up_tank(tab)
  with_drawing = pass_count(tab)
  for name in ["Scene 1: A", "Scene 3: C"] {
    tab.click(name)
    draw(tab, [(100.0, 500.0), (200.0, 500.0)])
    expect tab.is_disabled("Erase the drawing") and tank_level(tab) == "0"
  }

  tab.click("Scene 2: B")
  tab.click("Remove scene 2")
  expect tank_level(tab) == "1" and chosen(tab) == "Scene 1: A"
  tab.type("Message", "AA")
  tab.click("Undo")
  expect listed(tab) == ["AA", "B", "C"] and chosen(tab) == "Scene 2: B"
  expect has_smoke(tab, "Gold") and pass_count(tab) == with_drawing and tank_level(tab) == "0"

  tab.focus("Move C")
  move_by_keys(tab, -1)
  expect tab.is_focused("Move C") and chosen(tab) == "Scene 2: C"
  expect fly_scenes(tab, 3) == ["AA", "C", "B, and a drawing"]
  tab.click("Undo")
  expect chosen(tab) == "Scene 3: C" and fly_scenes(tab, 3) == ["AA", "B, and a drawing", "C"]
}

test "an added scene that's undone comes back with what was typed in it" {
  tab = open_with_scenes(["A", "B"])
  tab.click("Rose")
  tab.press_in("Draw", "ctrl+z")
  expect listed(tab) == ["A"] and has_smoke(tab, "White") and tab.is_disabled("Undo")
  tab.click("Redo")
  expect chosen(tab) == "Scene 2: B" and tab.value("Message") == "B" and has_smoke(tab, "Rose")
}

test "Undo doesn't erase what another tab drew" {
  first = open_empty()
  draw(first, [(100.0, 100.0), (200.0, 100.0)])
  second = open("/")
  second.click("Draw")
  draw(second, [(100.0, 300.0), (200.0, 300.0)])
  wait(1s)
  expect pass_count(first) == "2" and first.is_disabled("Undo")
}

fn shows(tab: BrowserTab, message: Str, passes: Str) -> Bool {
  tab.value("Message") == message and pass_count(tab) == passes
}

test "during a flight, the keys for Undo and Redo change a stroke, and leave the words" {
  tab = open("/")
  tab.type("Message", "we missed you")
  draw(tab, [(100.0, 560.0), (300.0, 560.0)])
  for (key, passes) in [("ctrl+z", "26"), ("ctrl+shift+z", "27")] {
    tab.click("Fly it")
    tab.press(key)
    expect shows(tab, "we missed you", passes) and tab.is_visible("Undo")
  }

  tab.reload()
  expect shows(tab, "we missed you", "27")
}

test "with nothing to undo or redo, the flight goes on" {
  tab = open("/")
  tab.type("Message", "we missed you")
  tab.click("Fly it")
  for key in ["ctrl+z", "ctrl+shift+z"] { tab.press(key) }
  wait(2500ms)
  expect shows(tab, "we missed you", "26") and tab.is_visible("Pause") and clock(tab) == "0:02"
}

const history_keys = ["ctrl+z", "ctrl+shift+z", "ctrl+y"]

// The browser has one history for all of a page's fields, and can use it wherever the focus is.
test "outside Message, no key for Undo or Redo changes the words, or takes the focus there" {
  set_time_limit(2m)
  tab = open("/")
  tab.type("Message", "hi jo")
  tab.press("ctrl+z")  // There's now typing to undo, and to redo.
  words = tab.value("Message")
  tab.click(each("Write", "Fly it"))
  is_sending = each(false, true)
  if is_sending {
    tab.click("Send it")
    tab.type("Who's it from?", "Al")
  }

  for place in if is_sending {
    ["Who's it from?", "Link", "Close"]
  } else {
    ["Wind", "Night", "Draw"]
  } {
    for key in history_keys {
      for _ in 0..3 {
        tab.press_in(place, key)
        expect listed(tab) == [words.trim()]
        expect tab.count(css("#message:focus")) == 0
      }
    }
  }
}

fn press_keys_for(tab: BrowserTab, text: Str) {
  for char in text.chars {
    tab.press(if char == ' ' { "space" } else { "{char}" })
  }
}

const undo_twice_and_redo = ["ctrl+z", "ctrl+z", "ctrl+shift+z"]

// Presses each key in Message, and returns what it then says.
fn messages_after(tab: BrowserTab, keys: [Str]) -> List<Text> {
  tab.click("Message")
  keys.map(key => {
    tab.press(key)
    tab.value("Message")
  })
}

test "in Message, Undo and Redo don't bring in a removed scene's words" {
  tab = open_empty()
  tab.click("Add a scene")
  tab.type("Message", "second")
  tab.click("Scene 1: Empty")
  tab.type("Message", "first")
  tab.click("Remove scene 1")
  for message in messages_after(tab, undo_twice_and_redo) { expect "second".starts_with(message) }
}

test "in Message, Undo and Redo don't repeat the words that came before a heart" {
  tab = open("/")
  tab.click("Add a scene")
  tab.type("Message", "hello")
  tab.click("Add a heart")
  for message in messages_after(tab, undo_twice_and_redo) { expect "hello♥".starts_with(message) }
}

test "in Message, ordinary typing can be undone and redone" {
  tab = open("/")
  tab.press_in("Message", "end")
  press_keys_for(tab, " sam")
  tab.press("ctrl+z")
  undone = tab.value("Message")
  expect undone.starts_with("Welcome home ♥") and "Welcome home ♥ sa".starts_with(undone)
  tab.press(each("ctrl+shift+z", "ctrl+y"))
  expect tab.value("Message") == "Welcome home ♥ sam"
}

test "in Message, Undo leaves the caret where the words changed" {
  tab = open("/")
  tab.type("Message", "é♥ jo")
  for key in ["left", "left", "x", "end", "ctrl+z", "y"] { tab.press(key) }
  expect tab.value("Message") == "é♥ yjo"
}

test "typing can still be undone after a stroke, and during a flight" {
  tab = open("/")
  tab.type("Message", "hi jo")
  draw(tab, [(100.0, 560.0), (300.0, 560.0)])
  for button in ["Undo", "Redo", "Scene 1: hi jo", "Fly it"] { tab.click(button) }
  tab.press_in("Message", "ctrl+z")
  expect shows(tab, "hi", "5") and tab.is_visible("Undo")
}

// The ways that Message can change, or come to be another scene's, with no typing.
type Turn = heart | choose(Int) | swap | remove | undo | redo | swap_elsewhere(is_heard: Bool)

fn take_turn(tab: BrowserTab, turn: Turn) {
  match turn {
    :heart => tab.click("Add a heart")
    :choose(scene) => tab.click("Scene {scene}: z")
    :swap => {
      tab.focus(css(".sortable-row:last-child .sortable-handle"))
      move_by_keys(tab, -1)
    }
    :remove => tab.click("Remove scene 1")
    :undo => tab.click("Undo")
    :redo => tab.click("Redo")
    :swap_elsewhere(is_heard) => {
      swapped = Greeting { scenes: saved_draft(tab).scenes.reversed() }
      save_elsewhere(tab, swapped, is_heard: is_heard)
    }
  }
}

// Both scenes say "z" before each turn, so only their colors and their pasts tell them apart.
test "in Message, Undo and Redo only ever bring back words that this scene has had" {
  set_time_limit(2m)
  tab = open("/")
  tab.type("Message", "z")
  tab.click("Add a scene")
  tab.click("Gold")
  turns: List<Turn> = [
    :heart, :choose(1), :swap, :undo, :choose(1), :redo, :remove, :undo, :redo, :undo,
    :swap_elsewhere(true), :swap_elsewhere(false),
  ]

  for turn in turns {
    is_gold = has_smoke(tab, "Gold")
    for words in [if is_gold { "g" } else { "w" }, "z"] { tab.type("Message", words) }
    take_turn(tab, turn)
    for key in ["ctrl+z", "ctrl+z", "ctrl+z", "ctrl+shift+z", "ctrl+y"] {
      tab.press_in("Message", key)
      for scene in saved_draft(tab).scenes {
        had: List<Text> = if scene.smoke == :gold {
          ["", "g", "z", "z♥"]
        } else {
          ["Welcome home ♥", "w", "z"]
        }

        expect had.has(scene.message)
      }
    }

    tab.type("Message", "z")
  }
}

test "in the friend's preview, Ctrl+Z leaves the draft and its Undo alone" {
  set_time_limit(2m)
  tab = open("/")
  tab.type("Message", "hi jo")
  draw(tab, [(100.0, 560.0), (300.0, 560.0)])
  expect pass_count(tab) == "7"
  for control in ["Send it", "See what they'll see", "Look up"] { tab.click(control) }
  tab.press("ctrl+z")
  wait(2500ms)
  expect tab.is_visible("Pause") and clock(tab) == "0:02"
  skip(tab)
  expect sky_says(tab) == "Written in the sky: HI JO, and a drawing"
  tab.click("Write one back")
  expect tab.is_visible("Pause") and caption(tab).starts_with("Pass")
  tab.click("Write")
  expect pass_count(tab) == "7"
  tab.click("Undo")
  expect pass_count(tab) == "6"
}

test "in Message, Undo goes back a word at a time, and starts afresh when a scene is added" {
  set_time_limit(2m)
  tab = open("/")
  tab.press_in("Message", "ctrl+a")
  press_keys_for(tab, "we missed you")
  undone = messages_after(tab, ["ctrl+z", "ctrl+z", "ctrl+z", "ctrl+z", "ctrl+y"])
  expect undone == ["we missed", "we", "Welcome home ♥", "Welcome home ♥", "we"]
  tab.click("Add a scene")
  tab.click("Scene 1: we")
  expect messages_after(tab, ["ctrl+z", "ctrl+y"]) == ["we", "we"]
}
