import test_tabs { css, wait }
import ../greetings { flight_of, telling, three_scenes }
import ../link
import ../pace { Schedule }
import ../tabs {
  chosen, clock, draw, figures, fly_scenes, has_smoke, is_marked, listed, move_by_keys, open,
  open_touch_screen, open_with_scenes, point_on_board, sky_says, tank_level, write_scenes,
}

with test_tabs

// The wind is 4.5 m a second, and the scenes take 41.7, 25.8 and 31.9 seconds to write.
test "three scenes each have their own figures, and are all in the link" {
  tab = open_with_scenes(["Welcome home", "Siobhán!", "We missed you"])
  tab.click("Rose")
  expect figures(tab) == ["26", "2:04", "144 m", "2:24"]
  tab.click("Scene 2: Siobhán!")
  tab.click("Gold")
  expect figures(tab) == ["18", "1:21", "116 m", "2:24"] and tab.value("Message") == "Siobhán!"
  tab.click("Scene 1: Welcome home")
  expect figures(tab) == ["32", "0:43", "188 m", "2:24"] and has_smoke(tab, "White")
  tab.click("Send it")
  tab.type("Who's it from?", "Al")
  expect link.decode(tab.value("Link").cut('#').1 else "") == three_scenes
}

test "a new scene comes after the chosen one, empty and in the same color" {
  tab = open_with_scenes(["A", "B"])
  tab.click("Scene 1: A")
  tab.click("Rose")
  draw(tab, [(100.0, 100.0), (200.0, 100.0)])
  tab.click("Add a scene")
  expect listed(tab) == ["A", "Empty", "B"] and chosen(tab) == "Scene 2: Empty"
  expect has_smoke(tab, "Rose") and tab.value("Message") == ""
  expect tab.is_disabled("Erase the drawing") and not is_marked(tab, 150.0, 100.0)
}

test "the plan, drawing, erasing and warnings are the chosen scene's" {
  tab = open_with_scenes(["T", "猫"])
  draw(tab, [(100.0, 100.0), (200.0, 100.0)])
  expect is_marked(tab, 130.0, 100.0) and not is_marked(tab, 540.0, 190.0)
  expect tab.count(css(".warning")) == 1 and sky_says(tab) == "The flight plan for a drawing"
  tab.click("Scene 1: T")
  expect is_marked(tab, 540.0, 190.0) and not is_marked(tab, 130.0, 100.0)
  expect tab.count(css(".warning")) == 0 and sky_says(tab) == "The flight plan for T"
  tab.click("Add a star")
  draw(tab, [(100.0, 500.0), (200.0, 500.0)])
  tab.click("Erase the drawing")
  tab.click("Scene 2: 猫")
  expect is_marked(tab, 130.0, 100.0) and listed(tab) == ["T★", "猫"]
}

test "an empty scene stays in the draft, but isn't flown" {
  tab = open_with_scenes(["Hi", "", "Jo"])
  expect fly_scenes(tab, 2) == ["HI", "JO"]
  tab.click("Scene 2: Empty")
  length = pace.clock(Schedule.of(flight_of(telling(["Hi", "Jo"])), :leisurely).waited_at_end())
  expect tab.has_text(css(".hint"), "This scene is empty") and figures(tab) == [length]
  tab.reload()
  expect listed(tab) == ["Hi", "Empty", "Jo"] and tab.is_enabled("Add a scene")
  tab.click("Add a scene")
  expect listed(tab).size == 4 and tab.is_disabled("Add a scene")
  for name in ["Scene 1: Hi", "Scene 4: Jo"] {
    expect tab.is_enabled("Fly it") and tab.is_enabled("Send it")
    tab.click(name)
    tab.type("Message", "")
  }

  expect tab.is_disabled("Fly it") and tab.is_disabled("Send it")
}

test "all four scenes are flown" {
  expect fly_scenes(open_with_scenes(["A", "B", "C", "D"]), 4) == ["A", "B", "C", "D"]
}

test "a stroke is dropped if another scene is chosen before it ends" {
  tab = open_with_scenes(["A", "B"])
  point_on_board(tab, 100.0, 100.0)
  tab.pointer_down()
  point_on_board(tab, 300.0, 100.0)
  tab.press_in("Scene 1: A", "enter")
  tab.pointer_up()
  expect chosen(tab) == "Scene 1: A" and tank_level(tab) == "1"
}

test "the only scene can't be removed, and the keyboard never loses its place" {
  tab = open("/")
  expect tab.is_disabled("Remove scene 1")
  for _ in 0..3 { tab.press_in("Add a scene", "enter") }
  expect tab.is_focused("Scene 4: Empty")
  for scene in [4, 3, 2] { tab.press_in("Remove scene {scene}", "enter") }
  expect tab.is_focused("Scene 1: Welcome home ♥") and tab.is_disabled("Remove scene 1")
}

test "a scene that's moved to the last place keeps the focus, and can be moved again" {
  (scenes, at_end, moved_back) = each(("a b", "b a", "a b"), ("a b c", "b c a", "b a c"))
  tab = open_with_scenes(scenes.words().list())
  tab.focus("Move a")
  move_by_keys(tab, listed(tab).size - 1)
  expect listed(tab).join(" ") == at_end and tab.is_focused("Move a")
  move_by_keys(tab, -1)
  expect listed(tab).join(" ") == moved_back
}

test "however many scenes there are, every move keeps the focus on the scene that moved" {
  set_time_limit(2m)
  count = each(2, 3, 4)
  tab = open_with_scenes(["I", "L", "T", "V"][..count])
  for from in 0..count {
    for to in 0..count {
      var order = listed(tab)
      name = order.remove(from)
      order.insert(to, name)
      tab.focus("Move {name}")
      move_by_keys(tab, to - from)
      expect listed(tab) == order and tab.is_focused("Move {name}")
    }
  }
}

test "a scene can be dragged to another place" {
  tab = open_with_scenes(["A", "B", "C"])
  tab.drag("Move C", "Move A")
  expect listed(tab) == ["C", "A", "B"] and chosen(tab) == "Scene 1: C"
}

test "on a phone, scenes are chosen and moved by touch, clear of the sky" {
  tab = open_touch_screen(320, 800)
  write_scenes(tab, ["A", "B", "W".repeat(12), "D"])
  tab.tap("Scene 1: A")
  expect tab.value("Message") == "A"
  tab.tap("Move B")
  tab.tap("Move A")
  expect listed(tab)[..2] == ["B", "A"]
  wait(1s)  // B is now under the finger, so a tap at once would be taken for a double one.
  tab.tap("Move B")
  tab.tap("Scene 4: D")
  expect listed(tab)[3] == "B" and chosen(tab) == "Scene 4: B"
  wait(1s)
  expect not tab.overflows_horizontally(css("html"))
  expect not tab.bounding_box(css(".storyboard")).overlaps(tab.bounding_box(css("canvas")))
}

test "in a short window, four scenes don't push Fly it out of sight" {
  tab = open_with_scenes(["A", "B", "C", "D"])
  tab.resize(1000, 600)
  button = tab.bounding_box("Fly it")
  expect button.y + button.height <= 600.0
}

test "a new color for a later scene doesn't stop the flight" {
  tab = open_with_scenes(["A", "B"])
  tab.click("Fly it")
  tab.type("Time", "20")
  tab.click("Gold")
  expect clock(tab) == "0:20"
}
