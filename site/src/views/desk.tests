import test_tabs { BrowserTab, css, open_blank_tab, wait }
import ../drawing { Stroke }
import ../greeting { Greeting, Scene }
import ../tabs {
  caption, draw, figures, hint, is_marked, listed, on_canvas, open, open_empty, open_touch_screen,
  pass_count, point_on_board, save_elsewhere, skip, tank_level, tick_mark, use_up_tank,
}

with test_tabs

test "a drawn stroke is split at its corner, and flown where it was drawn" {
  tab = open_empty()
  draw(tab, tick_mark)
  expect pass_count(tab) == "2"
  tab.click("Fly it")
  skip(tab)
  expect is_marked(tab, 350.0, 325.0) and is_marked(tab, 550.0, 275.0)
  expect not is_marked(tab, 450.0, 220.0)
}

// The upright is flown first. The long strokes after it take about 10 seconds, at 7.5 m a second.
test "the first stroke is smoked upwind, and has drifted into place when the last one ends" {
  tab = open_empty()
  draw(tab, [(250.0, 350.0), (250.0, 150.0)])
  for y in [150.0, 230.0, 310.0] { draw(tab, [(400.0, y), (1050.0, y)]) }
  (wind, upwind) = each(("5", -1.0), ("-5", 1.0))
  tab.type("Wind", wind)
  head_start = figures(tab)[2].cut(' ').0.to_int() else 0
  expect 70 < head_start < 90
  tab.click("Fly it")
  tab.type("Time", "4")
  expect is_marked(tab, 250.0 + upwind * F64(head_start - 7), 250.0)
  expect not is_marked(tab, 250.0, 250.0)
  skip(tab)
  expect is_marked(tab, 250.0, 250.0) and is_marked(tab, 700.0, 310.0)
  expect not is_marked(tab, 250.0 + upwind * F64(head_start - 7), 250.0)
}

test "strokes can be undone, redone and erased, and erasing can be undone" {
  tab = open_empty()
  expect tab.is_disabled("Undo") and tab.is_disabled("Erase the drawing")
  draw(tab, tick_mark)
  draw(tab, [(900.0, 300.0)])
  expect pass_count(tab) == "3"
  tab.click("Undo")
  expect pass_count(tab) == "2"
  tab.press("ctrl+shift+z")
  expect pass_count(tab) == "3" and tab.is_disabled("Redo")
  tab.click("Erase the drawing")
  expect pass_count(tab) == "0"
  tab.press("ctrl+z")
  expect pass_count(tab) == "3"
}

test "nothing is drawn from outside the frame, or on a flight that's being watched" {
  tab = open_empty()
  draw(tab, [(600.0, -50.0), (600.0, 300.0)])
  expect pass_count(tab) == "0"
  tab.type("Message", "I")
  tab.click("Fly it")
  draw(tab, tick_mark)
  expect pass_count(tab) == "1" and tab.is_visible("Pause")
}

test "a stroke shows as it's drawn, and is dropped if the flight starts first" {
  tab = open_empty()
  tab.type("Message", "I")
  point_on_board(tab, 100.0, 100.0)
  tab.pointer_down()
  point_on_board(tab, 300.0, 100.0)
  expect is_marked(tab, 200.0, 100.0)
  tab.press_in("Fly it", "enter")
  tab.pointer_up()
  expect pass_count(tab) == "1" and caption(tab) == "Here comes the plane"
}

fn touch(tab: BrowserTab, x: F64, y: F64, finger: Int) {
  (across, down) = on_canvas(tab, x, y)
  tab.finger_down(css("canvas"), across, down, finger: finger)
  tab.finger_move(css("canvas"), across + 80.0, down, finger: finger)
}

test "a second finger is ignored, and a canceled touch leaves nothing" {
  tab = open_touch_screen(1000, 700)
  tab.type("Message", "")
  touch(tab, 100.0, 100.0, 1)
  touch(tab, 100.0, 300.0, 2)
  tab.finger_up(finger: 2)
  expect pass_count(tab) == "0"
  tab.finger_up(finger: 1)
  expect pass_count(tab) == "1"
    and is_marked(tab, 150.0, 100.0)
    and not is_marked(tab, 150.0, 300.0)
  touch(tab, 600.0, 200.0, 1)
  tab.cancel_touch()
  expect pass_count(tab) == "1" and not is_marked(tab, 650.0, 200.0)
}

test "drawing stops when the tank is empty, until a stroke is undone" {
  tab = open_empty()
  use_up_tank(tab)
  expect tab.has_text(css(".hint"), "The smoke tank is empty.")
  expect tank_level(tab) == "0"
  when_full = pass_count(tab)
  draw(tab, tick_mark)
  expect pass_count(tab) == when_full
  tab.click("Undo")
  draw(tab, tick_mark)
  expect pass_count(tab) == "2"
}

test "when Undo wouldn't take back a stroke, an empty tank says where the smoke went" {
  set_time_limit(2m)
  tab = open_empty()
  use_up_tank(tab)
  expect hint(tab) == "The smoke tank is empty. Undo a stroke to draw more."
  tab.click("Add a scene")
  advice = "The smoke tank is empty. Erase the drawing in scene 1 to draw more."
  expect hint(tab) == advice
  tab.reload()
  for scene in ["Scene 2: Empty", "Scene 1: A drawing"] {
    tab.click(scene)
    expect hint(tab) == advice
  }

  tab.click("Erase the drawing")
  tab.click("Scene 2: Empty")
  draw(tab, tick_mark)
  expect pass_count(tab) == "2"
}

// Scene B leaves just enough smoke for a dot, which is then drawn in C. A nudge of 0x88 goes
// nowhere.
fn open_with_empty_tank() -> BrowserTab {
  drawing = [Stroke { x: 50, y: 50, nudges: List.filled(1560, u8(0x88)) }]
  scenes = [Scene { message: "A" }, Scene { message: "B", drawing }, Scene { message: "C" }]
  tab = open("/")
  save_elsewhere(tab, Greeting { scenes })
  tab.click("Scene 3: C")
  draw(tab, [(100.0, 500.0)])
  tab
}

test "whatever has happened since the tank ran out, its hint frees smoke, and loses no scene" {
  set_time_limit(2m)
  (steps, advice) = each(
    ("Scene 1: A", "Undo a stroke"),
    ("Undo, Redo", "Undo a stroke"),
    ("Erase the drawing, Undo", "Undo a stroke"),
    ("Add a scene, Undo", "Undo a stroke"),
    ("Add a scene", "Erase the drawing in scene 2"),
    ("Scene 1: A, Remove scene 1", "Erase the drawing in scene 1"),
    ("Move A, Move C", "Erase the drawing in scene 1"),
    ("reload, Scene 1: A", "Erase the drawing in scene 2"),
    ("reload, Scene 3: C", "Erase the drawing in scene 3"),
    ("reload, Scene 3: C, Erase the drawing, Undo", "Erase the drawing in scene 3"),
  )
  tab = open_with_empty_tank()
  for step in steps.split_text(", ") {
    if step == "reload" { tab.reload() } else { tab.click(step) }
  }

  said = hint(tab)
  scenes = listed(tab)
  if said.words().list().find_where(word => word == "scene") is some(at) {
    number = said.words().list()[at + 1].to_int() else panic("a scene has a number")
    tab.click("Scene {number}: {scenes[number - 1]}")
    tab.click("Erase the drawing")
  } else {
    tab.click("Undo")
  }

  expect hint(tab).starts_with("Draw inside") and listed(tab) == scenes
  expect said == "The smoke tank is empty. {advice} to draw more."
}
