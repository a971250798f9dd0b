// What the page does when the smoke runs out.
import test_tabs { BrowserTab, css }
import ../drawing { Stroke }
import ../greeting { Greeting, Scene }
import ../tabs {
  draw, hint, listed, open, open_empty, pass_count, save_elsewhere, tank_level, tick_mark,
  use_up_tank,
}

with test_tabs

test "drawing stops when the tank is empty, until a stroke is undone" {
  tab = open_empty()
  use_up_tank(tab)
  expect tab.has_text(css(".hint"), "The smoke tank is empty.")
  expect tank_level(tab) == "0"
  when_full = pass_count(tab)
  draw(tab, tick_mark)
  expect pass_count(tab) == when_full
  tab.click("Undo")
  draw(tab, tick_mark)
  expect pass_count(tab) == "2"
}

test "when Undo wouldn't take back a stroke, an empty tank says where the smoke went" {
  set_time_limit(2m)
  tab = open_empty()
  use_up_tank(tab)
  expect hint(tab) == "The smoke tank is empty. Undo a stroke to draw more."
  tab.click("Add a scene")
  advice = "The smoke tank is empty. Erase the drawing in scene 1 to draw more."
  expect hint(tab) == advice
  tab.reload()
  for scene in ["Scene 2: Empty", "Scene 1: A drawing"] {
    tab.click(scene)
    expect hint(tab) == advice
  }

  tab.click("Erase the drawing")
  tab.click("Scene 2: Empty")
  draw(tab, tick_mark)
  expect pass_count(tab) == "2"
}

// Scene B leaves just enough smoke for a dot, which is then drawn in C. A nudge of 0x88 goes
// nowhere.
fn open_with_empty_tank() -> BrowserTab {
  drawing = [Stroke { x: 50, y: 50, nudges: List.filled(1560, u8(0x88)) }]
  scenes = [Scene { message: "A" }, Scene { message: "B", drawing }, Scene { message: "C" }]
  tab = open("/")
  save_elsewhere(tab, Greeting { scenes })
  tab.click("Scene 3: C")
  draw(tab, [(100.0, 500.0)])
  tab
}

test "whatever has happened since the tank ran out, its hint frees smoke, and loses no scene" {
  set_time_limit(2m)
  (steps, advice) = each(
    ("Scene 1: A", "Undo a stroke"),
    ("Undo, Redo", "Undo a stroke"),
    ("Erase the drawing, Undo", "Undo a stroke"),
    ("Add a scene, Undo", "Undo a stroke"),
    ("Add a scene", "Erase the drawing in scene 2"),
    ("Scene 1: A, Remove scene 1", "Erase the drawing in scene 1"),
    ("Move A, Move C", "Erase the drawing in scene 1"),
    ("reload, Scene 1: A", "Erase the drawing in scene 2"),
    ("reload, Scene 3: C", "Erase the drawing in scene 3"),
    ("reload, Scene 3: C, Erase the drawing, Undo", "Erase the drawing in scene 3"),
  )
  tab = open_with_empty_tank()
  for step in steps.split_text(", ") {
    if step == "reload" { tab.reload() } else { tab.click(step) }
  }

  said = hint(tab)
  scenes = listed(tab)
  if said.words().list().find_where(word => word == "scene") is some(at) {
    number = said.words().list()[at + 1].to_int() else panic("a scene has a number")
    tab.click("Scene {number}: {scenes[number - 1]}")
    tab.click("Erase the drawing")
  } else {
    tab.click("Undo")
  }

  expect hint(tab).starts_with("Draw inside") and listed(tab) == scenes
  expect said == "The smoke tank is empty. {advice} to draw more."
}
