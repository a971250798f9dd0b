import test_tabs { BrowserTab, css }
import ../tabs {
  caption, draw, figures, is_marked, on_canvas, open_empty, open_touch_screen, pass_count,
  point_on_board, skip, tick_mark,
}

with test_tabs

test "a drawn stroke is split at its corner, and flown where it was drawn" {
  tab = open_empty()
  draw(tab, tick_mark)
  expect pass_count(tab) == "2"
  tab.click("Fly it")
  skip(tab)
  expect is_marked(tab, 350.0, 325.0) and is_marked(tab, 550.0, 275.0)
  expect not is_marked(tab, 450.0, 220.0)
}

// The upright is flown first. The long strokes after it take about 10 seconds, at 7.5 m a second.
test "the first stroke is smoked upwind, and has drifted into place when the last one ends" {
  tab = open_empty()
  draw(tab, [(250.0, 350.0), (250.0, 150.0)])
  for y in [150.0, 230.0, 310.0] { draw(tab, [(400.0, y), (1050.0, y)]) }
  (wind, upwind) = each(("5", -1.0), ("-5", 1.0))
  tab.type("Wind", wind)
  head_start = figures(tab)[2].cut(' ').0.to_int() else 0
  expect 70 < head_start < 90
  tab.click("Fly it")
  tab.type("Time", "4")
  expect is_marked(tab, 250.0 + upwind * F64(head_start - 7), 250.0)
  expect not is_marked(tab, 250.0, 250.0)
  skip(tab)
  expect is_marked(tab, 250.0, 250.0) and is_marked(tab, 700.0, 310.0)
  expect not is_marked(tab, 250.0 + upwind * F64(head_start - 7), 250.0)
}

test "nothing is drawn from outside the frame, or on a flight that's being watched" {
  tab = open_empty()
  draw(tab, [(600.0, -50.0), (600.0, 300.0)])
  expect pass_count(tab) == "0"
  tab.type("Message", "I")
  tab.click("Fly it")
  draw(tab, tick_mark)
  expect pass_count(tab) == "1" and tab.is_visible("Pause")
}

test "a stroke shows as it's drawn, and is dropped if the flight starts first" {
  tab = open_empty()
  tab.type("Message", "I")
  point_on_board(tab, 100.0, 100.0)
  tab.pointer_down()
  point_on_board(tab, 300.0, 100.0)
  expect is_marked(tab, 200.0, 100.0)
  tab.press_in("Fly it", "enter")
  tab.pointer_up()
  expect pass_count(tab) == "1" and caption(tab) == "Here comes the plane"
}

fn touch(tab: BrowserTab, x: F64, y: F64, finger: Int) {
  (across, down) = on_canvas(tab, x, y)
  tab.finger_down(css("canvas"), across, down, finger: finger)
  tab.finger_move(css("canvas"), across + 80.0, down, finger: finger)
}

test "a second finger is ignored, and a canceled touch leaves nothing" {
  tab = open_touch_screen(1000, 700)
  tab.type("Message", "")
  touch(tab, 100.0, 100.0, 1)
  touch(tab, 100.0, 300.0, 2)
  tab.finger_up(finger: 2)
  expect pass_count(tab) == "0"
  tab.finger_up(finger: 1)
  expect pass_count(tab) == "1"
    and is_marked(tab, 150.0, 100.0)
    and not is_marked(tab, 150.0, 300.0)
  touch(tab, 600.0, 200.0, 1)
  tab.cancel_touch()
  expect pass_count(tab) == "1" and not is_marked(tab, 650.0, 200.0)
}
