import test_tabs { css, wait }
import ../tabs {
  caption, clock, color_on_board, draw, figures, is_marked, is_plane_red, open, open_empty,
  save_picture, skip,
}

with test_tabs

test "the flight can be paused and carried on, at another speed" {
  tab = open("/")
  tab.type("Time", "3")
  wait(2s)
  expect clock(tab) == "0:03"
  tab.click("Play")
  wait(2600ms)
  tab.click("Pause")
  wait(2s)
  expect clock(tab) == "0:05"
  tab.type("Time", "5")
  tab.click("Speed 1×")
  tab.click("Play")
  wait(2300ms)
  expect clock(tab) == "0:09"
}

test "the message lines up, softens into clouds, and can be watched again" {
  tab = open("/")
  skip(tab)
  expect caption(tab) == "All lined up"
  tab.click("Speed 1×")
  tab.click("Speed 2×")
  tab.click("Play")
  wait(2s)
  expect caption(tab) == "Softening into clouds"
  wait(4s)
  expect caption(tab) == "Only clouds now"
  tab.click("Watch again")
  expect (caption(tab), clock(tab)) == ("Here comes the plane", "0:00")
}

test "the plane waits while the tab is hidden" {
  tab = open("/")
  tab.type("Time", "3")
  tab.click("Play")
  wait(300ms)
  tab.hide()
  wait(1m)
  tab.show()
  wait(300ms)
  expect clock(tab) == "0:03"
}

test "the route shows where the message will end up" {
  tab = open("/")
  tab.type("Message", "I")
  tab.click("Fly it")
  tab.click("Pause")
  bare = color_on_board(tab, 600.0, 300.0)
  tab.click("Show the route")
  expect color_on_board(tab, 600.0, 300.0).r > bare.r + 40
  tab.click("Show the route")
  expect color_on_board(tab, 600.0, 300.0) == bare
}

test "the sky can be saved as a picture" {
  set_time_limit(2m)
  tab = open("/")
  skip(tab)
  picture = save_picture(tab)
  expect picture.name == "skywriting.png" and picture.body[1..4] == "PNG".bytes
  expect F64(picture.body.be32(16) else 0) == tab.bounding_box(css("canvas")).width
}

// The plane enters 424 meters to the left of the board, level with the first line, and flies 240
// meters a second. So it reaches that line at 2.6 seconds, and leaves it at 5.9.
test "the plane is painted upwind, at the head of its smoke, and the caption follows it" {
  tab = open_empty()
  for y in [380.0, 300.0, 220.0] { draw(tab, [(200.0, y), (1000.0, y)]) }
  tab.type("Wind", "5")
  head_start = figures(tab)[2].cut(' ').0.to_float() else 0.0
  tab.click("Fly it")
  tab.type("Time", "4")
  expect caption(tab) == "Pass 1 of 3 · smoke on"
  plane_x = 536.0 - (head_start - 7.5 * 1.4)
  expect is_plane_red(color_on_board(tab, plane_x + 7.0, 380.0))
  expect is_marked(tab, plane_x - 120.0, 380.0) and not is_marked(tab, plane_x + 40.0, 380.0)
  tab.type("Time", "6.2")
  expect caption(tab) == "Pass 2 of 3 · turning"
}
