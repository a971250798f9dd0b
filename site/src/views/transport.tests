import test_tabs { becomes_true, css, wait }
import ../tabs { caption, clock, color_on_board, open }

with test_tabs

test "the flight can be paused and carried on, at another speed" {
  tab = open("/")
  tab.type("Time", "3")
  wait(2s)
  expect clock(tab) == "0:03"
  tab.click("Play")
  wait(2600ms)
  tab.click("Pause")
  wait(2s)
  expect clock(tab) == "0:05"
  tab.type("Time", "5")
  tab.click("Speed 1×")
  tab.click("Play")
  wait(2300ms)
  expect clock(tab) == "0:09"
}

test "the message lines up, softens into clouds, and can be watched again" {
  tab = open("/")
  tab.click("Skip to the message")
  expect caption(tab) == "All lined up"
  tab.click("Speed 1×")
  tab.click("Speed 2×")
  tab.click("Play")
  wait(2s)
  expect caption(tab) == "Softening into clouds"
  wait(4s)
  expect caption(tab) == "Only clouds now"
  tab.click("Watch again")
  expect (caption(tab), clock(tab)) == ("Here comes the plane", "0:00")
}

test "the plane waits while the tab is hidden" {
  tab = open("/")
  tab.type("Time", "3")
  tab.click("Play")
  wait(300ms)
  tab.hide()
  wait(1m)
  tab.show()
  wait(300ms)
  expect clock(tab) == "0:03"
}

test "the route shows where the message will end up" {
  tab = open("/")
  tab.type("Message", "I")
  tab.click("Fly it")
  tab.click("Pause")
  bare = color_on_board(tab, 600.0, 300.0)
  tab.click("Show the route")
  expect color_on_board(tab, 600.0, 300.0).r > bare.r + 40
  tab.click("Show the route")
  expect color_on_board(tab, 600.0, 300.0) == bare
}

test "the sky can be saved as a picture" {
  tab = open("/")
  tab.click("Skip to the message")
  tab.click("Save a picture")
  expect becomes_true(5s, () => not tab.downloads().is_empty())
  [picture] = tab.downloads() else panic("one click saves one picture")
  expect picture.name == "skywriting.png" and picture.body[1..4] == "PNG".bytes
  expect F64(picture.body.be32(16) else 0) == tab.bounding_box(css("canvas")).width
}
