import test_tabs { css, wait }
import ../greeting { Greeting }
import ../greetings { flight_of, telling, three_scenes }
import ../tabs {
  address_of, caption, clock, clock_and_length, color_on_board, draw, figures, is_marked,
  is_plane_red, look_up_at, open, open_empty, save_picture, skip,
}

with test_tabs

test "the flight can be paused and carried on, at another speed" {
  tab = open("/")
  tab.type("Time", "3")
  wait(2s)
  expect clock(tab) == "0:03"
  tab.click("Play")
  wait(2600ms)
  tab.click("Pause")
  wait(2s)
  expect clock(tab) == "0:05"
  tab.type("Time", "5")
  tab.click("Speed 1×")
  tab.click("Play")
  wait(2300ms)
  expect clock(tab) == "0:09"
}

test "the message lines up, softens into clouds, and can be watched again" {
  tab = open("/")
  skip(tab)
  expect caption(tab) == "All lined up"
  tab.click("Speed 1×")
  tab.click("Speed 2×")
  tab.click("Play")
  wait(2s)
  expect caption(tab) == "Softening into clouds"
  wait(4s)
  expect caption(tab) == "Only clouds now"
  tab.click("Watch again")
  expect (caption(tab), clock(tab)) == ("Here comes the plane", "0:00")
}

test "the plane waits while the tab is hidden" {
  tab = open("/")
  tab.type("Time", "3")
  tab.click("Play")
  wait(300ms)
  tab.hide()
  wait(1m)
  tab.show()
  wait(300ms)
  expect clock(tab) == "0:03"
}

test "the route shows where the message will end up" {
  tab = open("/")
  tab.type("Message", "I")
  tab.click("Fly it")
  tab.click("Pause")
  bare = color_on_board(tab, 600.0, 300.0)
  tab.click("Show the route")
  expect color_on_board(tab, 600.0, 300.0).r > bare.r + 40
  tab.click("Show the route")
  expect color_on_board(tab, 600.0, 300.0) == bare
}

test "the sky can be saved as a picture" {
  set_time_limit(2m)
  tab = open("/")
  skip(tab)
  picture = save_picture(tab)
  expect picture.name == "skywriting.png" and picture.body[1..4] == "PNG".bytes
  expect F64(picture.body.be32(16) else 0) == tab.bounding_box(css("canvas")).width
}

// The plane enters 424 meters to the left of the board, level with the first line, and flies 240
// meters a second. So it reaches that line at 2.6 seconds, and leaves it at 5.9.
test "the plane is painted upwind, at the head of its smoke, and the caption follows it" {
  tab = open_empty()
  for y in [380.0, 300.0, 220.0] { draw(tab, [(200.0, y), (1000.0, y)]) }
  tab.type("Wind", "5")
  head_start = figures(tab)[2].cut(' ').0.to_float() else 0.0
  tab.click("Fly it")
  tab.type("Time", "4")
  expect caption(tab) == "Pass 1 of 3 · smoke on"
  plane_x = 536.0 - (head_start - 7.5 * 1.4)
  expect is_plane_red(color_on_board(tab, plane_x + 7.0, 380.0))
  expect is_marked(tab, plane_x - 120.0, 380.0) and not is_marked(tab, plane_x + 40.0, 380.0)
  tab.type("Time", "6.2")
  expect caption(tab) == "Pass 2 of 3 · turning"
}

// The slider's thumb is 16 pixels wide.
test "the slider covers the whole show, and marks each lineup" {
  tab = look_up_at(three_scenes)
  expect tab.attribute("Time", "max") == "145"
  slider = tab.bounding_box("Time")
  marks = tab.bounding_boxes(css(".marks span"))
  expect marks.size == 3
  for i, seconds_waited in [43.9, 81.2, 124.4] {
    place = slider.x + 8.0 + (slider.width - 16.0) * seconds_waited / 145.0
    expect (marks[i].x + 1.0).is_near(place, 2.0) and marks[i].overlaps(slider)
  }
}

// The slider stops at every sixth tick, so a lineup can be on a stop, near one or midway.
test "the slider's keys stop at a lineup, and go on past it both ways" {
  set_time_limit(2m)
  greetings = List.filled_by(46, i => Greeting { ..telling(["T", "I"]), limit: 15 + i })
  for ticks_past_stop in [0, 2, 3, 4] {
    greeting = greetings.first_where(it => flight_of(it).lineup_tick(0) % 6 == ticks_past_stop)
    tab = look_up_at(greeting else panic("some turn lines it up then"))
    skip(tab)
    at_lineup = tab.value("Time")
    for (away, back, is_lined_up) in [("left", "right", false), ("right", "left", true)] {
      tab.press_in("Time", away)
      expect tab.value("Time") != at_lineup and caption(tab).ends_with("lined up") == is_lined_up
      tab.press_in("Time", back)
      expect tab.value("Time") == at_lineup and caption(tab) == "Scene 1 of 2 · All lined up"
    }

    tab.close()
  }
}

test "the caption fits any window, and the sky keeps its size" {
  set_time_limit(2m)
  tab = open(address_of(three_scenes))
  tab.resize(each(320, 390, 560, 640), 600)
  sky = tab.bounding_box(css("canvas"))
  tab.click("Look up")
  for time in ["0", "40", "43.9", "135"] {
    tab.type("Time", time)
    expect not tab.overflows_horizontally(css(".progress"))
    expect tab.bounding_box(css("canvas")) == sky
  }
}

test "the speed goes round from 1× to ½×, and is kept from one flight to the next" {
  set_time_limit(2m)
  tab = open("/")
  tab.type("Message", "Hi Jo")
  tab.click("Quick")
  tab.click("Fly it")
  for speed in ["1×", "2×", "4×"] { tab.click("Speed {speed}") }
  expect tab.is_visible("Speed ½×")
  tab.click("Write")
  tab.set_frame_rate(10)
  tab.click("Fly it")
  expect tab.is_visible("Speed ½×")
  wait(9300ms)
  expect caption(tab).starts_with("Pass 6 of 6")
  wait(400ms)
  expect (caption(tab), clock_and_length(tab)) == ("All lined up", "0:04 / 0:24")
  tab.click("Speed ½×")
  expect tab.is_visible("Speed 1×")
}
