// Choosing a pace, and watching a greeting that was sent at a faster one.
import codec
import test_tabs { css, wait }
import ../greeting { Greeting }
import ../greetings { flight_of, saying, three_scenes }
import ../link
import ../pace
import ../tabs {
  caption, clock, clock_and_length, draw, figures, is_marked, look_up_at, open, open_touch_screen,
  open_with_scenes, pace_of, pass_count, save_picture, saved_draft, shows_plane_of, skip, sky_says,
}

with test_tabs

test "the pace changes the times, and no other figure" {
  tab = open("/")
  expect pace_of(tab) == "Leisurely"
  for (pace, welcome, hi) in [
    ("Quick", "32, 0:14, 0 m, 0:34", "6, 0:04, 52 m, 0:24"),
    ("Brisk", "32, 0:21, 0 m, 0:41", "6, 0:07, 52 m, 0:27"),
    ("Leisurely", "32, 0:43, 0 m, 1:03", "6, 0:14, 52 m, 0:34"),
  ] {
    tab.type("Message", "Welcome home")
    tab.type("Wind", "0")
    tab.click(pace)
    expect pace_of(tab) == pace and figures(tab).join(", ") == welcome
    tab.type("Message", "Hi Jo")
    tab.type("Wind", "-3")
    expect figures(tab).join(", ") == hi
  }
}

test "a new pace goes back to Write, and neither Undo nor a reload changes it" {
  tab = open("/")
  tab.type("Message", "We missed you")
  tab.type("Wind", "0")
  tab.click("Fly it")
  wait(2s)
  tab.click("Leisurely")
  expect tab.is_visible("Pause")
  tab.click("Quick")
  expect not tab.is_visible("Pause") and tab.is_visible("Undo") and figures(tab)[1] == "0:11"
  draw(tab, [(100.0, 560.0), (300.0, 560.0)])
  tab.click("Brisk")
  expect pass_count(tab) == "27"
  tab.click("Undo")
  expect figures(tab)[..2] == ["26", "0:17"] and pace_of(tab) == "Brisk" and tab.is_disabled("Undo")
  tab.reload()
  expect figures(tab)[..2] == ["26", "0:17"] and pace_of(tab) == "Brisk"
  expect caption(tab).starts_with("Pass") and clock(tab) == "0:10"
}

test "the pace can be chosen by keyboard" {
  tab = open("/")
  tab.focus("Tightest turn")
  for key in ["tab", "tab", "space"] { tab.press(key) }
  expect pace_of(tab) == "Brisk"
  for key in ["tab", "enter"] { tab.press(key) }
  expect pace_of(tab) == "Quick" and tab.is_focused("Quick")
}

test "the pace can be chosen by touch, on a phone" {
  tab = open_touch_screen(320, 600)
  tab.tap("Quick")
  expect pace_of(tab) == "Quick" and not tab.overflows_horizontally(css("html"))
}

// At Quick, the view of the second closes in while it's written.
test "at Quick, a message lines up sooner, in just the same picture" {
  set_time_limit(3m)
  (message, times) = each(("Hi Jo", "0:04 / 0:24"), ("Welcome home", "0:14 / 0:34"))
  quick = look_up_at(Greeting { ..saying(message), pace: :quick })
  leisurely = look_up_at(Greeting { ..saying(message), pace: :leisurely }, browser: "phone")
  for tab in [quick, leisurely] { skip(tab) }
  expect (caption(quick), clock_and_length(quick)) == ("All lined up", times)
  is_same_picture = save_picture(quick).body == save_picture(leisurely).body
  expect is_same_picture
}

test "the friend gets the pace that was sent, and keeps their own" {
  set_time_limit(2m)
  author = open("/")
  author.type("Message", "Hi Jo")
  author.click("Brisk")
  author.click("Send it")
  author.type("Who's it from?", "Al")

  friend = open("/", browser: "phone")
  friend.click("Speed 1×")
  friend.click("Quick")
  friend.visit("/#{author.value("Link").cut('#').1 else ""}")
  friend.click("Look up")
  expect friend.is_visible("Speed 1×")
  wait(7s)
  expect caption(friend).starts_with("Pass 6 of 6") and not friend.is_visible("from Al")
  wait(1s)
  expect caption(friend) == "All lined up" and friend.is_visible("from Al")
  friend.click("Write one back")
  expect pace_of(friend) == "Quick"
}

test "the speed button works on top of the pace" {
  set_time_limit(2m)
  tab = look_up_at(Greeting { ..saying("Hi Jo"), pace: :brisk })
  tab.set_frame_rate(10)
  tab.click("Speed 1×")
  wait(3500ms)
  expect caption(tab).starts_with("Pass 6 of 6")
  wait(300ms)
  expect (caption(tab), clock_and_length(tab)) == ("All lined up", "0:07 / 0:27")
}

test "at Quick, the ending still takes its 20 seconds" {
  set_time_limit(2m)
  tab = look_up_at(Greeting { ..saying("I"), pace: :quick })
  skip(tab)
  tab.click("Play")
  wait(4750ms)
  expect caption(tab) == "All lined up" and is_marked(tab, 578.0, 300.0)
  wait(750ms)
  expect caption(tab) == "Softening into clouds"
  wait(14250ms)
  expect caption(tab) == "Softening into clouds"
  wait(750ms)
  expect caption(tab) == "Only clouds now" and tab.is_visible("Watch again")
}

test "the plane is painted where the pace has brought it, all through the closing in" {
  set_time_limit(2m)
  greeting = Greeting { ..saying("Welcome home"), breeze: 5, pace: :quick }
  (tab, flight) = (look_up_at(greeting), flight_of(greeting))
  for tenths in 10..150 by 15 { expect shows_plane_of(tab, flight, tenths, pace: :quick) }
  expect not shows_plane_of(tab, flight, 100, pace: :brisk)
}

// They line up at ticks 2,633, 4,869 and 7,473, and the 690 after each aren't hurried. That puts
// the last at 56.85 seconds, midway between two of the slider's stops.
const quick_lineups = [14.6, 34.7, 56.9]

test "Skip and the slider's marks go by the time that the friend waits" {
  tab = look_up_at(Greeting { ..three_scenes, pace: :quick })
  expect tab.attribute("Time", "max") == "77"
  (slider, marks) = (tab.bounding_box("Time"), tab.bounding_boxes(css(".marks span")))
  for i, time in ["0:14", "0:34", "0:56"] {
    skip(tab)
    expect caption(tab) == "Scene {i + 1} of 3 · All lined up"
    expect clock_and_length(tab) == "{time} / 1:16"
      and tab.attribute("Time", "aria-valuetext") == time
    expect tab.value("Time").to_float() == quick_lineups[i]
      and tab.is_visible("from Al") == (i == 2)
    place = slider.x + 8.0 + (slider.width - 16.0) * quick_lineups[i] / 77.0
    expect (marks[i].x + 1.0).is_near(place, 2.0)
  }
}

test "at Quick, a scene has five seconds, and the next one's words wait until it lines up" {
  tab = look_up_at(Greeting { ..three_scenes, pace: :quick })
  for (time, expected, says) in [
    ("14.5", "Scene 1 of 3 · Pass 32 of 32 · turning", "A small plane is writing in the sky"),
    ("14.6", "Scene 1 of 3 · All lined up", "Written in the sky: WELCOME HOME"),
    ("19.6", "Scene 1 of 3 · All lined up", "Written in the sky: WELCOME HOME"),
    ("19.7", "Scene 2 of 3 · Here comes the plane", "A small plane is writing in the sky"),
    ("26.1", "Scene 2 of 3 · Here comes the plane", "A small plane is writing in the sky"),
    ("26.2", "Scene 2 of 3 · Pass 1 of 18 · smoke on", "A small plane is writing in the sky"),
    ("34.7", "Scene 2 of 3 · All lined up", "Written in the sky: SIOBHÁN!"),
  ] {
    tab.type("Time", time)
    expect (caption(tab), sky_says(tab)) == (expected, says)
  }
}

test "at Brisk, the figures and Skip pass over an empty scene" {
  set_time_limit(2m)
  author = open_with_scenes(["Welcome home", "", "Força, irmão"])
  author.click("Brisk")
  expect figures(author) == ["29", "0:51", "161 m", "1:11"]
  friend = look_up_at(saved_draft(author), browser: "phone")
  for (scene, time) in [(1, "0:21"), (2, "0:51")] {
    skip(friend)
    expect (caption(friend), clock(friend)) == ("Scene {scene} of 2 · All lined up", time)
  }
}
