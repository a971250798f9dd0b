// A friend watches a greeting that has several scenes.
import codec
import test_tabs { BrowserTab, TestColor, css, wait }
import ../camera { Camera }
import ../greeting { Greeting, Scene }
import ../greetings { flight_of, long_message, saying, strokes_of, telling, three_scenes }
import ../link
import ../tabs {
  camera_at_lineup, caption, clock, clock_and_length, color_on_board, is_marked, is_plane_red,
  look_up_at, open, save_picture, shows_plane_of, skip, sky_says,
}
import ../timeline

with test_tabs

fn announced(tab: BrowserTab) -> Text { tab.texts(css(".lined-up[role=status]")).join("") }

test "Skip stops at each lineup, and only the last is signed" {
  tab = look_up_at(three_scenes)
  expect caption(tab) == "Scene 1 of 3 · Here comes the plane" and announced(tab) == ""
  stops = [
    (1, "0:43", "WELCOME HOME"),
    (2, "1:21", "SIOBHÁN!"),
    (3, "2:04", "WE MISSED YOU"),
    (3, "2:04", "WE MISSED YOU"),
  ]
  for (scene, time, words) in stops {
    skip(tab)
    expect (caption(tab), clock(tab)) == ("Scene {scene} of 3 · All lined up", time)
    expect sky_says(tab) == "Written in the sky: {words}" and tab.is_visible("Play")
    expect announced(tab) == "Scene {scene} of 3 · {words}"
    expect tab.is_visible("from Al") == (scene == 3)
    expect tab.is_visible("Write one back") == (scene == 3)
  }

  tab.type("Time", "145")
  expect caption(tab) == "Scene 3 of 3 · Only clouds now"
  skip(tab)
  expect clock(tab) == "2:04"
}

// The first scene lines up at 43.88 seconds.
test "a scene becomes current when the one before has had its five seconds" {
  tab = look_up_at(three_scenes)
  tab.type("Time", "48.8")
  expect caption(tab) == "Scene 1 of 3 · All lined up"
  tab.type("Time", "48.9")
  expect caption(tab) == "Scene 2 of 3 · Here comes the plane"
  tab.type("Time", "55.8")
  expect caption(tab) == "Scene 2 of 3 · Pass 1 of 18 · smoke on"
  tab.type("Time", "81")
  expect sky_says(tab) == "A small plane is writing in the sky"
  expect announced(tab) == "Scene 1 of 3 · WELCOME HOME" and not tab.screen().contains("SIOBH")
}

// The sky's color in the middle of each of a scene's strokes.
fn colors_of(tab: BrowserTab, scene: Scene, camera: Camera) -> List<TestColor> {
  strokes_of(scene).map(stroke => {
    at = camera.to_screen(stroke[(stroke.size - 1) / 2].blend(stroke[stroke.size / 2], 0.5))
    tab.color_at(css("canvas"), at.x, at.y)
  })
}

fn is_white(color: TestColor) -> Bool { color.g > 200 and (color.g - color.b).abs() < 15 }
fn is_gold(color: TestColor) -> Bool { color.g > 180 and color.g > color.b + 25 }
fn is_rose(color: TestColor) -> Bool { color.r > 200 and 170 < color.g < color.b - 10 }

// The plane may be hiding one stroke.
test "each scene lines up in its own color, with no smoke of the others" {
  set_time_limit(2m)
  tab = look_up_at(three_scenes)
  for i, scene in three_scenes.scenes {
    skip(tab)
    camera = camera_at_lineup(tab, three_scenes, i)
    own = colors_of(tab, scene, camera)
    expect [own.count(is_white), own.count(is_gold), own.count(is_rose)][i] >= own.size - 1

    all = three_scenes.scenes.flat_map(other => colors_of(tab, other, camera))
    for j, count in [all.count(is_white), all.count(is_gold), all.count(is_rose)] {
      expect j == i or count <= 1
    }
  }
}

test "an empty scene isn't counted, and its color goes to no other" {
  scenes = [
    Scene { smoke: :rose },
    Scene { message: "I" },
    Scene {},
    Scene { message: "I", smoke: :gold },
  ]
  tab = look_up_at(Greeting { scenes, breeze: 0 })
  skip(tab)
  expect announced(tab) == "Scene 1 of 2 · I" and is_white(color_on_board(tab, 600.0, 300.0))
  skip(tab)
  expect announced(tab) == "Scene 2 of 2 · I" and is_gold(color_on_board(tab, 600.0, 300.0))
}

test "the route shows only the current scene" {
  tab = look_up_at(Greeting { ..telling(["-", "I"]), breeze: 0 })
  tab.click("Pause")
  bare = color_on_board(tab, 600.0, 220.0)
  tab.click("Show the route")
  expect color_on_board(tab, 600.0, 220.0) == bare
  tab.type("Time", "12")
  expect caption(tab) == "Scene 2 of 2 · Here comes the plane"
  expect color_on_board(tab, 600.0, 220.0).r > bare.r + 40
}

test "the first lineup looks the same with the route on, and after scrubbing back from the end" {
  set_time_limit(3m)
  (first, second) = (look_up_at(three_scenes), look_up_at(three_scenes, browser: "phone"))
  skip(first)
  second.click("Show the route")
  for time in ["145", "100", "50", "43.9"] { second.type("Time", time) }
  is_same_picture = save_picture(first).body == save_picture(second).body
  expect is_same_picture
}

test "in a calm, the old scene is gone before the next lines up" {
  tab = look_up_at(Greeting { ..telling(["T", "I"]), breeze: 0 })
  skip(tab)
  tab.click("Play")
  wait(7s)
  expect is_marked(tab, 540.0, 190.0)
  skip(tab)
  expect is_marked(tab, 600.0, 300.0) and not is_marked(tab, 540.0, 190.0)
}

test "the plane is painted in view as it begins a scene far upwind" {
  set_time_limit(2m)
  greeting = Greeting { ..telling(["I", long_message]), breeze: each(-5, 5), limit: 60 }
  (tab, flight) = (look_up_at(greeting), flight_of(greeting))
  for tenths in [0, 10, 600] {
    expect shows_plane_of(tab, flight, flight.scenes[1].first_puff() / 6 + tenths)
  }
}

// The traveller's case is as red as the plane. It ends up at x = 709, beside whoever is waiting at
// the house.
test "the traveller gets home at the last lineup" {
  tab = look_up_at(telling(["I", "I"]))
  for is_home in [false, true] {
    skip(tab)
    column = List.filled_by(30, y => tab.color_at(css("canvas"), 709.0, F64(565 + y)))
    expect column.any(is_plane_red) == is_home
  }
}

test "a link from before there were scenes, or paces, flies as it did" {
  before_scenes = "eyJtZXNzYWdlIjoiSGkgSm8iLCJzZW5kZXIiOiJBbCIsImRyYXdpbmciOltdLCJza3kiOiJzdW5zZXQi"
    + "LCJzbW9rZSI6ImdvbGQiLCJicmVlemUiOi0zLCJsaW1pdCI6MjR9"
  before_paces =
    "eyJzdGV0X3ZlcnNpb24iOjIsInNjZW5lcyI6W3sibWVzc2FnZSI6IkhpIEpvIiwiZHJhd2luZyI6W10sIn"
      + "Ntb2tlIjoiZ29sZCJ9XSwic2VuZGVyIjoiQWwiLCJza3kiOiJzdW5zZXQiLCJicmVlemUiOi0zLCJsaW1pdCI6MjR9"
  tab = open("/#{each(before_scenes, before_paces)}")
  tab.click("Look up")
  tab.type("Time", "14")
  expect caption(tab) == "Pass 6 of 6 · smoke on"
  skip(tab)
  expect caption(tab) == "All lined up" and clock_and_length(tab) == "0:14 / 0:34"
  expect sky_says(tab) == "Written in the sky: HI JO" and tab.is_visible("from Al")
  colors = colors_of(tab, Scene { message: "Hi Jo" }, camera_at_lineup(tab, saying("Hi Jo"), 0))
  expect colors.count(is_gold) >= colors.size - 1
}
