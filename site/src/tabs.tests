// What the page tests share.
import json
import test_tabs { BrowserTab, TestColor, TestFile, css, open_blank_tab, role, wait }
import ./camera { Camera, Screen }
import ./flight { Flight }
import ./framing { Framing }
import ./geometry { toward }
import ./greeting { Greeting }
import ./greetings { flight_of }
import ./link
import ./motion
import ./pace { Pace, Schedule }

// Painting is slow without a graphics card, so the window is small and has few frames.
pub fn open(address: Str, browser: Str = "tab") -> BrowserTab {
  tab = open_blank_tab(browser: browser)
  tab.resize(1000, 700)
  tab.set_frame_rate(4)
  tab.visit(address)
  wait(10ms)
  tab
}

pub fn open_empty() -> BrowserTab {
  tab = open("/")
  tab.type("Message", "")
  tab
}

pub fn open_with_scenes(messages: [Str], browser: Str = "tab") -> BrowserTab {
  tab = open("/", browser: browser)
  write_scenes(tab, messages)
  tab
}

pub fn write_scenes(tab: BrowserTab, messages: [Str]) {
  for i, message in messages {
    if i > 0 { tab.click("Add a scene") }
    tab.type("Message", message)
  }
}

pub fn open_touch_screen(width: Int, height: Int) -> BrowserTab {
  tab = open_blank_tab()
  tab.add_touch_screen()
  tab.resize(width, height)
  tab.visit("/")
  tab
}

pub fn address_of(greeting: Greeting) -> Text { "/#{link.encode(greeting)}" }

// A friend opens a greeting's link, and starts the flight. They may have been writing their own.
pub fn look_up_at(greeting: Greeting, browser: Str = "tab", draft: Greeting? = none) -> BrowserTab {
  tab = open(if draft is none { address_of(greeting) } else { "/" }, browser: browser)
  if draft is some(own) {
    save_elsewhere(tab, own)
    expect tab.value("Message") == own.scenes[0].message
    tab.visit(address_of(greeting))
  }

  tab.click("Look up")
  tab
}

pub fn skip(tab: BrowserTab) { tab.click("Skip to the message") }

// The author watches the show. Returns each scene's words as it lines up.
pub fn fly_scenes(tab: BrowserTab, count: Int) -> List<Text> {
  tab.click("Fly it")
  words = List.filled_by(count, _ => {
    skip(tab)
    sky_says(tab).replace("Written in the sky: ", "")
  })

  expect caption(tab) == "Scene {count} of {count} · All lined up"
  tab.click("Write")
  words
}

pub fn saved_draft(tab: BrowserTab) -> Greeting {
  json.decode<Greeting>(tab.stored(:local, "draft") else panic("nothing is saved"))
}

// Another tab saves a draft. This one may be frozen, and not hear of it.
pub fn save_elsewhere(tab: BrowserTab, draft: Greeting, is_heard: Bool = true) {
  tab.store(:local, "draft", json.encode(draft), is_heard: is_heard)
}

pub fn caption(tab: BrowserTab) -> Text { tab.texts(css(".caption")).join("") }
pub fn sky_says(tab: BrowserTab) -> Text { tab.attribute(css("canvas"), "aria-label") else "" }
pub fn hint(tab: BrowserTab) -> Text { tab.texts(css(".hint")).join("") }
pub fn tank_level(tab: BrowserTab) -> Text { tab.attribute(css("meter"), "value") else "" }
pub fn listed(tab: BrowserTab) -> List<Text> { tab.texts(css(".scene span")) }
pub fn chosen(tab: BrowserTab) -> Text { tab.name_of(css(".scene[aria-pressed=true]")) }

// Such as "0:04 / 0:24", of which `clock` is the first half.
pub fn clock_and_length(tab: BrowserTab) -> Text { tab.texts(css(".clock")).join("") }
pub fn clock(tab: BrowserTab) -> Text { clock_and_length(tab).cut(' ').0 }

pub fn has_smoke(tab: BrowserTab, color: Str) -> Bool {
  tab.attribute(role(:button, color), "aria-pressed") == "true"
}

pub fn pace_of(tab: BrowserTab) -> Text {
  tab.texts(css("[aria-label=Pace] [aria-pressed=true]")).join(" and ")
}

// The passes, when the message lines up, how far upwind it starts, and the whole show's length.
pub fn figures(tab: BrowserTab) -> List<Text> { tab.texts(css(".figures dd")) }
pub fn pass_count(tab: BrowserTab) -> Text { figures(tab).first() else "0" }

// Where a point on the board is on the canvas, so long as the plane keeps to the board. The view
// then shows at least 1,280 by 680 meters, above hills that take the bottom fifth.
pub fn on_canvas(tab: BrowserTab, x: F64, y: F64) -> (F64, F64) {
  box = tab.bounding_box(css("canvas"))
  scale = min(box.width / 1280.0, box.height * 0.8 / 680.0)
  (box.width / 2.0 + (x - 600.0) * scale, box.height * 0.4 + (y - 300.0) * scale)
}

pub fn color_on_board(tab: BrowserTab, x: F64, y: F64) -> TestColor {
  (across, down) = on_canvas(tab, x, y)
  tab.color_at(css("canvas"), across, down)
}

// Smoke and the plan's passes are much lighter than the sky behind the board.
pub fn is_marked(tab: BrowserTab, x: F64, y: F64) -> Bool { color_on_board(tab, x, y).g > 165 }

// Nothing else in the sky is as red as the plane.
pub fn is_plane_red(color: TestColor) -> Bool { color.r > 200 and color.g < 110 }

fn camera_for(tab: BrowserTab, flight: Flight, pace: Pace, seconds_waited: F64) -> Camera {
  box = tab.bounding_box(css("canvas"))
  reach = Framing.of(flight, pace).reach_at(seconds_waited)
  Camera(Screen { width: box.width, height: box.height }, reach)
}

pub fn camera_at_lineup(tab: BrowserTab, greeting: Greeting, scene: Int) -> Camera {
  flight = flight_of(greeting)
  camera_for(tab, flight, greeting.pace, Schedule.of(flight, greeting.pace).waited_at_lineup(scene))
}

// Moves the show to a time, and looks for the plane's nose just where that flight would have it.
pub fn shows_plane_of(
  tab: BrowserTab,
  flight: Flight,
  tenths_waited: Int,
  pace: Pace = :leisurely,
) -> Bool {
  seconds_waited = F64(tenths_waited) / 10.0
  tab.type("Time", seconds_waited.to_fixed(1))
  camera = camera_for(tab, flight, pace, seconds_waited)
  seconds_flown = Schedule.of(flight, pace).seconds_flown(seconds_waited)
  seen = motion.sighting(flight, seconds_flown) else panic("the plane has gone by then")
  nose = camera.to_screen(seen.at) + toward(seen.heading) * (14.0 * max(camera.scale, 0.5))
  is_plane_red(tab.color_at(css("canvas"), nose.x, nose.y))
}

pub fn point_on_board(tab: BrowserTab, x: F64, y: F64) {
  (across, down) = on_canvas(tab, x, y)
  tab.point_at(css("canvas"), across, down)
}

pub fn draw(tab: BrowserTab, corners: [(F64, F64)]) {
  point_on_board(tab, corners[0].0, corners[0].1)
  tab.pointer_down()
  for (x, y) in corners[1..] { point_on_board(tab, x, y) }
  tab.pointer_up()
}

// One stroke that's split into two passes.
pub const tick_mark = [(300.0, 250.0), (400.0, 400.0), (700.0, 150.0)]

// A tank lasts for about 11 km of line. This stroke crosses the board 13 times, which is over 14.
pub fn use_up_tank(tab: BrowserTab) {
  draw(tab, List.filled_by(14, i => (50.0 + 1100.0 * F64(i % 2), 20.0 + 25.0 * F64(i))))
}

// Moves the scene whose handle has the focus.
pub fn move_by_keys(tab: BrowserTab, places: Int) {
  tab.press("space")
  for _ in 0..places.abs() {
    tab.press(if places > 0 { "right" } else { "left" })
  }

  tab.press("space")
}

// The browser makes a picture in real time, when it's idle, and the page's clock doesn't wait for
// that. `becomes_true` would skip to its deadline and look just twice, however long it was given.
// Each look here is a trip to the browser, and together they take a minute or more.
pub fn save_picture(tab: BrowserTab) -> TestFile {
  tab.click("Save a picture")
  for _ in 0..100_000 {
    if not tab.downloads().is_empty() { break }
    wait(1ms)
  }

  [picture] = tab.downloads() else panic("one click saves one picture")
  picture
}
