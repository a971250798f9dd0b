// What the page tests share.
import test_tabs { BrowserTab, TestColor, TestFile, css, open_blank_tab, wait }
import ./camera { Camera, Framing, Screen }
import ./flight { Flight }
import ./geometry { toward }
import ./motion
import ./pace { Pace, Schedule }

// Painting is slow without a graphics card, so the window is small and has few frames.
pub fn open(address: Str, browser: Str = "tab") -> BrowserTab {
  tab = open_blank_tab(browser: browser)
  tab.resize(1000, 700)
  tab.set_frame_rate(4)
  tab.visit(address)
  wait(10ms)
  tab
}

pub fn caption(tab: BrowserTab) -> Text { tab.texts(css(".caption")).join("") }
pub fn sky_says(tab: BrowserTab) -> Text { tab.attribute(css("canvas"), "aria-label") else "" }
pub fn clock(tab: BrowserTab) -> Text { tab.texts(css(".clock")).join("").cut(' ').0 }

pub fn pace_of(tab: BrowserTab) -> Text {
  tab.texts(css("[aria-label=Pace] [aria-pressed=true]")).join(" and ")
}

// The passes, when the message lines up, and how far upwind it starts.
pub fn figures(tab: BrowserTab) -> List<Text> { tab.texts(css(".figures dd")) }

// Where a point on the board is on the canvas, so long as the plane keeps to the board. The view
// then shows at least 1,280 by 680 meters, above hills that take the bottom fifth.
pub fn on_canvas(tab: BrowserTab, x: F64, y: F64) -> (F64, F64) {
  box = tab.bounding_box(css("canvas"))
  scale = min(box.width / 1280.0, box.height * 0.8 / 680.0)
  (box.width / 2.0 + (x - 600.0) * scale, box.height * 0.4 + (y - 300.0) * scale)
}

pub fn color_on_board(tab: BrowserTab, x: F64, y: F64) -> TestColor {
  (across, down) = on_canvas(tab, x, y)
  tab.color_at(css("canvas"), across, down)
}

// Smoke and the plan's passes are much lighter than the sky behind the board.
pub fn is_marked(tab: BrowserTab, x: F64, y: F64) -> Bool { color_on_board(tab, x, y).g > 165 }

// Nothing else in the sky is as red as the plane.
pub fn is_plane_red(color: TestColor) -> Bool { color.r > 200 and color.g < 110 }

pub fn camera_for(
  tab: BrowserTab,
  flight: Flight,
  seconds: F64,
  pace: Pace = :leisurely,
) -> Camera {
  box = tab.bounding_box(css("canvas"))
  reach = Framing.of(flight, pace).reach_at(seconds)
  Camera(Screen { width: box.width, height: box.height }, reach)
}

// Moves the show to a time, and looks for the plane's nose just where that flight would have it.
pub fn shows_plane_of(
  tab: BrowserTab,
  flight: Flight,
  tenths_of_second: Int,
  pace: Pace = :leisurely,
) -> Bool {
  seconds = F64(tenths_of_second) / 10.0
  tab.type("Time", seconds.to_fixed(1))
  camera = camera_for(tab, flight, seconds, pace: pace)
  flown = Schedule.of(flight, pace).flown(seconds)
  seen = motion.sighting(flight, flown) else panic("the plane has gone by then")
  nose = camera.to_screen(seen.at) + toward(seen.heading) * (14.0 * max(camera.scale, 0.5))
  is_plane_red(tab.color_at(css("canvas"), nose.x, nose.y))
}

pub fn point_on_board(tab: BrowserTab, x: F64, y: F64) {
  (across, down) = on_canvas(tab, x, y)
  tab.point_at(css("canvas"), across, down)
}

pub fn draw(tab: BrowserTab, corners: [(F64, F64)]) {
  point_on_board(tab, corners[0].0, corners[0].1)
  tab.pointer_down()
  for (x, y) in corners[1..] { point_on_board(tab, x, y) }
  tab.pointer_up()
}

pub fn open_empty() -> BrowserTab {
  tab = open("/")
  tab.type("Message", "")
  tab
}

// The browser makes a picture in real time, when it's idle, and the page's clock doesn't wait for
// that. `becomes_true` would skip to its deadline and look just twice, however long it was given.
// Each look here is a trip to the browser, and together they take a minute or more.
pub fn save_picture(tab: BrowserTab) -> TestFile {
  tab.click("Save a picture")
  for _ in 0..100_000 {
    if not tab.downloads().is_empty() { break }
    wait(1ms)
  }

  [picture] = tab.downloads() else panic("one click saves one picture")
  picture
}
