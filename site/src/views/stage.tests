import test_tabs { BrowserTab, css, wait }
import ../drawing { Stroke }
import ../greeting { Greeting }
import ../link
import ../tabs { is_plane_red, on_canvas, open }

with test_tabs

// The plane flies straight along this line from the left, at 240 meters a second.
const level_line = Stroke { x: 20, y: 380, nudges: List.filled(165, u8(0xf8)) }

// Looks along that line for the plane's nose, and returns how far across the board it is.
fn find_nose(tab: BrowserTab) -> F64 {
  (left, level) = on_canvas(tab, 0.0, 380.0)
  pixels_a_meter = (on_canvas(tab, 1200.0, 380.0).0 - left) / 1200.0
  for column in reverse 0..600 {
    across = F64(column) + 0.5
    if is_plane_red(tab.color_at(css("canvas"), across, level)) {
      return (across - left) / pixels_a_meter
    }
  }

  panic("the plane isn't on its line")
}

// The plane enters at x = -424, and its nose is 18 meters ahead. The slider only stops at whole
// ticks, but at 25 frames a second, four frames in five fall between two of them.
test "the painted plane moves evenly from frame to frame, across a pause and a change of speed" {
  set_time_limit(2m)
  tab = open("/#{link.encode(Greeting { drawing: [level_line], breeze: 0 })}")
  tab.set_frame_rate(25)
  tab.click("Look up")
  tab.type("Time", "3")
  var nose = -424.0 + 18.0 + 240.0 * 3.0
  for (button, speed) in [("Play", 1.0), ("Pause", 0.0), ("Play", 1.0), ("Speed 1×", 2.0)] {
    tab.click(button)
    for _ in 0..5 {
      expect find_nose(tab).is_near(nose, 2.0)
      wait(40ms)
      nose += 9.6 * speed
    }
  }
}
