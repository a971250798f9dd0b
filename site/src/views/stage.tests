import test_tabs { BrowserTab, wait }
import ../drawing { Stroke }
import ../greeting { Greeting }
import ../greetings { flight_of }
import ../link
import ../tabs { color_on_board, is_plane_red, open, shows_plane_of }

with test_tabs

// The plane flies straight along this line from the left, at 240 meters a second.
const level_line = Stroke { x: 20, y: 380, nudges: List.filled(165, u8(0xf8)) }

fn is_nose_at(tab: BrowserTab, x: F64) -> Bool {
  is_plane_red(color_on_board(tab, x - 2.0, 380.0))
    and not is_plane_red(color_on_board(tab, x + 2.0, 380.0))
}

// The plane enters at x = -424, and its nose is 18 meters ahead. The slider only stops at whole
// ticks, but at 25 frames a second, four frames in five fall between two of them.
test "the painted plane moves evenly from frame to frame, across a pause and a change of speed" {
  tab = open("/#{link.encode(Greeting { drawing: [level_line], breeze: 0 })}")
  tab.set_frame_rate(25)
  tab.click("Look up")
  tab.type("Time", "3")
  var nose = -424.0 + 18.0 + 240.0 * 3.0
  for (button, speed) in [("Play", 1.0), ("Pause", 0.0), ("Play", 1.0), ("Speed 1×", 2.0)] {
    tab.click(button)
    for _ in 0..5 {
      expect is_nose_at(tab, nose)
      wait(40ms)
      nose += 9.6 * speed
    }
  }
}

// The view is wide until eight seconds before the lineup, and has closed in by the time it comes.
test "the plane is painted where the camera has it, all through the closing in" {
  set_time_limit(2m)
  greeting = Greeting { message: "Welcome home, Sam", breeze: each(-5, 5) }
  flight = flight_of(greeting)
  tab = open("/#{link.encode(greeting)}")
  tab.click("Look up")
  lineup = flight.lineup() / 6
  for tenths_left in [300, 85, 75, 60, 45, 30, 15, 1, 0, -1] {
    expect shows_plane_of(tab, flight, lineup - tenths_left)
  }
}
