import test_tabs { BrowserTab, css, wait }
import ../drawing { Stroke }
import ../geometry { Point }
import ../greeting { Greeting, Scene }
import ../greetings { flight_of, fullest_message, strokes_of }
import ../tabs {
  address_of, camera_at_lineup, caption, color_on_board, draw, is_marked, is_plane_red, look_up_at,
  open, open_empty, shows_plane_of, skip,
}
import ../tank { tank_size }

with test_tabs

// The plane flies straight along this line from the left, at 240 meters a second.
const level_line = Stroke { x: 20, y: 380, nudges: List.filled(165, u8(0xf8)) }

fn is_nose_at(tab: BrowserTab, x: F64) -> Bool {
  is_plane_red(color_on_board(tab, x - 2.0, 380.0))
    and not is_plane_red(color_on_board(tab, x + 2.0, 380.0))
}

// The plane enters at x = -424, and its nose is 18 meters ahead. The slider only stops at whole
// ticks, but at 25 frames a second, four frames in five fall between two of them.
test "the plane and its smoke move evenly from frame to frame, across a pause and a new speed" {
  tab = open(address_of(Greeting { scenes: [Scene { drawing: [level_line] }], breeze: 0 }))
  tab.set_frame_rate(25)
  tab.click("Look up")
  tab.type("Time", "3")
  var nose = -424.0 + 18.0 + 240.0 * 3.0
  for (button, speed) in [("Play", 1.0), ("Pause", 0.0), ("Play", 1.0), ("Speed 1×", 2.0)] {
    tab.click(button)
    for _ in 0..5 {
      expect is_nose_at(tab, nose)
      expect is_marked(tab, nose - 45.0, 380.0) and not is_marked(tab, nose + 6.0, 380.0)
      wait(40ms)
      nose += 9.6 * speed
    }
  }
}

// The view is wide until ten seconds before the lineup, and has closed in by the time it comes.
test "the plane is painted where the camera has it, all through the closing in" {
  set_time_limit(2m)
  greeting = Greeting { scenes: [Scene { message: "Welcome home, Sam" }], breeze: each(-5, 5) }
  flight = flight_of(greeting)
  tab = look_up_at(greeting)
  tenths_at_lineup = flight.lineup_tick(0) / 6
  for tenths_left in [300, 105, 95, 85, 75, 60, 45, 30, 15, 1, 0, -1] {
    expect shows_plane_of(tab, flight, tenths_at_lineup - tenths_left)
  }
}

test "every stroke of a full tank and a long message is in the sky when they line up" {
  set_time_limit(2m)
  dashes = List.filled_by(64, i => Stroke {
    x: 20 + i / 2 * 36,
    y: 5 + i % 2 * 590,
    nudges: List.filled(5, u8(0xc8)),
  })

  expect dashes.sum(stroke => stroke.cost()) == tank_size
  greeting = Greeting {
    scenes: [Scene { message: fullest_message, drawing: dashes }],
    sky: :night,
    breeze: 5,
  }

  flight = flight_of(greeting)
  tab = look_up_at(greeting)
  skip(tab)
  expect caption(tab) == "All lined up"

  camera = camera_at_lineup(tab, greeting, 0)
  plane = flight.position(flight.lineup_tick(0))
  for stroke in strokes_of(greeting.scenes[0]) {
    middle = stroke[(stroke.size - 1) / 2].blend(stroke[stroke.size / 2], 0.5)

    // The plane is still over the end of the last stroke, and hides it.
    if middle.distance_to(plane.point()) < 30.0 { continue }
    at = camera.to_screen(middle)
    expect tab.color_at(css("canvas"), at.x, at.y).g > 100
  }

  // Old, thin smoke is dim, but the night sky beside it is far darker.
  for bare in [Point { x: -22.0, y: 5.0 }, Point { x: -22.0, y: 595.0 }] {
    at = camera.to_screen(bare)
    expect tab.color_at(css("canvas"), at.x, at.y).g < 80
  }
}

test "the plan paints its passes solid, and leaves gaps all along a turn" {
  tab = open_empty()
  for y in [380.0, 300.0] { draw(tab, [(200.0, y), (1005.0, y)]) }
  lines = [380, 300].map(y => Stroke { x: 200, y, nudges: List.filled(115, u8(0xf8)) })
  flight = flight_of(Greeting { scenes: [Scene { drawing: lines }] })
  [out, back] = flight.scenes[0].burns else panic("there are two passes")
  is_painted = flight.track.spots[..back.last]
    .map(spot => spot.point())
    .map(at => at.x > 900.0 and is_marked(tab, at.x, at.y))
  expect not is_painted[out.last - 20..out.last - 2].has(false)
  expect not is_painted[back.first + 2..back.first + 20].has(false)
  for tick in out.last + 2..back.first - 8 { expect is_painted[tick..tick + 6].has(false) }
}
