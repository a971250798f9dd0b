import ./lettering
import ./planner

test "the board is centered above the hills, and the pointer maps back onto it" {
  camera = Camera(Screen { width: 640.0, height: 800.0 }, board_reach)
  expect camera.to_screen(Point { x: 600.0, y: 300.0 }) == Point { x: 320.0, y: 320.0 }
  expect camera.to_sky(Point { x: 20.0, y: 170.0 }) == Point {}
}

test "the plane stays in view while it writes, in any wind and on any screen" {
  strokes = lettering.set("Welcome home").strokes
  flight = (planner.plan(strokes, 60, each(-125, 125)) else panic("there's a message")).flight
  screen = each(Screen { width: 390.0, height: 700.0 }, Screen { width: 1600.0, height: 500.0 })
  camera = Camera(screen, reach_of(flight))
  for tick in flight.burns[0].first..=flight.lineup() {
    at = camera.to_screen(flight.position(tick).point())
    expect 0.0 < at.x < screen.width and 0.0 < at.y < screen.height - screen.ground_height()
  }
}
