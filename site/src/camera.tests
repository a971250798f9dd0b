import ./greeting { Greeting }
import ./greetings { busiest, flight_of, saying, strokes_of }
import ./lettering
import ./motion
import ./planner
import ./timeline

test "the board is centered above the hills, and the pointer maps back onto it" {
  camera = Camera(Screen { width: 640.0, height: 800.0 }, board_reach)
  expect camera.to_screen(Point { x: 600.0, y: 300.0 }) == Point { x: 320.0, y: 320.0 }
  expect camera.to_sky(Point { x: 20.0, y: 170.0 }) == Point {}
}

fn long_flight(wind: Int) -> Flight {
  strokes = lettering.set("Welcome back to the best little town on earth").strokes
  (planner.plan([strokes], 40, wind) else panic("there's a message")).flight
}

test "the plane and its smoke stay in view while it writes, in any wind and on any screen" {
  flight = long_flight(each(-125, 125))
  screen = each(Screen { width: 390.0, height: 700.0 }, Screen { width: 1600.0, height: 500.0 })
  framing = Framing.of(flight)
  for tick in flight.scenes[0].first_puff()..=flight.lineup(0) {
    camera = Camera(screen, framing.reach_at(F64(tick) / 60.0))
    smoke = if tick % 60 == 0 { flight.puffs(0, tick).map(puff => puff.spot) } else { [] }
    for spot in smoke + [flight.position(tick)] {
      at = camera.to_screen(spot.point())
      expect 0.0 < at.x < screen.width and 0.0 < at.y < screen.height - screen.ground_height()
    }
  }
}

test "however far upwind a message begins, it fills the view when it lines up" {
  flight = long_flight(each(-125, 125))
  framing = Framing.of(flight)
  expect framing.reach_at(0.0).x > 2.0 * board_reach.x
    and framing.reach_at(F64(flight.lineup(0)) / 60.0).x < 760.0
}

// The first is written before the view could finish closing in, and the last starts furthest out.
test "from one frame to the next, neither the view nor the plane in it jumps" {
  set_time_limit(2m)
  flight = each(flight_of(saying("I")), long_flight(-125), flight_of(busiest()))
  framing = Framing.of(flight)
  for screen in [Screen { width: 390.0, height: 700.0 }, Screen { width: 1600.0, height: 500.0 }] {
    for frame in 1..=timeline.tick_at(timeline.length(flight)) {
      (earlier, later) = (F64(frame - 1) / 60.0, F64(frame) / 60.0)
      before = Camera(screen, framing.reach_at(earlier))
      after = Camera(screen, framing.reach_at(later))
      expect (after.scale / before.scale).is_near(1.0, 0.02)
      expect after.to_screen(center).distance_to(before.to_screen(center)) < 1e-6

      from = motion.sighting(flight, earlier) else continue
      to = motion.sighting(flight, later) else continue
      expect after.to_screen(to.at).distance_to(before.to_screen(from.at)) < screen.width / 100.0
    }
  }
}

// In meters. An hour of the strongest wind carries smoke 27 km.
const widest_reach = 30_000
type Reach = Int where 640 <= it <= widest_reach

test "however wide the view begins, it grows by under 2% in a frame" (drawn_reach: Reach) {
  for wide in [drawn_reach, widest_reach] {
    framing = Framing { wide: Point { ..board_reach, x: F64(wide) }, lineup: 3600 }
    reaches = List.filled_by(3700, frame => framing.reach_at(F64(frame) / 60.0).x)
    for frame in 1..reaches.size {
      expect (reaches[frame - 1] / reaches[frame]).is_near(1.0, 0.02)
    }
  }
}

test "the longest flight is within the bounds that the view's proof and its tests assume" {
  set_time_limit(2m)
  flight = flight_of(busiest())
  framing = Framing.of(flight)
  expect timeline.length(flight) < 3600.0 and framing.wide.length() < F64(widest_reach)
}

test "any greeting is in view as it's written and when it lines up" (greeting: Greeting) {
  set_time_limit(2m)
  if strokes_of(greeting.scenes[0]).is_empty() { return }
  flight = flight_of(greeting)
  framing = Framing.of(flight)
  for tick in flight.scenes[0].first_puff()..=flight.lineup(0) {
    expect is_within(flight.position(tick).point(), framing.reach_at(F64(tick) / 60.0))
  }

  reach = framing.reach_at(timeline.lineup(flight, 0))
  expect flight.puffs(0, flight.lineup(0)).all(puff => is_within(puff.spot.point(), reach))
}

// This leaves room for the plane's wings, and for the smoke to spread.
fn is_within(point: Point, reach: Point) -> Bool {
  (point.x - 600.0).abs() + 25.0 < reach.x and (point.y - 300.0).abs() + 25.0 < reach.y
}
