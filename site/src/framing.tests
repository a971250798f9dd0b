import ./camera { Camera, Screen, board_reach }
import ./drawing { Stroke }
import ./greeting { Greeting, Scene }
import ./greetings {
  busiest, busiest_show, flight_along, flight_of, long_message, saying, strokes_of, telling,
  three_scenes,
}
import ./lettering
import ./motion
import ./smoke as painted

fn long_flight(wind: Int) -> Flight {
  strokes = lettering.set(long_message).strokes
  flight_along(strokes, 40, wind)
}

fn reach_at_lineup(flight: Flight, scene: Int, pace: Pace) -> Point {
  Framing.of(flight, pace).reach_at(Schedule.of(flight, pace).waited_at_lineup(scene))
}

// At 60 frames a second, this is the last that the friend has seen by then.
fn frame_at(seconds_waited: F64) -> Int { (seconds_waited * 60.0 + 1e-6).floor().to_int_clamped(0) }

test "the plane and its smoke stay in view while it writes, in any wind and on any screen" {
  flight = long_flight(each(-125, 125))
  screen = each(Screen { width: 390.0, height: 700.0 }, Screen { width: 1600.0, height: 500.0 })
  pace = each(Pace.all)
  framing = Framing.of(flight, pace)
  for tick in flight.scenes[0].first_puff()..=flight.lineup_tick(0) {
    camera = Camera(screen, framing.reach_at(F64(tick) / 60.0 / F64(pace.factor)))
    smoke = if tick % 60 == 0 { flight.puffs(0, tick).map(puff => puff.spot) } else { [] }
    for spot in smoke + [flight.position(tick)] {
      at = camera.to_screen(spot.point())
      expect 0.0 < at.x < screen.width and 0.0 < at.y < screen.height - screen.ground_height()
    }
  }
}

test "however far upwind a message begins, it fills the view when it lines up" {
  flight = long_flight(each(-125, 125))
  framing = Framing.of(flight, :leisurely)
  expect framing.reach_at(0.0).x > 2.0 * board_reach.x
    and reach_at_lineup(flight, 0, :leisurely).x < 760.0
}

// The first is written before the view could finish closing in, and the last starts furthest out.
test "from one frame to the next, neither the view nor the plane in it jumps" {
  set_time_limit(2m)
  flight = each(flight_of(saying("I")), long_flight(-125), flight_of(busiest()))
  (framing, schedule) = (Framing.of(flight, :leisurely), Schedule.of(flight, :leisurely))
  for screen in [Screen { width: 390.0, height: 700.0 }, Screen { width: 1600.0, height: 500.0 }] {
    for frame in 1..=frame_at(schedule.waited_at_end()) {
      (earlier, later) = (F64(frame - 1) / 60.0, F64(frame) / 60.0)
      before = Camera(screen, framing.reach_at(earlier))
      after = Camera(screen, framing.reach_at(later))
      expect (after.scale / before.scale).is_near(1.0, 0.02)
      expect after.to_screen(center).distance_to(before.to_screen(center)) < 1e-6

      from = motion.sighting(flight, schedule.seconds_flown(earlier)) else continue
      to = motion.sighting(flight, schedule.seconds_flown(later)) else continue
      expect after.to_screen(to.at).distance_to(before.to_screen(from.at)) < screen.width / 100.0
    }
  }
}

// In meters. An hour of the strongest wind carries smoke 27 km.
const widest_reach = 30_000
type Reach = Int where 640 <= it <= widest_reach

test "however wide the view begins, it grows by under 2% in a frame" (drawn_reach: Reach) {
  for wide in [drawn_reach, widest_reach] {
    far = Point { ..board_reach, x: F64(wide) }
    shot = Shot {
      before: far,
      wide: far,
      close: board_reach,
      ticks_waited: Cues { begins: 0, first_puff: 99, lineup: 3600 },
    }

    reaches = List.filled_by(3700, frame => shot.reach_at(F64(frame) / 60.0).x)
    for frame in 1..reaches.size {
      expect (reaches[frame - 1] / reaches[frame]).is_near(1.0, 0.02)
    }
  }
}

test "the longest flight is within the bounds that the view's proof and its tests assume" {
  set_time_limit(2m)
  flight = flight_of(busiest())
  expect timeline.flown_at_end(flight) < 3600.0
  for pace in Pace.all {
    expect Framing.of(flight, pace).shots[0].wide.length() < F64(widest_reach)
  }
}

test "the longest show is within the bounds that the view's proof and its tests assume" {
  set_time_limit(2m)
  flight = flight_of(busiest_show())
  expect timeline.flown_at_end(flight) < 7200.0
  for pace in Pace.all {
    expect Framing.of(flight, pace).shots.all(shot => shot.wide.length() < F64(widest_reach))
  }
}

fn expect_in_view(flight: Flight, pace: Pace) {
  (framing, schedule) = (Framing.of(flight, pace), Schedule.of(flight, pace))
  for scene, writing in flight.scenes {
    waited_at_lineup = schedule.waited_at_lineup(scene)
    for tick in writing.first_puff()..=writing.lineup_tick() {
      ticks_left = writing.lineup_tick() - tick
      reach = framing.reach_at(waited_at_lineup - F64(ticks_left) / 60.0 / F64(pace.factor))
      expect is_within(flight.position(tick).point(), reach)
      if ticks_left <= 1800 and ticks_left % 200 == 0 {
        expect flight.puffs(scene, tick).all(puff => is_within(puff.spot.point(), reach))
      }
    }

    // The view holds still while a scene is read. It goes by whole frames, which a faster pace's
    // lineup can fall between.
    reach = framing.reach_at(waited_at_lineup)
    last_frame = F64(frame_at(waited_at_lineup + 5.0)) / 60.0
    for ticks in 0..=300 by 100 {
      expect framing.reach_at(min(waited_at_lineup + F64(ticks) / 60.0, last_frame))
          .distance_to(reach)
        < 1e-6
      puffs = flight.puffs(scene, writing.lineup_tick() + ticks)
      expect puffs.all(puff => is_within(puff.spot.point(), reach))
    }
  }
}

test "any greeting is in view as it's written and while it's read" (greeting: Greeting) {
  set_time_limit(2m)
  if greeting.scenes.flat_map(strokes_of).is_empty() { return }
  flight = flight_of(greeting)
  for pace in Pace.all { expect_in_view(flight, pace) }
}

test "between scenes, the view never jumps, and it has the plane back before any smoke" {
  set_time_limit(2m)
  flight = flight_of(
    each(
      Greeting { ..telling(["I", long_message, "."]), breeze: 5, limit: 60 },
      Greeting { ..telling(["I", long_message, "."]), breeze: -5, limit: 60 },
      three_scenes,
      busiest_show(),
    )
  )
  for pace in Pace.all {
    expect_in_view(flight, pace)
    expect_no_jump(flight, pace)
  }
}

fn expect_no_jump(flight: Flight, pace: Pace) {
  framing = Framing.of(flight, pace)
  for frame in 1..=frame_at(Schedule.of(flight, pace).waited_at_end()) {
    (before, after) = (framing.reach_at(F64(frame - 1) / 60.0), framing.reach_at(F64(frame) / 60.0))
    expect (after.x / before.x).is_near(1.0, 0.02) and (after.y / before.y).is_near(1.0, 0.02)
  }
}

// Wide turns and strong winds take the plane furthest outside the view that it lines up in.
test "at a faster pace, the view closes in gently, and doesn't lose the plane" {
  set_time_limit(2m)
  messages = each(["Welcome home", "Hello"], ["Hi Siobhán!", "We missed you"])
  flight = flight_of(Greeting { ..telling(messages), breeze: each(-5, 0, 5), limit: each(24, 60) })
  for pace in [Pace.brisk, Pace.quick] {
    expect_in_view(flight, pace)
    expect_no_jump(flight, pace)
  }
}

test "each scene lines up in the same view at every pace" {
  flight = flight_of(Greeting { ..telling(["Welcome home", "We missed you"]), breeze: each(-3, 5) })
  (scene, pace) = (each(0, 1), each(Pace.brisk, Pace.quick))
  expect reach_at_lineup(flight, scene, pace) == reach_at_lineup(flight, scene, :leisurely)
}

// It's written in 18 seconds at Leisurely, and in 6 at Quick.
test "if a scene is written too soon for the view to close in gently, the view stays wide" {
  flight = flight_of(Greeting { ..saying("Hello"), breeze: 5 })
  wide = Framing.of(flight, :leisurely).reach_at(0.0)
  expect wide.x > 700.0 and reach_at_lineup(flight, 0, :leisurely) == board_reach
  expect Framing.of(flight, :quick).reach_at(0.0) == wide
  expect reach_at_lineup(flight, 0, :quick) == wide
}

// These were taken from the page as it was before it had scenes.
test "a greeting with one scene is framed as it always was" {
  flight = flight_of(saying("Welcome home"))
  framing = Framing.of(flight, :leisurely)
  expect framing.reach_at(0.0).distance_to(Point { x: 713.469, y: 340.0 }) < 1e-6
  expect framing.reach_at(44.0).distance_to(Point { x: 644.808, y: 340.0 }) < 1e-6
}

test "each scene is as large when it lines up as it is alone" {
  flight = flight_of(three_scenes)
  for i, scene in three_scenes.scenes {
    alone = flight_of(Greeting { scenes: [scene] })
    expect reach_at_lineup(flight, i, :leisurely) == reach_at_lineup(alone, 0, :leisurely)
  }
}

// The wind carries it 37.5 meters past the edge, and the plane has long since left it.
test "old smoke on the board's downwind edge is wholly in view for its five seconds" {
  (x, breeze) = each((0, -5), (1200, 5))
  edge = Stroke { x, y: 100, nudges: List.filled(50, u8(0x8f)) }
  dots = List.filled_by(30, i => Stroke { x: 400 + i * 10, y: 300 })
  flight = flight_of(Greeting { scenes: [Scene { drawing: [edge] + dots }], breeze })
  schedule = Schedule.of(flight, :leisurely)
  seconds_waited = schedule.waited_at_lineup(0) + 5.0
  reach = Framing.of(flight, :leisurely).reach_at(seconds_waited)
  for wisp in painted.wisps(flight, 0, schedule.seconds_flown(seconds_waited)) {
    expect (wisp.at.x - 600.0).abs() + wisp.radius * 1.15 < reach.x
  }
}

// This leaves room for the plane's wings, and for the smoke to spread.
fn is_within(point: Point, reach: Point) -> Bool {
  (point.x - 600.0).abs() + 25.0 < reach.x and (point.y - 300.0).abs() + 25.0 < reach.y
}
