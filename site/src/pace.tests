import ./greeting { Greeting }
import ./greetings { flight_of, long_message, saying, strokes_of, telling, three_scenes }
import ./smoke

test "a faster pace shortens the wait for the message, and not the ending" {
  flight = flight_of(saying("Welcome home"))
  (pace, lineup) = each((Pace.leisurely, 43.883), (Pace.brisk, 21.942), (Pace.quick, 14.628))
  schedule = Schedule.of(flight, pace)
  expect schedule.waited_at_lineup(0).is_near(lineup, 0.001)
  expect schedule.waited_at_end().is_near(lineup + 20.0, 0.001)
}

// A slow model, which goes a tick at a time. It returns how long the friend waits for each one.
fn waits_for(flight: Flight, times_as_fast: F64) -> List<F64> {
  var waits: List<F64> = [0.0]
  for tick in 0..flight.last_lineup_tick() + 20 * 60 {
    is_ending = tick >= flight.last_lineup_tick()
    is_after_scene = flight.scenes.any(scene => 0 <= tick - scene.lineup_tick() < 690)
    speed = if is_ending or is_after_scene { 1.0 } else { times_as_fast }
    waits.push(waits[tick] + 1.0 / 60.0 / speed)
  }

  waits
}

fn expect_as_modeled(flight: Flight) {
  for (pace, times_as_fast) in [(Pace.leisurely, 1.0), (Pace.brisk, 2.0), (Pace.quick, 3.0)] {
    (schedule, waits) = (Schedule.of(flight, pace), waits_for(flight, times_as_fast))
    for tick, waited in waits {
      expect schedule.seconds_flown(waited) == timeline.flown_at(tick)
    }

    for scene in 0..flight.scenes.size {
      expect schedule.waited_at_lineup(scene).is_near(waits[flight.lineup_tick(scene)], 1e-6)
    }

    expect schedule.waited_at_end().is_near(waits[waits.size - 1], 1e-6)
    expect timeline.phase(flight, schedule.seconds_flown(schedule.waited_at_end())) == :clouds
  }
}

// The plane needs longer than a lull to get upwind for the second scene.
const far_upwind = Greeting { ..telling(["I", long_message, "."]), breeze: 5, limit: 60 }

test "a show reaches each tick when the model says" {
  expect_as_modeled(flight_of(each(saying("."), three_scenes, far_upwind)))
}

test "any generated show reaches each tick when the model says" (greeting: Greeting) {
  set_time_limit(2m)
  if greeting.scenes.flat_map(strokes_of).is_empty() { return }
  expect_as_modeled(flight_of(greeting))
}

test "at any pace, a scene is whole and alone for five seconds, and takes over four to fade" {
  flight = flight_of(Greeting { ..telling(["Hi Jo", "I", "I"]), breeze: 0 })
  (schedule, scene) = (Schedule.of(flight, each(Pace.all)), each(0..2))
  puffs = flight.puffs(scene, flight.lineup_tick(scene)).size
  for tenths in 0..=90 {
    flown = schedule.seconds_flown(schedule.waited_at_lineup(scene) + F64(tenths) / 10.0)
    clear = smoke.wisps(flight, scene, flown).count(wisp => wisp.opacity > 0.5)
    expect if tenths <= 50 { clear == puffs } else { timeline.fading(flight, scene, flown) < 0.8 }
    for other in 0..3 {
      expect other == scene or smoke.wisps(flight, other, flown).is_empty()
    }
  }

  expect not smoke.wisps(
    flight,
    scene + 1,
    schedule.seconds_flown(schedule.waited_at_lineup(scene) + 12.0),
  ).is_empty()
}

test "the next lineup is the first that's later, or else the last" {
  schedule = Schedule.of(flight_of(telling(["I", "I", "I"])), each(Pace.all))
  (first, second, third) =
    (schedule.waited_at_lineup(0), schedule.waited_at_lineup(1), schedule.waited_at_lineup(2))
  times = [0.0, first - 0.001, first, first + 6.0, second, third, schedule.waited_at_end()]
  expect times.map(seconds_waited => schedule.waited_at_next_lineup(seconds_waited))
    == [first, first, second, second, third, third, third]
}

test "just one of the slider's stops stands for each lineup, and it's the nearest" {
  schedule = Schedule.of(flight_of(three_scenes), each(Pace.all))
  stops = List.filled_by(1500, tenths => F64(tenths) / 10.0)
  for scene in 0..3 {
    [stop] = stops.filter(it => schedule.snapped(it) == schedule.waited_at_lineup(scene))
      else panic("not one")
    expect stop.is_near(schedule.waited_at_lineup(scene), 0.0501)
  }

  expect stops.count(it => schedule.snapped(it) != it) <= 3
}

expect clock(0.0) == "0:00" and clock(65.9) == "1:05"
