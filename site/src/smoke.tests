import ./greeting { Greeting }
import ./greetings { flight_along, flight_of, telling }
import ./lettering

fn welcome(wind: Int) -> Flight { flight_along(lettering.set("Welcome").strokes, 30, wind) }

test "when the last pass ends, each wisp still covers its place in the message" {
  flight = welcome(each(-125, 0, 125))
  lined_up = wisps(
    flight,
    0,
    timeline.flown_at_lineup(flight, 0),
    thickness: thickness_for(each(40.0, 220.0)),
  )
  expect lined_up.size == flight.scenes[0].burns.sum(burn => burn.last - burn.first + 1)
  for wisp in lined_up { expect wisp.at.distance_to(wisp.home) < wisp.radius }
}

test "at the lineup, the first letters are looser than the last" {
  flight = welcome(0)
  lined_up = wisps(flight, 0, timeline.flown_at_lineup(flight, 0))
  (first, last) = (lined_up[..50], lined_up[lined_up.size - 50..])
  expect first.sum(wisp => wisp.radius) > last.sum(wisp => wisp.radius) * 1.4
}

test "in the end there are only clouds, far from the letters' lines" {
  flight = welcome(0)
  clouds = wisps(flight, 0, timeline.flown_at_end(flight))
  expect clouds.size > 100 and clouds.all(wisp => wisp.radius >= 15.0 and wisp.opacity > 0.3)
  expect clouds.count(wisp => wisp.at.distance_to(wisp.home) > 20.0) > clouds.size / 2
}

// A wind of 125 is 7.5 meters a second.
test "until it softens, each wisp covers the place that the wind has carried it to" {
  wind = each(-125, 125)
  flight = welcome(wind)
  for now in flight.scenes[0].first_puff()..flight.lineup_tick(0) + 300 by 37 {
    drift = Point { x: F64(wind) / 1000.0 * F64(now - flight.lineup_tick(0)) }
    painted = wisps(flight, 0, F64(now) / 60.0)
    expect not painted.is_empty()
    for wisp in painted {
      expect wisp.at.distance_to(flight.track.spots[wisp.tick].point() + drift) < wisp.radius
      expect wisp.radius < 25.0 and wisp.opacity > 0.5
    }
  }
}

fn density(painted: [Wisp]) -> F64 { painted.sum(wisp => wisp.opacity) }

// In a calm, nothing carries the old smoke away, and an I is written in under a second.
test "each scene is alone and whole for five seconds, and then takes over four to fade" {
  flight = flight_of(Greeting { ..telling(["Welcome home", "I", "I"]), breeze: each(0, 5) })
  scene = each(0..3)
  flown_at_lineup = timeline.flown_at_lineup(flight, scene)
  puffs = flight.scenes[scene].burns.sum(burn => burn.last - burn.first + 1)
  for tenths in 0..=50 {
    seconds_flown = flown_at_lineup + F64(tenths) / 10.0
    drift = Point { x: F64(flight.wind * tenths * 6) / 1000.0 }
    painted = wisps(flight, scene, seconds_flown)
    expect painted.size == puffs
    expect painted.all(wisp => wisp.opacity > 0.5)
    expect painted.all(wisp => wisp.at.distance_to(wisp.home + drift) < wisp.radius)
    for other in 0..3 {
      expect other == scene or wisps(flight, other, seconds_flown).is_empty()
    }
  }

  if scene == 2 {
    expect density(wisps(flight, scene, timeline.flown_at_end(flight))) > 5.0
    return
  }

  read = wisps(flight, scene, flown_at_lineup + 5.0)
  var before = density(read)
  for tick in flight.lineup_tick(scene) + 301..=flight.lineup_tick(scene + 1) {
    now = density(wisps(flight, scene, timeline.flown_at(tick)))
    expect 0.0 <= before - now < density(read) / 100.0
    if tick <= flight.lineup_tick(scene) + 540 { expect now > density(read) / 50.0 }
    before = now
  }

  expect before == 0.0
  softer = wisps(flight, scene, flown_at_lineup + 9.0)
  expect softer.sum(wisp => wisp.radius) > read.sum(wisp => wisp.radius) * 1.1
}
