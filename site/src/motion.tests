import ./greetings { flight_along }
import ./lettering
import ./shapes { line }

fn seen(flight: Flight, seconds_flown: F64) -> Sighting {
  sighting(flight, seconds_flown) else panic("the plane has gone")
}

// The plane enters at x = -424, level with the line, and flies along it at 240 meters a second.
test "between two ticks, the plane is part of the way from one to the next" (milliseconds: u8) {
  flight = flight_along([line([(0, 380), (800, 380)])], 30, 0)
  seconds_flown = 2.0 + F64(milliseconds) / 1000.0
  shown = seen(flight, seconds_flown)
  expect shown.at.distance_to(Point { x: -424.0 + 240.0 * seconds_flown, y: 380.0 }) < 0.03
  expect shown.heading.abs() < 1e-3 and shown.bank.abs() < 1e-3 and shown.opacity == 1.0
}

test "the plane fades in, moves smoothly and nose first, and fades out before it goes" {
  (limit, wind) = (each(15, 60), each(-125, 125))
  flight = flight_along(lettering.set("Hi ♥").strokes, limit, wind)
  var before = seen(flight, 0.0), frame = 1
  expect before.opacity == 0.0

  // At 144 frames a second, the plane flies about 1.67 meters in each.
  while sighting(flight, F64(frame) / 144.0) is some(now) {
    step = now.at - before.at
    expect 1.5 < step.length() < 1.8
    expect angle_between(step.angle(), now.heading).abs() < 0.2
    expect angle_between(before.heading, now.heading).abs() <= step.length() / F64(limit)
    expect (now.opacity - before.opacity).abs() < 0.02 and (now.bank - before.bank).abs() < 0.15
    (before, frame) = (now, frame + 1)
  }

  expect before.opacity < 0.01
    and (F64(frame) / 144.0).is_near(F64(flight.last_tick()) / 60.0, 0.01)
}
