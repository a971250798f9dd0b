import ./lettering
import ./shapes { distance_to_stroke, line, radius_through, scribble }

// Measures a flight as someone on the ground would, without the spec functions that its claims use.
pub fn expect_good_flight(strokes: [List<Point>], limit: Limit, wind: Wind) {
  found = plan(strokes, limit, wind) else {
    expect strokes.all(stroke => stroke.is_empty())
    return
  }

  flight = found.flight
  seen = List.filled_by(flight.last_tick() + 1, tick => flight.position(tick).point())
  for i in 2..seen.size {
    expect 3.8 < seen[i - 1].distance_to(seen[i]) < 4.2
    expect radius_through(seen[i - 2], seen[i - 1], seen[i]) >= F64(limit)
  }

  smoke = flight.puffs(flight.lineup()).map(puff => puff.spot.point())
  for puff in smoke {
    expect strokes.any(stroke => distance_to_stroke(puff, stroke) <= 4.1)
  }

  for point in strokes.flat_map(stroke => stroke) {
    expect smoke.any(puff => puff.distance_to(point) <= 9.0)
  }

  // The plane keeps to its route to the very end, so it never had to fly straight on instead.
  expect flight.track.here().point().distance_to(exit.at) <= 4.1
  is_on_route = flight.track.spots[2..] == route_through(found.passes, limit)
  expect is_on_route
}

// The proof that the smoke lines up on its waypoints assumes that the plane can fly through them.
// A track can always be flown, so that's true of a route that the track is equal to.
fn route_through(all_passes: [Pass], limit: Limit) -> List<Spot> {
  radius = F64(limit) * turn_margin
  visits = order.choose(all_passes.size, (from, to) => turn_length(all_passes, from, to, radius))
  var route = Route { radius }
  legs = route.legs(all_passes, visits)
  legs.flat_map(leg => leg.turn + leg.stroke) + route.turn_to(exit)
}

expect plan([], 30, 0) is none
expect plan([List<Point>()], 30, 0) is none

test "a T takes two passes, with a smokeless loop between them" {
  strokes = [line([(100, 100), (260, 100)]), line([(180, 100), (180, 300)])]
  found = plan(strokes, 30, 0) else panic("there's a T to write")
  [bar, stem] = found.flight.burns else panic("a T has two passes")
  expect (bar.pass, bar.last - bar.first + 1) == (0, 40)
  expect (stem.pass, stem.last - stem.first + 1) == (1, 50)
  expect stem.first - bar.last > 25
}

test "parallel lines are flown back and forth" {
  strokes = [line([(100, 380), (500, 380)]), line([(100, 300), (500, 300)])]
  flight = (plan(strokes, 30, 0) else panic("there are lines to write")).flight
  [out, back] = flight.burns else panic("there are two passes")
  expect flight.position(out.first).x < flight.position(out.last).x
  expect flight.position(back.first).x > flight.position(back.last).x
}

test "the same stroke twice, and a stroke that carries straight on, are flown" {
  (first, next) = (line([(0, 0), (100, 0)]), line([(100, 0), (200, 0)]))
  expect_good_flight([first, first, next], each(15, 60), each(-125, 0, 125))
}

test "any scribbles line up in the sky" (a: [(i8, i8)], b: [(i8, i8)], limit: Limit, wind: Wind) {
  expect_good_flight([scribble(a), scribble(b)], limit, wind)
}

test "the whole font can be flown" {
  text = each("abcdefghij", "klmnopqrst", "uvwxyz&?¿!", "0123456789", "♥★☺(ñçå,)", "æœøłđþ")
  expect_good_flight(lettering.set(text).strokes, each(15, 60), -125)
}
