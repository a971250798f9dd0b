import math { tau }
import ./drawing { Stroke }
import ./font
import ./geometry { toward }
import ./greeting { Greeting, Scene }
import ./greetings {
  Strokes, busiest, busiest_show, drawn, flight_along, flight_of, fullest_message, long_message,
  plan, saying, strokes_of, telling, three_scenes,
}
import ./lettering
import ./shapes { all_along, first_alone, length_of, line, radius_through, scribble }
import ./tank { tank_size }

fn expect_good_flight(strokes: [List<Point>], limit: Limit, wind: Wind) {
  expect_good_show([strokes], limit, wind)
}

// Measures a flight as someone on the ground would, without the spec functions that its claims use.
fn expect_good_show(scenes: [Strokes], limit: Limit, wind: Wind) {
  to_fly = scenes.filter(strokes => not strokes.all(stroke => stroke.is_empty()))
  found = plan(scenes, limit, wind) else {
    expect to_fly.is_empty()
    return
  }

  flight = found.flight
  seen = List.filled_by(flight.last_tick() + 1, tick => flight.position(tick).point())
  for i in 2..seen.size {
    expect 3.8 < seen[i - 1].distance_to(seen[i]) < 4.2
    expect radius_through(seen[i - 2], seen[i - 1], seen[i]) >= F64(limit)
  }

  expect flight.scenes.size == to_fly.size
  for scene, strokes in to_fly {
    // There's no smoke away from the strokes, and no gap anywhere along them.
    smoke = lined_up(flight, scene)
    written = strokes.flat_map(stroke => all_along(stroke))
    expect first_alone(smoke, written, 4.1) is none
    expect first_alone(written, smoke, 9.0) is none

    // Nothing is gone over twice. A puff is four meters of line, and a pass may round up by two.
    length = strokes.sum(stroke => length_of(stroke))
    expect 4.0 * F64(smoke.size - 2 * flight.scenes[scene].burns.size) <= length * 1.02
  }

  // The plane keeps to its route to the very end, so it never had to fly straight on instead.
  end = flight.on_board(flight.last_scene(), flight.last_tick())
  expect end.point().distance_to(exit.at) <= 4.1
  is_on_route = flight.track.spots[2..] == route_through(to_fly, limit, wind)
  expect is_on_route
}

fn lined_up(flight: Flight, scene: Int) -> List<Point> {
  flight.puffs(scene, flight.lineup_tick(scene)).map(puff => puff.spot.point())
}

// The proof that the smoke lines up on its waypoints assumes that the plane can fly through them.
// A track can always be flown, so that's true of a route that the track is equal to.
fn route_through(scenes: [Strokes], limit: Limit, wind: Wind) -> List<Spot> {
  radius = F64(limit) * turn_margin
  layouts = scenes.filter_map(strokes => lay_out(strokes, limit))
  var route = layouts[0].legs.flat_map(leg => leg.turn + leg.stroke), upwind = 0
  for i in 1..layouts.size {
    legs = layouts[i].legs_after(layouts[i - 1], wind, radius)
    waypoints = legs.flat_map(leg => leg.turn + leg.stroke)
    upwind -= wind * waypoints.size
    route.append(waypoints.map(spot => spot.moved(upwind)))
  }

  route + layouts[layouts.size - 1].departure.map(spot => spot.moved(upwind))
}

expect plan([], 30, 0) is none
expect plan([[List<Point>()]], 30, 0) is none

test "a T takes two passes, with a smokeless loop between them" {
  strokes = [line([(100, 100), (260, 100)]), line([(180, 100), (180, 300)])]
  found = plan([strokes], 30, 0) else panic("there's a T to write")
  [bar, stem] = found.flight.scenes[0].burns else panic("a T has two passes")
  expect (bar.pass, bar.last - bar.first + 1) == (0, 40)
  expect (stem.pass, stem.last - stem.first + 1) == (1, 50)
  expect stem.first - bar.last > 25
}

test "parallel lines are flown back and forth" {
  strokes = [line([(100, 380), (500, 380)]), line([(100, 300), (500, 300)])]
  flight = flight_along(strokes, 30, 0)
  [out, back] = flight.scenes[0].burns else panic("there are two passes")
  expect flight.position(out.first).x < flight.position(out.last).x
  expect flight.position(back.first).x > flight.position(back.last).x
}

test "the same stroke twice, and a stroke that carries straight on, are flown" {
  (first, next) = (line([(0, 0), (100, 0)]), line([(100, 0), (200, 0)]))
  expect_good_flight([first, first, next], each(15, 60), each(-125, 0, 125))
}

test "any scribbles line up in the sky" (a: [(i8, i8)], b: [(i8, i8)], limit: Limit, wind: Wind) {
  expect_good_flight([scribble(a), scribble(b)], limit, wind)
}

test "a line of letters can be flown" {
  text = each("abcdefghij", "klmnopqrst", "uvwxyz&?¿!", "0123456789", "♥★☺(ñçå,)", "æœøłđþ")
  expect_good_flight(lettering.set(text).strokes, each(15, 60), -125)
}

// These are found in the font, so that any that are added later are flown too.
fn every_character() -> List<Text> {
  var characters = List<Text>()
  for code in 0..0x20000 {
    char = Char.of(code) else continue
    if not font.letter(char).is_empty() { characters.push("{char}") }
    if font.is_accent(char) { characters.push("A{char}") }
  }

  characters
}

test "every letter, sign and accent in the font can be flown, both large and small" {
  set_time_limit(2m)
  limit = each(15, 24, 60)
  characters = every_character()
  expect characters.size > 90
  for count in [1, 40] {
    for some_of_them in characters.chunks(count) {
      strokes = lettering.set(some_of_them.join("")).strokes
      expect strokes.size >= some_of_them.size
      expect_good_flight(strokes, limit, -125)
    }
  }
}

// A hand that swings from edge to edge, so many times across and so many times down.
fn swings(across: Int, down: Int, phase: F64) -> List<Point> {
  List.filled_by(1201, i => {
    angle = tau * F64(i) / 1200.0
    Point {
      x: 600.0 + 600.0 * (F64(across) * angle + phase).sin(),
      y: 300.0 + 300.0 * (F64(down) * angle).sin(),
    }
  })
}

fn spiral(turns: F64) -> List<Point> {
  List.filled_by(2001, i => {
    out = toward(tau * turns * F64(i) / 2000.0) * (1.0 - F64(i) / 2000.0)
    Point { x: 600.0 + 600.0 * out.x, y: 300.0 + 300.0 * out.y }
  })
}

// Joined-up loops, from one side to the other, that are about this wide.
fn loops(size: F64) -> List<Point> {
  List.filled_by(2001, i => {
    x = size + (1200.0 - 2.0 * size) * F64(i) / 2000.0
    Point { x, y: 300.0 } + toward(x / size * 3.0) * size
  })
}

// The pen trails the pointer by up to a nudge, which is 7 meters and some rounding. Where the hand
// doubles back, smoothing takes off half a nudge more.
fn expect_good_drawing(path: [Point], limit: Limit, wind: Wind) {
  stroke = drawn(path)
  expect stroke.cost() < tank_size
  expect first_alone(stroke.points(), all_along(path), 7.75) is none
  expect first_alone(all_along(path), all_along(stroke.points()), 11.25) is none
  expect_good_flight([stroke.points()], limit, wind)
}

test "a curve that's drawn across the whole board is flown where the pointer went" {
  path = each(swings(1, 2, 0.0), spiral(6.0), loops(20.0), loops(70.0))
  greeting = Greeting {
    scenes: [Scene { drawing: [drawn(path)] }],
    limit: each(15, 24, 60),
    breeze: each(-5, 5),
  }

  expect_good_drawing(path, greeting.limit, greeting.wind())
  expect first_alone(lined_up(flight_of(greeting), 0), all_along(path), 4.1) is none
}

test "a line round the board's very edge is flown" {
  edge = line([(0, 0), (1200, 0), (1200, 600), (0, 600), (0, 0), (1200, 600)])
  expect_good_drawing(edge, each(15, 24, 60), each(-125, 125))
}

type Swings = Int where 1 <= it <= 3

test "any sweep from edge to edge is flown" (
  across: Swings,
  down: Swings,
  phase: u8,
  limit: Limit,
) {
  set_time_limit(2m)
  expect_good_drawing(swings(across, down, F64(phase) / 40.0), limit, 125)
}

test "a full tank is flown beside the longest message" {
  set_time_limit(2m)
  dots = List.filled_by(80, i => Stroke { x: i * 15, y: i * 131 % 601 })
  jitter = Stroke { x: 600, y: 300, nudges: List.filled_by(1580, i => u8.wrap(i * i * 37 / 11)) }
  strokes = each([drawn(spiral(9.0))], dots, [jitter], busiest().scenes[0].drawing)
  expect strokes.sum(stroke => stroke.cost()) == tank_size

  greeting = Greeting { scenes: [Scene { message: fullest_message, drawing: strokes }] }
  (limit, wind) = each((15, -125), (60, 125))
  expect_good_flight(strokes_of(greeting.scenes[0]), limit, wind)
}

test "the busiest greeting is flown as it's written" {
  set_time_limit(2m)
  expect_good_flight(strokes_of(busiest().scenes[0]), 60, 125)
}

test "the busiest show is flown as it's written" {
  set_time_limit(2m)
  expect_good_show(busiest_show().scenes.map(strokes_of), 60, 125)
}

test "any greeting that a link can hold is flown as it's written" (greeting: Greeting) {
  set_time_limit(2m)
  expect_good_show(greeting.scenes.map(strokes_of), greeting.limit, greeting.wind())
}

// The sums are of every position, and were taken from the page as it was before it had scenes.
test "a greeting with one scene flies just as it always has" {
  (greeting, lineup_tick, last_tick, expected_sum) = each(
    (saying("Hi Jo"), 854, 1117, 418_366_819),
    (saying("Welcome home"), 2633, 2919, 741_033_907),
    (Greeting { ..saying(long_message), breeze: 5, limit: 60 }, 14_741, 15_065, 868_162_006),
  )
  flight = flight_of(greeting)
  var sum = 0
  for tick in 0..=flight.last_tick() {
    at = flight.position(tick)
    sum = (sum * 31 + at.x * 7 + at.y).floor_mod(1_000_000_007)
  }

  expect (flight.lineup_tick(0), flight.last_tick(), sum) == (lineup_tick, last_tick, expected_sum)
}

test "the first scene is flown as it would be alone, and the others look as they would" {
  flight = flight_of(three_scenes)
  expect flight.scenes.map(scene => scene.burns.size) == [32, 18, 26]
  first = flight_of(saying("Welcome home"))
  expect flight.scenes[0] == first.scenes[0]
  for tick in 0..=first.lineup_tick(0) { expect flight.position(tick) == first.position(tick) }

  for i in 1..3 {
    alone = flight_of(Greeting { scenes: [three_scenes.scenes[i]] })
    expect lined_up(flight, i) == lined_up(alone, 0)
    expect 300 < flight.scenes[i].first_puff() - flight.lineup_tick(i - 1) <= 720
  }
}

test "the plane flies upwind to begin a long scene" {
  greeting = Greeting { ..telling(["I", long_message]), breeze: each(-5, 5), limit: 60 }
  expect_good_show(greeting.scenes.map(strokes_of), 60, greeting.wind())
  flight = flight_of(greeting)
  begins = flight.position(flight.scenes[1].first_puff()).point()
  expect (600.0 - begins.x) * F64(greeting.breeze) / 5.0 > 1200.0
}

test "any scribbles line up one after another" (scribbles: [[(i8, i8)]], limit: Limit, wind: Wind) {
  set_time_limit(2m)
  scenes = scribbles[..min(scribbles.size, 4)].map(corners => List.filled(1, scribble(corners)))
  expect_good_show(scenes, limit, wind)
}

test "a scene with nothing to fly is passed over" {
  greeting = telling(["", "Hi", "猫", "Jo"])
  found = plan(greeting.scenes.map(strokes_of), 24, -75) else panic("there's something to write")
  expect found.places == [1, 3] and found.flight == flight_of(telling(["Hi", "Jo"]))
}
