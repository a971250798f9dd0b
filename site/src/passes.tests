import ./shapes { circle, distance_to_stroke, line, scribble }

fn points_of(pass: Pass) -> List<Point> { pass.arcs.map(arc => arc.start.at) + [pass.end().at] }

expect split([], 30.0).is_empty()
expect split(line([(5, 5)]), 30.0).size == 1
expect split(line([(0, 0), (200, 0)]), 30.0).map(pass => pass.arcs.size) == [50]

test "a Z is flown as three straight passes" {
  passes = split(line([(0, 0), (120, 0), (0, 160), (120, 160)]), 30.0)
  expect passes.map(pass => pass.arcs.size) == [30, 50, 30]
  expect passes.all(pass => pass.arcs.all(arc => arc.curvature.abs() < 1e-6))
}

test "a line that's gone back over is two passes, with no stray one at its tip" {
  passes = split(line([(100, 100), (100, 300), (100, 100)]), 30.0)
  expect passes.map(pass => pass.arcs.size) == [50, 50]
}

type Sharpness = Int where 40 <= it <= 180

fn expect_split_at_corner(heading: F64, bend: Sharpness, before: F64, after: F64, radius: F64) {
  corner = Point { x: 600.0, y: 300.0 }
  start = corner - toward(heading) * before
  end = corner + toward(heading + F64(bend).to_radians()) * after
  passes = split([start, corner, end], radius)
  expect passes.size == 2 and passes[1].start().at.distance_to(corner) <= 1.0
}

test "two lines are split just where they meet, however sharply" (
  heading: u8,
  bend: Sharpness,
  before: u8,
  after: u8,
  tightness: u8,
) {
  for degrees in [bend, 178, 179, 180] {
    expect_split_at_corner(
      (F64(heading) * 1.5).to_radians(),
      degrees,
      20.0 + F64(before) * 0.37,
      20.0 + F64(after) * 0.37,
      15.0 + F64(tightness) / 4.0,
    )
  }
}

test "a gentle bend isn't split" {
  expect split(line([(0, 0), (100, 0), (200, 25)]), 30.0).size == 1
}

test "a circle is one pass if the plane can turn that tightly, and several if it can't" {
  expect split(circle(32.0), 30.0).size == 1
  expect split(circle(32.0), 60.0).size >= 3
}

test "any scribble is split into passes that can be flown" (corners: [(i8, i8)], tightness: u8) {
  radius = 15.0 + F64(tightness) / 4.0
  for pass in split(scribble(corners), radius) {
    for flown in [pass, pass.reversed()] {
      for i, arc in flown.arcs {
        expect arc.curvature.abs() <= 1.0 / radius
        if i == 0 { continue }
        before = flown.arcs[i - 1].end()
        expect before.at.distance_to(arc.start.at) < 1e-6
        expect angle_between(before.heading, arc.start.heading).abs() < 1e-6
      }
    }
  }
}

test "the passes keep to the stroke, and cover it" (corners: [(i8, i8)], tightness: u8) {
  stroke = scribble(corners)
  passes = split(stroke, 15.0 + F64(tightness) / 4.0).map(points_of)
  for point in passes.flat_map(points => points) {
    expect distance_to_stroke(point, stroke) <= 4.01
  }

  for corner in stroke {
    expect passes.any(points => distance_to_stroke(corner, points) <= 6.0)
  }
}
