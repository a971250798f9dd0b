import ./geometry { angle_between }

fn pose(x: F64, y: F64, degrees: F64) -> Pose {
  Pose { at: Point { x, y }, heading: degrees.to_radians() }
}

const origin = pose(0.0, 0.0, 0.0)

expect shortest_length(origin, pose(100.0, 0.0, 0.0), 30.0).is_near(100.0, 1e-6)
expect shortest_length(origin, origin, 30.0).is_near(0.0, 1e-6)
expect shortest_length(origin, pose(0.0, 60.0, 180.0), 30.0).is_near(30.0 * pi, 1e-6)
expect shortest_length(origin, pose(0.0, -100.0, 180.0), 30.0).is_near(30.0 * pi + 40.0, 1e-6)

// To turn round on the spot, swing out by 60 degrees, loop back by 300 and swing in by 60.
expect shortest_length(origin, pose(0.0, 0.0, 180.0), 30.0).is_near(70.0 * pi, 1e-6)

test "a turn arrives where it should, pointing the right way" (x: i8, y: i8, a: u8, b: u8, r: u8) {
  radius = 10.0 + F64(r) / 4.0
  (from, to) = (pose(0.0, 0.0, F64(a) * 15.0), pose(F64(x), F64(y), F64(b) * 15.0))
  arcs = shortest(from, to, radius)
  expect arcs[0].start == from
  expect arcs[2].end().at.distance_to(to.at) < 1e-4
  expect angle_between(arcs[2].end().heading, to.heading).abs() < 1e-6
  expect arcs.all(arc => arc.curvature.abs() <= 1.0 / radius and arc.length >= 0.0)
}

test "no other way there is shorter" (parts: [(i8, u8)]) {
  var end = origin, length = 0.0
  for (bend, meters) in parts {
    end = Arc { start: end, curvature: F64(bend) / 129.0 / 30.0, length: F64(meters) }.end()
    length += F64(meters)
  }

  expect shortest_length(origin, end, 30.0) <= length + 1e-4
}
