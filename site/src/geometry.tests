test "a quarter circle to the right ends below and ahead, pointing down" {
  arc = Arc { start: Pose { at: Point {}, heading: 0.0 }, curvature: 0.1, length: 5.0 * pi }
  expect arc.end().at.distance_to(Point { x: 10.0, y: 10.0 }) < 1e-9
  expect arc.end().heading.is_near(pi / 2.0, 1e-9)
}

test "a reversed arc leads back to its start" (heading: i8, curvature: i8, length: u8) {
  start = Pose { at: Point { x: 3.0, y: 4.0 }, heading: F64(heading) }
  arc = Arc { start, curvature: F64(curvature) / 500.0, length: F64(length) }
  back = arc.reversed().end()
  expect back.at.distance_to(start.at) < 1e-9
  expect angle_between(back.heading, start.heading + pi).abs() < 1e-9
}

expect angle_between(0.1, tau - 0.1).is_near(-0.2, 1e-9)
expect angle_between(tau - 0.1, 0.1).is_near(0.2, 1e-9)
