import ./geometry { Arc, Pose }

fn round_circle(radius: F64, count: Int) -> List<Point> {
  arc = Arc {
    start: Pose { at: Point { x: 4.0 }, heading: 0.0 },
    curvature: 1.0 / radius,
    length: 0.0,
  }

  List.filled_by(count, i => arc.pose_at(4.0 * F64(i + 1)).at)
}

test "the plane passes through waypoints that it can reach" {
  var track = Track(Spot {}, 30)
  waypoints = round_circle(35.0, 200)
  follow(edit track, waypoints)
  for i, waypoint in waypoints {
    expect track.spots[i + 2].point().distance_to(waypoint) < 0.01
  }
}

test "the plane finds its way back to a line that it has missed" {
  var track = Track(Spot {}, 30)
  follow(edit track, List.filled_by(100, i => Point { x: 8.0 + 4.0 * F64(i), y: 3.0 }))
  expect track.here().point().distance_to(Point { x: 404.0, y: 3.0 }) < 0.01
}
