import ./geometry { Arc, Pose }
import ./plane { Limit }

fn round_circle(radius: F64, count: Int) -> List<Spot> {
  arc = Arc {
    start: Pose { at: Point { x: 4.0 }, heading: 0.0 },
    curvature: 1.0 / radius,
    length: 0.0,
  }

  List.filled_by(count, i => Spot.of(arc.pose_at(4.0 * F64(i + 1)).at))
}

test "the plane passes through waypoints that it can reach" {
  var track = Track(Spot {}, 30)
  waypoints = round_circle(35.0, 200)
  follow(edit track, waypoints)
  expect track.spots[2..] == waypoints
}

test "the plane finds its way back to a line that it has missed" {
  var track = Track(Spot {}, 30)
  follow(edit track, List.filled_by(100, i => Spot { x: 8000 + 4000 * i, y: 3000 }))
  expect track.here().point().distance_to(Point { x: 404.0, y: 3.0 }) < 0.01
}

test "the plane rejoins its route after a corner that's too sharp for it" (limit: Limit) {
  var track = Track(Spot {}, limit)
  waypoints = List.filled_by(400, i => Spot { x: 8000 + 3840 * i, y: 1120 * i })
  follow(edit track, waypoints)
  expect track.spots[302..] == waypoints[300..]
}
