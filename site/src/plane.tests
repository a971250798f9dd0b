import ./shapes { radius_through }

test "the plane takes a step that it can" {
  var track = Track(Spot {}, 30)
  track.fly(Spot { x: 3980, y: 400 })
  expect track.spots == [Spot {}, Spot { x: 4000 }, Spot { x: 7980, y: 400 }]
}

test "the plane flies straight on if it's asked to jump, stop or swerve" {
  var track = Track(Spot {}, 30)
  track.fly(each(Spot { x: 4100 }, Spot { x: 3900 }, Spot {}, Spot { x: 3960, y: 560 }))
  expect track.here() == Spot { x: 8000 }
}

test "however hard it's steered, its circle is no tighter than its limit" (limit: Limit) {
  var track = Track(Spot {}, limit), tightest = F64.infinity()
  for swerve in 0..300 {
    heading = track.last_step().point().angle() + F64(swerve) / 1000.0
    track.fly(Spot.of(Point { x: heading.cos(), y: heading.sin() } * 3.962))
    [.., a, b, c] = track.spots else panic("it has taken two steps")
    tightest = min(tightest, radius_through(a.point(), b.point(), c.point()))
  }

  expect F64(limit) <= tightest <= F64(limit) * 1.1
}
