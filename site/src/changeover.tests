import math { tau }
import ./plane { Limit }
import ./shapes { radius_through }

// A pose anywhere on the board, pointing any way.
fn on_board(place: (u8, u8, u8)) -> Pose {
  Pose {
    at: Point { x: F64(place.0) / 255.0 * 1200.0, y: F64(place.1) / 255.0 * 600.0 },
    heading: F64(place.2) / 256.0 * tau,
  }
}

// Returns how many ticks the plane takes, from the last puff to the first.
fn expect_good_way(from: Pose, to: Pose, writing: Int, wind: Wind, limit: Limit) -> Int {
  between = waypoints(from, to, writing, wind, F64(limit) * 1.15).map(spot => spot.point())
  ticks = between.size + 1
  start = from.at + Point { x: F64(wind * (ticks + writing)) / 1000.0 }
  (behind, ahead) = (geometry.toward(from.heading) * 4.0, geometry.toward(to.heading) * 4.0)
  way = [start - behind, start] + between + [to.at, to.at + ahead]
  for i in 2..way.size {
    expect 3.98 < way[i - 1].distance_to(way[i]) < 4.01
    expect radius_through(way[i - 2], way[i - 1], way[i]) >= F64(limit)
  }

  // It waits above the board, and not among the hills.
  expect between.all(point => point.y < 600.0 + 2.3 * F64(limit) + 1.0)
  ticks
}

test "the plane gets from any pose to any other, in even steps and within its limit" (
  from: (u8, u8, u8),
  to: (u8, u8, u8),
  writing: u16,
  wind: Wind,
  limit: Limit,
) {
  ticks = expect_good_way(on_board(from), on_board(to), writing, wind, limit)

  // It only takes over twelve seconds if it spends nearly all of them flying straight upwind.
  upwind = F64(wind * (ticks + writing)) / 1000.0
  straight = (on_board(from).at + Point { x: upwind }).distance_to(on_board(to).at)
  expect ticks > 300 and (ticks <= 720 or 4.0 * F64(ticks) < straight + 8.0 * F64(limit))
}

test "the plane waits as long, however near the next scene begins" {
  from = Pose { at: Point { x: 600.0, y: 300.0 }, heading: F64(each(0..8)) * tau / 8.0 }
  at = from.at + each(Point {}, Point { x: 4.0 }, Point { y: -130.0 }, Point { y: 280.0 })
  to = Pose { at, heading: F64(each(0..4)) * tau / 4.0 }
  expect expect_good_way(from, to, 54, 0, each(15, 60)) == 690
}

// The scene starts 12.5 km upwind, and the plane gains 3.875 m on that in each tick.
test "the plane takes no longer than it needs to get far upwind" {
  pose = Pose { at: Point {}, heading: 0.0 }
  expect expect_good_way(pose, pose, 100_000, -125, 60) == 3226
}
