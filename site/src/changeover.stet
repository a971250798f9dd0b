// The way from the end of one scene to the start of the next, with the smoke off. The plane gets
// there no sooner than it's wanted, and spends any time that's over in climbing away and coming
// back.
import ./flight { ticks_between_scenes }
import ./geometry { Arc, Point, Pose }
import ./passes { arc_length }
import ./plane { Spot, Wind }
import ./turns

// `from` is where one scene's last puff belongs, and `to` is where the next one's first does. That
// scene takes `writing` more ticks to line up. Returns a waypoint for each tick in between, on the
// next scene's board.
pub fn waypoints(from: Pose, to: Pose, writing: Int, wind: Wind, radius: F64) -> List<Spot> {
  claim result.size + 1 >= ticks_between_scenes

  // The longer the plane takes, the further the wind has carried the old board from the new one.
  var ticks = ticks_between_scenes, start = drifted(from, wind, ticks + writing)
  while turns.shortest_length(start, to, radius) > F64(ticks) * arc_length {
    ticks += 1
    start = drifted(from, wind, ticks + writing)
  }

  arcs = way_of_length(start, to, radius, F64(ticks) * arc_length)
  List.filled_by(ticks - 1, i => Spot.of(pose_along(arcs, F64(i + 1) * arc_length).at))
}

fn drifted(pose: Pose, wind: Wind, ticks: Int) -> Pose {
  Pose { ..pose, at: pose.at + Spot { x: wind * ticks }.point() }
}

// Lifts the middle of the shortest way until it's as long as is wanted. A way's length can leap as
// its ends come within a few turns of each other, but one that's this long keeps them well apart.
fn way_of_length(from: Pose, to: Pose, radius: F64, length: F64) -> List<Arc> {
  shortest = turns.shortest(from, to, radius)
  middle = pose_along(shortest, length_of(shortest) / 2.0)
  var way = shortest, low = 0.0, high = length
  for _ in 0..50 {
    height = (low + high) / 2.0
    top = Pose { ..middle, at: middle.at - Point { y: height } }
    way = turns.shortest(from, top, radius) + turns.shortest(top, to, radius)
    if length_of(way) < length { low = height } else { high = height }
  }

  way
}

fn length_of(arcs: [Arc]) -> F64 { arcs.sum(arc => arc.length) }

fn pose_along(arcs: [Arc], distance: F64) -> Pose {
  var left = distance
  for arc in arcs[..arcs.size - 1] {
    if left <= arc.length { return arc.pose_at(left) }
    left -= arc.length
  }

  arcs[arcs.size - 1].pose_at(left)
}
