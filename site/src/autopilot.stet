// Steers the plane through waypoints that are a step apart. It only proposes each step. The plane
// decides whether it can take it, so nothing here can break the plane's rules.
import ./geometry { Point }
import ./plane { Spot, Track }

// The share of any error in its position that the autopilot makes up in a tick.
const correction = 0.2

// The autopilot stays a little inside the plane's limits, since rounding could take it over them.
const slowest = 3.97
const fastest = 4.03
const share_of_limit = 0.97

// Flies for one tick to each waypoint.
pub fn follow(edit track: Track, waypoints: [Spot]) {
  claim track.limit == old track.limit
  claim track.spots.size == old track.spots.size + waypoints.size
  claim track.spots[..old track.spots.size] == old track.spots

  // If the plane can pass through every waypoint, it does.
  spec route = old track.spots + waypoints
  claim if plane.is_flyable(route, track.limit) { track.spots == route }

  for i, waypoint in waypoints {
    invariant if plane.is_flyable(route, track.limit) {
      track.spots == old track.spots + waypoints[..i]
    }

    direct = Spot { x: waypoint.x - track.here().x, y: waypoint.y - track.here().y }
    spec at = track.spots.size
    prove if plane.is_flyable(route, track.limit) {
      route[at] == waypoint
        and route[at - 1] == track.spots[at - 1]
        and route[at - 2] == track.spots[at - 2]
    }

    prove if plane.is_flyable(route, track.limit) { track.can_take(direct) }
    if track.can_take(direct) {
      track.fly(direct)
    } else {
      previous = if i == 0 { track.here() } else { waypoints[i - 1] }
      track.fly(step_to_rejoin(track, previous.point(), waypoint.point()))
    }
  }
}

fn step_to_rejoin(track: Track, previous: Point, waypoint: Point) -> Spot {
  error = previous - track.here().point()
  Spot.of(eased(track, waypoint - previous + error * correction))
}

// The nearest step to the wanted one that the plane should be able to take.
fn eased(track: Track, wanted: Point) -> Point {
  last_step = track.last_step().point()
  most_change = F64(track.most_change()) / 1000.0 * share_of_limit
  change = with_length_between(wanted - last_step, 0.0, most_change)
  with_length_between(last_step + change, slowest, fastest)
}

fn with_length_between(step: Point, least: F64, most: F64) -> Point {
  length = step.length()
  if length == 0.0 { step } else { step * (length.clamp(least, most) / length) }
}
