// The shortest way from one pose to another, for a plane that can only turn so tightly. Dubins
// showed that it's always a turn, then a straight line or a turn the other way, and then a turn.
import math { pi, tau }
import ./geometry { Arc, Point, Pose, toward }

// A side is 1 for a turn to the right, and -1 for a turn to the left.
const sides = [1.0, -1.0]

// One of a turn's three parts. Its side is 0 if it's straight.
data Part { side: F64, length: F64 }
data Way { first: Part, middle: Part, last: Part }

fn Way.length(self) -> F64 { @first.length + @middle.length + @last.length }

pub fn shortest(from: Pose, to: Pose, radius: F64) -> List<Arc> {
  way = shortest_way(from, to, radius)
  var arcs = List<Arc>(), start = from
  for part in [way.first, way.middle, way.last] {
    arc = Arc { start, curvature: part.side / radius, length: part.length }
    arcs.push(arc)
    start = arc.end()
  }

  arcs
}

pub fn shortest_length(from: Pose, to: Pose, radius: F64) -> F64 {
  shortest_way(from, to, radius).length()
}

fn shortest_way(from: Pose, to: Pose, radius: F64) -> Way {
  var ways = List<Way>()
  for side in sides {
    if by_line(from, side, to, side, radius) is some(way) { ways.push(way) }
    if by_line(from, side, to, -side, radius) is some(way) { ways.push(way) }
    if by_loop(from, to, side, radius) is some(way) { ways.push(way) }
  }

  ways.min_by(way => way.length()) else panic("two turns to one side can always be joined")
}

// Turn, fly along a line that touches both circles, and turn again.
fn by_line(from: Pose, first_side: F64, to: Pose, last_side: F64, radius: F64) -> Way? {
  between = center(to, last_side, radius) - center(from, first_side, radius)
  sidestep = (first_side - last_side) * radius
  if between.length() < sidestep.abs() { return none }
  straight = max(between.length().powi(2) - sidestep * sidestep, 0.0).sqrt()
  heading = between.angle() + sidestep.atan2(straight)
  Way {
    first: swing(from.heading, heading, first_side, radius),
    middle: Part { side: 0.0, length: straight },
    last: swing(heading, to.heading, last_side, radius),
  }
}

// Turn, loop the other way round a circle that touches both circles, and turn again.
fn by_loop(from: Pose, to: Pose, side: F64, radius: F64) -> Way? {
  between = center(to, side, radius) - center(from, side, radius)
  if between.length() > 4.0 * radius { return none }
  spread = (between.length() / (4.0 * radius)).acos() + pi / 2.0
  into_loop = between.angle() + side * spread
  out_of_loop = between.angle() - side * spread
  Way {
    first: swing(from.heading, into_loop, side, radius),
    middle: swing(into_loop, out_of_loop, -side, radius),
    last: swing(out_of_loop, to.heading, side, radius),
  }
}

fn center(pose: Pose, side: F64, radius: F64) -> Point {
  pose.at + toward(pose.heading + side * pi / 2.0) * radius
}

fn swing(from: F64, to: F64, side: F64, radius: F64) -> Part {
  angle = ((to - from) * side).floor_mod(tau)

  // Rounding can turn no angle at all into a whole circle.
  Part { side, length: if angle > tau - 1e-9 { 0.0 } else { angle * radius } }
}
