// Splits a stroke into passes that the plane can fly. A stroke is cut at each sharp corner. A model
// plane then traces each piece, and starts a new pass wherever it can't keep to the line.
import ./geometry { Arc, Point, Pose, angle_between, toward }

// A pass is made of arcs of this length, which is as far as the plane flies in a tick.
pub const arc_length = 4.0

// How far the model plane may stray from the line before it gives up on a pass.
const most_stray = 2.5

// Strokes are worked on as marks that are a meter apart, so these count both marks and meters.
const look_ahead = 10
const corner_reach = 8

const sharp_angle = 0.6

// Each arc starts where the one before it ends.
pub type Pass { pub readonly arcs: List<Arc> } where arcs.size > 0

pub fn Pass.start(self) -> Pose { @arcs[0].start }
pub fn Pass.end(self) -> Pose { @arcs[@arcs.size - 1].end() }
pub fn Pass.reversed(self) -> Pass { Pass { arcs: @arcs.reversed().map(arc => arc.reversed()) } }

pub fn split(stroke: [Point], radius: F64) -> List<Pass> {
  claim result.is_empty() == stroke.is_empty()

  if stroke.is_empty() { return [] }
  marks = marks_along(stroke)
  if marks.size <= corner_reach { return [dot(marks[marks.size / 2])] }

  var passes = List<Pass>(), from = 0
  for piece, to in corners(marks) + [marks.size - 1] {
    invariant if passes.is_empty() { piece == 0 and from == 0 }

    while not is_at_end(marks[..to + 1], from) {
      (pass, covered) = follow(marks[from..to + 1], radius)
      passes.push(pass)
      from += covered
    }

    from = to
  }

  passes
}

// A stroke that's too short to have a direction is flown as one brief puff.
fn dot(center: Point) -> Pass {
  start = Pose { at: center - Point { x: arc_length }, heading: 0.0 }
  first = Arc { start, curvature: 0.0, length: arc_length }
  Pass { arcs: [first, Arc { ..first, start: first.end() }] }
}

fn marks_along(stroke: [Point]) -> List<Point> {
  var marks: List<Point> = [stroke[0]], next = 1.0
  for i in 1..stroke.size {
    length = stroke[i - 1].distance_to(stroke[i])
    while next <= length {
      marks.push(stroke[i - 1].blend(stroke[i], next / length))
      next += 1.0
    }

    next -= length
  }

  marks
}

// The marks where the stroke bends sharply, and more than it does nearby.
fn corners(marks: [Point]) -> List<Int> {
  claim every at in result { corner_reach <= at < marks.size - corner_reach }

  bends = List.filled_by(marks.size, at => bend_at(marks, at))
  var found = List<Int>(), at = corner_reach
  while at < marks.size - corner_reach {
    ahead = bends[at..at + corner_reach]
    if bends[at] > sharp_angle and ahead.all(bend => bend <= bends[at]) {
      found.push(at)
      at += corner_reach
    } else {
      at += 1
    }
  }

  found
}

// At a corner, this is its angle. The angle between the two chords wouldn't do, since where a line
// doubles back, that's as large several marks from the tip as it is at the tip.
fn bend_at(marks: [Point], at: Int) -> F64 {
  if at < corner_reach or at >= marks.size - corner_reach { return 0.0 }
  before = marks[at] - marks[at - corner_reach]
  after = marks[at + corner_reach] - marks[at]
  2.0 * min(before.distance_to(after) / F64(2 * corner_reach), 1.0).asin()
}

// Returns the longest pass from the first mark, and the mark that it gets to. On a tight curve, a
// plane that sets off a little inside the line stays near it for longer.
fn follow(marks: [Point], radius: F64) -> (Pass, Int) {
  heading = (marks[min(look_ahead / 2, marks.size - 1)] - marks[0]).angle()
  var best = trace_from(marks, heading, radius)
  for lean in [0.15, -0.15, 0.3, -0.3] {
    if is_at_end(marks, best.1) { break }
    other = trace_from(marks, heading + lean, radius)
    if other.1 > best.1 { best = other }
  }

  best
}

fn is_at_end(marks: [Point], reached: Int) -> Bool {
  F64(marks.size - 1 - reached) <= arc_length / 2.0
}

// Flies from the first mark, always steering for a mark a little way ahead, for as long as that
// stays near the line.
fn trace_from(marks: [Point], heading: F64, radius: F64) -> (Pass, Int) {
  var arcs = List<Arc>(), pose = Pose { at: marks[0], heading }, reached = 0
  loop {
    curvature = curvature_to(pose, aim(marks, reached)).clamp(-1.0 / radius, 1.0 / radius)
    arc = Arc { start: pose, curvature, length: arc_length }
    pose = arc.end()
    nearest = nearest_mark(marks, reached, pose.at)
    if not arcs.is_empty() and marks[nearest].distance_to(pose.at) > most_stray { break }
    arcs.push(arc)
    reached = nearest
    if is_at_end(marks, reached) { break }
  }

  (Pass { arcs }, reached)
}

// Near the end, this carries the line on, so that the plane doesn't hook round its last mark.
fn aim(marks: [Point], reached: Int) -> Point {
  last = marks.size - 1
  beyond = reached + look_ahead - last
  if beyond <= 0 { return marks[reached + look_ahead] }
  marks[last] + toward((marks[last] - marks[max(last - 4, 0)]).angle()) * F64(beyond)
}

// The curvature of the circle that leads from a pose through a point.
fn curvature_to(pose: Pose, target: Point) -> F64 {
  way = target - pose.at
  2.0 * angle_between(pose.heading, way.angle()).sin() / max(way.length(), arc_length)
}

// Only the next few marks count, since a stroke may cross itself, and the plane has to move on.
fn nearest_mark(marks: [Point], reached: Int, point: Point) -> Int {
  var nearest = reached + 1
  for at in reached + 2..min(reached + 7, marks.size) {
    if marks[at].distance_to(point) < marks[nearest].distance_to(point) { nearest = at }
  }

  nearest
}
