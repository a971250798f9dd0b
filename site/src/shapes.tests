// Strokes and measurements that several tests share.
import math { tau }
import ./geometry { Point, toward }

pub fn line(corners: [(Int, Int)]) -> List<Point> {
  corners.map(((x, y)) => Point { x: F64(x), y: F64(y) })
}

pub fn scribble(corners: [(i8, i8)]) -> List<Point> {
  corners.map(((x, y)) => Point { x: F64(x), y: F64(y) })
}

pub fn circle(radius: F64) -> List<Point> {
  List.filled_by(73, i => toward(F64(i) * tau / 72.0) * radius)
}

// How far a point is from the nearest part of a stroke.
pub fn distance_to_stroke(point: Point, stroke: [Point]) -> F64 {
  var nearest = F64.infinity()
  for i, from in stroke {
    along = stroke[min(i + 1, stroke.size - 1)] - from
    offset = point - from
    share = (offset.x * along.x + offset.y * along.y) / max(along.length().powi(2), 1e-9)
    nearest = min(nearest, point.distance_to(from + along * share.clamp(0.0, 1.0)))
  }

  nearest
}

// The radius of the circle through three points, which is infinite if they're in a line.
pub fn radius_through(a: Point, b: Point, c: Point) -> F64 {
  twice_area = ((b.x - a.x) * (c.y - a.y) - (b.y - a.y) * (c.x - a.x)).abs()
  a.distance_to(b) * b.distance_to(c) * c.distance_to(a) / (2.0 * twice_area)
}
