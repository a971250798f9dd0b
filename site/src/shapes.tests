// Strokes and measurements that several tests share.
import math { tau }
import ./geometry { Point, toward }

pub fn line(corners: [(Int, Int)]) -> List<Point> {
  corners.map(((x, y)) => Point { x: F64(x), y: F64(y) })
}

pub fn scribble(corners: [(i8, i8)]) -> List<Point> {
  corners.map(((x, y)) => Point { x: F64(x), y: F64(y) })
}

pub fn circle(radius: F64) -> List<Point> {
  List.filled_by(73, i => toward(F64(i) * tau / 72.0) * radius)
}

// How far a point is from the nearest part of a stroke.
pub fn distance_to_stroke(point: Point, stroke: [Point]) -> F64 {
  var nearest = F64.infinity()
  for i, from in stroke {
    along = stroke[min(i + 1, stroke.size - 1)] - from
    offset = point - from
    share = (offset.x * along.x + offset.y * along.y) / max(along.length().powi(2), 1e-9)
    nearest = min(nearest, point.distance_to(from + along * share.clamp(0.0, 1.0)))
  }

  nearest
}

// The radius of the circle through three points, which is infinite if they're in a line.
pub fn radius_through(a: Point, b: Point, c: Point) -> F64 {
  twice_area = ((b.x - a.x) * (c.y - a.y) - (b.y - a.y) * (c.x - a.x)).abs()
  a.distance_to(b) * b.distance_to(c) * c.distance_to(a) / (2.0 * twice_area)
}

pub fn length_of(stroke: [Point]) -> F64 {
  List.filled_by(max(stroke.size - 1, 0), i => stroke[i].distance_to(stroke[i + 1])).sum()
}

// Every corner of a stroke, and points between them that are no more than half a meter apart.
pub fn all_along(stroke: [Point]) -> List<Point> {
  var points = List<Point>()
  for i, from in stroke {
    to = stroke[min(i + 1, stroke.size - 1)]
    count = (from.distance_to(to) * 2.0).ceil().to_int_clamped(1)
    points.append(List.filled_by(count, step => from.blend(to, F64(step) / F64(count))))
  }

  points
}

// The first of the points that has none of the others within reach. The others are sorted into
// squares as wide as that, since a whole sky has too many to try every pair.
pub fn first_alone(points: [Point], others: [Point], reach: F64) -> Point? {
  var squares = Map<(Int, Int), List<Point>>()
  for other in others {
    squares.get_or_insert(square_of(other, reach), []).push(other)
  }

  for point in points {
    if not has_neighbor(squares, point, reach) { return point }
  }

  none
}

fn has_neighbor(squares: Map<(Int, Int), List<Point>>, point: Point, reach: F64) -> Bool {
  (column, row) = square_of(point, reach)
  for across in [0, -1, 1] {
    for down in [0, -1, 1] {
      near = squares.get((column + across, row + down)) else continue
      if near.any(other => other.distance_to(point) <= reach) { return true }
    }
  }

  false
}

fn square_of(point: Point, size: F64) -> (Int, Int) {
  ((point.x / size).floor().to_int_clamped(), (point.y / size).floor().to_int_clamped())
}

expect first_alone(line([(0, 0), (-9, 0), (9, 9)]), line([(-4, 0)]), 5.0)
  == Point { x: 9.0, y: 9.0 }
