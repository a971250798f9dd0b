// What someone has drawn by hand. A stroke is kept as its start and then a byte for each little
// nudge of the pen, which keeps a link short.
import json { Json }
import ./board
import ./geometry { Point }

// A nudge uses one unit of smoke. Each stroke uses some more, since the plane has to turn for it.
pub const cost_of_stroke = 20

// In meters. A nudge's byte holds its x and its y, each from -8 to 7.
const nudge_length = 7.0

pub data Stroke { x: Int, y: Int, nudges: List<u8> = [] }
  where 0 <= x <= board.width and 0 <= y <= board.height

pub Stroke is Json

pub fn Stroke.cost(self) -> Int { cost_of_stroke + @nudges.size }

// Returns none if the point is off the board.
pub fn Stroke.starting_at(point: Point) -> Stroke? {
  Stroke {
    x: try point.x.round().to_int(0, board.width),
    y: try point.y.round().to_int(0, board.height),
  }
}

// Pulls the pen toward a point, for as long as the smoke that's left lasts.
pub fn Stroke.pull_to(edit self, point: Point, smoke_left: Int) {
  claim @cost() <= max(old @cost(), smoke_left)

  // What has been drawn stays as it is.
  claim @x == old @x and @y == old @y
  claim @nudges.size >= old @nudges.size and @nudges[..old @nudges.size] == old @nudges

  start = @corners().last() else panic("a stroke has a start")
  way = on_board(point) - start
  count = min((way.length() / nudge_length).floor().to_int_clamped(), smoke_left - @cost())

  // Each nudge aims for its own place on the line, so that rounding doesn't bend a long sweep.
  var tip = start
  for i in 1..=count {
    nudge = nudge_by(start + way * (F64(i) * nudge_length / way.length()) - tip)
    @nudges.push(nudge)
    tip = nudged(tip, nudge)
  }
}

// The stroke with a shaky hand's tremor evened out, which would otherwise be taken for corners.
pub fn Stroke.points(self) -> List<Point> {
  corners = @corners()
  List.filled_by(corners.size, i => {
    if i == 0 or i == corners.size - 1 { return corners[i] }
    (corners[i - 1] + corners[i] * 2.0 + corners[i + 1]) / 4.0
  })
}

fn Stroke.corners(self) -> List<Point> {
  var tip = Point { x: F64(@x), y: F64(@y) }
  var corners: List<Point> = [tip]
  for nudge in @nudges {
    tip = nudged(tip, nudge)
    corners.push(tip)
  }

  corners
}

fn nudge_by(way: Point) -> u8 {
  (x, y) = (way.x.round().to_int_clamped(-8, 7), way.y.round().to_int_clamped(-8, 7))
  u8((x + 8) * 16 + y + 8)
}

fn nudged(tip: Point, nudge: u8) -> Point {
  on_board(tip + Point { x: F64(nudge / 16) - 8.0, y: F64(nudge % 16) - 8.0 })
}

fn on_board(point: Point) -> Point {
  Point { x: point.x.clamp(0.0, F64(board.width)), y: point.y.clamp(0.0, F64(board.height)) }
}
