// Fits part of the sky onto the canvas, above the hills, with the board in the middle.
import ./board
import ./flight { Flight }
import ./geometry { Point }
import ./noise
import ./plane { ticks_per_second }

const center = Point { x: F64(board.width) / 2.0, y: F64(board.height) / 2.0 }

// This much sky is kept round a flight, so that the plane's wings stay in view.
const margin = 40.0

// The size of the canvas, in CSS pixels.
pub data Screen { width: F64, height: F64 }

pub fn Screen.ground_height(self) -> F64 { min(@height * 0.2, @width * 0.3) }

// `scale` is in pixels a meter, and `origin` is where the board's top left corner is on the screen.
pub data Camera { scale: F64, origin: Point }

// Shows all the sky that's within `reach` of the board's center, across and down.
pub fn Camera.new(screen: Screen, reach: Point) -> Camera {
  half_sky = Point { x: screen.width, y: screen.height - screen.ground_height() } / 2.0
  scale = min(half_sky.x / reach.x, half_sky.y / reach.y)
  Camera { scale, origin: half_sky - center * scale }
}

pub fn Camera.to_screen(self, in_sky: Point) -> Point { @origin + in_sky * @scale }
pub fn Camera.to_sky(self, on_screen: Point) -> Point { (on_screen - @origin) / @scale }

// The whole board, and a little room round it.
pub const board_reach = center + Point { x: margin, y: margin }

// A long flight begins far upwind, and needs a wide view. The view closes in on the message over
// this many ticks, as the last passes are flown.
const closing_ticks = 480

pub data Framing { wide: Point = board_reach, close: Point = board_reach, lineup: Int = 0 }

pub fn Framing.of(flight: Flight) -> Framing {
  first = flight.burns[0].first
  closing = max(first, flight.lineup() - closing_ticks)
  Framing {
    wide: reach_from(flight, first),
    close: reach_from(flight, closing),
    lineup: flight.lineup(),
  }
}

pub fn Framing.reach_at(self, seconds: F64) -> Point {
  ticks_left = F64(@lineup) - seconds * F64(ticks_per_second)
  @close.blend(@wide, noise.ease(ticks_left / F64(closing_ticks)))
}

// Takes in the board, the smoke at a tick, and everywhere that the plane goes from then until its
// last pass ends. Smoke only drifts toward its place on the board, so it stays in view too.
fn reach_from(flight: Flight, from: Int) -> Point {
  smoke = flight.puffs(from).map(puff => puff.spot)
  route = List.filled_by(flight.lineup() + 1 - from, i => flight.position(from + i))
  var reach = center
  for spot in smoke + route {
    offset = spot.point() - center
    reach = Point { x: max(reach.x, offset.x.abs()), y: max(reach.y, offset.y.abs()) }
  }

  reach + Point { x: margin, y: margin }
}
