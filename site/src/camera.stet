// Fits part of the sky onto the canvas, above the hills, with the board in the middle.
import ./board
import ./flight { Flight }
import ./geometry { Point }
import ./noise
import ./plane { ticks_per_second }

const center = Point { x: F64(board.width) / 2.0, y: F64(board.height) / 2.0 }

// This much sky is kept round a flight, so that the plane's wings stay in view.
const margin = 40.0

// The size of the canvas, in CSS pixels.
pub data Screen { width: F64, height: F64 }

pub fn Screen.ground_height(self) -> F64 { min(@height * 0.2, @width * 0.3) }

// `scale` is in pixels a meter, and `origin` is where the board's top left corner is on the screen.
pub data Camera { scale: F64, origin: Point }

// Shows all the sky that's within `reach` of the board's center, across and down.
pub fn Camera.new(screen: Screen, reach: Point) -> Camera {
  half_sky = Point { x: screen.width, y: screen.height - screen.ground_height() } / 2.0
  scale = min(half_sky.x / reach.x, half_sky.y / reach.y)
  Camera { scale, origin: half_sky - center * scale }
}

pub fn Camera.to_screen(self, in_sky: Point) -> Point { @origin + in_sky * @scale }
pub fn Camera.to_sky(self, on_screen: Point) -> Point { (on_screen - @origin) / @scale }

// The whole board, and a little room round it.
pub const board_reach = center + Point { x: margin, y: margin }

// A long flight begins far upwind, and needs a wide view. The view closes in on the message over
// this many ticks, as the last passes are flown.
const closing_ticks = 600

pub data Framing { wide: Point = board_reach, close: Point = board_reach, lineup: Int = 0 }

pub fn Framing.of(flight: Flight) -> Framing {
  first = flight.scenes[0].first_puff()
  closing = max(first, flight.lineup(0) - closing_ticks)
  Framing {
    wide: reach_from(flight, first),
    close: reach_from(flight, closing),
    lineup: flight.lineup(0),
  }
}

pub fn Framing.reach_at(self, seconds: F64) -> Point {
  @close.blend(@wide, noise.ease(closing_left(@lineup, seconds)))
}

// This falls from 1 to 0 as the view closes in.
fn closing_left(lineup: Int, seconds: F64) -> F64 {
  (F64(lineup) - seconds * F64(ticks_per_second)) / F64(closing_ticks)
}

// Takes in the board, the smoke at a tick, and everywhere that the plane goes from then until its
// last pass ends. Smoke only drifts toward its place on the board, so it stays in view too.
fn reach_from(flight: Flight, from: Int) -> Point {
  smoke = flight.puffs(0, from).map(puff => puff.spot)
  route = List.filled_by(flight.lineup(0) + 1 - from, i => flight.position(from + i))
  var reach = center
  for spot in smoke + route {
    offset = spot.point() - center
    reach = Point { x: max(reach.x, offset.x.abs()), y: max(reach.y, offset.y.abs()) }
  }

  reach + Point { x: margin, y: margin }
}

// The view never jumps. However short the time, it closes in by no more than a fifth of the whole
// way a second. Floats need bounds, and these are far beyond any flight: 1,000 km and four hours.
pub proof fn closes_in_gradually(framing: Framing, earlier: F64, later: F64) {
  require is_bounded(framing.wide), is_bounded(framing.close), 0 <= framing.lineup <= 864_000
  require 0.0 <= earlier <= later <= 14_400.0

  spec (before, after) = (framing.reach_at(earlier), framing.reach_at(later))
  claim is_gradual(after.x - before.x, framing.wide.x - framing.close.x, later - earlier)
  claim is_gradual(after.y - before.y, framing.wide.y - framing.close.y, later - earlier)

  (a, b) = (closing_left(framing.lineup, earlier), closing_left(framing.lineup, later))
  prove a.abs() <= 1e4 and b.abs() <= 1e4
  prove (a - b).abs() <= (later - earlier) / 8.0 + 1e-10
  noise.eases_gently(a, b)
  (from, to) = (noise.ease(a), noise.ease(b))
  prove from.abs() <= 3.0 and to.abs() <= 3.0
  prove (from - to).abs() <= (later - earlier) * 0.19 + 5e-10
  blends_gradually(framing.close.x, framing.wide.x, from, to, later - earlier)
  blends_gradually(framing.close.y, framing.wide.y, from, to, later - earlier)
}

spec fn is_bounded(reach: Point) -> Bool { 0.0 <= reach.x <= 1e6 and 0.0 <= reach.y <= 1e6 }

// The millimeter is for rounding.
spec fn is_gradual(change: F64, whole_way: F64, seconds: F64) -> Bool {
  change.abs() <= whole_way.abs() * seconds / 5.0 + 0.001
}

proof fn blends_gradually(close: F64, wide: F64, from: F64, to: F64, seconds: F64) {
  require 0.0 <= close <= 1e6, 0.0 <= wide <= 1e6, 0.0 <= seconds <= 14_401.0
  require from.abs() <= 3.0, to.abs() <= 3.0, (from - to).abs() <= seconds * 0.19 + 5e-10

  spec way = wide - close
  claim is_gradual((close + way * to) - (close + way * from), way, seconds)
}
