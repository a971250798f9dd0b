// Fits part of the sky onto the canvas, above the hills, with the board in the middle.
import ./board
import ./flight { Flight }
import ./geometry { Point }
import ./noise
import ./plane { ticks_per_second }
import ./timeline

const center = Point { x: F64(board.width) / 2.0, y: F64(board.height) / 2.0 }

// This much sky is kept round a flight, so that the plane's wings stay in view.
const margin = 40.0

// The size of the canvas, in CSS pixels.
pub data Screen { width: F64, height: F64 }

pub fn Screen.ground_height(self) -> F64 { min(@height * 0.2, @width * 0.3) }

// `scale` is in pixels a meter, and `origin` is where the board's top left corner is on the screen.
pub data Camera { scale: F64, origin: Point }

// Shows all the sky that's within `reach` of the board's center, across and down.
pub fn Camera.new(screen: Screen, reach: Point) -> Camera {
  half_sky = Point { x: screen.width, y: screen.height - screen.ground_height() } / 2.0
  scale = min(half_sky.x / reach.x, half_sky.y / reach.y)
  Camera { scale, origin: half_sky - center * scale }
}

pub fn Camera.to_screen(self, in_sky: Point) -> Point { @origin + in_sky * @scale }
pub fn Camera.to_sky(self, on_screen: Point) -> Point { (on_screen - @origin) / @scale }

// The whole board, and a little room round it.
pub const board_reach = center + Point { x: margin, y: margin }

// A long scene begins far upwind, and needs a wide view. The view closes in on the message over
// this many ticks, as the last passes are flown.
const closing_ticks = 600

// How the view follows one scene. From when the scene `begins` until its first puff, it opens from
// where it was `before` until it's `wide`. By the lineup it's `close`, and it then holds still.
data Shot { before: Point, wide: Point, close: Point, begins: Int, first_puff: Int, lineup: Int }

pub type Framing { shots: List<Shot> }

pub fn Framing.of(flight: Flight) -> Framing {
  var shots = List<Shot>()
  for scene, writing in flight.scenes {
    (first_puff, lineup) = (writing.first_puff(), writing.lineup())
    close = reach_from(flight, scene, max(first_puff, lineup - closing_ticks))
    is_long = first_puff < lineup - closing_ticks
    wide = if is_long { reach_from(flight, scene, first_puff) } else { close }
    before = shots.last()?.close else wide
    begins = timeline.begins(flight, scene)
    shots.push(Shot { before, wide, close, begins, first_puff, lineup })
  }

  Framing { shots }
}

pub fn Framing.reach_at(self, seconds: F64) -> Point {
  shot = @shots.last_where(shot => F64(shot.begins) <= ticks_in(seconds)) else @shots[0]
  shot.reach_at(seconds)
}

fn Shot.reach_at(self, seconds: F64) -> Point {
  if ticks_in(seconds) < F64(@first_puff) {
    @wide.blend(@before, noise.ramp(@opening_left(seconds)))
  } else {
    @close.blend(@wide, noise.ease(closing_left(@lineup, seconds)))
  }
}

fn ticks_in(seconds: F64) -> F64 { seconds * F64(ticks_per_second) }

// This falls from 1 to 0 as the view opens.
fn Shot.opening_left(self, seconds: F64) -> F64 {
  (F64(@first_puff) - ticks_in(seconds)) / F64(@first_puff - @begins)
}

// This falls from 1 to 0 as the view closes in.
fn closing_left(lineup: Int, seconds: F64) -> F64 {
  (F64(lineup) - ticks_in(seconds)) / F64(closing_ticks)
}

// Takes in the board, a scene's smoke at a tick and when it has been read, and everywhere that the
// plane goes until the scene's last pass ends. Smoke drifts in a line, so it stays in view between.
fn reach_from(flight: Flight, scene: Int, from: Int) -> Point {
  lineup = flight.lineup(scene)
  puffs = flight.puffs(scene, from) + flight.puffs(scene, lineup + timeline.ticks_to_read)
  route = List.filled_by(lineup + 1 - from, i => flight.position(from + i))
  var reach = center
  for spot in puffs.map(puff => puff.spot) + route {
    offset = spot.point() - center
    reach = Point { x: max(reach.x, offset.x.abs()), y: max(reach.y, offset.y.abs()) }
  }

  reach + Point { x: margin, y: margin }
}

// The view never jumps. However short the time, it closes in by no more than a fifth of the whole
// way a second. Floats need bounds, and these are far beyond any flight: 1,000 km and four hours.
pub proof fn closes_in_gradually(shot: Shot, earlier: F64, later: F64) {
  require is_bounded(shot.wide), is_bounded(shot.close), 0 <= shot.lineup <= 864_000
  require 0.0 <= earlier <= later <= 14_400.0, F64(shot.first_puff) <= ticks_in(earlier)

  spec (before, after) = (shot.reach_at(earlier), shot.reach_at(later))
  claim is_gradual(after.x - before.x, shot.wide.x - shot.close.x, later - earlier)
  claim is_gradual(after.y - before.y, shot.wide.y - shot.close.y, later - earlier)

  (a, b) = (closing_left(shot.lineup, earlier), closing_left(shot.lineup, later))
  prove a.abs() <= 1e4 and b.abs() <= 1e4
  prove (a - b).abs() <= (later - earlier) / 8.0 + 1e-10
  noise.eases_gently(a, b)
  (from, to) = (noise.ease(a), noise.ease(b))
  prove from.abs() <= 3.0 and to.abs() <= 3.0
  prove (from - to).abs() <= (later - earlier) * 0.19 + 5e-10
  blends_gradually(shot.close.x, shot.wide.x, from, to, later - earlier)
  blends_gradually(shot.close.y, shot.wide.y, from, to, later - earlier)
}

spec fn is_bounded(reach: Point) -> Bool { 0.0 <= reach.x <= 1e6 and 0.0 <= reach.y <= 1e6 }

// The millimeter is for rounding.
spec fn is_gradual(change: F64, whole_way: F64, seconds: F64) -> Bool {
  change.abs() <= whole_way.abs() * seconds / 5.0 + 0.001
}

proof fn blends_gradually(close: F64, wide: F64, from: F64, to: F64, seconds: F64) {
  require 0.0 <= close <= 1e6, 0.0 <= wide <= 1e6, 0.0 <= seconds <= 14_401.0
  require from.abs() <= 3.0, to.abs() <= 3.0, (from - to).abs() <= seconds * 0.19 + 5e-10

  spec way = wide - close
  claim is_gradual((close + way * to) - (close + way * from), way, seconds)
}
