// Fits part of the sky onto the canvas, above the hills, with the board in the middle. The view
// moves by the friend's clock, and not by the flight's, so that it's as gentle at any pace.
import ./board
import ./flight { Flight }
import ./geometry { Point }
import ./noise
import ./pace { Pace, Schedule, writes_after_the_lull }
import ./plane { Spot, ticks_per_second }
import ./timeline

const center = Point { x: F64(board.width) / 2.0, y: F64(board.height) / 2.0 }

// This much sky is kept round a flight, so that the plane's wings stay in view.
const margin = 40.0

// The size of the canvas, in CSS pixels.
pub data Screen { width: F64, height: F64 }

pub fn Screen.ground_height(self) -> F64 { min(@height * 0.2, @width * 0.3) }

// `scale` is in pixels a meter, and `origin` is where the board's top left corner is on the screen.
pub data Camera { scale: F64, origin: Point }

// Shows all the sky that's within `reach` of the board's center, across and down.
pub fn Camera.new(screen: Screen, reach: Point) -> Camera {
  half_sky = Point { x: screen.width, y: screen.height - screen.ground_height() } / 2.0
  scale = min(half_sky.x / reach.x, half_sky.y / reach.y)
  Camera { scale, origin: half_sky - center * scale }
}

pub fn Camera.to_screen(self, in_sky: Point) -> Point { @origin + in_sky * @scale }
pub fn Camera.to_sky(self, on_screen: Point) -> Point { (on_screen - @origin) / @scale }

// The whole board, and a little room round it.
pub const board_reach = center + Point { x: margin, y: margin }

// A long scene begins far upwind, and needs a wide view. The view closes in on the message over
// this many ticks, as the last passes are flown.
const closing_ticks = 600

// It opens again once a scene has been read, and has at least this long before there's more smoke.
const least_opening_ticks = 390

// How many ticks the friend has waited at each of a scene's turning points, rounded down.
data Cues { begins: Int, first_puff: Int, lineup: Int }

// How the view follows one scene. From when the scene begins until its first puff, it opens from
// where it was `before` until it's `wide`. By the lineup it's `close`, and it then holds still.
type Shot { before: Point, wide: Point, close: Point, ticks_waited: Cues }
  claim 0 <= @ticks_waited.begins <= @ticks_waited.first_puff <= @ticks_waited.lineup
  claim @ticks_waited.first_puff + closing_ticks <= @ticks_waited.lineup or identical(@wide, @close)

// Each shot takes over where the one before it stops.
pub type Framing { shots: List<Shot> }
  claim every i in 1..@shots.size {
    identical(@shots[i].before, @shots[i - 1].close)
      and @shots[i].ticks_waited.begins
        == @shots[i - 1].ticks_waited.lineup + timeline.ticks_to_read
      and @shots[i].ticks_waited.begins + least_opening_ticks <= @shots[i].ticks_waited.first_puff
  }

pub fn Framing.of(flight: Flight, pace: Pace) -> Framing {
  schedule = Schedule.of(flight, pace)
  var shots = List<Shot>()
  for scene, writing in flight.scenes {
    invariant if scene > 0 {
      shots[scene - 1].ticks_waited.lineup
        == schedule.ticks_waited(scene - 1, flight.lineup_tick(scene - 1))
    }

    proof writes_after_the_lull(schedule, flight, scene)
    first_puff = schedule.ticks_waited(scene, writing.first_puff())
    lineup = schedule.ticks_waited(scene, writing.lineup_tick())
    whole = reach_from(flight, scene, writing.first_puff())
    is_long = first_puff < lineup - closing_ticks

    // This counts the flight's ticks, so that a long scene lines up in one view at every pace.
    close = if is_long {
      reach_from(flight, scene, writing.lineup_tick() - closing_ticks)
    } else {
      whole
    }

    wide = if is_long { widened(whole, close, flight, scene, pace) } else { close }
    before = shots.last()?.close else wide
    begins = shots.last().map(shot => shot.ticks_waited.lineup + timeline.ticks_to_read) else 0
    shots.push(Shot { before, wide, close, ticks_waited: Cues { begins, first_puff, lineup } })
  }

  Framing { shots }
}

// At a faster pace, the view begins to close in before the plane is within `close`. So it has to
// begin wide enough for what's left of the way to hold the plane, at each tick until then.
fn widened(whole: Point, close: Point, flight: Flight, scene: Int, pace: Pace) -> Point {
  ticks_flown = closing_ticks * pace.factor
  var wide = whole
  for ticks_left in closing_ticks..ticks_flown {
    needed = reach_of([flight.position(flight.lineup_tick(scene) - ticks_left)])
    wide = wider(wide, close + (needed - close) / noise.ease(F64(ticks_left) / F64(ticks_flown)))
  }

  wide
}

pub fn Framing.reach_at(self, seconds_waited: F64) -> Point {
  shot = @shots.last_where(shot => F64(shot.ticks_waited.begins) <= waited_in_ticks(seconds_waited))
    else @shots[0]
  shot.reach_at(seconds_waited)
}

fn Shot.reach_at(self, seconds_waited: F64) -> Point {
  @closing_at(seconds_waited) + @still_to_open(seconds_waited)
}

fn Shot.closing_at(self, seconds_waited: F64) -> Point {
  @close.blend(@wide, noise.ease(@closing_left(seconds_waited)))
}

fn Shot.still_to_open(self, seconds_waited: F64) -> Point {
  (@before - @wide) * noise.ramp(@opening_left(seconds_waited))
}

fn waited_in_ticks(seconds_waited: F64) -> F64 { seconds_waited * F64(ticks_per_second) }

// This falls from 1 to 0 as the view opens.
fn Shot.opening_left(self, seconds_waited: F64) -> F64 {
  (F64(@ticks_waited.first_puff) - waited_in_ticks(seconds_waited))
    / F64(max(@ticks_waited.first_puff - @ticks_waited.begins, least_opening_ticks))
}

// This falls from 1 to 0 as the view closes in.
fn Shot.closing_left(self, seconds_waited: F64) -> F64 {
  (F64(@ticks_waited.lineup) - waited_in_ticks(seconds_waited)) / F64(closing_ticks)
}

// Takes in the board, a scene's smoke at a tick and when it has been read, and everywhere that the
// plane goes until the scene's last pass ends. Smoke drifts in a line, so it stays in view between.
fn reach_from(flight: Flight, scene: Int, from: Int) -> Point {
  lineup_tick = flight.lineup_tick(scene)
  puffs = flight.puffs(scene, from) + flight.puffs(scene, lineup_tick + timeline.ticks_to_read)
  route = List.filled_by(lineup_tick + 1 - from, i => flight.position(from + i))
  reach_of(puffs.map(puff => puff.spot) + route)
}

fn reach_of(spots: [Spot]) -> Point {
  var reach = center
  for spot in spots {
    offset = spot.point() - center
    reach = wider(reach, Point { x: offset.x.abs(), y: offset.y.abs() })
  }

  reach + Point { x: margin, y: margin }
}

fn wider(a: Point, b: Point) -> Point { Point { x: max(a.x, b.x), y: max(a.y, b.y) } }

// The view never jumps. However short the time, it closes in by no more than a fifth of the whole
// way a second. Floats need bounds, and these are far beyond any flight: 1,000 km and four hours.
pub proof fn closes_in_gradually(shot: Shot, earlier: F64, later: F64) {
  require shot.is_bounded(), 0.0 <= earlier <= later <= 14_400.0

  spec (before, after) = (shot.closing_at(earlier), shot.closing_at(later))
  claim is_gradual(after.x - before.x, shot.wide.x - shot.close.x, later - earlier)
  claim is_gradual(after.y - before.y, shot.wide.y - shot.close.y, later - earlier)

  (a, b) = (shot.closing_left(earlier), shot.closing_left(later))
  prove a.abs() <= 1e4 and b.abs() <= 1e4
  prove (a - b).abs() <= (later - earlier) / 8.0 + 1e-10
  noise.eases_gently(a, b)
  (from, to) = (noise.ease(a), noise.ease(b))
  prove from.abs() <= 3.0 and to.abs() <= 3.0
  prove (from - to).abs() <= (later - earlier) * 0.195 + 5e-10
  blends_gradually(shot.close.x, shot.wide.x, from, to, later - earlier)
  blends_gradually(shot.close.y, shot.wide.y, from, to, later - earlier)
}

// Nor does it open any faster.
pub proof fn opens_gradually(shot: Shot, earlier: F64, later: F64) {
  require shot.is_bounded(), 0.0 <= earlier <= later <= 14_400.0

  spec (before, after) = (shot.still_to_open(earlier), shot.still_to_open(later))
  claim is_gradual(after.x - before.x, shot.before.x - shot.wide.x, later - earlier)
  claim is_gradual(after.y - before.y, shot.before.y - shot.wide.y, later - earlier)

  (a, b) = (shot.opening_left(earlier), shot.opening_left(later))
  ramps_gradually(a, b, later - earlier)
  blends_gradually(shot.wide.x, shot.before.x, noise.ramp(a), noise.ramp(b), later - earlier)
  blends_gradually(shot.wide.y, shot.before.y, noise.ramp(a), noise.ramp(b), later - earlier)
}

proof fn ramps_gradually(a: F64, b: F64, elapsed: F64) {
  require a.abs() <= 1e4, b.abs() <= 1e4, 0.0 <= elapsed <= 14_401.0
  require (a - b).abs() <= elapsed / 6.45 + 1e-10

  spec (from, to) = (noise.ramp(a), noise.ramp(b))
  claim from.abs() <= 3.0 and to.abs() <= 3.0
  claim (from - to).abs() <= elapsed * 0.195 + 5e-10

  noise.ramps_gently(a, b)
  prove from.abs() <= 3.0 and to.abs() <= 3.0
  is_slow_enough((from - to).abs(), (a - b).abs(), elapsed)
}

proof fn is_slow_enough(rise: F64, run: F64, elapsed: F64) {
  require 0.0 <= elapsed <= 14_401.0, 0.0 <= run <= elapsed / 6.45 + 1e-10
  require rise <= 1.25 * run + 1e-10
  claim rise <= elapsed * 0.195 + 5e-10
}

// It never does both at once. It's wide open by the first puff, and doesn't close in before that.
pub proof fn moves_one_way(shot: Shot, seconds_waited: F64) {
  require shot.is_bounded(), 0.0 <= seconds_waited <= 14_400.0

  spec (tick, first_puff) = (waited_in_ticks(seconds_waited), F64(shot.ticks_waited.first_puff))
  claim if tick >= first_puff { is_at(shot.still_to_open(seconds_waited), Point {}, 0.0) }
  claim if tick <= first_puff { is_at(shot.closing_at(seconds_waited), shot.wide, 2e-5) }

  (opening, closing) = (shot.opening_left(seconds_waited), shot.closing_left(seconds_waited))
  prove if tick >= first_puff { opening <= 0.0 }
  prove if tick >= first_puff { noise.ramp(opening) == 0.0 }
  prove 0.0 <= noise.ease(closing) <= 3.0
  if tick <= first_puff
      and shot.ticks_waited.first_puff + closing_ticks <= shot.ticks_waited.lineup {
    noise.has_risen(closing)
  }
}

// While a scene is read, its shot and the next both hold still in one place. So there's no jump
// when one takes over from the other.
pub proof fn hands_over(framing: Framing, scene: Int, seconds_waited: F64) {
  require 0 <= scene < framing.shots.size - 1, 0.0 <= seconds_waited <= 14_400.0

  spec (shot, next) = (framing.shots[scene], framing.shots[scene + 1])

  require shot.is_bounded(), next.is_bounded()
  require F64(shot.ticks_waited.lineup)
    <= waited_in_ticks(seconds_waited)
    <= F64(next.ticks_waited.begins)

  claim is_at(shot.reach_at(seconds_waited), shot.close, 0.001)
    and is_at(next.reach_at(seconds_waited), shot.close, 0.001)

  is_close_from_lineup(shot, seconds_waited)
  is_where_it_was(next, seconds_waited)
}

proof fn is_close_from_lineup(shot: Shot, seconds_waited: F64) {
  require shot.is_bounded(),
    0.0 <= seconds_waited <= 14_400.0,
    F64(shot.ticks_waited.lineup) <= waited_in_ticks(seconds_waited)
  claim is_at(shot.reach_at(seconds_waited), shot.close, 0.001)

  prove shot.opening_left(seconds_waited) <= 0.0 and shot.closing_left(seconds_waited) <= 0.0
  prove noise.ramp(shot.opening_left(seconds_waited)) == 0.0
  prove noise.ease(shot.closing_left(seconds_waited)) == 0.0
}

proof fn is_where_it_was(shot: Shot, seconds_waited: F64) {
  require shot.is_bounded(),
    0.0 <= seconds_waited <= 14_400.0,
    waited_in_ticks(seconds_waited) <= F64(shot.ticks_waited.begins)
  require shot.ticks_waited.begins + least_opening_ticks <= shot.ticks_waited.first_puff
  claim is_at(shot.reach_at(seconds_waited), shot.before, 0.001)

  moves_one_way(shot, seconds_waited)
  (left, whole) = (
    F64(shot.ticks_waited.first_puff) - waited_in_ticks(seconds_waited),
    F64(shot.ticks_waited.first_puff - shot.ticks_waited.begins),
  )
  prove shot.opening_left(seconds_waited) == left / whole
  prove 389.0 <= whole and whole - 1e-8 <= left <= 1e6
  is_all_left(left, whole)
  noise.has_risen(shot.opening_left(seconds_waited))
  prove is_at(shot.still_to_open(seconds_waited), shot.before - shot.wide, 2e-5)
}

proof fn is_all_left(left: F64, whole: F64) {
  require 389.0 <= whole <= 1e6, whole - 1e-8 <= left <= 1e6
  claim 1.0 - 1e-9 <= left / whole <= 1e4
}

spec fn is_at(a: Point, b: Point, within: F64) -> Bool {
  (a.x - b.x).abs() <= within and (a.y - b.y).abs() <= within
}

spec fn Shot.is_bounded(self) -> Bool {
  is_bounded(@before)
    and is_bounded(@wide)
    and is_bounded(@close)
    and @ticks_waited.lineup <= 864_000
}

spec fn is_bounded(reach: Point) -> Bool { 0.0 <= reach.x <= 1e6 and 0.0 <= reach.y <= 1e6 }

// The millimeter is for rounding.
spec fn is_gradual(change: F64, whole_way: F64, elapsed: F64) -> Bool {
  change.abs() <= whole_way.abs() * elapsed / 5.0 + 0.001
}

proof fn blends_gradually(close: F64, wide: F64, from: F64, to: F64, elapsed: F64) {
  require 0.0 <= close <= 1e6, 0.0 <= wide <= 1e6, 0.0 <= elapsed <= 14_401.0
  require from.abs() <= 3.0, to.abs() <= 3.0, (from - to).abs() <= elapsed * 0.195 + 5e-10

  spec way = wide - close
  claim is_gradual((close + way * to) - (close + way * from), way, elapsed)
  claim is_gradual(way * to - way * from, way, elapsed)
}
