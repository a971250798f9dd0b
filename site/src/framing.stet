// How far the view reaches at each moment of a show. It moves by the friend's clock, and not by the
// flight's, so that it's as gentle at any pace.
import ./camera { center, margin }
import ./easing
import ./flight { Flight }
import ./geometry { Point }
import ./pace { Pace, Schedule, writes_after_the_lull }
import ./plane { Spot, ticks_per_second }
import ./timeline { most_seconds, most_ticks }

part framing_proofs

// A long scene begins far upwind, and needs a wide view. The view closes in on the message over
// this many ticks, as the last passes are flown.
const closing_ticks = 600

// It opens again once a scene has been read, and has at least this long before there's more smoke.
const least_opening_ticks = 390

// How many ticks the friend has waited at each of a scene's turning points, rounded down.
data Cues { begins: Int, first_puff: Int, lineup: Int }

// How the view follows one scene. From when the scene begins until its first puff, it opens from
// where it was `before` until it's `wide`. By the lineup it's `close`, and it then holds still.
type Shot { before: Point, wide: Point, close: Point, ticks_waited: Cues }
  claim 0 <= @ticks_waited.begins <= @ticks_waited.first_puff <= @ticks_waited.lineup
  claim @ticks_waited.first_puff + closing_ticks <= @ticks_waited.lineup or identical(@wide, @close)

// Each shot takes over where the one before it stops.
pub type Framing { shots: List<Shot> }
  claim every i in 1..@shots.size {
    identical(@shots[i].before, @shots[i - 1].close)
      and @shots[i].ticks_waited.begins
        == @shots[i - 1].ticks_waited.lineup + timeline.ticks_to_read
      and @shots[i].ticks_waited.begins + least_opening_ticks <= @shots[i].ticks_waited.first_puff
  }

pub fn Framing.of(flight: Flight, pace: Pace) -> Framing {
  schedule = Schedule.of(flight, pace)
  var shots = List<Shot>()
  for scene, writing in flight.scenes {
    invariant if scene > 0 {
      shots[scene - 1].ticks_waited.lineup
        == schedule.ticks_waited(scene - 1, flight.lineup_tick(scene - 1))
    }

    proof writes_after_the_lull(schedule, flight, scene)
    first_puff = schedule.ticks_waited(scene, writing.first_puff())
    lineup = schedule.ticks_waited(scene, writing.lineup_tick())
    whole = reach_from(flight, scene, writing.first_puff())
    is_long = first_puff < lineup - closing_ticks

    // This counts the flight's ticks, so that a long scene lines up in one view at every pace.
    close = if is_long {
      reach_from(flight, scene, writing.lineup_tick() - closing_ticks)
    } else {
      whole
    }

    wide = if is_long { widened(whole, close, flight, scene, pace) } else { close }
    before = shots.last()?.close else wide
    begins = shots.last().map(shot => shot.ticks_waited.lineup + timeline.ticks_to_read) else 0
    shots.push(Shot { before, wide, close, ticks_waited: Cues { begins, first_puff, lineup } })
  }

  Framing { shots }
}

// At a faster pace, the view begins to close in before the plane is within `close`. So it has to
// begin wide enough for what's left of the way to hold the plane, at each tick until then.
fn widened(whole: Point, close: Point, flight: Flight, scene: Int, pace: Pace) -> Point {
  ticks_flown = closing_ticks * pace.factor
  var wide = whole
  for ticks_left in closing_ticks..ticks_flown {
    needed = reach_of([flight.position(flight.lineup_tick(scene) - ticks_left)])
    wide = wider(wide, close + (needed - close) / easing.ease(F64(ticks_left) / F64(ticks_flown)))
  }

  wide
}

pub fn Framing.reach_at(self, seconds_waited: F64) -> Point {
  shot = @shots.last_where(shot => F64(shot.ticks_waited.begins) <= waited_in_ticks(seconds_waited))
    else @shots[0]
  shot.reach_at(seconds_waited)
}

fn Shot.reach_at(self, seconds_waited: F64) -> Point {
  @closing_at(seconds_waited) + @still_to_open(seconds_waited)
}

fn Shot.closing_at(self, seconds_waited: F64) -> Point {
  @close.blend(@wide, easing.ease(@closing_left(seconds_waited)))
}

fn Shot.still_to_open(self, seconds_waited: F64) -> Point {
  (@before - @wide) * easing.ramp(@opening_left(seconds_waited))
}

fn waited_in_ticks(seconds_waited: F64) -> F64 { seconds_waited * F64(ticks_per_second) }

// This falls from 1 to 0 as the view opens.
fn Shot.opening_left(self, seconds_waited: F64) -> F64 {
  (F64(@ticks_waited.first_puff) - waited_in_ticks(seconds_waited))
    / F64(max(@ticks_waited.first_puff - @ticks_waited.begins, least_opening_ticks))
}

// This falls from 1 to 0 as the view closes in.
fn Shot.closing_left(self, seconds_waited: F64) -> F64 {
  (F64(@ticks_waited.lineup) - waited_in_ticks(seconds_waited)) / F64(closing_ticks)
}

// Takes in the board, a scene's smoke at a tick and when it has been read, and everywhere that the
// plane goes until the scene's last pass ends. Smoke drifts in a line, so it stays in view between.
fn reach_from(flight: Flight, scene: Int, from: Int) -> Point {
  lineup_tick = flight.lineup_tick(scene)
  puffs = flight.puffs(scene, from) + flight.puffs(scene, lineup_tick + timeline.ticks_to_read)
  route = List.filled_by(lineup_tick + 1 - from, i => flight.position(from + i))
  reach_of(puffs.map(puff => puff.spot) + route)
}

fn reach_of(spots: [Spot]) -> Point {
  var reach = center
  for spot in spots {
    offset = spot.point() - center
    reach = wider(reach, Point { x: offset.x.abs(), y: offset.y.abs() })
  }

  reach + Point { x: margin, y: margin }
}

fn wider(a: Point, b: Point) -> Point { Point { x: max(a.x, b.x), y: max(a.y, b.y) } }
