// Proofs that the view never jumps. A tiny amount such as 1e-10 allows for rounding, which the
// prover can only bound if every float is bounded. So 3.0, 1e4 and 1e6 are loose limits on a
// curve's value, on its argument and on a count of ticks.
part of framing

// This is 1,000 km, which is far beyond any view.
const most_reach = 1e6

// The seconds between two moments of a show, with one to spare for rounding.
const most_elapsed = most_seconds + 1.0

// Closing in takes 10 seconds, and opening takes at least 6.5, which is 390 ticks. These are less,
// to leave room for rounding.
const shortest_closing = 8.0
const shortest_opening = 6.45
const shortest_opening_ticks = F64(least_opening_ticks - 1)

// How much of its way a movement can go in a second. The curves' steepest slopes make that 1.5 / 8
// for closing in and 1.25 / 6.45 for opening. This is above both, and below the fifth that's
// claimed.
const fastest_share = 0.195

// The view never jumps. However short the time, it closes in by no more than a fifth of the whole
// way a second.
pub proof fn closes_in_gradually(shot: Shot, earlier: F64, later: F64) {
  require shot.is_bounded(), 0.0 <= earlier <= later <= most_seconds

  spec (before, after) = (shot.closing_at(earlier), shot.closing_at(later))
  claim is_gradual(after.x - before.x, shot.wide.x - shot.close.x, later - earlier)
  claim is_gradual(after.y - before.y, shot.wide.y - shot.close.y, later - earlier)

  (a, b) = (shot.closing_left(earlier), shot.closing_left(later))
  prove a.abs() <= 1e4 and b.abs() <= 1e4
  prove (a - b).abs() <= (later - earlier) / shortest_closing + 1e-10
  easing.eases_gently(a, b)
  (from, to) = (easing.ease(a), easing.ease(b))
  prove from.abs() <= 3.0 and to.abs() <= 3.0
  prove (from - to).abs() <= (later - earlier) * fastest_share + 5e-10
  blends_gradually(shot.close.x, shot.wide.x, from, to, later - earlier)
  blends_gradually(shot.close.y, shot.wide.y, from, to, later - earlier)
}

// Nor does it open any faster.
pub proof fn opens_gradually(shot: Shot, earlier: F64, later: F64) {
  require shot.is_bounded(), 0.0 <= earlier <= later <= most_seconds

  spec (before, after) = (shot.still_to_open(earlier), shot.still_to_open(later))
  claim is_gradual(after.x - before.x, shot.before.x - shot.wide.x, later - earlier)
  claim is_gradual(after.y - before.y, shot.before.y - shot.wide.y, later - earlier)

  (a, b) = (shot.opening_left(earlier), shot.opening_left(later))
  ramps_gradually(a, b, later - earlier)
  blends_gradually(shot.wide.x, shot.before.x, easing.ramp(a), easing.ramp(b), later - earlier)
  blends_gradually(shot.wide.y, shot.before.y, easing.ramp(a), easing.ramp(b), later - earlier)
}

proof fn ramps_gradually(a: F64, b: F64, elapsed: F64) {
  require a.abs() <= 1e4, b.abs() <= 1e4, 0.0 <= elapsed <= most_elapsed
  require (a - b).abs() <= elapsed / shortest_opening + 1e-10

  spec (from, to) = (easing.ramp(a), easing.ramp(b))
  claim from.abs() <= 3.0 and to.abs() <= 3.0
  claim (from - to).abs() <= elapsed * fastest_share + 5e-10

  easing.ramps_gently(a, b)
  prove from.abs() <= 3.0 and to.abs() <= 3.0
  is_slow_enough((from - to).abs(), (a - b).abs(), elapsed)
}

proof fn is_slow_enough(rise: F64, run: F64, elapsed: F64) {
  require 0.0 <= elapsed <= most_elapsed, 0.0 <= run <= elapsed / shortest_opening + 1e-10
  require rise <= 1.25 * run + 1e-10
  claim rise <= elapsed * fastest_share + 5e-10
}

// It never does both at once. It's wide open by the first puff, and doesn't close in before that.
pub proof fn moves_one_way(shot: Shot, seconds_waited: F64) {
  require shot.is_bounded(), 0.0 <= seconds_waited <= most_seconds

  spec (tick, first_puff) = (waited_in_ticks(seconds_waited), F64(shot.ticks_waited.first_puff))
  claim if tick >= first_puff { is_at(shot.still_to_open(seconds_waited), Point {}, 0.0) }
  claim if tick <= first_puff { is_at(shot.closing_at(seconds_waited), shot.wide, 2e-5) }

  (opening, closing) = (shot.opening_left(seconds_waited), shot.closing_left(seconds_waited))
  prove if tick >= first_puff { opening <= 0.0 }
  prove if tick >= first_puff { easing.ramp(opening) == 0.0 }
  prove 0.0 <= easing.ease(closing) <= 3.0
  if tick <= first_puff
      and shot.ticks_waited.first_puff + closing_ticks <= shot.ticks_waited.lineup {
    easing.has_risen(closing)
  }
}

// While a scene is read, its shot and the next both hold still in one place. So there's no jump
// when one takes over from the other.
pub proof fn hands_over(framing: Framing, scene: Int, seconds_waited: F64) {
  require 0 <= scene < framing.shots.size - 1, 0.0 <= seconds_waited <= most_seconds

  spec (shot, next) = (framing.shots[scene], framing.shots[scene + 1])

  require shot.is_bounded(), next.is_bounded()
  require F64(shot.ticks_waited.lineup)
    <= waited_in_ticks(seconds_waited)
    <= F64(next.ticks_waited.begins)

  claim is_at(shot.reach_at(seconds_waited), shot.close, 0.001)
    and is_at(next.reach_at(seconds_waited), shot.close, 0.001)

  is_close_from_lineup(shot, seconds_waited)
  is_where_it_was(next, seconds_waited)
}

proof fn is_close_from_lineup(shot: Shot, seconds_waited: F64) {
  require shot.is_bounded(),
    0.0 <= seconds_waited <= most_seconds,
    F64(shot.ticks_waited.lineup) <= waited_in_ticks(seconds_waited)
  claim is_at(shot.reach_at(seconds_waited), shot.close, 0.001)

  prove shot.opening_left(seconds_waited) <= 0.0 and shot.closing_left(seconds_waited) <= 0.0
  prove easing.ramp(shot.opening_left(seconds_waited)) == 0.0
  prove easing.ease(shot.closing_left(seconds_waited)) == 0.0
}

proof fn is_where_it_was(shot: Shot, seconds_waited: F64) {
  require shot.is_bounded(),
    0.0 <= seconds_waited <= most_seconds,
    waited_in_ticks(seconds_waited) <= F64(shot.ticks_waited.begins)
  require shot.ticks_waited.begins + least_opening_ticks <= shot.ticks_waited.first_puff
  claim is_at(shot.reach_at(seconds_waited), shot.before, 0.001)

  moves_one_way(shot, seconds_waited)
  (left, whole) = (
    F64(shot.ticks_waited.first_puff) - waited_in_ticks(seconds_waited),
    F64(shot.ticks_waited.first_puff - shot.ticks_waited.begins),
  )
  prove shot.opening_left(seconds_waited) == left / whole
  prove shortest_opening_ticks <= whole and whole - 1e-8 <= left <= 1e6
  is_all_left(left, whole)
  easing.has_risen(shot.opening_left(seconds_waited))
  prove is_at(shot.still_to_open(seconds_waited), shot.before - shot.wide, 2e-5)
}

proof fn is_all_left(left: F64, whole: F64) {
  require shortest_opening_ticks <= whole <= 1e6, whole - 1e-8 <= left <= 1e6
  claim 1.0 - 1e-9 <= left / whole <= 1e4
}

spec fn is_at(a: Point, b: Point, within: F64) -> Bool {
  (a.x - b.x).abs() <= within and (a.y - b.y).abs() <= within
}

spec fn Shot.is_bounded(self) -> Bool {
  is_bounded(@before)
    and is_bounded(@wide)
    and is_bounded(@close)
    and @ticks_waited.lineup <= most_ticks
}

spec fn is_bounded(reach: Point) -> Bool {
  0.0 <= reach.x <= most_reach and 0.0 <= reach.y <= most_reach
}

// The millimeter is for rounding.
spec fn is_gradual(change: F64, whole_way: F64, elapsed: F64) -> Bool {
  change.abs() <= whole_way.abs() * elapsed / 5.0 + 0.001
}

proof fn blends_gradually(close: F64, wide: F64, from: F64, to: F64, elapsed: F64) {
  require 0.0 <= close <= most_reach, 0.0 <= wide <= most_reach, 0.0 <= elapsed <= most_elapsed
  require from.abs() <= 3.0, to.abs() <= 3.0, (from - to).abs() <= elapsed * fastest_share + 5e-10

  spec way = wide - close
  claim is_gradual((close + way * to) - (close + way * from), way, elapsed)
  claim is_gradual(way * to - way * from, way, elapsed)
}
