// How the plane is shown to move. A frame usually falls between two ticks, so each tick is divided
// into moments, which are whole numbers so that the rule here is exact.
import ./easing
import ./flight { Flight, steps_over_ground }
import ./geometry { Point, angle_between }
import ./plane { Spot, ticks_per_second }

const moments_per_tick = 100

// The plane fades into the distance over this many ticks, at each end of its flight.
const fading_ticks = 45

// It banks into a turn over this many ticks.
const banking_ticks = 6

// The plane as it's seen from the ground. It banks to the right by a positive angle.
pub data Sighting { at: Point, heading: F64, bank: F64, opacity: F64 }

// Returns none once the plane has gone.
pub fn sighting(flight: Flight, seconds_flown: F64) -> Sighting? {
  moment = (seconds_flown * F64(ticks_per_second * moments_per_tick)).round().to_int_clamped(0)
  moments_left = flight.last_tick() * moments_per_tick - moment
  if moments_left <= 0 { return none }

  banking = banking_ticks * moments_per_tick
  turn = angle_between(heading_at(flight, moment - banking), heading_at(flight, moment + banking))
  Sighting {
    at: spot_at(flight, moment).point(),
    heading: heading_at(flight, moment),
    bank: (turn * 0.5).clamp(-0.8, 0.8),
    opacity: easing.ease(F64(min(moment, moments_left)) / F64(fading_ticks * moments_per_tick)),
  }
}

fn heading_at(flight: Flight, moment: Int) -> F64 {
  behind = spot_at(flight, moment - moments_per_tick).point()
  (spot_at(flight, moment + moments_per_tick).point() - behind).angle()
}

// Before the flight and after it, this carries the first or the last step on.
fn spot_at(flight: Flight, moment: Int) -> Spot {
  tick = moment.floor_div(moments_per_tick).clamp(0, flight.last_tick() - 1)
  (from, to) = (flight.position(tick), flight.position(tick + 1))
  passed = moment - tick * moments_per_tick
  Spot { x: part_way(from.x, to.x, passed), y: part_way(from.y, to.y, passed) }
}

fn part_way(from: Int, to: Int, passed: Int) -> Int {
  from + ((to - from) * passed).floor_div(moments_per_tick)
}

// At each tick, the plane is shown just where its flight has it.
pub proof fn is_shown_on_its_track(flight: Flight, tick: Int) {
  require 0 <= tick < flight.track.spots.size

  claim spot_at(flight, tick * moments_per_tick) == flight.position(tick)
}

// It never jumps or stops between ticks either. Each moment takes it about 4 cm on.
pub proof fn glides(flight: Flight, moment: Int) {
  require 0 <= moment < flight.last_tick() * moments_per_tick

  claim plane.is_step(spot_at(flight, moment), spot_at(flight, moment + 1), 36, 44)

  (tick, passed) = (moment / moments_per_tick, moment % moments_per_tick)
  (from, to) = (flight.position(tick), flight.position(tick + 1))
  (here, next) = (spot_at(flight, moment), spot_at(flight, moment + 1))
  steps_over_ground(flight, tick + 1)

  // Both moments are on the same step, even if the second is the start of the next.
  prove here.x == part_way(from.x, to.x, passed) and here.y == part_way(from.y, to.y, passed)
  prove next.x == part_way(from.x, to.x, passed + 1)
    and next.y == part_way(from.y, to.y, passed + 1)
  share_of_a_step(to.x - from.x, to.y - from.y, next.x - here.x, next.y - here.y)
}

// This holds to within the millimeter that rounding loses.
spec fn is_share_of(part: Int, whole: Int) -> Bool {
  (part * moments_per_tick - whole).abs() < moments_per_tick
}

proof fn share_of_a_step(x: Int, y: Int, part_x: Int, part_y: Int) {
  require plane.is_step_of(x, y, 3830, 4170), is_share_of(part_x, x), is_share_of(part_y, y)
  claim plane.is_step_of(part_x, part_y, 36, 44)

  squares_are_close(x, part_x * moments_per_tick - x)
  squares_are_close(y, part_y * moments_per_tick - y)
}

proof fn squares_are_close(x: Int, error: Int) {
  require x * x <= 4170 * 4170, error.abs() < 100
  claim ((x + error) * (x + error) - x * x).abs() <= 844_000
}
