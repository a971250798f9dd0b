// What's happening at each moment of a show. Each scene is written, and there's a pause to read it.
// It then fades to make way for the next, or if it's the last, it turns into clouds. Time here is
// the flight's own, in ticks or in seconds flown. pace.stet says how long the friend waits for it.
import ./easing
import ./flight { Flight }
import ./plane { ticks_per_second }

pub const ticks_to_read = 5 * ticks_per_second
const ticks_to_fade = 6 * ticks_per_second
const ticks_to_soften = 15 * ticks_per_second
pub const ending_ticks = ticks_to_read + ticks_to_soften

const seconds_to_read = flown_at(ticks_to_read)
const seconds_to_soften = flown_at(ticks_to_soften)

// Floats need bounds, so the proofs about time are for four hours, which is far beyond any flight.
pub const most_ticks = 4 * 60 * 60 * ticks_per_second
pub const most_seconds = flown_at(most_ticks)

// Passes are numbered from 1, in the order that they're flown in their scene.
pub type Phase = arriving | smoking(Int) | turning(Int) | lined_up | softening | clouds

pub fn tick_at(seconds_flown: F64) -> Int {
  // The nudge keeps a time that was worked out from a tick from rounding down to the one before.
  (seconds_flown * F64(ticks_per_second) + 1e-6).floor().to_int_clamped(0)
}

pub fn flown_at(tick: Int) -> F64 { F64(tick) / F64(ticks_per_second) }

pub fn flown_at_lineup(flight: Flight, scene: Int) -> F64 { flown_at(flight.lineup_tick(scene)) }
pub fn flown_at_last_lineup(flight: Flight) -> F64 { flown_at(flight.last_lineup_tick()) }
pub fn flown_at_end(flight: Flight) -> F64 { flown_at(flight.last_lineup_tick() + ending_ticks) }

// How many scenes have lined up so far.
pub fn lineups_by(flight: Flight, seconds_flown: F64) -> Int {
  claim 0 <= result <= flight.scenes.size
  claim every scene in 0..flight.scenes.size {
    (scene < result) == (flight.lineup_tick(scene) <= tick_at(seconds_flown))
  }

  flight.scenes.find_where(scene => scene.lineup_tick() > tick_at(seconds_flown))
    else flight.scenes.size
}

// The tick at which a scene becomes current, which is when the one before it has been read.
pub fn begins(flight: Flight, scene: Int) -> Int {
  if scene == 0 { 0 } else { flight.lineup_tick(scene - 1) + ticks_to_read }
}

pub fn current(flight: Flight, seconds_flown: F64) -> Int {
  claim 0 <= result < flight.scenes.size
  claim result == 0 or flight.lineup_tick(result - 1) + 5 * 60 <= tick_at(seconds_flown)
  claim result == flight.last_scene()
    or tick_at(seconds_flown) < flight.lineup_tick(result) + 5 * 60

  var scene = 0
  while scene < flight.last_scene() and begins(flight, scene + 1) <= tick_at(seconds_flown) {
    scene += 1
  }

  scene
}

// How far a scene has turned into clouds, from 0 to 1.
pub fn softness(flight: Flight, scene: Int, seconds_flown: F64) -> F64 {
  if tick_at(seconds_flown) < flight.lineup_tick(scene) + ticks_to_read { return 0.0 }
  easing.ease(
    (seconds_flown - flown_at_lineup(flight, scene) - seconds_to_read) / seconds_to_soften
  )
}

// How far a scene has faded, from 0 to 1. The last one never does.
pub fn fading(flight: Flight, scene: Int, seconds_flown: F64) -> F64 {
  require 0 <= scene < flight.scenes.size
  claim if tick_at(seconds_flown) <= flight.lineup_tick(scene) + 5 * 60 { result == 0.0 }
  claim if scene < flight.last_scene()
      and tick_at(seconds_flown) >= flight.lineup_tick(scene) + 11 * 60 {
    result == 1.0
  }

  ticks = tick_at(seconds_flown) - flight.lineup_tick(scene) - ticks_to_read
  if scene == flight.last_scene() or ticks <= 0 { return 0.0 }
  if ticks >= ticks_to_fade { 1.0 } else { easing.ease(F64(ticks) / F64(ticks_to_fade)) }
}

// What's happening in the current scene.
pub fn phase(flight: Flight, seconds_flown: F64) -> Phase {
  // The caption says "smoke on" and "turning" only when they're true.
  claim if result is :smoking(_) { flight.is_smoking(tick_at(seconds_flown)) }
  claim if result is :turning(_) | :arriving { not flight.is_smoking(tick_at(seconds_flown)) }

  // It says that the scene is finished once its last pass has ended, and no sooner.
  claim (result is :lined_up | :softening | :clouds)
    == (tick_at(seconds_flown) >= flight.lineup_tick(current(flight, seconds_flown)))

  (tick, scene) = (tick_at(seconds_flown), current(flight, seconds_flown))
  if tick >= flight.lineup_tick(scene) {
    if seconds_flown >= flown_at_end(flight) { return :clouds }
    return if seconds_flown > flown_at_last_lineup(flight) + seconds_to_read {
      :softening
    } else {
      :lined_up
    }
  }

  begun = flight.scenes[scene].burns.count(burn => burn.first <= tick)
  if begun == 0 { return :arriving }
  if flight.is_smoking(tick) { :smoking(begun) } else { :turning(begun + 1) }
}

// Rounding never turns a tick's own time, such as a lineup's, into the tick before it.
pub proof fn time_leads_back(tick: Int) {
  require 0 <= tick <= most_ticks
  claim tick_at(flown_at(tick)) == tick
}
