// What's happening at each moment of a show. Each scene is written, and there's a pause to read it.
// It then fades to make way for the next, or if it's the last, it turns into clouds. The seconds
// here are the flight's own, which a faster pace gets through sooner.
import ./flight { Flight }
import ./noise
import ./plane { ticks_per_second }

pub const ticks_to_read = 5 * ticks_per_second
const ticks_to_fade = 6 * ticks_per_second
const ticks_to_soften = 15 * ticks_per_second
pub const ending_ticks = ticks_to_read + ticks_to_soften

const seconds_to_read = seconds_at(ticks_to_read)
const seconds_to_soften = seconds_at(ticks_to_soften)

// Passes are numbered from 1, in the order that they're flown in their scene.
pub type Phase = arriving | smoking(Int) | turning(Int) | lined_up | softening | clouds

pub fn tick_at(seconds: F64) -> Int {
  // The nudge keeps a time that was worked out from a tick from rounding down to the one before.
  (seconds * F64(ticks_per_second) + 1e-6).floor().to_int_clamped(0)
}

pub fn seconds_at(tick: Int) -> F64 { F64(tick) / F64(ticks_per_second) }

pub fn lineup(flight: Flight, scene: Int) -> F64 { seconds_at(flight.lineup(scene)) }
pub fn last_lineup(flight: Flight) -> F64 { seconds_at(flight.last_lineup()) }
pub fn length(flight: Flight) -> F64 { seconds_at(flight.last_lineup() + ending_ticks) }

// How many scenes have lined up so far.
pub fn lineups_by(flight: Flight, seconds: F64) -> Int {
  claim 0 <= result <= flight.scenes.size
  claim every scene in 0..flight.scenes.size {
    (scene < result) == (flight.lineup(scene) <= tick_at(seconds))
  }

  flight.scenes.find_where(scene => scene.lineup() > tick_at(seconds)) else flight.scenes.size
}

// The tick at which a scene becomes current, which is when the one before it has been read.
pub fn begins(flight: Flight, scene: Int) -> Int {
  if scene == 0 { 0 } else { flight.lineup(scene - 1) + ticks_to_read }
}

pub fn current(flight: Flight, seconds: F64) -> Int {
  claim 0 <= result < flight.scenes.size
  claim result == 0 or flight.lineup(result - 1) + 5 * 60 <= tick_at(seconds)
  claim result == flight.last_scene() or tick_at(seconds) < flight.lineup(result) + 5 * 60

  var scene = 0
  while scene < flight.last_scene() and begins(flight, scene + 1) <= tick_at(seconds) { scene += 1 }
  scene
}

// How far a scene has turned into clouds, from 0 to 1.
pub fn softness(flight: Flight, scene: Int, seconds: F64) -> F64 {
  if tick_at(seconds) < flight.lineup(scene) + ticks_to_read { return 0.0 }
  noise.ease((seconds - lineup(flight, scene) - seconds_to_read) / seconds_to_soften)
}

// How far a scene has faded, from 0 to 1. The last one never does.
pub fn fading(flight: Flight, scene: Int, seconds: F64) -> F64 {
  require 0 <= scene < flight.scenes.size
  claim if tick_at(seconds) <= flight.lineup(scene) + 5 * 60 { result == 0.0 }
  claim if scene < flight.last_scene() and tick_at(seconds) >= flight.lineup(scene) + 11 * 60 {
    result == 1.0
  }

  ticks = tick_at(seconds) - flight.lineup(scene) - ticks_to_read
  if scene == flight.last_scene() or ticks <= 0 { return 0.0 }
  if ticks >= ticks_to_fade { 1.0 } else { noise.ease(F64(ticks) / F64(ticks_to_fade)) }
}

// What's happening in the current scene.
pub fn phase(flight: Flight, seconds: F64) -> Phase {
  // The caption says "smoke on" and "turning" only when they're true.
  claim if result is :smoking(_) { flight.is_smoking(tick_at(seconds)) }
  claim if result is :turning(_) | :arriving { not flight.is_smoking(tick_at(seconds)) }

  // It says that the scene is finished once its last pass has ended, and no sooner.
  claim (result is :lined_up | :softening | :clouds)
    == (tick_at(seconds) >= flight.lineup(current(flight, seconds)))

  (tick, scene) = (tick_at(seconds), current(flight, seconds))
  if tick >= flight.lineup(scene) {
    if seconds >= length(flight) { return :clouds }
    return if seconds > last_lineup(flight) + seconds_to_read { :softening } else { :lined_up }
  }

  begun = flight.scenes[scene].burns.count(burn => burn.first <= tick)
  if begun == 0 { return :arriving }
  if flight.is_smoking(tick) { :smoking(begun) } else { :turning(begun + 1) }
}

// Such as "1:05".
pub fn clock(seconds: F64) -> Text {
  whole = seconds.floor().to_int_clamped(0)
  "{whole / 60}:{(whole % 60).zero_pad(2)}"
}

// "Skip to the message" goes to a tick's time, and has to land on that very tick.
pub proof fn time_leads_back(tick: Int) {
  require 0 <= tick <= 864_000  // Four hours is far longer than any flight.
  claim tick_at(seconds_at(tick)) == tick
}
