// What's happening at each moment of a show: the flight, a pause to read it, and then the clouds.
import ./flight { Flight }
import ./noise
import ./plane { ticks_per_second }

const seconds_to_read = 5.0
const seconds_to_soften = 15.0

// Passes are numbered from 1, in the order that they're flown.
pub type Phase = arriving | smoking(Int) | turning(Int) | lined_up | softening | clouds

pub fn tick_at(seconds: F64) -> Int {
  // The nudge keeps a time that was worked out from a tick from rounding down to the one before.
  (seconds * F64(ticks_per_second) + 1e-6).floor().to_int_clamped(0)
}

pub fn seconds_at(tick: Int) -> F64 { F64(tick) / F64(ticks_per_second) }

pub fn lineup(flight: Flight) -> F64 { seconds_at(flight.lineup(0)) }
pub fn length(flight: Flight) -> F64 { lineup(flight) + seconds_to_read + seconds_to_soften }

// How far the message has turned into clouds, from 0 to 1.
pub fn softness(flight: Flight, seconds: F64) -> F64 {
  noise.ease((seconds - lineup(flight) - seconds_to_read) / seconds_to_soften)
}

pub fn phase(flight: Flight, seconds: F64) -> Phase {
  // The caption says "smoke on" and "turning" only when they're true.
  claim if result is :smoking(_) { flight.is_smoking(tick_at(seconds)) }
  claim if result is :turning(_) | :arriving { not flight.is_smoking(tick_at(seconds)) }

  // It says that the message is finished once the last pass has ended, and no sooner.
  claim (result is :lined_up | :softening | :clouds) == (tick_at(seconds) >= flight.lineup(0))

  tick = tick_at(seconds)
  if tick >= flight.lineup(0) {
    if seconds >= length(flight) { return :clouds }
    return if seconds > lineup(flight) + seconds_to_read { :softening } else { :lined_up }
  }

  begun = flight.scenes[0].burns.count(burn => burn.first <= tick)
  if begun == 0 { return :arriving }
  if flight.is_smoking(tick) { :smoking(begun) } else { :turning(begun + 1) }
}

// Such as "1:05".
pub fn clock(seconds: F64) -> Text {
  whole = seconds.floor().to_int_clamped(0)
  "{whole / 60}:{(whole % 60).zero_pad(2)}"
}

// "Skip to the message" goes to a tick's time, and has to land on that very tick.
pub proof fn time_leads_back(tick: Int) {
  require 0 <= tick <= 864_000  // Four hours is far longer than any flight.
  claim tick_at(seconds_at(tick)) == tick
}
