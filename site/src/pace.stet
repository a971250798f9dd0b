// How fast a flight is shown. It's the same flight at every pace, so a show has two clocks: how
// long the friend has waited, and how much has been flown, which is what the timeline goes by.
import ./flight { Flight, ticks_between_scenes }
import ./plane { ticks_per_second }
import ./timeline

pub table Pace | label: Str  | factor: Int {
  leisurely    | "Leisurely" | 1
  brisk        | "Brisk"     | 2
  quick        | "Quick"     | 3
}

// Both clocks count in beats, so that the rules here are exact. A tick takes a whole number of them
// at every pace.
const beats_per_tick = 600
const beats_per_second = beats_per_tick * ticks_per_second

// A lineup is followed by a lull, which no pace hurries. The scene is read and fades in that time,
// and the view opens for the next. The last lull is the ending.
const lull = ticks_between_scenes * beats_per_tick

// When a scene lines up, by each clock.
data Lineup { waited: Int, flown: Int }

pub type Schedule { pub readonly pace: Pace, lineups: List<Lineup> }

pub fn Schedule.of(flight: Flight, pace: Pace) -> Schedule {
  var lineups = List<Lineup>(), hurry_begins = Lineup { waited: 0, flown: 0 }
  for scene in flight.scenes {
    flown = scene.lineup() * beats_per_tick
    waited = hurry_begins.waited + (flown - hurry_begins.flown) / pace.factor
    lineups.push(Lineup { waited, flown })
    hurry_begins = Lineup { waited: waited + lull, flown: flown + lull }
  }

  Schedule { pace, lineups }
}

// How long the friend waits for a scene to line up, and for the whole show, in seconds.
pub fn Schedule.lineup(self, scene: Int) -> F64 { seconds_in(@lineups[scene].waited) }

pub fn Schedule.length(self) -> F64 {
  seconds_in(@lineups[@lineups.size - 1].waited + timeline.ending_ticks * beats_per_tick)
}

// This is the last one, if none is later.
pub fn Schedule.next_lineup(self, waited: F64) -> F64 {
  @lineup(min(@lineups_by(beats_in(waited)), @lineups.size - 1))
}

// The Time slider stops at tenths of a second. The stop that's nearest a lineup stands for it.
pub fn Schedule.snapped(self, waited: F64) -> F64 {
  stop = beats_per_second / 10
  scene = @lineups.find_where(it => (it.waited + stop / 2) / stop * stop == beats_in(waited))
  @lineup(scene else return waited)
}

// How many whole sixtieths of a second the friend waits for a tick at which a scene is being
// written.
pub fn Schedule.ticks_waited(self, scene: Int, tick: Int) -> Int {
  lineup = @lineups[scene]
  (lineup.waited - (lineup.flown - tick * beats_per_tick) / @pace.factor) / beats_per_tick
}

// How many of the flight's seconds have been flown once the friend has waited this many.
pub fn Schedule.flown(self, waited: F64) -> F64 { seconds_in(@beats_flown(beats_in(waited))) }

fn Schedule.beats_flown(self, waited: Int) -> Int {
  passed = @lineups_by(waited)
  if passed > 0 {
    last = @lineups[passed - 1]
    since = waited - last.waited
    if since <= lull or passed == @lineups.size { return last.flown + since }
  }

  next = @lineups[passed]
  next.flown - (next.waited - waited) * @pace.factor
}

fn Schedule.lineups_by(self, waited: Int) -> Int {
  @lineups.find_where(lineup => lineup.waited > waited) else @lineups.size
}

fn beats_in(seconds: F64) -> Int { (seconds * F64(beats_per_second)).round().to_int_clamped(0) }
fn seconds_in(beats: Int) -> F64 { F64(beats) / F64(beats_per_second) }
