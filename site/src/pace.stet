// How fast a flight is shown. It's the same flight at every pace, so a show has two clocks: how
// long the friend has waited, and how much has been flown, which is what the timeline goes by. They
// agree only at Leisurely, so a time's name says "waited" or "flown". A plain tick is the flight's.
import ./flight { Flight, ticks_between_scenes }
import ./plane { ticks_per_second }
import ./timeline

pub table Pace | label: Str  | factor: Int {
  leisurely    | "Leisurely" | 1
  brisk        | "Brisk"     | 2
  quick        | "Quick"     | 3
}

// Both clocks count in beats, so that the rules here are exact. A tick takes a whole number of them
// at every pace.
const beats_per_tick = 600
const beats_per_second = beats_per_tick * ticks_per_second

// A lineup is followed by a lull, which no pace hurries. The scene is read and fades in that time,
// and the view opens for the next. The last lull is the ending.
const lull = ticks_between_scenes * beats_per_tick

// When a scene lines up, in beats of each clock.
data Lineup { waited: Int, flown: Int }

pub type Schedule { pub readonly pace: Pace, lineups: List<Lineup> }
  claim @lineups.size > 0
  claim @lineups[0].waited >= 0 and @lineups[0].flown == @lineups[0].waited * @pace.factor
  claim every i in 1..@lineups.size {
    @lineups[i].flown - @lineups[i - 1].flown - lull
      == (@lineups[i].waited - @lineups[i - 1].waited - lull) * @pace.factor
  }
  claim every later in 0..@lineups.size {
    every earlier in 0..later {
      @lineups[earlier].waited + lull <= @lineups[later].waited
        and @lineups[earlier].flown + lull <= @lineups[later].flown
    }
  }

pub fn Schedule.of(flight: Flight, pace: Pace) -> Schedule {
  claim result.pace == pace and result.is_for(flight)

  var lineups = List<Lineup>(), hurry_begins = Lineup { waited: 0, flown: 0 }
  for scene in flight.scenes {
    flown = scene.lineup_tick() * beats_per_tick
    waited = hurry_begins.waited + (flown - hurry_begins.flown) / pace.factor
    lineups.push(Lineup { waited, flown })
    hurry_begins = Lineup { waited: waited + lull, flown: flown + lull }
  }

  Schedule { pace, lineups }
}

pub spec fn Schedule.is_for(self, flight: Flight) -> Bool {
  @lineups.size == flight.scenes.size and every scene in 0..@lineups.size {
    @lineups[scene].flown == flight.lineup_tick(scene) * beats_per_tick
  }
}

// How long the friend waits for a scene to line up, and for the whole show, in seconds.
pub fn Schedule.waited_at_lineup(self, scene: Int) -> F64 { seconds_in(@lineups[scene].waited) }

pub fn Schedule.waited_at_end(self) -> F64 {
  seconds_in(@lineups[@lineups.size - 1].waited + timeline.ending_ticks * beats_per_tick)
}

// This is the last one, if none is later.
pub fn Schedule.waited_at_next_lineup(self, seconds_waited: F64) -> F64 {
  @waited_at_lineup(min(@lineups_by(beats_in(seconds_waited)), @lineups.size - 1))
}

// The Time slider stops at tenths of a second. The stop that's nearest a lineup stands for it.
pub fn Schedule.snapped(self, seconds_waited: F64) -> F64 {
  stop = beats_per_second / 10
  scene =
    @lineups.find_where(it => (it.waited + stop / 2) / stop * stop == beats_in(seconds_waited))
  @waited_at_lineup(scene else return seconds_waited)
}

// How many whole ticks the friend waits for a tick of the flight at which a scene is being written.
pub fn Schedule.ticks_waited(self, scene: Int, tick: Int) -> Int {
  lineup = @lineups[scene]
  (lineup.waited - (lineup.flown - tick * beats_per_tick) / @pace.factor) / beats_per_tick
}

// How many of the flight's seconds have been flown once the friend has waited this many.
pub fn Schedule.seconds_flown(self, seconds_waited: F64) -> F64 {
  seconds_in(@beats_flown(beats_in(seconds_waited)))
}

fn Schedule.beats_flown(self, waited: Int) -> Int {
  // Leisurely changes nothing. The others get the first scene written two or three times as fast.
  claim if @pace == :leisurely { result == waited }
  claim if @pace == :brisk and waited <= @lineups[0].waited { result == waited * 2 }
  claim if @pace == :quick and waited <= @lineups[0].waited { result == waited * 3 }

  // A scene lines up when the friend was told that it would, and no sooner.
  claim every lineup in @lineups { (result >= lineup.flown) == (waited >= lineup.waited) }

  // No pace takes anything from the 11.5 seconds after a lineup, or from the ending.
  claim every scene, lineup in @lineups {
    if waited >= lineup.waited
        and (waited <= lineup.waited + 23 * beats_per_second / 2 or scene == @lineups.size - 1) {
      result - lineup.flown == waited - lineup.waited
    }
  }

  passed = @lineups_by(waited)
  if passed > 0 {
    last = @lineups[passed - 1]
    since = waited - last.waited
    if since <= lull or passed == @lineups.size { return last.flown + since }
  }

  next = @lineups[passed]
  next.flown - (next.waited - waited) * @pace.factor
}

fn Schedule.lineups_by(self, waited: Int) -> Int {
  @lineups.find_where(lineup => lineup.waited > waited) else @lineups.size
}

// Such as "1:05".
pub fn clock(seconds_waited: F64) -> Text {
  whole = seconds_waited.floor().to_int_clamped(0)
  "{whole / 60}:{(whole % 60).zero_pad(2)}"
}

fn beats_in(seconds: F64) -> Int { (seconds * F64(beats_per_second)).round().to_int_clamped(0) }
fn seconds_in(beats: Int) -> F64 { F64(beats) / F64(beats_per_second) }

// The show never skips part of the flight, stops or goes back, even where a hurry begins or ends.
pub proof fn never_skips(schedule: Schedule, waited: Int) {
  require 0 <= waited < 1 << 56

  claim 1 <= schedule.beats_flown(waited + 1) - schedule.beats_flown(waited) <= schedule.pace.factor
}

// Every scene is written at the greeting's pace, from its first puff to its last.
pub proof fn writes_at_its_pace(schedule: Schedule, flight: Flight, scene: Int, waited: Int) {
  require schedule.is_for(flight), 0 <= scene < flight.scenes.size, 0 <= waited < 1 << 56

  spec flown = schedule.beats_flown(waited)
  claim if flight.scenes[scene].first_puff() <= flown / beats_per_tick < flight.lineup_tick(scene) {
    schedule.beats_flown(waited + 1) == flown + schedule.pace.factor
  }
}

// Nor is any of it written during the lull before it.
pub proof fn writes_after_the_lull(schedule: Schedule, flight: Flight, scene: Int) {
  require schedule.is_for(flight), 0 <= scene < flight.scenes.size

  spec first_puff = schedule.ticks_waited(scene, flight.scenes[scene].first_puff())
  claim 0 <= first_puff <= schedule.ticks_waited(scene, flight.lineup_tick(scene))
  claim if scene > 0 {
    schedule.ticks_waited(scene - 1, flight.lineup_tick(scene - 1)) + ticks_between_scenes
      <= first_puff
  }
}

// A scene is whole and alone for 300 ticks. Whatever the pace, those are the ticks that are shown
// all through the friend's own five seconds.
pub proof fn leaves_time_to_read(
  schedule: Schedule,
  flight: Flight,
  scene: Int,
  seconds_waited: F64,
) {
  require schedule.is_for(flight),
    0 <= scene < flight.scenes.size,
    flight.lineup_tick(scene) <= timeline.most_ticks
  require schedule.waited_at_lineup(scene)
    <= seconds_waited
    <= schedule.waited_at_lineup(scene) + 4.999

  claim flight.lineup_tick(scene)
    <= timeline.tick_at(schedule.seconds_flown(seconds_waited))
    < flight.lineup_tick(scene) + 300

  (lineup, waited) = (schedule.lineups[scene], beats_in(seconds_waited))
  prove 0 <= lineup.waited <= lineup.flown
  rounds_closely(lineup.waited, seconds_waited)
  finds_its_tick(schedule.beats_flown(waited))
}

// A scene is read after it lines up, so these steps have to reach past the latest lineup.
const most_beats = 2 * timeline.most_ticks * beats_per_tick

proof fn rounds_closely(beats: Int, seconds_waited: F64) {
  require 0 <= beats <= most_beats, seconds_in(beats) <= seconds_waited <= seconds_in(beats) + 4.999
  claim beats <= beats_in(seconds_waited) < beats + 5 * beats_per_second
}

proof fn finds_its_tick(beats: Int) {
  require 0 <= beats <= most_beats
  claim timeline.tick_at(seconds_in(beats)) == beats / beats_per_tick
}

// The show ends 20 seconds after its last lineup.
pub proof fn ends_in_its_own_time(schedule: Schedule) {
  spec waited_at_last_lineup = schedule.waited_at_lineup(schedule.lineups.size - 1)

  require waited_at_last_lineup <= timeline.most_seconds

  claim (schedule.waited_at_end() - waited_at_last_lineup - 20.0).abs() <= 1e-9
}
