// Where the show has got to, and whether it's playing.
import ./showing
import ./studio

pub table Speed | label: Str | factor: F64 {
  normal        | "1×"       | 1.0
  double        | "2×"       | 2.0
  quadruple     | "4×"       | 4.0
  half          | "½×"       | 0.5
}

// A hidden tab gets no frames, so a longer gap than this many milliseconds counts as a pause.
const longest_frame = 250.0

// This is the friend's clock, which says how long it takes to get here at 1×.
pub var seconds_waited = 0.0
pub var is_playing = false
pub var speed = Speed.normal
pub var shows_route = false

// The flight's own clock, which is ahead at a faster pace.
pub live seconds_flown = showing.schedule?.seconds_flown(@seconds_waited) else 0.0

pub live waited_at_end = showing.schedule?.waited_at_end() else 0.0
pub live is_over = @seconds_waited >= @waited_at_end

// The page opens part of the way through a flight, so that there's something to see at once.
pub fn open_draft() {
  schedule = showing.schedule else return studio.write()
  studio.watch()
  if Window.matches_media("(prefers-reduced-motion: reduce)") {
    pause_at(schedule.waited_at_lineup(0))
  } else {
    play_from(schedule.waited_at_lineup(0) * 0.6)
  }
}

pub fn fly_draft() {
  if showing.flight is none { return }
  studio.watch()
  play_from(0.0)
}

pub fn play_from(seconds_waited: F64) {
  @seconds_waited = seconds_waited
  @is_playing = true
}

pub fn pause_at(seconds_waited: F64) {
  @seconds_waited = seconds_waited.clamp(0.0, @waited_at_end)
  @is_playing = false
}

// A link's show takes nothing from the one before it. The route would give its words away.
pub fn reset() {
  pause_at(0.0)
  @speed = :normal
  @shows_route = false
}

pub fn toggle() {
  if @is_playing {
    pause_at(@seconds_waited)
  } else {
    play_from(if @is_over { 0.0 } else { @seconds_waited })
  }
}

pub fn toggle_route() { @shows_route = not @shows_route }
pub fn next_speed() { @speed = Speed.all[(Int(@speed) + 1) % Speed.all.size] }

task stop_for_writing {
  run while studio.is_writing

  pause_at(0.0)
}

task advance {
  run while @is_playing

  var last_frame = await Window.next_frame()
  loop {
    now = await Window.next_frame()
    later = @seconds_waited + min(now - last_frame, longest_frame) / 1000.0 * @speed.factor
    last_frame = now
    if later >= @waited_at_end { return pause_at(@waited_at_end) }
    @seconds_waited = later
  }
}
