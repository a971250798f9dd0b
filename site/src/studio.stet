// The greeting that's being made, and whether its author is writing it or watching it.
import storage
import ./colors { Sky, Smoke }
import ./greeting { Breeze, Greeting, Scene, Scenes }
import ./pace { Pace }
import ./plane { Limit }
import ./player
import ./showing
import ./sketch
import ./undo/editor { Edit, Editor }

pub table Mode | label: Str {
  write        | "Write"
  watch        | "Watch"
}

live saved = storage.slot("draft", greeting.sample, on.outside_change: start_afresh())
pub live draft = @saved.value

var editor = Editor(0)
pub live chosen = @editor.chosen_place(@draft.scenes)
pub live scene = @draft.scenes[@chosen]

pub live can_undo = @editor.revisions.can_undo()
pub live can_redo = @editor.revisions.can_redo()
pub live can_undo_stroke = @editor.revisions.can_undo_stroke()

pub var mode = Mode.watch

// The page opens part of the way through a flight, so that there's something to see at once.
pub fn open() {
  schedule = showing.schedule else return write()
  @mode = :watch
  if Window.matches_media("(prefers-reduced-motion: reduce)") {
    player.pause_at(schedule.lineup(0))
  } else {
    player.play_from(schedule.lineup(0) * 0.6)
  }
}

pub fn write() {
  @mode = :write
  player.pause_at(0.0)
}

pub fn fly() {
  if showing.flight is none { return }
  @mode = :watch
  player.play_from(0.0)
}

// Any stroke in progress is dropped, since it was for another scene.
pub fn choose(place: Int) {
  sketch.drop_stroke()
  @editor.choose(place)
  write()
}

pub fn make(wanted: Edit) {
  catch_up()
  var scenes: Scenes = copy @draft.scenes
  if not @editor.make(edit scenes, wanted) { return }
  @saved.change(it => it.scenes = copy scenes)

  // A stroke in progress may be for another scene now, or there may not be smoke enough for it.
  if not wanted.is_typing() { sketch.drop_stroke() }
  write()
}

// New colors or a new name don't change the flight, so it carries on.
pub fn set_sky(sky: Sky) { @saved.change(it => it.sky = sky) }
pub fn set_smoke(smoke: Smoke) { change_scene(it => it.smoke = smoke) }

pub fn set_sender(typed: Str) {
  sender = greeting.shortened(typed, greeting.longest_name)
  @saved.change(it => it.sender = copy sender)
}

pub fn set_breeze(breeze: Breeze) { replan(it => it.breeze = breeze) }
pub fn set_limit(limit: Limit) { replan(it => it.limit = limit) }

pub fn set_pace(pace: Pace) {
  catch_up()
  if pace != @draft.pace { replan(it => it.pace = pace) }
}

fn replan(change: pure fn(edit Greeting)) {
  @saved.change(change)
  write()
}

fn change_scene(change: pure fn(edit Scene)) {
  place = @chosen
  @saved.change(it => change(edit it.scenes[min(place, it.scenes.size - 1)]))
}

// A tab that was frozen may have missed another's save. So call this before working out a change
// from `draft`.
pub fn catch_up() { @saved.read_again() }

// Another tab has changed the draft, and Undo here mustn't erase what was done there.
fn start_afresh() {
  sketch.drop_stroke()
  @editor = Editor(@chosen)
  if showing.code.is_empty() { write() }
}
