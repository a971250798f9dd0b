// The greeting that's being made. Only this file changes it, and each change is saved at once.
import storage
import ./colors { Sky, Smoke }
import ./geometry { Point }
import ./greeting { Breeze, Greeting, Scenes }
import ./pace { Pace }
import ./plane { Limit }
import ./sketch
import ./studio
import ./undo/editor { Edit, Editor }

live saved = storage.slot("draft", greeting.sample, on.outside_change: start_afresh())
var editor = Editor(0)

pub live value = @saved.value
pub live chosen_place = @editor.chosen_place(@value.scenes)
pub live chosen_scene = @value.scenes[@chosen_place]

pub live can_undo = @editor.revisions.can_undo()
pub live can_redo = @editor.revisions.can_redo()
pub live can_undo_stroke = @editor.revisions.can_undo_stroke()

// A change is worked out from this, and not from `value`, since a tab that was frozen may have
// missed another's save. `@saved.change` sees to that by itself.
fn newest() -> Greeting {
  @saved.read_again()
  @saved.value
}

// Another tab has changed the draft, and Undo here mustn't erase what was done there.
fn start_afresh() {
  @editor = Editor(@chosen_place)
  sketch.drop_stroke()
  studio.write()
}

// Any stroke in progress is dropped, since it was for another scene.
pub fn choose(place: Int) {
  @editor.choose(place)
  sketch.drop_stroke()
  studio.write()
}

pub fn make(wanted: Edit) {
  var scenes: Scenes = newest().scenes
  if not @editor.make(edit scenes, wanted) { return }

  // A stroke in progress may be for another scene now, or there may not be smoke enough for it.
  if not wanted.is_typing() { sketch.drop_stroke() }
  replan(it => it.scenes = copy scenes)
}

// Other pointers are ignored until a stroke is finished.
pub fn begin_stroke(pointer: Int, at: Point) {
  if sketch.held_by is some(other) and other != pointer { return }
  smoke = newest().tank()
  if smoke.has_room() { sketch.begin(pointer, at, smoke.left) }
}

pub fn finish_stroke(pointer: Int) {
  if sketch.held_by != pointer { return }
  _ = newest()  // This drops the stroke, if another tab has saved since it began.
  if sketch.wet_stroke is some(stroke) { make(:add_stroke(stroke)) }
}

// New colors or a new name don't change the flight, so it carries on.
pub fn set_sky(sky: Sky) { @saved.change(it => it.sky = sky) }

pub fn set_smoke(smoke: Smoke) {
  place = @chosen_place
  @saved.change(it => it.scenes[min(place, it.scenes.size - 1)].smoke = smoke)
}

pub fn set_sender(typed: Str) {
  sender = greeting.shortened(typed, greeting.longest_name)
  @saved.change(it => it.sender = copy sender)
}

pub fn set_breeze(breeze: Breeze) { replan(it => it.breeze = breeze) }
pub fn set_limit(limit: Limit) { replan(it => it.limit = limit) }

pub fn set_pace(pace: Pace) {
  if pace != newest().pace { replan(it => it.pace = pace) }
}

fn replan(change: pure fn(edit Greeting)) {
  @saved.change(change)
  studio.write()
}
