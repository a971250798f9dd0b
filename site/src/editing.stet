// The edits that Undo covers. Each is made to the newest saved draft, and shows its scene.
import ./drawing { Drawing }
import ./revisions { Change, Revisions }
import ./greeting { Scenes }
import ./studio

var history = Revisions()

pub live can_undo = @history.can_undo()
pub live can_redo = @history.can_redo()

pub fn erase() {
  studio.catch_up()
  redraw([])
}

pub fn redraw(drawing: Drawing) { make(:redraw(studio.chosen, drawing)) }

pub fn undo() {
  studio.catch_up()
  var scenes: Scenes = copy studio.draft.scenes
  if @history.undo(edit scenes) is some(place) { studio.set_scenes(scenes, place) }
}

pub fn redo() {
  studio.catch_up()
  var scenes: Scenes = copy studio.draft.scenes
  if @history.redo(edit scenes) is some(place) { studio.set_scenes(scenes, place) }
}

pub fn forget() { @history = Revisions() }

fn make(change: Change) {
  var scenes: Scenes = copy studio.draft.scenes
  place = @history.make(edit scenes, change)
  studio.set_scenes(scenes, place)
}
