// The edits that Undo covers. Each is made to the newest saved draft, and shows its scene.
import ./drawing { Drawing }
import ./revisions { Change, Revisions }
import ./greeting { Scene, Scenes, most_scenes }
import ./studio

var history = Revisions()

pub live can_undo = @history.can_undo()
pub live can_redo = @history.can_redo()
pub live can_undo_stroke = @history.can_undo_stroke()

pub fn add_scene() {
  studio.catch_up()
  if studio.draft.scenes.size < most_scenes {
    make(:insert(studio.chosen + 1, Scene { smoke: studio.scene.smoke }))
  }
}

pub fn remove_scene() {
  studio.catch_up()
  if studio.draft.scenes.size > 1 { make(:remove(studio.chosen)) }
}

pub fn move_scene(from: Int, to: Int) {
  studio.catch_up()
  if from != to and max(from, to) < studio.draft.scenes.size { make(:move(from, to)) }
}

pub fn erase() {
  studio.catch_up()
  redraw([])
}

pub fn redraw(drawing: Drawing) { make(:redraw(studio.chosen, drawing)) }

pub fn undo() {
  studio.catch_up()
  var scenes: Scenes = copy studio.draft.scenes
  change = @history.latest
  if @history.undo(edit scenes) is some(place) { show(scenes, place, change) }
}

pub fn redo() {
  studio.catch_up()
  var scenes: Scenes = copy studio.draft.scenes
  if @history.redo(edit scenes) is some(place) { show(scenes, place, @history.latest) }
}

pub fn forget() { @history = Revisions() }

fn make(change: Change) {
  var scenes: Scenes = copy studio.draft.scenes
  place = @history.make(edit scenes, change)
  show(scenes, place, @history.latest)
}

fn show(scenes: Scenes, place: Int, change: Change?) {
  // Any other change can put a different scene in the chosen place.
  if change is not some(:redraw(_, _)) { studio.forget_typing() }
  studio.set_scenes(scenes, place)
}
