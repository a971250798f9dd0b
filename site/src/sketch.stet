// Drawing by hand: the stroke that's under the pointer, and the history of those before it.
import extra/undo
import ./drawing { Drawing, Stroke, tank_size }
import ./geometry { Point }
import ./showing
import ./studio

// A stroke joins the drawing only once its pointer lifts. Other pointers are ignored until then.
data Gesture { pointer: Int, stroke: Stroke }

var gesture: Gesture? = none
var history = undo.History<Drawing>.new(100)

pub live wet_stroke = @gesture?.stroke
pub live can_undo = @history.can_undo()
pub live can_redo = @history.can_redo()

live smoke_left = tank_size - drawing.smoke_used(studio.scene.drawing)
pub live share_left = F64(@smoke_left - (@wet_stroke?.cost() else 0)) / F64(tank_size)

pub fn begin(pointer: Int, at: Point) {
  if @gesture is some(other) and other.pointer != pointer { return }
  studio.catch_up()
  if not drawing.has_room(studio.scene.drawing) { return }
  @gesture = Stroke.starting_at(at).map(stroke => Gesture { pointer, stroke })
}

pub fn move(pointer: Int, to: Point) {
  smoke = @smoke_left
  if edit @gesture is some(held) and held.pointer == pointer { held.stroke.pull_to(to, smoke) }
}

pub fn finish(pointer: Int) {
  if @gesture is some(held) and held.pointer == pointer {
    change_to(studio.scene.drawing + [held.stroke])
  }
}

pub fn cancel(pointer: Int) {
  if @gesture?.pointer == pointer { @gesture = none }
}

// Someone may start the flight from the keyboard, or go Back to a link, in the middle of a stroke.
task drop_interrupted_stroke {
  run while studio.mode == :watch or not showing.code.is_empty()

  @gesture = none
}

pub fn clear() {
  studio.catch_up()
  change_to([])
}

pub fn undo() {
  studio.catch_up()
  var strokes: Drawing = studio.scene.drawing
  if @history.undo(edit strokes) { show(strokes) }
}

pub fn redo() {
  studio.catch_up()
  var strokes: Drawing = studio.scene.drawing
  if @history.redo(edit strokes) { show(strokes) }
}

pub fn forget() {
  @gesture = none
  @history.clear()
}

fn change_to(take strokes: Drawing) {
  @history.record(studio.scene.drawing)
  show(strokes)
}

// Any stroke in progress is dropped, since there may no longer be smoke enough for it.
fn show(take strokes: Drawing) {
  @gesture = none
  studio.set_drawing(strokes)
}
