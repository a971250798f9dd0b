// Drawing by hand: the stroke that's under the pointer.
import ./drawing { Stroke, tank_size }
import ./geometry { Point }
import ./showing
import ./studio

// A stroke joins the drawing only once its pointer lifts. Other pointers are ignored until then.
data Gesture { pointer: Int, stroke: Stroke }

var gesture: Gesture? = none

pub live wet_stroke = @gesture?.stroke

// All the scenes draw on one tank.
live drawn = studio.draft.scenes.flat_map(scene => scene.drawing)
pub live has_room = drawing.has_room(@drawn)
live smoke_left = tank_size - drawing.smoke_used(@drawn)
pub live share_left = F64(@smoke_left - (@wet_stroke?.cost() else 0)) / F64(tank_size)

pub fn begin(pointer: Int, at: Point) {
  if @gesture is some(other) and other.pointer != pointer { return }
  studio.catch_up()
  if not @has_room { return }
  @gesture = Stroke.starting_at(at).map(stroke => Gesture { pointer, stroke })
}

pub fn move(pointer: Int, to: Point) {
  smoke = @smoke_left
  if edit @gesture is some(held) and held.pointer == pointer { held.stroke.pull_to(to, smoke) }
}

pub fn finish(pointer: Int) {
  if @gesture?.pointer != pointer { return }
  studio.catch_up()
  if @gesture is some(held) { studio.make(:add_stroke(held.stroke)) }
}

pub fn cancel(pointer: Int) {
  if @gesture?.pointer == pointer { @gesture = none }
}

pub fn drop_stroke() { @gesture = none }

// Someone may start the flight from the keyboard, or go Back to a link, in the middle of a stroke.
task drop_interrupted_stroke {
  run while studio.mode == :watch or not showing.code.is_empty()

  @gesture = none
}
