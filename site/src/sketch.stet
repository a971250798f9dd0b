// Drawing by hand: the stroke that's under the pointer. It joins the draft once the pointer lifts.
import ./drawing { Stroke }
import ./geometry { Point }
import ./studio

// `smoke` is what was in the tank when the stroke began.
data Gesture { pointer: Int, stroke: Stroke, smoke: Int }

var gesture: Gesture? = none

pub live wet_stroke = @gesture?.stroke
pub live held_by = @gesture?.pointer

pub fn begin(pointer: Int, at: Point, smoke: Int) {
  @gesture = Stroke.starting_at(at).map(stroke => Gesture { pointer, stroke, smoke })
}

pub fn move(pointer: Int, to: Point) {
  if edit @gesture is some(held) and held.pointer == pointer { held.stroke.pull_to(to, held.smoke) }
}

pub fn cancel(pointer: Int) {
  if @held_by == pointer { drop_stroke() }
}

pub fn drop_stroke() { @gesture = none }

// Someone may start the flight from the keyboard, or go Back to a link, in the middle of a stroke.
task drop_interrupted_stroke {
  run while not studio.is_writing

  drop_stroke()
}
