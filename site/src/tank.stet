// The smoke that a greeting's drawings share. Its limit keeps a link short, and a flight too.
import ./drawing { Stroke, cost_of_stroke }

pub const tank_size = 1600

pub type Tank { pub readonly left: Int }
  claim 0 <= @left <= tank_size

pub const full = Tank { left: tank_size }

// Returns none if the strokes need more than is left. This counts down, so that no drawing in a
// link can make it overflow.
pub fn Tank.after(self, strokes: [Stroke]) -> Tank? {
  spec cost = strokes.sum(stroke => stroke.cost())
  claim if result is some(rest) { rest.left == @left - cost } else { cost > @left }
  claim never panics

  var left = @left
  for stroke in strokes {
    left -= stroke.cost()
    if left < 0 { return none }
  }

  Tank { left }
}

pub fn fits_in_tank(strokes: [Stroke]) -> Bool {
  claim result == (strokes.sum(stroke => cost_of_stroke + stroke.nudges.size) <= tank_size)
  claim never panics

  full.after(strokes) is not none
}

// Whether there's enough to begin another stroke.
pub fn Tank.has_room(self) -> Bool { @left >= cost_of_stroke }

// How full it is, from 0 to 1, once any stroke in progress has had its smoke.
pub fn Tank.level(self, wet_stroke: Stroke?) -> F64 {
  F64(@left - (wet_stroke?.cost() else 0)) / F64(tank_size)
}

pub type Remedy = undo_stroke | erase(place: Int)

// What to do about an empty tank. It takes each scene's drawing.
pub fn way_to_free_smoke(
  drawings: [List<Stroke>],
  chosen_place: Int,
  can_undo_stroke: Bool,
) -> Remedy {
  if can_undo_stroke { return :undo_stroke }
  if not drawings[chosen_place].is_empty() { return :erase(chosen_place) }
  first_drawn = drawings.find_where(strokes => not strokes.is_empty())
  :erase(first_drawn else panic("the smoke has gone somewhere"))
}
