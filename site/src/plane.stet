// What the plane can do. It moves in ticks, and its positions are whole millimeters, so that the
// rules here are exact. Whatever it's asked to do, it only ever takes a step that's within them.
import ./geometry { Point }

pub const ticks_per_second = 60

// The plane flies through the air at about four meters a tick.
pub const shortest_step = 3960
pub const longest_step = 4040

// How far the wind carries things to the right in a tick.
pub const strongest_wind = 125
pub type Wind = Int where -strongest_wind <= it <= strongest_wind

// Seen from the ground, a headwind makes the steps shorter, and a tailwind makes them longer.
pub const shortest_ground_step = 3830
pub const longest_ground_step = 4170

// The radius of the plane's tightest turn, in meters.
pub type Limit = Int where 15 <= it <= 60

pub data Spot { x: Int = 0, y: Int = 0 }

pub fn Spot.of(point: Point) -> Spot { Spot { x: millimeters(point.x), y: millimeters(point.y) } }

fn millimeters(meters: F64) -> Int {
  (meters * 1000.0).round().to_int() else panic("the sky is finite")
}

pub fn Spot.point(self) -> Point { Point { x: F64(@x) / 1000.0, y: F64(@y) / 1000.0 } }

// The spot that's this far to the right.
pub fn Spot.moved(self, distance: Int) -> Spot { Spot { x: @x + distance, y: @y } }

// The step from a to b is no shorter and no longer than these lengths.
pub spec fn is_step(a: Spot, b: Spot, shortest: Int, longest: Int) -> Bool {
  is_step_of(b.x - a.x, b.y - a.y, shortest, longest)
}

pub spec fn is_step_of(x: Int, y: Int, shortest: Int, longest: Int) -> Bool {
  shortest * shortest <= x * x + y * y <= longest * longest
}

// Something that takes steps of length s round a circle of radius r changes its step by s * s / r
// each time. This allows no more change than that, even for the shortest step that there can be, so
// the circle through a, b and c is at least as wide as the limit.
pub spec fn is_within_limit(a: Spot, b: Spot, c: Spot, limit: Int) -> Bool {
  (x, y) = (c.x - 2 * b.x + a.x, c.y - 2 * b.y + a.y)
  most_change = shortest_ground_step * shortest_ground_step / (limit * 1000)
  x * x + y * y <= most_change * most_change
}

// The plane could fly through these spots, one at each tick, without breaking either rule.
pub spec fn is_flyable(spots: [Spot], limit: Limit) -> Bool {
  (every i in 1..spots.size { is_step(spots[i - 1], spots[i], shortest_step, longest_step) })
    and (every i in 2..spots.size { is_within_limit(spots[i - 2], spots[i - 1], spots[i], limit) })
}

// Where the plane has been at each tick, measured in the air, which the wind carries along.
pub type Track { pub readonly limit: Limit, pub readonly spots: List<Spot> }
  claim @spots.size >= 2
  // The plane never jumps, and never stops.
  claim every i in 1..@spots.size {
    is_step(@spots[i - 1], @spots[i], shortest_step, longest_step)
  }
  // The plane never turns tighter than its limit.
  claim every i in 2..@spots.size {
    is_within_limit(@spots[i - 2], @spots[i - 1], @spots[i], @limit)
  }

// The plane sets off to the right.
pub fn Track.new(start: Spot, limit: Limit) -> Track {
  Track { limit, spots: [start, Spot { x: start.x + 4000, y: start.y }] }
}

pub fn Track.here(self) -> Spot { @spots[@spots.size - 1] }

pub fn Track.last_step(self) -> Spot {
  before = @spots[@spots.size - 2]
  Spot { x: @here().x - before.x, y: @here().y - before.y }
}

// The most that one step may differ from the one before it.
pub fn Track.most_change(self) -> Int {
  shortest_ground_step * shortest_ground_step / (@limit * 1000)
}

// Takes the wanted step if the plane can, and otherwise flies straight on.
pub fn Track.fly(edit self, wanted: Spot) {
  claim @limit == old @limit
  claim @spots.size == old @spots.size + 1 and @spots[..old @spots.size] == old @spots
  claim @last_step() == if (old self).can_take(wanted) { wanted } else { (old self).last_step() }

  step = if @can_take(wanted) { wanted } else { @last_step() }
  @spots.push(Spot { x: @here().x + step.x, y: @here().y + step.y })
}

pub fn Track.can_take(self, step: Spot) -> Bool {
  if step.x.abs() > longest_step or step.y.abs() > longest_step { return false }
  (x, y) = (step.x - @last_step().x, step.y - @last_step().y)
  length_squared = step.x * step.x + step.y * step.y
  shortest_step * shortest_step <= length_squared <= longest_step * longest_step
    and x * x + y * y <= @most_change() * @most_change()
}

// So "if the route can be flown" leaves out no route that a plane could take.
pub proof fn every_track_is_flyable(track: Track) { claim is_flyable(track.spots, track.limit) }
