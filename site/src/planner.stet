// Turns each scene's strokes into passes, puts those in order, and joins them all into one flight.
import ./board
import ./changeover
import ./flight { Burn, Flight, Leg, Writing }
import ./geometry { Point, Pose }
import ./order { Visit }
import ./passes { Pass, arc_length }
import ./plane { Limit, Spot, Wind }
import ./turns

// The plane comes out of the distance on the left, and climbs away to the right.
const entry = Pose { at: Point { x: -420.0, y: 380.0 }, heading: 0.0 }
const exit = Pose { at: Point { x: F64(board.width) + 700.0, y: -60.0 }, heading: -0.25 }

// The route's turns are this much wider than the limit. That leaves room for a headwind, which
// makes a turn look tighter from the ground, and for the autopilot's corrections.
const turn_margin = 1.15

// `places` says which of the greeting's scenes each of the flight's is, and `passes` has its
// passes.
pub type Plan {
  pub readonly places: List<Int>,
  pub readonly passes: List<List<Pass>>,
  pub readonly flight: Flight,
}
  claim @places.size == @passes.size == @flight.scenes.size
  claim every i in 0..@passes.size { smokes_each_once(@flight.scenes[i].burns, @passes[i]) }

// Every pass is smoked exactly once, for as many ticks as it takes to fly, and nothing else is.
spec fn smokes_each_once(burns: [Burn], all_passes: [Pass]) -> Bool {
  is_permutation(burns.map(burn => burn.pass), range_list(0, all_passes.size))
    and every burn in burns {
      0 <= burn.pass < all_passes.size
        and burn.last - burn.first + 1 == all_passes[burn.pass].arcs.size
    }
}

// A scene as it would be flown alone, with the plane's pose at its first puff and at its last.
pub type Layout {
  passes: List<Pass>,
  legs: List<Leg>,
  departure: List<Spot>,
  first: Pose,
  last: Pose,
}
  claim flies_each_once(@legs, @passes)

spec fn flies_each_once(legs: [Leg], all_passes: [Pass]) -> Bool {
  legs.size > 0
    and is_permutation(legs.map(leg => leg.pass), range_list(0, all_passes.size))
    and every leg in legs {
      0 <= leg.pass < all_passes.size and leg.stroke.size == all_passes[leg.pass].arcs.size
    }
}

proof fn is_smoked_once(scene: Writing, legs: [Leg], begins: Int, all_passes: [Pass]) {
  require flies_each_once(legs, all_passes), flight.has_burns_of(scene, legs, begins)
  claim smokes_each_once(scene.burns, all_passes)

  prove scene.burns.map(burn => burn.pass) == legs.map(leg => leg.pass)
}

// Returns none if there's nothing to write.
pub fn lay_out(strokes: [List<Point>], limit: Limit) -> Layout? {
  claim (result is none) == every stroke in strokes { stroke.is_empty() }

  radius = F64(limit) * turn_margin
  all_passes = strokes.flat_map(stroke => passes.split(stroke, radius))
  if all_passes.is_empty() { return none }
  visits = order.choose(all_passes.size, (from, to) => turn_length(all_passes, from, to, radius))

  var route = Route { radius }
  legs = route.legs(all_passes, visits)
  departure = route.turn_to(exit)
  (first, last) = route.smoked else panic("there's a pass")
  Layout { passes: all_passes, legs, departure, first, last }
}

// Takes each scene's layout, which was made for the same limit. Returns none if no scene has one.
pub fn join(scenes: [Layout?], limit: Limit, wind: Wind) -> Plan? {
  claim (result is none) == every scene in scenes { scene is none }
  claim if result is some(it) { it.flight.track.limit == limit and it.flight.wind == wind }

  // Just the scenes that have something to write are flown, in order, each with its own passes.
  claim if result is some(it) {
    it.places == range_list(0, scenes.size).filter(place => scenes[place] is not none)
      and every i, place in it.places { identical(scenes[place]?.passes, some(it.passes[i])) }
  }

  var places = List<Int>(), layouts = List<Layout>()
  for place, scene in scenes {
    layouts.push(scene else continue)
    places.push(place)
  }

  if layouts.is_empty() { return none }

  var flown = Flight(Spot.of(entry.at - Point { x: arc_length }), layouts[0].legs, limit, wind)
  proof is_smoked_once(flown.scenes[0], layouts[0].legs, 2, layouts[0].passes)
  for i in 1..layouts.size {
    // Adding a scene leaves the burns of those before it alone.
    invariant flown.scenes.size == i
    invariant every j in 0..i { smokes_each_once(flown.scenes[j].burns, layouts[j].passes) }

    legs = layouts[i].legs_after(layouts[i - 1], wind, F64(limit) * turn_margin)
    spec begins = flown.track.spots.size
    flown.add_scene(legs)
    proof is_smoked_once(flown.scenes[i], legs, begins, layouts[i].passes)
  }

  flown.depart(layouts[layouts.size - 1].departure)
  Plan { places, passes: layouts.map(layout => layout.passes), flight: flown }
}

// The same legs, for a plane that comes from another scene and not out of the distance.
fn Layout.legs_after(self, before: Layout, wind: Wind, radius: F64) -> List<Leg> {
  claim flies_each_once(result, @passes) and result[0].turn.size + 1 >= flight.ticks_between_scenes

  writing = @legs.sum(leg => leg.turn.size + leg.stroke.size) - @legs[0].turn.size - 1
  var legs = @legs
  legs[0].turn = changeover.waypoints(before.last, @first, writing, wind, radius)
  legs
}

fn turn_length(all_passes: [Pass], from: Visit?, to: Visit, radius: F64) -> F64 {
  start = from.map(last => end_of(all_passes[last.pass], last.is_backward)) else entry
  goal = end_of(all_passes[to.pass], not to.is_backward).turned_round()
  turns.shortest_length(start, goal, radius)
}

fn end_of(pass: Pass, is_backward: Bool) -> Pose {
  if is_backward { pass.start().turned_round() } else { pass.end() }
}

// Lays waypoints a step apart along one arc after another. `to_next` is how far the next one is
// beyond `end`, which keeps the spacing even across the joins. `smoked` has the poses at the first
// puff and the latest.
type Route {
  radius: F64,
  end: Pose = entry,
  to_next: F64 = arc_length,
  smoked: (Pose, Pose)? = none,
}

fn Route.legs(edit self, all_passes: [Pass], visits: [Visit]) -> List<Leg> {
  claim result.size == visits.size
  claim every i in 0..visits.size { result[i].pass == visits[i].pass }
  claim every leg in result {
    0 <= leg.pass < all_passes.size and leg.stroke.size == all_passes[leg.pass].arcs.size
  }

  var legs = List<Leg>()
  for visit in visits {
    written = all_passes[visit.pass]
    pass = if visit.is_backward { written.reversed() } else { written }
    turn = @turn_to(pass.start())
    legs.push(Leg { turn, pass: visit.pass, stroke: @along(pass) })
  }

  legs
}

fn Route.turn_to(edit self, goal: Pose) -> List<Spot> {
  var waypoints = List<Spot>()
  for arc in turns.shortest(@end, goal, @radius) {
    while @to_next <= arc.length {
      waypoints.push(Spot.of(arc.pose_at(@to_next).at))
      @to_next += arc_length
    }

    @to_next -= arc.length
  }

  @end = goal
  waypoints
}

// A pass's arcs are each a step long, so each has one waypoint.
fn Route.along(edit self, pass: Pass) -> List<Spot> {
  @end = pass.end()
  poses = pass.arcs.map(arc => arc.pose_at(@to_next))
  @smoked = (@smoked?.0 else poses[0], poses[poses.size - 1])
  poses.map(pose => Spot.of(pose.at))
}
