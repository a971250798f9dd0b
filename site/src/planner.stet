// Turns strokes into a flight: splits them into passes, puts those in order, and joins them.
import ./board
import ./flight { Flight, Leg }
import ./geometry { Arc, Point, Pose }
import ./order { Visit }
import ./passes { Pass, arc_length }
import ./plane { Limit, Spot, Wind }
import ./turns

// The plane comes out of the distance on the left, and climbs away to the right.
const entry = Pose { at: Point { x: -420.0, y: 380.0 }, heading: 0.0 }
const exit = Pose { at: Point { x: F64(board.width) + 700.0, y: -60.0 }, heading: -0.25 }

// The route's turns are this much wider than the limit. That leaves room for a headwind, which
// makes a turn look tighter from the ground, and for the autopilot's corrections.
const turn_margin = 1.15

pub type Plan { pub readonly passes: List<Pass>, pub readonly flight: Flight }
  // Every pass is smoked exactly once, for as many ticks as it takes to fly, and nothing else is.
  claim is_permutation(@flight.burns.map(burn => burn.pass), range_list(0, @passes.size))
  claim every burn in @flight.burns {
    0 <= burn.pass < @passes.size and burn.last - burn.first + 1 == @passes[burn.pass].arcs.size
  }

// Returns none if there's nothing to write.
pub fn plan(strokes: [List<Point>], limit: Limit, wind: Wind) -> Plan? {
  claim (result is none) == every stroke in strokes { stroke.is_empty() }
  claim if result is some(it) { it.flight.track.limit == limit and it.flight.wind == wind }

  radius = F64(limit) * turn_margin
  all_passes = strokes.flat_map(stroke => passes.split(stroke, radius))
  if all_passes.is_empty() { return none }
  visits = order.choose(all_passes.size, (from, to) => turn_length(all_passes, from, to, radius))

  var route = Route { radius }
  legs = route.legs(all_passes, visits)
  start = Spot.of(entry.at - Point { x: arc_length })
  flown = Flight(start, legs, route.turn_to(exit), limit, wind)
  prove flown.burns.map(burn => burn.pass) == visits.map(visit => visit.pass)
  Plan { passes: all_passes, flight: flown }
}

fn turn_length(all_passes: [Pass], from: Visit?, to: Visit, radius: F64) -> F64 {
  start = from.map(last => end_of(all_passes[last.pass], last.is_backward)) else entry
  goal = end_of(all_passes[to.pass], not to.is_backward).turned_round()
  turns.shortest_length(start, goal, radius)
}

fn end_of(pass: Pass, is_backward: Bool) -> Pose {
  if is_backward { pass.start().turned_round() } else { pass.end() }
}

// Lays waypoints a step apart along one arc after another. `to_next` is how far the next one is
// beyond `end`, which keeps the spacing even across the joins.
type Route { radius: F64, end: Pose = entry, to_next: F64 = arc_length }

fn Route.legs(edit self, all_passes: [Pass], visits: [Visit]) -> List<Leg> {
  claim result.size == visits.size
  claim every i in 0..visits.size { result[i].pass == visits[i].pass }
  claim every leg in result {
    0 <= leg.pass < all_passes.size and leg.stroke.size == all_passes[leg.pass].arcs.size
  }

  var legs = List<Leg>()
  for visit in visits {
    written = all_passes[visit.pass]
    pass = if visit.is_backward { written.reversed() } else { written }
    turn = @turn_to(pass.start())
    legs.push(Leg { turn, pass: visit.pass, stroke: @along(pass) })
  }

  legs
}

fn Route.turn_to(edit self, goal: Pose) -> List<Spot> {
  var waypoints = List<Spot>()
  for arc in turns.shortest(@end, goal, @radius) {
    while @to_next <= arc.length {
      waypoints.push(Spot.of(arc.pose_at(@to_next).at))
      @to_next += arc_length
    }

    @to_next -= arc.length
  }

  @end = goal
  waypoints
}

// A pass's arcs are each a step long, so each has one waypoint.
fn Route.along(edit self, pass: Pass) -> List<Spot> {
  @end = pass.end()
  pass.arcs.map(arc => Spot.of(arc.pose_at(@to_next).at))
}
