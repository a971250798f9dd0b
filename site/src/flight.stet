// A whole flight: where the plane goes, when its smoke is on, and where the wind takes both.
//
// The plane writes the message in the air, just as it's meant to look. That air is moving, and it
// gets to the right place as the last pass ends, so each stroke is upwind by as far as it will
// drift.
import ./autopilot
import ./circles
import ./plane { Limit, Spot, Track, Wind }

// From one scene's last puff to the next one's first is at least 11.5 seconds. That's time for the
// scene to be read and to fade, and for the view to open.
pub const ticks_between_scenes = 690

// A connecting turn, and the pass that it leads into, with a waypoint for each tick.
pub data Leg { turn: List<Spot>, pass: Int, stroke: List<Spot> } where stroke.size > 0

// The smoke is on from the first tick to the last.
pub data Burn { pass: Int, first: Int, last: Int }

// The smoke that was let out at a tick, and where it is now.
pub data Puff { tick: Int, spot: Spot }

pub type Flight {
  pub readonly track: Track,
  pub readonly wind: Wind,
  pub readonly burns: List<Burn>,
}
  claim @burns.size > 0
  claim every burn in @burns { 0 <= burn.first <= burn.last < @track.spots.size }
  claim every i in 1..@burns.size { @burns[i - 1].last < @burns[i].first }

pub fn Flight.new(start: Spot, legs: [Leg], departure: [Spot], limit: Limit, wind: Wind) -> Flight {
  require legs.size > 0
  claim result.track.limit == limit and result.wind == wind

  // Each leg has one burn, which begins once its turn is over and lasts for just its stroke.
  claim result.burns.size == legs.size
  claim every i in 0..legs.size { is_burn_of(legs[i], result.burns, i) }

  // If the route is one that the plane can fly, it flies just that, and it smokes just the strokes.
  spec route = Track(start, limit).spots + legs.flat_map(leg => leg.turn + leg.stroke) + departure
  claim if plane.is_flyable(route, limit) {
    result.track.spots == route and result.written() == legs.flat_map(leg => leg.stroke)
  }

  var track = Track(start, limit), waypoints = List<Spot>(), burns = List<Burn>()
  for i, leg in legs {
    invariant every j in 0..i { 2 <= burns[j].first <= burns[j].last < waypoints.size + 2 }
    invariant every j in 0..i {
      waypoints[burns[j].first - 2..burns[j].last - 1] == legs[j].stroke
    }

    waypoints.extend(leg.turn)
    first = track.spots.size + waypoints.size
    waypoints.extend(leg.stroke)
    burns.push(Burn { pass: leg.pass, first, last: first + leg.stroke.size - 1 })
  }

  waypoints.extend(departure)
  autopilot.follow(edit track, waypoints)
  prove if plane.is_flyable(route, limit) {
    every j in 0..legs.size {
      track.spots[burns[j].first..burns[j].last + 1] == legs[j].stroke
    }
  }

  Flight { track, wind, burns }
}

// A track begins with two spots, and so the first turn begins at tick 2.
spec fn is_burn_of(leg: Leg, burns: [Burn], i: Int) -> Bool {
  require 0 <= i < burns.size

  turn_begins = if i == 0 { 2 } else { burns[i - 1].last + 1 }
  burns[i].pass == leg.pass
    and burns[i].first == turn_begins + leg.turn.size
    and burns[i].last == burns[i].first + leg.stroke.size - 1
}

// The message as the plane wrote it in the air: everywhere that it was with its smoke on.
pub spec fn Flight.written(self) -> [Spot] { smoked(@track.spots, @burns) }

spec fn smoked(spots: [Spot], burns: [Burn]) -> [Spot] {
  require every burn in burns { 0 <= burn.first <= burn.last < spots.size }

  burns.flat_map(burn => spots[burn.first..burn.last + 1])
}

pub fn Flight.last_tick(self) -> Int { @track.spots.size - 1 }

// The tick at which the last pass ends.
pub fn Flight.lineup(self) -> Int {
  claim any burn in @burns { burn.last == result }
  claim every burn in @burns { burn.last <= result }

  @burns[@burns.size - 1].last
}

// Where the plane is over the ground.
pub fn Flight.position(self, tick: Int) -> Spot {
  require 0 <= tick < @track.spots.size

  in_air = @track.spots[tick]
  Spot { x: in_air.x - @wind * (@lineup() - tick), y: in_air.y }
}

// How far upwind of its place the first smoke is let out, in meters.
pub fn Flight.head_start(self) -> F64 { F64(@wind.abs() * (@lineup() - @burns[0].first)) / 1000.0 }

pub fn Flight.is_smoking(self, tick: Int) -> Bool {
  @burns.any(burn => burn.first <= tick <= burn.last)
}

// All the smoke that's in the sky at a tick, which may be long after the plane has gone.
pub fn Flight.puffs(self, now: Int) -> List<Puff> {
  // There's smoke from every tick that the smoke has been on for, once, and from no other.
  claim every puff in result { puff.tick <= now and @is_smoking(puff.tick) }
  claim every tick in 0..=now {
    if @is_smoking(tick) { result.any(puff => puff.tick == tick) }
  }

  claim every i in 1..result.size { result[i - 1].tick < result[i].tick }

  // Smoke comes out where the plane is, and goes with the wind.
  claim every puff in result {
    puff.spot.x == @position(puff.tick).x + @wind * (now - puff.tick)
      and puff.spot.y == @position(puff.tick).y
  }

  // When the last pass ends, all of it is just where the plane wrote it in the message.
  claim if now == @lineup() {
    every puff in result { puff.spot == @track.spots[puff.tick] }
  }

  claim if now == @lineup() { result.map(puff => puff.spot) == @written() }

  var puffs = List<Puff>()
  for i, burn in @burns {
    invariant every puff in puffs { i > 0 and puff.tick <= @burns[i - 1].last }

    for tick in burn.first..min(burn.last, now) + 1 {
      invariant if now == @lineup() {
        puffs.map(puff => puff.spot)
          == smoked(@track.spots, @burns[..i]) + @track.spots[burn.first..tick]
      }

      let_out = @position(tick)
      puffs.push(Puff { tick, spot: Spot { x: let_out.x + @wind * (now - tick), y: let_out.y } })
    }
  }

  puffs
}

// Someone on the ground sees the plane keep its rules too, whatever the wind adds to its steps.
pub proof fn keeps_rules_over_ground(flight: Flight, tick: Int) {
  require 2 <= tick < flight.track.spots.size

  spec (a, b, c) = (flight.position(tick - 2), flight.position(tick - 1), flight.position(tick))
  claim plane.is_step(a, b, plane.shortest_ground_step, plane.longest_ground_step)
  claim plane.is_step(b, c, plane.shortest_ground_step, plane.longest_ground_step)
  claim plane.is_within_limit(a, b, c, flight.track.limit)
  claim circles.is_no_tighter_than(a, b, c, flight.track.limit * 1000)

  // Both steps are long enough for the limit on their difference to be a limit on the radius.
  steps_over_ground(flight, tick - 1)
  steps_over_ground(flight, tick)
  circles.limit_is_a_radius(a, b, c, flight.track.limit)
}

pub proof fn steps_over_ground(flight: Flight, tick: Int) {
  require 1 <= tick < flight.track.spots.size

  spec (a, b) = (flight.position(tick - 1), flight.position(tick))
  claim plane.is_step(a, b, 3830, 4170)

  spots = flight.track.spots
  wind_adds_little(spots[tick].x - spots[tick - 1].x, b.y - a.y, flight.wind)
}

proof fn wind_adds_little(x: Int, y: Int, wind: Wind) {
  require plane.is_step_of(x, y, plane.shortest_step, plane.longest_step)
  claim plane.is_step_of(x + wind, y, plane.shortest_ground_step, plane.longest_ground_step)
}
