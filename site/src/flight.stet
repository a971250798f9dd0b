// A whole flight: where the plane goes, when its smoke is on, and where the wind takes both.
//
// The plane writes each scene on a board of air, just as it's meant to look. That air is moving,
// and it gets to the right place as the scene's last pass ends, so each stroke is upwind by as far
// as it will drift.
import ./autopilot
import ./circles
import ./plane { Limit, Spot, Track, Wind }

// From one scene's last puff to the next one's first is at least 11.5 seconds. That's time for the
// scene to be read and to fade, and for the view to open.
pub const ticks_between_scenes = 690

// A connecting turn, and the pass that it leads into, with a waypoint for each tick. They're
// measured on their own scene's board.
pub data Leg { turn: List<Spot>, pass: Int, stroke: List<Spot> } where stroke.size > 0

// The smoke is on from the first tick to the last.
pub data Burn { pass: Int, first: Int, last: Int }

// The smoke that was let out at a tick, and where it is now.
pub data Puff { tick: Int, spot: Spot }

// The burns that write one scene.
pub type Writing { pub readonly burns: List<Burn> }
  claim @burns.size > 0
  claim every burn in @burns { 0 <= burn.first <= burn.last }
  claim every i in 1..@burns.size { @burns[i - 1].last < @burns[i].first }

pub fn Writing.first_puff(self) -> Int {
  claim every burn in @burns { result <= burn.first }

  @burns[0].first
}

// The tick at which the last pass ends.
pub fn Writing.lineup_tick(self) -> Int {
  claim any burn in @burns { burn.last == result }
  claim every burn in @burns { burn.last <= result }

  @burns[@burns.size - 1].last
}

pub fn Writing.is_smoking(self, tick: Int) -> Bool {
  @burns.any(burn => burn.first <= tick <= burn.last)
}

// The track is measured in the air that the first scene is written on.
pub type Flight {
  pub readonly track: Track,
  pub readonly wind: Wind,
  pub readonly scenes: List<Writing>,
}
  claim @scenes.size > 0
  claim every scene in @scenes { scene.lineup_tick() < @track.spots.size }
  claim every later in 0..@scenes.size {
    every earlier in 0..later {
      @scenes[earlier].lineup_tick() + ticks_between_scenes <= @scenes[later].first_puff()
    }
  }

// Writes the first scene.
pub fn Flight.new(start: Spot, legs: [Leg], limit: Limit, wind: Wind) -> Flight {
  require legs.size > 0
  claim result.track.limit == limit and result.wind == wind
  claim result.scenes.size == 1 and has_burns_of(result.scenes[0], legs, 2)
  claim result.last_lineup_tick() == result.last_tick()

  // If the route is one that the plane can fly, it flies just that, and it smokes just the strokes.
  spec route = Track(start, limit).spots + waypoints_of(legs)
  claim if plane.is_flyable(route, limit) {
    result.track.spots == route and result.written(0) == legs.flat_map(leg => leg.stroke)
  }

  var track = Track(start, limit)
  writing = write(edit track, legs, 0)
  Flight { track, wind, scenes: [writing] }
}

// Flies on, and writes another scene.
pub fn Flight.add_scene(edit self, legs: [Leg]) {
  require legs.size > 0 and legs[0].turn.size + 1 >= ticks_between_scenes
  claim @carries_on(old self) and @scenes.size == old @scenes.size + 1
  claim has_burns_of(@scenes[@last_scene()], legs, old @track.spots.size)
  claim @last_lineup_tick() == @last_tick()

  claim if plane.is_flyable(old @track.spots + @in_air(waypoints_of(legs)), @track.limit) {
    @track.spots == old @track.spots + @in_air(waypoints_of(legs))
      and @written(@last_scene()) == legs.flat_map(leg => leg.stroke)
  }

  lineup_tick = @last_tick() + legs.sum(leg => leg.turn.size + leg.stroke.size)
  writing = write(edit @track, legs, @drift(lineup_tick))
  @scenes.push(writing)
}

// Flies away with the smoke off. The waypoints are on the last scene's board.
pub fn Flight.depart(edit self, waypoints: [Spot]) {
  claim @carries_on(old self) and @scenes == old @scenes

  spec route = old @track.spots + old @in_air(waypoints)
  claim if plane.is_flyable(route, @track.limit) { @track.spots == route }

  drift = @drift(@last_lineup_tick())
  autopilot.follow(edit @track, waypoints.map(spot => spot.moved(-drift)))
}

// Where some spots on the last scene's board are in the air.
pub spec fn Flight.in_air(self, spots: [Spot]) -> [Spot] {
  moved(spots, -@drift(@last_lineup_tick()))
}

// Nothing that had been flown has changed.
pub spec fn Flight.carries_on(self, earlier: Flight) -> Bool {
  @wind == earlier.wind
    and @track.limit == earlier.track.limit
    and @track.spots.size >= earlier.track.spots.size
    and @track.spots[..earlier.track.spots.size] == earlier.track.spots
    and @scenes.size >= earlier.scenes.size
    and @scenes[..earlier.scenes.size] == earlier.scenes
}

// Flies the legs, on a board that will be in place once the air has drifted this far.
fn write(edit track: Track, legs: [Leg], drift: Int) -> Writing {
  require legs.size > 0
  claim track.limit == old track.limit
  claim track.spots.size == old track.spots.size + legs.sum(leg => leg.turn.size + leg.stroke.size)
  claim track.spots[..old track.spots.size] == old track.spots
  claim has_burns_of(result, legs, old track.spots.size)
  claim result.lineup_tick() == track.spots.size - 1

  spec route = old track.spots + moved(waypoints_of(legs), -drift)
  claim if plane.is_flyable(route, track.limit) {
    track.spots == route
      and smoked(track.spots, result.burns, drift) == legs.flat_map(leg => leg.stroke)
  }

  (waypoints, writing) = strung_together(legs, track.spots.size)
  in_air = waypoints.map(spot => spot.moved(-drift))
  prove track.spots + in_air == route
  autopilot.follow(edit track, in_air)

  prove if plane.is_flyable(route, track.limit) {
    smoked(track.spots, writing.burns, drift) == legs.flat_map(leg => leg.stroke)
  } by {
    if plane.is_flyable(route, track.limit) {
      smokes_the_strokes(track.spots, writing.burns, drift, legs)
    }
  }

  writing
}

proof fn smokes_the_strokes(spots: [Spot], burns: [Burn], drift: Int, legs: [Leg]) {
  require burns.size == legs.size
  require every burn in burns { 0 <= burn.first <= burn.last < spots.size }
  require every j, burn in burns {
    moved(spots[burn.first..burn.last + 1], drift) == legs[j].stroke
  }

  claim smoked(spots, burns, drift) == legs.flat_map(leg => leg.stroke)

  if burns.size > 0 {
    smokes_the_strokes(spots, burns[..burns.size - 1], drift, legs[..legs.size - 1])
  }
}

// Returns the legs' waypoints, and the burns that they need if the first is flown at `begins`.
fn strung_together(legs: [Leg], begins: Size) -> (List<Spot>, Writing) {
  require legs.size > 0
  claim result.0 == waypoints_of(legs) and has_burns_of(result.1, legs, begins)
  claim result.0.size == legs.sum(leg => leg.turn.size + leg.stroke.size)
  claim result.1.lineup_tick() == begins + result.0.size - 1
  claim every j, burn in result.1.burns {
    begins <= burn.first <= burn.last < begins + result.0.size
      and result.0[burn.first - begins..burn.last + 1 - begins] == legs[j].stroke
  }

  var waypoints = List<Spot>(), burns = List<Burn>()
  for leg in legs {
    waypoints.extend(leg.turn)
    first = begins + waypoints.size
    waypoints.extend(leg.stroke)
    burns.push(Burn { pass: leg.pass, first, last: first + leg.stroke.size - 1 })
  }

  (waypoints, Writing { burns })
}

spec fn waypoints_of(legs: [Leg]) -> [Spot] { legs.flat_map(leg => leg.turn + leg.stroke) }

spec fn moved(spots: [Spot], by: Int) -> [Spot] { spots.map(spot => spot.moved(by)) }

// Each leg has one burn, which begins once its turn is over and lasts for just its stroke.
pub spec fn has_burns_of(scene: Writing, legs: [Leg], begins: Int) -> Bool {
  scene.burns.size == legs.size
    and every i in 0..legs.size { is_burn_of(legs[i], scene.burns, i, begins) }
}

spec fn is_burn_of(leg: Leg, burns: [Burn], i: Int, begins: Int) -> Bool {
  require 0 <= i < burns.size

  turn_begins = if i == 0 { begins } else { burns[i - 1].last + 1 }
  burns[i].pass == leg.pass
    and burns[i].first == turn_begins + leg.turn.size
    and burns[i].last == burns[i].first + leg.stroke.size - 1
}

// A scene as the plane wrote it on its board: everywhere that it was with its smoke on.
pub spec fn Flight.written(self, scene: Int) -> [Spot] {
  require 0 <= scene < @scenes.size

  smoked(@track.spots, @scenes[scene].burns, @drift(@lineup_tick(scene)))
}

spec fn smoked(spots: [Spot], burns: [Burn], drift: Int) -> [Spot] {
  require every burn in burns { 0 <= burn.first <= burn.last < spots.size }

  burns.flat_map(burn => moved(spots[burn.first..burn.last + 1], drift))
}

pub fn Flight.last_tick(self) -> Int { @track.spots.size - 1 }
pub fn Flight.last_scene(self) -> Int { @scenes.size - 1 }
pub fn Flight.lineup_tick(self, scene: Int) -> Int { @scenes[scene].lineup_tick() }
pub fn Flight.last_lineup_tick(self) -> Int { @lineup_tick(@last_scene()) }

// How far the wind has carried the air since the first scene lined up.
fn Flight.drift(self, tick: Int) -> Int { @wind * (tick - @lineup_tick(0)) }

// Where the plane is on a scene's board.
pub fn Flight.on_board(self, scene: Int, tick: Int) -> Spot {
  @track.spots[tick].moved(@drift(@lineup_tick(scene)))
}

// Where the plane is over the ground.
pub fn Flight.position(self, tick: Int) -> Spot {
  require 0 <= tick < @track.spots.size

  @track.spots[tick].moved(@drift(tick))
}

// How far upwind of its place a scene's first smoke is let out, in meters.
pub fn Flight.head_start(self, scene: Int) -> F64 {
  F64(@wind.abs() * (@lineup_tick(scene) - @scenes[scene].first_puff())) / 1000.0
}

pub fn Flight.is_smoking(self, tick: Int) -> Bool { @scenes.any(scene => scene.is_smoking(tick)) }

// All of a scene's smoke at a tick, which may be long after the plane has gone.
pub fn Flight.puffs(self, scene: Int, now: Int) -> List<Puff> {
  require 0 <= scene < @scenes.size

  // There's smoke from every tick that the smoke has been on for, once, and from no other.
  claim every puff in result { puff.tick <= now and @scenes[scene].is_smoking(puff.tick) }
  claim every tick in 0..=now {
    if @scenes[scene].is_smoking(tick) { result.any(puff => puff.tick == tick) }
  }

  claim every i in 1..result.size { result[i - 1].tick < result[i].tick }

  // Smoke comes out where the plane is, and goes with the wind.
  claim every puff in result {
    puff.spot.x == @position(puff.tick).x + @wind * (now - puff.tick)
      and puff.spot.y == @position(puff.tick).y
  }

  // When the scene's last pass ends, all of it is just where the plane wrote it on the board.
  claim if now == @lineup_tick(scene) {
    every puff in result { puff.spot == @on_board(scene, puff.tick) }
  }

  claim if now == @lineup_tick(scene) { result.map(puff => puff.spot) == @written(scene) }

  burns = @scenes[scene].burns
  drift = @drift(now)
  var puffs = List<Puff>()
  for i, burn in burns {
    invariant every puff in puffs { i > 0 and puff.tick <= burns[i - 1].last }

    for tick in burn.first..min(burn.last, now) + 1 {
      invariant if now == @lineup_tick(scene) {
        puffs.map(puff => puff.spot)
          == smoked(@track.spots, burns[..i], drift) + moved(@track.spots[burn.first..tick], drift)
      }

      puffs.push(Puff { tick, spot: @track.spots[tick].moved(drift) })
    }
  }

  puffs
}

// Someone on the ground sees the plane keep its rules too, whatever the wind adds to its steps.
pub proof fn keeps_rules_over_ground(flight: Flight, tick: Int) {
  require 2 <= tick < flight.track.spots.size

  spec (a, b, c) = (flight.position(tick - 2), flight.position(tick - 1), flight.position(tick))
  claim plane.is_step(a, b, plane.shortest_ground_step, plane.longest_ground_step)
  claim plane.is_step(b, c, plane.shortest_ground_step, plane.longest_ground_step)
  claim plane.is_within_limit(a, b, c, flight.track.limit)
  claim circles.is_no_tighter_than(a, b, c, flight.track.limit * 1000)

  // Both steps are long enough for the limit on their difference to be a limit on the radius.
  steps_over_ground(flight, tick - 1)
  steps_over_ground(flight, tick)
  circles.limit_is_a_radius(a, b, c, flight.track.limit)
}

pub proof fn steps_over_ground(flight: Flight, tick: Int) {
  require 1 <= tick < flight.track.spots.size

  spec (a, b) = (flight.position(tick - 1), flight.position(tick))
  claim plane.is_step(a, b, 3830, 4170)

  spots = flight.track.spots
  wind_adds_little(spots[tick].x - spots[tick - 1].x, b.y - a.y, flight.wind)
}

proof fn wind_adds_little(x: Int, y: Int, wind: Wind) {
  require plane.is_step_of(x, y, plane.shortest_step, plane.longest_step)
  claim plane.is_step_of(x + wind, y, plane.shortest_ground_step, plane.longest_ground_step)
}
