// How the smoke looks. The flight says where each puff is, and this spreads it round that place:
// a little as it ages, and then a lot, as the message gathers into clouds.
import ./flight { Flight, Puff }
import ./geometry { Point }
import ./noise
import ./timeline

// Clouds form about this far apart.
const cloud_spacing = Point { x: 330.0, y: 290.0 }

// `tick` is when the wisp was let out, and `home` is where it belongs in the message.
pub data Wisp { tick: Int, at: Point, home: Point, radius: F64, opacity: F64 }

// Small letters are written with thinner smoke, which keeps them from running together.
pub fn thickness_for(letter_height: F64) -> F64 { (letter_height / 170.0).clamp(0.55, 1.0) }

// What there is of one scene in the sky.
pub fn wisps(flight: Flight, scene: Int, seconds_flown: F64, thickness: F64 = 1.0) -> List<Wisp> {
  require 0 <= scene < flight.scenes.size

  // Nothing is painted for a tick that had its smoke off, or that hasn't come yet.
  spec tick = timeline.tick_at(seconds_flown)
  claim every wisp in result {
    flight.scenes[scene].is_smoking(wisp.tick) and wisp.tick <= tick
  }

  // Until the scene has had its five seconds, each puff is painted, once.
  claim if tick < flight.lineup_tick(scene) + 5 * 60 {
    result.map(wisp => wisp.tick) == flight.puffs(scene, tick).map(puff => puff.tick)
  }

  // It's gone before the next scene's smoke begins.
  claim if scene < flight.last_scene() and tick >= flight.scenes[scene + 1].first_puff() {
    result.is_empty()
  }

  // From the moment that a scene lines up until its five seconds are over, the sky holds all of its
  // smoke, and none of any other's.
  claim if is_being_read(flight, scene, tick) {
    every smoked in 0..flight.track.spots.size {
      if flight.scenes[scene].is_smoking(smoked) { result.any(wisp => wisp.tick == smoked) }
    }
  }

  claim every other in 0..flight.scenes.size {
    if other != scene and is_being_read(flight, other, tick) { result.is_empty() }
  }

  now = timeline.tick_at(seconds_flown)
  softness = timeline.softness(flight, scene, seconds_flown)
  fading = timeline.fading(flight, scene, seconds_flown)
  if fading == 1.0 { return [] }
  flight.puffs(scene, now).filter_map(puff => {
    home = flight.on_board(scene, puff.tick).point()
    loose = loosened(puff, home, timeline.flown_at(now - puff.tick), thickness)
    if softness == 0.0 { return some(loose) }

    // Wisps lie several deep, so each has to thin out well ahead of the whole.
    softened(loose, softness)
      .map(wisp => Wisp { ..wisp, opacity: wisp.opacity * (1.0 - fading).powi(2) })
  })
}

spec fn is_being_read(flight: Flight, scene: Int, tick: Int) -> Bool {
  require 0 <= scene < flight.scenes.size

  flight.lineup_tick(scene) <= tick < flight.lineup_tick(scene) + 5 * 60
}

// Fresh smoke is a thin, bright line. It swells at once, and then slowly grows ragged.
fn loosened(puff: Puff, home: Point, age: F64, thickness: F64) -> Wisp {
  swelling = 1.0 - (-age / 0.6).exp()
  looseness = 1.0 - (-age / 20.0).exp()
  lump = noise.unit(puff.tick, 1).powi(2)
  stray = (eddy(home, 34.0) * 2.2 + scatter(puff.tick) * 3.6) * thickness
  growth = swelling * (2.8 + 2.6 * lump) + looseness * (2.6 + 8.0 * lump)
  Wisp {
    tick: puff.tick,
    at: puff.spot.point() + stray * (0.2 * swelling + 0.8 * looseness),
    home,
    radius: (4.2 + growth) * thickness,
    opacity: 1.0 - 0.15 * swelling - 0.3 * looseness,
  }
}

// A third of the wisps swell and heap up round the nearest cloud. The rest melt away.
fn softened(wisp: Wisp, softness: F64) -> Wisp? {
  tick = wisp.tick
  is_lasting = tick % 3 == 0
  if not is_lasting and softness > 0.6 { return none }

  (center, size) = nearest_cloud(wisp.home)
  across = (wisp.home.x - center.x) / cloud_spacing.x * 0.7 + noise.signed(tick, 5) * 0.6
  heap = max(1.0 - across * across, 0.0).powi(2) * size
  radius = 18.0 + heap * (6.0 + 28.0 * noise.unit(tick, 4))
  rise = heap * 66.0 * noise.unit(tick, 6).powi(2) + radius * 0.6
  in_cloud = center + Point { x: across * 175.0 * size, y: 45.0 - rise }
  swirl = eddy(wisp.home, 75.0) * (70.0 * softness * (1.0 - softness))
  Wisp {
    ..wisp,
    at: wisp.at + (in_cloud - wisp.home) * softness.pow(1.6) + swirl,
    radius: wisp.radius + (radius - wisp.radius) * softness.pow(0.8),
    opacity: wisp.opacity * if is_lasting { 1.0 - 0.25 * softness } else { 1.0 - softness / 0.6 },
  }
}

// Returns its center, and its size, which is about 1. Every other row of clouds is staggered.
fn nearest_cloud(home: Point) -> (Point, F64) {
  row = (home.y / cloud_spacing.y).floor()
  stagger = row.floor_mod(2.0) * 0.5 + 0.18
  column = (home.x / cloud_spacing.x + stagger).floor()
  seed = (column * 7.0 + row * 101.0).to_int_clamped()
  center = Point {
    x: (column - stagger + 0.5 + 0.12 * noise.signed(seed, 7)) * cloud_spacing.x,
    y: (row + 0.5 + 0.2 * noise.signed(seed, 8)) * cloud_spacing.y,
  }

  (center, 0.65 + 0.5 * noise.unit(seed, 9))
}

// A smooth swirl, so that neighboring wisps stray together.
fn eddy(at: Point, size: F64) -> Point {
  (x, y) = (at.x / size, at.y / size)
  Point { x: (y * 1.7 + (x * 1.1).sin() * 2.0).sin(), y: (x * 1.9 + (y * 1.3).cos() * 2.0).cos() }
}

fn scatter(tick: Int) -> Point { Point { x: noise.signed(tick, 2), y: noise.signed(tick, 3) } }
