// Numbers that look random, but are the same every time, so that a moment of the flight always
// looks the same, on any screen and however it was reached.

// A number from 0 to 1. Different salts give unrelated numbers for the same seed.
pub fn unit(seed: Int, salt: Int) -> F64 {
  ((F64(seed) * 12.9898 + F64(salt) * 78.233).sin() * 43758.5453).floor_mod(1.0)
}

// A number from -1 to 1.
pub fn signed(seed: Int, salt: Int) -> F64 { unit(seed, salt) * 2.0 - 1.0 }

// Rises from 0 to 1 as x does, gently at both ends.
pub fn ease(x: F64) -> F64 {
  share = x.clamp(0.0, 1.0)
  share * share * (3.0 - 2.0 * share)
}

// Rises as `ease` does, but steadily through the middle, so that it's never as steep.
pub fn ramp(x: F64) -> F64 {
  (starting, stopping) = (x.clamp(0.0, 0.2), (1.0 - x).clamp(0.0, 0.2))
  3.125 * (starting * starting - stopping * stopping) + 1.25 * x.clamp(0.2, 0.8) - 0.125
}

// The curve never rises more than one and a half times as fast as x does.
pub proof fn eases_gently(a: F64, b: F64) {
  require a.abs() <= 1e4, b.abs() <= 1e4
  claim (ease(a) - ease(b)).abs() <= 1.5 * (a - b).abs() + 1e-10

  (x, y) = (a.clamp(0.0, 1.0), b.clamp(0.0, 1.0))
  prove (x - y).abs() <= (a - b).abs() + 1e-11
  slope_is_gentle(x, y)
  prove ease(a) == x * x * (3.0 - 2.0 * x)
  prove ease(b) == y * y * (3.0 - 2.0 * y)
}

proof fn slope_is_gentle(x: F64, y: F64) {
  require 0.0 <= x <= 1.0, 0.0 <= y <= 1.0
  claim (x * x * (3.0 - 2.0 * x) - y * y * (3.0 - 2.0 * y)).abs() <= 1.5 * (x - y).abs() + 1e-11

  // This is the slope of the line between the two points on the curve.
  slope = 3.0 * (x + y) - 2.0 * (x * x + x * y + y * y)
  prove (x * x * (3.0 - 2.0 * x) - y * y * (3.0 - 2.0 * y) - (x - y) * slope).abs() <= 1e-13

  // It's 1.5 less two squares.
  prove (slope - (1.5 - 1.5 * (x + y - 1.0) * (x + y - 1.0) - 0.5 * (x - y) * (x - y))).abs()
    <= 1e-13
  prove slope <= 1.5 + 1e-12
}
