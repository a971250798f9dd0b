// Curves that start and stop a movement gently, and proofs of how steep they can be. In those, a
// tiny amount such as 1e-10 allows for rounding, which is only that small while x is within 1e4.

// Rises from 0 to 1 as x does, gently at both ends.
pub fn ease(x: F64) -> F64 {
  share = x.clamp(0.0, 1.0)
  share * share * (3.0 - 2.0 * share)
}

// Rises as `ease` does, but steadily through the middle, so that it's never as steep.
pub fn ramp(x: F64) -> F64 {
  (starting, stopping) = (x.clamp(0.0, 0.2), (1.0 - x).clamp(0.0, 0.2))
  3.125 * (starting * starting + (0.2 * 0.2 - stopping * stopping))
    + 1.25 * (x.clamp(0.2, 0.8) - 0.2)
}

// The curve never rises more than one and a half times as fast as x does.
pub proof fn eases_gently(a: F64, b: F64) {
  require a.abs() <= 1e4, b.abs() <= 1e4
  claim (ease(a) - ease(b)).abs() <= 1.5 * (a - b).abs() + 1e-10

  (x, y) = (a.clamp(0.0, 1.0), b.clamp(0.0, 1.0))
  prove (x - y).abs() <= (a - b).abs() + 1e-11
  slope_is_gentle(x, y)
  prove ease(a) == x * x * (3.0 - 2.0 * x)
  prove ease(b) == y * y * (3.0 - 2.0 * y)
}

proof fn slope_is_gentle(x: F64, y: F64) {
  require 0.0 <= x <= 1.0, 0.0 <= y <= 1.0
  claim (x * x * (3.0 - 2.0 * x) - y * y * (3.0 - 2.0 * y)).abs() <= 1.5 * (x - y).abs() + 1e-11

  // This is the slope of the line between the two points on the curve.
  slope = 3.0 * (x + y) - 2.0 * (x * x + x * y + y * y)
  prove (x * x * (3.0 - 2.0 * x) - y * y * (3.0 - 2.0 * y) - (x - y) * slope).abs() <= 1e-13

  // It's 1.5 less two squares.
  prove (slope - (1.5 - 1.5 * (x + y - 1.0) * (x + y - 1.0) - 0.5 * (x - y) * (x - y))).abs()
    <= 1e-13
  prove slope <= 1.5 + 1e-12
}

// The ramp never rises more than one and a quarter times as fast as x does.
pub proof fn ramps_gently(a: F64, b: F64) {
  require a.abs() <= 1e4, b.abs() <= 1e4
  claim (ramp(a) - ramp(b)).abs() <= 1.25 * (a - b).abs() + 1e-10

  // Each of its three parts has its own stretch of x.
  (a1, a2, a3) = (a.clamp(0.0, 0.2), a.clamp(0.2, 0.8), (1.0 - a).clamp(0.0, 0.2))
  (b1, b2, b3) = (b.clamp(0.0, 0.2), b.clamp(0.2, 0.8), (1.0 - b).clamp(0.0, 0.2))
  prove (a1 - b1).abs() + (a2 - b2).abs() + (a3 - b3).abs() <= (a - b).abs() + 2e-11
  squares_are_gentle(a1, b1)
  squares_are_gentle(a3, b3)
  parts_add_up(a1 * a1, a2, a3 * a3, b1 * b1, b2, b3 * b3)
  prove ramp(a) == 3.125 * (a1 * a1 + (0.2 * 0.2 - a3 * a3)) + 1.25 * (a2 - 0.2)
  prove ramp(b) == 3.125 * (b1 * b1 + (0.2 * 0.2 - b3 * b3)) + 1.25 * (b2 - 0.2)
  (first, middle, last) = ((a1 - b1).abs(), (a2 - b2).abs(), (a3 - b3).abs())
  (first_rise, last_rise) = ((a1 * a1 - b1 * b1).abs(), (a3 * a3 - b3 * b3).abs())
  slopes_add_up(
    (ramp(a) - ramp(b)).abs(),
    (a - b).abs(),
    first,
    middle,
    last,
    first_rise,
    last_rise,
  )
}

proof fn slopes_add_up(rise: F64, run: F64, a: F64, b: F64, c: F64, rise_a: F64, rise_c: F64) {
  require 0.0 <= a <= 1.0, 0.0 <= b <= 1.0, 0.0 <= c <= 1.0, 0.0 <= run <= 3e4
  require 0.0 <= rise_a <= 0.4 * a + 1e-13, 0.0 <= rise_c <= 0.4 * c + 1e-13
  require a + b + c <= run + 2e-11, rise <= 3.125 * (rise_a + rise_c) + 1.25 * b + 1e-13
  claim rise <= 1.25 * run + 1e-10
}

// Both curves have reached the top by 1, to within rounding.
pub proof fn has_risen(x: F64) {
  require 1.0 - 1e-9 <= x <= 1e4
  claim (ease(x) - 1.0).abs() <= 1e-11 and (ramp(x) - 1.0).abs() <= 1e-11
}

proof fn parts_add_up(a1: F64, a2: F64, a3: F64, b1: F64, b2: F64, b3: F64) {
  require 0.0 <= a1 <= 1.0, 0.0 <= a2 <= 1.0, 0.0 <= a3 <= 1.0
  require 0.0 <= b1 <= 1.0, 0.0 <= b2 <= 1.0, 0.0 <= b3 <= 1.0

  spec a = 3.125 * (a1 + (0.2 * 0.2 - a3)) + 1.25 * (a2 - 0.2)
  spec b = 3.125 * (b1 + (0.2 * 0.2 - b3)) + 1.25 * (b2 - 0.2)
  claim (a - b).abs()
    <= 3.125 * ((a1 - b1).abs() + (a3 - b3).abs()) + 1.25 * (a2 - b2).abs() + 1e-13
}

proof fn squares_are_gentle(x: F64, y: F64) {
  require 0.0 <= x <= 0.2, 0.0 <= y <= 0.2
  claim (x * x - y * y).abs() <= 0.4 * (x - y).abs() + 1e-13
}
