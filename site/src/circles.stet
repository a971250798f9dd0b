// The plane limits how much each step differs from the last. This says what a turn's radius is, in
// plain geometry, and proves that the plane's way of limiting it is right.
import ./plane { Limit, Spot }

// Going from a to b to c doesn't double back, and the circle through them has at least this radius.
// A triangle's circle has a radius of the product of its sides over four times its area. Both sides
// are squared here, which keeps them whole numbers.
pub spec fn is_no_tighter_than(a: Spot, b: Spot, c: Spot, radius: Int) -> Bool {
  is_wide_turn(b.x - a.x, b.y - a.y, c.x - b.x, c.y - b.y, radius)
}

// The first step is (x, y), and the second is (u, v).
spec fn is_wide_turn(x: Int, y: Int, u: Int, v: Int, radius: Int) -> Bool {
  twice_area = x * v - y * u
  x * u + y * v > 0
    and squared(x, y) * squared(u, v) * squared(x + u, y + v)
      >= 4 * twice_area * twice_area * radius * radius
}

spec fn squared(x: Int, y: Int) -> Int { x * x + y * y }

pub proof fn limit_is_a_radius(a: Spot, b: Spot, c: Spot, limit: Limit) {
  require plane.is_step(a, b, 3830, 4170), plane.is_step(b, c, 3830, 4170)
  require plane.is_within_limit(a, b, c, limit)
  claim is_no_tighter_than(a, b, c, limit * 1000)

  most_change = 3830 * 3830 / (limit * 1000)
  small_change_is_wide(b.x - a.x, b.y - a.y, c.x - b.x, c.y - b.y, most_change, limit * 1000)
}

proof fn small_change_is_wide(x: Int, y: Int, u: Int, v: Int, change: Int, radius: Int) {
  require squared(x, y) >= 3830 * 3830, squared(u, v) >= 3830 * 3830
  require squared(u - x, v - y) <= change * change
  require 0 <= change <= 1000, radius >= 0, change * radius <= 3830 * 3830
  claim is_wide_turn(x, y, u, v, radius)

  (twice_area, chord, swerve) = (x * v - y * u, squared(x + u, y + v), squared(u - x, v - y))
  spread = squared(u, v) - squared(x, y)

  // The area is limited by the chord from a to c, and by how far the plane swerves.
  prove 4 * twice_area * twice_area + spread * spread == chord * swerve
  prove 4 * twice_area * twice_area <= chord * swerve

  // The swerve, times the radius, is limited by the lengths of the two steps.
  prove swerve * (radius * radius) <= (change * change) * (radius * radius)
  prove swerve * radius * radius <= squared(x, y) * squared(u, v)
  prove chord * (swerve * radius * radius) <= chord * (squared(x, y) * squared(u, v))
}
