// Points, poses and arcs in the sky. Distances are in meters, y points down, and angles are in
// radians, clockwise from the right.
import math { pi, tau }

pub data Point { x: F64 = 0.0, y: F64 = 0.0 }
pub Point is vector

// The point that's one meter from the origin, in the given direction.
pub fn toward(angle: F64) -> Point { Point { x: angle.cos(), y: angle.sin() } }

pub fn Point.length(self) -> F64 { (@x * @x + @y * @y).sqrt() }
pub fn Point.angle(self) -> F64 { @y.atan2(@x) }
pub fn Point.distance_to(self, other: Point) -> F64 { (other - self).length() }
pub fn Point.blend(self, other: Point, share: F64) -> Point { self + (other - self) * share }

// The smaller way round from one heading to another, from -pi to pi.
pub fn angle_between(from: F64, to: F64) -> F64 { (to - from + pi).floor_mod(tau) - pi }

// Where something is, and which way it points.
pub data Pose { at: Point, heading: F64 }

pub fn Pose.turned_round(self) -> Pose { Pose { at: @at, heading: @heading + pi } }

// Part of a circle. Its curvature is one over its radius: positive to the right, negative to the
// left, and zero for a straight line.
pub data Arc { start: Pose, curvature: F64, length: F64 }

pub fn Arc.pose_at(self, distance: F64) -> Pose {
  half_turn = @curvature * distance / 2.0
  chord = if half_turn.abs() < 1e-9 { distance } else { distance * half_turn.sin() / half_turn }
  Pose {
    at: @start.at + toward(@start.heading + half_turn) * chord,
    heading: @start.heading + 2.0 * half_turn,
  }
}

pub fn Arc.end(self) -> Pose { @pose_at(@length) }

pub fn Arc.reversed(self) -> Arc {
  Arc { start: @end().turned_round(), curvature: -@curvature, length: @length }
}
