// Points in a plane, and the distance between them.

part specs/point

import vectors

// A position, or the difference between two.
pub type Point = vectors.Vec2<F64>

// A distance limit. The range keeps its square well inside what a float can hold.
pub type Limit = F64 where 1e-100 <= it <= 1e100

pub const least_limit = 1e-100

// This is 2^600. It scales a distance under `least_limit` exactly, to one whose square is in range.
const magnifier = 4.149515568880993e180

pub fn is_finite(point: Point) -> Bool { point.x.is_finite() and point.y.is_finite() }

pub fn squared_distance(a: Point, b: Point) -> F64 { (a - b).length_squared() }

// Compares a distance with a limit that's under `least_limit`. Their plain squares could both round
// to 0, and then a limit of 0 would let in a point that's 1e-200 away.
pub fn is_within_tiny(a: Point, b: Point, limit: F64) -> Bool {
  ((a - b) * magnifier).length_squared() <= (limit * magnifier) * (limit * magnifier)
}
