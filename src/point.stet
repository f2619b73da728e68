// Points in a plane, and the distance between them.

import vectors

// A position, or the difference between two.
pub type Point = vectors.Vec2<F64>

// A distance limit. The range keeps its square well inside what a float can hold.
pub type Limit = F64 where 1e-100 <= it <= 1e100

pub const least_limit = 1e-100

// This is 2^600. It scales a distance under `least_limit` exactly, to one whose square is in range.
const magnifier = 4.149515568880993e180

pub fn is_finite(point: Point) -> Bool { point.x.is_finite() and point.y.is_finite() }

pub fn squared_distance(a: Point, b: Point) -> F64 { (a - b).length_squared() }

// Compares a distance with a limit that's under `least_limit`. Their plain squares could both round
// to 0, and then a limit of 0 would let in a point that's 1e-200 away.
pub fn is_within_tiny(a: Point, b: Point, limit: F64) -> Bool {
  ((a - b) * magnifier).length_squared() <= (limit * magnifier) * (limit * magnifier)
}

pub spec fn are_finite(points: [Point]) -> Bool {
  every point in points { point.x.is_finite() and point.y.is_finite() }
}

// What "within the distance limit" means in the claims.
pub spec fn is_within(a: Point, b: Point, limit: F64) -> Bool { squared_gap(a, b) <= limit * limit }

// The same for a track's own limit, which can be as small as 0.
pub spec fn is_within_own(a: Point, b: Point, limit: F64) -> Bool {
  if limit >= 1e-100 { return is_within(a, b, limit) }
  (x, y, scaled) = ((a.x - b.x) * magnifier, (a.y - b.y) * magnifier, limit * magnifier)
  is_within(a, b, 1e-100) and x * x + y * y <= scaled * scaled
}

pub spec fn squared_gap(a: Point, b: Point) -> F64 {
  (a.x - b.x) * (a.x - b.x) + (a.y - b.y) * (a.y - b.y)
}
