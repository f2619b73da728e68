// Points in a plane, and the distance between them.

import vectors

// A position, or the difference between two.
pub type Point = vectors.Vec2<F64>

// A distance limit. The range keeps its square well inside what a float can hold.
pub type Limit = F64 where 1e-100 <= it <= 1e100

pub fn is_finite(point: Point) -> Bool { point.x.is_finite() and point.y.is_finite() }

pub fn squared_distance(a: Point, b: Point) -> F64 { (a - b).length_squared() }

pub spec fn are_finite(points: [Point]) -> Bool {
  every point in points { point.x.is_finite() and point.y.is_finite() }
}

// What "within the distance limit" means in the claims.
pub spec fn is_within(a: Point, b: Point, limit: F64) -> Bool { squared_gap(a, b) <= limit * limit }

pub spec fn squared_gap(a: Point, b: Point) -> F64 {
  (a.x - b.x) * (a.x - b.x) + (a.y - b.y) * (a.y - b.y)
}
