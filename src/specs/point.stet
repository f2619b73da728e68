// Says what a distance is, without the code that measures one.

part of point

pub spec fn are_finite(points: [Point]) -> Bool {
  every point in points { point.x.is_finite() and point.y.is_finite() }
}

// What "within the distance limit" means in the claims.
pub spec fn is_within(a: Point, b: Point, limit: F64) -> Bool { squared_gap(a, b) <= limit * limit }

// The same for a track's own limit, which can be as small as 0.
pub spec fn is_within_own(a: Point, b: Point, limit: F64) -> Bool {
  if limit >= 1e-100 { return is_within(a, b, limit) }
  (x, y, scaled) = ((a.x - b.x) * magnifier, (a.y - b.y) * magnifier, limit * magnifier)
  is_within(a, b, 1e-100) and x * x + y * y <= scaled * scaled
}

pub spec fn squared_gap(a: Point, b: Point) -> F64 {
  (a.x - b.x) * (a.x - b.x) + (a.y - b.y) * (a.y - b.y)
}
