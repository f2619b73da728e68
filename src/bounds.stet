// Puts a ceiling on the distances between two sets of points, without measuring each pair.

part specs/bounds

import ./point { Point, squared_gap }
import ./specs/float_order { squares_keep_order, sums_keep_order }

// An upright rectangle.
data Bounds { low: Point, high: Point }

// Returns a squared distance that no pair exceeds, or infinity or NaN if it finds none.
pub fn squared_distance_ceiling(from: [Point], to: [Point]) -> F64 {
  claim if result.is_finite() {
    every a in from {
      every b in to { squared_gap(a, b) <= result }
    }
  }

  start = bounds_of(from) else return 0.0
  end = bounds_of(to) else return 0.0
  (least, most) = (start.low - end.high, start.high - end.low)
  ceiling = larger_square(least.x, most.x) + larger_square(least.y, most.y)
  prove every a in from {
    every b in to {
      if ceiling.is_finite() { squared_gap(a, b) <= ceiling }
    }
  } by {
    prove least.x.is_finite() and most.x.is_finite() and least.y.is_finite() and most.y.is_finite()
    gap_is_between(a.x, start.low.x, start.high.x, b.x, end.low.x, end.high.x)
    gap_is_between(a.y, start.low.y, start.high.y, b.y, end.low.y, end.high.y)
    square_is_no_larger(a.x - b.x, least.x, most.x)
    square_is_no_larger(a.y - b.y, least.y, most.y)
    sums_keep_order(
      (a.x - b.x) * (a.x - b.x),
      (a.y - b.y) * (a.y - b.y),
      larger_square(least.x, most.x),
      larger_square(least.y, most.y),
    )
  }

  ceiling
}

fn bounds_of(points: [Point]) -> Bounds? {
  claim (result is none) == points.is_empty()
  claim if result is some(bounds) { bounds.holds(points) }

  var low = try points.first()
  var high = low
  for point in points {
    low = Point { x: min(low.x, point.x), y: min(low.y, point.y) }
    high = Point { x: max(high.x, point.x), y: max(high.y, point.y) }
  }

  Bounds { low, high }
}

fn larger_square(a: F64, b: F64) -> F64 { max(a * a, b * b) }
