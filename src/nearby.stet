// Finds the points that are within a fixed distance of a place, without measuring to all of them.
//
// The points are cut into upright strips, each at most that distance wide and sorted by y. Unlike a
// grid, that needs no arithmetic that could overflow for points that are far apart.

import ./point { Limit, Point, is_within, squared_distance }

// `index` is the point's position in the list that was given.
data Entry { point: Point, index: Size }

// The entries in `start..end`, whose least x is `left` and whose greatest is `right`.
data Strip { left: F64, right: F64, start: Size, end: Size }

pub type Nearby {
  pub readonly points: [Point],
  pub readonly limit: Limit,
  entries: List<Entry>,
  strips: List<Strip>,
}
  claim every entry in @entries { entry.is_from(@points) }

spec fn Entry.is_from(self, points: [Point]) -> Bool {
  @index < points.size and identical(@point, points[@index])
}

// The points have to be finite.
pub fn Nearby.new(points: [Point], limit: Limit) -> Nearby {
  claim identical(result.points, points) and identical(result.limit, limit)

  var entries = List.filled_by(points.size, index => Entry { point: points[index], index })
  entries.sort_by(entry => entry.point.x)

  var strips = List<Strip>(), start = 0
  while start < entries.size {
    decreases entries.size - start

    left = entries[start].point.x
    var end = start + 1
    while end < entries.size and not is_far_below(left, entries[end].point.x, limit) { end += 1 }
    strips.push(Strip { left, right: entries[end - 1].point.x, start, end })
    entries[start..end].sort_by(entry => entry.point.y)
    start = end
  }

  Nearby { points, limit, entries, strips }
}

// Calls `visit` with the index and the squared distance of each point that's within the limit.
pub fn Nearby.each_near(self, center: Point, visit: fn(Size, F64)) {
  first_strip = @strips.partition_point(strip => is_far_below(strip.right, center.x, @limit))
  for strip in @strips[first_strip..] {
    if is_far_below(center.x, strip.left, @limit) { break }

    entries = @entries[strip.start..strip.end]
    first = entries.partition_point(entry => is_far_below(entry.point.y, center.y, @limit))
    for entry in entries[first..] {
      if is_far_below(center.y, entry.point.y, @limit) { break }

      squared = squared_distance(center, entry.point)
      if squared <= @limit * @limit { visit(entry.index, squared) }
    }
  }
}

// This compares squares so that it rounds as the full test does, and never skips a point that the
// full test would accept.
fn is_far_below(low: F64, high: F64, limit: Limit) -> Bool {
  gap = high - low
  gap > 0.0 and gap * gap > limit * limit
}
