// Finds the points that are within a given distance of a place, without measuring to all of them.
//
// The points are cut into upright strips, each at most a given width and sorted by y. Unlike a
// grid, that needs no arithmetic that could overflow for points that are far apart.

part specs/nearby

import ./point { Limit, Point, are_finite, is_within, squared_distance, squared_gap }
import ./specs/float_order { squares_keep_order }

// `index` is the point's position in the list that was given.
data Entry { point: Point, index: Size }

// The entries in `start..end`, whose least x is `left` and whose greatest is `right`.
data Strip { left: F64, right: F64, start: Size, end: Size }

// A point that was found, and its squared distance.
pub data Neighbor { index: Size, squared: F64 }

pub type Nearby { pub readonly points: [Point], entries: List<Entry>, strips: List<Strip> }
  claim lists_each_point(@entries, @points)
  claim are_strips_of(@strips, @entries, @entries.size)

// Any width gives the same points, but a search is quickest if its limit is about that wide.
pub fn Nearby.new(points: [Point], width: Limit) -> Nearby {
  proved require are_finite(points)
  claim identical(result.points, points)

  var entries = List.filled_by(points.size, index => Entry { point: points[index], index })
  entries.sort_by(entry => entry.point.x)

  var strips = List<Strip>(), start = 0
  while start < entries.size {
    invariant lists_each_point(entries, points)
    invariant are_strips_of(strips, entries, start)
    invariant every j in start..entries.size {
      every i in start..j { entries[i].point.x <= entries[j].point.x }
    }

    invariant every strip in strips {
      every at in start..entries.size { strip.right <= entries[at].point.x }
    }

    decreases entries.size - start

    left = entries[start].point.x
    var end = start + 1
    while end < entries.size and not is_far_below(left, entries[end].point.x, width) { end += 1 }
    strips.push(Strip { left, right: entries[end - 1].point.x, start, end })
    sort_strip(edit entries, start, end)
    start = end
  }

  Nearby { points, entries, strips }
}

// Sorts one strip by y, and keeps the same entries in it.
fn sort_strip(edit entries: [Entry], start: Size, end: Size) {
  proved require start <= end <= entries.size
  proved require every entry in entries { entry.point.y.is_finite() }
  claim every at, entry in entries {
    if at < start or at >= end { identical(entry, (old entries)[at]) }
  }

  claim every at in start..end {
    any was in start..end { identical(entries[at], (old entries)[was]) }
  }

  claim every was in start..end {
    any at in start..end { identical(entries[at], (old entries)[was]) }
  }

  claim every j in start..end {
    every i in start..j { entries[i].point.y <= entries[j].point.y }
  }

  entries[start..end].sort_by(entry => entry.point.y)
}

// Replaces the contents of `found` with the points that are within the limit of `center`. It
// returns how many strips it had to search.
pub fn Nearby.find_near(self, center: Point, limit: Limit, edit found: List<Neighbor>) -> Size {
  claim every neighbor in found { is_neighbor(neighbor, center, @points, limit) }
  claim every index, point in @points {
    if is_within(center, point, limit) { has_index(found, index) }
  }

  found.clear()
  first = @strips.partition_point(strip => is_far_below(strip.right, center.x, limit))
  proof left_strips_are_out_of_reach(self, center, limit, first)
  for at in first..@strips.size {
    invariant every neighbor in found { is_neighbor(neighbor, center, @points, limit) }
    invariant every i in 0..at {
      has_all_near(found, @strips[i].entries_in(@entries), center, limit)
    }

    strip = @strips[at]
    if is_far_above(strip.left, center.x, limit) {
      proof right_strips_are_out_of_reach(self, center, limit, at)
      return at - first
    }

    @search_strip(strip, center, limit, edit found)
  }

  @strips.size - first
}

// Adds the strip's points that are within the limit to `found`.
fn Nearby.search_strip(
  self,
  strip: Strip,
  center: Point,
  limit: Limit,
  edit found: List<Neighbor>,
) {
  proved require strip.describes(@entries)
  proved require every neighbor in found { is_neighbor(neighbor, center, @points, limit) }
  claim every neighbor in found { is_neighbor(neighbor, center, @points, limit) }
  claim every index: Size {
    if has_index(old found, index) { has_index(found, index) }
  }

  claim has_all_near(found, strip.entries_in(@entries), center, limit)

  entries = @entries[strip.start..strip.end]
  first = entries.partition_point(entry => is_far_below(entry.point.y, center.y, limit))
  prove every i in 0..first { not is_within(center, entries[i].point, limit) } by {
    lower_is_far_too(entries[i].point.y, entries[first - 1].point.y, center.y, limit)
    far_is_not_within(center, entries[i].point, limit)
  }

  for at in first..entries.size {
    invariant every neighbor in found { is_neighbor(neighbor, center, @points, limit) }
    invariant has_all_near(found, entries[..at], center, limit)

    entry = entries[at]
    if is_far_above(entry.point.y, center.y, limit) {
      prove every i in at..entries.size { not is_within(center, entries[i].point, limit) } by {
        higher_is_far_too(entries[i].point.y, entry.point.y, center.y, limit)
        far_is_not_within(center, entries[i].point, limit)
      }

      break
    }

    squared = squared_distance(center, entry.point)
    if squared <= limit * limit { found.push(Neighbor { index: entry.index, squared }) }
  }
}

// These subtract and compare squares just as the full test does, so that they round in the same
// way, and never skip a point that it would accept.
fn is_far_below(value: F64, center: F64, limit: Limit) -> Bool {
  gap = center - value
  gap > 0.0 and gap * gap > limit * limit
}

fn is_far_above(value: F64, center: F64, limit: Limit) -> Bool {
  gap = center - value
  gap < 0.0 and gap * gap > limit * limit
}
