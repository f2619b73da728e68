// Says what a search finds, how the strips are laid out, and why it can skip the points it does.

part of nearby

pub spec fn is_neighbor(neighbor: Neighbor, center: Point, points: [Point], limit: F64) -> Bool {
  neighbor.index < points.size
    and is_within(center, points[neighbor.index], limit)
    and identical(neighbor.squared, squared_gap(center, points[neighbor.index]))
}

pub spec fn has_index(found: [Neighbor], index: Size) -> Bool {
  any neighbor in found { neighbor.index == index }
}

spec fn lists_each_point(entries: [Entry], points: [Point]) -> Bool {
  are_finite(points)
    and (every entry in entries {
      entry.index < points.size and identical(entry.point, points[entry.index])
    })
    and every index in 0..points.size {
      any entry in entries { entry.index == index }
    }
}

// The strips run from left to right, and cover the first `count` entries.
spec fn are_strips_of(strips: [Strip], entries: [Entry], count: Int) -> Bool {
  (every strip in strips { strip.end <= count and strip.describes(entries) })
    and (every at in 0..count {
      any strip in strips { strip.start <= at < strip.end }
    })
    and every j in 0..strips.size {
      every i in 0..j { strips[i].right <= strips[j].left }
    }
}

// Its entries lie between its sides, and are sorted by y.
spec fn Strip.describes(self, entries: [Entry]) -> Bool {
  @start < @end <= entries.size
    and @left.is_finite()
    and @right.is_finite()
    and @left <= @right
    and (every at in @start..@end { @left <= entries[at].point.x <= @right })
    and every j in @start..@end {
      every i in @start..j { entries[i].point.y <= entries[j].point.y }
    }
}

spec fn Strip.entries_in(self, entries: [Entry]) -> [Entry] {
  if @start <= @end <= entries.size { entries[@start..@end] } else { [] }
}

spec fn has_all_near(found: [Neighbor], entries: [Entry], center: Point, limit: F64) -> Bool {
  every entry in entries {
    if is_within(center, entry.point, limit) { has_index(found, entry.index) }
  }
}

spec fn is_out_of_reach(entries: [Entry], center: Point, limit: F64) -> Bool {
  every entry in entries { not is_within(center, entry.point, limit) }
}

proof fn left_strips_are_out_of_reach(nearby: Nearby, center: Point, limit: Limit, count: Size) {
  require count <= nearby.strips.size
  require count == 0 or is_far_below(nearby.strips[count - 1].right, center.x, limit)
  claim every at in 0..count {
    is_out_of_reach(nearby.strips[at].entries_in(nearby.entries), center, limit)
  }

  prove every at in 0..count {
    every entry in nearby.strips[at].entries_in(nearby.entries) {
      not is_within(center, entry.point, limit)
    }
  } by {
    lower_is_far_too(entry.point.x, nearby.strips[count - 1].right, center.x, limit)
    far_is_not_within(center, entry.point, limit)
  }
}

proof fn right_strips_are_out_of_reach(nearby: Nearby, center: Point, limit: Limit, first: Size) {
  require first < nearby.strips.size
  require is_far_above(nearby.strips[first].left, center.x, limit)
  claim every at in first..nearby.strips.size {
    is_out_of_reach(nearby.strips[at].entries_in(nearby.entries), center, limit)
  }

  prove every at in first..nearby.strips.size {
    every entry in nearby.strips[at].entries_in(nearby.entries) {
      not is_within(center, entry.point, limit)
    }
  } by {
    higher_is_far_too(entry.point.x, nearby.strips[first].left, center.x, limit)
    far_is_not_within(center, entry.point, limit)
  }
}

proof fn lower_is_far_too(lower: F64, value: F64, center: F64, limit: Limit) {
  require lower.is_finite(), value.is_finite(), lower <= value, is_far_below(value, center, limit)
  claim is_far_below(lower, center, limit)

  squares_keep_order(center - value, center - lower)
}

proof fn higher_is_far_too(higher: F64, value: F64, center: F64, limit: Limit) {
  require higher.is_finite(), value.is_finite(), higher >= value, is_far_above(value, center, limit)
  claim is_far_above(higher, center, limit)

  (gap, wider) = (center - value, center - higher)
  squares_keep_order(-gap, -wider)
  prove -gap * -gap == gap * gap
  prove -wider * -wider == wider * wider
}

proof fn far_is_not_within(center: Point, point: Point, limit: Limit) {
  require is_far_below(point.x, center.x, limit)
    or is_far_above(point.x, center.x, limit)
    or is_far_below(point.y, center.y, limit)
    or is_far_above(point.y, center.y, limit)
  claim not is_within(center, point, limit)
}
