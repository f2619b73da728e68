import random

fn found_near(points: [Point], center: Point, limit: Limit, width: Limit? = none) -> List<Int> {
  var found = List<Neighbor>()
  _ = Nearby.new(points, width else limit).find_near(center, limit, edit found)
  found.map(neighbor => Int(neighbor.index)).sorted()
}

// The plain version measures to every point.
fn measured_near(points: [Point], center: Point, limit: Limit) -> List<Int> {
  var found = List<Int>()
  for index, point in points {
    (dx, dy) = (point.x - center.x, point.y - center.y)
    if dx * dx + dy * dy <= limit * limit { found.push(index) }
  }

  found
}

test "a point exactly at the limit is near, and one just past it isn't" {
  points = [
    Point { x: 3.0, y: 4.0 },
    Point { x: -5.0, y: 0.0 },
    Point { x: 0.0, y: 5.000001 },
    Point { x: 4.0, y: 4.0 },
  ]

  expect found_near(points, Point.zero(), 5.0) == [0, 1]
  expect found_near([], Point.zero(), 5.0).is_empty()
}

test "points can be as far apart as floats allow" {
  (low, high) = (F64.min_value(), F64.max_value())
  points = [Point { x: low, y: high }, Point { x: high, y: low }, Point.zero()]
  for index, point in points {
    expect found_near(points, point, each(1e-100, 1e100)) == [index]
  }
}

// Wider strips would give the same answers, but a search would measure to far more points.
test "each strip is as wide as it may be, and no wider" {
  points = List.filled_by(10, at => Point { x: F64(9 - at), y: 0.0 })
  sides = Nearby.new(points, 3.0).strips.map(strip => (strip.left, strip.right))
  expect sides == [(0.0, 3.0), (4.0, 7.0), (8.0, 9.0)]
}

test "a search counts just the strips that it reaches" {
  points = List.filled_by(10, at => Point { x: F64(at), y: 0.0 })
  (x, count) = each((-5.0, 0), (0.0, 3), (4.0, 5), (9.0, 3), (15.0, 0))
  var found = List<Neighbor>()
  expect Nearby.new(points, 0.5).find_near(Point { x, y: 50.0 }, 2.0, edit found) == count
}

// Tenths on a small lattice give repeated points, and distances that round to either side of the
// limit. A width or a height of 1 puts all of the points in a line.
test "it finds the same points as measuring to all of them" {
  var rng = random.new(each(0..5))
  (width, height) = each((30, 30), (1, 200), (200, 1))
  points = List.filled_by(150, _ => {
    Point { x: F64(rng.below(width) - 9) / 10.0, y: F64(rng.below(height) - 9) / 10.0 }
  })

  limit = each(0.05, 0.3, 0.5, 40.0)
  strip_width = each(limit, 1e-100, 0.2, 1e100)
  for point in points {
    center = point + Point { x: 0.0, y: 0.1 }
    expect found_near(points, center, limit, strip_width) == measured_near(points, center, limit)
  }
}
