import random

fn on_line(xs: [F64]) -> List<Point> { xs.map(x => Point { x, y: 0.0 }) }

fn plain_cost(predicted: Point, point: Point) -> F64 {
  (predicted.x - point.x).powi(2) + (predicted.y - point.y).powi(2)
}

// The plain version tries every way to pair them.
fn lowest_cost(predictions: [Point], points: [Point], limit: F64) -> F64 {
  predicted = predictions.first() else return 0.0
  var lowest = limit * limit + lowest_cost(predictions[1..], points, limit)
  for at, point in points {
    cost = plain_cost(predicted, point)
    if cost > limit * limit { continue }
    lowest =
      min(lowest, cost + lowest_cost(predictions[1..], points[..at] + points[at + 1..], limit))
  }

  lowest
}

test "the closest pair is passed over if that lowers the total" {
  expect pair(on_line([0.0, 3.0]), on_line([2.0, 5.0]), 10.0) == [0, 1]
}

test "a pairing can reach the limit, but can't exceed it" {
  expect pair(on_line([0.0, 100.0]), on_line([110.0, 10.000001]), 10.0) == [none, 0]
}

test "a row doesn't shift along when one point leaves and another arrives" {
  predictions = on_line([0.0, 8.0, 16.0, 24.0])
  expect pair(predictions, on_line([8.0, 16.0, 24.0, 32.0]), 10.0) == [none, 0, 1, 2]
}

test "a huge limit doesn't blur small distances" {
  limit = each(1e3, 1e12, 1e100)
  expect pair(on_line([0.0, 0.01, 0.02]), on_line([0.021, 0.001]), limit) == [1, none, 0]
}

test "points that are all in one place are all paired" {
  points = on_line(List.filled(3, 7.0))
  expect pair(points, points, 1.0).filter_map(pick => pick).sorted() == [0, 1, 2]
}

// Whole numbers keep the plain version's sums exact.
test "it costs the same as trying every way to pair them" (seed: Int) {
  var rng = random.new(seed)
  scene = List.filled_by(9, _ => Point { x: F64(rng.below(12)), y: F64(rng.below(12)) })
  split = rng.below(10)
  (predictions, points) = (scene[..split], scene[split..])
  limit = each(3.0, 5.0, 1e6)

  var total = 0.0
  for at, pick in pair(predictions, points, limit) {
    total += pick.map(index => plain_cost(predictions[at], points[index])) else limit * limit
  }

  expect total == lowest_cost(predictions, points, limit)
}
