import random
import ../tests/helpers { on_line }

fn predicted_at(xs: [F64]) -> List<Prediction> {
  on_line(xs).map(position => Prediction { position, is_announced: true })
}

fn plain_cost(predicted: Prediction, point: Point) -> F64 {
  (predicted.position.x - point.x).powi(2) + (predicted.position.y - point.y).powi(2)
}

fn can_reach(predicted: Prediction, point: Point, limit: F64) -> Bool {
  plain_cost(predicted, point) <= min(limit, predicted.own_limit).powi(2)
}

fn plain_miss_cost(predicted: Prediction, limit: F64) -> F64 {
  if not predicted.is_announced { return limit * limit }

  // A test passes a small limit in place of a huge one, to keep its sums exact.
  2.0 * limit * limit + min(predicted.stickiness, limit).powi(2)
}

// A track that's tentative, hidden or just seen.
fn random_prediction(edit rng: random.Rng, position: Point, stickiness: F64) -> Prediction {
  is_announced = rng.chance(0.7)
  is_sticky = is_announced and rng.chance(0.5)
  Prediction { position, is_announced, stickiness: if is_sticky { stickiness } else { 0.0 } }
}

// Most of them get a limit of their own, which may be 0.
fn give_own_limits(edit rng: random.Rng, edit predictions: [Prediction]) {
  for edit predicted in predictions {
    if rng.chance(0.8) { predicted.own_limit = F64(rng.below(9)) }
  }
}

// The plain version tries every way to pair them.
fn lowest_cost(predictions: [Prediction], points: [Point], limit: F64) -> F64 {
  predicted = predictions.first() else return 0.0
  var lowest = plain_miss_cost(predicted, limit) + lowest_cost(predictions[1..], points, limit)
  for at, point in points {
    if not can_reach(predicted, point, limit) { continue }
    cost = plain_cost(predicted, point)
    lowest =
      min(lowest, cost + lowest_cost(predictions[1..], points[..at] + points[at + 1..], limit))
  }

  lowest
}

test "the closest pair is passed over if that lowers the total" {
  expect pair(predicted_at([0.0, 3.0]), on_line([2.0, 5.0]), 10.0) == [0, 1]
}

test "a pairing can reach the limit, but can't exceed it" {
  expect pair(predicted_at([0.0, 100.0]), on_line([110.0, 10.000001]), 10.0) == [none, 0]
}

// At the smaller scales, all of these distances have a square that rounds to 0, or nearly.
test "a pairing can reach a track's own limit, but can't exceed it, however small that is" {
  scale = 2.0.powi(each(0, -334, -335, -539, -600, -1000)) * each(1.0, 2.0.powi(-70))
  predictions = [Prediction { position: Point.zero(), is_announced: true, own_limit: 5.0 * scale }]
  expect pair(predictions, [Point { x: 3.0, y: -4.0 } * scale], 10.0) == [0]
  expect pair(predictions, [Point { x: 3.25, y: -4.0 } * scale], 10.0) == [none]
}

test "a track whose own limit is 0 only takes a point that it's exactly on" {
  predictions = [Prediction { position: Point.zero(), is_announced: true, own_limit: 0.0 }]
  expect pair(predictions, on_line([5e-324, -1e-200, 1e-100, 1.0]), 10.0) == [none]
  expect pair(predictions, on_line([-5e-324, 0.0]), 10.0) == [1]
}

test "an announced track wins a detection from a closer one that's tentative" {
  tentative = Prediction { position: Point.zero(), is_announced: false }
  expect pair([tentative] + predicted_at([10.0]), on_line([0.0]), 10.0) == [none, 0]
  expect pair([tentative], on_line([10.0]), 10.0) == [0]
}

test "a track that's right on its point loses it if that lowers the total" {
  expect pair(predicted_at([0.0, 8.0]), on_line([8.0, 16.0]), 10.0) == [0, 1]
  expect pair(predicted_at([0.0, 8.0]), on_line([8.0, 16.0]), 7.0) == [none, 0]
}

test "with a limit near its spacing, a row stays put when one point leaves and another arrives" {
  predictions = predicted_at([0.0, 8.0, 16.0, 24.0])
  expect pair(predictions, on_line([8.0, 16.0, 24.0, 32.0]), 10.0) == [none, 0, 1, 2]
}

test "a huge limit doesn't blur small distances" {
  limit = each(1e3, 1e12, 1e100)
  expect pair(predicted_at([0.0, 0.01, 0.02]), on_line([0.021, 0.001]), limit) == [1, none, 0]
}

// If every cost were 0, the tracks would take the points from left to right.
test "a huge limit doesn't blur a large scene" {
  xs = List.filled_by(200, at => F64(at))
  picks = pair(predicted_at(xs.reversed()), on_line(xs), 1e100)
  expect picks == List.filled_by(200, at => Size.of(199 - at))
}

test "points that are all in one place are all paired" {
  xs = [7.0; 3]
  expect pair(predicted_at(xs), on_line(xs), 1.0).filter_map(pick => pick).sorted() == [0, 1, 2]
}

// Whole numbers keep the plain version's sums exact.
test "it costs the same as trying every way to pair them" (seed: Int) {
  var rng = random.new(seed)
  scene = List.filled_by(9, _ => Point { x: F64(rng.below(12)), y: F64(rng.below(12)) })
  split = rng.below(10)
  limit = each(3.0, 5.0, 1e6)
  stickiness = each(0.0, 2.0, limit)
  var predictions =
    scene[..split].map(position => random_prediction(edit rng, position, stickiness))
  if each(false, true) { give_own_limits(edit rng, edit predictions) }
  points = scene[split..]

  var total = 0.0
  for at, pick in pair(predictions, points, limit) {
    predicted = predictions[at]
    total += pick.map(index => plain_cost(predicted, points[index]))
      else plain_miss_cost(predicted, limit)
  }

  expect total == lowest_cost(predictions, points, limit)
}

// A point that's up to 2^40 away, or up to 2^400, which is beyond every limit.
fn far_point(edit rng: random.Rng) -> Point {
  Point { x: rng.normal(), y: rng.normal() } * 2.0.powi(8 + rng.below([32, 392][rng.below(2)]))
}

// Any part of the cheapest pairing is the cheapest for that part. The part here is a small crowd,
// without those that were paired with something far away.
test "a crowd is paired at its lowest cost, however far away the other points are" (seed: Int) {
  var rng = random.new(seed)
  crowd = List.filled_by(8, _ => Point { x: F64(rng.below(12)), y: F64(rng.below(12)) })
  (track_count, point_count) = [(3, 5), (4, 4), (5, 3)][rng.below(3)]
  positions = crowd[..track_count] + List.filled_by(rng.below(4), _ => far_point(edit rng))
  limit = each(1e6, 1e9, 1e12, 1e100)
  stickiness = each(0.0, F64(1 + rng.below(12)), limit)
  var predictions = positions.map(position => random_prediction(edit rng, position, stickiness))
  if each(false, true) { give_own_limits(edit rng, edit predictions) }
  points = crowd[track_count..] + List.filled_by(rng.below(4), _ => far_point(edit rng))
  picks = pair(predictions, points, limit)

  var near_predictions = List<Prediction>(), near_points = List<Point>(), total = 0.0
  for at, predicted in predictions[..track_count] {
    if picks[at] is some(index) and index >= point_count { continue }
    near_predictions.push(predicted)
    total += picks[at].map(index => plain_cost(predicted, points[index]))
      else plain_miss_cost(predicted, 1e3)
  }

  for index, point in points[..point_count] {
    if not picks[track_count..].has(index) { near_points.push(point) }
  }

  expect total == lowest_cost(near_predictions, near_points, 1e3)
}

// The two ways to pair them differ by a millionth of their cost.
test "a near tie is decided rightly at every distance of a far point" {
  far = 2.0.powi(each(2..80))
  points = on_line([1.0, 1.001, far])
  expect pair(predicted_at([0.0, 0.001]), points, 1e100) == [0, 1]
  expect pair(predicted_at([0.001, 0.0]), points, 1e100) == [1, 0]
}

// The hidden track may be right on the point, so that no distance in the first answer says how far
// to look for a better one.
test "a lone point goes to a hidden track just if that's clearly nearer, at every scale" (
  seed: Int,
) {
  var rng = random.new(seed)
  scale = 2.0.powi(rng.below(200) - 100)
  stickiness = scale * (F64(rng.below(8)) + 0.5)
  (seen_gap, hidden_gap) = (scale * F64(rng.below(8)), scale * F64(rng.below(8) * rng.below(2)))
  seen = Prediction { position: Point { x: seen_gap, y: 0.0 }, is_announced: true, stickiness }
  hidden = Prediction { position: Point { x: 0.0, y: hidden_gap }, is_announced: true }

  far = List.filled_by(rng.below(3), _ => far_point(edit rng) * scale)
  still = far.map(position => Prediction { position, is_announced: true, stickiness })
  limit = each(8.0 * scale, 1e6 * scale, 1e100)
  picks = pair([hidden, seen] + still, [Point.zero()] + far, limit)

  is_clearly_nearer = hidden_gap.powi(2) + stickiness.powi(2) < seen_gap.powi(2)
  expect picks[..2] == if is_clearly_nearer { [0, none] } else { [none, 0] }
}

// Whole numbers put many points exactly at the limit.
test "no stickiness changes what a track can reach" (seed: Int) {
  var rng = random.new(seed)
  scene = List.filled_by(12, _ => Point { x: F64(rng.below(20)), y: F64(rng.below(5)) })
  stickiness = each(0.0, 1e-9, 3.0, 5.0)
  var predictions = scene[..6].map(position => random_prediction(edit rng, position, stickiness))
  if each(false, true) { give_own_limits(edit rng, edit predictions) }
  points = scene[6..]

  picks = pair(predictions, points, 5.0)
  for at, predicted in predictions {
    if picks[at] is some(index) {
      expect can_reach(predicted, points[index], 5.0)
      continue
    }

    for point in points {
      if not can_reach(predicted, point, 5.0) { continue }
      expect predictions.count(other => can_reach(other, point, 5.0)) > 1
    }
  }
}

// The points are in an upright tube, so the strips are cut again several times as the limits grow.
test "tracks with limits of every size are each offered just the points in their reach" (
  seed: Int,
) {
  var rng = random.new(seed)
  points = List.filled_by(200, _ => Point { x: F64(rng.below(256)), y: F64(rng.below(2048)) })
  predictions = points.map(position => {
    Prediction { position, is_announced: true, own_limit: F64((1 << rng.below(10)) - 1) }
  })

  for at, row in rows_for(predictions, points, 300.0, 300.0 * 300.0) {
    in_reach = List
      .filled_by(points.size, index => index)
      .filter(index => can_reach(predictions[at], points[index], 300.0))
    expect row.offers.map(offer => offer.column).sorted() == in_reach
  }
}
