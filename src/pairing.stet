// Decides which detection each track takes in one frame.

part close_pairs, specs/pairing

import ./assignment { Cost, Offer, Row }
import ./bounds
import ./nearby { Nearby, Neighbor, has_index }
import ./point {
  Limit, Point, are_finite, is_within, is_within_own, is_within_tiny, least_limit, squared_distance,
  squared_gap,
}
import ./specs/float_order { products_keep_order, squares_keep_order }

// The solver's costs are whole numbers, and this is the cost of a pairing at the distance limit.
const full_cost = 1 << 56

// What it costs an announced track to go without a detection, before any stickiness.
const announced_miss_cost = 2 * (full_cost + 1)

// How many strips a round of searches may cross, for each prediction and each point. That takes
// about as long as cutting them again. A search that's no wider than its strips crosses three at
// most.
const strips_per_round = 4

// Where a track is expected in this frame. If it's announced and gets no point, that costs
// `stickiness` squared extra. The tracks of a frame that have any stickiness all have the same.
// `own_limit` can make its reach shorter than the frame's limit, but doesn't change any cost.
pub data Prediction {
  position: Point,
  is_announced: Bool,
  stickiness: F64 = 0.0,
  own_limit: F64 = F64.infinity(),
}

// Returns the index in `points` that each prediction is paired with, if any, at the lowest total
// cost. A pairing costs its squared distance.
pub fn pair(predictions: [Prediction], points: [Point], limit: Limit) -> List<Size?> {
  proved require are_finite(points)
  claim is_pairing(result, predictions, points, limit)
  claim is_cheapest(result, predictions, points, limit)

  unit = cost_unit(predictions, points, limit)
  rows = rows_for(predictions, points, limit, unit)
  offers = sharpen(rows, assignment.solve(rows, points.size), predictions, points)
  picks = offers.map(offer => offer?.column)

  prove is_pairing(picks, predictions, points, limit)
  prove if has_two_close_offers(rows) { has_two_close_pairs(predictions, points, unit) }
  prove if passes_over_close_offer(rows, offers) {
    passes_over_close_pair(picks, predictions, points, unit)
  }

  prove every other: List<Size?> {
    if is_pairing(other, predictions, points, limit) {
      total_cost(picks, predictions, points, unit)
        <= total_cost(other, predictions, points, unit) + leeway(picks, predictions, points, unit)
    }
  } by {
    costs_agree(
      rows,
      as_offers(other, predictions, points, unit),
      other,
      predictions,
      points,
      limit,
      unit,
    )
    costs_agree(rows, offers, picks, predictions, points, limit, unit)
  }

  picks
}

// Offers each prediction the points that are within both the frame's limit and its own.
//
// No one width of strip suits very unequal limits: a wide search crosses too many narrow strips,
// and a narrow one measures to too much of a wide strip. So each round cuts strips for the
// narrowest search that's waiting, and stops once it has crossed too many. Most frames take one
// round. Later rounds do the narrowest searches first, so that the strips keep getting wider.
fn rows_for(predictions: [Prediction], points: [Point], limit: Limit, unit: F64) -> List<Row> {
  proved require are_finite(points)
  claim are_rows_for(result, predictions, points, limit, unit)

  count = predictions.size
  var rows = List.filled(count, Row { offers: [], skip_cost: 0 }), found = List<Neighbor>()
  var waiting = List.filled_by(count, at => count - 1 - at)  // The last is searched first.
  while not waiting.is_empty() {
    invariant are_rows_but(waiting, rows, predictions, points, limit, unit)

    var narrowest = limit
    for at in waiting { narrowest = search_limit(predictions[at], narrowest) }

    nearby = Nearby.new(points, narrowest)
    var strips_left = strips_per_round * (count + points.size)
    while strips_left >= 0 {
      invariant are_rows_but(waiting, rows, predictions, points, limit, unit)

      at = waiting.pop() else break
      strips_left -= find_in_reach(nearby, predictions[at], limit, edit found)
      offers = found.map(each => Offer { column: each.index, cost: to_cost(each.squared / unit) })
      rows[at] = Row { offers, skip_cost: miss_cost(predictions[at], unit) }
    }

    waiting.sort_by(at => -search_limit(predictions[at], limit))
  }

  rows
}

// Replaces the contents of `found` with the points that a prediction may take. It returns how many
// strips it had to search.
fn find_in_reach(
  nearby: Nearby,
  predicted: Prediction,
  limit: Limit,
  edit found: List<Neighbor>,
) -> Size {
  claim every each in found {
    is_in_reach(each.index, predicted, nearby.points, limit)
      and identical(each.squared, squared_gap(predicted.position, nearby.points[each.index]))
  }

  claim every index in 0..nearby.points.size {
    if is_in_reach(index, predicted, nearby.points, limit) { has_index(found, index) }
  }

  radius = search_limit(predicted, limit)
  proof squares_keep_order(radius, limit)
  proof squares_keep_order(radius, max(predicted.own_limit, least_limit))
  strip_count = nearby.find_near(predicted.position, radius, edit found)
  if predicted.own_limit < least_limit {
    found.retain(
      each => is_within_tiny(predicted.position, nearby.points[each.index], predicted.own_limit)
    )
  }

  strip_count
}

// The lesser of the two limits, or the least that a search can have.
fn search_limit(predicted: Prediction, limit: Limit) -> Limit {
  if predicted.own_limit >= limit { limit } else { max(predicted.own_limit, least_limit) }
}

// Going without a detection costs more than any pairing. It costs an announced track twice as much,
// or else a stray detection beside a blob would start a track that competes for its identity.
fn miss_cost(predicted: Prediction, unit: F64) -> Cost {
  if not predicted.is_announced { return full_cost + 1 }

  // Stickiness can only exceed a unit that's already more than any saving in distance, so counting
  // it as one unit leads to the same choices.
  announced_miss_cost + to_cost(min(predicted.stickiness * predicted.stickiness, unit) / unit)
}

// Returns the squared distance that costs `full_cost`. That's the squared limit, unless the limit
// dwarfs the whole scene, which would round every cost to 0. A unit that's more than all of the
// pairings could add up to then leads to the same choices, and keeps the detail.
fn cost_unit(predictions: [Prediction], points: [Point], limit: Limit) -> F64 {
  claim is_fair_unit(result, predictions, points, limit)

  ceiling =
    bounds.squared_distance_ceiling(predictions.map(predicted => predicted.position), points)
  (longest, count) = (max(ceiling, F64.smallest_normal()), F64(predictions.size + 1))
  unit = longest * count
  if not (unit < limit * limit) { return limit * limit }

  prove count >= 1.0 and count.is_finite()
  prove longest.is_finite() and ceiling.is_finite()
  prove unit > 0.0
  prove every predicted in predictions {
    every point in points { squared_gap(predicted.position, point) * count <= unit }
  } by {
    prove squared_gap(predicted.position, point) <= ceiling
    products_keep_order(squared_gap(predicted.position, point), longest, count)
  }

  unit
}

fn to_cost(fraction: F64) -> Cost {
  (fraction * F64(full_cost)).to_int(0, full_cost) else panic("no pairing is longer than the unit")
}
