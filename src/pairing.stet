// Decides which detection each track takes in one frame.

part close_pairs, specs/pairing

import ./assignment { Cost, Offer, Row }
import ./bounds
import ./nearby { Neighbor }
import ./point { Limit, Point, are_finite, squared_distance, squared_gap }
import ./prediction { Prediction }
import ./reach { Searches, is_in_reach }
import ./specs/float_order { products_keep_order }

// The solver's costs are whole numbers, and this is the cost of a pairing at the distance limit.
const full_cost = 1 << 56

// What it costs an announced track to go without a detection, before any stickiness.
const announced_miss_cost = 2 * (full_cost + 1)

// Returns the index in `points` that each prediction is paired with, if any, at the lowest total
// cost. A pairing costs its squared distance.
pub fn pair(predictions: [Prediction], points: [Point], limit: Limit) -> List<Size?> {
  proved require are_finite(points)
  claim is_pairing(result, predictions, points, limit)
  claim is_cheapest(result, predictions, points, limit)

  unit = cost_unit(predictions, points, limit)
  rows = rows_for(predictions, points, limit, unit)
  offers = sharpen(rows, assignment.solve(rows, points.size), predictions, points)
  picks = offers.map(offer => offer?.column)

  prove is_pairing(picks, predictions, points, limit)
  prove if has_two_close_offers(rows) { has_two_close_pairs(predictions, points, unit) }
  prove if passes_over_close_offer(rows, offers) {
    passes_over_close_pair(picks, predictions, points, unit)
  }

  prove every other: List<Size?> {
    if is_pairing(other, predictions, points, limit) {
      total_cost(picks, predictions, points, unit)
        <= total_cost(other, predictions, points, unit) + leeway(picks, predictions, points, unit)
    }
  } by {
    costs_agree(
      rows,
      as_offers(other, predictions, points, unit),
      other,
      predictions,
      points,
      limit,
      unit,
    )
    costs_agree(rows, offers, picks, predictions, points, limit, unit)
  }

  picks
}

// Offers each prediction the points in its reach, each at its cost.
fn rows_for(predictions: [Prediction], points: [Point], limit: Limit, unit: F64) -> List<Row> {
  proved require are_finite(points)
  claim are_rows_for(result, predictions, points, limit, unit)

  var rows = List.filled(predictions.size, Row { offers: [], skip_cost: 0 })
  var searches = Searches.new(predictions, points, limit), found = List<Neighbor>()
  loop {
    invariant searches.is_for(predictions, points, limit) and rows.size == predictions.size
    invariant every at, row in rows {
      searches.is_waiting(at) or is_row_for(row, predictions[at], points, limit, unit)
    }

    at = searches.search_next(edit found) else return rows
    rows[at] = priced_row(predictions[at], found, unit)
  }
}

fn priced_row(predicted: Prediction, found: [Neighbor], unit: F64) -> Row {
  offers = found.map(each => Offer { column: each.index, cost: to_cost(each.squared / unit) })
  Row { offers, skip_cost: miss_cost(predicted, unit) }
}

// Going without a detection costs more than any pairing. It costs an announced track twice as much,
// or else a stray detection beside a blob would start a track that competes for its identity.
fn miss_cost(predicted: Prediction, unit: F64) -> Cost {
  if not predicted.is_announced { return full_cost + 1 }

  // Stickiness can only exceed a unit that's already more than any saving in distance, so counting
  // it as one unit leads to the same choices.
  announced_miss_cost + to_cost(min(predicted.stickiness * predicted.stickiness, unit) / unit)
}

// Returns the squared distance that costs `full_cost`. That's the squared limit, unless the limit
// dwarfs the whole scene, which would round every cost to 0. A unit that's more than all of the
// pairings could add up to then leads to the same choices, and keeps the detail.
fn cost_unit(predictions: [Prediction], points: [Point], limit: Limit) -> F64 {
  claim is_fair_unit(result, predictions, points, limit)

  ceiling =
    bounds.squared_distance_ceiling(predictions.map(predicted => predicted.position), points)
  (longest, count) = (max(ceiling, F64.smallest_normal()), F64(predictions.size + 1))
  unit = longest * count
  if not (unit < limit * limit) { return limit * limit }

  prove count >= 1.0 and count.is_finite()
  prove longest.is_finite() and ceiling.is_finite()
  prove unit > 0.0
  prove every predicted in predictions {
    every point in points { squared_gap(predicted.position, point) * count <= unit }
  } by {
    prove squared_gap(predicted.position, point) <= ceiling
    products_keep_order(squared_gap(predicted.position, point), longest, count)
  }

  unit
}

fn to_cost(fraction: F64) -> Cost {
  (fraction * F64(full_cost)).to_int(0, full_cost) else panic("no pairing is longer than the unit")
}
