// Turns squared distances and misses into the solver's costs.

part specs/pricing

import ./assignment { Cost, Offer, Row }
import ./bounds
import ./nearby { Neighbor }
import ./point { Limit, Point, squared_gap }
import ./prediction { Prediction }
import ./specs/float_order { products_keep_order }

// The solver's costs are whole numbers, and this is the cost of a pairing at the distance limit.
pub const full_cost = 1 << 56

// What it costs an announced track to go without a detection, before any stickiness.
pub const announced_miss_cost = 2 * (full_cost + 1)

// Returns the squared distance that costs `full_cost`. That's the squared limit, unless the limit
// dwarfs the whole scene, which would round every cost to 0. A unit that's more than all of the
// pairings could add up to then leads to the same choices, and keeps the detail.
//
// That's no help if one far point makes the scene itself huge, so pairing's `sharpen` is needed
// too. That could rescue these costs by itself, but it takes more solves and breaks ties in another
// way, so dropping the smaller unit would change answers.
pub fn cost_unit(predictions: [Prediction], points: [Point], limit: Limit) -> F64 {
  claim is_fair_unit(result, predictions, points, limit)

  ceiling =
    bounds.squared_distance_ceiling(predictions.map(predicted => predicted.position), points)
  (longest, count) = (max(ceiling, F64.smallest_normal()), F64(predictions.size + 1))
  unit = longest * count
  if not (unit < limit * limit) { return limit * limit }

  prove count >= 1.0 and count.is_finite()
  prove longest.is_finite() and ceiling.is_finite()
  prove unit > 0.0
  prove every predicted in predictions {
    every point in points { squared_gap(predicted.position, point) * count <= unit }
  } by {
    prove squared_gap(predicted.position, point) <= ceiling
    products_keep_order(squared_gap(predicted.position, point), longest, count)
  }

  unit
}

// A prediction's choices: each point that was found for it, or going without.
pub fn priced_row(predicted: Prediction, found: [Neighbor], unit: F64) -> Row {
  offers = found.map(each => Offer { column: each.index, cost: to_cost(each.squared / unit) })
  Row { offers, skip_cost: miss_cost(predicted, unit) }
}

// Going without a detection costs more than any pairing. It costs an announced track twice as much,
// or else a stray detection beside a blob would start a track that competes for its identity.
pub fn miss_cost(predicted: Prediction, unit: F64) -> Cost {
  if not predicted.is_announced { return full_cost + 1 }

  // Stickiness can only exceed a unit that's already more than any saving in distance, so counting
  // it as one unit leads to the same choices.
  announced_miss_cost + to_cost(min(predicted.stickiness * predicted.stickiness, unit) / unit)
}

pub fn to_cost(fraction: F64) -> Cost {
  (fraction * F64(full_cost)).to_int(0, full_cost) else panic("no pairing is longer than the unit")
}
