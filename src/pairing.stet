// Decides which detection each track takes in one frame.

import ./assignment { Cost, Offer, Row }
import ./bounds
import ./float_order { products_keep_order }
import ./nearby { Nearby, Neighbor }
import ./point { Limit, Point, are_finite, is_within, squared_gap }

// The solver's costs are whole numbers, and this is the cost of a pairing at the distance limit.
const full_cost = 1 << 56

// Where a track is expected in this frame.
pub data Prediction { position: Point, is_announced: Bool }

// Returns the index in `points` that each prediction is paired with, if any, at the lowest total
// cost. A pairing costs its squared distance.
pub fn pair(predictions: [Prediction], points: [Point], limit: Limit) -> List<Size?> {
  proved require are_finite(points)
  claim result.size == predictions.size
  claim every at, pick in result {
    if pick is some(index) { is_in_reach(index, predictions[at].position, points, limit) }
  }

  claim every j in 0..result.size {
    every i in 0..j { result[i] is none or result[i] != result[j] }
  }

  nearby = Nearby.new(points, limit)
  unit = cost_unit(predictions, points, limit)
  var rows = List<Row>(), found = List<Neighbor>()
  rows.reserve(predictions.size)
  for predicted in predictions {
    invariant every at, row in rows {
      every offer in row.offers {
        is_in_reach(offer.column, predictions[at].position, points, limit)
      }
    }

    nearby.find_near(predicted.position, edit found)
    offers = found.map(each => Offer { column: each.index, cost: to_cost(each.squared / unit) })
    rows.push(Row { offers, skip_cost: miss_cost(predicted) })
  }

  assignment.solve(rows, points.size).map(pick => pick?.column)
}

// Going without a detection costs more than any pairing. It costs an announced track twice as much,
// or else a stray detection beside a blob would start a track that competes for its identity.
fn miss_cost(predicted: Prediction) -> Cost {
  if predicted.is_announced { 2 * (full_cost + 1) } else { full_cost + 1 }
}

pub spec fn is_in_reach(index: Size, predicted: Point, points: [Point], limit: F64) -> Bool {
  index < points.size and is_within(predicted, points[index], limit)
}

// Returns the squared distance that costs `full_cost`. That's the squared limit, unless the limit
// dwarfs the whole scene, which would round every cost to 0. A unit that's more than all of the
// pairings could add up to then leads to the same choices, and keeps the detail.
fn cost_unit(predictions: [Prediction], points: [Point], limit: Limit) -> F64 {
  claim is_fair_unit(result, predictions, points, limit)

  ceiling =
    bounds.squared_distance_ceiling(predictions.map(predicted => predicted.position), points)
  (longest, count) = (max(ceiling, F64.smallest_normal()), F64(predictions.size + 1))
  unit = longest * count
  if not (unit < limit * limit) { return limit * limit }

  prove count >= 1.0 and count.is_finite()
  prove longest.is_finite() and ceiling.is_finite()
  prove longest * 1.0 <= longest * count
  prove unit > 0.0
  prove every predicted in predictions {
    every point in points { squared_gap(predicted.position, point) * count <= unit }
  } by {
    prove squared_gap(predicted.position, point) <= ceiling
    products_keep_order(squared_gap(predicted.position, point), longest, count)
  }

  unit
}

pub spec fn is_fair_unit(
  unit: F64,
  predictions: [Prediction],
  points: [Point],
  limit: F64,
) -> Bool {
  identical(unit, limit * limit)
    or (0.0 < unit < limit * limit and every predicted in predictions {
      every point in points {
        squared_gap(predicted.position, point) * F64(predictions.size + 1) <= unit
      }
    })
}

fn to_cost(fraction: F64) -> Cost {
  (fraction * F64(full_cost)).to_int(0, full_cost) else panic("no pairing is longer than the unit")
}
