// Decides which detection each track takes in one frame.
//
// reach.stet finds the points that each track may take, pricing.stet says what each choice costs,
// and assignment.stet finds the cheapest set of choices.

part close_pairs, specs/pairing

import ./assignment { Offer, Row }
import ./nearby { Neighbor }
import ./point { Limit, Point, are_finite, squared_distance }
import ./prediction { Prediction }
import ./pricing {
  announced_miss_cost, cost_of, cost_unit, full_cost, is_fair_unit, miss_cost, priced_row, to_cost,
}
import ./reach { Searches, is_in_reach }

// Returns the index in `points` that each prediction is paired with, if any, at the lowest total
// cost. A pairing costs its squared distance.
pub fn pair(predictions: [Prediction], points: [Point], limit: Limit) -> List<Size?> {
  proved require are_finite(points)
  claim is_pairing(result, predictions, points, limit)
  claim is_cheapest(result, predictions, points, limit)

  unit = cost_unit(predictions, points, limit)
  rows = rows_for(predictions, points, limit, unit)
  offers = sharpen(rows, assignment.solve(rows, points.size), predictions, points)
  picks = offers.map(offer => offer?.column)

  prove is_pairing(picks, predictions, points, limit)
  prove if has_two_close_offers(rows) { has_two_close_pairs(predictions, points, unit) }
  prove if passes_over_close_offer(rows, offers) {
    passes_over_close_pair(picks, predictions, points, unit)
  }

  prove every other: List<Size?> {
    if is_pairing(other, predictions, points, limit) {
      total_cost(picks, predictions, points, unit)
        <= total_cost(other, predictions, points, unit) + leeway(picks, predictions, points, unit)
    }
  } by {
    costs_agree(
      rows,
      as_offers(other, predictions, points, unit),
      other,
      predictions,
      points,
      limit,
      unit,
    )
    costs_agree(rows, offers, picks, predictions, points, limit, unit)
  }

  picks
}

// Offers each prediction the points in its reach, each at its cost.
fn rows_for(predictions: [Prediction], points: [Point], limit: Limit, unit: F64) -> List<Row> {
  proved require are_finite(points)
  claim are_rows_for(result, predictions, points, limit, unit)

  var rows = List.filled(predictions.size, Row { offers: [], skip_cost: 0 })
  var searches = Searches.new(predictions, points, limit), found = List<Neighbor>()
  loop {
    invariant searches.is_for(predictions, points, limit) and rows.size == predictions.size
    invariant every at, row in rows {
      searches.is_waiting(at) or is_row_for(row, predictions[at], points, limit, unit)
    }

    at = searches.search_next(edit found) else return rows
    rows[at] = priced_row(predictions[at], found, unit)
  }
}
