// Says what the cheapest pairing is, and why it's the solver's cheapest assignment.

part of pairing

// Each prediction has a point within its limits or has none, and no point is picked twice.
pub spec fn is_pairing(
  picks: [Size?],
  predictions: [Prediction],
  points: [Point],
  limit: F64,
) -> Bool {
  picks.size == predictions.size
    and (every at, pick in picks {
      if pick is some(index) { is_in_reach(index, predictions[at], points, limit) }
    })
    and every j in 0..picks.size {
      every i in 0..j { picks[i] is none or picks[i] != picks[j] }
    }
}

// No pairing at all costs less than `picks`, apart from rounding.
pub spec fn is_cheapest(
  picks: [Size?],
  predictions: [Prediction],
  points: [Point],
  limit: F64,
) -> Bool {
  any unit: F64 {
    is_fair_unit(unit, predictions, points, limit) and every other: List<Size?> {
      if is_pairing(other, predictions, points, limit) {
        total_cost(picks, predictions, points, unit)
          <= total_cost(other, predictions, points, unit) + leeway(picks, predictions, points, unit)
      }
    }
  }
}

// Where close pairs compete, the pairing that's really cheapest can seem dearer than another, by up
// to two steps for each prediction. There's no leeway if the frame has only one close pair, or if
// all of them are picked.
spec fn leeway(picks: [Size?], predictions: [Prediction], points: [Point], unit: F64) -> Int {
  do_compete = has_two_close_pairs(predictions, points, unit)
    and passes_over_close_pair(picks, predictions, points, unit)
  if do_compete { 2 * predictions.size } else { 0 }
}

spec fn has_two_close_pairs(predictions: [Prediction], points: [Point], unit: F64) -> Bool {
  any i in 0..predictions.size {
    any a in 0..points.size {
      is_close(a, predictions[i], points, unit) and any j in 0..predictions.size {
        any b in 0..points.size {
          is_close(b, predictions[j], points, unit) and (i != j or a != b)
        }
      }
    }
  }
}

spec fn passes_over_close_pair(
  picks: [Size?],
  predictions: [Prediction],
  points: [Point],
  unit: F64,
) -> Bool {
  picks.size == predictions.size and any at, predicted in predictions {
    any index in 0..points.size {
      is_close(index, predicted, points, unit) and picks[at] != index
    }
  }
}

// The pair is so close that its cost is mostly rounded away.
spec fn is_close(index: Size, predicted: Prediction, points: [Point], unit: F64) -> Bool {
  cost_of(index, predicted, points, unit) < 1 << 24
}

spec fn total_cost(picks: [Size?], predictions: [Prediction], points: [Point], unit: F64) -> Int {
  if picks.size == 0 or picks.size != predictions.size { return 0 }
  last = picks.size - 1
  total_cost(picks[..last], predictions[..last], points, unit)
    + cost_of(picks[last], predictions[last], points, unit)
}

spec fn are_rows_for(
  rows: [Row],
  predictions: [Prediction],
  points: [Point],
  limit: F64,
  unit: F64,
) -> Bool {
  rows.size == predictions.size
    and every at, row in rows { is_row_for(row, predictions[at], points, limit, unit) }
}

// The row offers all of the points in reach and no others, and each choice has its right cost.
spec fn is_row_for(
  row: Row,
  predicted: Prediction,
  points: [Point],
  limit: F64,
  unit: F64,
) -> Bool {
  row.skip_cost == cost_of(none, predicted, points, unit)
    and (every offer in row.offers {
      is_in_reach(offer.column, predicted, points, limit)
        and offer.cost == cost_of(offer.column, predicted, points, unit)
    })
    and every index in 0..points.size {
      if is_in_reach(index, predicted, points, limit) {
        any offer in row.offers { offer.column == index }
      }
    }
}

spec fn as_offers(
  picks: [Size?],
  predictions: [Prediction],
  points: [Point],
  unit: F64,
) -> [Offer?] {
  range_list(0, min(picks.size, predictions.size))
    .map(at => as_offer(picks[at], predictions[at], points, unit))
}

spec fn as_offer(pick: Size?, predicted: Prediction, points: [Point], unit: F64) -> Offer? {
  Offer { column: try pick, cost: cost_of(pick, predicted, points, unit) }
}

proof fn costs_agree(
  rows: [Row],
  offers: [Offer?],
  picks: [Size?],
  predictions: [Prediction],
  points: [Point],
  limit: F64,
  unit: F64,
) {
  require are_rows_for(rows, predictions, points, limit, unit), assignment.is_allowed(rows, offers)
  require picks.size == offers.size, every at, offer in offers { picks[at] == offer?.column }
  claim assignment.total_cost(rows, offers) == total_cost(picks, predictions, points, unit)

  if rows.size > 0 {
    last = rows.size - 1
    costs_agree(
      rows[..last],
      offers[..last],
      picks[..last],
      predictions[..last],
      points,
      limit,
      unit,
    )
  }
}

spec fn has_two_close_offers(rows: [Row]) -> Bool {
  any i, row in rows {
    any a in row.offers {
      a.cost < close_cost and any j, other in rows {
        any b in other.offers { b.cost < close_cost and (i != j or a != b) }
      }
    }
  }
}
