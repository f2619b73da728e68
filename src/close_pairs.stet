// Pairs again, in a finer unit, the tracks whose costs were lost in the rounding.
//
// One unit has to serve a whole frame. If a far point makes it huge, the blobs that are close
// together all cost about 0, and the solver can't tell their right pairing from a wrong one.
//
// `cost_unit` has already shrunk the unit to fit the scene. That needs no extra solve, and is
// enough when only the limit is huge, but its unit still has to span the far point. The one here
// only has to span the close pairs, which aren't known until the frame has been solved.

part of pairing

// A cost under this has too few digits left to trust. Its distance is 65,536 times shorter than the
// unit's.
const close_cost = 1 << 24

// Returns `picks`, with the close pairs among them changed to the cheapest. Each round leaves the
// longer pairs as they are, and shrinks the unit to fit the rest.
fn sharpen(
  rows: [Row],
  picks: [Offer?],
  predictions: [Prediction],
  points: [Point],
) -> List<Offer?> {
  proved require assignment.is_allowed(rows, picks)
  claim assignment.is_allowed(rows, result)
  claim assignment.total_cost(rows, result)
    <= assignment.total_cost(rows, picks)
      + if has_two_close_offers(rows) and passes_over_close_offer(rows, result) {
        2 * rows.size
      } else {
        0
      }

  var finer = finer_rows(rows, picks, predictions, points) else return copy picks
  var finer_picks = assignment.solve(finer, points.size)
  while finer_rows(finer, finer_picks, predictions, points) is some(next) {
    finer = next
    finer_picks = assignment.solve(finer, points.size)
  }

  sharper = List.filled_by(rows.size, at => finer_picks[at].map(pick => same_offer(rows[at], pick)))

  // Rounding down can flatter `picks` by a step for each row, and the finer rounds add less.
  // A close offer always loses here, to another one or to a settled row.
  allowance = if passes_over_close_offer(rows, sharper) { 2 * rows.size } else { 0 }
  if assignment.add_up(rows, sharper) > assignment.add_up(rows, picks) + allowance {
    panic("the finer pairing costs more")
  }

  sharper
}

// Returns the rows for another round, or none if it couldn't do better.
fn finer_rows(
  rows: [Row],
  picks: [Offer?],
  predictions: [Prediction],
  points: [Point],
) -> List<Row>? {
  proved require assignment.is_allowed(rows, picks)
  claim if result is not none { has_two_close_offers(rows) }

  has_close_pick = picks.any(pick => pick is some(offer) and offer.cost < close_cost)
  if not has_close_pick or not passes_over_close_offer(rows, picks) { return none }

  // The unit is more than the close costs add up to, so no saving among them can pay for a miss.
  // A missed track's stickiness can be one of them. It has to count, or the track wouldn't be
  // offered the points that it could win from a nearer one.
  var unit = 0.0
  for at, predicted in predictions {
    if picks[at] is some(pick) {
      if pick.cost < close_cost {
        unit += 2.0 * squared_distance(predicted.position, points[pick.column])
      }
    } else if has_close_stickiness(rows[at]) {
      unit += 2.0 * (predicted.stickiness * predicted.stickiness)
    }
  }

  if unit == 0.0 { return none }

  List.filled_by(rows.size, at => {
    if picks[at] is some(pick) and pick.cost >= close_cost { return settled_row(pick.column) }

    offers = rows[at].offers.filter_map(offer => {
      squared = squared_distance(predictions[at].position, points[offer.column])
      if squared <= unit { Offer { ..offer, cost: to_cost(squared / unit) } } else { none }
    })

    Row { offers, skip_cost: miss_cost(predictions[at], unit) }
  })
}

// Whether the row's stickiness, if it has any, is a close cost. It's what a miss costs beyond
// `announced_miss_cost`, and a tentative track's costs less than that. A larger stickiness wasn't
// lost in the rounding, and adding it to the next unit could keep that from shrinking.
fn has_close_stickiness(row: Row) -> Bool { row.skip_cost < announced_miss_cost + close_cost }

fn passes_over_close_offer(rows: [Row], picks: [Offer?]) -> Bool {
  require picks.size == rows.size
  claim result == any at, row in rows {
    any offer in row.offers { offer.cost < close_cost and picks[at] != offer }
  }

  for at, row in rows {
    if row.offers.any(offer => offer.cost < close_cost and picks[at] != offer) { return true }
  }

  false
}

// A row that keeps its column, since giving that up costs more than any other row's miss. Its cost
// isn't a close one, so it stays settled in later rounds.
fn settled_row(column: Size) -> Row {
  Row { offers: [Offer { column, cost: close_cost }], skip_cost: 4 * full_cost }
}

// The row's own offer of the column that `finer` is for.
fn same_offer(row: Row, finer: Offer) -> Offer {
  row.offers.first_where(offer => offer.column == finer.column)
    else panic("a finer row only offers what its row did")
}
