// Says which units are fair, and what each choice has to cost.

part of pricing

// The unit is the squared limit, or else is so large that no saving in distance could pay for a
// miss.
pub spec fn is_fair_unit(
  unit: F64,
  predictions: [Prediction],
  points: [Point],
  limit: F64,
) -> Bool {
  identical(unit, limit * limit)
    or (0.0 < unit < limit * limit and every predicted in predictions {
      every point in points {
        squared_gap(predicted.position, point) * F64(predictions.size + 1) <= unit
      }
    })
}

// A point costs its squared distance, in 2^56ths of the unit and rounded down. Going without costs
// just over the unit. If the track is announced, it costs twice that plus its squared stickiness,
// which counts for one unit at most.
pub spec fn cost_of(pick: Size?, predicted: Prediction, points: [Point], unit: F64) -> Cost {
  steps = 1 << 56
  if pick is some(index) and index < points.size {
    (squared_gap(predicted.position, points[index]) / unit * F64(steps)).to_int(0, steps) else steps
  } else if predicted.is_announced {
    extra = min(predicted.stickiness * predicted.stickiness, unit)
    2 * (steps + 1) + ((extra / unit * F64(steps)).to_int(0, steps) else steps)
  } else {
    steps + 1
  }
}
