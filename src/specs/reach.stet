// Says which points a prediction may take, and which searches are still to be done.

part of reach

pub spec fn is_in_reach(index: Size, predicted: Prediction, points: [Point], limit: F64) -> Bool {
  index < points.size
    and is_within(predicted.position, points[index], limit)
    and is_within_own(predicted.position, points[index], predicted.own_limit)
}

// `found` has all of the points in reach and no others, each with its squared distance.
pub spec fn is_all_in_reach(
  found: [Neighbor],
  predicted: Prediction,
  points: [Point],
  limit: F64,
) -> Bool {
  (every each in found {
    is_in_reach(each.index, predicted, points, limit)
      and identical(each.squared, squared_gap(predicted.position, points[each.index]))
  })
    and every index in 0..points.size {
      if is_in_reach(index, predicted, points, limit) { has_index(found, index) }
    }
}

pub spec fn Searches.is_for(self, predictions: [Prediction], points: [Point], limit: F64) -> Bool {
  identical(@predictions, predictions) and identical(@points, points) and identical(@limit, limit)
}

pub spec fn Searches.is_waiting(self, at: Int) -> Bool {
  @done <= @order.size and @order[@done..].has(at)
}
