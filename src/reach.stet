// Finds the points that each prediction may take: those within both the frame's limit and its own.
//
// No one width of strip suits very unequal limits: a wide search crosses too many narrow strips,
// and a narrow one measures to too much of a wide strip. So each round cuts strips for the
// narrowest search that's waiting, and stops once it has crossed too many. Most frames take one
// round. Later rounds do the narrowest searches first, so that the strips keep getting wider.

part specs/reach

import ./nearby { Nearby, Neighbor, has_index }
import ./point {
  Limit, Point, are_finite, is_within, is_within_own, is_within_tiny, least_limit, squared_gap,
}
import ./prediction { Prediction }
import ./specs/float_order { squares_keep_order }

// How many strips a round of searches may cross, for each prediction and each point. That takes
// about as long as cutting them again. A search that's no wider than its strips crosses three at
// most.
const strips_per_round = 4

// One frame's searches. `order` has the predictions' indexes, and the first `done` of them have had
// their turn. `nearby` has this round's strips, and `strips_left` is how many more it may cross.
pub type Searches {
  pub readonly predictions: [Prediction],
  pub readonly points: [Point],
  pub readonly limit: Limit,
  order: List<Int>,
  done: Size = 0,
  nearby: Nearby? = none,
  strips_left: Int = 0,
}
  claim are_finite(@points) and if @nearby is some(nearby) { identical(nearby.points, @points) }

pub fn Searches.new(predictions: [Prediction], points: [Point], limit: Limit) -> Searches {
  proved require are_finite(points)
  claim result.is_for(predictions, points, limit)
  claim every at in 0..predictions.size { result.is_waiting(at) }

  Searches { predictions, points, limit, order: List.filled_by(predictions.size, at => at) }
}

// Does the next search, and returns its prediction's index, or none once all are done. It replaces
// the contents of `found` with the points that the prediction may take.
pub fn Searches.search_next(edit self, edit found: List<Neighbor>) -> Int? {
  claim @is_for(old @predictions, old @points, old @limit)
  claim if result is some(at) {
    0 <= at < @predictions.size and is_all_in_reach(found, @predictions[at], @points, @limit)
  }

  // No prediction is passed over.
  claim every at in 0..@predictions.size {
    if (old self).is_waiting(at) { result == at or (result is not none and @is_waiting(at)) }
  }

  if @done == @order.size { return none }
  if @nearby is none or @strips_left < 0 { @start_round() }

  nearby = @nearby else panic("a round has started")
  at = @order[@done]
  @strips_left -= find_in_reach(nearby, @predictions[at], @limit, edit found)
  @done += 1
  at
}

// The first round is usually the only one, so it takes the predictions as they come, with no sort.
fn Searches.start_round(edit self) {
  (predictions, limit) = (@predictions, @limit)
  if @done > 0 {
    @order[@done..].sort_by(at => search_limit(predictions[at], limit))
  }

  var narrowest = limit
  for at in @order[@done..] { narrowest = search_limit(predictions[at], narrowest) }

  @nearby = Nearby.new(@points, narrowest)
  @strips_left = strips_per_round * (predictions.size + @points.size)
}

// Replaces the contents of `found` with the points that a prediction may take. It returns how many
// strips it had to search.
fn find_in_reach(
  nearby: Nearby,
  predicted: Prediction,
  limit: Limit,
  edit found: List<Neighbor>,
) -> Size {
  claim is_all_in_reach(found, predicted, nearby.points, limit)

  radius = search_limit(predicted, limit)
  proof squares_keep_order(radius, limit)
  proof squares_keep_order(radius, max(predicted.own_limit, least_limit))
  strip_count = nearby.find_near(predicted.position, radius, edit found)
  if predicted.own_limit < least_limit {
    found.retain(
      each => is_within_tiny(predicted.position, nearby.points[each.index], predicted.own_limit)
    )
  }

  strip_count
}

// The lesser of the two limits, or the least that a search can have.
fn search_limit(predicted: Prediction, limit: Limit) -> Limit {
  if predicted.own_limit >= limit { limit } else { max(predicted.own_limit, least_limit) }
}
