// All that the pairing needs to know about a track.

import ./point { Point }

// Where a track is expected in this frame. If it's announced and gets no point, that costs
// `stickiness` squared extra. The tracks of a frame that have any stickiness all have the same.
// `own_limit` can make its reach shorter than the frame's limit, but doesn't change any cost.
pub data Prediction {
  position: Point,
  is_announced: Bool,
  stickiness: F64 = 0.0,
  own_limit: F64 = F64.infinity(),
}
