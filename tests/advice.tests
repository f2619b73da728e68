// README.md's advice on settings, as functions that the tests of belts, jitter and merging follow.
//
// Each is one piece of that advice, so change the two together.

// `wide` would find a long-hidden blob, and `seen_limit` is the own limit of a track that was just
// seen.
pub fn advised_max_distance(wide: F64, seen_limit: F64, clearance: F64) -> F64 {
  if seen_limit < clearance { wide } else { 0.99 * clearance }
}

// In all that follows, `jitter` is the standard deviation on each axis.
pub fn advised_base_distance(jitter: F64, smoothing: F64 = 0.5, min_hits: Int = 3) -> F64 {
  jitter * if smoothing < 0.5 or min_hits < 3 { 15.0 } else { 10.0 }
}

// For blobs that keep to `initial_velocity`, but drop out or come in uneven frames.
pub fn advised_stray_speed(jitter: F64, shortest_gap: Int) -> F64 {
  5.0 * jitter / F64(shortest_gap)
}

pub fn advised_stickiness(jump: F64, step: F64, jitter: F64, smoothing: F64 = 0.5) -> F64 {
  jump + step + jitter * if smoothing < 0.5 { 10.0 } else { 5.0 }
}

// The least for `max_distance`, and for `base_distance` if that's set.
pub fn advised_merge_limit(stickiness: F64, smoothing: F64) -> F64 {
  stickiness * if smoothing > 0.5 { 2.0 } else { 4.0 / 3.0 }
}

// For blobs that can merge before they're announced.
pub fn advised_recent_frames(min_hits: Int, blob_count: Int) -> Int {
  blob_count * (min_hits - 1) + 1
}
