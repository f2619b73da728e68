// Says which settings are in range.

part of settings

// The numbers are written out again here, so that a slip in `Limit` or `Smoothing` would show.
pub spec fn Settings.is_in_range(self) -> Bool {
  1e-100 <= @max_distance <= 1e100
    and 1 <= @min_hits <= @recent_frames
    and @max_hidden_frames >= 0
    and 0.0 <= @smoothing <= 1.0
    and -1e100 <= @initial_velocity.x <= 1e100
    and -1e100 <= @initial_velocity.y <= 1e100
    and 0.0 <= @stickiness <= @max_distance
    and (if @max_hidden_time is some(time) { time >= 1 })
    and (if @base_distance is some(base) { 0.0 <= base <= @max_distance })
    and 0.0 <= @stray_speed <= 1e100
}
