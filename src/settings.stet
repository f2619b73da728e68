// The choices that a user makes about a tracker.

part specs/settings

import ./motion { Smoothing }
import ./point { Limit, Point }

// Distances are in the points' own units, and times are in the frames' own.
pub data Settings {
  // The farthest that a detection can be from a track's predicted position and still join it.
  max_distance: F64,

  // A track is announced once it has been detected in `min_hits` of its last `recent_frames`.
  min_hits: Int = 3,
  recent_frames: Int = 5,

  // How many frames in a row a track can go undetected. It ends if it misses one more.
  max_hidden_frames: Int = 5,

  // From 0, which follows the detections exactly, to 1, which fits one straight line to them all.
  smoothing: F64 = 0.5,

  // How far a track is assumed to move per unit of time until its second detection, such as at the
  // speed of a belt.
  initial_velocity: Point = Point { x: 0.0, y: 0.0 },

  // A hidden track only wins a point from an announced one that was just seen if its squared
  // distance is less by this much squared. That keeps a merged blob under one identifier.
  stickiness: F64 = 0.0,

  // How long a track can go without a detection. It ends in the first frame that's later than that.
  max_hidden_time: Int? = none,

  // If `base_distance` is set, each track has its own limit: that, plus `stray_speed` times the
  // time since its last detection, but never more than `max_distance`.
  base_distance: F64? = none,
  stray_speed: F64 = 0.0,
}

// Names the setting that's out of range.
pub table BadSetting | rule: Str {
  max_distance       | "from 1e-100 to 1e100"
  min_hits           | "at least 1"
  recent_frames      | "at least min_hits"
  max_hidden_frames  | "at least 0"
  smoothing          | "from 0 to 1"
  initial_velocity   | "from -1e100 to 1e100 on each axis"
  stickiness         | "from 0 to max_distance"
  max_hidden_time    | "at least 1"
  base_distance      | "from 0 to max_distance"
  stray_speed        | "from 0 to 1e100"
}

pub BadSetting is Shown {
  fn text(self) -> Text { "{@name} has to be {@rule}" }
}

// The limits on distance and velocity keep every position finite, wherever the points are.
pub fn Settings.problem(self) -> BadSetting? {
  claim (result is none) == @is_in_range()

  if Limit.of(@max_distance) is none { return :max_distance }
  if @min_hits < 1 { return :min_hits }
  if @recent_frames < @min_hits { return :recent_frames }
  if @max_hidden_frames < 0 { return :max_hidden_frames }
  if Smoothing.of(@smoothing) is none { return :smoothing }
  if not (@initial_velocity.x.abs() <= 1e100 and @initial_velocity.y.abs() <= 1e100) {
    return :initial_velocity
  }

  if not (0.0 <= @stickiness <= @max_distance) { return :stickiness }
  if @max_hidden_time is some(time) and time < 1 { return :max_hidden_time }
  if @base_distance is some(base) and not (0.0 <= base <= @max_distance) { return :base_distance }
  if not (0.0 <= @stray_speed <= 1e100) { return :stray_speed }
  none
}
