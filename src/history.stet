// What a track has done so far, in a fixed amount of memory.

import ./point { Point }
import ./tick { Tick, Time }

// It covers a track from its first detection to its last, so it includes the frames before the
// track was announced, and leaves out any that it was hidden for at the end.
pub data History {
  first_frame: Size,
  last_frame: Size,

  // The times of those two frames.
  first_time: Time,
  last_time: Time,

  // The number of frames in which it was detected.
  hits: Size,

  // Its smoothed positions in those two frames.
  first_position: Point,
  last_position: Point,

  // The length of the line through its smoothed position at each detection.
  path_length: F64,
}

pub fn start(now: Tick, position: Point) -> History {
  History {
    first_frame: now.frame,
    last_frame: now.frame,
    first_time: now.time,
    last_time: now.time,
    hits: 1,
    first_position: position,
    last_position: position,
    path_length: 0.0,
  }
}

pub fn add_hit(edit history: History, now: Tick, position: Point) {
  history.last_frame = now.frame
  history.last_time = now.time
  history.hits += 1
  history.path_length += (position - history.last_position).length()
  history.last_position = position
}

// It covers just one detection.
internal spec fn History.is_only(self, now: Tick, position: Point) -> Bool {
  @first_frame == now.frame
    and @last_frame == now.frame
    and @first_time == now.time
    and @last_time == now.time
    and @hits == 1
    and identical(@first_position, position)
    and identical(@last_position, position)
    and @path_length == 0.0
}

// It covers what `before` does, and one more detection.
internal spec fn History.extends(self, before: History, now: Tick, position: Point) -> Bool {
  @first_frame == before.first_frame
    and @last_frame == now.frame
    and @first_time == before.first_time
    and @last_time == now.time
    and @hits == before.hits + 1
    and identical(@first_position, before.first_position)
    and identical(@last_position, position)
    and identical(@path_length, before.path_length + (position - before.last_position).length())
}
