// What a track has done so far, in a fixed amount of memory.

part specs/history

import ./point { Point }
import ./tick { Tick, Time }

// It covers a track from its first detection to its last, so it includes the frames before the
// track was announced, and leaves out any that it was hidden for at the end.
pub data History {
  first_frame: Size,
  last_frame: Size,

  // The times of those two frames.
  first_time: Time,
  last_time: Time,

  // The number of frames in which it was detected.
  hits: Size,

  // Its smoothed positions in those two frames.
  first_position: Point,
  last_position: Point,

  // The length of the line through its smoothed position at each detection.
  path_length: F64,
}

pub fn start(now: Tick, position: Point) -> History {
  History {
    first_frame: now.frame,
    last_frame: now.frame,
    first_time: now.time,
    last_time: now.time,
    hits: 1,
    first_position: position,
    last_position: position,
    path_length: 0.0,
  }
}

pub fn add_hit(edit history: History, now: Tick, position: Point) {
  history.last_frame = now.frame
  history.last_time = now.time
  history.hits += 1
  history.path_length += (position - history.last_position).length()
  history.last_position = position
}
