// What a track has done so far, in a fixed amount of memory.

import ./point { Point }

// It covers a track from its first detection to its last, so it includes the frames before the
// track was announced, and leaves out any that it was hidden for at the end.
pub data History {
  first_frame: Size,
  last_frame: Size,

  // The number of frames in which it was detected.
  hits: Size,

  // Its smoothed positions in those two frames.
  first_position: Point,
  last_position: Point,

  // The length of the line through its smoothed position at each detection.
  path_length: F64,
}

pub fn start(frame: Size, position: Point) -> History {
  History {
    first_frame: frame,
    last_frame: frame,
    hits: 1,
    first_position: position,
    last_position: position,
    path_length: 0.0,
  }
}

pub fn add_hit(edit history: History, frame: Size, position: Point) {
  history.last_frame = frame
  history.hits += 1
  history.path_length += (position - history.last_position).length()
  history.last_position = position
}

// It covers just one detection.
pub spec fn History.is_only(self, frame: Size, position: Point) -> Bool {
  @first_frame == frame
    and @last_frame == frame
    and @hits == 1
    and identical(@first_position, position)
    and identical(@last_position, position)
    and @path_length == 0.0
}

// It covers what `before` does, and one more detection.
pub spec fn History.extends(self, before: History, frame: Size, position: Point) -> Bool {
  @first_frame == before.first_frame
    and @last_frame == frame
    and @hits == before.hits + 1
    and identical(@first_position, before.first_position)
    and identical(@last_position, position)
    and identical(@path_length, before.path_length + (position - before.last_position).length())
}
