// What a frame's time does. The limit is 10 and `min_hits` is 1, unless a test says otherwise.

import blobs { BadPoint, BadTime, Frame, History, Point, Settings, Tracker }
import ./helpers { eager, ids_of, last_frame, latest, on_line, pairs, play_at }

test "a track moves and coasts by the time between frames, whenever they start" {
  start = each(0, 1_800_000_000_000_000_001)
  velocity = Point { x: 2.0, y: 0.0 }
  var tracker = Tracker.new(Settings { ..eager, initial_velocity: velocity })
  expect pairs(tracker.update_at(start, on_line([0.0]))) == [(1, 0)]
  expect pairs(tracker.update_at(start + 10, on_line([20.0]))) == [(1, 0)]

  seen = tracker.update_at(start + 40, on_line([80.0]))
  expect seen.number == 2 and seen.time == start + 40 and pairs(seen) == [(1, 0)]
  expect seen.tracks[0].position.x == 80.0 and seen.tracks[0].velocity == velocity

  hidden = tracker.update_at(start + 45, [])
  expect hidden.number == 3 and hidden.time == start + 45 and pairs(hidden) == [(1, none)]
  expect hidden.tracks[0].position.x == 90.0 and hidden.tracks[0].hidden_frames == 1

  history = History {
    first_frame: 0,
    last_frame: 2,
    first_time: start,
    last_time: start + 40,
    hits: 3,
    first_position: Point.zero(),
    last_position: Point { x: 80.0, y: 0.0 },
    path_length: 80.0,
  }

  expect tracker.finish().map(summary => summary.history) == [history]
}

test "a line is fitted against its detections' times" {
  (smoothing, x, speed) = each((0.5, 280.0 / 69.0, 58.0 / 69.0), (0.0, 4.0, 2.0 / 3.0))
  frame = last_frame(Settings { ..eager, smoothing }, [(0, [0.0]), (1, [2.0]), (4, [4.0])])
  expect frame.tracks[0].position.x.is_near(x, 1e-12)
  expect frame.tracks[0].velocity.x.is_near(speed, 1e-12)
}

test "a frame with a bad time or a bad point is refused, and the clock stays as it was" {
  var tracker = Tracker.new(eager)
  _ = tracker.update_at(5, on_line([0.0]))
  before = copy tracker
  for time in [5, 4, -1, latest + 1, Int.min_value(), Int.max_value()] {
    expect tracker.update_at(time, on_line([0.0])) fails BadTime(bad) and bad.time == time
  }

  for time in [5, 9] {
    expect tracker.update_at(time, on_line([F64.nan()])) fails BadPoint { index: 0 }
  }

  expect tracker == before
  untimed = tracker.update(on_line([0.0]))
  expect untimed.number == 1 and untimed.time == 6 and pairs(untimed) == [(1, 0)]

  _ = tracker.finish()
  restarted = tracker.update_at(2, on_line([0.0]))
  expect restarted.number == 2 and restarted.time == 2 and pairs(restarted) == [(2, 0)]
}

test "frames without a time count from 0, and carry on after finishing" {
  var tracker = Tracker.new(eager)
  _ = tracker.finish()
  expect tracker.update([]).time == 0 and tracker.update([]).time == 1
  expect tracker.update_at(1, []) fails BadTime { time: 1 }
  _ = tracker.update_at(70, [])
  _ = tracker.finish()
  expect tracker.update([]).time == 71
  expect tracker.update_at(3, []) fails BadTime { time: 3 }
}

test "a refused frame doesn't use up the clock's restart" {
  var tracker = Tracker.new(eager)
  _ = tracker.update_at(70, [])
  _ = tracker.finish()
  expect tracker.update_at(each(-1, latest + 1), []) fails BadTime { .. }
  expect tracker.update_at(50, on_line([F64.nan()])) fails BadPoint { index: 0 }
  expect tracker.update_at(0, []).time == 0
}

test "a frame without a time is accepted even after the latest time" {
  var tracker = Tracker.new(eager)
  _ = tracker.update_at(latest, on_line([0.0]))
  frame = tracker.update(on_line([0.0]))
  expect frame.time == latest + 1 and pairs(frame) == [(1, 0)]
  expect tracker.update_at(each(latest, latest + 2), []) fails BadTime { .. }
}

test "a frame without a time moves the clock by just 1, which can give a wild velocity" {
  var tracker = Tracker.new(eager)
  _ = tracker.update_at(0, on_line([0.0]))
  expect tracker.update(on_line([1.0])).time == 1

  frame = tracker.update_at(33_000_000, on_line([2.0]))
  expect pairs(frame) == [(1, none), (2, 0)] and frame.tracks[1].is_new
  expect frame.tracks.map(track => track.position.x) == [33_000_000.0, 2.0]
}

test "an empty frame's time shuts out an earlier frame that's still on its way" {
  var tracker = Tracker.new(eager)
  _ = tracker.update_at(190, on_line([0.0]))
  _ = tracker.update_at(200, [])
  expect tracker.update_at(195, on_line([0.0])) fails BadTime { time: 195 }
  expect pairs(tracker.update_at(201, on_line([0.0]))) == [(1, 0)]
}

test "one wildly late time shuts out the real ones until finishing" {
  var tracker = Tracker.new(eager)
  for time in [0, 1_000_000_000_000] { _ = tracker.update_at(time, on_line([0.0])) }
  for time in [20, 30] {
    expect tracker.update_at(time, on_line([0.0])) fails BadTime(bad) and bad.time == time
  }

  ended = tracker.finish()
  expect ids_of(ended) == [1]
  expect ended[0].history.hits == 2 and ended[0].history.last_time == 1_000_000_000_000
  frame = tracker.update_at(40, on_line([0.0]))
  expect frame.number == 2 and pairs(frame) == [(2, 0)] and frame.tracks[0].is_new
}

test "hits and misses are counted in frames, however far apart" {
  settings = Settings { ..eager, min_hits: 2, recent_frames: 2, max_hidden_frames: 1 }
  frames = play_at(settings, [(0, [0.0]), (latest / 2, [0.0]), (latest - 1, []), (latest, [])])
  expect frames.map(pairs) == [[], [(1, 0)], [(1, none)], []]
  expect frames[2].tracks[0].hidden_frames == 1 and frames[3].ended.size == 1
}

const brief = Settings { ..eager, max_hidden_time: 50 }

test "a track lasts for exactly max_hidden_time after its last detection" {
  start = each(0, latest - 51)
  on_time = last_frame(brief, [(start, [0.0]), (start + 50, [0.0])])
  expect pairs(on_time) == [(1, 0)] and on_time.ended.is_empty()

  between: List<(Int, List<F64>)> = each([], [(start + 30, [])])
  late = last_frame(brief, [(start, [0.0])] + between + [(start + 51, [0.0])])
  expect ids_of(late.ended) == [1] and pairs(late) == [(2, 0)] and late.tracks[0].is_new
}

test "a tentative track ends by time too, with no summary" {
  var tracker = Tracker.new(Settings { ..brief, min_hits: 2 })
  for time in [0, 51] {
    frame = tracker.update_at(time, on_line([0.0]))
    expect frame.tracks.is_empty() and frame.ended.is_empty()
  }

  expect pairs(tracker.update_at(52, on_line([0.0]))) == [(1, 0)]
  expect tracker.finish()[0].history.first_time == 51
}

test "a track that ends by time doesn't compete for a point" {
  frames: List<(Int, List<F64>)> = [(0, [0.0, 6.0]), (40, [6.0]), (60, [1.0])]
  frame = last_frame(brief, frames)
  expect ids_of(frame.ended) == [1] and frame.ended[0].history.last_time == 0
  expect pairs(frame) == [(2, 0)]
  expect pairs(last_frame(eager, frames)) == [(1, 0), (2, none)]
}

test "max_hidden_frames still applies, and a track that's over both limits ends once" {
  settings = Settings { ..brief, max_hidden_frames: 1 }
  frames = play_at(settings, [(0, [0.0]), (1, []), (each(2, 51), []), (99, [])])
  expect frames.map(frame => ids_of(frame.ended)) == [[], [], [1], []]
}

test "no gap is longer than the largest max_hidden_time" {
  settings = Settings { ..eager, max_hidden_time: Int.max_value() }
  expect pairs(last_frame(settings, [(1, [0.0]), (latest, [0.0])])) == [(1, 0)]
}

test "taps on two nearby keys of a panel that's silent while idle are separate tracks" {
  taps = List<(Int, List<F64>)>.filled_by(300, at => {
    tap = at / 3
    (1000 * tap + 8 * (at % 3), [6.0 * F64(tap % 2)])
  })

  frames = play_at(Settings { ..brief, min_hits: 3 }, taps)
  for tap in 0..100 { expect pairs(frames[3 * tap + 2]) == [(tap + 1, 0)] }
}

// A blob is still until time 190, and moves by 8 in each frame from time 100,190. It returns the
// frames after the pause.
fn after_long_pause(max_hidden_time: Int?) -> List<Frame> {
  still = List<(Int, List<F64>)>.filled_by(20, at => (10 * at, [0.0]))
  moving = List<(Int, List<F64>)>.filled_by(10, at => (100_190 + 10 * at, [8.0 * F64(at)]))
  play_at(Settings { max_distance: 15.0, max_hidden_time }, still + moving)[20..]
}

test "a track that lives through a long pause is slow to learn a new velocity" {
  frames = after_long_pause(none)
  for frame in frames[..6] { expect pairs(frame) == [(1, 0)] }
  for frame in frames[6..8] { expect pairs(frame) == [(1, none)] }
  for frame in frames[8..] { expect pairs(frame) == [(1, none), (2, 0)] }
  expect frames[8].tracks[1].is_new and frames[8].tracks[1].position.x == 64.0
}

test "max_hidden_time ends a track in a long pause, and a new one follows the blob" {
  frames = after_long_pause(100)
  expect frames[0].time == 100_190 and ids_of(frames[0].ended) == [1]
  expect frames[0].ended[0].history.hits == 20 and frames[0].ended[0].history.last_time == 190
  for frame in frames[..2] { expect frame.tracks.is_empty() }
  for frame in frames[2..] { expect pairs(frame) == [(2, 0)] }
  expect frames[2].tracks[0].is_new and frames[2].tracks[0].position.x == 16.0
}

const growing = Settings { ..eager, base_distance: 2.0, stray_speed: 0.5 }

test "a track's limit grows from its last detection, up to max_distance" {
  expect pairs(last_frame(growing, [(0, [0.0]), (4, [4.0])])) == [(1, 0)]
  expect pairs(last_frame(growing, [(0, [0.0]), (100, [10.0])])) == [(1, 0)]
  expect pairs(last_frame(growing, [(0, [0.0]), (3, []), (6, [5.0])])) == [(1, 0)]
  expect pairs(last_frame(growing, [(0, [0.0]), (4, [4.5])])) == [(1, none), (2, 0)]
  expect pairs(last_frame(growing, [(0, [0.0]), (100, [10.5])])) == [(1, none), (2, 0)]
}

test "a track that can't reach a point leaves it to a farther one that can" {
  settings = Settings { ..growing, stickiness: 10.0 }
  frame = last_frame(settings, [(0, [0.0, 7.0]), (9, [0.0]), (10, [3.0])])
  expect pairs(frame) == [(1, none), (2, 0)]
}

test "a track's own limit is measured from its predicted position" {
  settings = Settings { ..growing, initial_velocity: Point { x: 5.0, y: 0.0 } }
  expect pairs(last_frame(settings, [(0, [0.0]), (4, [0.0, 24.0])])) == [(1, 1), (2, 0)]
}

test "a tentative track has its own limit too" {
  settings = Settings { ..growing, min_hits: 2 }
  expect pairs(last_frame(settings, [(0, [0.0]), (4, [4.0])])) == [(1, 0)]
  expect pairs(last_frame(settings, [(0, [0.0]), (4, [4.5])])).is_empty()
}

// Moving all three tracks along costs 192. A miss costs 200, but would cost 128 if it were priced
// by their own limit.
test "a miss is still priced by max_distance" {
  settings = Settings { ..eager, base_distance: 1.0, stray_speed: 7.0 }
  expect pairs(last_frame(settings, [(0, [0.0, 8.0, 16.0]), (1, [8.0, 16.0, 24.0])]))
    == [(1, 0), (2, 1), (3, 2)]
}

test "stray_speed has no effect without base_distance, and can't pass max_distance with it" {
  base_distance = each(none, some(0.0))
  stray_speed = if base_distance is none { 0.001 } else { 1e100 }
  settings = Settings { ..eager, base_distance, stray_speed }
  time = each(1, latest)
  expect pairs(last_frame(settings, [(0, [0.0]), (time, [10.0])])) == [(1, 0)]
  expect pairs(last_frame(settings, [(0, [0.0]), (time, [10.5])])) == [(1, none), (2, 0)]
}

test "with a limit of 0, a track only takes a point that's just where it was predicted" {
  settings = Settings { ..eager, base_distance: 0.0 }
  expect pairs(last_frame(settings, [(0, [0.0]), (9, [0.0])])) == [(1, 0)]
  expect pairs(last_frame(settings, [(0, [0.0]), (9, [1e-200])])) == [(1, none), (2, 0)]
}

expect "{BadTime { time: 4 }}"
  == "time 4 has to be from 0 to 4e18, and later than the previous frame's"
