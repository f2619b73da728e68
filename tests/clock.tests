// What a frame's time does, and which times are refused.

import blobs { BadPoint, BadTime, Frame, History, Point, Settings, Summary, Tracker }
import random
import ./helpers {
  eager, ids_of, last_frame, latest, lattice_points, lattice_settings, on_line, pairs, play_at,
}

test "a track moves and coasts by the time between frames, whenever they start" {
  start = each(0, 1_800_000_000_000_000_001)
  velocity = Point { x: 2.0, y: 0.0 }
  var tracker = Tracker.new(Settings { ..eager, initial_velocity: velocity })
  expect pairs(tracker.update_at(start, on_line([0.0]))) == [(1, 0)]
  expect pairs(tracker.update_at(start + 10, on_line([20.0]))) == [(1, 0)]

  seen = tracker.update_at(start + 40, on_line([80.0]))
  expect seen.number == 2 and seen.time == start + 40 and pairs(seen) == [(1, 0)]
  expect seen.tracks[0].position.x == 80.0 and seen.tracks[0].velocity == velocity

  hidden = tracker.update_at(start + 45, [])
  expect hidden.number == 3 and hidden.time == start + 45 and pairs(hidden) == [(1, none)]
  expect hidden.tracks[0].position.x == 90.0 and hidden.tracks[0].hidden_frames == 1

  history = History {
    first_frame: 0,
    last_frame: 2,
    first_time: start,
    last_time: start + 40,
    hits: 3,
    first_position: Point.zero(),
    last_position: Point { x: 80.0, y: 0.0 },
    path_length: 80.0,
  }

  expect tracker.finish().map(summary => summary.history) == [history]
}

test "a line is fitted against its detections' times" {
  (smoothing, x, speed) = each((0.5, 280.0 / 69.0, 58.0 / 69.0), (0.0, 4.0, 2.0 / 3.0))
  frame = last_frame(Settings { ..eager, smoothing }, [(0, [0.0]), (1, [2.0]), (4, [4.0])])
  expect frame.tracks[0].position.x.is_near(x, 1e-12)
  expect frame.tracks[0].velocity.x.is_near(speed, 1e-12)
}

test "a frame with a bad time or a bad point is refused, and the clock stays as it was" {
  var tracker = Tracker.new(eager)
  _ = tracker.update_at(5, on_line([0.0]))
  before = copy tracker
  for time in [5, 4, -1, latest + 1, Int.min_value(), Int.max_value()] {
    expect tracker.update_at(time, on_line([0.0])) fails BadTime(bad) and bad.time == time
  }

  for time in [5, 9] {
    expect tracker.update_at(time, on_line([F64.nan()])) fails BadPoint { index: 0 }
  }

  expect tracker == before
  untimed = tracker.update(on_line([0.0]))
  expect untimed.number == 1 and untimed.time == 6 and pairs(untimed) == [(1, 0)]

  _ = tracker.finish()
  restarted = tracker.update_at(2, on_line([0.0]))
  expect restarted.number == 2 and restarted.time == 2 and pairs(restarted) == [(2, 0)]
}

test "frames without a time count from 0, and carry on after finishing" {
  var tracker = Tracker.new(eager)
  _ = tracker.finish()
  expect tracker.update([]).time == 0 and tracker.update([]).time == 1
  expect tracker.update_at(1, []) fails BadTime { time: 1 }
  _ = tracker.update_at(70, [])
  _ = tracker.finish()
  expect tracker.update([]).time == 71
  expect tracker.update_at(3, []) fails BadTime { time: 3 }
}

test "a refused frame doesn't use up the clock's restart" {
  var tracker = Tracker.new(eager)
  _ = tracker.update_at(70, [])
  _ = tracker.finish()
  expect tracker.update_at(each(-1, latest + 1), []) fails BadTime { .. }
  expect tracker.update_at(50, on_line([F64.nan()])) fails BadPoint { index: 0 }
  expect tracker.update_at(0, []).time == 0
}

test "a frame without a time is accepted even after the latest time" {
  var tracker = Tracker.new(eager)
  _ = tracker.update_at(latest, on_line([0.0]))
  frame = tracker.update(on_line([0.0]))
  expect frame.time == latest + 1 and pairs(frame) == [(1, 0)]
  expect tracker.update_at(each(latest, latest + 2), []) fails BadTime { .. }
}

test "a frame without a time moves the clock by just 1, which can give a wild velocity" {
  var tracker = Tracker.new(eager)
  _ = tracker.update_at(0, on_line([0.0]))
  expect tracker.update(on_line([1.0])).time == 1

  frame = tracker.update_at(33_000_000, on_line([2.0]))
  expect pairs(frame) == [(1, none), (2, 0)] and frame.tracks[1].is_new
  expect frame.tracks.map(track => track.position.x) == [33_000_000.0, 2.0]
}

test "an empty frame's time shuts out an earlier frame that's still on its way" {
  var tracker = Tracker.new(eager)
  _ = tracker.update_at(190, on_line([0.0]))
  _ = tracker.update_at(200, [])
  expect tracker.update_at(195, on_line([0.0])) fails BadTime { time: 195 }
  expect pairs(tracker.update_at(201, on_line([0.0]))) == [(1, 0)]
}

test "one wildly late time shuts out the real ones until finishing" {
  var tracker = Tracker.new(eager)
  for time in [0, 1_000_000_000_000] { _ = tracker.update_at(time, on_line([0.0])) }
  for time in [20, 30] {
    expect tracker.update_at(time, on_line([0.0])) fails BadTime(bad) and bad.time == time
  }

  ended = tracker.finish()
  expect ids_of(ended) == [1]
  expect ended[0].history.hits == 2 and ended[0].history.last_time == 1_000_000_000_000
  frame = tracker.update_at(40, on_line([0.0]))
  expect frame.number == 2 and pairs(frame) == [(2, 0)] and frame.tracks[0].is_new
}

test "hits and misses are counted in frames, however far apart" {
  settings = Settings { ..eager, min_hits: 2, recent_frames: 2, max_hidden_frames: 1 }
  frames = play_at(settings, [(0, [0.0]), (latest / 2, [0.0]), (latest - 1, []), (latest, [])])
  expect frames.map(pairs) == [[], [(1, 0)], [(1, none)], []]
  expect frames[2].tracks[0].hidden_frames == 1 and frames[3].ended.size == 1
}

fn shifted(summaries: [Summary], shift: Int) -> List<Summary> {
  summaries.map(summary => {
    var later = summary
    later.history.first_time += shift
    later.history.last_time += shift
    later
  })
}

test "adding the same amount to every time changes nothing but the times" (seed: Int) {
  var rng = random.new(seed), time = 0
  shift = each(1, 1_800_000_000_000_000_001, 3_999_999_999_999_999_000)
  settings = Settings {
    ..lattice_settings,
    min_hits: 1 + rng.below(3),
    stickiness: F64(rng.below(3)),
  }

  var early = Tracker.new(settings), late = Tracker.new(settings)
  for number in 0..30 {
    points = lattice_points(edit rng)
    (frame, late_frame) = if number > 0 and rng.chance(0.3) {
      (early.update(points), late.update(points))
    } else {
      (early.update_at(time, points), late.update_at(time + shift, points))
    }

    expect late_frame
      == Frame { ..frame, time: frame.time + shift, ended: shifted(frame.ended, shift) }
    time = frame.time + 1 + rng.below(5)
    if rng.chance(0.05) {
      expect late.finish() == shifted(early.finish(), shift)
      time = rng.below(100)
    }
  }

  expect late.finish() == shifted(early.finish(), shift)
}

expect "{BadTime { time: 4 }}"
  == "time 4 has to be from 0 to 4e18, and later than the previous frame's"
