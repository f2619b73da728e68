// How far a track can reach, and how long it can go unseen.

import blobs { Frame, Point, Settings, Track, Tracker }
import random
import ./helpers {
  eager, ids_of, last_frame, latest, lattice_points, lattice_settings, on_line, pairs, play_at,
}

test "a jump past the limit starts another track" {
  var tracker = Tracker.new(eager)
  _ = tracker.update(on_line([0.0]))
  expect pairs(tracker.update(on_line([10.5]))) == [(1, none), (2, 0)]
}

const growing = Settings { ..eager, base_distance: 2.0, stray_speed: 0.5 }

test "a track's limit grows from its last detection, up to max_distance" {
  expect pairs(last_frame(growing, [(0, [0.0]), (4, [4.0])])) == [(1, 0)]
  expect pairs(last_frame(growing, [(0, [0.0]), (100, [10.0])])) == [(1, 0)]
  expect pairs(last_frame(growing, [(0, [0.0]), (3, []), (6, [5.0])])) == [(1, 0)]
  expect pairs(last_frame(growing, [(0, [0.0]), (4, [4.5])])) == [(1, none), (2, 0)]
  expect pairs(last_frame(growing, [(0, [0.0]), (100, [10.5])])) == [(1, none), (2, 0)]
}

test "a track that can't reach a point leaves it to a farther one that can" {
  settings = Settings { ..growing, stickiness: 10.0 }
  frame = last_frame(settings, [(0, [0.0, 7.0]), (9, [0.0]), (10, [3.0])])
  expect pairs(frame) == [(1, none), (2, 0)]
}

test "a track's own limit is measured from its predicted position" {
  settings = Settings { ..growing, initial_velocity: Point { x: 5.0, y: 0.0 } }
  expect pairs(last_frame(settings, [(0, [0.0]), (4, [0.0, 24.0])])) == [(1, 1), (2, 0)]
}

test "a tentative track has its own limit too" {
  settings = Settings { ..growing, min_hits: 2 }
  expect pairs(last_frame(settings, [(0, [0.0]), (4, [4.0])])) == [(1, 0)]
  expect pairs(last_frame(settings, [(0, [0.0]), (4, [4.5])])).is_empty()
}

// Moving all three tracks along costs 192. A miss costs 200, but would cost 128 if it were priced
// by their own limit.
test "a miss is priced by max_distance, and not by a track's own limit" {
  settings = Settings { ..eager, base_distance: 1.0, stray_speed: 7.0 }
  expect pairs(last_frame(settings, [(0, [0.0, 8.0, 16.0]), (1, [8.0, 16.0, 24.0])]))
    == [(1, 0), (2, 1), (3, 2)]
}

test "stray_speed has no effect without base_distance, and can't pass max_distance with it" {
  base_distance = each(none, some(0.0))
  stray_speed = if base_distance is none { 0.001 } else { 1e100 }
  settings = Settings { ..eager, base_distance, stray_speed }
  time = each(1, latest)
  expect pairs(last_frame(settings, [(0, [0.0]), (time, [10.0])])) == [(1, 0)]
  expect pairs(last_frame(settings, [(0, [0.0]), (time, [10.5])])) == [(1, none), (2, 0)]
}

test "with a limit of 0, a track only takes a point that's just where it was predicted" {
  settings = Settings { ..eager, base_distance: 0.0 }
  expect pairs(last_frame(settings, [(0, [0.0]), (9, [0.0])])) == [(1, 0)]
  expect pairs(last_frame(settings, [(0, [0.0]), (9, [1e-200])])) == [(1, none), (2, 0)]
}

const brief = Settings { ..eager, max_hidden_time: 50 }

test "a track lasts for exactly max_hidden_time after its last detection" {
  start = each(0, latest - 51)
  on_time = last_frame(brief, [(start, [0.0]), (start + 50, [0.0])])
  expect pairs(on_time) == [(1, 0)] and on_time.ended.is_empty()

  between: List<(Int, List<F64>)> = each([], [(start + 30, [])])
  late = last_frame(brief, [(start, [0.0])] + between + [(start + 51, [0.0])])
  expect ids_of(late.ended) == [1] and pairs(late) == [(2, 0)] and late.tracks[0].is_new
}

test "a tentative track ends by time too, with no summary" {
  var tracker = Tracker.new(Settings { ..brief, min_hits: 2 })
  for time in [0, 51] {
    frame = tracker.update_at(time, on_line([0.0]))
    expect frame.tracks.is_empty() and frame.ended.is_empty()
  }

  expect pairs(tracker.update_at(52, on_line([0.0]))) == [(1, 0)]
  expect tracker.finish()[0].history.first_time == 51
}

test "a track that ends by time doesn't compete for a point" {
  frames: List<(Int, List<F64>)> = [(0, [0.0, 6.0]), (40, [6.0]), (60, [1.0])]
  frame = last_frame(brief, frames)
  expect ids_of(frame.ended) == [1] and frame.ended[0].history.last_time == 0
  expect pairs(frame) == [(2, 0)]
  expect pairs(last_frame(eager, frames)) == [(1, 0), (2, none)]
}

test "max_hidden_frames applies beside max_hidden_time, and a track that's over both ends once" {
  settings = Settings { ..brief, max_hidden_frames: 1 }
  frames = play_at(settings, [(0, [0.0]), (1, []), (each(2, 51), []), (99, [])])
  expect frames.map(frame => ids_of(frame.ended)) == [[], [], [1], []]
}

test "no gap is longer than the largest max_hidden_time" {
  settings = Settings { ..eager, max_hidden_time: Int.max_value() }
  expect pairs(last_frame(settings, [(1, [0.0]), (latest, [0.0])])) == [(1, 0)]
}

test "taps on two nearby keys of a panel that's silent while idle are separate tracks" {
  taps = List<(Int, List<F64>)>.filled_by(300, at => {
    tap = at / 3
    (1000 * tap + 8 * (at % 3), [6.0 * F64(tap % 2)])
  })

  frames = play_at(Settings { ..brief, min_hits: 3 }, taps)
  for tap in 0..100 { expect pairs(frames[3 * tap + 2]) == [(tap + 1, 0)] }
}

// A blob is still until time 190, and moves by 8 in each frame from time 100,190. It returns the
// frames after the pause.
fn after_long_pause(max_hidden_time: Int?) -> List<Frame> {
  still = List<(Int, List<F64>)>.filled_by(20, at => (10 * at, [0.0]))
  moving = List<(Int, List<F64>)>.filled_by(10, at => (100_190 + 10 * at, [8.0 * F64(at)]))
  play_at(Settings { max_distance: 15.0, max_hidden_time }, still + moving)[20..]
}

test "a track that lives through a long pause is slow to learn a new velocity" {
  frames = after_long_pause(none)
  for frame in frames[..6] { expect pairs(frame) == [(1, 0)] }
  for frame in frames[6..8] { expect pairs(frame) == [(1, none)] }
  for frame in frames[8..] { expect pairs(frame) == [(1, none), (2, 0)] }
  expect frames[8].tracks[1].is_new and frames[8].tracks[1].position.x == 64.0
}

test "max_hidden_time ends a track in a long pause, and a new one follows the blob" {
  frames = after_long_pause(100)
  expect frames[0].time == 100_190 and ids_of(frames[0].ended) == [1]
  expect frames[0].ended[0].history.hits == 20 and frames[0].ended[0].history.last_time == 190
  for frame in frames[..2] { expect frame.tracks.is_empty() }
  for frame in frames[2..] { expect pairs(frame) == [(2, 0)] }
  expect frames[2].tracks[0].is_new and frames[2].tracks[0].position.x == 16.0
}

test "no track takes a point beyond its own limit, and each ends just when it's due" (seed: Int) {
  var rng = random.new(seed)
  var tracker = Tracker.new(Settings { ..lattice_settings, max_hidden_frames: 99 })
  var live = Map<Int, Track>(), seen_at = Map<Int, Int>(), time = 0
  for _ in 0..30 {
    (elapsed, points) = (1 + rng.below(7), lattice_points(edit rng))
    time += elapsed
    frame = tracker.update_at(time, points)
    expect ids_of(frame.ended) == live.keys().filter(id => time - seen_at[id] > 6)

    for track in frame.tracks {
      index = track.detection else continue
      unseen = time - (seen_at.put(track.id, time) else continue)
      before = live[track.id]
      distance = (before.position + before.velocity * F64(elapsed) - points[index]).length()
      expect unseen <= 6 and distance <= min(1.0 + 0.5 * F64(unseen), 4.0)
    }

    live = Map.of(frame.tracks, track => (Int(track.id), track))
  }
}
