// Choosing the next track's number.

import blobs { BadId, BadPoint, BadTime, Frame, Settings, Summary, Track, Tracker }
import random
import ./helpers { eager, ids_of, lattice_points, lattice_settings, new_ids, on_line }

const highest = 4_000_000_000_000_000_000

test "tracks count up from the number, and a second tracker can carry on from the first" {
  var tracker = Tracker.new(eager)
  tracker.set_next_id(5001)
  frame = tracker.update(on_line([0.0, 50.0]))
  expect frame.number == 0 and new_ids(frame) == [5001, 5002]
  expect frame.tracks.map(track => track.position.x) == [0.0, 50.0]
  expect tracker.next_id == 5003

  var second = Tracker.new(eager)
  second.set_next_id(tracker.next_id)
  expect new_ids(second.update(on_line([0.0]))) == [5003]
}

test "a track that's already announced keeps its identifier, in its summary too" {
  var tracker = Tracker.new(eager)
  expect new_ids(tracker.update(on_line([0.0]))) == [1]
  tracker.set_next_id(200)
  frame = tracker.update(on_line([0.0, 50.0]))
  expect frame.number == 1 and frame.time == 1
  expect frame.tracks.map(track => (Int(track.id), track.is_new)) == [(1, false), (200, true)]
  expect new_ids(tracker.update(on_line([0.0, 50.0, 90.0]))) == [201]

  ended = tracker.finish()
  expect ids_of(ended) == [1, 200, 201]
  expect ended.map(summary => Int(summary.history.hits)) == [3, 2, 1]
}

test "a track that's still tentative gets the number" {
  var tracker = Tracker.new(Settings { ..eager, min_hits: 3 })
  for _ in 0..2 { expect tracker.update(on_line([0.0])).tracks.is_empty() }
  tracker.set_next_id(70)
  expect new_ids(tracker.update(on_line([0.0]))) == [70]

  ended = tracker.finish()
  expect ids_of(ended) == [70] and ended[0].history.first_frame == 0 and ended[0].history.hits == 3
}

test "a mistyped number can be replaced until a track is announced under it" {
  var tracker = Tracker.new(eager)
  expect new_ids(tracker.update(on_line([0.0]))) == [1]
  tracker.set_next_id(9000)
  expect new_ids(tracker.update(on_line([0.0]))).is_empty()
  id = each(900, 2, 90_000)
  tracker.set_next_id(id)
  expect new_ids(tracker.update(on_line([0.0, 50.0]))) == [id]
}

test "the number waits through finishing and a refused frame" {
  var tracker = Tracker.new(eager)
  expect new_ids(tracker.update(on_line([0.0]))) == [1]
  tracker.set_next_id(300)
  expect ids_of(tracker.finish()) == [1]
  expect tracker.update(on_line([F64.nan()])) fails BadPoint { index: 0 }
  frame = tracker.update(on_line([0.0]))
  expect frame.number == 1 and new_ids(frame) == [300]
}

test "a number that's out of range is refused, and changes nothing" {
  var tracker = Tracker.new(eager)
  tracker.set_next_id(40)
  before = copy tracker
  for id in [0, -1, highest + 1, Int.min_value(), Int.max_value()] {
    expect tracker.set_next_id(id) fails BadId(bad) and bad.id == id
  }

  expect tracker == before
  expect new_ids(tracker.update(on_line([0.0]))) == [40]
}

test "identifiers count on past the highest number that can be set" {
  var tracker = Tracker.new(eager)
  tracker.set_next_id(highest)
  expect new_ids(tracker.update(on_line([0.0, 50.0]))) == [highest, highest + 1]
  expect tracker.set_next_id(each(highest, highest + 2)) fails BadId { .. }
  expect new_ids(tracker.update(on_line([0.0, 50.0, 90.0]))) == [highest + 2]
}

test "setting the number doesn't move the clock" {
  var tracker = Tracker.new(Settings { ..eager, max_hidden_time: 50 })
  expect new_ids(tracker.update_at(0, on_line([0.0]))) == [1]
  tracker.set_next_id(25)
  expect tracker.update_at(0, on_line([0.0])) fails BadTime { time: 0 }
  frame = tracker.update_at(51, on_line([0.0]))
  expect ids_of(frame.ended) == [1] and new_ids(frame) == [25]
}

// 2 and 99 were skipped, but counting up from either would reach 100.
test "a number that could lead to a used identifier is refused, even after its track has ended" {
  var tracker = Tracker.new(Settings { ..eager, max_hidden_frames: 0 })
  _ = tracker.update(on_line([0.0]))
  tracker.set_next_id(100)
  expect new_ids(tracker.update(on_line([0.0, 50.0, 90.0]))) == [100, 101]
  if each(false, true) { tracker.set_next_id(9000) }
  if each(false, true) { _ = tracker.update([]) }
  if each(false, true) { _ = tracker.finish() }

  before = copy tracker
  for id in [1, 2, 99, 100, 101] {
    expect tracker.set_next_id(id) fails BadId(bad) and bad.id == id
  }

  expect tracker == before
  tracker.set_next_id(102)
  expect new_ids(tracker.update(on_line([200.0]))) == [102]
}

test "a tentative track that's dropped uses up no number" {
  var tracker = Tracker.new(Settings { ..eager, min_hits: 2 })
  tracker.set_next_id(70)
  _ = tracker.update(on_line([0.0]))
  _ = tracker.finish()
  expect tracker.next_id == 70
  tracker.set_next_id(1)
  _ = tracker.update(on_line([0.0]))
  expect new_ids(tracker.update(on_line([0.0]))) == [1]
}

fn renamed(summaries: [Summary], names: Map<Int, Int>) -> List<Summary> {
  summaries.map(summary => Summary { ..summary, id: names[summary.id] })
}

// `names` gives each of the untouched tracker's identifiers the one that the other announced with
// it.
test "setting numbers only renames later tracks, and never reuses an identifier" (seed: Int) {
  var rng = random.new(seed), names = Map<Int, Int>()
  settings = Settings {
    ..lattice_settings,
    min_hits: 1 + rng.below(3),
    stickiness: F64(rng.below(3)),
  }

  var untouched = Tracker.new(settings), tracker = Tracker.new(settings), time = 0
  for _ in 0..30 {
    while rng.chance(0.4) {
      before = copy tracker
      tracker.set_next_id(tracker.next_id + rng.below(41) - 20) catch _ { expect tracker == before }
    }

    if rng.chance(0.05) {
      expect tracker.finish() == renamed(untouched.finish(), names)
    }

    time += 1 + rng.below(5)
    points = lattice_points(edit rng)
    (expected, frame) = (untouched.update_at(time, points), tracker.update_at(time, points))
    expect frame.tracks.size == expected.tracks.size
    for at, track in frame.tracks {
      if not track.is_new { continue }
      expect not names.values().has(track.id)
      names[expected.tracks[at].id] = track.id
    }

    tracks = expected.tracks.map(track => Track { ..track, id: names[track.id] })
    expect frame == Frame { ..expected, tracks, ended: renamed(expected.ended, names) }
  }

  expect tracker.finish() == renamed(untouched.finish(), names)
}

expect "{BadId { id: -1 }}"
  == "identifier -1 has to be from 1 to 4e18, and higher than any that has been given out"
