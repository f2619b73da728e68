// A tracker as a whole: finishing it, copying it, and the settings and points that it refuses.
// tests/ has a file for each other subject.

import ./tests/helpers { eager, ids_of, on_line, pairs, usual }

test "finishing ends every track, and later ones get new identifiers" {
  var tracker = Tracker.new(eager)
  _ = tracker.update(on_line([0.0, 50.0]))
  _ = tracker.update(on_line([0.0]))
  expect ids_of(tracker.finish()) == [1, 2]
  expect tracker.finish().is_empty()
  expect pairs(tracker.update(on_line([0.0]))) == [(3, 0)]
}

test "frames carry on counting after finishing" {
  var tracker = Tracker.new(eager)
  for _ in 0..2 { _ = tracker.update(on_line([0.0])) }
  _ = tracker.finish()
  expect tracker.frame_count == 2 and tracker.update(on_line([0.0])).number == 2
  expect tracker.finish()[0].history.first_frame == 2
}

test "a frame with a bad point is refused, and changes nothing" {
  var tracker = Tracker.new(eager)
  _ = tracker.update(on_line([0.0]))
  before = copy tracker
  bad = each(F64.nan(), F64.infinity(), -F64.infinity())
  points = [Point.zero(), each(Point { x: bad, y: 0.0 }, Point { x: 0.0, y: bad })]
  expect tracker.update(points) fails BadPoint { index: 1 }
  expect tracker == before
}

test "the first of several bad points is named, and the next frame is still the first" {
  var tracker = Tracker.new(eager)
  points = [Point.zero(), Point { x: F64.infinity(), y: 0.0 }, Point { x: 0.0, y: F64.nan() }]
  expect tracker.update(points) fails BadPoint { index: 1 }
  frame = tracker.update(on_line([0.0]))
  expect frame.number == 0 and frame.time == 0
  expect pairs(frame) == [(1, 0)] and frame.tracks[0].is_new
}

test "a copy of a tracker has its own tracks, and counts for itself" {
  var original = Tracker.new(eager)
  _ = original.update(on_line([0.0]))
  var copied = copy original

  frame = original.update(on_line([0.0, 50.0]))
  expect pairs(frame) == [(1, 0), (2, 1)]
  expect frame.tracks[1].is_new and frame.tracks[1].position.x == 50.0

  copied_frame = copied.update(on_line([90.0]))
  expect pairs(copied_frame) == [(1, none), (2, 0)]
  expect copied_frame.tracks[1].is_new and copied_frame.tracks[1].position.x == 90.0
  expect original.next_id == 3 and copied.next_id == 3
}

expect Tracker.new(Settings { max_distance: 0.0 }) fails :max_distance
expect Tracker.new(Settings { ..usual, stickiness: 10.5 }) fails :stickiness
expect "{BadPoint { index: 4 }}" == "point 4 isn't finite"
