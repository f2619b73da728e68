import ./tests/helpers { eager, ids_of, on_line, pairs, usual }

// Shows a tracker one still blob, in each frame that's marked with an x. It returns a character for
// each frame: the track's identifier if it took the point, h if it's hidden, or else a dot.
fn timeline(settings: Settings, marks: Str) -> Text {
  var tracker = Tracker.new(settings), shown = ""
  for mark in marks.bytes {
    frame = tracker.update(if mark == 'x' { on_line([0.0]) } else { [] })
    shown.add(match frame.tracks {
      [] => "."
      [track] => if track.detection is none { "h" } else { "{track.id}" }
      else => "?"
    })
  }

  shown
}

test "a track is announced after three hits in five frames" {
  expect timeline(usual, "xxxx") == "..11"
  expect timeline(usual, "x.x.x") == "....1"
  expect timeline(usual, "xx..x") == "....1"
  expect timeline(usual, "x..x.xx") == "......1"
  expect timeline(usual, "xx...xxx") == ".......1"
  expect timeline(usual, "x..x..x..x..x") == "............."
}

test "hits can be counted over any number of frames" {
  settings = Settings { ..usual, min_hits: 2, recent_frames: 100, max_hidden_frames: 200 }
  expect timeline(settings, "x" + ".".repeat(98) + "x").ends_with(".1")
  expect timeline(settings, "x" + ".".repeat(99) + "x").ends_with("..")
}

test "a hidden track lasts for its limit, and its identifier isn't used again" {
  expect timeline(Settings { ..eager, max_hidden_frames: 2 }, "x..x...x") == "1hh1hh.2"
  expect timeline(Settings { ..eager, max_hidden_frames: 0 }, "xx.x.x") == "11.2.3"
  expect timeline(Settings { ..usual, max_hidden_frames: 0 }, "xx.xxx") == ".....1"
}

test "a track is new in just the frame that announces it" {
  var tracker = Tracker.new(usual)
  frames = List.filled_by(4, _ => tracker.update(on_line([0.0])))
  expect frames.map(frame => frame.tracks.count(track => track.is_new)) == [0, 0, 1, 0]
  expect frames.map(frame => Int(frame.number)) == [0, 1, 2, 3]
}

test "identifiers follow the blobs, whatever order the points come in" {
  var tracker = Tracker.new(eager)
  expect pairs(tracker.update(on_line([0.0, 50.0]))) == [(1, 0), (2, 1)]
  expect pairs(tracker.update(on_line([90.0, 51.0, 1.0]))) == [(1, 2), (2, 1), (3, 0)]
}

test "still blobs keep their identifiers when a wild point appears, however large the limit" {
  (max_distance, wild) = each((1e100, 1e9), (1e100, 3.4e38), (1e9, 1e300))
  var tracker = Tracker.new(Settings { ..eager, max_distance })
  _ = tracker.update(on_line([2.0, 1.0, 0.0]))
  expect pairs(tracker.update(on_line([2.0, 1.0, 0.0, wild]))) == [(1, 0), (2, 1), (3, 2), (4, 3)]
  expect pairs(tracker.update(on_line([2.0, 1.0, 0.0]))) == [(1, 0), (2, 1), (3, 2), (4, none)]
}

test "two blobs keep their identifiers as they pass through each other" {
  var tracker = Tracker.new(eager)
  for step in 0..10 {
    moved = 4.0 * F64(step)
    expect pairs(tracker.update(on_line([moved, 34.0 - moved]))) == [(1, 0), (2, 1)]
  }
}

test "with no smoothing, a track is exactly at its point, even after a wild one" {
  var tracker = Tracker.new(Settings { ..eager, max_distance: 1e100, smoothing: 0.0 })
  xs: List<F64> = each([0.0, 0.7, 0.1], [5.0, 3.4e38, 5.0, 5.0])
  expect xs.map(x => tracker.update(on_line([x])).tracks[0].position.x) == xs
}

test "a hidden track coasts, and is found where it should be" {
  var tracker = Tracker.new(eager)
  for x in [0.0, 8.0] { _ = tracker.update(on_line([x])) }
  _ = tracker.update([])
  hidden = tracker.update([]).tracks[0]
  expect hidden.hidden_frames == 2 and hidden.position.x.is_near(24.0, 1e-9)
  expect hidden.velocity.x.is_near(8.0, 1e-9)
  expect pairs(tracker.update(on_line([8.0, 32.0]))) == [(1, 1), (2, 0)]
}

test "a tentative track coasts too" {
  var tracker = Tracker.new(usual)
  frames: List<List<F64>> = [[0.0], [8.0], [], []]
  for xs in frames { expect tracker.update(on_line(xs)).tracks.is_empty() }
  expect pairs(tracker.update(on_line([16.0, 32.0]))) == [(1, 1)]
}

// The announced track is at 0, and the tentative one at 15.
test "a hidden track wins a point from a tentative one that's closer" {
  var tracker = Tracker.new(usual)
  for x in [0.0, 0.0, 0.0, 15.0] { _ = tracker.update(on_line([x])) }
  expect pairs(tracker.update(on_line([9.0]))) == [(1, 0)]
}

test "a tentative track is dropped once none of its hits could count" {
  (misses, first_frame) = each((2, 0), (3, 4))
  var tracker = Tracker.new(usual)
  _ = tracker.update(on_line([0.0]))
  for _ in 0..misses { _ = tracker.update([]) }
  for _ in 0..3 { _ = tracker.update(on_line([0.0])) }
  expect tracker.finish().map(summary => Int(summary.history.first_frame)) == [first_frame]
}

test "a summary comes once, and runs from the first detection to the last" {
  var tracker = Tracker.new(Settings { ..usual, max_hidden_frames: 1, smoothing: 0.0 })
  frames: List<List<F64>> = [[], [1.0], [4.0], [], [10.0], [8.0], []]
  for xs in frames { expect tracker.update(on_line(xs)).ended.is_empty() }

  history = History {
    first_frame: 1,
    last_frame: 5,
    first_time: 1,
    last_time: 5,
    hits: 4,
    first_position: Point { x: 1.0, y: 0.0 },
    last_position: Point { x: 8.0, y: 0.0 },
    path_length: 11.0,
  }

  expect tracker.update([])
    == Frame { number: 7, time: 7, tracks: [], ended: [Summary { id: 1, history }] }
  expect tracker.update([]).ended.is_empty() and tracker.finish().is_empty()
}

test "tracks that end in the same frame get their summaries oldest first" {
  var tracker = Tracker.new(Settings { ..eager, smoothing: 0.0, max_hidden_frames: 1 })
  still = Point { x: 50.0, y: 0.0 }
  _ = tracker.update([Point.zero(), still])
  _ = tracker.update([still, Point { x: 3.0, y: 4.0 }])
  _ = tracker.update([still, Point { x: 6.0, y: 8.0 }])
  hidden = tracker.update([])
  expect hidden.number == 3 and pairs(hidden) == [(1, none), (2, none)]
  expect hidden.tracks.map(track => track.position) == [Point { x: 9.0, y: 12.0 }, still]

  ended = tracker.update([]).ended
  expect ended.map(summary => (Int(summary.id), summary.history.path_length))
    == [(1, 10.0), (2, 0.0)]
  for history in ended.map(summary => summary.history) {
    expect history.hits == 3 and history.first_frame == 0 and history.last_frame == 2
  }
}

test "a blob that was never announced gets no summary" {
  var tracker = Tracker.new(usual)
  _ = tracker.update(on_line([0.0]))
  for _ in 0..each(0, 10) { expect tracker.update([]).ended.is_empty() }
  expect tracker.finish().is_empty()
}

test "finishing ends every track, and later ones get new identifiers" {
  var tracker = Tracker.new(eager)
  _ = tracker.update(on_line([0.0, 50.0]))
  _ = tracker.update(on_line([0.0]))
  expect ids_of(tracker.finish()) == [1, 2]
  expect tracker.finish().is_empty()
  expect pairs(tracker.update(on_line([0.0]))) == [(3, 0)]
}

test "frames carry on counting after finishing" {
  var tracker = Tracker.new(eager)
  for _ in 0..2 { _ = tracker.update(on_line([0.0])) }
  _ = tracker.finish()
  expect tracker.frame_count == 2 and tracker.update(on_line([0.0])).number == 2
  expect tracker.finish()[0].history.first_frame == 2
}

test "a frame with a bad point is refused, and changes nothing" {
  var tracker = Tracker.new(eager)
  _ = tracker.update(on_line([0.0]))
  before = copy tracker
  bad = each(F64.nan(), F64.infinity(), -F64.infinity())
  points = [Point.zero(), each(Point { x: bad, y: 0.0 }, Point { x: 0.0, y: bad })]
  expect tracker.update(points) fails BadPoint { index: 1 }
  expect tracker == before
}

test "the first of several bad points is named, and the next frame is still the first" {
  var tracker = Tracker.new(eager)
  points = [Point.zero(), Point { x: F64.infinity(), y: 0.0 }, Point { x: 0.0, y: F64.nan() }]
  expect tracker.update(points) fails BadPoint { index: 1 }
  frame = tracker.update(on_line([0.0]))
  expect frame.number == 0 and frame.time == 0
  expect pairs(frame) == [(1, 0)] and frame.tracks[0].is_new
}

test "a copy of a tracker has its own tracks, and counts for itself" {
  var original = Tracker.new(eager)
  _ = original.update(on_line([0.0]))
  var copied = copy original

  frame = original.update(on_line([0.0, 50.0]))
  expect pairs(frame) == [(1, 0), (2, 1)]
  expect frame.tracks[1].is_new and frame.tracks[1].position.x == 50.0

  copied_frame = copied.update(on_line([90.0]))
  expect pairs(copied_frame) == [(1, none), (2, 0)]
  expect copied_frame.tracks[1].is_new and copied_frame.tracks[1].position.x == 90.0
  expect original.next_id == 3 and copied.next_id == 3
}

expect Tracker.new(Settings { max_distance: 0.0 }) fails :max_distance
expect Tracker.new(Settings { ..usual, stickiness: 10.5 }) fails :stickiness
expect "{BadPoint { index: 4 }}" == "point 4 isn't finite"
