// When a track is announced, how long it stays hidden, and the summary that it ends with.

import blobs { Frame, History, Point, Settings, Summary, Track, Tracker }
import random
import ./helpers { eager, ids_of, lattice_points, on_line, pairs, usual }

// Shows a tracker one still blob, in each frame that's marked with an x. It returns a character for
// each frame: the track's identifier if it took the point, h if it's hidden, or else a dot.
fn timeline(settings: Settings, marks: Str) -> Text {
  var tracker = Tracker.new(settings), shown = ""
  for mark in marks.bytes {
    frame = tracker.update(if mark == 'x' { on_line([0.0]) } else { [] })
    shown.add(match frame.tracks {
      [] => "."
      [track] => if track.detection is none { "h" } else { "{track.id}" }
      else => "?"
    })
  }

  shown
}

test "by default, a track is announced after three hits in five frames" {
  expect timeline(usual, "xxxx") == "..11"
  expect timeline(usual, "x.x.x") == "....1"
  expect timeline(usual, "xx..x") == "....1"
  expect timeline(usual, "x..x.xx") == "......1"
  expect timeline(usual, "xx...xxx") == ".......1"
  expect timeline(usual, "x..x..x..x..x") == "............."
}

test "hits can be counted over any number of frames" {
  settings = Settings { ..usual, min_hits: 2, recent_frames: 100, max_hidden_frames: 200 }
  expect timeline(settings, "x" + ".".repeat(98) + "x").ends_with(".1")
  expect timeline(settings, "x" + ".".repeat(99) + "x").ends_with("..")
}

test "a hidden track lasts for max_hidden_frames, and its identifier isn't used again" {
  expect timeline(Settings { ..eager, max_hidden_frames: 2 }, "x..x...x") == "1hh1hh.2"
  expect timeline(Settings { ..eager, max_hidden_frames: 0 }, "xx.x.x") == "11.2.3"
  expect timeline(Settings { ..usual, max_hidden_frames: 0 }, "xx.xxx") == ".....1"
}

test "a track is new in just the frame that announces it" {
  var tracker = Tracker.new(usual)
  frames = List.filled_by(4, _ => tracker.update(on_line([0.0])))
  expect frames.map(frame => frame.tracks.count(track => track.is_new)) == [0, 0, 1, 0]
  expect frames.map(frame => Int(frame.number)) == [0, 1, 2, 3]
}

test "a tentative track is dropped once none of its hits could count" {
  (misses, first_frame) = each((2, 0), (3, 4))
  var tracker = Tracker.new(usual)
  _ = tracker.update(on_line([0.0]))
  for _ in 0..misses { _ = tracker.update([]) }
  for _ in 0..3 { _ = tracker.update(on_line([0.0])) }
  expect tracker.finish().map(summary => Int(summary.history.first_frame)) == [first_frame]
}

// The plain version of one still blob's life. It returns the identifier that's reported in each
// frame, or 0 for none.
fn expected_ids(is_detected: [Bool], settings: Settings) -> List<Int> {
  var ids = List<Int>(), id = 0, last_id = 0, misses = 0, born = 0
  for frame, is_hit in is_detected {
    misses = if is_hit { 0 } else { misses + 1 }
    if misses > settings.max_hidden_frames { (id, born) = (0, frame + 1) }

    window = is_detected[max(born, frame + 1 - settings.recent_frames)..frame + 1]
    if id == 0 and window.count(each => each) >= settings.min_hits {
      last_id += 1
      id = last_id
    }

    ids.push(id)
  }

  ids
}

test "every pattern of hits and misses gives the plain version's identifiers" {
  (min_hits, recent_frames) = each((1, 1), (1, 3), (2, 2), (2, 4), (3, 5))
  max_hidden_frames = each(0, 1, 4)
  settings = Settings { max_distance: 1.0, min_hits, recent_frames, max_hidden_frames }
  for pattern in 0..512 {
    is_detected = List.filled_by(9, frame => ((pattern >> frame) & 1) == 1)
    var tracker = Tracker.new(settings), ids = List<Int>()
    for is_hit in is_detected {
      frame = tracker.update(List.filled(Int(is_hit), Point.zero()))
      ids.push(frame.tracks.first()?.id else 0)
    }

    expect ids == expected_ids(is_detected, settings)
  }
}

test "a summary comes once, and runs from the first detection to the last" {
  var tracker = Tracker.new(Settings { ..usual, max_hidden_frames: 1, smoothing: 0.0 })
  frames: List<List<F64>> = [[], [1.0], [4.0], [], [10.0], [8.0], []]
  for xs in frames { expect tracker.update(on_line(xs)).ended.is_empty() }

  history = History {
    first_frame: 1,
    last_frame: 5,
    first_time: 1,
    last_time: 5,
    hits: 4,
    first_position: Point { x: 1.0, y: 0.0 },
    last_position: Point { x: 8.0, y: 0.0 },
    path_length: 11.0,
  }

  expect tracker.update([])
    == Frame { number: 7, time: 7, tracks: [], ended: [Summary { id: 1, history }] }
  expect tracker.update([]).ended.is_empty() and tracker.finish().is_empty()
}

test "tracks that end in the same frame get their summaries oldest first" {
  var tracker = Tracker.new(Settings { ..eager, smoothing: 0.0, max_hidden_frames: 1 })
  still = Point { x: 50.0, y: 0.0 }
  _ = tracker.update([Point.zero(), still])
  _ = tracker.update([still, Point { x: 3.0, y: 4.0 }])
  _ = tracker.update([still, Point { x: 6.0, y: 8.0 }])
  hidden = tracker.update([])
  expect hidden.number == 3 and pairs(hidden) == [(1, none), (2, none)]
  expect hidden.tracks.map(track => track.position) == [Point { x: 9.0, y: 12.0 }, still]

  ended = tracker.update([]).ended
  expect ended.map(summary => (Int(summary.id), summary.history.path_length))
    == [(1, 10.0), (2, 0.0)]
  for history in ended.map(summary => summary.history) {
    expect history.hits == 3 and history.first_frame == 0 and history.last_frame == 2
  }
}

test "a blob that was never announced gets no summary" {
  var tracker = Tracker.new(usual)
  _ = tracker.update(on_line([0.0]))
  for _ in 0..each(0, 10) { expect tracker.update([]).ended.is_empty() }
  expect tracker.finish().is_empty()
}

fn history_of(hits: [(Int, Point)]) -> History {
  (first_frame, first_position) = hits[0]
  (last_frame, last_position) = hits[hits.size - 1]
  var path_length = 0.0
  for at in 1..hits.size { path_length += (hits[at].1 - hits[at - 1].1).length() }
  History {
    first_frame,
    last_frame,
    first_time: first_frame,
    last_time: last_frame,
    hits: hits.size,
    first_position,
    last_position,
    path_length,
  }
}

// With `min_hits` at 1 no blob is tentative, so the reports show all that the tracker does.
test "in a jostling crowd, each frame follows from the one before" (seed: Int) {
  var rng = random.new(seed)
  var tracker = Tracker.new(Settings { max_distance: 4.0, min_hits: 1, max_hidden_frames: 2 })
  var live = Map<Int, Track>(), hits = Map<Int, List<(Int, Point)>>()
  for number in 0..15 {
    points = lattice_points(edit rng)
    frame = tracker.update(points)
    expect frame.tracks.filter_map(track => track.detection.map(index => Int(index))).sorted()
      == List.filled_by(points.size, index => index)

    for track in frame.tracks {
      expect track.is_new == not hits.has(track.id)
      index = track.detection else continue
      hits.get_or_insert(track.id, []).push((number, track.position))
      if track.is_new { continue }
      before = live[track.id]
      expect (before.position + before.velocity - points[index]).length() <= 4.0
    }

    for summary in frame.ended { expect summary.history == history_of(hits[summary.id]) }

    missing = live.keys().filter(id => not frame.tracks.any(track => track.id == id))
    expect ids_of(frame.ended) == missing
    live = Map.of(frame.tracks, track => (Int(track.id), track))
  }
}
