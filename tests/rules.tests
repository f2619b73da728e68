// Checks the rules from outside, on generated input, using only what a user can see.

import blobs { History, Point, Settings, Track, Tracker }
import random
import ./helpers { ids_of, lattice_points }

// The plain version of one still blob's life. It returns the identifier that's reported in each
// frame, or 0 for none.
fn expected_ids(is_detected: [Bool], settings: Settings) -> List<Int> {
  var ids = List<Int>(), id = 0, last_id = 0, misses = 0, born = 0
  for frame, is_hit in is_detected {
    misses = if is_hit { 0 } else { misses + 1 }
    if misses > settings.max_hidden_frames { (id, born) = (0, frame + 1) }

    window = is_detected[max(born, frame + 1 - settings.recent_frames)..frame + 1]
    if id == 0 and window.count(each => each) >= settings.min_hits {
      last_id += 1
      id = last_id
    }

    ids.push(id)
  }

  ids
}

test "every pattern of hits and misses gives the plain version's identifiers" {
  (min_hits, recent_frames) = each((1, 1), (1, 3), (2, 2), (2, 4), (3, 5))
  max_hidden_frames = each(0, 1, 4)
  settings = Settings { max_distance: 1.0, min_hits, recent_frames, max_hidden_frames }
  for pattern in 0..512 {
    is_detected = List.filled_by(9, frame => ((pattern >> frame) & 1) == 1)
    var tracker = Tracker.new(settings), ids = List<Int>()
    for is_hit in is_detected {
      frame = tracker.update(List.filled(Int(is_hit), Point.zero()))
      ids.push(frame.tracks.first()?.id else 0)
    }

    expect ids == expected_ids(is_detected, settings)
  }
}

// With `min_hits` at 1 no blob is tentative, so the reports show all that the tracker does.
test "in a jostling crowd, each frame follows from the one before" (seed: Int) {
  var rng = random.new(seed)
  var tracker = Tracker.new(Settings { max_distance: 4.0, min_hits: 1, max_hidden_frames: 2 })
  var live = Map<Int, Track>(), hits = Map<Int, List<(Int, Point)>>()
  for number in 0..15 {
    points = lattice_points(edit rng)
    frame = tracker.update(points)
    expect frame.tracks.filter_map(track => track.detection.map(index => Int(index))).sorted()
      == List.filled_by(points.size, index => index)

    for track in frame.tracks {
      expect track.is_new == not hits.has(track.id)
      index = track.detection else continue
      hits.get_or_insert(track.id, []).push((number, track.position))
      if track.is_new { continue }
      before = live[track.id]
      expect (before.position + before.velocity - points[index]).length() <= 4.0
    }

    for summary in frame.ended { expect summary.history == history_of(hits[summary.id]) }

    missing = live.keys().filter(id => not frame.tracks.any(track => track.id == id))
    expect ids_of(frame.ended) == missing
    live = Map.of(frame.tracks, track => (Int(track.id), track))
  }
}

fn history_of(hits: [(Int, Point)]) -> History {
  (first_frame, first_position) = hits[0]
  (last_frame, last_position) = hits[hits.size - 1]
  var path_length = 0.0
  for at in 1..hits.size { path_length += (hits[at].1 - hits[at - 1].1).length() }
  History {
    first_frame,
    last_frame,
    first_time: first_frame,
    last_time: last_frame,
    hits: hits.size,
    first_position,
    last_position,
    path_length,
  }
}

const rightward = Point { x: 1.0, y: 0.0 }
const upward = Point { x: 0.0, y: 1.0 }

test "positions stay finite at the ends of every range" (seed: Int) {
  values = [0.0, 5e-324, 1e-160, 1e-100, 1.0, 5e99, 1e100, 1e200, F64.max_value()]
  (along, across) = each((rightward, upward), (upward, rightward))
  (max_distance, is_timed) = (each(1e-100, 1.0, 1e100), each(false, true))
  var rng = random.new(seed), time = 0
  var tracker = Tracker.new(Settings {
    max_distance,
    min_hits: 1,
    recent_frames: Int.max_value(),
    max_hidden_frames: Int.max_value(),
    smoothing: [0.0, 5e-324, 0.5, 1.0][rng.below(4)],
    initial_velocity: along * [0.0, 1e100, -1e100][rng.below(3)],
    base_distance: if is_timed {
      [none, some(0.0), some(max_distance)][rng.below(3)]
    } else {
      none
    },
    stray_speed: [0.0, 5e-324, 1e100][rng.below(3)],
  })

  for _ in 0..8 {
    points = List.filled_by(rng.below(4), _ => {
      along * values[rng.below(values.size)].copysign(rng.normal()) + across * values[rng.below(3)]
    })

    time += [1, 1_000_000_000, 500_000_000_000_000_000][rng.below(3)]
    frame = if is_timed { tracker.update_at(time, points) } else { tracker.update(points) }
    for track in frame.tracks {
      expect track.position.x.is_finite() and track.velocity.x.is_finite()
      expect track.position.y.is_finite() and track.velocity.y.is_finite()
    }
  }

  expect tracker.finish().all(summary => summary.history.path_length.is_finite())
}
