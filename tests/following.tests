// Which point a track takes, and where it's reported to be.

import blobs { Point, Settings, Tracker }
import random
import ./helpers { eager, on_line, pairs, usual }

test "identifiers follow the blobs, whatever order the points come in" {
  var tracker = Tracker.new(eager)
  expect pairs(tracker.update(on_line([0.0, 50.0]))) == [(1, 0), (2, 1)]
  expect pairs(tracker.update(on_line([90.0, 51.0, 1.0]))) == [(1, 2), (2, 1), (3, 0)]
}

test "still blobs keep their identifiers when a wild point appears, however large the limit" {
  (max_distance, wild) = each((1e100, 1e9), (1e100, 3.4e38), (1e9, 1e300))
  var tracker = Tracker.new(Settings { ..eager, max_distance })
  _ = tracker.update(on_line([2.0, 1.0, 0.0]))
  expect pairs(tracker.update(on_line([2.0, 1.0, 0.0, wild]))) == [(1, 0), (2, 1), (3, 2), (4, 3)]
  expect pairs(tracker.update(on_line([2.0, 1.0, 0.0]))) == [(1, 0), (2, 1), (3, 2), (4, none)]
}

test "two blobs keep their identifiers as they pass through each other" {
  var tracker = Tracker.new(eager)
  for step in 0..10 {
    moved = 4.0 * F64(step)
    expect pairs(tracker.update(on_line([moved, 34.0 - moved]))) == [(1, 0), (2, 1)]
  }
}

// The announced track is at 0, and the tentative one at 15.
test "a hidden track wins a point from a tentative one that's closer" {
  var tracker = Tracker.new(usual)
  for x in [0.0, 0.0, 0.0, 15.0] { _ = tracker.update(on_line([x])) }
  expect pairs(tracker.update(on_line([9.0]))) == [(1, 0)]
}

test "with no smoothing, a track is exactly at its point, even after a wild one" {
  var tracker = Tracker.new(Settings { ..eager, max_distance: 1e100, smoothing: 0.0 })
  xs: List<F64> = each([0.0, 0.7, 0.1], [5.0, 3.4e38, 5.0, 5.0])
  expect xs.map(x => tracker.update(on_line([x])).tracks[0].position.x) == xs
}

test "a hidden track coasts, and is found where it should be" {
  var tracker = Tracker.new(eager)
  for x in [0.0, 8.0] { _ = tracker.update(on_line([x])) }
  _ = tracker.update([])
  hidden = tracker.update([]).tracks[0]
  expect hidden.hidden_frames == 2 and hidden.position.x.is_near(24.0, 1e-9)
  expect hidden.velocity.x.is_near(8.0, 1e-9)
  expect pairs(tracker.update(on_line([8.0, 32.0]))) == [(1, 1), (2, 0)]
}

test "a tentative track coasts too" {
  var tracker = Tracker.new(usual)
  frames: List<List<F64>> = [[0.0], [8.0], [], []]
  for xs in frames { expect tracker.update(on_line(xs)).tracks.is_empty() }
  expect pairs(tracker.update(on_line([16.0, 32.0]))) == [(1, 1)]
}

const rightward = Point { x: 1.0, y: 0.0 }
const upward = Point { x: 0.0, y: 1.0 }

test "positions stay finite at the ends of every range" (seed: Int) {
  values = [0.0, 5e-324, 1e-160, 1e-100, 1.0, 5e99, 1e100, 1e200, F64.max_value()]
  (along, across) = each((rightward, upward), (upward, rightward))
  (max_distance, is_timed) = (each(1e-100, 1.0, 1e100), each(false, true))
  var rng = random.new(seed), time = 0
  var tracker = Tracker.new(Settings {
    max_distance,
    min_hits: 1,
    recent_frames: Int.max_value(),
    max_hidden_frames: Int.max_value(),
    smoothing: [0.0, 5e-324, 0.5, 1.0][rng.below(4)],
    initial_velocity: along * [0.0, 1e100, -1e100][rng.below(3)],
    base_distance: if is_timed {
      [none, some(0.0), some(max_distance)][rng.below(3)]
    } else {
      none
    },
    stray_speed: [0.0, 5e-324, 1e100][rng.below(3)],
  })

  for _ in 0..8 {
    points = List.filled_by(rng.below(4), _ => {
      along * values[rng.below(values.size)].copysign(rng.normal()) + across * values[rng.below(3)]
    })

    time += [1, 1_000_000_000, 500_000_000_000_000_000][rng.below(3)]
    frame = if is_timed { tracker.update_at(time, points) } else { tracker.update(points) }
    for track in frame.tracks {
      expect track.position.x.is_finite() and track.velocity.x.is_finite()
      expect track.position.y.is_finite() and track.velocity.y.is_finite()
    }
  }

  expect tracker.finish().all(summary => summary.history.path_length.is_finite())
}
