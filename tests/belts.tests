// Parts on a belt or in a row, and README.md's advice on the settings that keep them apart.

import blobs { Frame, Point, Settings, Tracker }
import random
import ./advice { advised_base_distance, advised_max_distance }
import ./helpers {
  any_direction, any_scale, eager, identifiers_under_jitter, noise, on_line, pairs, play, takers,
}

test "a belt can move farther in a frame than the limit" {
  var tracker = Tracker.new(Settings { ..eager, initial_velocity: Point { x: 30.0, y: 0.0 } })
  _ = tracker.update(on_line([0.0, 28.0]))
  expect pairs(tracker.update(on_line([31.0, 59.0]))) == [(1, 0), (2, 1)]
}

test "with the advised base_distance, each of 1,000 parts on a belt gets one identifier" {
  settings = Settings {
    max_distance: 40.0,
    initial_velocity: Point { x: 3.0, y: 0.0 },
    base_distance: advised_base_distance(1.0),
  }

  expect identifiers_under_jitter(settings, 1000, 60, each(0..3)) == 1000
}

// How many identifiers 300 parts get, on a belt that moves 30 in each frame of 33 ms, if the camera
// drops one frame in ten. Times are in nanoseconds since 1970.
fn identifiers_with_dropped_frames(is_timed: Bool) -> Int {
  period = 33_000_000
  speed = if is_timed { 30.0 / F64(period) } else { 30.0 }
  var tracker =
    Tracker.new(Settings { max_distance: 20.0, initial_velocity: Point { x: speed, y: 0.0 } })
  var rng = random.new(1), count = 0
  for frame in 0..1000 {
    if rng.chance(0.1) { continue }
    along = List.filled_by(300, part => 30.0 * F64(frame) - 90.0 * F64(part))
    points =
      along.filter(x => 0.0 <= x < 600.0).map(x => Point { x, y: 0.0 } + noise(edit rng, 1.0))
    time = 1_800_000_000_000_000_000 + period * frame
    report = if is_timed { tracker.update_at(time, points) } else { tracker.update(points) }
    count += report.tracks.count(track => track.is_new)
  }

  count
}

test "each part on a belt keeps one identifier through dropped frames, if they have times" {
  expect identifiers_with_dropped_frames(true) == 300
    and identifiers_with_dropped_frames(false) > 600
}

fn ids_from(first: Int, count: Size) -> List<Int> { List.filled_by(count, at => first + at) }

// Still parts are 10 apart. In the last frame the first has left, and a new one is past the last.
fn row_after_turnover(part_count: Size, stray_speed: F64, max_distance: F64) -> Frame {
  row = List.filled_by(part_count, at => 10.0 * F64(at))
  settings = Settings { max_distance, min_hits: 1, base_distance: 2.5, stray_speed }
  play(settings, [row, row, row.map(x => x + 10.0)])[2]
}

test "with the advised max_distance, a row isn't renamed when one part leaves and one arrives" {
  (part_count, stray_speed) = (each(2, 100), each(5.0, 7.5, 10.0))
  max_distance = advised_max_distance(100.0, 2.5 + stray_speed, 10.0)
  frame = row_after_turnover(part_count, stray_speed, max_distance)
  expect takers(frame) == ids_from(2, part_count)
}

test "a long row keeps its identifiers if its own limits are short, or max_distance is" {
  (stray_speed, max_distance) = each((5.0, 1000.0), (10.0, 12.5))
  frame = row_after_turnover(100, stray_speed, max_distance)
  expect takers(frame) == ids_from(2, 100)
  expect frame.tracks[0].id == 1 and frame.tracks[0].detection is none
  expect frame.tracks.filter(track => track.is_new).map(track => track.position.x) == [1000.0]
}

test "a long row moves along if its own limits reach the next part and max_distance is wide" {
  frame = row_after_turnover(100, 10.0, 100.0)
  expect takers(frame) == ids_from(1, 100) and frame.tracks.size == 100
}

test "only a row of up to 2 × (max_distance / spacing)² parts moves along" {
  (max_distance, most) = each((12.5, 3), (100.0, 200))
  expect takers(row_after_turnover(most, 10.0, max_distance)) == ids_from(1, most)
  expect takers(row_after_turnover(most + 1, 10.0, max_distance)) == ids_from(2, most + 1)
}

test "even a safe wide max_distance lets hidden tracks reach a neighbor or a newcomer" {
  settings = Settings { max_distance: 100.0, min_hits: 1, base_distance: 2.5, stray_speed: 5.0 }
  expect takers(play(settings, [[0.0, 10.0], [], [10.0, 20.0]])[2]) == [1, 2]
  expect takers(play(settings, [[0.0, 10.0], [10.0], [-10.0, 10.0]])[2]) == [1, 2]
}

// The first part's last point is off by 1.9, so its track coasts to 9.5.
test "a hidden track that coasts onto a neighbor only takes its point without stickiness" {
  (stickiness, taker) = each((0.0, 1), (1.9, 2))
  frames: List<List<F64>> = [[0.0, 10.0], [1.9, 10.0], [10.0], [10.0], [10.0], [9.5]]
  expect takers(play(Settings { max_distance: 4.0, min_hits: 1, stickiness }, frames)[5]) == [taker]
}

// A point is off by up to a quarter of `stray`, so a line through two of them predicts the next one
// to within `stray`.
test "with the advised max_distance, the parts that stay in any row keep their identifiers" (
  seed: Int,
) {
  var rng = random.new(seed)
  (part_count, spacing, gap) = (rng.between(2, 60), any_scale(edit rng), rng.between(1, 50))
  (step, stray) = (any_direction(edit rng) * spacing, 0.4 * spacing * rng.float())
  velocity = any_direction(edit rng) * spacing * rng.float()
  stray_speed = 2.0 * spacing * rng.float() / F64(gap)
  wide = spacing * 10.0.pow(4.0 * rng.float())
  max_distance = advised_max_distance(wide, stray + stray_speed * F64(gap), spacing - stray)
  var tracker = Tracker.new(Settings {
    max_distance,
    min_hits: rng.between(1, 3),
    smoothing: rng.float(),
    initial_velocity: velocity,
    stickiness: stray,
    base_distance: stray,
    stray_speed,
  })

  leaver = rng.below(part_count)
  stayers = List.filled_by(part_count, slot => slot).filter(slot => slot != leaver)
  for number in 0..10 {
    slots = if number < 4 { ids_from(0, part_count) } else { stayers + [part_count] }
    time = gap * number
    points = slots.map(slot => {
      step * F64(slot) + velocity * F64(time) + any_direction(edit rng) * 0.25 * stray * rng.float()
    })

    ids = takers(tracker.update_at(time, points))
    if number >= 4 {
      expect ids.first_items(stayers.size) == stayers.map(slot => slot + 1)
    }
  }
}
