// Follows README.md's advice on settings, in scenes where the true identities are known.
//
// Each `advised_` function is one piece of that advice, so change the two together.

import blobs { Frame, Point, Settings, Tracker }
import random
import ./helpers { any_direction, any_scale, noise, play, takers }

fn ids_from(first: Int, count: Size) -> List<Int> { List.filled_by(count, at => first + at) }

// `wide` would find a long-hidden blob, and `seen_limit` is the own limit of a track that was just
// seen.
pub fn advised_max_distance(wide: F64, seen_limit: F64, clearance: F64) -> F64 {
  if seen_limit < clearance { wide } else { 0.99 * clearance }
}

// Still parts are 10 apart. In the last frame the first has left, and a new one is past the last.
fn row_after_turnover(part_count: Size, stray_speed: F64, max_distance: F64) -> Frame {
  row = List.filled_by(part_count, at => 10.0 * F64(at))
  settings = Settings { max_distance, min_hits: 1, base_distance: 2.5, stray_speed }
  play(settings, [row, row, row.map(x => x + 10.0)])[2]
}

test "with the advised max_distance, a row isn't renamed when one part leaves and one arrives" {
  (part_count, stray_speed) = (each(2, 100), each(5.0, 7.5, 10.0))
  max_distance = advised_max_distance(100.0, 2.5 + stray_speed, 10.0)
  frame = row_after_turnover(part_count, stray_speed, max_distance)
  expect takers(frame) == ids_from(2, part_count)
}

test "a long row keeps its identifiers if its own limits are short, or max_distance is" {
  (stray_speed, max_distance) = each((5.0, 1000.0), (10.0, 12.5))
  frame = row_after_turnover(100, stray_speed, max_distance)
  expect takers(frame) == ids_from(2, 100)
  expect frame.tracks[0].id == 1 and frame.tracks[0].detection is none
  expect frame.tracks.filter(track => track.is_new).map(track => track.position.x) == [1000.0]
}

test "a long row moves along if its own limits reach the next part and max_distance is wide" {
  frame = row_after_turnover(100, 10.0, 100.0)
  expect takers(frame) == ids_from(1, 100) and frame.tracks.size == 100
}

test "only a row of up to 2 × (max_distance / spacing)² parts moves along" {
  (max_distance, most) = each((12.5, 3), (100.0, 200))
  expect takers(row_after_turnover(most, 10.0, max_distance)) == ids_from(1, most)
  expect takers(row_after_turnover(most + 1, 10.0, max_distance)) == ids_from(2, most + 1)
}

test "even a safe wide max_distance lets hidden tracks reach a neighbor or a newcomer" {
  settings = Settings { max_distance: 100.0, min_hits: 1, base_distance: 2.5, stray_speed: 5.0 }
  expect takers(play(settings, [[0.0, 10.0], [], [10.0, 20.0]])[2]) == [1, 2]
  expect takers(play(settings, [[0.0, 10.0], [10.0], [-10.0, 10.0]])[2]) == [1, 2]
}

// The first part's last point is off by 1.9, so its track coasts to 9.5.
test "a hidden track that coasts onto a neighbor only takes its point without stickiness" {
  (stickiness, taker) = each((0.0, 1), (1.9, 2))
  frames: List<List<F64>> = [[0.0, 10.0], [1.9, 10.0], [10.0], [10.0], [10.0], [9.5]]
  expect takers(play(Settings { max_distance: 4.0, min_hits: 1, stickiness }, frames)[5]) == [taker]
}

// A point is off by up to a quarter of `stray`, so a line through two of them predicts the next one
// to within `stray`.
test "with the advised max_distance, the parts that stay in any row keep their identifiers" (
  seed: Int,
) {
  var rng = random.new(seed)
  (part_count, spacing, gap) = (rng.between(2, 60), any_scale(edit rng), rng.between(1, 50))
  (step, stray) = (any_direction(edit rng) * spacing, 0.4 * spacing * rng.float())
  velocity = any_direction(edit rng) * spacing * rng.float()
  stray_speed = 2.0 * spacing * rng.float() / F64(gap)
  wide = spacing * 10.0.pow(4.0 * rng.float())
  max_distance = advised_max_distance(wide, stray + stray_speed * F64(gap), spacing - stray)
  var tracker = Tracker.new(Settings {
    max_distance,
    min_hits: rng.between(1, 3),
    smoothing: rng.float(),
    initial_velocity: velocity,
    stickiness: stray,
    base_distance: stray,
    stray_speed,
  })

  leaver = rng.below(part_count)
  stayers = List.filled_by(part_count, slot => slot).filter(slot => slot != leaver)
  for number in 0..10 {
    slots = if number < 4 { ids_from(0, part_count) } else { stayers + [part_count] }
    time = gap * number
    points = slots.map(slot => {
      step * F64(slot) + velocity * F64(time) + any_direction(edit rng) * 0.25 * stray * rng.float()
    })

    ids = takers(tracker.update_at(time, points))
    if number >= 4 {
      expect ids.first_items(stayers.size) == stayers.map(slot => slot + 1)
    }
  }
}

// In all that follows, `jitter` is the standard deviation on each axis.
pub fn advised_base_distance(jitter: F64, smoothing: F64 = 0.5, min_hits: Int = 3) -> F64 {
  jitter * if smoothing < 0.5 or min_hits < 3 { 15.0 } else { 10.0 }
}

// For blobs that keep to `initial_velocity`, but drop out or come in uneven frames.
pub fn advised_stray_speed(jitter: F64, shortest_gap: Int) -> F64 {
  5.0 * jitter / F64(shortest_gap)
}

// How many identifiers some parts get, side by side on a belt that moves at `initial_velocity`.
// Their jitter is 1.
fn identifiers_under_jitter(
  settings: Settings,
  part_count: Size,
  frame_count: Int,
  seed: Int,
) -> Int {
  var tracker = Tracker.new(settings), rng = random.new(seed), count = 0
  for number in 0..frame_count {
    moved = settings.initial_velocity * F64(number)
    points = List.filled_by(part_count, at => {
      Point { x: 0.0, y: 100.0 * F64(at) } + moved + noise(edit rng, 1.0)
    })

    count += tracker.update(points).tracks.count(track => track.is_new)
  }

  count
}

test "with the advised base_distance, each of 1,000 parts on a belt gets one identifier" {
  settings = Settings {
    max_distance: 40.0,
    initial_velocity: Point { x: 3.0, y: 0.0 },
    base_distance: advised_base_distance(1.0),
  }

  expect identifiers_under_jitter(settings, 1000, 60, each(0..3)) == 1000
}

test "with the advised base_distance, a still finger keeps one identifier for 10,000 frames" {
  smoothing = each(0.0, 0.5)
  base_distance = advised_base_distance(1.0, smoothing)
  settings = Settings { max_distance: 40.0, smoothing, base_distance }
  expect identifiers_under_jitter(settings, 1, 10_000, each(0..3)) == 1
}

// A split is rare but always possible, so the seeds are fixed.
test "with the advised base_distance and stray_speed, jitter splits no track in a drawn scene" {
  var rng = random.new(each(0..200))
  (jitter, shortest_gap) = (any_scale(edit rng), rng.between(1, 1000))
  (smoothing, min_hits) = (F64(rng.below(5)) / 4.0, rng.between(1, 3))
  (longest_gap, dropout) = (shortest_gap * [1, 3][rng.below(2)], [0.0, 0.05][rng.below(2)])
  is_steady = longest_gap == shortest_gap and dropout == 0.0
  velocity = any_direction(edit rng) * 30.0 * jitter * rng.float() / F64(shortest_gap)
  var tracker = Tracker.new(Settings {
    max_distance: 100.0 * jitter,
    min_hits,
    smoothing,
    initial_velocity: velocity,
    base_distance: advised_base_distance(jitter, smoothing, min_hits),
    stray_speed: if is_steady { 0.0 } else { advised_stray_speed(jitter, shortest_gap) },
  })

  places = List.filled_by(20, at => Point { x: 300.0 * jitter * F64(at), y: 0.0 })
  var time = 0, count = 0
  for _ in 0..40 {
    time += rng.between(shortest_gap, longest_gap)
    seen = places.filter(_ => not rng.chance(dropout))
    points = seen.map(place => place + velocity * F64(time) + noise(edit rng, jitter))
    count += tracker.update_at(time, points).tracks.count(track => track.is_new)
  }

  expect count == places.size
}

pub fn advised_stickiness(jump: F64, step: F64, jitter: F64, smoothing: F64 = 0.5) -> F64 {
  jump + step + jitter * if smoothing < 0.5 { 10.0 } else { 5.0 }
}

// The least for `max_distance`, and for `base_distance` if that's set.
pub fn advised_merge_limit(stickiness: F64, smoothing: F64) -> F64 {
  stickiness * if smoothing > 0.5 { 2.0 } else { 4.0 / 3.0 }
}

// For blobs that can merge before they're announced.
pub fn advised_recent_frames(min_hits: Int, blob_count: Int) -> Int {
  blob_count * (min_hits - 1) + 1
}
