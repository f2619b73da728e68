// Runs frames that are too large for an ordinary test, and checks every identifier.

import blobs { Frame, Point, Settings, Track, Tracker }
import random

// There are `count` tracks, and they took the points in the order of their identifiers.
fn are_in_order(tracks: [Track], count: Size, first_id: Int = 1) -> Bool {
  tracks.size == count and tracks.all(track => track.detection == track.id - first_id)
}

// Each track took the point with its own index, and none is new or has ended.
fn is_unchanged(frame: Frame, blob_count: Size) -> Bool {
  are_in_order(frame.tracks, blob_count)
    and frame.ended.is_empty()
    and frame.tracks.all(track => not track.is_new)
}

// The parts are closer together than the distance limit, so each competes with its neighbors. In
// each frame one leaves the end of the belt, and another arrives.
fn follow_long_belt(part_count: Size) {
  var tracker = Tracker.new(Settings {
    max_distance: 12.0,
    min_hits: 1,
    max_hidden_frames: 0,
    initial_velocity: Point { x: 0.0, y: -10.0 },
  })

  points = List.filled_by(part_count, slot => Point { x: 0.0, y: 10.0 * F64(slot) })
  for number in 0..4 {
    if not are_in_order(tracker.update(points).tracks, part_count, first_id: number + 1) {
      panic("a part on the belt has the wrong identifier")
    }
  }
}

// Every pairing ties with every other.
fn follow_pile(point_count: Size) {
  var tracker = Tracker.new(Settings { max_distance: 1.0, min_hits: 1 })
  for _ in 0..3 { _ = tracker.update(List.filled(point_count, Point.zero())) }

  ended = tracker.finish()
  if ended.size != point_count or ended.any(summary => summary.history.hits != 3) {
    panic("a track in the pile missed a frame")
  }
}

// The solver's worst case: each track wants the nearest end of the row, but they have to keep
// order.
fn follow_jolt(blob_count: Size) {
  var tracker = Tracker.new(Settings { max_distance: 1e5, min_hits: 1 })
  for start in [0, blob_count] {
    points = List.filled_by(blob_count, at => Point { x: F64(start + at), y: 0.0 })
    if not are_in_order(tracker.update(points).tracks, blob_count) {
      panic("a blob lost its place in the row")
    }
  }
}

// Each track is slightly nearer to its neighbor's point than to its own. The frame takes about
// 20 ms, or most of a minute if each track's search goes back along the row.
fn follow_nudge(blob_count: Size) {
  var tracker = Tracker.new(Settings { max_distance: 12.0, min_hits: 1 })
  before = List.filled_by(blob_count, at => Point { x: 10.0 * F64(at), y: 0.0 })
  _ = tracker.update(before)

  started = Clock.monotonic()
  frame = tracker.update(before.map(point => Point { x: point.x + 5.00001, y: 0.0 }))
  if Clock.monotonic() - started > 5s { panic("a nudged row stalled the tracker") }
  if not is_unchanged(frame, blob_count) { panic("a blob lost its place in the nudged row") }
}

// A row of pairs all merge, and each point then jitters between its two tracks. The far blob makes
// the others' costs round to 0 at first, and the limit puts every pair in reach if it's huge.
fn follow_pinches(pair_count: Size, max_distance: F64) {
  var tracker = Tracker.new(Settings { max_distance, min_hits: 1, stickiness: 3.0 })
  far = Point { x: 1e15, y: 0.0 }
  row_at = List.filled_by(pair_count, at => 8.0 * F64(at))
  _ = tracker.update(
    row_at.map(y => Point { x: 0.0, y }) + [far] + row_at.map(y => Point { x: 2.0, y })
  )
  for number in 0..6 {
    points = row_at.map(y => Point { x: 0.5 + F64(number % 2), y }) + [far]
    tracks = tracker.update(points).tracks
    is_right = are_in_order(tracks[..points.size], points.size)
      and tracks.size == points.size + if number < 5 { pair_count } else { 0 }
    if not is_right { panic("a merged blob didn't keep one identifier") }
  }
}

// `max_distance` puts every pair in reach, so this only ends in time if each track's search keeps
// to its own limit. Every third part drops out for a frame, and the longest gap then ends them all.
fn follow_timed_belt(part_count: Size, direction: Point) {
  var tracker = Tracker.new(Settings {
    max_distance: 1e100,
    min_hits: 1,
    initial_velocity: direction,
    max_hidden_time: 100,
    base_distance: 1.0,
    stray_speed: 0.25,
  })

  started = Clock.monotonic()
  for time in [0, 7, 8, 50, 53] {
    parts = List.filled_by(part_count, at => at).filter(at => time != 8 or at % 3 > 0)
    tracks = tracker.update_at(time, parts.map(at => direction * F64(10 * at + time))).tracks
    is_right = tracks.size == part_count
      and tracks.filter_map(
        track => track.detection.map(index => (parts[index] + 1, Int(track.id)))
      ) == parts.map(at => (at + 1, at + 1))
    if not is_right { panic("a part on the timed belt has the wrong identifier") }
  }

  last = tracker.update_at(4_000_000_000_000_000_000, [Point.zero()])
  if last.ended.size != part_count or last.tracks.size != 1 { panic("a track outlived a long gap") }
  if Clock.monotonic() - started > 20s { panic("a wide max_distance stalled the tracker") }
}

// Each batch goes on while the earlier ones are still in view. The last starts at the highest
// number that can be set, and counts on past it.
fn follow_batches(batch_size: Size) {
  var tracker = Tracker.new(Settings { max_distance: 4.0, min_hits: 1 }), serials = List<Int>()
  for first in [5001, 1_000_000_000, 4_000_000_000_000_000_000] {
    tracker.set_next_id(first)
    serials.append(List.filled_by(batch_size, at => first + at))
    points = List.filled_by(serials.size, slot => Point { x: 10.0 * F64(slot), y: 0.0 })
    if tracker.update(points).tracks.map(track => Int(track.id)) != serials {
      panic("a part in a batch has the wrong serial number")
    }
  }

  if tracker.finish().map(summary => Int(summary.id)) != serials {
    panic("a part's summary has the wrong serial number")
  }
}

// Every `seen_every`th blob is seen just before the last frame, so its limit there is 16 million
// times less than the others'. No track has a choice of points. It returns how long the frames
// took.
fn follow_tube(blob_count: Size, seen_every: Size, is_upright: Bool) -> Duration {
  var tracker =
    Tracker.new(Settings { max_distance: 20.0, min_hits: 1, base_distance: 0.0, stray_speed: 1e-6 })

  points = List.filled_by(blob_count, at => {
    (across, along) = (F64(at) / 20_000.0, 20.0 * F64(at))
    if is_upright { Point { x: across, y: along } } else { Point { x: along, y: across } }
  })

  started = Clock.monotonic()
  _ = tracker.update_at(0, points)
  _ = tracker.update_at(16_000_000, points.chunks(seen_every).map(chunk => chunk[0]))
  if not is_unchanged(tracker.update_at(16_000_001, points), blob_count) {
    panic("a blob in the tube has the wrong identifier")
  }

  Clock.monotonic() - started
}

fn compare_tubes(blob_count: Size, seen_every: Size) {
  on_its_side = follow_tube(blob_count, seen_every, false)
  upright = follow_tube(blob_count, seen_every, true)
  if upright > on_its_side * 5 + 1s {
    panic("a tube took {upright} upright, and {on_its_side} on its side")
  }
}

// Ways to lay out blobs so that no two are within 20 of each other.
type Layout = upright | on_its_side | slanted | corner | field

// `across` is how far a blob is off its line.
fn place_in(layout: Layout, at: Size, across: F64) -> Point {
  along = 30.0 * F64(at + 1)
  match layout {
    :upright => Point { x: across, y: along }
    :on_its_side => Point { x: along, y: across }
    :slanted => Point { x: along + across, y: along }
    :corner => if at % 2 == 0 {
      Point { x: across, y: along }
    } else {
      Point { x: along, y: across }
    }
    :field => Point { x: 30.0 * F64(at % 20) + across, y: 30.0 * F64(at / 20) + across }
  }
}

// The ways that tracks can be shared among limits, which are numbered from the least.
type Mix = one_tiny | one_wide | half_tiny | every_size

fn size_in(mix: Mix, at: Size, size_count: Int, edit rng: random.Rng) -> Int {
  match mix {
    :one_tiny => if at == 0 { 0 } else { size_count - 1 }
    :one_wide => if at == 0 { size_count - 1 } else { 0 }
    :half_tiny => rng.below(2) * (size_count - 1)
    :every_size => rng.below(size_count)
  }
}

// Each blob is last seen 4^size before the final frame, which is timed. That's the best of three
// tries, since other work on the machine can delay one.
fn time_final_frame(
  settings: Settings,
  points: [Point],
  sizes: [Int],
  size_count: Int,
) -> Duration {
  var tracker = Tracker.new(settings)
  end = 1 << (2 * size_count)
  _ = tracker.update_at(0, points)
  for size in reverse 0..size_count {
    seen = List.filled_by(points.size, at => at).filter(at => sizes[at] == size)
    if not seen.is_empty() {
      _ = tracker.update_at(end - (1 << (2 * size)), seen.map(at => points[at]))
    }
  }

  var best = 1h
  for _ in 0..3 {
    var trial = copy tracker
    started = Clock.monotonic()
    frame = trial.update_at(end, points)
    best = min(best, Clock.monotonic() - started)
    if not is_unchanged(frame, points.size) { panic("a still blob has the wrong identifier") }
  }

  best
}

// Limits that are all at most 16 mustn't be much slower than if every one were 16.
fn compare_limits(blob_count: Size, layout: Layout, mix: Mix, edit rng: random.Rng) {
  (size_count, thickness) = (rng.between(10, 30), 5.0 * 0.1.powi(rng.below(3)))
  points = List.filled_by(blob_count, at => place_in(layout, at, thickness * rng.float()))
  sizes = List.filled_by(blob_count, at => size_in(mix, at, size_count, edit rng))
  plain = Settings { max_distance: 16.0, min_hits: 1, max_hidden_frames: size_count }
  growing = Settings { ..plain, base_distance: 0.0, stray_speed: 16.0 / 4.0.powi(size_count - 1) }

  equal = time_final_frame(plain, points, sizes, size_count)
  unequal = time_final_frame(growing, points, sizes, size_count)
  if unequal > equal * 10 + 200ms {
    panic("{layout.name}, {mix.name}: {unequal} with unequal limits, and {equal} with equal ones")
  }
}

fn main() {
  follow_long_belt(100_000)
  follow_pile(1000)
  follow_jolt(500)
  follow_nudge(100_000)
  follow_pinches(50_000, 10.0)
  follow_pinches(300, 1e100)
  follow_timed_belt(100_000, Point { x: 1.0, y: 0.0 })
  follow_timed_belt(100_000, Point { x: 0.0, y: 1.0 })
  follow_batches(100_000)

  var rng = random.new(1)
  for layout in Layout.all {
    for mix in Mix.all { compare_limits(40_000, layout, mix, edit rng) }
  }

  compare_tubes(100_000, 100_000)
  compare_tubes(100_000, 2)
}
