// Runs frames that are too large for an ordinary test, and checks every identifier.

import blobs { Point, Settings, Tracker }

// The parts are closer together than the distance limit, so each competes with its neighbors. In
// each frame one leaves the end of the belt, and another arrives.
fn follow_long_belt(part_count: Size) {
  var tracker = Tracker.new(Settings {
    max_distance: 12.0,
    min_hits: 1,
    max_hidden_frames: 0,
    initial_velocity: Point { x: 0.0, y: -10.0 },
  })

  points = List.filled_by(part_count, slot => Point { x: 0.0, y: 10.0 * F64(slot) })
  for number in 0..4 {
    tracks = tracker.update(points).tracks
    is_right = tracks.size == part_count
      and tracks.all(track => track.detection is some(slot) and track.id == slot + number + 1)

    if not is_right { panic("a part on the belt has the wrong identifier") }
  }
}

// Every pairing ties with every other.
fn follow_pile(point_count: Size) {
  var tracker = Tracker.new(Settings { max_distance: 1.0, min_hits: 1 })
  for _ in 0..3 { _ = tracker.update(List.filled(point_count, Point.zero())) }

  ended = tracker.finish()
  if ended.size != point_count or ended.any(summary => summary.history.hits != 3) {
    panic("a track in the pile missed a frame")
  }
}

// The solver's worst case: each track wants the nearest end of the row, but they have to keep
// order.
fn follow_jolt(blob_count: Size) {
  var tracker = Tracker.new(Settings { max_distance: 1e5, min_hits: 1 })
  for start in [0, blob_count] {
    points = List.filled_by(blob_count, at => Point { x: F64(start + at), y: 0.0 })
    tracks = tracker.update(points).tracks
    if tracks.size != blob_count or tracks.any(track => track.detection != track.id - 1) {
      panic("a blob lost its place in the row")
    }
  }
}

// Each track is slightly nearer to its neighbor's point than to its own. The frame takes about
// 20 ms, or most of a minute if each track's search goes back along the row.
fn follow_nudge(blob_count: Size) {
  var tracker = Tracker.new(Settings { max_distance: 12.0, min_hits: 1 })
  before = List.filled_by(blob_count, at => Point { x: 10.0 * F64(at), y: 0.0 })
  _ = tracker.update(before)

  started = Clock.monotonic()
  tracks = tracker.update(before.map(point => Point { x: point.x + 5.00001, y: 0.0 })).tracks
  if Clock.monotonic() - started > 5s { panic("a nudged row stalled the tracker") }
  if tracks.size != blob_count or tracks.any(track => track.detection != track.id - 1) {
    panic("a blob lost its place in the nudged row")
  }
}

fn main() {
  follow_long_belt(100_000)
  follow_pile(1000)
  follow_jolt(500)
  follow_nudge(100_000)
}
