// What several files of tests share.

import blobs { Frame, Point, Settings, Summary, Tracker }
import math { tau }
import random

pub const usual = Settings { max_distance: 10.0 }
pub const eager = Settings { max_distance: 10.0, min_hits: 1 }

// The latest time that a frame can be given.
pub const latest = 4_000_000_000_000_000_000

pub fn on_line(xs: [F64]) -> List<Point> { xs.map(x => Point { x, y: 0.0 }) }

// Each list is the x of one frame's points.
pub fn play(settings: Settings, frames: [List<F64>]) -> List<Frame> {
  var tracker = Tracker.new(settings)
  frames.map(xs => tracker.update(on_line(xs)))
}

// Each frame is a time, and the x of its points.
pub fn play_at(settings: Settings, frames: [(Int, List<F64>)]) -> List<Frame> {
  var tracker = Tracker.new(settings)
  frames.map(((time, xs)) => tracker.update_at(time, on_line(xs)))
}

pub fn last_frame(settings: Settings, frames: [(Int, List<F64>)]) -> Frame {
  play_at(settings, frames)[frames.size - 1]
}

// Each track's identifier, and the index of the point that it took.
pub fn pairs(frame: Frame) -> List<(Int, Size?)> {
  frame.tracks.map(track => (Int(track.id), track.detection))
}

// The identifiers of the tracks that took a point, in the order of the points.
pub fn takers(frame: Frame) -> List<Int> {
  frame.tracks
    .filter(track => track.detection is not none)
    .sorted_by(track => track.detection else 0)
    .map(track => Int(track.id))
}

// The identifiers that a frame announces.
pub fn new_ids(frame: Frame) -> List<Int> {
  frame.tracks.filter(track => track.is_new).map(track => Int(track.id))
}

pub fn ids_of(summaries: [Summary]) -> List<Int> { summaries.map(summary => Int(summary.id)) }

// For points that were worked out in different ways, which round differently.
pub fn is_close(a: Point, b: Point) -> Bool { (a - b).length() < 1e-6 }

// `jitter` is the standard deviation on each axis.
pub fn noise(edit rng: random.Rng, jitter: F64) -> Point {
  Point { x: rng.normal(), y: rng.normal() } * jitter
}

pub fn any_direction(edit rng: random.Rng) -> Point {
  angle = tau * rng.float()
  Point { x: angle.cos(), y: angle.sin() }
}

// A scene's unit of distance, from a thousandth to a thousand.
pub fn any_scale(edit rng: random.Rng) -> F64 { 10.0.pow(6.0 * rng.float() - 3.0) }

// Whole numbers give many ties, and many points exactly at a limit.
pub fn lattice_points(edit rng: random.Rng) -> List<Point> {
  List.filled_by(rng.below(8), _ => Point { x: F64(rng.below(15)), y: F64(rng.below(4)) })
}

// With these, the tracks on `lattice_points` often meet their limits of distance and of time.
pub const lattice_settings = Settings {
  max_distance: 4.0,
  min_hits: 1,
  max_hidden_time: 6,
  base_distance: 1.0,
  stray_speed: 0.5,
}

// How many identifiers some blobs get, side by side, as they move at `initial_velocity`. Their
// jitter is 1.
pub fn identifiers_under_jitter(
  settings: Settings,
  blob_count: Size,
  frame_count: Int,
  seed: Int,
) -> Int {
  var tracker = Tracker.new(settings), rng = random.new(seed), count = 0
  for number in 0..frame_count {
    moved = settings.initial_velocity * F64(number)
    points = List.filled_by(blob_count, at => {
      Point { x: 0.0, y: 100.0 * F64(at) } + moved + noise(edit rng, 1.0)
    })

    count += tracker.update(points).tracks.count(track => track.is_new)
  }

  count
}
