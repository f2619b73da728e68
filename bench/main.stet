// Times a tracker on scenes of several sizes and shapes.

import blobs { Point, Settings, Tracker }
import random

// The blobs are scattered over a box, and each drifts at its own speed. One detection in 20 is
// lost.
table Scene   | blob_count: Size | width: F64 | height: F64 | max_distance: F64 | frames: Int {
  touch_panel | 10               | 1e3        | 1e3         | 30.0              | 100_000
  camera      | 1000             | 2e3        | 2e3         | 20.0              | 1000
  huge_field  | 100_000          | 2e4        | 2e4         | 20.0              | 20
  long_tube   | 100_000          | 5.0        | 2e6         | 20.0              | 20
  crowd       | 10_000           | 1e3        | 1e3         | 30.0              | 20
  no_limit    | 1000             | 2e3        | 2e3         | 1e100             | 20
}

// The solver's hardest frames: a row of blobs all move at once, by about half of their spacing or
// more, and every other one moves by `extra` too. If many tracks then want the same point, the
// search for each one's point goes back over all of the earlier ones.
table Jolt      | blob_count: Size | spacing: F64 | shift: F64 | extra: F64 | max_distance: F64 {
  far_500       | 500              | 1.0          | 500.0      | 0.0        | 1e5
  far_1000      | 1000             | 1.0          | 1000.0     | 0.0        | 1e5
  far_2000      | 2000             | 1.0          | 2000.0     | 0.0        | 1e5
  near_2000     | 2000             | 1.0          | 3.0        | 0.0        | 1e5
  nudge_20_000  | 20_000           | 10.0         | 5.0001     | 0.0        | 12.0
  zigzag_10_000 | 10_000           | 10.0         | 4.999      | 0.0021     | 12.0
  zigzag_20_000 | 20_000           | 10.0         | 4.999      | 0.0021     | 12.0
}

fn micros_per_frame(scene: Scene) -> F64 {
  var rng = random.new(1), tracker = Tracker.new(Settings { max_distance: scene.max_distance })
  paths = List.filled_by(scene.blob_count, _ => {
    start = Point { x: rng.float() * scene.width, y: rng.float() * scene.height }
    (start, jitter(edit rng))
  })

  var spent = 0s
  for frame in 0..scene.frames {
    var points = List<Point>()
    for (start, velocity) in paths {
      if rng.chance(0.95) {
        points.push(start + velocity * F64(frame) + jitter(edit rng))
      }
    }

    started = Clock.monotonic()
    _ = tracker.update(points)
    spent += Clock.monotonic() - started
  }

  F64(spent.micros()) / F64(scene.frames)
}

fn time_of(jolt: Jolt) -> Duration {
  var tracker = Tracker.new(Settings { max_distance: jolt.max_distance, min_hits: 1 })
  after = List.filled_by(jolt.blob_count, at => Point { x: jolt.spacing * F64(at), y: 0.0 })
  before = List.filled_by(jolt.blob_count, at => {
    Point { x: after[at].x - jolt.shift - jolt.extra * F64(at % 2), y: 0.0 }
  })

  _ = tracker.update(before)

  started = Clock.monotonic()
  _ = tracker.update(after)
  Clock.monotonic() - started
}

fn jitter(edit rng: random.Rng) -> Point { Point { x: rng.normal(), y: rng.normal() } * 0.5 }

fn main() {
  for scene in Scene.all {
    micros = micros_per_frame(scene).to_fixed(1)
    Console.print("{scene.name}: {scene.blob_count} blobs, {micros}us a frame")
  }

  for jolt in Jolt.all { Console.print("{jolt.name}: {time_of(jolt)} for one jolt") }
}
