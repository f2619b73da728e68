// Times a tracker on scenes of several sizes and shapes.

import blobs { Point, Settings, Tracker }
import random

// The blobs are scattered over a box, and each drifts at its own speed. One detection in 20 is
// lost.
table Scene   | blob_count: Size | width: F64 | height: F64 | max_distance: F64 | frames: Int {
  touch_panel | 10               | 1e3        | 1e3         | 30.0              | 100_000
  camera      | 1000             | 2e3        | 2e3         | 20.0              | 1000
  huge_field  | 100_000          | 2e4        | 2e4         | 20.0              | 20
  long_tube   | 100_000          | 5.0        | 2e6         | 20.0              | 20
  crowd       | 10_000           | 1e3        | 1e3         | 30.0              | 20
  no_limit    | 1000             | 2e3        | 2e3         | 1e100             | 20
}

fn time_per_frame(scene: Scene) -> Duration {
  var rng = random.new(1), tracker = Tracker.new(Settings { max_distance: scene.max_distance })
  paths = List.filled_by(scene.blob_count, _ => {
    start = Point { x: rng.float() * scene.width, y: rng.float() * scene.height }
    (start, jitter(edit rng))
  })

  var spent = 0s
  for frame in 0..scene.frames {
    var points = List<Point>()
    for (start, velocity) in paths {
      if rng.chance(0.95) {
        points.push(start + velocity * F64(frame) + jitter(edit rng))
      }
    }

    started = Clock.monotonic()
    _ = tracker.update(points)
    spent += Clock.monotonic() - started
  }

  spent / scene.frames
}

fn jitter(edit rng: random.Rng) -> Point { Point { x: rng.normal(), y: rng.normal() } * 0.5 }

fn main() {
  for scene in Scene.all {
    Console.print("{scene.name}: {scene.blob_count} blobs, {time_per_frame(scene)} a frame")
  }
}
