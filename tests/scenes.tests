// Whole scenes, with noise, dropouts and false detections, where the true identities are known.

import blobs { Point, Settings, Tracker }
import random
import ./helpers { noise }

// Each blob goes round a circle of its own, in a row with the others. A detection is off by
// `jitter` on each axis, is lost with the chance `dropout`, and has a false one beside it with the
// chance `echo`.
data Scene { jitter: F64 = 1.0, dropout: F64 = 0.0, echo: F64 = 0.0 }

// `switches` counts the times that a blob's identifier changed, and `error` is the root mean square
// of how far the reported positions were from the truth, on each axis.
data Score { announced: Int, switches: Int, error: F64 }

const blob_count = 20
const frame_count = 200

fn true_position(blob: Int, frame: Int) -> Point {
  angle = F64(blob) + 0.03 * F64(frame)
  Point { x: 150.0 * F64(blob) + 40.0 * angle.cos(), y: 40.0 * angle.sin() }
}

// Returns each point with the blob that it came from.
fn detect(scene: Scene, frame: Int, edit rng: random.Rng) -> List<(Point, Int)> {
  var found = List<(Point, Int)>()
  for blob in 0..blob_count {
    if rng.chance(scene.dropout) { continue }
    truth = true_position(blob, frame)
    found.push((truth + noise(edit rng, scene.jitter), blob))
    if frame > 10 and rng.chance(scene.echo) { found.push((truth + noise(edit rng, 2.0), blob)) }
  }

  rng.shuffle(edit found)
  found
}

fn score(scene: Scene, settings: Settings) -> Score {
  var tracker = Tracker.new(settings), rng = random.new(1), last_ids = Map<Int, Int>()
  var announced = 0, switches = 0, squared_error = 0.0, samples = 0
  for frame in 0..frame_count {
    found = detect(scene, frame, edit rng)
    for track in tracker.update(found.map(each => each.0)).tracks {
      if track.is_new { announced += 1 }
      index = track.detection else continue
      blob = found[index].1
      if last_ids.put(blob, track.id) is some(last) and last != track.id { switches += 1 }
      squared_error += (track.position - true_position(blob, frame)).length_squared()
      samples += 2
    }
  }

  Score { announced, switches, error: (squared_error / F64(samples)).sqrt() }
}

const roomy = Settings { max_distance: 20.0 }

test "every blob keeps one identifier through noise and dropouts" {
  outcome = score(Scene { dropout: each(0.0, 0.1) }, roomy)
  expect outcome.announced == blob_count and outcome.switches == 0
}

test "a false detection beside a blob doesn't take over its identity" {
  outcome = score(Scene { echo: 0.02 }, roomy)
  expect outcome.announced == blob_count and outcome.switches == 0
}

test "the reported positions are closer to the truth than the detections" {
  expect score(Scene {}, Settings { ..roomy, smoothing: 0.0 }).error.is_near(1.0, 0.03)
  expect score(Scene {}, roomy).error < 0.85
  expect score(Scene {}, Settings { ..roomy, smoothing: 0.8 }).error < 0.7
}

// How many identifiers 300 parts get, on a belt that moves 30 in each frame of 33 ms, if the camera
// drops one frame in ten. Times are in nanoseconds since 1970.
fn identifiers_with_dropped_frames(is_timed: Bool) -> Int {
  period = 33_000_000
  speed = if is_timed { 30.0 / F64(period) } else { 30.0 }
  var tracker = Tracker.new(Settings { ..roomy, initial_velocity: Point { x: speed, y: 0.0 } })
  var rng = random.new(1), count = 0
  for frame in 0..1000 {
    if rng.chance(0.1) { continue }
    along = List.filled_by(300, part => 30.0 * F64(frame) - 90.0 * F64(part))
    points =
      along.filter(x => 0.0 <= x < 600.0).map(x => Point { x, y: 0.0 } + noise(edit rng, 1.0))
    time = 1_800_000_000_000_000_000 + period * frame
    report = if is_timed { tracker.update_at(time, points) } else { tracker.update(points) }
    count += report.tracks.count(track => track.is_new)
  }

  count
}

test "each part on a belt keeps one identifier through dropped frames, if they have times" {
  expect identifiers_with_dropped_frames(true) == 300
    and identifiers_with_dropped_frames(false) > 600
}
