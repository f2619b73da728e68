// Jitter, dropouts and false detections, in scenes where the true identities are known.

import blobs { Point, Settings, Tracker }
import random
import ./advice { advised_base_distance, advised_stray_speed }
import ./helpers { any_direction, any_scale, identifiers_under_jitter, noise }

// Each blob goes round a circle of its own, in a row with the others. A detection is off by
// `jitter` on each axis, is lost with the chance `dropout`, and has a false one beside it with the
// chance `echo`.
data Scene { jitter: F64 = 1.0, dropout: F64 = 0.0, echo: F64 = 0.0 }

// `switches` counts the times that a blob's identifier changed, and `error` is the root mean square
// of how far the reported positions were from the truth, on each axis.
data Score { announced: Int, switches: Int, error: F64 }

const blob_count = 20
const frame_count = 200

fn true_position(blob: Int, frame: Int) -> Point {
  angle = F64(blob) + 0.03 * F64(frame)
  Point { x: 150.0 * F64(blob) + 40.0 * angle.cos(), y: 40.0 * angle.sin() }
}

// Returns each point with the blob that it came from.
fn detect(scene: Scene, frame: Int, edit rng: random.Rng) -> List<(Point, Int)> {
  var found = List<(Point, Int)>()
  for blob in 0..blob_count {
    if rng.chance(scene.dropout) { continue }
    truth = true_position(blob, frame)
    found.push((truth + noise(edit rng, scene.jitter), blob))
    if frame > 10 and rng.chance(scene.echo) { found.push((truth + noise(edit rng, 2.0), blob)) }
  }

  rng.shuffle(edit found)
  found
}

fn score(scene: Scene, settings: Settings) -> Score {
  var tracker = Tracker.new(settings), rng = random.new(1), last_ids = Map<Int, Int>()
  var announced = 0, switches = 0, squared_error = 0.0, samples = 0
  for frame in 0..frame_count {
    found = detect(scene, frame, edit rng)
    for track in tracker.update(found.map(each => each.0)).tracks {
      if track.is_new { announced += 1 }
      index = track.detection else continue
      blob = found[index].1
      if last_ids.put(blob, track.id) is some(last) and last != track.id { switches += 1 }
      squared_error += (track.position - true_position(blob, frame)).length_squared()
      samples += 2
    }
  }

  Score { announced, switches, error: (squared_error / F64(samples)).sqrt() }
}

const roomy = Settings { max_distance: 20.0 }

test "every blob keeps one identifier through noise and dropouts" {
  outcome = score(Scene { dropout: each(0.0, 0.1) }, roomy)
  expect outcome.announced == blob_count and outcome.switches == 0
}

test "a false detection beside a blob doesn't take over its identity" {
  outcome = score(Scene { echo: 0.02 }, roomy)
  expect outcome.announced == blob_count and outcome.switches == 0
}

test "the reported positions are closer to the truth than the detections" {
  expect score(Scene {}, Settings { ..roomy, smoothing: 0.0 }).error.is_near(1.0, 0.03)
  expect score(Scene {}, roomy).error < 0.85
  expect score(Scene {}, Settings { ..roomy, smoothing: 0.8 }).error < 0.7
}

test "with the advised base_distance, a still finger keeps one identifier for 10,000 frames" {
  smoothing = each(0.0, 0.5)
  base_distance = advised_base_distance(1.0, smoothing)
  settings = Settings { max_distance: 40.0, smoothing, base_distance }
  expect identifiers_under_jitter(settings, 1, 10_000, each(0..3)) == 1
}

// A split is rare but always possible, so the seeds are fixed.
test "with the advised base_distance and stray_speed, jitter splits no track in a drawn scene" {
  var rng = random.new(each(0..200))
  (jitter, shortest_gap) = (any_scale(edit rng), rng.between(1, 1000))
  (smoothing, min_hits) = (F64(rng.below(5)) / 4.0, rng.between(1, 3))
  (longest_gap, dropout) = (shortest_gap * [1, 3][rng.below(2)], [0.0, 0.05][rng.below(2)])
  is_steady = longest_gap == shortest_gap and dropout == 0.0
  velocity = any_direction(edit rng) * 30.0 * jitter * rng.float() / F64(shortest_gap)
  var tracker = Tracker.new(Settings {
    max_distance: 100.0 * jitter,
    min_hits,
    smoothing,
    initial_velocity: velocity,
    base_distance: advised_base_distance(jitter, smoothing, min_hits),
    stray_speed: if is_steady { 0.0 } else { advised_stray_speed(jitter, shortest_gap) },
  })

  places = List.filled_by(20, at => Point { x: 300.0 * jitter * F64(at), y: 0.0 })
  var time = 0, count = 0
  for _ in 0..40 {
    time += rng.between(shortest_gap, longest_gap)
    seen = places.filter(_ => not rng.chance(dropout))
    points = seen.map(place => place + velocity * F64(time) + noise(edit rng, jitter))
    count += tracker.update_at(time, points).tracks.count(track => track.is_new)
  }

  expect count == places.size
}
