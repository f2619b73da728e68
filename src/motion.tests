import random
import ../tests/helpers { is_close }

fn at(x: F64) -> Point { Point { x, y: -2.0 * x } }

// The plain version fits a line to all of the (time, x) samples at once, and returns its value at
// the last sample and its slope.
fn fitted_line(samples: [(F64, F64)], smoothing: F64) -> (F64, F64) {
  now = samples[samples.size - 1].0
  var sum = 0.0, sum_t = 0.0, sum_tt = 0.0, sum_x = 0.0, sum_tx = 0.0
  for index, (time, x) in samples {
    (weight, t) = (smoothing.powi(samples.size - 1 - index), time - now)
    sum += weight
    sum_t += weight * t
    sum_tt += weight * t * t
    sum_x += weight * x
    sum_tx += weight * t * x
  }

  slope = (sum * sum_tx - sum_t * sum_x) / (sum * sum_tt - sum_t * sum_t)
  ((sum_x - slope * sum_t) / sum, slope)
}

test "a steady speed is known from the second detection, even after a gap" {
  var motion = Motion.new(at(0.0), at(each(0.0, 7.0)))
  motion.coast(1)
  motion.follow(1, at(6.0), each(0.0, 0.5, 1.0))
  expect is_close(motion.position, at(6.0)) and is_close(motion.velocity, at(3.0))

  motion.coast(1)
  expect is_close(motion.prediction(1), at(12.0))
}

test "with no smoothing, it goes through the last two detections" {
  var motion = Motion.new(at(0.0), Point.zero())
  for x in [5.0, -3.0, 4.0] { motion.follow(1, at(x), 0.0) }
  expect is_close(motion.position, at(4.0)) and is_close(motion.velocity, at(7.0))
}

test "with no smoothing, it's exactly at each detection, whatever came before" (seed: Int) {
  var rng = random.new(seed), motion = Motion.new(at(0.0), at(rng.normal()))
  for _ in 0..20 {
    for _ in 0..rng.below(3) { motion.coast(1) }
    detected = Point { x: rng.normal(), y: rng.normal() } * 10.0.powi(rng.below(201) - 100)
    motion.follow(1, detected, 0.0)
    expect motion.position == detected
  }
}

test "it agrees with a weighted least-squares line" (seed: Int) {
  smoothing = each(0.1, 0.5, 0.9, 1.0)
  var rng = random.new(seed), motion = Motion.new(at(0.0), at(rng.normal()))
  var samples: List<(F64, F64)> = [(0.0, 0.0)]
  for frame in 1..30 {
    if rng.chance(0.4) {
      motion.coast(1)
      continue
    }

    x = 10.0 * rng.normal()
    motion.follow(1, at(x), smoothing)
    samples.push((F64(frame), x))
    (position, velocity) = fitted_line(samples, smoothing)
    expect is_close(motion.position, at(position)) and is_close(motion.velocity, at(velocity))
  }
}

// Random runs are short, and seldom have more than a few misses in a row.
test "it still agrees after a long run and a long gap" {
  smoothing = each(0.5, 0.99, 1.0)
  var rng = random.new(1), motion = Motion.new(at(0.0), Point.zero())
  var samples: List<(F64, F64)> = [(0.0, 0.0)]
  for frame in 1..=3000 {
    if 2000 <= frame < 3000 {
      motion.coast(1)
      continue
    }

    x = 10.0 * rng.normal()
    motion.follow(1, at(x), smoothing)
    samples.push((F64(frame), x))
  }

  (position, velocity) = fitted_line(samples, smoothing)
  expect is_close(motion.position, at(position)) and is_close(motion.velocity, at(velocity))
}

// The velocity is compared as a distance in `unit` of time, so that the tolerance means as much.
test "it agrees with the line when the gaps are uneven, in any unit of time" (seed: Int) {
  (smoothing, unit) = (each(0.1, 0.5, 1.0), each(1, 1_000_000, 1_000_000_000_000_000))
  var rng = random.new(seed), motion = Motion.new(at(0.0), at(rng.normal() / F64(unit)))
  var samples: List<(F64, F64)> = [(0.0, 0.0)], time = 0
  for _ in 0..30 {
    elapsed = unit + rng.below([3, 100][rng.below(2)] * unit)
    time += elapsed
    if rng.chance(0.3) {
      motion.coast(elapsed)
      continue
    }

    x = 10.0 * rng.normal()
    motion.follow(elapsed, at(x), smoothing)
    samples.push((F64(time) / F64(unit), x))
    (position, velocity) = fitted_line(samples, smoothing)
    expect is_close(motion.position, at(position))
    expect is_close(motion.velocity * F64(unit), at(velocity))
  }
}

test "short gaps count in full again once the longest one has faded" {
  var motion = Motion.new(at(0.0), Point.zero())
  motion.follow(4_000_000_000_000_000_000, at(0.0), 0.5)
  for step in 1..=200 { motion.follow(2, at(F64(step)), 0.5) }
  expect is_close(motion.position, at(200.0)) and is_close(motion.velocity, at(0.5))
}
