// Estimates where a blob is and how it's moving, from its noisy detections.
//
// The estimate is the straight line that best fits the detections, by least squares, where each
// new detection multiplies the weights of the earlier ones by `smoothing`. That's an alpha-beta
// filter whose gains adapt, so it has no lag at the start, and allows for uneven gaps.

import ./point { Point }

pub type Smoothing = F64 where 0.0 <= it <= 1.0

// `velocity` is per unit of time. The private fields describe when the detections were made: their
// total weight, their weighted mean age, and the weighted sum of squares around that mean. Ages
// keep their detail in a float, where a time such as nanoseconds since 1970 wouldn't.
pub type Motion {
  pub readonly position: Point,
  pub readonly velocity: Point,
  weight: F64 = 1.0,
  mean_age: F64 = 0.0,
  age_spread: F64 = 0.0,
}

// `velocity` is only a guess, which the second detection replaces.
pub fn Motion.new(position: Point, velocity: Point) -> Motion { Motion { position, velocity } }

// Where the blob should be after `elapsed` more time.
pub fn Motion.prediction(self, elapsed: Int) -> Point { @position + @velocity * F64(elapsed) }

// Moves on to a frame that's `elapsed` later, in which the blob wasn't detected.
pub fn Motion.coast(edit self, elapsed: Int) {
  @position = @prediction(elapsed)
  @mean_age += F64(elapsed)
}

// Moves on to a frame that's `elapsed` later, in which the blob was detected at `detected`.
pub fn Motion.follow(edit self, elapsed: Int, detected: Point, smoothing: Smoothing) {
  @coast(elapsed)
  weight = smoothing * @weight + 1.0

  // These two leave out a factor of `smoothing`. It cancels in the gain, where it could be 0 / 0.
  pull = @mean_age * @weight / weight
  spread = @age_spread + pull * @mean_age

  @weight = weight
  @mean_age = smoothing * pull
  @age_spread = smoothing * spread

  velocity_gain = pull / spread
  position_gain = 1.0 / weight + @mean_age * velocity_gain
  surprise = detected - @position
  @velocity += surprise * velocity_gain

  // Working back from the detection gives exactly that when the gain is 1.
  @position = detected - surprise * (1.0 - position_gain)
}
