// When a frame is.

// In any unit. It's a whole number because a float can't tell nanoseconds since 1970 apart.
pub type Time = Int where it >= 0

// The latest time that a frame can be given. An Int has room above it for every frame that may
// follow without one.
pub const max_time = 4_000_000_000_000_000_000

// A frame's number and time, and how long it is since the previous frame.
pub data Tick { frame: Size, time: Time, elapsed: Int }
