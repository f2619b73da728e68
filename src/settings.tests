import ../tests/helpers { usual }

test "the defaults are those in the README" {
  expect usual == Settings {
    max_distance: 10.0,
    min_hits: 3,
    recent_frames: 5,
    max_hidden_frames: 5,
    smoothing: 0.5,
    initial_velocity: Point.zero(),
    stickiness: 0.0,
    max_hidden_time: none,
    base_distance: none,
    stray_speed: 0.0,
  }
}

test "settings at the ends of their ranges are accepted" {
  settings = Settings {
    max_distance: each(1e-100, 1e100),
    min_hits: 1,
    recent_frames: each(1, Int.max_value()),
    max_hidden_frames: each(0, Int.max_value()),
    smoothing: each(0.0, 1.0),
    initial_velocity: Point { x: -1e100, y: 1e100 },
  }

  expect settings.problem() is none and usual.problem() is none
}

test "a count that's out of range is named" {
  expect Settings { ..usual, min_hits: 0 }.problem() == :min_hits
  expect Settings { ..usual, min_hits: 6 }.problem() == :recent_frames
  expect Settings { ..usual, max_hidden_frames: -1 }.problem() == :max_hidden_frames
}

test "a float that's out of range, or isn't a number, is named" {
  bad = each(F64.nan(), F64.infinity(), 1e101, -1e101)
  expect Settings { max_distance: each(bad, 0.0, -1.0) }.problem() == :max_distance
  expect Settings { ..usual, smoothing: each(bad, -0.1, 1.1) }.problem() == :smoothing
  initial_velocity = each(Point { x: bad, y: 0.0 }, Point { x: 0.0, y: bad })
  expect Settings { ..usual, initial_velocity }.problem() == :initial_velocity
}

test "stickiness can be from 0 to the limit, and is named otherwise" {
  expect Settings { ..usual, stickiness: each(0.0, 10.0) }.problem() is none
  stickiness = each(-1.0, 10.5, F64.infinity(), F64.nan())
  expect Settings { ..usual, stickiness }.problem() == :stickiness
}

test "stickiness is only named if every earlier setting is in range" {
  expect Settings { max_distance: 0.0, stickiness: 3.0 }.problem() == :max_distance
  bad = Settings { ..usual, stickiness: -1.0 }
  expect Settings { ..bad, min_hits: 0 }.problem() == :min_hits
  expect Settings { ..bad, min_hits: 6 }.problem() == :recent_frames
  expect Settings { ..bad, max_hidden_frames: -1 }.problem() == :max_hidden_frames
  expect Settings { ..bad, smoothing: 2.0 }.problem() == :smoothing
  initial_velocity = Point { x: 1e101, y: 0.0 }
  expect Settings { ..bad, initial_velocity }.problem() == :initial_velocity
}

test "max_hidden_time has to be at least 1, and is named after the older settings" {
  expect Settings { ..usual, max_hidden_time: each(1, Int.max_value()) }.problem() is none
  bad = Settings { ..usual, max_hidden_time: each(0, -1, Int.min_value()) }
  expect bad.problem() == :max_hidden_time
  expect Settings { ..bad, stickiness: 11.0 }.problem() == :stickiness
}

test "base_distance can be from 0 to the limit, and is named after max_hidden_time" {
  expect Settings { ..usual, base_distance: each(0.0, 10.0) }.problem() is none
  bad = Settings { ..usual, base_distance: each(-1.0, 10.5, F64.infinity(), F64.nan()) }
  expect bad.problem() == :base_distance
  expect Settings { ..bad, max_hidden_time: 0 }.problem() == :max_hidden_time
  expect Settings { ..bad, max_hidden_time: 0, stickiness: 11.0 }.problem() == :stickiness
}

test "stray_speed can be from 0 to 1e100, even if it has no effect, and is named last" {
  settings = Settings { ..usual, base_distance: each(none, some(2.0)) }
  expect Settings { ..settings, stray_speed: each(0.0, 1e100) }.problem() is none
  bad = Settings { ..settings, stray_speed: each(-1.0, 1e101, F64.infinity(), F64.nan()) }
  expect bad.problem() == :stray_speed
  expect Settings { ..bad, base_distance: -1.0 }.problem() == :base_distance
}

expect "{BadSetting.stickiness}" == "stickiness has to be from 0 to max_distance"
expect "{BadSetting.recent_frames}" == "recent_frames has to be at least min_hits"
