import ../tests/helpers { usual }

test "the defaults are those in the README" {
  expect usual == Settings {
    max_distance: 10.0,
    min_hits: 3,
    recent_frames: 5,
    max_hidden_frames: 5,
    smoothing: 0.5,
    initial_velocity: Point.zero(),
    stickiness: 0.0,
    max_hidden_time: none,
    base_distance: none,
    stray_speed: 0.0,
  }
}

test "settings at the ends of their ranges are accepted" {
  settings = Settings {
    max_distance: each(1e-100, 1e100),
    min_hits: 1,
    recent_frames: each(1, Int.max_value()),
    max_hidden_frames: each(0, Int.max_value()),
    smoothing: each(0.0, 1.0),
    initial_velocity: Point { x: -1e100, y: 1e100 },
  }

  expect settings.problem() is none and usual.problem() is none
}

test "stickiness and the optional limits are accepted at the ends of their ranges" {
  settings = Settings {
    ..usual,
    stickiness: each(0.0, 10.0),
    max_hidden_time: each(none, some(1), some(Int.max_value())),
    base_distance: each(none, some(0.0), some(2.0), some(10.0)),
    stray_speed: each(0.0, 1e100),
  }

  expect settings.problem() is none
}

// This is the order of README.md's table.
const in_order: List<BadSetting> = [
  :max_distance,
  :min_hits,
  :recent_frames,
  :max_hidden_frames,
  :smoothing,
  :initial_velocity,
  :stickiness,
  :max_hidden_time,
  :base_distance,
  :stray_speed,
]

// Returns ways to put one setting out of range, if the others are the usual ones.
fn spoiled(settings: Settings, name: BadSetting) -> List<Settings> {
  wild: List<F64> = [F64.nan(), F64.infinity(), 1e101, -1e101]
  match name {
    :max_distance => (wild + [0.0, -1.0]).map(bad => Settings { ..settings, max_distance: bad })
    :min_hits => [Settings { ..settings, min_hits: 0 }]
    :recent_frames => [
      Settings { ..settings, min_hits: 6 },
      Settings { ..settings, recent_frames: -1 },
    ]
    :max_hidden_frames => [Settings { ..settings, max_hidden_frames: -1 }]
    :smoothing => (wild + [-0.1, 1.1, 2.0]).map(bad => Settings { ..settings, smoothing: bad })
    :initial_velocity => wild
      .flat_map(bad => [Point { x: bad, y: 0.0 }, Point { x: 0.0, y: bad }])
      .map(bad => Settings { ..settings, initial_velocity: bad })
    :stickiness => (wild + [-1.0, 10.5, 11.0]).map(bad => Settings { ..settings, stickiness: bad })
    :max_hidden_time =>
      [0, -1, Int.min_value()].map(bad => Settings { ..settings, max_hidden_time: bad })
    :base_distance => (wild + [-1.0, 10.5]).map(bad => Settings { ..settings, base_distance: bad })
    :stray_speed => (wild + [-1.0]).map(bad => Settings { ..settings, stray_speed: bad })
  }
}

test "a setting that's out of range is named, even a stray_speed that would have no effect" {
  settings = Settings { ..usual, base_distance: each(none, some(2.0)) }
  for name in in_order {
    for bad in spoiled(settings, name) { expect bad.problem() == name }
  }
}

test "of several settings that are out of range, the first in README.md's table is named" {
  expect in_order.size == BadSetting.all.size
  for at, first in in_order {
    // These have any one or two of the later settings out of range.
    later = in_order[at + 1..]
    once = later.flat_map(name => spoiled(usual, name))
    twice = once.flat_map(settings => later.flat_map(name => spoiled(settings, name)))
    for bad in (once + twice).flat_map(settings => spoiled(settings, first)) {
      expect bad.problem() == first
    }
  }
}

test "a bad max_distance is named, and not a stickiness that it puts out of range" {
  expect Settings { max_distance: 0.0, stickiness: 3.0 }.problem() == :max_distance
}

expect "{BadSetting.stickiness}" == "stickiness has to be from 0 to max_distance"
expect "{BadSetting.recent_frames}" == "recent_frames has to be at least min_hits"
