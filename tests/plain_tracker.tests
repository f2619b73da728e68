// Runs a tracker beside a slow, plain one, and compares all that they report.
//
// The plain one is written from README.md and NOTES.md, and shares no code with the package. It
// keeps every detection, fits each line from scratch and tries every pairing.

import blobs { BadId, BadPoint, BadTime, Frame, History, Point, Settings, Summary, Track, Tracker }
import random
import ./helpers { is_close }

// `smoothed` is where the track was taken to be, just after this detection.
data Hit { frame: Size, time: Int, index: Size, point: Point, smoothed: Point }

data PlainTrack { id: Int? = none, hits: List<Hit> = [] }

// `time` is the latest frame's.
data PlainTracker {
  settings: Settings,
  tracks: List<PlainTrack> = [],
  frame: Size = 0,
  time: Int = -1,
  next_id: Int = 1,
  used_ids: List<Int> = [],
}

fn PlainTrack.last_hit(self) -> Hit { @hits[@hits.size - 1] }

// The position at `time` and the velocity of the line that best fits the detections. Each one
// weighs `smoothing` times as much as the next.
fn PlainTrack.line(self, time: Int, settings: Settings) -> (Point, Point) {
  last = @last_hit()
  if @hits.size == 1 {
    velocity = settings.initial_velocity
    return (last.point + velocity * F64(time - last.time), velocity)
  }

  var sum = 0.0, sum_t = 0.0, sum_tt = 0.0, sum_p = Point.zero(), sum_tp = Point.zero()
  for age, hit in @hits.reversed() {
    // With no smoothing, the line goes through the last two.
    weight = if settings.smoothing == 0.0 and age == 1 { 1.0 } else { settings.smoothing.powi(age) }
    t = F64(hit.time - time)
    sum += weight
    sum_t += weight * t
    sum_tt += weight * t * t
    sum_p += hit.point * weight
    sum_tp += hit.point * (weight * t)
  }

  velocity = (sum_tp * sum - sum_p * sum_t) / (sum * sum_tt - sum_t * sum_t)
  ((sum_p - velocity * sum_t) / sum, velocity)
}

fn PlainTrack.summary(self) -> Summary? {
  var path_length = 0.0
  for at in 1..@hits.size {
    path_length += (@hits[at].smoothed - @hits[at - 1].smoothed).length()
  }

  history = History {
    first_frame: @hits[0].frame,
    last_frame: @last_hit().frame,
    first_time: @hits[0].time,
    last_time: @last_hit().time,
    hits: @hits.size,
    first_position: @hits[0].smoothed,
    last_position: @last_hit().smoothed,
    path_length,
  }

  Summary { id: try @id, history }
}

// Returns the cheapest way to carry on from `picks`, and what the added picks cost.
fn PlainTracker.cheapest(self, points: [Point], picks: [Size?]) -> (List<Size?>, F64) {
  track = @tracks.get(picks.size) else return (copy picks, 0.0)
  if @is_overdue(track) { return @cheapest(points, picks + [none]) }

  squared_limit = @settings.max_distance * @settings.max_distance
  predicted = track.line(@time, @settings).0

  var best = @cheapest(points, picks + [none])
  best.1 += if track.id is none { squared_limit } else { 2.0 * squared_limit }
  if track.id is not none and track.last_hit().frame == @frame - 1 {
    best.1 += @settings.stickiness * @settings.stickiness
  }

  var own_limit = @settings.max_distance
  if @settings.base_distance is some(base) {
    own_limit = min(own_limit, base + @settings.stray_speed * F64(@time - track.last_hit().time))
  }

  for index, point in points {
    cost = (point - predicted).length_squared()
    if cost.sqrt() > own_limit or picks.has(index) { continue }
    (all_picks, rest) = @cheapest(points, picks + [index])
    if cost + rest < best.1 { best = (all_picks, cost + rest) }
  }

  best
}

fn PlainTracker.is_overdue(self, track: PlainTrack) -> Bool {
  @settings.max_hidden_time is some(most) and @time - track.last_hit().time > most
}

fn PlainTracker.add_hits(edit self, points: [Point]) {
  var picks = @cheapest(points, []).0
  for index in 0..points.size {
    if picks.has(index) { continue }
    @tracks.push(PlainTrack {})
    picks.push(index)
  }

  for at, edit track in @tracks {
    index = picks[at] else continue
    track.hits.push(Hit {
      frame: @frame,
      time: @time,
      index,
      point: points[index],
      smoothed: Point.zero(),
    })

    smoothed = track.line(@time, @settings).0
    track.hits[track.hits.size - 1].smoothed = smoothed
  }
}

fn PlainTracker.update(edit self, time: Int?, points: [Point]) -> Frame {
  @time = time else (@time + 1)
  @add_hits(points)

  var report = Frame { number: @frame, time: @time, tracks: [], ended: [] }
  var tracks = replace(edit @tracks, [])
  for edit track in tracks {
    hidden_frames = @frame - track.last_hit().frame
    if hidden_frames > @settings.max_hidden_frames or @is_overdue(track) {
      if track.summary() is some(summary) { report.ended.push(summary) }
      continue
    }

    if track.id is none and hidden_frames > @settings.recent_frames - @settings.min_hits {
      continue
    }

    recent_hits = track.hits.count(hit => hit.frame > @frame - @settings.recent_frames)
    is_new = track.id is none and recent_hits >= @settings.min_hits
    if is_new {
      track.id = @next_id
      @used_ids.push(@next_id)
      @next_id += 1
    }

    @tracks.push(track)
    id = track.id else continue
    detection = if hidden_frames == 0 { some(track.last_hit().index) } else { none }
    (position, velocity) = track.line(@time, @settings)
    report.tracks.push(Track { id, is_new, detection, hidden_frames, position, velocity })
  }

  @frame += 1
  report
}

fn PlainTracker.finish(edit self) -> List<Summary> {
  replace(edit @tracks, []).filter_map(track => track.summary())
}

// Returns whether it took the number.
fn PlainTracker.set_next_id(edit self, id: Int) -> Bool {
  if id < 1 or id > 4_000_000_000_000_000_000 or @used_ids.any(used => used >= id) { return false }
  @next_id = id
  true
}

// The two fit their lines in different ways, which round differently.
fn expect_same_tracks(tracks: [Track], plain_tracks: [Track]) {
  expect tracks.size == plain_tracks.size
  for at, track in tracks {
    plain = plain_tracks[at]
    expect track == Track { ..plain, position: track.position, velocity: track.velocity }
    expect is_close(track.position, plain.position) and is_close(track.velocity, plain.velocity)
  }
}

fn expect_same_summaries(summaries: [Summary], plain_summaries: [Summary]) {
  expect summaries.map(each => each.id) == plain_summaries.map(each => each.id)
  for at, summary in summaries {
    (history, plain) = (summary.history, plain_summaries[at].history)
    expect history
      == History { ..plain, last_position: history.last_position, path_length: history.path_length }
    expect is_close(history.last_position, plain.last_position)
    expect history.path_length.is_near(plain.path_length, 1e-6)
  }
}

fn random_point(edit rng: random.Rng, reach: F64) -> Point {
  Point { x: 2.0 * rng.float() - 1.0, y: 2.0 * rng.float() - 1.0 } * reach
}

// `share` is how much of the limit the stickiness is.
fn random_settings(edit rng: random.Rng, share: F64) -> Settings {
  min_hits = 1 + rng.below(4)
  max_distance = 1.0 + 3.0 * rng.float()
  Settings {
    max_distance,
    min_hits,
    recent_frames: min_hits + rng.below(4),
    max_hidden_frames: rng.below(4),
    smoothing: [0.0, 0.3, 0.5, 0.9, 1.0][rng.below(5)],
    initial_velocity: random_point(edit rng, F64(rng.below(2))),
    stickiness: max_distance * share,
  }
}

// Either end of the range, with room for a whole run.
fn random_start(edit rng: random.Rng) -> Int {
  [0, 3_999_999_999_999_999_000][rng.below(2)] + rng.below(100)
}

// The number is near the next one, the latest one or an end of the range, on either side of it.
fn compare_setting_id(edit rng: random.Rng, edit tracker: Tracker, edit plain: PlainTracker) {
  near = if rng.chance(0.05) {
    4_000_000_000_000_000_000
  } else {
    [1, plain.next_id, plain.next_id + 50, plain.used_ids.last() else 0][rng.below(4)]
  }

  id = near + rng.below(5) - 2
  if plain.set_next_id(id) {
    tracker.set_next_id(id)
  } else {
    expect tracker.set_next_id(id) fails BadId(bad) and bad.id == id
  }
}

// The points are crowded, so tracks of every kind compete for them. They're at random places, so
// no two pairings tie, and there's only one right answer. A frame is given a time with the chance
// `timed`, and the next track's number is set before it with the chance `renumbered`.
fn compare_runs(edit rng: random.Rng, settings: Settings, timed: F64, renumbered: F64 = 0.0) {
  var tracker = Tracker.new(settings), plain = PlainTracker { settings }, may_restart = true
  for _ in 0..40 {
    points = List.filled_by(rng.below(4), _ => random_point(edit rng, 3.0))
    while rng.chance(renumbered) { compare_setting_id(edit rng, edit tracker, edit plain) }
    if rng.chance(0.05) {
      expect_same_summaries(tracker.finish(), plain.finish())
      may_restart = true
    }

    later = if may_restart { random_start(edit rng) } else { plain.time + 1 + rng.below(4) }
    if rng.chance(0.05) {
      spoiled = points + [Point { x: 0.0, y: F64.nan() }]
      expect tracker.update(spoiled) fails
      expect tracker.update_at(later + 9, spoiled) fails BadPoint { .. }
      too_early = if may_restart { -1 } else { plain.time }
      expect tracker.update_at(too_early, points) fails BadTime { .. }
    }

    time = if rng.chance(timed) { some(later) } else { none }
    frame = if time is none { tracker.update(points) } else { tracker.update_at(later, points) }
    plain_frame = plain.update(time, points)
    may_restart = false

    expect frame.number == plain_frame.number and frame.time == plain_frame.time
    expect tracker.next_id == plain.next_id
    expect_same_tracks(frame.tracks, plain_frame.tracks)
    expect_same_summaries(frame.ended, plain_frame.ended)
  }

  expect_same_summaries(tracker.finish(), plain.finish())
}

test "a tracker reports just what the plain one does" (seed: Int) {
  var rng = random.new(seed)
  settings = random_settings(edit rng, each(0.0, 0.4, 1.0))
  compare_runs(edit rng, settings, each(0.0, 0.7))
}

test "a tracker agrees with the plain one when tracks end by time" (seed: Int) {
  var rng = random.new(seed), settings = random_settings(edit rng, each(0.0, 0.4, 1.0))
  settings.max_hidden_time = 1 + rng.below(8)
  compare_runs(edit rng, settings, each(0.0, 0.7))
}

test "a tracker agrees with the plain one when each track has its own limit" (seed: Int) {
  var rng = random.new(seed), settings = random_settings(edit rng, each(0.0, 0.4, 1.0))
  if rng.chance(0.5) { settings.max_hidden_time = 1 + rng.below(8) }
  if rng.chance(0.9) {
    settings.base_distance = settings.max_distance * rng.float() * F64(min(rng.below(4), 1))
  }

  settings.stray_speed = [0.0, 0.1, 0.5, 2.0][rng.below(4)]
  compare_runs(edit rng, settings, each(0.0, 0.7))
}

test "a tracker agrees with the plain one when the next track's number is set" (seed: Int) {
  var rng = random.new(seed), settings = random_settings(edit rng, each(0.0, 0.4))
  if rng.chance(0.5) { settings.max_hidden_time = 1 + rng.below(8) }
  compare_runs(edit rng, settings, each(0.0, 0.7), renumbered: 0.3)
}
