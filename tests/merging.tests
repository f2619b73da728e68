// Blobs that merge, as fingers do in a pinch: what `stickiness` does and what it leaves alone, and
// README.md's advice on it and on `recent_frames`.

import blobs { Frame, Point, Settings, Tracker }
import random
import ./advice { advised_merge_limit, advised_recent_frames, advised_stickiness }
import ./helpers {
  any_direction, any_scale, eager, ids_of, last_frame, latest, noise, pairs, play, takers,
}

fn sticky(stickiness: F64) -> Settings { Settings { ..eager, stickiness } }

fn last_takers(settings: Settings, frames: [List<F64>]) -> List<Int> {
  takers(play(settings, frames)[frames.size - 1])
}

// Two blobs for ten frames, and then one that jitters between them.
fn still_pinch(stickiness: F64) -> List<Frame> {
  xs = List<List<F64>>.filled_by(20, at => if at < 10 { [0.0, 2.0] } else { [0.5 + F64(at % 2)] })
  play(Settings { ..sticky(stickiness), min_hits: 3 }, xs)
}

test "with stickiness, a merged blob keeps one identifier, and the spare track ends" {
  frames = still_pinch(3.0)
  for frame in frames[10..] { expect takers(frame) == [1] }
  for frame in frames[10..15] { expect frame.tracks.map(track => Int(track.id)) == [1, 2] }
  for frame in frames[15..] { expect frame.tracks.size == 1 }

  expect ids_of(frames[15].ended) == [2]
  history = frames[15].ended[0].history
  expect history.first_frame == 0 and history.last_frame == 9 and history.hits == 10
}

test "with no stickiness, a merged blob goes to whichever track is nearer" {
  expect still_pinch(0.0)[10..].flat_map(takers) == [1, 2, 1, 2, 1, 2, 1, 2, 1, 2]
}

test "a hidden track only wins a point by being clearly nearer" {
  expect last_takers(sticky(3.0), [[0.0, 6.0], [0.0], [3.7]]) == [1]
  expect last_takers(sticky(3.0), [[0.0, 6.0], [0.0], [3.8]]) == [2]
}

test "a huge limit and a far blob don't change which track wins" {
  settings = Settings { ..sticky(3.0), max_distance: 1e100 }
  expect last_takers(settings, [[0.0, 6.0, 1e12], [0.0, 1e12], [3.7, 1e12]]) == [1, 3]
  expect last_takers(settings, [[0.0, 6.0, 1e12], [0.0, 1e12], [3.8, 1e12]]) == [2, 3]
}

test "blobs that part again get their own identifiers back" {
  expect last_takers(sticky(10.0), [[0.0, 2.0], [0.0], [2.0, 0.0]]) == [2, 1]
}

test "the nearer track wins if both were just seen, or both were hidden" {
  expect last_takers(sticky(10.0), [[0.0, 6.0], [3.1]]) == [2]
  expect last_takers(sticky(10.0), [[0.0, 6.0], [0.0], [], [3.1]]) == [2]
}

test "stickiness neither shortens nor lengthens a track's reach" {
  expect last_takers(sticky(10.0), [[0.0], [], [10.0]]) == [1]
  frame = play(sticky(10.0), [[0.0, 12.0], [0.0], [10.5]])[2]
  expect frame.tracks.map(track => (Int(track.id), track.detection)) == [(1, none), (2, 0)]
}

test "a tentative track isn't sticky" {
  settings = Settings { ..sticky(10.0), min_hits: 3 }
  expect last_takers(settings, [[0.0], [0.0], [0.0], [15.0], [9.0]]) == [1]
}

// Track 2 is announced in the frame before the last, while track 1 is hidden.
test "a track is sticky from the frame that announces it" {
  settings = Settings { ..sticky(6.0), min_hits: 2 }
  expect last_takers(settings, [[0.0], [0.0], [12.0], [12.0], [5.0]]) == [2]
}

test "a track that took a point in the previous frame is sticky, however long ago" {
  settings = Settings { ..eager, stickiness: 3.0 }
  frame = last_frame(settings, [(0, [0.0, 6.0]), (1, [0.0]), (latest, [3.7])])
  expect pairs(frame) == [(1, 0), (2, none)]
}

// How often the identifier changes after two blobs merge, in 200 pinches with a jitter of 0.7.
fn flips(stickiness: F64) -> Int {
  var rng = random.new(1), count = 0
  for _ in 0..200 {
    xs = List<List<F64>>.filled_by(40, at => {
      if at < 10 { [0.0, 2.0] } else { [1.0 + 0.7 * rng.normal()] }
    })

    ids = play(Settings { ..sticky(stickiness), min_hits: 3 }, xs)[10..].flat_map(takers)
    for at in 1..ids.size { count += Int(ids[at] != ids[at - 1]) }
  }

  count
}

// In the one flip that's left, the point jumps to 3.8 from its track and 0.8 from the hidden one,
// which is clearly nearer.
test "stickiness stops nearly every change of identifier after a still, noisy pinch" {
  expect flips(0.0) > 100 and flips(3.5) == 1
}

// Two fingers close by `step` each in every frame, and are last seen `jump` either side of the
// origin, after `frames_apart` frames. Then there's one point at the origin for 30 frames.
data Pinch { jump: Point, step: Point, frames_apart: Int, jitter: F64 }

fn keeps_one_identifier(settings: Settings, pinch: Pinch, edit rng: random.Rng) -> Bool {
  var tracker = Tracker.new(settings)
  for frames_left in reverse 0..pinch.frames_apart {
    place = pinch.jump + pinch.step * F64(frames_left)
    _ = tracker.update([-1.0, 1.0].map(side => place * side + noise(edit rng, pinch.jitter)))
  }

  ids = List.filled_by(30, _ => takers(tracker.update([noise(edit rng, pinch.jitter)])))
  ids.all(each => each == [1]) or ids.all(each => each == [2])
}

test "with the advised stickiness, a point keeps one identifier after a moving pinch" {
  (jump, step) = (Point { x: 6.0, y: 0.0 }, Point { x: 2.0, y: 0.0 })
  pinch = Pinch { jump, step, frames_apart: 8, jitter: 0.5 }
  settings = Settings { max_distance: 15.0, stickiness: advised_stickiness(6.0, 2.0, 0.5) }
  var rng = random.new(1)
  kept = List.filled_by(200, _ => keeps_one_identifier(settings, pinch, edit rng))
  expect kept.count(each => each) == 200
}

const closing: List<List<F64>> = [[-10.0, 10.0], [-8.0, 8.0], [-6.0, 6.0]]

test "too little stickiness lets the hidden track take the point as it coasts through" {
  merged = closing + List<List<F64>>.filled(8, [-0.1])
  frames = play(Settings { max_distance: 15.0, min_hits: 1, stickiness: 5.0 }, merged)
  expect frames[3..].flat_map(takers) == [1; 8]
  expect ids_of(frames[8].ended) == [2]

  slipping = play(Settings { max_distance: 15.0, min_hits: 1, stickiness: 2.5 }, merged)
  expect slipping[3..].flat_map(takers) == [1, 1, 2, 2, 2, 2, 2, 2]
}

test "a frame without the merged point can change its identifier, whatever the stickiness" {
  settings = Settings { max_distance: 15.0, min_hits: 1, stickiness: each(10.5, 15.0) }
  frames = play(settings, closing + [[-0.1], [], [-0.1], [-0.1]])
  expect frames[3..].flat_map(takers) == [1, 2, 2]
}

// A change of identifier is rare but always possible, so the seeds are fixed.
test "with the advised stickiness, a point keeps one identifier after a drawn pinch" {
  var rng = random.new(each(0..500))
  (scale, direction) = (any_scale(edit rng), any_direction(edit rng))
  (jump, speed) = (10.0 * scale * rng.float(), 5.0 * scale * F64(rng.below(2)) * rng.float())
  (jitter, smoothing) = (scale * rng.float(), F64(rng.below(4)) / 4.0)
  stickiness = advised_stickiness(jump, speed, jitter, smoothing)
  limit = advised_merge_limit(stickiness, smoothing)
  (max_distance, base_distance) = (each(limit, 10.0 * limit), each(none, some(limit)))
  settings = Settings { max_distance, smoothing, stickiness, base_distance }
  frames_apart = rng.between(3, 20)
  pinch = Pinch { jump: direction * jump, step: direction * speed, frames_apart, jitter }
  expect keeps_one_identifier(settings, pinch, edit rng)
}

// Two blobs merge after one frame, and the point then jitters from side to side.
fn early_merge(min_hits: Int, recent_frames: Int, stickiness: F64) -> List<Frame> {
  xs = List<List<F64>>.filled_by(1000, at => [[0.4, 1.6][at % 2]])
  play(Settings { max_distance: 10.0, min_hits, recent_frames, stickiness }, [[0.0, 2.0]] + xs)
}

test "with the advised recent_frames, a blob that merges before it's announced gets an identifier" {
  frames = early_merge(4, advised_recent_frames(4, 2), 3.0)
  expect frames[7..].all(frame => takers(frame) == [1] and frame.tracks.size == 1)
}

test "the default three hits in five frames announce a blob that merges early" {
  frames = early_merge(3, 5, 3.0)
  expect frames[..3].all(frame => frame.tracks.is_empty()) and frames[3].tracks[0].is_new
  expect frames[3..].all(frame => takers(frame) == [1] and frame.tracks.size == 1)
}

test "two tentative tracks can share five frames' hits so that neither gets four" {
  expect early_merge(4, 5, each(0.0, 3.0, 10.0)).all(frame => frame.tracks.is_empty())
}

// The point goes either round the blobs' places in turn, which shares the hits evenly, or at
// random.
test "with the advised recent_frames, any blobs that merge early get one identifier in time" (
  seed: Int,
) {
  var rng = random.new(seed)
  (blob_count, min_hits, is_in_turn) = (rng.between(2, 4), rng.between(2, 8), rng.chance(0.5))
  recent_frames = advised_recent_frames(min_hits, blob_count)
  var tracker = Tracker.new(Settings {
    max_distance: 20.0,
    min_hits,
    recent_frames,
    max_hidden_frames: rng.below(10),
    smoothing: rng.float(),
    stickiness: 20.0 * rng.float(),
  })

  places = List.filled_by(blob_count, _ => any_direction(edit rng))
  for _ in 0..rng.between(1, min_hits - 1) { _ = tracker.update(places) }
  for number in 1..=3 * recent_frames {
    place = places[if is_in_turn { number % blob_count } else { rng.below(blob_count) }]
    frame = tracker.update([place + any_direction(edit rng) * 0.2 * rng.float()])
    if number >= recent_frames { expect takers(frame) == [1] and frame.tracks.size == 1 }
  }
}
