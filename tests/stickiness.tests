// What `stickiness` does when blobs merge, and what it leaves alone. The limit is 10 and `min_hits`
// is 1, unless a test says otherwise.

import blobs { Frame, Settings }
import random
import ./helpers { eager, ids_of, play, takers }

fn sticky(stickiness: F64) -> Settings { Settings { ..eager, stickiness } }

fn last_takers(settings: Settings, frames: [List<F64>]) -> List<Int> {
  takers(play(settings, frames)[frames.size - 1])
}

// Two blobs for ten frames, and then one that jitters between them.
fn pinch(stickiness: F64) -> List<Frame> {
  xs = List<List<F64>>.filled_by(20, at => if at < 10 { [0.0, 2.0] } else { [0.5 + F64(at % 2)] })
  play(Settings { ..sticky(stickiness), min_hits: 3 }, xs)
}

test "a merged blob keeps one identifier, and the spare track ends" {
  frames = pinch(3.0)
  for frame in frames[10..] { expect takers(frame) == [1] }
  for frame in frames[10..15] { expect frame.tracks.map(track => Int(track.id)) == [1, 2] }
  for frame in frames[15..] { expect frame.tracks.size == 1 }

  expect ids_of(frames[15].ended) == [2]
  history = frames[15].ended[0].history
  expect history.first_frame == 0 and history.last_frame == 9 and history.hits == 10
}

test "with no stickiness, a merged blob goes to whichever track is nearer" {
  expect pinch(0.0)[10..].flat_map(takers) == [1, 2, 1, 2, 1, 2, 1, 2, 1, 2]
}

test "a hidden track only wins a point by being clearly nearer" {
  expect last_takers(sticky(3.0), [[0.0, 6.0], [0.0], [3.7]]) == [1]
  expect last_takers(sticky(3.0), [[0.0, 6.0], [0.0], [3.8]]) == [2]
}

test "a huge limit and a far blob don't change which track wins" {
  settings = Settings { ..sticky(3.0), max_distance: 1e100 }
  expect last_takers(settings, [[0.0, 6.0, 1e12], [0.0, 1e12], [3.7, 1e12]]) == [1, 3]
  expect last_takers(settings, [[0.0, 6.0, 1e12], [0.0, 1e12], [3.8, 1e12]]) == [2, 3]
}

test "blobs that part again get their own identifiers back" {
  expect last_takers(sticky(10.0), [[0.0, 2.0], [0.0], [2.0, 0.0]]) == [2, 1]
}

test "the nearer track wins if both were just seen, or both were hidden" {
  expect last_takers(sticky(10.0), [[0.0, 6.0], [3.1]]) == [2]
  expect last_takers(sticky(10.0), [[0.0, 6.0], [0.0], [], [3.1]]) == [2]
}

test "stickiness neither shortens nor lengthens a track's reach" {
  expect last_takers(sticky(10.0), [[0.0], [], [10.0]]) == [1]
  frame = play(sticky(10.0), [[0.0, 12.0], [0.0], [10.5]])[2]
  expect frame.tracks.map(track => (Int(track.id), track.detection)) == [(1, none), (2, 0)]
}

test "a tentative track isn't sticky" {
  settings = Settings { ..sticky(10.0), min_hits: 3 }
  expect last_takers(settings, [[0.0], [0.0], [0.0], [15.0], [9.0]]) == [1]
}

// Track 2 is announced in the frame before the last, while track 1 is hidden.
test "a track is sticky from the frame that announces it" {
  settings = Settings { ..sticky(6.0), min_hits: 2 }
  expect last_takers(settings, [[0.0], [0.0], [12.0], [12.0], [5.0]]) == [2]
}

// How often the identifier changes after two blobs merge, in 200 pinches with a jitter of 0.7.
fn flips(stickiness: F64) -> Int {
  var rng = random.new(1), count = 0
  for _ in 0..200 {
    xs = List<List<F64>>.filled_by(40, at => {
      if at < 10 { [0.0, 2.0] } else { [1.0 + 0.7 * rng.normal()] }
    })

    ids = play(Settings { ..sticky(stickiness), min_hits: 3 }, xs)[10..].flat_map(takers)
    for at in 1..ids.size { count += Int(ids[at] != ids[at - 1]) }
  }

  count
}

// In the one flip that's left, the point jumps to 3.8 from its track and 0.8 from the hidden one,
// which is clearly nearer.
test "five times the jitter steadies a noisy pinch" { expect flips(0.0) > 100 and flips(3.5) == 1 }
