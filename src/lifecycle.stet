// Takes a tracker's blobs from one frame to the next.
//
// The claims here say what each stage does, and are steps in the proof of the tracker's own. The
// rules that a user relies on are in specs/blobs.stet.

part specs/lifecycle

import ./blob { Blob, Id }
import ./pairing
import ./point { Point, are_finite }
import ./prediction { Prediction }
import ./reach
import ./settings { Settings }
import ./tick { Tick, Time }

// When a frame is, its detections, and the settings to treat them by.
pub data Input { now: Tick, points: [Point], settings: Settings }

// Removes the blobs that have gone unseen for too long by `time`, and returns them.
pub fn expire(edit blobs: List<Blob>, time: Time, settings: Settings) -> List<Blob> {
  claim identical(blobs, unexpired(old blobs, time, settings))
  claim identical(result, expiring(old blobs, time, settings))

  most = settings.max_hidden_time else return []
  expired = blobs.filter(blob => blob.unseen_for(time) > most)
  blobs.retain(blob => blob.unseen_for(time) <= most)
  expired
}

// Moves the blobs on by a frame, and returns those that are gone.
pub fn step(edit blobs: List<Blob>, edit next_id: Id, input: Input) -> List<Blob> {
  proved require are_finite(input.points)
  proved require has_distinct_ids(blobs, next_id)
  proved require every blob in blobs { blob.has_hits_before(input.now.frame) }

  // This is all that a step does.
  claim any moved: List<Blob> {
    is_moved_on(moved, old blobs, input)
      and is_paired_cheapest(moved, old blobs, input)
      and are_announced(blobs, staying(moved, input.settings), old next_id, next_id, input.settings)
      and identical(result, leaving(moved, input.settings))
  }

  // The rest are only steps in the tracker's proof, which can't find them from the claim above.
  // These two keep the claims on Tracker true.
  claim has_distinct_ids(blobs, next_id) and next_id >= old next_id
  claim every blob in blobs { blob.has_hits_before(input.now.frame + 1) }

  // This is for `are_all_apart`.
  claim has_distinct_detections(blobs)

  // This is for `uses_up_just_its_ids`.
  claim if next_id > old next_id { has_id(blobs, next_id - 1) }

  // This is for `reuses_no_id` and `keeps_to_settings`.
  claim every blob in blobs { is_traceable(blob, old blobs, old next_id, input) }

  // This is for `ends_just_when_due`.
  claim every blob in result {
    if blob.id is some(id) {
      not has_id(blobs, id) and any before in old blobs {
        before.id == id and before.hidden_frames >= input.settings.max_hidden_frames
      }
    }
  }

  predictions = blobs.map(blob => prediction_of(blob, input.now, input.settings))
  prove identical(predictions, expected(blobs, input.now, input.settings))
  picks = pairing.pair(predictions, input.points, input.settings.max_distance)
  advance(edit blobs, picks, input)
  start(edit blobs, picks, input)
  spec moved = blobs
  prove is_moved_on(moved, old blobs, input)
  prove moved[..picks.size].map(blob => blob.detection) == picks
  prove is_paired_cheapest(moved, old blobs, input)
  gone = remove_gone(edit blobs, input.settings)
  announce(edit blobs, edit next_id, input.settings)
  prove are_announced(blobs, staying(moved, input.settings), old next_id, next_id, input.settings)
  prove identical(gone, leaving(moved, input.settings))
  gone
}

fn prediction_of(blob: Blob, now: Tick, settings: Settings) -> Prediction {
  is_announced = blob.id is not none
  stickiness = if is_announced and blob.detection is not none { settings.stickiness } else { 0.0 }
  Prediction {
    position: blob.motion.prediction(now.elapsed),
    is_announced,
    stickiness,
    own_limit: blob.own_limit(now.time, settings),
  }
}

// Gives each blob the point that was picked for it, or else lets it coast.
fn advance(edit blobs: [Blob], picks: [Size?], input: Input) {
  require picks.size == blobs.size
  proved require every at, pick in picks {
    if pick is some(index) {
      reach.is_in_reach(
        index,
        prediction_of(blobs[at], input.now, input.settings),
        input.points,
        input.settings.max_distance,
      )
    }
  }

  proved require every blob in blobs { blob.has_hits_before(input.now.frame) }
  claim every blob in blobs { blob.has_hits_before(input.now.frame + 1) }
  claim every at, blob in blobs {
    blob.continues((old blobs)[at], input.now, input.points, input.settings)
  }

  claim every at, blob in blobs {
    blob.id == (old blobs)[at].id and blob.detection == picks[at]
  }

  for at, edit blob in blobs {
    if picks[at] is some(index) {
      blob.hit(input.now, index, input.points[index], input.settings)
    } else {
      blob.miss(input.now)
    }
  }
}

// Starts a tentative blob at each point that wasn't picked.
fn start(edit blobs: List<Blob>, picks: [Size?], input: Input) {
  spec count = old blobs.size
  proved require picks == blobs.map(blob => blob.detection) and has_distinct_detections(blobs)
  claim has_distinct_detections(blobs)
  claim blobs.size >= count and every at in 0..count { identical(blobs[at], (old blobs)[at]) }
  claim every at in count..blobs.size {
    blobs[at].id is none and blobs[at].is_newborn(input.now, input.points, input.settings)
  }

  claim every index in 0..input.points.size { has_detection(blobs, index) }

  var is_taken = List.filled(input.points.size, false)
  for at, pick in picks {
    invariant every i in 0..at {
      if picks[i] is some(index) { is_taken.get(index) == true }
    }

    invariant every index, taken in is_taken {
      if taken { has_detection(blobs, index) }
    }

    if pick is some(index) { is_taken[index] = true }
  }

  for index, point in input.points {
    invariant every at in count..blobs.size { blobs[at].detection is some(taken) and taken < index }

    if not is_taken[index] {
      blobs.push(Blob.new(input.now, index, point, input.settings))
    }
  }
}

fn remove_gone(edit blobs: List<Blob>, settings: Settings) -> List<Blob> {
  claim identical(blobs, staying(old blobs, settings))
  claim identical(result, leaving(old blobs, settings))

  gone = blobs.filter(blob => blob.is_gone(settings))
  blobs.retain(blob => not blob.is_gone(settings))
  gone
}

// Gives the next identifier to each blob that's ready for one.
fn announce(edit blobs: [Blob], edit next_id: Id, settings: Settings) {
  proved require has_distinct_ids(blobs, next_id)
  claim has_distinct_ids(blobs, next_id) and next_id >= old next_id
  claim if next_id > old next_id { has_id(blobs, next_id - 1) }
  claim are_announced(blobs, old blobs, old next_id, next_id, settings)

  for edit blob in blobs {
    if blob.is_ready(settings) {
      blob.announce(next_id)
      next_id += 1
    }
  }
}
