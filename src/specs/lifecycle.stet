// Says what each stage of a frame does to the list of blobs.

part of lifecycle

// No two blobs have the same identifier, and none has one that's still to be given out.
pub spec fn has_distinct_ids(blobs: [Blob], next_id: Id) -> Bool {
  (every blob in blobs {
    if blob.id is some(id) { id < next_id }
  })
    and every j in 0..blobs.size {
      every i in 0..j { blobs[i].id is none or blobs[i].id != blobs[j].id }
    }
}

pub spec fn has_distinct_detections(blobs: [Blob]) -> Bool {
  every j in 0..blobs.size {
    every i in 0..j {
      blobs[i].detection is none or blobs[i].detection != blobs[j].detection
    }
  }
}

pub spec fn has_id(blobs: [Blob], id: Id) -> Bool {
  any blob in blobs { blob.id == id }
}

spec fn has_detection(blobs: [Blob], index: Size) -> Bool {
  any blob in blobs { blob.detection == index }
}

// Each blob has carried on for a frame, and each point has either joined just one of them or
// started a new one. None has been dropped or announced yet.
pub spec fn is_moved_on(moved: [Blob], before: [Blob], input: Input) -> Bool {
  moved.size >= before.size
    and (every at in 0..before.size {
      moved[at].id == before[at].id and continues(moved[at], before[at], input)
    })
    and (every at in before.size..moved.size {
      moved[at].id is none and is_newborn(moved[at], input)
    })
    and (every index in 0..input.points.size { has_detection(moved, index) })
    and has_distinct_detections(moved)
}

// No other way to share out the points among the blobs that were there `before` would cost less.
pub spec fn is_paired_cheapest(moved: [Blob], before: [Blob], input: Input) -> Bool {
  moved.size >= before.size
    and pairing.is_cheapest(
      moved[..before.size].map(blob => blob.detection),
      expected(before, input.now, input.settings),
      input.points,
      input.settings.max_distance,
    )
}

// Each blob is expected to keep its velocity, and counts as announced even while it's hidden. It's
// only sticky if it's announced and took a point in the previous frame.
spec fn expected(blobs: [Blob], now: Tick, settings: Settings) -> [Prediction] {
  blobs.map(blob => Prediction {
    position: blob.heading_for(now),
    is_announced: blob.id is not none,
    stickiness: if blob.id is none or blob.detection is none { 0.0 } else { settings.stickiness },
    own_limit: blob.reach(now, settings),
  })
}

// These two divide the blobs by `max_hidden_time`, before the pairing.
pub spec fn unexpired(blobs: [Blob], time: Time, settings: Settings) -> [Blob] {
  blobs.filter(blob => blob.is_unexpired(time, settings))
}

pub spec fn expiring(blobs: [Blob], time: Time, settings: Settings) -> [Blob] {
  blobs.filter(blob => not blob.is_unexpired(time, settings))
}

// These two divide them by the frames that they've missed, after it.
pub spec fn staying(blobs: [Blob], settings: Settings) -> [Blob] {
  blobs.filter(blob => blob.may_stay(settings))
}

pub spec fn leaving(blobs: [Blob], settings: Settings) -> [Blob] {
  blobs.filter(blob => not blob.may_stay(settings))
}

// The blobs that had earned identifiers got those from `first_id` up to `next_id`, oldest first.
pub spec fn are_announced(
  blobs: [Blob],
  before: [Blob],
  first_id: Id,
  next_id: Id,
  settings: Settings,
) -> Bool {
  blobs.size == before.size
    and next_id == first_id + earned_ids(before, settings)
    and every at, blob in blobs {
      blob.is_after_announcing(before[at], first_id + earned_ids(before[..at], settings), settings)
    }
}

spec fn earned_ids(blobs: [Blob], settings: Settings) -> Int {
  blobs.count(blob => blob.has_earned_id(settings))
}

pub spec fn continues(blob: Blob, before: Blob, input: Input) -> Bool {
  blob.continues(before, input.now, input.points, input.settings)
}

pub spec fn is_newborn(blob: Blob, input: Input) -> Bool {
  blob.is_newborn(input.now, input.points, input.settings)
}

// A blob keeps the identifier that it had. If it had none, it gets a new one just if it was
// detected in this frame and has enough hits.
pub spec fn is_named_fairly(blob: Blob, had: Id?, first_new_id: Id, settings: Settings) -> Bool {
  if had is not none {
    blob.id == had
  } else if blob.detection is not none and blob.recent_hits.size >= settings.min_hits {
    blob.id is some(id) and id >= first_new_id
  } else {
    blob.id is none
  }
}
