// Says what each stage of a frame does to the list of blobs.

part of lifecycle

// No two blobs have the same identifier, and none has one that's still to be given out.
pub spec fn has_distinct_ids(blobs: [Blob], next_id: Id) -> Bool {
  (every blob in blobs {
    if blob.id is some(id) { id < next_id }
  })
    and every j in 0..blobs.size {
      every i in 0..j { blobs[i].id is none or blobs[i].id != blobs[j].id }
    }
}

pub spec fn has_distinct_detections(blobs: [Blob]) -> Bool {
  every j in 0..blobs.size {
    every i in 0..j {
      blobs[i].detection is none or blobs[i].detection != blobs[j].detection
    }
  }
}

pub spec fn has_id(blobs: [Blob], id: Id) -> Bool {
  any blob in blobs { blob.id == id }
}

spec fn has_detection(blobs: [Blob], index: Size) -> Bool {
  any blob in blobs { blob.detection == index }
}

// Each blob has carried on for a frame, and each point has either joined just one of them or
// started a new one. None has been dropped or announced yet.
pub spec fn is_moved_on(moved: [Blob], before: [Blob], input: Input) -> Bool {
  moved.size >= before.size
    and (every at in 0..before.size {
      moved[at].id == before[at].id
        and moved[at].continues(before[at], input.now, input.points, input.settings)
    })
    and (every at in before.size..moved.size {
      moved[at].id is none and moved[at].is_newborn(input.now, input.points, input.settings)
    })
    and (every index in 0..input.points.size { has_detection(moved, index) })
    and has_distinct_detections(moved)
}

// No other way to share out the points among the blobs that were there `before` would cost less.
pub spec fn is_paired_cheapest(moved: [Blob], before: [Blob], input: Input) -> Bool {
  moved.size >= before.size
    and pairing.is_cheapest(
      moved[..before.size].map(blob => blob.detection),
      expected(before, input.now, input.settings),
      input.points,
      input.settings.max_distance,
    )
}

// Each blob is expected to keep its velocity, and counts as announced even while it's hidden. It's
// only sticky if it's announced and took a point in the previous frame.
spec fn expected(blobs: [Blob], now: Tick, settings: Settings) -> [Prediction] {
  blobs.map(blob => Prediction {
    position: blob.heading_for(now),
    is_announced: blob.id is not none,
    stickiness: if blob.id is none or blob.detection is none { 0.0 } else { settings.stickiness },
    own_limit: blob.reach(now, settings),
  })
}

// These two divide the blobs by `max_hidden_time`, before the pairing.
pub spec fn unexpired(blobs: [Blob], time: Time, settings: Settings) -> [Blob] {
  blobs.filter(blob => blob.is_unexpired(time, settings))
}

pub spec fn expiring(blobs: [Blob], time: Time, settings: Settings) -> [Blob] {
  blobs.filter(blob => not blob.is_unexpired(time, settings))
}

// These two divide them by the frames that they've missed, after it.
pub spec fn staying(blobs: [Blob], settings: Settings) -> [Blob] {
  blobs.filter(blob => blob.may_stay(settings))
}

pub spec fn leaving(blobs: [Blob], settings: Settings) -> [Blob] {
  blobs.filter(blob => not blob.may_stay(settings))
}

// The blobs that had earned identifiers got those from `first_id` up to `next_id`, oldest first.
pub spec fn are_announced(
  blobs: [Blob],
  before: [Blob],
  first_id: Id,
  next_id: Id,
  settings: Settings,
) -> Bool {
  blobs.size == before.size
    and next_id == first_id + earned_ids(before, settings)
    and every at, blob in blobs {
      blob.is_after_announcing(before[at], first_id + earned_ids(before[..at], settings), settings)
    }
}

spec fn earned_ids(blobs: [Blob], settings: Settings) -> Int {
  blobs.count(blob => blob.has_earned_id(settings))
}

// A step in a proof, and not a rule. It follows one announced blob back through all of the stages
// above, to its birth in this frame or to the earlier blob that it was.
pub spec fn is_traceable(blob: Blob, earlier: [Blob], first_new_id: Id, input: Input) -> Bool {
  id = blob.id else return true
  is_new = id >= first_new_id
  has_enough_hits = blob.detection is not none and blob.recent_hits.size >= input.settings.min_hits
  (if is_new { has_enough_hits })
    and ((is_new and blob.is_newborn(input.now, input.points, input.settings))
      or any before in earlier {
        blob.continues(before, input.now, input.points, input.settings)
          and if is_new { before.id is none } else { before.id == id }
      })
}
