// Says exactly what happens to one blob in a frame. The tracker's `moves_every_blob` is built from
// these.

part of blob

// It's tentative, has just been detected, and has enough recent hits.
pub spec fn Blob.has_earned_id(self, settings: Settings) -> Bool {
  @id is none and @detection is not none and @recent_hits.size >= settings.min_hits
}

// It's as it was `before`, but has the identifier `next_id` if it had earned one.
pub spec fn Blob.is_after_announcing(self, before: Blob, next_id: Int, settings: Settings) -> Bool {
  identical(self, Blob { ..before, id: @id })
    and if before.has_earned_id(settings) {
      @id is some(id) and id == next_id
    } else {
      @id == before.id
    }
}

// It's `before` a frame later: it either took a point within its limit of where it was heading, or
// has coasted there, hidden. Only a frame in which it took a point is added to its hits and
// history.
pub spec fn Blob.continues(
  self,
  before: Blob,
  now: Tick,
  points: [Point],
  settings: Settings,
) -> Bool {
  predicted = before.heading_for(now)
  if @detection is some(index) {
    index < points.size
      and before.can_reach(points[index], now, settings)
      and @hidden_frames == 0
      and @history.extends(before.history, now, @motion.position)
      and (before.id is not none
        or @recent_hits == before.hits_in_window(now.frame, settings) + [now.frame])
  } else {
    @hidden_frames == before.hidden_frames + 1
      and @recent_hits == before.recent_hits
      and identical(@motion.position, predicted)
      and identical(@motion.velocity, before.motion.velocity)
      and identical(@history, before.history)
  }
}

// Where it would be by `now`, if it has kept its velocity since the previous frame.
pub spec fn Blob.heading_for(self, now: Tick) -> Point {
  @motion.position + @motion.velocity * F64(now.elapsed)
}

// The point is within its own limit of where it's heading, and so within `max_distance` too.
pub spec fn Blob.can_reach(self, point: Point, now: Tick, settings: Settings) -> Bool {
  is_within_own(@heading_for(now), point, @reach(now, settings))
    and is_within(@heading_for(now), point, settings.max_distance)
}

// What its own limit has to be.
pub spec fn Blob.reach(self, now: Tick, settings: Settings) -> F64 {
  if settings.base_distance is some(base) {
    min(base + settings.stray_speed * F64(now.time - @history.last_time), settings.max_distance)
  } else {
    settings.max_distance
  }
}

pub spec fn Blob.hits_in_window(self, frame: Size, settings: Settings) -> [Size] {
  @recent_hits.filter(hit => hit > frame - settings.recent_frames)
}

// It was first detected in this frame, and is exactly at its point.
pub spec fn Blob.is_newborn(self, now: Tick, points: [Point], settings: Settings) -> Bool {
  @detection is some(index)
    and index < points.size
    and identical(@motion.position, points[index])
    and identical(@motion.velocity, settings.initial_velocity)
    and @history.is_only(now, points[index])
    and @recent_hits == [now.frame]
    and @hidden_frames == 0
}

// It hasn't missed more frames in a row than it may.
pub spec fn Blob.may_stay(self, settings: Settings) -> Bool {
  @hidden_frames <= settings.max_hidden_frames
    and if @id is none { @hidden_frames + settings.min_hits <= settings.recent_frames }
}

// Its last detection isn't more than `max_hidden_time` before `time`.
pub spec fn Blob.is_unexpired(self, time: Time, settings: Settings) -> Bool {
  if settings.max_hidden_time is some(most) { time <= @history.last_time + most }
}

// Its hits are in order, with none repeated, and are all earlier than `frame`.
pub spec fn Blob.has_hits_before(self, frame: Int) -> Bool {
  (every hit in @recent_hits { hit < frame }) and every j in 0..@recent_hits.size {
    every i in 0..j { @recent_hits[i] < @recent_hits[j] }
  }
}
