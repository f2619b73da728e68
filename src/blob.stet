// The life of one track: when it has earned an identifier, and when it's gone.

part specs/blob

import ./history { History }
import ./motion { Motion }
import ./point { Point, is_within, is_within_own }
import ./settings { Settings }
import ./tick { Tick, Time }

// A tracker numbers its tracks upward, in the order that it announces them.
pub type Id = Int where it >= 1

// The highest number that can be set for the next track. An Int has room above it for every track
// that may follow.
pub const max_set_id = 4_000_000_000_000_000_000

// All that a tracker knows about one blob. It's tentative until it has an `id`, and until then
// `recent_hits` lists the recent frames in which it was detected. `detection` is its point's index
// in the latest frame.
pub type Blob {
  pub readonly id: Id? = none,
  pub readonly recent_hits: List<Size>,
  pub readonly detection: Size?,
  pub readonly hidden_frames: Size = 0,
  pub readonly motion: Motion,
  pub readonly history: History,
}

pub fn Blob.new(now: Tick, detection: Size, point: Point, settings: Settings) -> Blob {
  Blob {
    recent_hits: [now.frame],
    detection,
    motion: Motion.new(point, settings.initial_velocity),
    history: history.start(now, point),
  }
}

pub fn Blob.hit(edit self, now: Tick, detection: Size, point: Point, settings: Settings) {
  claim if (old self).has_hits_before(now.frame) { @has_hits_before(now.frame + 1) }

  @detection = detection
  @hidden_frames = 0
  @motion.follow(now.elapsed, point, settings.smoothing)
  history.add_hit(edit @history, now, @motion.position)
  if @id is none {
    @recent_hits.retain(hit => now.frame - hit < settings.recent_frames)
    @recent_hits.push(now.frame)
  }
}

pub fn Blob.miss(edit self, now: Tick) {
  @detection = none
  @hidden_frames += 1
  @motion.coast(now.elapsed)
}

pub fn Blob.is_ready(self, settings: Settings) -> Bool {
  @id is none and @detection is not none and @recent_hits.size >= settings.min_hits
}

pub fn Blob.announce(edit self, id: Id) { @id = id }

// A tentative blob is also dropped once its gap is too long for any of its hits to count toward
// announcing it, so that noise doesn't linger and take other blobs' detections.
pub fn Blob.is_gone(self, settings: Settings) -> Bool {
  claim result == not @may_stay(settings)

  @hidden_frames > settings.max_hidden_frames
    or (@id is none and @hidden_frames > settings.recent_frames - settings.min_hits)
}

// How long it has gone without a detection, as of `time`.
pub fn Blob.unseen_for(self, time: Time) -> Int { time - @history.last_time }

// How far from its predicted position it can take a point, in a frame at `time`.
pub fn Blob.own_limit(self, time: Time, settings: Settings) -> F64 {
  base = settings.base_distance else return settings.max_distance
  min(base + settings.stray_speed * F64(@unseen_for(time)), settings.max_distance)
}
