// Links unlabeled detections from successive frames into lasting tracks.
//
// Make a Tracker, and pass each frame's points to `update`, or to `update_at` with their time. It
// pairs them with where it predicts its tracks to be, and reports each track under an identifier
// that it never uses for another.

pub module

import ./src/blob { Blob, max_set_id }
import ./src/history
import ./src/lifecycle {
  Input, are_announced, has_distinct_ids, has_id, is_moved_on, is_paired_cheapest, leaving, overdue,
  recent, staying,
}
import ./src/point
import ./src/settings
import ./src/tick { Tick, max_time }

pub type BadSetting = settings.BadSetting
pub type History = history.History
pub type Id = blob.Id
pub type Point = point.Point
pub type Settings = settings.Settings
pub type Time = tick.Time

// An announced track, as of one frame.
pub data Track {
  id: Id,

  // Whether this is the frame in which it's announced.
  is_new: Bool,

  // The index of the point that it took, or none if it's hidden.
  detection: Size?,

  // How many frames in a row it has been hidden, counting this one.
  hidden_frames: Size,

  // Where it is, smoothed. If it's hidden, that's where it would be if it kept its velocity.
  position: Point,

  // How far it moves in a unit of time.
  velocity: Point,
}

// An announced track that has ended.
pub data Summary { id: Id, history: History }

// What a tracker made of one frame. Frames are numbered from 0, and the oldest track comes first.
pub data Frame { number: Size, time: Time, tracks: List<Track>, ended: List<Summary> }

// The point at this index has a coordinate that's infinite or isn't a number.
pub data BadPoint { index: Size }

pub BadPoint is Shown {
  fn text(self) -> Text { "point {@index} isn't finite" }
}

// This time is out of range, or isn't later than the previous frame's.
pub data BadTime { time: Int }

pub BadTime is Shown {
  fn text(self) -> Text {
    "time {@time} has to be from 0 to 4e18, and later than the previous frame's"
  }
}

// This number is out of range, or counting up from it would reach an identifier that's been used.
pub data BadId { id: Int }

pub BadId is Shown {
  fn text(self) -> Text {
    "identifier {@id} has to be from 1 to 4e18, and higher than any that has been given out"
  }
}

// The next track to be announced gets `next_id`. `last_id` is the latest identifier to be given
// out, and so the highest, or 0 if none has been. `last_time` is the latest frame's, and
// `is_running` says whether there has been a frame since it was made or finished.
pub type Tracker {
  pub readonly settings: Settings,
  pub readonly frame_count: Size = 0,
  pub readonly next_id: Id = 1,
  pub readonly last_time: Time? = none,
  pub readonly is_running: Bool = false,
  last_id: Int = 0,
  blobs: List<Blob> = [],
}
  claim @settings.is_in_range() and has_distinct_ids(@blobs, @next_id)
  claim 0 <= @last_id < @next_id and every blob in @blobs {
    if blob.id is some(id) { id <= @last_id }
  }
  // No frame is counted twice among a blob's hits.
  claim every blob in @blobs { blob.has_hits_before(@frame_count) }
  claim every blob in @blobs { blob.may_stay(@settings) }
  // No track lives through a restart of the clock, so time never runs backward for one.
  claim every blob in @blobs {
    @is_running
      and @last_time is some(time)
      and blob.history.first_time <= blob.history.last_time <= time
  }
  claim every pub method {
    @last_id >= old @last_id
      and @frame_count >= old @frame_count
      and identical(@settings, old @settings)
  }
  // An identifier whose track has ended never comes back.
  claim every pub method {
    every id: Id {
      if (old self).has_ended(id) { @has_ended(id) }
    }
  }

pub fn Tracker.new(settings: Settings) -> Tracker fails BadSetting {
  claim succeeds == settings.is_in_range()
  claim if succeeds { identical(result.settings, settings) }
  claim if succeeds {
    result.frame_count == 0
      and result.next_id == 1
      and result.last_id == 0
      and result.blobs.is_empty()
  }

  claim if succeeds { result.last_time is none and not result.is_running }

  if settings.problem() is some(problem) { fail problem }
  Tracker { settings }
}

// Takes the next frame's detections, in any order. Call it for every frame, even an empty one. The
// frame's time is the previous one's plus 1, or 0 for the very first.
pub fn Tracker.update(edit self, points: [Point]) -> Frame fails BadPoint {
  // A frame is refused just if it has a bad point, and then nothing changes.
  claim fails == any each in points { not each.x.is_finite() or not each.y.is_finite() }
  claim if fails { identical(self, old self) }
  claim if fails BadPoint(bad) {
    bad.index < points.size and not point.are_finite([points[bad.index]])
  }

  claim if succeeds {
    result.time == if old @last_time is some(last) { last + 1 } else { 0 }
  }

  claim if succeeds { is_next_frame(result, old self, self, points) }

  check_points(points)
  @take_frame(if @last_time is some(last) { last + 1 } else { 0 }, points)
}

// Does the same for a frame whose time is known. That's from 0 to 4e18, in any unit, and has to be
// later than the previous frame's, unless the tracker is new or has just been finished.
pub fn Tracker.update_at(edit self, time: Int, points: [Point]) -> Frame fails BadPoint | BadTime {
  // A frame is refused just if it has a bad point or a bad time, and then nothing changes.
  claim succeeds == (point.are_finite(points) and (old self).accepts_time(time))
  claim if fails { identical(self, old self) }
  claim if fails BadPoint(bad) {
    bad.index < points.size and not point.are_finite([points[bad.index]])
  }

  claim if fails BadTime(bad) { bad.time == time and point.are_finite(points) }
  claim if succeeds {
    result.time == time and is_next_frame(result, old self, self, points)
  }

  check_points(points)
  is_too_early = @is_running and @last_time is some(last) and time <= last
  if is_too_early or not (0 <= time <= max_time) { fail BadTime { time } }
  @take_frame(time, points)
}

fn check_points(points: [Point]) fails BadPoint {
  if points.find_where(each => not point.is_finite(each)) is some(index) { fail BadPoint { index } }
}

fn Tracker.take_frame(edit self, time: Time, points: [Point]) -> Frame {
  proved require point.are_finite(points)
  proved require if @is_running and @last_time is some(last) { time > last }
  claim result.time == time and is_next_frame(result, old self, self, points)

  now = Tick { frame: @frame_count, time, elapsed: time - (@last_time else time) }
  first_new_id = @next_id
  input = Input { now, points, settings: @settings }
  expired = lifecycle.expire(edit @blobs, time, @settings)
  spec rest = @blobs
  prove has_distinct_ids(expired, @next_id)
  prove every blob in expired {
    if blob.id is some(id) { not has_id(rest, id) }
  }

  gone = lifecycle.step(edit @blobs, edit @next_id, input)
  if @next_id > first_new_id { @last_id = @next_id - 1 }
  @frame_count += 1
  @last_time = time
  @is_running = true

  tracks = @blobs.filter_map(blob => track_of(blob, first_new_id))

  // The oldest still comes first. A track that runs out of frames has gone unseen the longest, so
  // if any track has expired, it has too.
  prove has_distinct_ids(expired + gone, first_new_id)
  ended = (expired + gone).filter_map(summary_of)
  prove has_no_repeats(ended)
  prove every summary in ended { not @has(summary.id) }
  prove are_reports_of(tracks, @blobs, first_new_id)
  frame = Frame { number: now.frame, time, tracks, ended }
  prove are_all_apart(frame.tracks)
  prove reuses_no_id(frame, old self, self)
  prove uses_up_just_its_ids(frame, old self, self)
  prove keeps_to_settings(frame, old self, points)
  prove loses_no_track(frame, old self)
  prove ends_just_when_due(frame, old self, self)
  prove moves_every_blob(frame, old self, self, points)
  frame
}

// Ends every track, as at the end of a recording, and returns the summaries of those that were
// announced. The tracker can be used again, and carries on numbering its frames and its tracks.
// Its next frame can have any time, since a camera's clock may restart.
pub fn Tracker.finish(edit self) -> List<Summary> {
  claim @blobs.is_empty() and has_no_repeats(result)
  claim every id: Id { summarizes(result, id) == (old self).has(id) }
  claim are_summaries_of(result, old @blobs)
  claim @frame_count == old @frame_count and @next_id == old @next_id and @last_id == old @last_id
  claim @last_time == old @last_time and not @is_running

  ended = @blobs.filter_map(summary_of)
  @blobs.clear()
  @is_running = false
  ended
}

// Sets the identifier of the next track to be announced, and later ones count up from it. It's from
// 1 to 4e18, and has to be higher than any that has been given out, so that none is used again.
// Until a track is announced, another call replaces it.
pub fn Tracker.set_next_id(edit self, id: Int) fails BadId {
  // The limit is written out again here, so that a slip in `max_set_id` would show.
  claim succeeds == (1 <= id <= 4_000_000_000_000_000_000 and id > old @last_id)
  claim if fails { identical(self, old self) }
  claim if fails BadId(bad) { bad.id == id }
  claim if succeeds {
    @next_id == id and identical(self, Tracker { ..old self, next_id: @next_id })
  }

  // Counting up from here never reaches a track that's in view or has ended.
  claim every used: Id {
    if (old self).has(used) or (old self).has_ended(used) { used < @next_id }
  }

  if not (@last_id < id <= max_set_id) { fail BadId { id } }
  @next_id = id
}

fn track_of(blob: Blob, first_new_id: Id) -> Track? {
  id = try blob.id
  Track {
    id,
    is_new: id >= first_new_id,
    detection: blob.detection,
    hidden_frames: blob.hidden_frames,
    position: blob.motion.position,
    velocity: blob.motion.velocity,
  }
}

fn summary_of(blob: Blob) -> Summary? { Summary { id: try blob.id, history: blob.history } }

// All of the rules of a frame that's accepted, and that takes a tracker from `was` to `next`.
spec fn is_next_frame(frame: Frame, was: Tracker, next: Tracker, points: [Point]) -> Bool {
  frame.number == was.frame_count
    and next.frame_count == frame.number + 1
    and next.last_time == frame.time
    and next.is_running
    and are_all_apart(frame.tracks)
    and reuses_no_id(frame, was, next)
    and uses_up_just_its_ids(frame, was, next)
    and keeps_to_settings(frame, was, points)
    and loses_no_track(frame, was)
    and ends_just_when_due(frame, was, next)
    and moves_every_blob(frame, was, next, points)
    and are_reports_of(frame.tracks, next.blobs, was.next_id)
}

// No detection joins two tracks, and no track is reported twice, so none takes two detections.
spec fn are_all_apart(tracks: [Track]) -> Bool {
  every j in 0..tracks.size {
    every i in 0..j { are_apart(tracks[i], tracks[j]) }
  }
}

// A new track's identifier has never been given out. Any other track was there before.
spec fn reuses_no_id(frame: Frame, was: Tracker, next: Tracker) -> Bool {
  every track in frame.tracks {
    track.id <= next.last_id < next.next_id
      and if track.is_new { track.id >= was.next_id > was.last_id } else { was.has(track.id) }
  }
}

// Only an announcement uses up a number, so one that was set waits for it, and can be replaced.
spec fn uses_up_just_its_ids(frame: Frame, was: Tracker, next: Tracker) -> Bool {
  if every track in frame.tracks { not track.is_new } {
    next.next_id == was.next_id and next.last_id == was.last_id
  } else {
    next.next_id == next.last_id + 1
      and any track in frame.tracks { track.is_new and track.id == next.last_id }
  }
}

// Each track keeps to the limits of distance and time, and was only announced after enough recent
// hits.
spec fn keeps_to_settings(frame: Frame, was: Tracker, points: [Point]) -> Bool {
  every track in frame.tracks {
    starts_here(track, points, was.settings) or any before in was.blobs {
      follows(track, before, points, tick_of(frame, was), was.settings)
    }
  }
}

// An announced track is either reported again or gets a summary.
spec fn loses_no_track(frame: Frame, was: Tracker) -> Bool {
  every before in was.blobs {
    if before.id is some(id) {
      (any track in frame.tracks { track.id == id }) or summarizes(frame.ended, id)
    }
  }
}

// A track is reported until it has been hidden for too long, and then it gets one summary.
spec fn ends_just_when_due(frame: Frame, was: Tracker, next: Tracker) -> Bool {
  max_hidden = was.settings.max_hidden_frames
  (every track in frame.tracks { next.has(track.id) and track.hidden_frames <= max_hidden })
    and has_no_repeats(frame.ended)
    and every summary in frame.ended {
      not next.has(summary.id) and any before in was.blobs {
        before.id == summary.id
          and (before.hidden_frames >= max_hidden or not before.is_recent(frame.time, was.settings))
      }
    }
}

// The blobs that have gone unseen for too long end first, as they were. Every other one, tentative
// or not, is moved on by the cheapest pairing, and then dropped or announced as soon as that's due.
spec fn moves_every_blob(frame: Frame, was: Tracker, next: Tracker, points: [Point]) -> Bool {
  given = Input { now: tick_of(frame, was), points, settings: was.settings }
  expired = overdue(was.blobs, frame.time, was.settings)
  rest = recent(was.blobs, frame.time, was.settings)
  any moved: List<Blob> {
    is_moved_on(moved, rest, given)
      and is_paired_cheapest(moved, rest, given)
      and are_announced(
        next.blobs,
        staying(moved, was.settings),
        was.next_id,
        next.next_id,
        was.settings,
      )
      and are_summaries_of(frame.ended, expired + leaving(moved, was.settings))
  }
}

spec fn tick_of(frame: Frame, was: Tracker) -> Tick {
  elapsed = if was.last_time is some(last) { frame.time - last } else { 0 }
  Tick { frame: frame.number, time: frame.time, elapsed }
}

// Whether the next frame can be given this time. The number is written out again here, so that a
// slip in `max_time` would show.
pub spec fn Tracker.accepts_time(self, time: Int) -> Bool {
  0 <= time <= 4_000_000_000_000_000_000
    and if @is_running and @last_time is some(last) { time > last }
}

// Whether a track with this identifier has been announced, and hasn't ended.
pub spec fn Tracker.has(self, id: Id) -> Bool { has_id(@blobs, id) }

// Whether this identifier's track has ended, or the numbering has skipped it for good.
pub spec fn Tracker.has_ended(self, id: Id) -> Bool { id <= @last_id and not @has(id) }

spec fn summarizes(summaries: [Summary], id: Id) -> Bool {
  any summary in summaries { summary.id == id }
}

spec fn announced(blobs: [Blob]) -> [Blob] { blobs.filter(blob => blob.id is not none) }

// There's a summary for each blob that was announced, in the same order.
spec fn are_summaries_of(summaries: [Summary], blobs: [Blob]) -> Bool {
  summaries.size == announced(blobs).size and every at, blob in announced(blobs) {
    blob.id == summaries[at].id and identical(summaries[at].history, blob.history)
  }
}

// There's a track for each blob that's announced, in the same order.
spec fn are_reports_of(tracks: [Track], blobs: [Blob], first_new_id: Id) -> Bool {
  tracks.size == announced(blobs).size
    and every at, blob in announced(blobs) { is_report_of(tracks[at], blob, first_new_id) }
}

spec fn is_report_of(track: Track, blob: Blob, first_new_id: Id) -> Bool {
  blob.id == track.id
    and track.is_new == (track.id >= first_new_id)
    and track.detection == blob.detection
    and track.hidden_frames == blob.hidden_frames
    and identical(track.position, blob.motion.position)
    and identical(track.velocity, blob.motion.velocity)
}

spec fn has_no_repeats(summaries: [Summary]) -> Bool {
  every j in 0..summaries.size {
    every i in 0..j { summaries[i].id != summaries[j].id }
  }
}

spec fn are_apart(a: Track, b: Track) -> Bool {
  a.id != b.id and (a.detection is none or a.detection != b.detection)
}

// The track was announced at its first detection, which the settings allow.
spec fn starts_here(track: Track, points: [Point], settings: Settings) -> Bool {
  track.is_new
    and settings.min_hits <= 1
    and track.detection is some(index)
    and index < points.size
    and identical(track.position, points[index])
}

// The track carries on from `before`, which was seen recently enough, and any point that it took is
// within its own limit. If it's new, this hit and the earlier ones in the
// window add up to enough.
spec fn follows(
  track: Track,
  before: Blob,
  points: [Point],
  now: Tick,
  settings: Settings,
) -> Bool {
  (if track.detection is some(index) {
    index < points.size and before.can_reach(points[index], now, settings)
  })
    and before.is_recent(now.time, settings)
    and if track.is_new {
      before.id is none
        and track.detection is not none
        and before.hits_in_window(now.frame, settings).size + 1 >= settings.min_hits
    } else {
      before.id == track.id
        and track.hidden_frames
          == if track.detection is none { before.hidden_frames + 1 } else { 0 }
    }
}
