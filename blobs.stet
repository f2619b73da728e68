// Links unlabeled detections from successive frames into lasting tracks.
//
// Make a Tracker, and pass each frame's points to `update`, or to `update_at` with their time. It
// pairs them with where it predicts its tracks to be, and reports each track under an identifier
// that it never uses for another.

pub module

part src/specs/blobs

import ./src/blob { Blob, max_set_id }
import ./src/history
import ./src/lifecycle {
  Input, are_announced, expiring, has_distinct_ids, has_id, is_moved_on, is_paired_cheapest,
  leaving, staying, unexpired,
}
import ./src/point
import ./src/settings
import ./src/tick { Tick, max_time }

pub type BadSetting = settings.BadSetting
pub type History = history.History
pub type Id = blob.Id
pub type Point = point.Point
pub type Settings = settings.Settings
pub type Time = tick.Time

// An announced track, as of one frame.
pub data Track {
  id: Id,

  // Whether this is the frame in which it's announced.
  is_new: Bool,

  // The index of the point that it took, or none if it's hidden.
  detection: Size?,

  // How many frames in a row it has been hidden, counting this one.
  hidden_frames: Size,

  // Where it is, smoothed. If it's hidden, that's where it would be if it kept its velocity.
  position: Point,

  // How far it moves in a unit of time.
  velocity: Point,
}

// An announced track that has ended.
pub data Summary { id: Id, history: History }

// What a tracker made of one frame. Frames are numbered from 0, and the oldest track comes first.
pub data Frame { number: Size, time: Time, tracks: List<Track>, ended: List<Summary> }

// The point at this index has a coordinate that's infinite or isn't a number.
pub data BadPoint { index: Size }

pub BadPoint is Shown {
  fn text(self) -> Text { "point {@index} isn't finite" }
}

// This time is out of range, or isn't later than the previous frame's.
pub data BadTime { time: Int }

pub BadTime is Shown {
  fn text(self) -> Text {
    "time {@time} has to be from 0 to 4e18, and later than the previous frame's"
  }
}

// This number is out of range, or counting up from it would reach an identifier that's been used.
pub data BadId { id: Int }

pub BadId is Shown {
  fn text(self) -> Text {
    "identifier {@id} has to be from 1 to 4e18, and higher than any that has been given out"
  }
}

// The next track to be announced gets `next_id`. `last_id` is the latest identifier to be given
// out, and so the highest, or 0 if none has been. `last_time` is the latest frame's, and
// `is_running` says whether there has been a frame since it was made or finished.
pub type Tracker {
  pub readonly settings: Settings,
  pub readonly frame_count: Size = 0,
  pub readonly next_id: Id = 1,
  pub readonly last_time: Time? = none,
  pub readonly is_running: Bool = false,
  last_id: Int = 0,
  blobs: List<Blob> = [],
}
  claim @settings.is_in_range() and has_distinct_ids(@blobs, @next_id)
  // No identifier in use is higher than `last_id`, which `set_next_id` relies on.
  claim 0 <= @last_id < @next_id and every blob in @blobs {
    if blob.id is some(id) { id <= @last_id }
  }
  // No frame is counted twice among a blob's hits.
  claim every blob in @blobs { blob.has_hits_before(@frame_count) }
  // No blob is kept once it has missed too many frames.
  claim every blob in @blobs { blob.may_stay(@settings) }
  // No track lives through a restart of the clock, so time never runs backward for one.
  claim every blob in @blobs {
    @is_running
      and @last_time is some(time)
      and blob.history.first_time <= blob.history.last_time <= time
  }
  // The counts never go back, and the settings never change.
  claim every pub method {
    @last_id >= old @last_id
      and @frame_count >= old @frame_count
      and identical(@settings, old @settings)
  }
  // An identifier whose track has ended never comes back.
  claim every pub method {
    every id: Id {
      if (old self).has_ended(id) { @has_ended(id) }
    }
  }

pub fn Tracker.new(settings: Settings) -> Tracker fails BadSetting {
  claim succeeds == settings.is_in_range()
  claim if succeeds { identical(result.settings, settings) }
  claim if succeeds {
    result.frame_count == 0
      and result.next_id == 1
      and result.last_id == 0
      and result.blobs.is_empty()
  }

  claim if succeeds { result.last_time is none and not result.is_running }

  if settings.problem() is some(problem) { fail problem }
  Tracker { settings }
}

// Takes the next frame's detections, in any order. Call it for every frame, even an empty one. The
// frame's time is the previous one's plus 1, or 0 for the very first.
pub fn Tracker.update(edit self, points: [Point]) -> Frame fails BadPoint {
  // A frame is refused just if it has a bad point, and then nothing changes.
  claim fails == any each in points { not each.x.is_finite() or not each.y.is_finite() }
  claim if fails { identical(self, old self) }
  claim if fails BadPoint(bad) {
    bad.index < points.size and not point.are_finite([points[bad.index]])
  }

  claim if succeeds {
    result.time == if old @last_time is some(last) { last + 1 } else { 0 }
  }

  claim if succeeds { is_next_frame(result, old self, self, points) }

  check_points(points)
  @take_frame(if @last_time is some(last) { last + 1 } else { 0 }, points)
}

// Does the same for a frame whose time is known. That's from 0 to 4e18, in any unit, and has to be
// later than the previous frame's, unless the tracker is new or has just been finished.
pub fn Tracker.update_at(edit self, time: Int, points: [Point]) -> Frame fails BadPoint | BadTime {
  // A frame is refused just if it has a bad point or a bad time, and then nothing changes.
  claim succeeds == (point.are_finite(points) and (old self).accepts_time(time))
  claim if fails { identical(self, old self) }
  claim if fails BadPoint(bad) {
    bad.index < points.size and not point.are_finite([points[bad.index]])
  }

  claim if fails BadTime(bad) { bad.time == time and point.are_finite(points) }
  claim if succeeds {
    result.time == time and is_next_frame(result, old self, self, points)
  }

  check_points(points)
  is_too_early = @is_running and @last_time is some(last) and time <= last
  if is_too_early or not (0 <= time <= max_time) { fail BadTime { time } }
  @take_frame(time, points)
}

// Ends every track, as at the end of a recording, and returns the summaries of those that were
// announced. The tracker can be used again, and carries on numbering its frames and its tracks.
// Its next frame can have any time, since a camera's clock may restart.
pub fn Tracker.finish(edit self) -> List<Summary> {
  claim @blobs.is_empty() and has_no_repeats(result)
  claim every id: Id { summarizes(result, id) == (old self).has(id) }
  claim are_summaries_of(result, old @blobs)
  claim @frame_count == old @frame_count and @next_id == old @next_id and @last_id == old @last_id
  claim @last_time == old @last_time and not @is_running

  ended = @blobs.filter_map(summary_of)
  @blobs.clear()
  @is_running = false
  ended
}

// Sets the identifier of the next track to be announced, and later ones count up from it. It's from
// 1 to 4e18, and has to be higher than any that has been given out, so that none is used again.
// Until a track is announced, another call replaces it.
pub fn Tracker.set_next_id(edit self, id: Int) fails BadId {
  // The limit is written out again here, so that a slip in `max_set_id` would show.
  claim succeeds == (1 <= id <= 4_000_000_000_000_000_000 and id > old @last_id)
  claim if fails { identical(self, old self) }
  claim if fails BadId(bad) { bad.id == id }
  claim if succeeds {
    @next_id == id and identical(self, Tracker { ..old self, next_id: @next_id })
  }

  // Counting up from here never reaches a track that's in view or has ended.
  claim every used: Id {
    if (old self).has(used) or (old self).has_ended(used) { used < @next_id }
  }

  if not (@last_id < id <= max_set_id) { fail BadId { id } }
  @next_id = id
}

fn check_points(points: [Point]) fails BadPoint {
  if points.find_where(each => not point.is_finite(each)) is some(index) { fail BadPoint { index } }
}

// Moves the tracks on by a frame that has been accepted, and reports them.
fn Tracker.take_frame(edit self, time: Time, points: [Point]) -> Frame {
  proved require point.are_finite(points)
  proved require if @is_running and @last_time is some(last) { time > last }
  claim result.time == time and is_next_frame(result, old self, self, points)

  now = Tick { frame: @frame_count, time, elapsed: time - (@last_time else time) }
  first_new_id = @next_id
  input = Input { now, points, settings: @settings }
  expired = lifecycle.expire(edit @blobs, time, @settings)
  spec rest = @blobs
  prove has_distinct_ids(expired, @next_id)
  prove every blob in expired {
    if blob.id is some(id) { not has_id(rest, id) }
  }

  gone = lifecycle.step(edit @blobs, edit @next_id, input)
  if @next_id > first_new_id { @last_id = @next_id - 1 }
  @frame_count += 1
  @last_time = time
  @is_running = true

  tracks = @blobs.filter_map(blob => track_of(blob, first_new_id))

  // The oldest still comes first. A track that runs out of frames has gone unseen the longest, so
  // if any track has expired, it has too.
  prove has_distinct_ids(expired + gone, first_new_id)
  ended = (expired + gone).filter_map(summary_of)
  prove has_no_repeats(ended)
  prove every summary in ended { not @has(summary.id) }
  prove are_reports_of(tracks, @blobs, first_new_id)
  frame = Frame { number: now.frame, time, tracks, ended }

  // Each rule of `is_next_frame` is a step, so that a failed proof names the one at fault.
  prove are_all_apart(frame.tracks)
  prove reuses_no_id(frame, old self, self)
  prove uses_up_just_its_ids(frame, old self, self)
  prove keeps_to_settings(frame, old self, points)
  prove loses_no_track(frame, old self)
  prove ends_just_when_due(frame, old self, self)
  prove moves_every_blob(frame, old self, self, points)
  frame
}

fn track_of(blob: Blob, first_new_id: Id) -> Track? {
  id = try blob.id
  Track {
    id,
    is_new: id >= first_new_id,
    detection: blob.detection,
    hidden_frames: blob.hidden_frames,
    position: blob.motion.position,
    velocity: blob.motion.velocity,
  }
}

fn summary_of(blob: Blob) -> Summary? { Summary { id: try blob.id, history: blob.history } }
