// Links unlabeled detections from successive frames into lasting tracks.
//
// Make a Tracker, and pass each frame's points to `update`. It pairs them with where it predicts
// its tracks to be, and reports each track under an identifier that it never uses for another.

pub module

import ./src/blob { Blob }
import ./src/history
import ./src/pairing { Prediction }
import ./src/point
import ./src/settings

pub type BadSetting = settings.BadSetting
pub type History = history.History
pub type Id = blob.Id
pub type Point = point.Point
pub type Settings = settings.Settings

// An announced track, as of one frame.
pub data Track {
  id: Id,

  // Whether this is the frame in which it's announced.
  is_new: Bool,

  // The index of the point that it took, or none if it's hidden.
  detection: Size?,

  // How many frames in a row it has been hidden, counting this one.
  hidden_frames: Size,

  // Where it is, smoothed. If it's hidden, that's where it would be if it kept its velocity.
  position: Point,

  // How far it moves in a frame.
  velocity: Point,
}

// An announced track that has ended.
pub data Summary { id: Id, history: History }

// What a tracker made of one frame. Frames are numbered from 0, and the oldest track comes first.
pub data Frame { number: Size, tracks: List<Track>, ended: List<Summary> }

// The point at this index has a coordinate that's infinite or isn't a number.
pub data BadPoint { index: Size }

pub BadPoint is Shown {
  fn text(self) -> Text { "point {@index} isn't finite" }
}

pub type Tracker {
  pub readonly settings: Settings,
  pub readonly frame_count: Size = 0,
  next_id: Id = 1,
  blobs: List<Blob> = [],
}

pub fn Tracker.new(settings: Settings) -> Tracker fails BadSetting {
  if settings.problem() is some(problem) { fail problem }
  Tracker { settings }
}

// Takes the next frame's detections, in any order. Call it for every frame, even an empty one.
pub fn Tracker.update(edit self, points: [Point]) -> Frame fails BadPoint {
  if points.find_where(each => not point.is_finite(each)) is some(index) { fail BadPoint { index } }

  number = @frame_count
  first_new_id = @next_id
  picks = pairing.pair(@blobs.map(prediction_of), points, @settings.max_distance)
  @advance_blobs(picks, points)
  ended = @remove_gone_blobs()
  @start_blobs(picks, points)
  @announce_blobs()
  @frame_count += 1

  Frame { number, tracks: @blobs.filter_map(blob => track_of(blob, first_new_id)), ended }
}

// Ends every track, as at the end of a recording, and returns the summaries of those that were
// announced. The tracker can be used again, and carries on numbering its frames and its tracks.
pub fn Tracker.finish(edit self) -> List<Summary> {
  ended = @blobs.filter_map(summary_of)
  @blobs.clear()
  ended
}

fn Tracker.advance_blobs(edit self, picks: [Size?], points: [Point]) {
  for at, edit blob in @blobs {
    if picks[at] is some(index) {
      blob.hit(@frame_count, index, points[index], @settings)
    } else {
      blob.miss()
    }
  }
}

fn Tracker.remove_gone_blobs(edit self) -> List<Summary> {
  ended = @blobs.filter(blob => blob.is_gone(@settings)).filter_map(summary_of)
  @blobs.retain(blob => not blob.is_gone(@settings))
  ended
}

// Each point that no blob took starts a tentative one.
fn Tracker.start_blobs(edit self, picks: [Size?], points: [Point]) {
  var is_taken = List.filled(points.size, false)
  for pick in picks {
    if pick is some(index) { is_taken[index] = true }
  }

  for index, detected in points {
    if not is_taken[index] {
      @blobs.push(Blob.new(@frame_count, index, detected, @settings))
    }
  }
}

fn Tracker.announce_blobs(edit self) {
  for edit blob in @blobs {
    if blob.is_ready(@settings) {
      blob.announce(@next_id)
      @next_id += 1
    }
  }
}

fn prediction_of(blob: Blob) -> Prediction {
  Prediction { position: blob.motion.prediction(), is_announced: blob.id is not none }
}

fn track_of(blob: Blob, first_new_id: Id) -> Track? {
  id = try blob.id
  Track {
    id,
    is_new: id >= first_new_id,
    detection: blob.detection,
    hidden_frames: blob.hidden_frames,
    position: blob.motion.position,
    velocity: blob.motion.velocity,
  }
}

fn summary_of(blob: Blob) -> Summary? { Summary { id: try blob.id, history: blob.history } }
