// Says what a tracker's calls have to do. A rule's number is the one that it has in NOTES.md.

part of blobs

// All that's claimed of a frame that's accepted, and that takes a tracker from `was` to `next`.
//
// `moves_every_blob` and `are_reports_of` say exactly what happens. The six rules before them are
// what a user relies on. They mostly follow from those two, but are stated by themselves, in terms
// of what's reported, so that a mistake in the exact account can't break one unnoticed.
spec fn is_next_frame(frame: Frame, was: Tracker, next: Tracker, points: [Point]) -> Bool {
  frame.number == was.frame_count
    and next.frame_count == frame.number + 1
    and next.last_time == frame.time
    and next.is_running
    and are_all_apart(frame.tracks)
    and reuses_no_id(frame, was, next)
    and uses_up_just_its_ids(frame, was, next)
    and keeps_to_settings(frame, was, points)
    and loses_no_track(frame, was)
    and ends_just_when_due(frame, was, next)
    and moves_every_blob(frame, was, next, points)
    and are_reports_of(frame.tracks, next.blobs, was.next_id)
}

// Rule 1: no detection joins two tracks, and no track is reported twice, so none takes two.
spec fn are_all_apart(tracks: [Track]) -> Bool {
  every j in 0..tracks.size {
    every i in 0..j { are_apart(tracks[i], tracks[j]) }
  }
}

spec fn are_apart(a: Track, b: Track) -> Bool {
  a.id != b.id and (a.detection is none or a.detection != b.detection)
}

// Rule 4: a new track's identifier has never been given out. Any other track was there before.
spec fn reuses_no_id(frame: Frame, was: Tracker, next: Tracker) -> Bool {
  every track in frame.tracks {
    track.id <= next.last_id < next.next_id
      and if track.is_new { track.id >= was.next_id > was.last_id } else { was.has(track.id) }
  }
}

// Only an announcement uses up a number, so one that was set waits for it, and can be replaced.
spec fn uses_up_just_its_ids(frame: Frame, was: Tracker, next: Tracker) -> Bool {
  if every track in frame.tracks { not track.is_new } {
    next.next_id == was.next_id and next.last_id == was.last_id
  } else {
    next.next_id == next.last_id + 1
      and any track in frame.tracks { track.is_new and track.id == next.last_id }
  }
}

// Rules 2 and 5: a track kept to the limits of distance and time, and was only announced after
// enough recent hits. Unless one hit is enough, it was a blob before this frame.
spec fn keeps_to_settings(frame: Frame, was: Tracker, points: [Point]) -> Bool {
  every track in frame.tracks {
    is_announced_at_once(track, points, was.settings) or any before in was.blobs {
      keeps_to_limits(track, before, points, tick_of(frame, was), was.settings)
        and keeps_or_earns_id(track, before, frame.number, was.settings)
    }
  }
}

spec fn is_announced_at_once(track: Track, points: [Point], settings: Settings) -> Bool {
  track.is_new
    and settings.min_hits <= 1
    and track.detection is some(index)
    and index < points.size
    and identical(track.position, points[index])
}

// The blob hadn't expired, and any point that it took is within its own limit.
spec fn keeps_to_limits(
  track: Track,
  before: Blob,
  points: [Point],
  now: Tick,
  settings: Settings,
) -> Bool {
  before.is_unexpired(now.time, settings)
    and if track.detection is some(index) {
      index < points.size and before.can_reach(points[index], now, settings)
    }
}

// The blob had this identifier, or else this hit and its earlier ones in the window are enough.
spec fn keeps_or_earns_id(track: Track, before: Blob, frame: Size, settings: Settings) -> Bool {
  if not track.is_new { return before.id == track.id }
  before.id is none
    and track.detection is not none
    and before.hits_in_window(frame, settings).size + 1 >= settings.min_hits
}

// Rule 6: an announced track is either reported again or gets a summary.
spec fn loses_no_track(frame: Frame, was: Tracker) -> Bool {
  every before in was.blobs {
    if before.id is some(id) {
      (any track in frame.tracks { track.id == id }) or summarizes(frame.ended, id)
    }
  }
}

// Rule 6 too: a track is reported until it's hidden for too long, and then it gets one summary.
spec fn ends_just_when_due(frame: Frame, was: Tracker, next: Tracker) -> Bool {
  max_hidden = was.settings.max_hidden_frames
  (every track in frame.tracks { next.has(track.id) and track.hidden_frames <= max_hidden })
    and has_no_repeats(frame.ended)
    and every summary in frame.ended {
      not next.has(summary.id) and any before in was.blobs {
        before.id == summary.id
          and (before.hidden_frames >= max_hidden
            or not before.is_unexpired(frame.time, was.settings))
      }
    }
}

// The exact account, which includes rule 3. The blobs that have gone unseen for too long end first,
// as they were. Every other one, tentative or not, is moved on by the cheapest pairing, and then
// dropped or announced as soon as that's due.
spec fn moves_every_blob(frame: Frame, was: Tracker, next: Tracker, points: [Point]) -> Bool {
  given = Input { now: tick_of(frame, was), points, settings: was.settings }
  expired = expiring(was.blobs, frame.time, was.settings)
  rest = unexpired(was.blobs, frame.time, was.settings)
  any moved: List<Blob> {
    is_moved_on(moved, rest, given)
      and is_paired_cheapest(moved, rest, given)
      and are_announced(
        next.blobs,
        staying(moved, was.settings),
        was.next_id,
        next.next_id,
        was.settings,
      )
      and are_summaries_of(frame.ended, expired + leaving(moved, was.settings))
  }
}

// There's a track for each blob that's announced, in the same order.
spec fn are_reports_of(tracks: [Track], blobs: [Blob], first_new_id: Id) -> Bool {
  tracks.size == announced(blobs).size
    and every at, blob in announced(blobs) { is_report_of(tracks[at], blob, first_new_id) }
}

spec fn is_report_of(track: Track, blob: Blob, first_new_id: Id) -> Bool {
  blob.id == track.id
    and track.is_new == (track.id >= first_new_id)
    and track.detection == blob.detection
    and track.hidden_frames == blob.hidden_frames
    and identical(track.position, blob.motion.position)
    and identical(track.velocity, blob.motion.velocity)
}

// There's a summary for each blob that was announced, in the same order.
spec fn are_summaries_of(summaries: [Summary], blobs: [Blob]) -> Bool {
  summaries.size == announced(blobs).size and every at, blob in announced(blobs) {
    blob.id == summaries[at].id and identical(summaries[at].history, blob.history)
  }
}

// Whether the next frame can be given this time. The number is written out again here, so that a
// slip in `max_time` would show.
pub spec fn Tracker.accepts_time(self, time: Int) -> Bool {
  0 <= time <= 4_000_000_000_000_000_000
    and if @is_running and @last_time is some(last) { time > last }
}

// Whether a track with this identifier has been announced, and hasn't ended.
pub spec fn Tracker.has(self, id: Id) -> Bool { has_id(@blobs, id) }

// Whether this identifier's track has ended, or the numbering has skipped it for good.
pub spec fn Tracker.has_ended(self, id: Id) -> Bool { id <= @last_id and not @has(id) }

spec fn tick_of(frame: Frame, was: Tracker) -> Tick {
  elapsed = if was.last_time is some(last) { frame.time - last } else { 0 }
  Tick { frame: frame.number, time: frame.time, elapsed }
}

spec fn announced(blobs: [Blob]) -> [Blob] { blobs.filter(blob => blob.id is not none) }

spec fn summarizes(summaries: [Summary], id: Id) -> Bool {
  any summary in summaries { summary.id == id }
}

spec fn has_no_repeats(summaries: [Summary]) -> Bool {
  every j in 0..summaries.size {
    every i in 0..j { summaries[i].id != summaries[j].id }
  }
}
