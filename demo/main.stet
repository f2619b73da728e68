// Follows two fingers as they swipe past each other on a touch panel. The panel loses one of them
// for a moment, and reports a speck of dust.

import blobs { Point, Settings, Summary, Track, Tracker }

// What the panel reports in each frame. The points have no names, and come in any order.
const touches: List<List<(F64, F64)>> = [
  [(10.0, 50.0)],
  [(91.0, 54.0), (21.0, 49.0)],
  [(30.0, 51.0), (80.0, 55.0)],
  [(70.0, 54.0), (41.0, 50.0), (5.0, 90.0)],
  [(59.0, 56.0)],
  [(50.0, 55.0)],
  [(71.0, 49.0), (41.0, 54.0)],
  [(80.0, 50.0)],
  [(90.0, 51.0)],
  [(101.0, 50.0)],
]

fn main() {
  var tracker = Tracker.new(Settings { max_distance: 15.0, max_hidden_frames: 2 })
  for touched in touches {
    frame = tracker.update(touched.map(((x, y)) => Point { x, y }))
    for track in frame.tracks {
      Console.print("frame {frame.number}: {describe_track(track)}")
    }

    for summary in frame.ended {
      Console.print("frame {frame.number}: {describe_end(summary)}")
    }
  }

  for summary in tracker.finish() { Console.print("at the end: {describe_end(summary)}") }
}

fn describe_track(track: Track) -> Text {
  state = if track.is_new { "down" } else if track.detection is none { "hidden" } else { "seen" }
  "finger {track.id} is {state} at ({track.position.x.round()}, {track.position.y.round()})"
}

fn describe_end(summary: Summary) -> Text {
  history = summary.history
  frames = "frames {history.first_frame} to {history.last_frame}"
  "finger {summary.id} is up, having moved {history.path_length.round()} in {frames}"
}
