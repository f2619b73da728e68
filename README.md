# blobs

A Stet package that gives lasting identities to moving blobs, such as fingers on a touch panel,
bubbles in a tube or parts on a belt. You pass in each frame's unlabeled points, and get back stable
identifiers, smoothed positions and a summary of each track when it ends. Frames have to be evenly
spaced, points are flat, and only Stet programs can import it.

Add it to your project with `stet add PATH/TO/THIS/FOLDER vision/blobs`, and then:

```stet
import vision/blobs { Point, Settings, Tracker }

fn main() {
  var tracker = Tracker.new(Settings { max_distance: 15.0 })
  for x in [0.0, 10.0, 20.0, 30.0] {
    frame = tracker.update([Point { x, y: 5.0 }])
    for track in frame.tracks { Console.print("track {track.id} is at {track.position.x}") }
    for summary in frame.ended { Console.print("track {summary.id} has ended") }
  }

  for summary in tracker.finish() {
    Console.print("track {summary.id} moved {summary.history.path_length}")
  }
}
```
```text
track 1 is at 20
track 1 is at 30
track 1 moved 30
```
demo/main.stet is a longer example, with two fingers, a dropout and a speck of dust.

## Calls

| Call | What it does |
|-|-|
| `Tracker.new(settings)` | Makes a tracker, or fails with a `BadSetting` that names what's out of range. |
| `update(points)` | Takes one frame, and returns its `number`, its `tracks` (oldest first) and the summaries of those that `ended`. Call it for empty frames too. It fails with a `BadPoint` if a coordinate isn't finite. |
| `finish()` | Ends every track and returns the summaries. The tracker can be used again. |

- A **Point** is a `vectors.Vec2<F64>`, in any unit. For blobs on a line, leave `y` at 0.
- A **Track** has an `id`, a smoothed `position`, a `velocity` per frame, `is_new` in the frame that
  announces it, and `detection`, the index of the point that it took. While it's hidden, `detection`
  is none, `hidden_frames` counts up and it coasts in a straight line.
- A **Summary** has the `id` and a `history`: `first_frame`, `last_frame`, `hits`, `first_position`,
  `last_position` and `path_length`. It runs from the first detection to the last.

| Setting | Default | Meaning |
|-|-|-|
| `max_distance` | required | How far a point can be from a track's predicted position and still join it. It doesn't grow while the track is hidden. |
| `min_hits`, `recent_frames` | 3, 5 | A track is announced once it has this many hits in this many frames. With `min_hits: 1`, that's at once. |
| `max_hidden_frames` | 5 | How many frames in a row a track can miss. It ends if it misses one more. |
| `smoothing` | 0.5 | From 0, which follows the points exactly, to 1. More removes more jitter, but lags on turns. |
| `initial_velocity` | zero | How a track is assumed to move until its second hit. Set it for a fast belt. |
| `stickiness` | 0 | A distance from 0 to `max_distance`. More favors a track that was just seen over a hidden one. Set it if blobs can merge. |

## How it works
Each track predicts its next position from a line that's fitted to its detections. Tracks and points
are then paired at the lowest total cost. A pairing costs its squared distance, a tentative track
that gets no point costs `max_distance` squared, and an announced one costs twice that. If the
announced one took a point in the previous frame, it costs `stickiness` squared more. A point that's
left over starts a tentative track, which you don't see until it's announced.

**If `max_distance` is more than the blobs' spacing,** a track that's right on its point can lose it,
when that lowers the total. With still tracks at 0 and 8, a limit of 10 and points at 8 and 16, both
tracks move along.

## When blobs merge
When two blobs become one, as fingers do in a pinch, jitter can pass the point back and forth between
their tracks, which keeps both alive. If you see that, set `stickiness` to about five times the
standard deviation of your sensor's jitter. A hidden track then only wins a lone point from one that
was just seen if its squared distance is less by `stickiness` squared. So the blob keeps one
identifier unless it jumps that far, and the spare track ends.

The points alone can't tell a merge from two neighbors that flicker in turn. So **real neighbors that
are no farther apart than about `stickiness` swap more easily when they flicker.**

## Speed
Keep `max_distance` near the most that a blob can stray from its prediction. Memory grows with the
number of pairs that are within it. So does time, while most tracks can have their nearest point. On
one core, bench/main.stet took about 1 µs a frame for 10 blobs, 0.25 ms for 1,000 and 50 ms for
100,000. With every pair in reach, 1,000 took 30 ms.

**A frame can take far longer** if many tracks share their nearest point with another, as when a
whole row is jolted by many spacings. Time then grows with the number of pairs times the number of
those tracks. With every pair in reach, a row of 2,000 took 0.13 s if it moved by 3 spacings. If it
moves by its whole length, time is cubic: 0.2 s for 500 blobs, 2 s for 1,000 and 16 s for 2,000.
With two points in reach of each, a contrived row can still be quadratic: 0.2 s for 10,000 and 0.8 s
for 20,000. If you can't trust the input, limit the number of points in a frame.

## What's proved
For every call that returns:
- No point joins two tracks, and no track takes two points in a frame. Every point joins a track or
  starts one.
- No track takes a point that's beyond the limit from its predicted position, which is its position
  plus its velocity.
- No other pairing within the limit costs less, counting tentative and hidden tracks and
  `stickiness`. That's at the costs above, after they're put in whole steps as NOTES.md says. Call a
  pair close if it costs under 2^24 steps, as when a blob stands still.
  - It's exact in a frame with at most one close pair, and in one whose close pairs are all taken.
  - In a frame with several, where one of them loses out, it's to within two steps for each track.
- A track that gets no point coasts to its predicted position, and keeps its velocity.
- Identifiers count up from 1. None is given out twice, and one that has ended never comes back.
- A track is announced in just the first frame where it's detected and has enough recent hits.
- A tentative track is dropped just when it has missed more frames in a row than it may, or at
  `finish`, and gets no summary.
- An announced track is reported in every frame until it gets its one summary. That only happens at
  `finish`, or when it misses more frames in a row than it may, and it's never hidden for longer.
- A summary has its track's first and last detections' frames, its number of hits, and the ends and
  the length of its path through the smoothed positions.
- Frames count up from 0, and `finish` resets neither them nor the identifiers.
- A frame is refused just if it has a point that isn't finite. The failure names such a point, and
  nothing changes.
- `Tracker.new` accepts just the settings that are in range.

**Checked on every call:** the solver's answer is a valid pairing, and the cheapest of those that it
was offered, and pairing the closest again keeps within that allowance. The checks are proved, and
`update` would panic if one failed. The first three rules above rely on them. That the solver is
offered every point within the limit, at the right cost, is proved.

**Only tested,** mostly against slow plain versions, one of them of the whole tracker:
- That `update` always returns. No proof says that the solver ends or passes its checks, or that
  nothing else panics.
- The smoothing: the position and velocity that a track has after it takes a point, and that they
  stay finite. The proofs hold whatever those are, so they don't say that a track follows its blob.
  Simulated scenes test that.
- That a huge limit or a far point doesn't blur small distances or `stickiness`. The proof allows any
  pairing among costs that round to 0, and takes the cap on `stickiness` in NOTES.md as given.
- That a merged blob keeps one identifier, and that a track never goes without a point that only it
  can reach.
- The defaults, and which setting a `BadSetting` names.

Time and memory are only measured.
