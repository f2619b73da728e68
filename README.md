# blobs

This Stet package gives lasting identities to moving blobs, such as fingers on a touch panel,
bubbles in a tube or parts on a belt. A sensor finds those afresh in every frame, as points with no
names. You pass in each frame's points, and the package links them into tracks. You get back stable
identifiers, smoothed positions and a summary of each track when it ends. Points are flat, and only
Stet programs can import the package.

It's proved that no identifier is reused, and that tracks are announced and ended just when they're
due. That no point joins two tracks, and no track reaches beyond its limit, rests on a proved check
that runs on every call. How well a track follows its blob is only tested. "What's proved" and
"What's only tested" have the details.

## Getting started
In an empty folder, make a program and add the package to it. Replace `../blobs` with the path of
the folder that has this README.md.

```sh
stet new . tool empty
stet add ../blobs vision/blobs
```

Replace the contents of src/main.stet with this, which follows one blob for four frames:

```stet
import vision/blobs { Point, Settings, Tracker }

fn main() {
  var tracker = Tracker.new(Settings { max_distance: 15.0 })
  for x in [0.0, 10.0, 20.0, 30.0] {
    frame = tracker.update([Point { x, y: 5.0 }])
    for track in frame.tracks { Console.print("track {track.id} is at {track.position.x}") }
    for summary in frame.ended { Console.print("track {summary.id} has ended") }
  }

  for summary in tracker.finish() {
    Console.print("track {summary.id} moved {summary.history.path_length}")
  }
}
```

Then run it:

```sh
stet run
```
```text
track 1 is at 20
track 1 is at 30
track 1 moved 30
```

The first two frames report nothing, because a track is *tentative* until it has taken a point in
three frames. It's then *announced*, with an identifier. A frame in which it takes a point is a
*hit*, and in one where it takes none it's *hidden*. It ends once it has been hidden for too long.

The other examples below run in the same way. A longer one has two fingers, a dropout and a speck of
dust. To see it, run `stet run demo/main.stet` in the package's own folder.

## Calls

| Call | What it does |
|-|-|
| `Tracker.new(settings)` | Makes a tracker, or fails with a `BadSetting` that names what's out of range. |
| `update(points)` | Takes one frame, and returns its `number`, its `time`, its `tracks` (oldest first) and the summaries of those that `ended`. Call it for empty frames too. It fails with a `BadPoint` if a coordinate isn't finite. Its time is the previous frame's plus 1, or 0 for the very first. |
| `update_at(time, points)` | The same, for a frame with a time: a whole number from 0 to 4 × 10^18, in any unit. That has to be later than the previous frame's, unless the tracker is new or has just been finished. Otherwise it fails with a `BadTime`, or a `BadPoint` if a point is bad too. The two calls can be mixed, but see "Tracking by the clock". |
| `finish()` | Ends every track and returns the summaries. The tracker can be used again, even if the clock restarts. |
| `set_next_id(id)` | Sets the identifier of the next track to be announced, and later ones count up from it. It's a whole number from 1 to 4 × 10^18, and has to be higher than any that this tracker has given out. Otherwise it fails with a `BadId` that gives the number. The field `next_id` reads it back. |

- A **Point** is a `vectors.Vec2<F64>`, in any unit. For blobs on a line, leave `y` at 0.
- A **Track** has an `id`, a smoothed `position`, a `velocity` per unit of time, `is_new` in the
  frame that announces it, and `detection`, the index of the point that it took. While it's hidden,
  `detection` is none, `hidden_frames` counts up and it coasts in a straight line.
- A **Summary** has the `id` and a `history`: `first_frame`, `last_frame`, `first_time`,
  `last_time`, `hits`, `first_position`, `last_position` and `path_length`. It runs from the first
  detection to the last.

## Tracking by the clock
If frames aren't evenly spaced, give each its time. Here that's in milliseconds. The frame at 30 was
dropped, and the sensor was silent from 40 to 900.

```stet
import vision/blobs { Point, Settings, Tracker }

fn main() {
  var tracker = Tracker.new(Settings {
    max_distance: 40.0,
    base_distance: 2.0,
    stray_speed: 1.0,
    max_hidden_time: 100,
  })

  for (time, x) in [(0, 0.0), (10, 10.0), (20, 20.0), (40, 40.0), (900, 40.0)] {
    frame = tracker.update_at(time, [Point { x, y: 5.0 }])
    for track in frame.tracks { Console.print("{time}: track {track.id} is at {track.position.x}") }
    for summary in frame.ended {
      Console.print("{time}: track {summary.id} was last seen at {summary.history.last_time}")
    }
  }
}
```
```text
20: track 1 is at 20
40: track 1 is at 40
900: track 1 was last seen at 40
```

**Use the sensor's capture times, and not the times when its frames arrive.** Frames can arrive in a
burst, and two that are stamped almost together can give a wild velocity. The clock has these limits
too:
- `update` moves the clock by just 1, so among frames that are timed in nanoseconds it can give a
  wild velocity.
- Tracks only end in a frame, so if your sensor is silent while idle and you want the summaries
  promptly, pass an empty frame. But its time can shut out a frame that's still on its way: after an
  empty frame at 200, one from 195 is refused.
- One wildly late time shuts out the real ones until `finish`, since they're all earlier.

## Settings

| Setting | Default | Meaning |
|-|-|-|
| `max_distance` | required | How far a point can be from a track's predicted position and still join it. It's every track's limit, unless `base_distance` is set. |
| `min_hits`, `recent_frames` | 3, 5 | A track is announced once it has this many hits in this many frames. With `min_hits: 1`, that's at once. |
| `max_hidden_frames` | 5 | How many frames in a row a track can miss. It ends if it misses one more. |
| `smoothing` | 0.5 | From 0, which follows the points exactly, to 1. More removes more jitter, but lags on turns. |
| `initial_velocity` | zero | How far a track is assumed to move per unit of time, until its second hit. |
| `stickiness` | 0 | A distance from 0 to `max_distance`. More favors an announced track that was just seen over a hidden one. |
| `max_hidden_time` | unset | At least 1. A track whose last detection is more than this before a frame's time ends in that frame, before the pairing. |
| `base_distance` | unset | From 0 to `max_distance`. It gives each track its own limit: this, plus `stray_speed` times the time since its last detection, but never more than `max_distance`. |
| `stray_speed` | 0 | From 0 to 1e100. It has no effect while `base_distance` is unset. |

`recent_frames`, `max_hidden_frames` and `hidden_frames` count the frames that were accepted,
however far apart they are.

## Choosing the settings
Only `max_distance` is required. For the simplest use, set it a little over the most that a blob can
stray from its predicted position, and see that step 6 allows that. Otherwise choose in this order,
since later settings depend on earlier ones:

1. If the blobs move fast at a known velocity, as on a belt, set `initial_velocity` to it. Raise
   `smoothing` for steadier positions, or lower it for sharp turns.
2. Keep `min_hits` and `recent_frames` at 3 in 5, or set `min_hits` to 1 to announce at once. If two
   blobs can merge early, make `recent_frames` at least 2 × `min_hits` - 1.
3. If the frames can pause, set `max_hidden_time` to more than the longest dropout, and less than
   the shortest pause between two blobs in one place.
4. To give each track its own limit, set `base_distance` to ten times the jitter, and `stray_speed`
   to the most that a blob's velocity can differ from its track's.
5. If blobs can merge, set `stickiness` to the jump to the merged point, plus a frame's movement,
   plus five times the jitter.
6. Keep `max_distance` under the blobs' spacing, less what a blob strays. Only make it wider, to
   find long-hidden blobs, if the own limit of a track that was just seen is under that.

The rest of this section gives each step in full, with its limits. *Jitter* means the standard
deviation of the sensor's error on each axis.

### 1. `initial_velocity` and `smoothing`
A new track moves at `initial_velocity` until its second hit, so set it for a fast belt. Speeds are
per unit of time, so 300 pixels a second is 3e-7 if times are in nanoseconds. More `smoothing`
removes more jitter, but lags on turns. Steps 4 and 5 need more room if it's far from 0.5.

### 2. `min_hits` and `recent_frames`
**If blobs merge before they're announced,** their tentative tracks can share the hits so that none
gets enough, and the blob then has no identifier for good. `stickiness` doesn't help, since it only
acts on an announced track that took a point in the previous frame. So if two can merge that early,
set `recent_frames` to at least 2 × `min_hits` - 1. The defaults, 3 in 5, just meet that. A
`min_hits` of 4 needs 7, and isn't safe with 5. If n blobs can merge into one, use
n × (`min_hits` - 1) + 1.

The blob is then announced within `recent_frames` frames of the merge, so long as it's seen in every
frame and stays within its tracks' limits. Dropouts can delay it further, and a longer
`recent_frames` also announces flickering dust more readily.

### 3. `max_hidden_time` and `max_hidden_frames`
Set `max_hidden_time` to more than the longest dropout that a track should survive, and less than
the shortest pause between two blobs in one place, such as taps on a key. It has to be at least the
gap between frames, or no track gets a second hit. `max_hidden_frames` still applies, so raise that
if time alone should decide.

**A track that lives through a long pause is slow to learn a new velocity,** so it can lose a blob
that then moves off. `max_hidden_time` ends it in the pause instead.

### 4. `base_distance` and `stray_speed`
Keep the tracks' limits near the most that a blob can stray from its prediction, since wider ones
cost time and memory.

Set `base_distance` to ten times the jitter. Make that fifteen times if `smoothing` is under 0.5 or
`min_hits` is under 3. It's measured from the prediction, which jitters more than the points do, so
less splits tracks: at five times, 1,000 parts got about 1,040 identifiers. This assumes normal
jitter. A split is still possible, as with one of a million drawn blobs in 40 frames, and a sensor
that gives wild points needs more.

Set `stray_speed` to the most that a blob's velocity can differ from its track's. A new track moves
at `initial_velocity`, so if that's zero, allow for a blob's whole speed. Jitter upsets a track's
velocity too, so if blobs drop out or frames are uneven, add five times the jitter divided by the
shortest gap between frames. `max_distance` caps the limit that these two give, so leave room.

### 5. `stickiness`
When two blobs become one, as fingers do in a pinch, the point can pass back and forth between their
tracks, which keeps both alive. With `stickiness`, a hidden track only wins a lone point from one
that was just seen if its squared distance is less by `stickiness` squared. So the blob keeps one
identifier unless it strays that far from its track's prediction, and the spare track ends.

The merge is itself a jump, and the spare track coasts on through the merged point. So set
`stickiness` to the sum of:
- The farthest that the merged point can be from where either blob was last seen. If it's midway,
  that's half of their last gap.
- How far each blob moves in a frame as they close.
- Five times the jitter, or ten times if `smoothing` is under 0.5.

Fingers that close at 2 a frame each and are last seen 12 apart, with jitter of 0.5, need
6 + 2 + 2.5 = 10.5. That advice has limits:
- It's for a point that stays about where the blobs met, with normal jitter. Even then a change of
  identifier is possible, as in 2 of 100,000 drawn pinches.
- `stickiness` doesn't lengthen a track's reach. So make `max_distance`, and `base_distance` if it's
  set, at least a third more than `stickiness`. With `smoothing` over 0.5, a track overshoots more
  when its blob stops, so make them twice `stickiness`. Over 0.75, even that can be too little.
- **A frame without the merged point can still change its identifier,** until the spare track has
  ended. Both tracks are then hidden, so the nearer one takes the next point.

The points alone can't tell a merge from two neighbors that flicker in turn. So **real neighbors
that are no farther apart than about `stickiness` swap more easily when they flicker.**

### 6. `max_distance`
Set `max_distance` wide enough to find a long-hidden blob, but only if that's safe. Tracks that were
just seen keep to their own smaller limits, if `base_distance` is set, so they don't grab dust.

`max_distance` also prices a miss. If it's more than the blobs' spacing, a track that's right on its
point can lose it, when that lowers the total. With still tracks at 0 and 8, a limit of 10 and
points at 8 and 16, both tracks move along. So if one part leaves a row as another arrives, it can
be cheapest for **every track to take its neighbor's point, which renames the whole row.** To see
whether that can happen, compare these two:
- The limit of a track that was just seen: `base_distance` plus `stray_speed` times the longest gap
  between frames. Without a `base_distance`, it's `max_distance` itself.
- The clearance: the blobs' closest spacing, less the most that one really strays from its
  prediction. For jitter, count the `base_distance` that's advised above.

**A wide `max_distance` is safe if that limit is under the clearance.** If it isn't, lower
`stray_speed` until it is, if your blobs allow that, or else **set `max_distance` under the
clearance.** For still parts 10 apart and a `base_distance` of 2.5, a `stray_speed` of 5 is safe
with any `max_distance`. One of 10 isn't, so set `max_distance` to 9, say, and not to 100.

That advice has limits:
- If blobs really stray by half their spacing or more, no setting is safe, so keep `max_distance` as
  low as you can. In a still row, a stretch of up to 2 × (`max_distance` / spacing)² parts can be
  renamed, or more with `stickiness`. With parts 10 apart, that's 3 parts at 12.5, and 200 at 100.
- With a wide `max_distance`, a hidden track's limit still grows past the clearance. It can then
  take a newcomer's point, and neighbors that were hidden together can move along. If a whole row
  can drop out, as in an empty frame, count that time in the gap between frames.
- With any `max_distance`, a hidden track can coast onto a neighbor and take its point. To protect a
  neighbor that was just seen, set `stickiness` to at least the most that a blob strays.

**The unsafe choice is also slow in a crowd with ordinary dropouts.** It has taken two frames of
100,000 blobs from 1 s to 7 s. With scattered blobs about 10 apart, 5% lost in each frame, a
`base_distance` of 2.5 and a `stray_speed` of 20, they took 0.3 s at a `max_distance` of 22.5, and
4 s at 1,000.

## Choosing the next track's number
Identifiers count up from 1 in the order that tracks are announced, unless you call `set_next_id`.
Each tracker counts for itself, and so does a copy of one. To carry on after a restart, save
`next_id` and hand it to the new tracker:

```stet
import vision/blobs { Point, Settings, Tracker }

fn main() {
  settings = Settings { max_distance: 10.0, min_hits: 1 }
  var tracker = Tracker.new(settings)
  tracker.set_next_id(5001)
  frame = tracker.update([Point { x: 0.0, y: 0.0 }, Point { x: 50.0, y: 0.0 }])
  saved = tracker.next_id  // Store this before you log the frame's tracks.
  for track in frame.tracks { Console.print("part {track.id}") }

  var restarted = Tracker.new(settings)
  restarted.set_next_id(saved)
  for track in restarted.update([Point { x: 0.0, y: 0.0 }]).tracks {
    Console.print("part {track.id}, after the restart")
  }
}
```
```text
part 5001
part 5002
part 5003, after the restart
```

**A new tracker doesn't know what an earlier one gave out,** so a stale number repeats identifiers.
Save `next_id` whenever it changes. It can count on past 4 × 10^18, but a new tracker can't be set
to more than that.

For a new batch, call `set_next_id` between frames. Tracks that are already announced keep their
identifiers, and one that's still tentative gets the new numbering. The number waits for the next
announcement, even through `finish`, and until then another call replaces it. A number that
was replaced isn't used up.

**Once a track is announced, the numbering can't go back,** even to a number that was skipped, since
counting up from there would reuse an identifier. A batch with lower serial numbers needs a new
tracker.

## How it works
Each track predicts its position at the frame's time, from a line that's fitted to its detections
and their times. Tracks and points are then paired at the lowest total cost that keeps every track
within its limit. A pairing costs its squared distance, a tentative track that gets no point costs
`max_distance` squared, and an announced one costs twice that. If the announced one took a point in
the previous frame, it costs `stickiness` squared more. A point that's left over starts a tentative
track, which you don't see until it's announced.

## Speed
Memory grows with the number of pairs of a track and a point that are within the track's limit. So
does time, while most tracks can have their nearest point. On one core, bench/main.stet took about
1 µs a frame for 10 blobs, 0.25 ms for 1,000 and 50 ms for 100,000. With every pair in reach, 1,000
took 30 ms.

A long gap between frames takes no more work than a short one, though limits that have grown can put
more pairs in reach. Unequal limits cost little, whichever way the blobs are lined up. With some
limits 16 million times others, three frames of 100,000 blobs in a tube took under 50 ms, upright or
on its side. With limits of up to 30 very different sizes, a frame took up to about five times as
long as with equal ones.

**A frame can take far longer** if many tracks share their nearest point with another, as when a
whole row is jolted by many spacings. Time then grows with the number of pairs times the number of
those tracks. With every pair in reach, a row of 2,000 took 0.13 s if it moved by 3 spacings. If it
moves by its whole length, time is cubic: 0.2 s for 500 blobs, 2 s for 1,000 and 16 s for 2,000.
With two points in reach of each, a contrived row can still be quadratic: 0.2 s for 10,000 and 0.8 s
for 20,000. Ordinary dropouts in a crowd are enough if `max_distance` is wide, as the advice on that
setting describes.

A shuffled grid with exact ties is slow too, and so is a pile that scatters. A grid of 100,000 blobs
that moved by half its spacing on each axis took 0.03 s with the points in row order, and over 10 s
with them shuffled. A pile of 2,000 tracks in one place took 9 s when its points scattered within
reach. If you can't trust the input, limit the number of points in a frame.

## What's proved
Stet's prover has proved these for every call that returns, with a time or without:
- No point joins two tracks, and no track takes two points in a frame. Every point joins a track or
  starts one.
- No track takes a point that's beyond its own limit or `max_distance` from its predicted position,
  which is its position plus its velocity times the time since the previous frame.
- No other pairing within those limits costs less, apart from the rounding that's described below.
  That counts tentative tracks, hidden tracks and `stickiness`.
- A track that has gone unseen for longer than `max_hidden_time` ends in that frame. It takes no
  point, and the others are paired without it.
- A track that gets no point coasts to its predicted position, and keeps its velocity.
- Identifiers count up from 1, or from the number that was set. A tracker gives none out twice, and
  one that has ended never comes back. A track keeps its identifier from announcement to summary.
  Another tracker, or a copy of this one, can give out the same numbers.
- `set_next_id` takes just the numbers from 1 to 4 × 10^18 that are higher than any given out, and
  changes nothing in the tracker but `next_id`. If it refuses one, the failure gives the number, and
  nothing changes. A number that it takes waits until a track is announced or it's replaced.
- A track is announced in just the first frame where it's detected and has enough recent hits.
- A tentative track is dropped, with no summary, at `finish` or once it's past `max_hidden_frames`
  or `max_hidden_time`, or has missed more than `recent_frames - min_hits` frames in a row. Nothing
  else drops it.
- An announced track is reported in every frame until it gets its one summary. That only happens at
  `finish`, or when it's past `max_hidden_frames` or `max_hidden_time`, and it's never reported once
  it's past either.
- A summary has its track's first and last detections' frames and times, its number of hits, and the
  ends and the length of its path through the smoothed positions.
- Frames count up from 0, and `finish` resets neither them nor the identifiers.
- A frame's time is the one that it was given, or else the previous frame's plus 1, or 0 at first.
- A frame is refused just if it has a point that isn't finite or is given a bad time. The failure
  names such a point if there is one, and nothing changes, the clock included.
- `Tracker.new` accepts just the settings that are in range.

**The proofs allow for rounding.** A point is compared with a limit only up to a float's rounding,
so one that's within about 1 part in 10^16 of it can fall on either side. The proof compares costs
after rounding them down to whole steps. A step can be as large as 2^-56 of `max_distance` squared,
so with a huge limit the proof says little about small distances. Call a track and a point close if
their distance is under 1/65,536 of `max_distance`, as when a blob stands still. The rounded total
is the very lowest if a frame has at most one close pair, or if every close pair is taken. Otherwise
it's within two steps for each track.

**The solver's answer is checked on every call.** The solver, which finds the cheapest pairing,
isn't proved. A proved check looks at its answer, and panics if that isn't a valid pairing or costs
more than this rounding allows. The first three rules above rely on that check. It's proved that the
solver is offered every point within a track's limit, at the right cost.

## What's only tested
These are only tested, mostly against slow plain versions, one of them of the whole tracker:
- That `update` and `update_at` always return. No proof says that the solver ends or passes its
  checks, or that nothing else panics.
- That adding the same amount to every frame's time changes nothing but the times reported.
- That setting a number changes nothing in later frames but the identifiers of new tracks.
- That a track's own limit is still exact under 1e-100. Distances are scaled up there, and the proof
  takes the scale as given.
- The smoothing: the position and velocity that a track has after it takes a point, and that they
  stay finite. The proofs hold whatever those are, so they don't say that a track follows its blob.
  Simulated scenes test that.
- That rounding only decides near ties, however huge the limit is or far away some point is.
- That a `max_distance` that dwarfs the scene still gives the pairing that "How it works" describes.
  The proof then lets misses and `stickiness` be priced by a smaller distance that spans the scene.
- The advice on settings, which the tests follow on drawn rows, belts and pinches. That
  includes that `stickiness` keeps one identifier on a merged blob that's announced, jitters in
  place and is seen in every frame.
- That a track never goes without a point that only it can reach.
- The defaults, and which setting a `BadSetting` names.

Time and memory are only measured.

## Where things are
- blobs.stet has the public types and calls, each with its claims. Start there.
- src/ has the rest of the code. lifecycle.stet takes the tracks through a frame, and blob.stet and
  motion.stet look after one track. pairing.stet decides which point each takes, with the search in
  reach.stet, the costs in pricing.stet and the solver in assignment.stet.
- src/specs/ has every spec function and lemma, in a file that's named for its module. The rules of
  a frame are in src/specs/blobs.stet. proofs/ has the searches that the prover has saved.
- blobs.tests and tests/ test the package through its calls, with a file for each subject. Among
  them, plain_tracker.tests compares it with a slow plain tracker, advice.tests has the formulas of
  the advice above, and helpers.tests has what the others share.
- A .tests file in src/ tests the module beside it, and test/large.stet is a script that runs and
  times very large frames. bench/ has the benchmark, and demo/ has the longer example.
- NOTES.md lists the rules that must always hold, and the finer ones that aren't given here.

To check a change, run `stet prove --thorough`, and then `stet test --thorough --scripts`.
