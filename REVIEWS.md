# Reviews

## 2027-01-09, at 51ced0b
**No bug found.** I tried the package from a separate program that added it with `stet add`.

- 40,000 small random runs, against a model in exact fractions that tries every pairing and fits
  each line afresh. They mixed the settings, timed and untimed frames, refused calls, `finish`,
  `set_next_id` and far points. All 200,000 frames that were compared agreed. A run was only
  compared up to its first near tie, or point within rounding of a limit.
- 240,000 frames with coordinates from 1e-320 to 1e308, extreme settings and gaps of 4e17. Nothing
  panicked, and every number reported was finite.
- Rows, grids and scattered fields of 100,000 blobs with dropouts, and with exact ties or a far
  point, changing one limit at a time. Also piles of points in one place, and pinches.
- README.md's three examples print what it says.

### For the owner to decide
None of these breaks a rule, and README.md or NOTES.md names the gap behind each, but each could
hurt a user. `[0, 50]` is a frame with points at those x, and `min_hits` is 1 unless it's given.

1. **A wide `max_distance`, which "Tracking by the clock" advises, can rename a whole row.** Take
   100 still parts 10 apart, with `base_distance` 2.5 and `stray_speed` 10. In one frame the first
   is lost and a new one appears 10 past the last. With `max_distance` 100, all 99 that stayed put
   take a neighbor's identifier, and nothing shows it. With 12.5, none does, though the tracks' own
   limits are the same. It needs own limits that reach the next part: with `stray_speed` 5 and
   `max_distance` 1,000, none is renamed. Should that advice carry the warning?
2. **A batch can't have lower serial numbers than an earlier one.** Set 9000, pass [0], and set 100.
   That's refused, though only 9000 is used. A caller that carries on gets 9001 for the next part.
   A mistyped high number is likewise permanent after one announcement. This is the open question in
   NOTES.md.
3. **A restart forgets which identifiers are used.** After README.md's example has given out 5001
   and 5002, set the new tracker to the saved 5003 and then, by mistake, to 5001. That's accepted,
   and [0] announces 5001 again. The old tracker would have refused it.
4. **The advised `stickiness` doesn't hold one identifier through a moving pinch.** With
   `max_distance` 15 and `stickiness` 2.5, pass [-10, 10], [-8, 8], [-6, 6] and then [-0.1] three
   times. The still point goes to tracks 1, 1 and 2. With jitter of 0.5 and `min_hits` 3, 154 of 200
   such pinches changed identifier, and none did with `stickiness` 5. The merge is itself a jump, so
   five times the jitter can be too little. One dropout also undoes it: with `max_distance` 10 and
   `stickiness` 3, [0, 2], [0.5], [1.5], [0.5], [], [1.5] ends with the point on track 2.
5. **A wide `max_distance` is slow in a crowd, even with the same pairs in reach.** Scatter 100,000
   still blobs, one to each 100 square units, with jitter of 0.5 and 5% lost in each frame. With
   `base_distance` 2.5 and `stray_speed` 20, the second frame took 0.34 s at a `max_distance` of
   22.5, 10 s at 1,000 and 22 s at 1e100. README.md's example of a slow frame is a jolted row, but
   ordinary dropouts are enough.
6. **Very unequal limits can cost far more than README.md's 2.5 s.** Put 100,000 blobs 20 apart in
   an upright tube 5 wide, with `max_distance` 20, `base_distance` 0 and `stray_speed` 1e-6. Pass
   them all at time 0, every other one at 16,000,000, and all at 16,000,001. The last frame took
   38 s, or 70 s if the middle frame had just one blob. With a `base_distance` of 0.1, that 70 s fell
   to 0.2 s.

## 2027-01-09, at 5418a88
**No bug found.** This review looked where the one above didn't.

- Near ties: 240,000 frames of up to 25 tracks, clustered at up to eight scales, with `stickiness`,
  own limits and limits up to 1e100. These went straight to `pairing.pair`, and were compared with an
  exact solver. None panicked, and none lost as much as NOTES.md's 1 part in 2^24 of the squared
  distances at stake.
- The smoothing against exact fractions, with gaps from 1 ns to an hour in one run, jitter of 10 and
  no limit. The worst position was off by 0.003.
- Two runs of 20 million frames in a caller built by `stet release`. One blob kept its identifier
  throughout, 500,001 announcements gave as many summaries, and memory stayed under 1 MB.
- The tests as JavaScript and as Wasm, which pass, and the benchmark, which is near README.md's times.
- README.md's advice on noisy scenes, pauses and bad clocks, and shuffled grids and piles for time.

### For the owner to decide
`40:[0, 2]` is a frame at time 40 with points at those x. Settings that aren't given are the defaults.

1. **A blob that's seen in every frame can go unannounced, and `stickiness` doesn't help.** With
   `max_distance` 10 and `min_hits` 4, pass [0, 2], and then [0.4], [1.6] 500 times over. No track is
   ever reported, even with `stickiness` 10, since two tentative tracks share the hits. Start with
   [0] instead, and it's announced in frame 3. With random jitter of 0.7 around 1, 286 of 1,000 were
   late, by up to 7 frames. At the default `min_hits`, none was over a frame late. Should a tentative
   track be sticky too?
2. **The advised `base_distance`, five times the jitter, can split a track.** It's measured from the
   prediction, which jitters too. Take jitter of 1 on each axis, `base_distance` 5 and `max_distance`
   40. One still finger got 5 identifiers in 10,000 frames, or 693 with `smoothing` 0. On a belt that
   moves at exactly `initial_velocity`, 35 of 1,000 parts didn't keep one identifier for 60 frames.
   With `base_distance` 10, those counts were 1, 3 and 0.
3. **A track that lives through a long pause is slow to learn a new velocity.** With `max_distance`
   15, pass [0] at times 0, 10, ... 190. From time 100,190, pass [0], [8], [16] and so on, 10 apart.
   Track 1 loses the blob at 48, and it becomes track 2. Without the pause it stays track 1. At half
   that speed it's kept, but its `velocity` reads under 0.01 for 20 frames, where the truth is 0.4.
   That's the fit that was asked for. A `max_hidden_time` would end the track in the pause.
4. **`update` is a trap among timed frames,** though README.md says that the calls can be mixed. With
   `max_distance` 10, `min_hits` 1 and times in ns, pass 0:[0], [1] without a time, and 33000000:[2].
   Track 1 is reported at 33,000,000, and the blob becomes track 2. And the empty frame that's advised
   for an idle sensor has no capture time. Without a time, it moves the clock by just 1. With one, it
   can shut out a frame that's on its way: after 200:[], 195:[0] is refused.
5. **One wild time stops the tracker until `finish`.** After 0:[0] and 1000000000000:[0], the frames
   at 20, 30 and so on are all refused. The only ways on are to drop the real times, or to end every
   track.
6. **The order of the points can change a frame's time 500-fold.** Move a 316 by 316 grid, 10 apart,
   by (5, 5), with `max_distance` 12 and `min_hits` 1. That took 0.03 s in row order, and 16 s with
   both frames shuffled. Also, 4,000 tracks in one place whose points then scatter, all in reach, took
   91 s. README.md warns of tracks that share a nearest point, but only gives rows as examples.
7. **"Exactly at the limit" holds only up to a float's rounding,** which NOTES.md doesn't say. With
   `min_hits` 1, a track at (0, 0) and `max_distance` 1,000,000,185, the point (600,000,111,
   800,000,148) is exactly at the limit, but starts a new track. With a limit of 10, (10, 1e-8) is
   just beyond it, but is taken. I don't count 1 part in 10^16 as a bug.
