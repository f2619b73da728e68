# Reviews

## 2027-01-09, at 51ced0b
**No bug found.** I tried the package from a separate program that added it with `stet add`.

- 40,000 small random runs, against a model in exact fractions that tries every pairing and fits
  each line afresh. They mixed the settings, timed and untimed frames, refused calls, `finish`,
  `set_next_id` and far points. All 200,000 frames that were compared agreed. A run was only
  compared up to its first near tie, or point within rounding of a limit.
- 240,000 frames with coordinates from 1e-320 to 1e308, extreme settings and gaps of 4e17. Nothing
  panicked, and every number reported was finite.
- Rows, grids and scattered fields of 100,000 blobs with dropouts, and with exact ties or a far
  point, changing one limit at a time. Also piles of points in one place, and pinches.
- README.md's three examples print what it says.

### For the owner to decide
None of these breaks a rule, and README.md or NOTES.md names the gap behind each, but each could
hurt a user. `[0, 50]` is a frame with points at those x, and `min_hits` is 1 unless it's given.

1. **A wide `max_distance`, which "Tracking by the clock" advises, can rename a whole row.** Take
   100 still parts 10 apart, with `base_distance` 2.5 and `stray_speed` 10. In one frame the first
   is lost and a new one appears 10 past the last. With `max_distance` 100, all 99 that stayed put
   take a neighbor's identifier, and nothing shows it. With 12.5, none does, though the tracks' own
   limits are the same. It needs own limits that reach the next part: with `stray_speed` 5 and
   `max_distance` 1,000, none is renamed. Should that advice carry the warning?
2. **A batch can't have lower serial numbers than an earlier one.** Set 9000, pass [0], and set 100.
   That's refused, though only 9000 is used. A caller that carries on gets 9001 for the next part.
   A mistyped high number is likewise permanent after one announcement. This is the open question in
   NOTES.md.
3. **A restart forgets which identifiers are used.** After README.md's example has given out 5001
   and 5002, set the new tracker to the saved 5003 and then, by mistake, to 5001. That's accepted,
   and [0] announces 5001 again. The old tracker would have refused it.
4. **The advised `stickiness` doesn't hold one identifier through a moving pinch.** With
   `max_distance` 15 and `stickiness` 2.5, pass [-10, 10], [-8, 8], [-6, 6] and then [-0.1] three
   times. The still point goes to tracks 1, 1 and 2. With jitter of 0.5 and `min_hits` 3, 154 of 200
   such pinches changed identifier, and none did with `stickiness` 5. The merge is itself a jump, so
   five times the jitter can be too little. One dropout also undoes it: with `max_distance` 10 and
   `stickiness` 3, [0, 2], [0.5], [1.5], [0.5], [], [1.5] ends with the point on track 2.
5. **A wide `max_distance` is slow in a crowd, even with the same pairs in reach.** Scatter 100,000
   still blobs, one to each 100 square units, with jitter of 0.5 and 5% lost in each frame. With
   `base_distance` 2.5 and `stray_speed` 20, the second frame took 0.34 s at a `max_distance` of
   22.5, 10 s at 1,000 and 22 s at 1e100. README.md's example of a slow frame is a jolted row, but
   ordinary dropouts are enough.
6. **Very unequal limits can cost far more than README.md's 2.5 s.** Put 100,000 blobs 20 apart in
   an upright tube 5 wide, with `max_distance` 20, `base_distance` 0 and `stray_speed` 1e-6. Pass
   them all at time 0, every other one at 16,000,000, and all at 16,000,001. The last frame took
   38 s, or 70 s if the middle frame had just one blob. With a `base_distance` of 0.1, that 70 s fell
   to 0.2 s.
