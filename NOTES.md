# Notes

## Rules that must always hold
1. A detection joins at most one track, and a track takes at most one detection in a frame.
2. No track takes a point beyond its own limit, which is never more than `max_distance`, or after
   going unseen for longer than `max_hidden_time`. No `stickiness` changes that reach, or stops a
   track that has no other point from taking one that only it can reach.
3. The pairings in a frame have the lowest total cost of those that keep every track within its own
   limit, with `stickiness` counted, however long they take to find.
4. A track has one identifier from its announcement to its summary, and that's never reused. So a
   batch can't start at or below the highest identifier that the tracker has given out, even at a
   number that was skipped. Starting one changes nothing but the identifiers of later announcements.
5. A track is announced only after enough hits in its recent frames.
6. An announced track is reported in every frame until it has been hidden for too many frames or
   unseen for too long a time, and then it gets exactly one summary.
7. A call that's refused changes nothing, the clock and the next track's number included.
8. Adding the same amount to every frame's time, within range, changes nothing but the times
   reported. A frame without a time is never refused for its time.
9. A long gap takes no more work than a short one. Tracks with tiny limits don't make a frame much
   slower for the others, whichever way the blobs are lined up.
10. With settings chosen as README.md advises, and within the limits that it gives, a row, a belt
    and a pinch keep their identifiers.

## Other rules
- `finish` doesn't reset the clock. If the next frame has no time, it's at the previous frame's time
  plus 1. A frame that's refused doesn't use up the chance to restart the clock.
- Frames without a time count on past 4 × 10^18. No time can then be given until `finish`.
- Times are subtracted and compared as whole numbers. Only a gap is rounded to a float, for motion
  and for a track's own limit, so one over 2^53 can be off by 1 part in 2^53.
- A point exactly at a track's limit is within it, up to a float's rounding: one that's within about
  1 part in 10^16 of the limit can fall on either side. A miss costs just over what README.md gives,
  so a track takes a point at its limit rather than go without.
- A track's own limit holds however small it is. At 0, it only takes a point that's exactly at its
  predicted position.
- Pairs that cost under 2^24 of README.md's rounding steps are paired again in finer ones, so
  rounding only decides near ties: about 1 part in 2^24 of the squared distances at stake.
- `stickiness` squared is rounded to the same steps, and works however large the limit is and
  whatever far blobs share the frame. Where the steps are finer, it counts for 2^56 of them at most,
  which is already more than any saving in distance.
- Among pairings that tie, the choice depends on the order of the points, but the same input always
  gives the same answer.
- `max_distance` has to be from 1e-100 to 1e100, and each axis of `initial_velocity` within 1e100 of
  0, so that no arithmetic overflows. Any finite point is accepted.
- A `BadSetting` names the first setting that's out of range, in the order of README.md's table. A
  bad `stray_speed` is refused even while `base_distance` is unset.
