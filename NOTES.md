# Notes

## Rules that must always hold
1. A detection joins at most one track, and a track takes at most one detection in a frame.
2. No pairing exceeds the distance limit.
3. The pairings in a frame have the lowest total cost, with `stickiness` counted, however long they
   take to find.
4. An identifier is never reused.
5. A track is announced only after enough hits in its recent frames.
6. An announced track is reported in every frame until it has been hidden for too long, and then it
   gets exactly one summary.
7. A frame that's refused changes nothing.
8. No `stickiness` lets a track take a point beyond the limit, or stops it taking one that no other
   track can reach when it has no other.
9. A `stickiness` of 0 changes no answer.

## Other rules
- Identifiers count up from 1 in the order that tracks are announced, and frames count from 0.
  `finish` resets neither. Each tracker counts for itself, and so does a copy of one.
- A tentative track is dropped without a summary, once it has missed more frames in a row than
  `max_hidden_frames` or than `recent_frames - min_hits`.
- A point exactly at the distance limit is within it. A miss costs just over what README.md gives,
  so a track takes such a point rather than go without.
- Costs are rounded down to steps of 2^-56 of the squared limit, or finer if the limit dwarfs the
  scene. Pairs that cost under 2^24 steps are paired again in finer ones, so rounding only decides
  near ties: about 1 part in 2^24 of the squared distances at stake.
- `stickiness` squared is rounded to the same steps, and works however large the limit is and whatever
  far blobs share the frame. Where the steps are finer, it counts for 2^56 of them at most, which is
  already more than any saving in distance.
- Among pairings that tie, the choice depends on the order of the points, but the same input always
  gives the same answer.
- `max_distance` has to be from 1e-100 to 1e100, and each axis of `initial_velocity` within 1e100 of
  0, so that no arithmetic overflows. Any finite point is accepted.
- A `BadSetting` only names `stickiness` if every other setting is in range.
