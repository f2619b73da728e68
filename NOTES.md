# Notes

## Open questions about the spec
- **What is "total cost"?** The spec doesn't say what a pairing costs, or what it costs to leave a
  track out. Here a pairing costs its squared distance. A tentative track with no detection costs just
  over the squared distance limit, and an announced one costs twice that. Making as many pairs as
  possible was rejected: when one part leaves a belt as another arrives, that would pass every
  identifier along to its neighbor.
- **Should a track that's right on its point be able to lose it?** At these costs it can, if the limit
  is more than the blobs' spacing. With still tracks at 0 and 8, a limit of 10 and points at 8 and
  16, both tracks move along. A cheaper miss would prevent that, but would lose more fast blobs.
- **Should a hidden track yield to one that was just seen?** Here they compete equally. So when two
  blobs merge, the one that's left can go back and forth between their identifiers until one ends.
  Favoring the track that was just seen would steady that, but add a rule to the cost.
- **What is the distance limit measured from?** Here it's from where the track was predicted to be,
  and it doesn't grow while the track is hidden.
- **Are frames evenly spaced, and are points flat?** Both are assumed. Time is counted in frames,
  and a point has an x and a y.
- **How long may a frame take?** The spec asks for the lowest total cost and sets no time limit, so
  the search never gives up or settles for less. Its worst case is cubic, as README.md describes.
  The alternatives are a solver that scales its costs, or a setting that refuses too large a frame.
- **Which programs import it?** Only Stet ones can. Nothing is exported to other languages.

## Rules that must always hold
1. A detection joins at most one track, and a track takes at most one detection in a frame.
2. No pairing exceeds the distance limit.
3. The pairings in a frame have the lowest total cost.
4. An identifier is never reused.
5. A track is announced only after enough hits in its recent frames.
6. An announced track is reported in every frame until it has been hidden for too long, and then it
   gets exactly one summary.
7. A frame that's refused changes nothing.

## Other rules
- Identifiers count up from 1 in the order that tracks are announced, and frames count from 0.
  `finish` resets neither. Each tracker counts for itself, and so does a copy of one.
- A tentative track is dropped without a summary, once it has missed more frames in a row than
  `max_hidden_frames` or than `recent_frames - min_hits`.
- A point exactly at the distance limit is within it.
- Costs are rounded down to steps of 2^-56 of the squared limit, or finer if the limit dwarfs the
  scene. Pairs that cost under 2^24 steps are paired again in finer ones, so rounding only decides
  near ties: about 1 part in 2^24 of the squared distances at stake.
- Among pairings that tie, the choice depends on the order of the points, but the same input always
  gives the same answer.
- `max_distance` has to be from 1e-100 to 1e100, and each axis of `initial_velocity` within 1e100 of
  0, so that no arithmetic overflows. Any finite point is accepted.
