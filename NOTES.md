# Notes

## Open questions about the spec
- **What is "calibration error"?** The spec only names the scale's, but with exact positions no
  measured pattern would fit. So a pattern also says how far a spot may be from its true place. A
  solution fits if *one* scale within the bounds and *one* rotation bring each label's reflection
  that close to its spot.
- **Which symmetry makes solutions equivalent?** A candidate has no point group, so we use the
  rotations and reflections that keep both its cell and its absence rules. A crystal's atoms can
  have less symmetry than that, as quartz's do, and then one group holds orientations that only the
  spots' brightness could tell apart.

## Rules that must always hold
1. No spot gets a label that its candidate's absence rules forbid.
2. Every solution that fits within the calibration error is reported.
3. Every reported solution does fit, and its labels all lie in its zone.
4. Solutions share a group just when they're equivalent by symmetry, and grouping loses none.
5. A pattern is never called settled if a second solution fits, or if a search was left unfinished.
6. Rotating the pattern or reordering its spots doesn't change the matches.
