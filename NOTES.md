# Notes

## Open question
- Are two grains that are turned by less than the inner spots' error one orientation? They meet the
  three conditions in README.md, since they share their inner spots and each labels only its own
  outer ones. So the last line calls them one, though different orientations never should be. The
  conditions are taken to say what "one orientation" means.

## Rules that must always hold
1. No spot is shown with a label that its candidate's absence rules forbid. A spot only matches one
   with `--double`, as a double, whose parents are allowed, lie in the solution's zone and add up to
   it. The same goes for the label that a stray is said to be near. A stray that's on a forbidden
   reflection is shown with no label.
2. Every solution that fits within the calibration error is reported, with or without `--double`.
3. Every reported solution does fit, and its labels all lie in its zone.
4. Solutions share a group just when they're equivalent by symmetry, and grouping loses none.
5. A pattern is never called settled if a second solution fits, or if a search was left unfinished.
6. Rotating the pattern or reordering its spots doesn't change the matches.
7. A condition is always refused, with its line, and never reaches a verdict, if a side has h, k or l
   along with n or a lone number, or if it's true of every label or of none. Every other condition
   means just what it says.
8. Unless a limit is passed, each solution that's found without `--double` is found with it, alone
   or within one that has more matches.
9. Rotating the pattern doesn't change the solutions' numbers.
10. `--near` changes no solution, no solution's number, no verdict and no exit code.
11. The label that `--near` names lies in its solution's zone, and rotating the pattern doesn't
    change it, or whether a stray is on a forbidden reflection.
12. Different orientations are never called one. Rotating the pattern or reordering its spots doesn't
    change whether solutions are called one orientation.

## Other rules
- A solution fits if one scale within the bounds and one rotation bring each label's reflection
  within its spot's own error.
- Equivalence is by the rotations and reflections that keep both a candidate's cell and its absence
  rules, even if its atoms have less symmetry.
- A solution has every match that can fit along with its others. So a spot is only a stray if no
  label can be added for it, and a spot with two reflections within its error shows both.
- Two spots that are within their errors of one reflection both get its label.
- A spot that's exactly at its limit fits. Errors are widened by a billionth of the spot's distance,
  so that rounding doesn't decide.
- A parent's spacing may be a billionth short of its limit, for the same reason. The limit goes by
  the stated scale, as `d seen` does, and not by the scale at which a solution fits.
- A pattern is refused if, apart from the strays that are allowed, its spots could lie on one line
  through the center, since endless zones would fit. So is a spot within its error of the center.
- A pattern can be settled with strays, and then the last line says how many.
- A candidate that passes a limit lists no solutions, since a partial list would depend on how the
  pattern is turned. The other candidates are still reported.
- A search has no limit on its time or its report's size.
- Candidates are listed in the file's order. Solutions with fewer strays come first, then those with
  fewer double spots, and then those with simpler zones. The order says nothing about how well they
  fit.
- If two groups' tables have the same zone and the same labels, row for row, the one with the lower
  spot number at the first difference comes first. An `or` row has its spot's number, and a stray's
  row isn't counted. Tables that have those labels in different orders don't count as the same.
- Reordering the spots can change which member of a group is shown in full, but not the group.
  It can also swap two groups that use the same zone and labels, in whatever order. `--near` goes by the
  member that's shown, both for its label and to settle a tie.
- A cell only has a symmetry if it's exact: edges of 4 and 4.001 aren't equivalent, and angles of
  109.4712 don't make a cell cubic.
- A symmetry has to keep the absence rules on all labels. If they're too intricate to compare, as
  `absent h+k+l = 101n` is, since it only repeats after a million labels, solutions stay apart.
- Edges run from 0.1 to 10,000 angstroms, a cell's volume has to be at least a thousandth of
  a × b × c, and a rule's numbers go up to 1,000. Coordinates go up to 1e12, and the scale and the
  spot error run from 1e-12 to 1e12.
- A number in a rule can't begin with 00, since the textbooks' `00l` would be read as 0 times l.
- Only a file's first mistake is named. In a rule, bad grammar comes first, and a condition that has
  a mixed side and doesn't depend on the label either is told the second.
- Any of Unicode's line breaks ends a line and its comment, even a lone CR.
- Two lattices can't have the same name.
