# Notes

## Rules that must always hold
1. No spot is shown with a label that its candidate's absence rules forbid, or that lies outside its
   solution's zone. That goes for a match, and for the label that a stray is said to be near. With
   `--double`, a forbidden label can be either of those as a double. It's then shown by its parents,
   which are allowed, lie in the zone and add up to it. A stray that's on a forbidden reflection is
   shown with no label.
2. Every solution that fits within the calibration error is reported, and no other. So unless a limit
   is passed, each one that's found without `--double` is found with it, alone or within one that has
   more matches.
3. Solutions share a group just when they're equivalent by symmetry, and grouping loses none.
4. A pattern is never called settled if a second solution fits, or if a search was left unfinished.
5. Solutions are called one orientation just when they meet the three conditions in README.md. Those
   are what the words mean, so grains that are too close for the conditions to tell apart count as one.
6. Turning the pattern doesn't change the matches, whether solutions are called one orientation, the
   solutions' numbers, the label that `--near` names, or whether a stray is on a forbidden reflection.
   Reordering its spots doesn't change the first two of those.
7. `--near` changes no solution, no solution's number, no verdict and no exit code.
8. A condition is always refused, with its line, and never reaches a verdict, if a side has h, k or l
   along with n or a lone number, or if it's true of every label or of none. Every other condition
   means just what it says.

## Other rules
- A solution has every match that can fit along with its others. So a spot is only a stray if no
  label can be added for it, a spot with two reflections within its error shows both, and two spots
  that are within their errors of one reflection both get its label.
- A spot or a parent that's exactly at its limit passes. So that rounding doesn't decide, an error is
  widened by a billionth of its spot's distance, and a parent's spacing may be a billionth short.
- The limit on a parent's spacing goes by the stated scale, as `d seen` does, and not by the scale at
  which a solution fits.
- A pattern is refused if, apart from the strays that are allowed, its spots could lie on one line
  through the center, since endless zones would fit. So is a spot within its error of the center.
- A pattern can be settled with strays, and then the last line says how many.
- A candidate that passes a limit lists no solutions, since a partial list would depend on how the
  pattern is turned. The other candidates are still reported.
- Candidates are listed in the file's order. Neither that nor a solution's number says how well it
  fits.
- When two tables are ordered by their spot numbers, an `or` row has its spot's number, and a stray's
  row isn't counted. That's only done if they have the same labels in the same order.
- Reordering the spots can change which member of a group is shown in full, but not the group. It can
  also swap two groups that use the same zone and labels, in whatever order. `--near` goes by the
  member that's shown, both for its label and to settle a tie.
- A symmetry has to keep the absence rules on all labels. If they're too intricate to compare, as
  `absent h+k+l = 101n` is, since it only repeats after a million labels, solutions stay apart.
- Edges run from 0.1 to 10,000 angstroms, a cell's volume has to be at least a thousandth of
  a × b × c, and a rule's numbers go up to 1,000. Coordinates go up to 1e12, and the scale and the
  spot error run from 1e-12 to 1e12.
- A number in a rule can't begin with 00, since the textbooks' `00l` would be read as 0 times l.
- Only a file's first mistake is named. In a rule, bad grammar comes first, and a condition that has
  a mixed side and doesn't depend on the label either is told the second.
- Any of Unicode's line breaks ends a line and its comment, even a lone CR.
- Two lattices can't have the same name.
