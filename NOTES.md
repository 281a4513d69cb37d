# Notes

## Open questions about the spec
- **What is "calibration error"?** The spec only names the scale's, but with exact positions no
  measured pattern would fit. So a pattern also says how far a spot may be from its true place. A
  solution fits if *one* scale within the bounds and *one* rotation bring each label's reflection
  that close to its spot.
- **Which symmetry makes solutions equivalent?** A candidate has no point group, so we use the
  rotations and reflections that keep both its cell and its absence rules. A crystal's atoms can
  have less symmetry than that, as quartz's do, and then one group holds orientations that only the
  spots' brightness could tell apart.
- **Must the labeling that's shown in full survive reordering?** The groups do, and `--all` lists
  them whole. But if a group's members use the same zone and labels, the spots' order picks the one
  to show: swap the first two of four spots in a square, and one goes from (1 0 0) to (0 -1 0).
  Picking by position would let a rotation change it, since turning a perfect square only reorders
  it. The alternative is to always list every member.
- **Should a cell that's symmetric to within its last digit count as symmetric?** Iron's primitive
  cell, with angles of 109.4712, isn't taken as cubic, so one view of it is called ambiguous. A
  tolerance would mend that, but could merge views of a crystal that's only nearly cubic.
- **Should a search have a limit on its time or its report's size?** It has neither, and README.md
  says what's slow. With a time limit, the verdict would depend on the machine.

## Rules that must always hold
1. No spot gets a label that its candidate's absence rules forbid.
2. Every solution that fits within the calibration error is reported.
3. Every reported solution does fit, and its labels all lie in its zone.
4. Solutions share a group just when they're equivalent by symmetry, and grouping loses none.
5. A pattern is never called settled if a second solution fits, or if a search was left unfinished.
6. Rotating the pattern or reordering its spots doesn't change the matches.
7. A condition is always refused, with its line, and never reaches a verdict, if a side has h, k or l
   along with n or a lone number, or if it's true of every label or of none. Every other condition
   means just what it says.

## Other rules
- A solution has every match that can fit along with its others. So a spot is only a stray if no
  label can be added for it, and a spot with two reflections within its error shows both.
- Two spots that are within their errors of one reflection both get its label.
- A spot that's exactly at its limit fits. Errors are widened by a billionth of the spot's distance,
  so that rounding doesn't decide.
- A pattern is refused if, apart from the strays that are allowed, its spots could lie on one line
  through the center, since endless zones would fit. So is a spot within its error of the center.
- A reflection that's allowed but isn't among the spots doesn't count against a solution.
- A pattern can be settled with strays, and then the last line says how many.
- A candidate that passes a limit lists no solutions, since a partial list would depend on how the
  pattern is turned. The other candidates are still reported.
- Candidates are listed in the file's order. Solutions with fewer strays come first, and then those
  with simpler zones. The order says nothing about how well they fit.
- Reordering the spots can change which member of a group is shown in full, but not the group.
  Reordering or rotating can also swap two groups that use the same zone and labels.
- A cell only has a symmetry if it's exact: edges of 4 and 4.001 aren't equivalent.
- A symmetry has to keep the absence rules on all labels. If they're too intricate to compare, as
  `absent h+k+l = 101n` is, since it only repeats after a million labels, solutions stay apart.
- Edges run from 0.1 to 10,000 angstroms, a cell's volume has to be at least a thousandth of
  a × b × c, and a rule's numbers go up to 1,000. Coordinates go up to 1e12, and the scale and the
  spot error run from 1e-12 to 1e12.
- A number in a rule can't begin with 00, since the textbooks' `00l` would be read as 0 times l.
- Only a file's first mistake is named. In a rule, bad grammar comes first, and a condition that has
  a mixed side and doesn't depend on the label either is told the second.
- Any of Unicode's line breaks ends a line and its comment, even a lone CR.
- Two lattices can't have the same name.
