# spotindex

An electron diffraction pattern is a grid of bright spots. This command helps you to find which
material made it, and from what direction. You give it the spots' positions and a list of candidate
lattices. For each candidate, it labels the spots with their planes (h k l), and finds the zone axis
[u v w], which is the crystal's direction along the beam. It reports every solution that fits within
your calibration error, groups those that are equivalent by symmetry, and says whether the pattern is
settled.

## Running it
Build the program once, from this folder. That also runs its proofs and tests, so allow ten minutes.

    $ stet release -o out/spotindex

Then give it a pattern file and a lattices file. This run tries five materials on five spots.

    $ out/spotindex examples/pattern.txt examples/lattices.txt
    Aluminum: no solution

    Gold: no solution

    Ferrite: no solution

    Silicon: 1 solution

      1. Along zone axis [0 1 1]
        spot  label      d seen  d lattice  angle seen  angle lattice
           1  (-1 -1 1)   3.123      3.136         0.0            0.0
           2  (1 -1 1)    3.120      3.136        70.1           70.5
           3  (0 -2 2)    1.906      1.920        35.0           35.3
           4  (1 1 -1)    3.120      3.136       179.6          180.0
           5  (4 0 0)     1.348      1.358       125.2          125.3
        This is one of 24 labelings that are equivalent by symmetry, along:
          [0 1 1] [1 0 1] [1 1 0] [-1 0 1] [-1 1 0] [0 -1 1]
          [0 1 -1] [1 -1 0] [1 0 -1] [-1 -1 0] [-1 0 -1] [0 -1 -1]

    Magnesium: no solution

    SETTLED: only Silicon fits, along zone axis [0 1 1].

So the pattern is silicon, seen along [0 1 1]. The next two sections say how to write your own files.

## The pattern file
This file has your calibration and the spots' positions. Lengths are in any one unit, such as pixels.
In both files, `#` begins a comment.

    scale 400 +- 2%   # a spot's distance times its planes' spacing in angstroms. Or 400 +- 8
    spot-error 1.5    # how far a spot may be from its true place, including the center's error
    distortion 0.5%   # optional: adds this share of each spot's distance to its error
    center 512 512    # optional: where the direct beam is. The default is 0 0
    spot 638.5 531.7  # x and y. List at least two spots that aren't in line with the center
    spot 535.7 637.2

A solution fits if one scale within the bounds and one rotation bring each label's reflection within
its spot's error. The zone axis points at you when x runs right and y runs up, so if your image's y
runs down, it points away. All spots are taken to be in the zero-order Laue zone.

## The lattices file
This file lists the candidates. Each has a name, a cell, and any number of rules for its systematic
absences, which are the labels that its symmetry forbids.

    lattice Magnesium
    cell 3.2094 3.2094 5.2108 90 90 120  # a, b, c in angstroms; alpha, beta, gamma in degrees
    absent h+2k = 3n and l = 2n+1

Each `absent` line forbids the labels that meet all of its conditions. A condition compares two sums
of `h`, `k`, `l`, `n` and whole numbers by `=` or `!=`, where `n` is any whole number, chosen afresh
for each condition. A rule applies just as it's written, so give one for each equivalent axis or
plane that it holds for. Spell out a row such as 00l, as in the table.

| Symmetry | Rule |
|-|-|
| Body centering | `absent h+k+l = 2n+1` |
| Rhombohedral centering, on hexagonal axes | `absent -h+k+l != 3n` |
| A fourfold screw axis along c | `absent h = 0 and k = 0 and l != 4n` |
| A glide plane that halves hhl | `absent h = k and l = 2n+1` |

In print, `1` and `l` look alike, and one wrong rule can rule out the right candidate. So the file is
refused, with the line, if a condition is of either of these kinds:
- **A side has `h`, `k` or `l`, and also `n` or a number that stands alone,** as in `h+1 = 2n+1` or
  `h+k = 2n+l`, even if they'd cancel. If you do mean `h = k+1`, write `h-k = 1`, as the message
  shows.
- **It's true of every label, or of none,** as `1 = 2n+1`, `h = n` and `2h = 2n+1` are. Each
  condition is judged alone, so a rule whose conditions contradict each other is accepted.

Some slips can't be told from what was meant, such as `h = 1` for `h = l`. Those are taken as
written, so check your rules against their source.

## Reading the report
Each solution has a table, which sets what was seen beside what the lattice gives. Spacings (d) are in
angstroms, and angles are in degrees from the first labeled spot. The last line is the verdict.

| Last line | Meaning | Exit code |
|-|-|-|
| SETTLED | One candidate fits, in one way apart from symmetry, and the rest are ruled out | 0 |
| AMBIGUOUS | Several solutions fit, or a spot has several possible labels | 0 |
| NO FIT | Every candidate is ruled out | 1 |
| INCOMPLETE | A candidate passed one of the limits below, so it may or may not fit | 3 |

Input that can't be used, or a report that can't be written, gives a message and exit code 2.

**SETTLED only compares the candidates that you listed, and missing reflections never count against
one.** So a larger cell can stand in for a material that you left out. With spinel as the only
candidate, aluminum's pattern along [0 0 1] is SETTLED as spinel, though spinel's innermost
reflections have no spots. List every material that it could be, and check that the reflections you'd
expect are there.

A candidate's solutions are numbered with the fewest strays first, then the fewest double spots, and
then the simplest zone. If two tables have the same zone and labels, read the spot number of each
match down both: the one with the lower number at the first difference comes first. Turning the
pattern doesn't change the numbering.

Solutions are grouped by the symmetry of the cell and its absence rules, which has two pitfalls:
- **The atoms can have less symmetry than that,** as quartz's do. One group, even in a pattern that's
  SETTLED, can then hold orientations that only the spots' brightness could tell apart.
- **The cell's symmetry has to be exact,** so edges of 4 and 4.001 aren't equivalent. A rounded angle,
  such as 109.4712 in iron's primitive cell, can split one solution in two, and make the pattern
  AMBIGUOUS. The conventional cell avoids that: `cell 2.8665 2.8665 2.8665 90 90 90`, with
  `absent h+k+l = 2n+1`.

## Options
A **stray** is a spot that a solution leaves unlabeled. The last two options are the search's limits,
and their defaults are in parentheses.

| Option | Effect |
|-|-|
| `--strays N` | Lets a solution leave up to N spots unlabeled. The default is 0 |
| `--near` | Names the label that each stray is nearest to, or says that it's on a forbidden one |
| `--double` | Lets double diffraction explain spots. **Without it, the right candidate can be ruled out** |
| `--all` | Lists the labels of every equivalent labeling, and not just their zones |
| `--max-index N` | Skips a candidate if the outermost spot could need an index above N (100) |
| `--max-labelings N` | Gives up on a candidate if more than N labelings fit (100,000) |

### Double diffraction
In all but the thinnest crystals, a diffracted beam diffracts again, and makes spots where the
absence rules allow none. Silicon along [0 1 1] nearly always shows a spot at the forbidden (2 0 0).
**Without `--double`, such a spot rules out the right candidate.** You get NO FIT or, worse, SETTLED
for a wrong one that allows the spot, such as ceria.

With the option, each such spot is shown by the two reflections that add up to it, with the spacing and
angle of their sum.

    $ out/spotindex --double examples/thick.txt examples/silicon.txt
    Silicon: 1 solution

      1. Along zone axis [0 1 1], with 2 double spots
        spot  label              d seen  d lattice  angle seen  angle lattice
           1  (1 1 -1)            3.134      3.136         0.0            0.0
           2  (1 -1 1)            3.134      3.136       109.5          109.5
           3  (1 1 -1)+(1 -1 1)   2.716      2.715        54.7           54.7
           4  (1 1 -1)+(1 1 -1)   1.568      1.568         0.0            0.0
        This is one of 24 labelings that are equivalent by symmetry, along:
          [0 1 1] [1 0 1] [1 1 0] [-1 0 1] [-1 1 0] [0 -1 1]
          [0 1 -1] [1 -1 0] [1 0 -1] [-1 -1 0] [-1 0 -1] [0 -1 -1]

    SETTLED: only Silicon fits, along zone axis [0 1 1], with 2 double spots.

A **double** is a forbidden label, other than (0 0 0), that's the sum of two **parents**.
- Both parents are allowed labels in the solution's zone. So silicon's (2 0 0) is a double along
  [0 1 1], but not along [0 0 1]. They may be the same label, and needn't be among your spots.
- Each parent's spacing is at least a third of the pattern's smallest `d seen`, strays included.
  `--max-index` doesn't apply to parents.
- Several pairs for one sum are one match. The pair that's shown has the least total of indices,
  ignoring signs, and then the greatest label. It needn't be the pair that made the spot.

A spot matches a double just as it does an allowed reflection, and the solution counts toward the
verdict like any other. A **double spot** is one whose matches are all doubles.

### What a stray is near
A stray may be one of the crystal's own spots that was picked badly, or may come from something else.
With `--near` as well as `--strays`, its row in each table names the nearest label of that solution's
zone, other than (0 0 0), and gives that label's spacing and angle.

    $ out/spotindex --strays 2 --near examples/strays.txt examples/silicon.txt
    Silicon: 1 solution

      1. Along zone axis [0 1 1], with 2 stray spots
        spot  label                            d seen  d lattice  angle seen  angle lattice
           1  (1 1 -1)                          3.134      3.136         0.0            0.0
           2  (1 -1 1)                          3.134      3.136       109.5          109.5
           3  (0 2 -2)                          1.920      1.920        35.3           35.3
           4  stray near (3 1 -1)               1.597      1.638        29.2           29.5
           5  stray on a forbidden reflection   2.716                   54.7
        This is one of 24 labelings that are equivalent by symmetry, along:
          [0 1 1] [1 0 1] [1 1 0] [-1 0 1] [-1 1 0] [0 -1 1]
          [0 1 -1] [1 -1 0] [1 0 -1] [-1 -1 0] [-1 0 -1] [0 -1 -1]

    SETTLED: only Silicon fits, along zone axis [0 1 1], with 2 stray spots.

- Nearest means by distance on the pattern. The labels are placed by the scale and rotation that give
  the least sum of squared distances between the table's matches and their spots, `or` rows included.
  That scale is used even if it's outside your bounds.
- **A forbidden label is never named.** If one is within the stray's own error, the row says
  `stray on a forbidden reflection`, with no `d lattice` or `angle lattice`, even if an allowed label
  is nearer. That error includes distortion. With `--double`, a double doesn't count as forbidden
  here, and is named like any other, as in `stray near (1 1 -1)+(1 -1 1)`.
- **A stray that's just outside that error gets the nearest allowed label,** which may be far away.
  With `spot-error 1.5`, a stray 2 pixels from silicon's (2 0 0) is said to be near a {1 1 1} or a
  {3 1 1}, so one of the crystal's own spots can still look foreign.
- Distances count as equal within a billionth of the stray's distance from the center. Of the nearest
  labels, the greatest is named, comparing h, then k, then l.
- The label may be any distance away, past `--max-index`, or one that another spot has. So compare
  the row's numbers to see how near it is.

The spot still counts as a stray, and the lines under `--all` still say just `stray`. The option
changes no solution, no solution's number, no verdict and no exit code.

### One orientation, many solutions
If `spot-error` is too small for your noise, `--strays` gives a solution for each set of spots that
can fit together, and one grain can have hundreds. The last line then says so.

    $ out/spotindex --strays 1 examples/noisy.txt examples/silicon.txt
    Silicon: 2 solutions

      1. Along zone axis [0 1 1], with 1 stray spot
        spot  label      d seen  d lattice  angle seen  angle lattice
           1  (1 1 -1)    3.134      3.136         0.0            0.0
           2  (1 -1 1)    3.134      3.136       109.5          109.5
           3  (-1 1 -1)   3.134      3.136        70.5           70.5
           4  (0 2 -2)    1.906      1.920        35.3           35.3
           5  stray       1.935                  144.7
        This is one of 24 labelings that are equivalent by symmetry, along:
          [0 1 1] [1 0 1] [1 1 0] [-1 0 1] [-1 1 0] [0 -1 1]
          [0 1 -1] [1 -1 0] [1 0 -1] [-1 -1 0] [-1 0 -1] [0 -1 -1]

      2. Along zone axis [0 1 1], with 1 stray spot
        spot  label      d seen  d lattice  angle seen  angle lattice
           1  (1 1 -1)    3.134      3.136         0.0            0.0
           2  (1 -1 1)    3.134      3.136       109.5          109.5
           3  (-1 1 -1)   3.134      3.136        70.5           70.5
           4  stray       1.906                   35.3
           5  (0 -2 2)    1.935      1.920       144.7          144.7
        This is one of 24 labelings that are equivalent by symmetry, along:
          [0 1 1] [1 0 1] [1 1 0] [-1 0 1] [-1 1 0] [0 -1 1]
          [0 1 -1] [1 -1 0] [1 0 -1] [-1 -1 0] [-1 0 -1] [0 -1 -1]

    AMBIGUOUS: 2 solutions fit, for Silicon. They are one orientation, along zone axis [0 1 1], and differ only in their strays. Check spot-error.

The zone that it names is solution 1's. The remark is added just when the verdict is AMBIGUOUS, only
one candidate fits, it has two or more solutions, and one of each solution's equivalent labelings can
be picked so that:
- all that are picked have the same zone,
- no spot gets two different labels, within one or between them, and
- there are two spots, with labels that aren't parallel, that all of them label.

A double counts as its sum. Twins that only share a row of spots aren't one orientation, but two
grains that are so close that they share their inner spots can be. The tables needn't show the
labelings that were picked, so a spot may be (h k l) in one and (-h -k -l) in the next.

## What's proved, and what's tested
In short, it's proved that a spot never matches a forbidden label, except as a double that you asked
for, and that the verdict follows from what the search found. **It's only tested that the search finds
every solution, and only those that fit. So the promise that an ambiguous pattern is never called
settled rests on tests as well as on proofs.** Reading your options and files, including the text of
the absence rules, and writing the report are mostly only tested too.

The proofs cover every run that finishes. They don't show that a run finishes, that it can't panic,
or that good input is accepted. They take your files and options as they were read, and their
"solutions" are those that the search found.

Most of the tests use random patterns. Those come from 12 crystals in all seven systems, three of
them with rules that lower their symmetry. Their scales are in many units and have errors of up to
25%, with distortion of up to 12%, and spot errors from tiny to wide enough for several labels.

### Reading the files
It's proved that nothing is searched if a condition is true of every label or of none, and that the
check for that flags no other condition.

The rest is only tested. A rule means what it says, or is refused for its grammar, its numbers, a side
that mixes terms, or a condition that doesn't depend on the label. The parser is compared with a plain
reader on every rule of up to five tokens from a small set, and on long random ones. What a message
says to write is accepted, and means the same.

### The search
It's proved that every candidate is searched, with your pattern and options, and that `--near` has no
effect on that.

These are only tested:
- The search finds every solution that fits, and no others. It's compared with a brute-force model on
  up to seven spots and three strays. It also finds the known answer of patterns with up to 30 spots,
  of noisy grains with 300, and of two grains in a large cell.
- A large cell's search leans on its symmetry, which is tested on small cells to lose no solution.
- With `--double`, the comparison is on up to five spots and a stray. Each solution that's found
  without the option is still there, alone or within a larger one.
- A pattern is refused just when it could be one row of spots. A search stops just when it passes a
  limit, and then says so.
- Turning a pattern or reordering its spots leaves the matches, the groups, the verdict, that refusal
  and both limits the same.

### Labels
These are proved:
- Each label that's matched lies in its solution's zone. Without `--double`, none is forbidden by its
  candidate's rules. With it, any that's forbidden is the sum of two allowed labels in that zone.
- The label that `--near` finds for a stray keeps the same rule, and isn't (0 0 0).
- When either kind of label is made into text, an allowed one stands for itself. A forbidden one is
  replaced by two allowed labels of the zone that add up to it.

These are only tested:
- A zone isn't [0 0 0], and a matched label isn't (0 0 0).
- Parents are found whenever there are some within the limit on their spacing, and the right pair is
  shown. Both are compared with trying every pair.
- `--near` names the same nearest label as a brute-force model, and puts the same strays on forbidden
  reflections, however the pattern is turned.

### Groups
These are proved:
- A candidate's groups have all of its solutions, and no others.
- Two solutions only share a group if symmetries turn them into the same zone and labels, spot for
  spot.
- Those symmetries keep which labels are forbidden, for indices up to 12 and for the solutions' own
  labels. They also pass a check that they keep the cell's lengths and angles.

These are only tested:
- That check's geometry is right, and a symmetry keeps the rules on all other labels too. The latter
  is tried on random rules about large labels.
- Equivalent solutions do share a group, by the crystals' textbook Laue groups.
- Solutions come in the order given above, which turning a pattern doesn't change.

### The verdict and the report
These are proved:
- The verdict is INCOMPLETE just when a search says that it stopped early. Otherwise, it's NO FIT just
  when there are no solutions.
- It's only SETTLED if just one candidate has solutions, they're all equivalent, and none gives a spot
  two labels. If they're also in one group, it's always SETTLED.
- The report's last line begins with that verdict, and the exit code agrees. Neither the verdict nor
  the exit code depends on `--near`.
- Labelings that are picked as one orientation meet the three conditions above, and there's one from
  each of the candidate's groups.

These are only tested:
- The last line says "one orientation" just when a brute-force model does, however the pattern is
  turned or reordered. It never does for a grain and a copy that's turned by 5 to 55 degrees.
- The rest of the report is right, including the candidate and the zone in its last line. Reports are
  read back, with and without `--all` and `--double`, for their labels, parents, zones, spacings and
  angles, and their counts of double spots and strays.
- Apart from the columns' widths, `--near` changes nothing in a report but the strays' rows.

### Checked as it runs
An index that's out of range, or a whole number that overflows, stops the program with exit code 101
and no verdict. So does a double whose parents can't be found again for the report.

## How long it takes
These times are rough, and are for one core, with a scale error of 2%. Those in the table are about
the same with `--double`.

| Pattern | `--strays` | Time |
|-|-|-|
| One grain of 3,000 spots, all within their errors | 5 | under a second |
| One grain of 408 spots, of which 46 are past their errors | 100 | 2 s |
| Two grains of silicon with 192 spots each, against the example's lattices | 192 | under a second |
| The same, with ZSM-5's cell of 20 × 20 × 13 angstroms as well | 192 | 2 s |
| The same, against a triclinic cell of that size | 192 | 4 s |

The limits don't bound a search's time, its memory or its report's size, and these are still slow:
- **Thousands of solutions, each with many spots.** Every labeling is kept in memory. With a tenth of
  the spots past their errors, 1,000 spots take 10 s and 2.6 GB, and 1,500 take 40 s and up to 10 GB.
  Raise `spot-error` to suit the noise.
- **Many strays against a large cell, when the numbers grow.** The two grains against ZSM-5 take 10 s
  with 408 spots each, 20 s with 0.5% distortion, and 50 s with `--strays 340`. A cell with twice the
  edges takes a minute. Allow no more strays than you need, and leave out the outer spots.
- **Errors about as large as the gaps between a candidate's reflections.** Nearly anything fits, and
  `--max-labelings` is only checked after each orientation of a zone has been searched in full. Three
  spots can take several seconds. With a 24 angstrom cube and 2% distortion, 1,400 spots take half a
  minute, and a search of 1,800 was stopped after nine minutes. It can also take gigabytes. Leave out
  the outer spots, whose errors are largest.
- **No spots near the center.** If the innermost have indices around 50, it takes half a second for a
  cube and ten seconds for a triclinic cell. With indices in the hundreds, it may never finish in
  practice. With `--double`, a centered cell can take as long as it would with no absence rules.
- **With `--double`, rules that only allow a few planes of labels,** as `absent h != 0 and k != 0`
  does, and no space group's do. Parents are then far away, and 10,000 spots take 20 s or more. With
  `--near` too, one stray that's 50 steps from any allowed label or double takes half a minute or more,
  and a farther one takes much longer.

## Changing the program
NOTES.md has the rules that a change has to keep. Check one with `stet prove --thorough`, and then
`stet test --thorough --scripts`.

In src/, start at main.stet. It has search.stet find each candidate's solutions, groups.stet gather
them, findings.stet reach a verdict and report.stet print it. A module's tests are beside it. The
brute-force models are in the files named `*_model.tests`, and go by the textbook formulas in
crystals.tests, so that they share no mistake with the program. trials.tests draws the random patterns,
and the scripts in test/ run and time the built program.
