# spotindex

Labels the spots of an electron diffraction pattern, and finds the zone axis, for each of your
candidate lattices. It reports every solution that fits within the calibration error, groups those
that are equivalent by symmetry, and says whether the pattern is settled.

    stet release -o out/spotindex
    out/spotindex examples/pattern.txt examples/lattices.txt

That prints this, among the candidates that have no solution. Spacings (d) are in angstroms, and
angles are in degrees from the first labeled spot.

    Silicon: 1 solution

      1. Along zone axis [0 1 1]
        spot  label      d seen  d lattice  angle seen  angle lattice
           1  (-1 -1 1)   3.123      3.136         0.0            0.0
           2  (1 -1 1)    3.120      3.136        70.1           70.5
           3  (0 -2 2)    1.906      1.920        35.0           35.3
           4  (1 1 -1)    3.120      3.136       179.6          180.0
           5  (4 0 0)     1.348      1.358       125.2          125.3
        This is one of 24 labelings that are equivalent by symmetry, along:
          [0 1 1] [1 0 1] [1 1 0] [-1 0 1] [-1 1 0] [0 -1 1]
          [0 1 -1] [1 -1 0] [1 0 -1] [-1 -1 0] [-1 0 -1] [0 -1 -1]

    SETTLED: only Silicon fits, along zone axis [0 1 1].

| Last line | Meaning | Exit code |
|-|-|-|
| SETTLED | One candidate fits, in one way apart from symmetry, and the rest are ruled out | 0 |
| AMBIGUOUS | Several solutions fit, or a spot has several possible labels | 0 |
| NO FIT | Every candidate is ruled out | 1 |
| INCOMPLETE | A candidate passed one of the limits below, so it may or may not fit | 3 |

Input that can't be used, or a report that can't be written, gives a message and exit code 2.

| Option | Effect |
|-|-|
| `--strays N` | Lets a solution leave up to N spots unlabeled. The default is 0 |
| `--all` | Lists the labels of every equivalent labeling, and not just their zones |
| `--max-index N` | Skips a candidate if the outermost spot could need an index above N (100) |
| `--max-labelings N` | Gives up on a candidate if more than N labelings fit (100,000) |

## The pattern file
Lengths are in any one unit, such as pixels. In both files, `#` begins a comment.

    scale 400 +- 2%   # a spot's distance times its planes' spacing in angstroms. Or 400 +- 8
    spot-error 1.5    # how far a spot may be from its true place, including the center's error
    distortion 0.5%   # optional: adds this share of each spot's distance to its error
    center 512 512    # optional: where the direct beam is. The default is 0 0
    spot 638.5 531.7  # x and y. List at least two spots that aren't in line with the center
    spot 535.7 637.2

A solution fits if one scale within the bounds and one rotation bring each label's reflection within
its spot's error. The zone axis points at you when x runs right and y runs up, so if your image's y
runs down, it points away. All spots are taken to be in the zero-order Laue zone.

## The lattices file

    lattice Magnesium
    cell 3.2094 3.2094 5.2108 90 90 120  # a, b, c in angstroms; alpha, beta, gamma in degrees
    absent h+2k = 3n and l = 2n+1

Each `absent` line forbids the labels that meet all of its conditions. A condition compares two sums
of `h`, `k`, `l`, `n` and whole numbers by `=` or `!=`, where `n` is any whole number, chosen afresh
for each condition. A rule applies just as it's written, so give one for each equivalent axis or
plane that it holds for.

| Symmetry | Rule |
|-|-|
| Body centering | `absent h+k+l = 2n+1` |
| Rhombohedral centering, on hexagonal axes | `absent -h+k+l != 3n` |
| A fourfold screw axis along c | `absent h = 0 and k = 0 and l != 4n` |
| A glide plane that halves hhl | `absent h = k and l = 2n+1` |

## What's proved, and what's tested
Proved, for every run that finishes:
- No solution has a label that its candidate's rules forbid, and each label lies in its solution's
  zone. Reading the rules from their text is only tested.
- Grouping keeps every solution that the search found, and adds none.
- The verdict is SETTLED just when one candidate has one group, with no spot labeled twice, and every
  other candidate's search finished with nothing. It's NO FIT just when all of them finished with
  nothing, and INCOMPLETE just when one didn't finish.

Only tested:
- The search finds every solution that fits, and no others. It's compared with a brute-force model,
  and run on noisy patterns whose answer is known, in four crystal systems, with and without strays.
- A group holds just the solutions that are equivalent, by the textbook Laue groups of those systems.
- Rotating a pattern or reordering its spots leaves the matches the same.
- Reading the files, the report's text and the exit codes.

A pattern of 3,000 spots takes under a second. If the spot error is about as large as the gaps
between a candidate's reflections, nearly anything fits, and it can take a minute or two to reach
`--max-labelings`.
