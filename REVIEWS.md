# Reviews

## 2027-01-07, a second look
One new bug, which is also about time. I saw no wrong answer and no panic. The program hasn't changed
since the review below, so that one's bug and questions still stand.

### Bug: one grain with ordinary noise takes over four minutes with `--strays`
The input is one grain of silicon along [0 1 1], with 408 spots, as a peak finder might list them.
Each has Gaussian noise of 0.7 pixels in x and in y, which puts 46 of them past the `spot-error` of
1.5. That gives NO FIT, so the user allows strays. The candidates are just the example's five.

    awk -v limit=480 -v noise=0.7 'function r() { s = s * 16807 % 2147483647; return s / 2147483647 }
    BEGIN {
      print "scale 400 +- 2%"; print "spot-error 1.5"; u = 400 / 5.431; s = 12345
      for (h = -40; h <= 40; h++) for (k = -40; k <= 40; k++) {
        q = h * h + 2 * k * k
        if (q == 0 || q > limit || (h + k) % 2 || (h + 40) % 4 == 2) continue
        d = noise * sqrt(-2 * log(r())); t = 6.2832 * r()
        printf "spot %.1f %.1f\n", u * h + d * cos(t), u * k * sqrt(2) + d * sin(t)
      }
    }' > tmp/noisy.txt
    tmp/main tmp/noisy.txt examples/lattices.txt --strays 100

**The right answer** is `AMBIGUOUS: 271 solutions fit, for Silicon.`, in seconds. README.md says that
3,000 spots take under a second, and none of its three slow cases applies. The error is 1.5 pixels and
the reflections are 128 apart, the innermost spots are {1 1 1}, and there's no `--double`. Given the
orientation, a brute-force Python script finds the same 271 sets of spots in 15 s.

**The program** gave that answer after 260 s, with no output until then. Unlike the bug below, this
needs no second grain and no large cell. Other runs:

| Spots | `noise` | Spots past the error | `--strays` | Time |
|-|-|-|-|-|
| 408 | 0.3 | 0 | 100 | 0.7 s |
| 192 (`limit=240`) | 0.7 | 22 | 50 | 13 s |
| 408 | 0.7 | 46 | 60 | 77 s |
| 408 | 0.9 | 100 | 120 | 316 s |
| 996 (`limit=1200`) | 0.7 | 104 | 150 | stopped at 560 s, with 700 MB in use |

### For the owner to decide
These follow from rules in README.md or NOTES.md. I tried them, and each could hurt a user.
- **One orientation can be reported as hundreds of solutions.** The 271 above fill 112,205 lines. All
  are the same grain along [0 1 1], and apart from symmetry they only differ in which spots are
  strays. The report doesn't say so, and most spots are (h k l) in some tables and (-h -k -l) in
  others. It starts small: `limit=60`, `noise=0.6` and `--strays 3` is AMBIGUOUS, with 50 spots of
  which one is past its error. With `spot-error 3`, the 408 spots are SETTLED in a second, but nothing
  suggests trying that.
- **Missing reflections don't count, so a larger cell can be SETTLED in place of one that isn't
  listed.** With spinel (8.083 angstroms, Fd-3m) as the only candidate, 80 spots of aluminum along
  [0 0 1] give `SETTLED: only Spinel fits`. Half of spinel's reflections in that area have no spot,
  including the innermost, {2 2 0}, and the report doesn't mention them.
- **Pixel coordinates reverse the zone axis,** since an image's y usually runs down. Triclinic albite
  is SETTLED along [0 1 0] with y up, and along [0 -1 0] with y down, and those aren't equivalent. Only
  README.md says which way is assumed, and the pattern file can't say that y runs down.

### What else I tried
- About 12,000 patterns of 8 to 48 spots, with Gaussian noise and up to a third of them allowed to be
  strays, against a model of my own. They came from 17 cells in 14 space groups, with the rules
  derived from each group's operations, and 40% had `--double`. In the true zone, its opposite, a
  random one and one for each reported group, the solutions were just the model's. So were the groups.
- 1,500 patterns with spots exactly at their limits, each turned three times, with units from 1e-9 to
  1e6 and the center moved. No verdict, table's labels or `--near` label changed.
- A scale in nanometers, a scale error of 90%, a forgotten `center`, a hot pixel beside the center, a
  spot with its decimal point lost, and every spot listed 201 times. Each took under two seconds.
- 5,000 candidates against 408 spots (5 s with `--strays 5`) and against 2,332 (23 s).
- More odd numbers, rules and options, `--max-labelings` and `--max-index` at their edges, and a closed
  standard output. Each was handled rightly, or refused with a message. The 24 given cases pass.

## 2027-01-06, after `--near`
One bug, which is about time. I saw no wrong answer and no panic.

### Bug: two grains take 11 minutes if a zeolite is among the candidates
The input is two grains of silicon along [0 1 1], with 192 spots each. The candidates are the
example's five, and the zeolite ZSM-5.

    awk -v limit=240 'BEGIN {
      print "scale 400 +- 2%"; print "spot-error 1.5"; u = 400 / 5.431
      for (g = 0; g < 2; g++) for (h = -20; h <= 20; h++) for (k = -20; k <= 20; k++) {
        q = h * h + 2 * k * k
        if (q == 0 || q > limit || (h + k) % 2 || (h + 40) % 4 == 2) continue
        x = u * h; y = u * k * sqrt(2); t = 0.4 * g
        printf "spot %.1f %.1f\n", x * cos(t) - y * sin(t), x * sin(t) + y * cos(t)
      }
    }' > tmp/grains.txt
    cp examples/lattices.txt tmp/six.txt
    printf '%s\n' 'lattice ZSM-5' 'cell 20.07 19.92 13.42 90 90 90' \
      'absent h = 0 and k+l = 2n+1' 'absent l = 0 and h = 2n+1' >> tmp/six.txt
    tmp/main tmp/grains.txt tmp/six.txt --strays 192

**The right answer** is `AMBIGUOUS: 2 solutions fit, for Silicon.`, in seconds. README.md says that
two grains of 200 spots each take under a second, and none of its three slow cases applies. The error
is 1.5 pixels and the zeolite's reflections are about 20 apart at the closest, the innermost spots
need no index above 6, and there's no `--double`.

**The program** gave that answer after 667 s, with no output until then. Without the zeolite it takes
0.6 s, and one grain against all six candidates takes under a second. It isn't just this input:

| Spots in each grain, and `--strays` | The only candidate | Time |
|-|-|-|
| 192 | Garnet, an 11.46 angstrom cube with its space group's rules | 15 s, or 39 s with `--double` |
| 192 | A face-centered 24.3 angstrom cube | stopped at 270 s |
| 94 (`limit=118`) | That cube | 24 s, or 218 s with `--double` |
| 94 | ZSM-5 | 47 s |

### For the owner to decide
README.md or NOTES.md names each of these gaps. I tried them, and each could hurt a user.
- **`--near` passes over a forbidden label,** which is the open question in NOTES.md. Without
  `--double`, a stray right on silicon's (2 0 0) is said to be near (1 1 -1), which is 55 degrees
  away. So one of the crystal's own spots looks foreign, and telling those apart is the option's job.
- **Without `--double`, the wrong material can be SETTLED.** Add ceria to the example's lattices, and
  examples/thick.txt, which is silicon, gives `SETTLED: only Ceria fits`. The report has no warning.
- **A slip in a rule can settle an ambiguous pattern.** With `absent h+l = 2n` for gold's
  `absent h+l = 2n+1`, as when a table's condition for a reflection to be present is copied, a square
  net that fits gold and aluminum is SETTLED for aluminum.
- **Groups go by the cell and its rules, and not the atoms.** Quartz along [-1 1 2] is SETTLED, with
  24 labelings that the report calls equivalent, though quartz's Laue group only has 12 operations.
  The other pitfall errs on the safe side: iron's primitive cell at 109.4712 degrees is AMBIGUOUS.
- **Nothing limits a run's time, or shows its progress.** Besides the bug above, one stray 50 steps
  out took 35 s with `--near --double` and `absent h != 0 and h != 1`, as README.md warns.

### What else I tried
- About 5,800 drawn patterns against my own brute-force model, on 16 lattices in all seven systems.
  They had up to seven spots and three strays, repeated spots, exact scales and wide errors, and half
  had `--double`. The solutions, groups, parents, `--near` labels and tables' numbers all agreed.
  Turning a pattern changed no label or solution's number, and reversing its spots changed no verdict.
- About 15,900 patterns of 6 to 100 spots and up to five strays, made from real crystals. The crystal
  was never ruled out, and the slowest took 7 s.
- Large inputs: 29,520 spots (15 s), 2,000 candidates (2 s), a protein's cell and a 128 angstrom
  polytype. Five grains with 340 spots, against 12 candidates, took 56 s with `--strays 300`.
- Odd input: a byte order mark, CR and CR LF, other encodings, pipes, files that are swapped, empty
  or doubled, `nan`, odd rules, the options' limits and a full disk. Each was handled rightly, or
  refused with a message.
