# Reviews

## 2027-01-06, after `--near`
One bug, which is about time. I saw no wrong answer and no panic.

### Bug: two grains take 11 minutes if a zeolite is among the candidates
The input is two grains of silicon along [0 1 1], with 192 spots each. The candidates are the
example's five, and the zeolite ZSM-5.

    awk -v limit=240 'BEGIN {
      print "scale 400 +- 2%"; print "spot-error 1.5"; u = 400 / 5.431
      for (g = 0; g < 2; g++) for (h = -20; h <= 20; h++) for (k = -20; k <= 20; k++) {
        q = h * h + 2 * k * k
        if (q == 0 || q > limit || (h + k) % 2 || (h + 40) % 4 == 2) continue
        x = u * h; y = u * k * sqrt(2); t = 0.4 * g
        printf "spot %.1f %.1f\n", x * cos(t) - y * sin(t), x * sin(t) + y * cos(t)
      }
    }' > tmp/grains.txt
    cp examples/lattices.txt tmp/six.txt
    printf '%s\n' 'lattice ZSM-5' 'cell 20.07 19.92 13.42 90 90 90' \
      'absent h = 0 and k+l = 2n+1' 'absent l = 0 and h = 2n+1' >> tmp/six.txt
    tmp/main tmp/grains.txt tmp/six.txt --strays 192

**The right answer** is `AMBIGUOUS: 2 solutions fit, for Silicon.`, in seconds. README.md says that
two grains of 200 spots each take under a second, and none of its three slow cases applies. The error
is 1.5 pixels and the zeolite's reflections are about 20 apart at the closest, the innermost spots
need no index above 6, and there's no `--double`.

**The program** gave that answer after 667 s, with no output until then. Without the zeolite it takes
0.6 s, and one grain against all six candidates takes under a second. It isn't just this input:

| Spots in each grain, and `--strays` | The only candidate | Time |
|-|-|-|
| 192 | Garnet, an 11.46 angstrom cube with its space group's rules | 15 s, or 39 s with `--double` |
| 192 | A face-centered 24.3 angstrom cube | stopped at 270 s |
| 94 (`limit=118`) | That cube | 24 s, or 218 s with `--double` |
| 94 | ZSM-5 | 47 s |

### For the owner to decide
README.md or NOTES.md names each of these gaps. I tried them, and each could hurt a user.
- **`--near` passes over a forbidden label,** which is the open question in NOTES.md. Without
  `--double`, a stray right on silicon's (2 0 0) is said to be near (1 1 -1), which is 55 degrees
  away. So one of the crystal's own spots looks foreign, and telling those apart is the option's job.
- **Without `--double`, the wrong material can be SETTLED.** Add ceria to the example's lattices, and
  examples/thick.txt, which is silicon, gives `SETTLED: only Ceria fits`. The report has no warning.
- **A slip in a rule can settle an ambiguous pattern.** With `absent h+l = 2n` for gold's
  `absent h+l = 2n+1`, as when a table's condition for a reflection to be present is copied, a square
  net that fits gold and aluminum is SETTLED for aluminum.
- **Groups go by the cell and its rules, and not the atoms.** Quartz along [-1 1 2] is SETTLED, with
  24 labelings that the report calls equivalent, though quartz's Laue group only has 12 operations.
  The other pitfall errs on the safe side: iron's primitive cell at 109.4712 degrees is AMBIGUOUS.
- **Nothing limits a run's time, or shows its progress.** Besides the bug above, one stray 50 steps
  out took 35 s with `--near --double` and `absent h != 0 and h != 1`, as README.md warns.

### What else I tried
- About 5,800 drawn patterns against my own brute-force model, on 16 lattices in all seven systems.
  They had up to seven spots and three strays, repeated spots, exact scales and wide errors, and half
  had `--double`. The solutions, groups, parents, `--near` labels and tables' numbers all agreed.
  Turning a pattern changed no label or solution's number, and reversing its spots changed no verdict.
- About 15,900 patterns of 6 to 100 spots and up to five strays, made from real crystals. The crystal
  was never ruled out, and the slowest took 7 s.
- Large inputs: 29,520 spots (15 s), 2,000 candidates (2 s), a protein's cell and a 128 angstrom
  polytype. Five grains with 340 spots, against 12 candidates, took 56 s with `--strays 300`.
- Odd input: a byte order mark, CR and CR LF, other encodings, pipes, files that are swapped, empty
  or doubled, `nan`, odd rules, the options' limits and a full disk. Each was handled rightly, or
  refused with a message.
