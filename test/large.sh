#!/bin/sh
# Runs large inputs through the built program. Those with many strays are in strays.sh.
set -eu
. "$(dirname "$0")/helpers.sh"

# A turned and slightly noisy square net of 2,820 spots, with five strays between them.
awk 'BEGIN {
  print "scale 2000 +- 2%"
  print "spot-error 2"
  for (h = -30; h <= 30; h++) for (k = -30; k <= 30; k++) {
    if ((h == 0 && k == 0) || h * h + k * k > 900) continue
    n++
    print "spot", 32.4 * h - 24.3 * k + 1.9 * cos(n), 24.3 * h + 32.4 * k + 1.9 * sin(n)
  }
  for (h = 0.5; h < 5; h++) print "spot", 32.4 * h - 12.15, 24.3 * h + 16.2
}' > net
printf 'lattice Cube\ncell 50 50 50 90 90 90\n' > cube
expect_within 30 'SETTLED: only Cube fits, along zone axis [0 0 1], with 5 stray spots.' \
  net cube --strays 5

# A thousand candidates, whose edges go up in steps of 0.01 angstroms. The spots allow edges from
# 4 × 198 / 201 to 4 × 202 / 199, which is 3.95 to 4.06. Only edges below 5 are checked.
printf 'scale 800 +- 1%%\nspot-error 1\nspot 200 0\nspot 0 200\n' > square
awk 'BEGIN {
  for (n = 1; n <= 1000; n++) {
    print "lattice N" n
    print "cell", 1 + n / 100, 1 + n / 100, 1 + n / 100, 90, 90, 90
  }
}' > many
expect_exit 0 "$PROGRAM" square many
expected=$(awk 'BEGIN { for (n = 295; n <= 306; n++) printf "N%d: ", n }')
found=$(grep -E '^N[0-3]?[0-9]?[0-9]: [0-9]' out | awk '{ printf "%s ", $1 }')
[ "$found" = "$expected" ] || { echo "expected '$expected', but got '$found'"; exit 1; }

# So large a cell fits these two spots in too many ways to list.
printf 'lattice Huge\ncell 350 350 350 90 90 90\n' > huge
expect_within 30 "INCOMPLETE: the search wasn't finished for Huge." square huge

# Diamond's net along [0 1 1], with some 2,800 spots. A quarter are doubles, and the labels between the
# spots have no parents, which mustn't take a search of the whole zone for each.
awk 'BEGIN {
  print "scale 2000 +- 2%"
  print "spot-error 2"
  for (h = -50; h <= 50; h++) for (k = -50; k <= 50; k++) {
    if ((h == 0 && k == 0) || (h + k) % 2 != 0 || h * h + 2 * k * k > 2500) continue
    print "spot", 40 * h, 40 * k * sqrt(2)
  }
}' > thick
printf 'lattice Diamond\ncell 50 50 50 90 90 90\n' > diamond
printf 'absent %s\n' 'h+k = 2n+1' 'h+l = 2n+1' 'h+k+l = 4n+2' >> diamond
expect_within 30 'SETTLED: only Diamond fits, along zone axis [0 1 1], with 686 double spots.' \
  thick diamond --double --all

# At the largest index limit, a stray is 600 steps from the nearest label that's allowed.
printf 'scale 1000 +- 0\nspot-error 0.001\nspot 1 0\nspot 0 1\nspot 790.2 600\n' > far
printf 'lattice Axes\ncell 1000 1000 1 90 90 90\nabsent h != 0 and k != 0\n' > axes
expect_within 30 'SETTLED: only Axes fits, along zone axis [0 0 1], with 1 stray spot.' \
  far axes --strays 1 --near --max-index 1000
expect_text out 'stray near (790 0 0)'
