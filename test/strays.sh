#!/bin/sh
# Times the built program on patterns with many strays.
set -eu
. "$(dirname "$0")/helpers.sh"

no_fit='NO FIT: no candidate fits within the calibration error.'

# Prints grains of silicon along [0 1 1]. It takes their number, the greatest h² + k² + l², and the
# Gaussian noise in pixels.
silicon() {
  awk -v grains="$1" -v limit="$2" -v noise="$3" '
  function r() { s = s * 16807 % 2147483647; return s / 2147483647 }
  BEGIN {
    print "scale 400 +- 2%"; print "spot-error 1.5"; u = 400 / 5.431; s = 12345
    for (g = 0; g < grains; g++) for (h = -40; h <= 40; h++) for (k = -40; k <= 40; k++) {
      q = h * h + 2 * k * k
      if (q == 0 || q > limit || (h + k) % 2 || (h + 40) % 4 == 2) continue
      x = u * h; y = u * k * sqrt(2); t = 0.4 * g
      d = noise * sqrt(-2 * log(r())); a = 6.2832 * r()
      printf "spot %.1f %.1f\n", x * cos(t) - y * sin(t) + d * cos(a), x * sin(t) + y * cos(t) + d * sin(a)
    }
  }'
}

# One grain of 408 spots, of which 46 are past their error.
silicon 1 480 0.7 > noisy
one_grain='AMBIGUOUS: 271 solutions fit, for Silicon. They are one orientation, along zone axis [0 1 1],'
one_grain="$one_grain and differ only in their strays. Check spot-error."
expect_within 10 "$no_fit" noisy "$examples/lattices.txt"
expect_within 10 "$one_grain" noisy "$examples/lattices.txt" --strays 100
expect_count lines 112205 "$(wc -l < out)"
expect_within 10 "$one_grain" noisy "$examples/lattices.txt" --strays 100 --double

# Two grains of a simple cube with 196 spots each. Each one's solution leaves half of the spots as
# strays, and --near gives all of those a label.
awk 'BEGIN {
  print "scale 400 +- 2%"
  print "spot-error 0.5"
  for (h = -8; h <= 8; h++) for (k = -8; k <= 8; k++) {
    if ((h == 0 && k == 0) || h * h + k * k > 64) continue
    print "spot", 40 * h, 40 * k
    print "spot", 40 * (h * cos(0.8) - k * sin(0.8)), 40 * (h * sin(0.8) + k * cos(0.8))
  }
}' > cubic-grains
printf 'lattice Grain\ncell 10 10 10 90 90 90\n' > grain
expect_within 30 'AMBIGUOUS: 2 solutions fit, for Grain.' cubic-grains grain --strays 196
expect_within 30 'AMBIGUOUS: 2 solutions fit, for Grain.' cubic-grains grain --strays 196 --near
expect_count 'strays with labels' 392 "$(grep -c 'stray near (' out)"

# Two grains of 192 spots each, or of 66, when a candidate has a large cell.
silicon 2 240 0 > grains
silicon 2 80 0 > small
printf '%s\n' 'lattice ZSM-5' 'cell 20.07 19.92 13.42 90 90 90' \
  'absent h = 0 and k+l = 2n+1' 'absent l = 0 and h = 2n+1' > zeolite
cat "$examples/lattices.txt" zeolite > six
expect_within 10 "$no_fit" grains six
expect_within 30 'AMBIGUOUS: 2 solutions fit, for Silicon.' grains six --strays 192
expect_within 30 'AMBIGUOUS: 2 solutions fit, for Silicon.' grains six --strays 192 --double
expect_within 5 "$no_fit" small zeolite --strays 66

# With these, nearly every spot is an anchor, and the last have few teammates to choose from.
expect_within 30 'AMBIGUOUS: 2 solutions fit, for Silicon.' grains six --strays 250
printf '%s\n' 'lattice Cube' 'cell 24.3 24.3 24.3 90 90 90' 'absent h+k = 2n+1' 'absent h+l = 2n+1' > cube
expect_within 30 "$no_fit" grains cube --strays 190 --double
