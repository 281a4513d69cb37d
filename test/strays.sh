#!/bin/sh
# Times the built program, $PROGRAM, on patterns with many strays. It runs in an empty folder.
set -eu

examples=$(dirname "$0")/../examples
no_fit='NO FIT: no candidate fits within the calibration error.'

# Takes a limit in seconds of CPU time, the report's last line, and the program's arguments.
expect_within() {
  seconds=$1 expected=$2
  shift 2
  code=0
  (ulimit -t "$seconds"; "$PROGRAM" "$@" > out) || code=$?
  [ "$code" -le 1 ] || { echo "$*: no verdict within $seconds seconds (exit code $code)"; exit 1; }
  ending=$(tail -n 1 out)
  [ "$ending" = "$expected" ] || { echo "$*: expected '$expected', but got '$ending'"; exit 1; }
}

# Prints grains of silicon along [0 1 1]. It takes their number, the greatest h² + k² + l², and the
# Gaussian noise in pixels.
silicon() {
  awk -v grains="$1" -v limit="$2" -v noise="$3" '
  function r() { s = s * 16807 % 2147483647; return s / 2147483647 }
  BEGIN {
    print "scale 400 +- 2%"; print "spot-error 1.5"; u = 400 / 5.431; s = 12345
    for (g = 0; g < grains; g++) for (h = -40; h <= 40; h++) for (k = -40; k <= 40; k++) {
      q = h * h + 2 * k * k
      if (q == 0 || q > limit || (h + k) % 2 || (h + 40) % 4 == 2) continue
      x = u * h; y = u * k * sqrt(2); t = 0.4 * g
      d = noise * sqrt(-2 * log(r())); a = 6.2832 * r()
      printf "spot %.1f %.1f\n", x * cos(t) - y * sin(t) + d * cos(a), x * sin(t) + y * cos(t) + d * sin(a)
    }
  }'
}

# One grain of 408 spots, of which 46 are past their error.
silicon 1 480 0.7 > noisy
one_grain='AMBIGUOUS: 271 solutions fit, for Silicon. They are one orientation, along zone axis [0 1 1],'
one_grain="$one_grain and differ only in their strays. Check spot-error."
expect_within 10 "$no_fit" noisy "$examples/lattices.txt"
expect_within 10 "$one_grain" noisy "$examples/lattices.txt" --strays 100
[ "$(wc -l < out)" -eq 112205 ] || { echo "expected 112,205 lines, but got $(wc -l < out)"; exit 1; }
expect_within 10 "$one_grain" noisy "$examples/lattices.txt" --strays 100 --double

# Two grains of 192 spots each, or of 66, when a candidate has a large cell.
silicon 2 240 0 > grains
silicon 2 80 0 > small
printf '%s\n' 'lattice ZSM-5' 'cell 20.07 19.92 13.42 90 90 90' \
  'absent h = 0 and k+l = 2n+1' 'absent l = 0 and h = 2n+1' > zeolite
cat "$examples/lattices.txt" zeolite > six
expect_within 10 "$no_fit" grains six
expect_within 30 'AMBIGUOUS: 2 solutions fit, for Silicon.' grains six --strays 192
expect_within 30 'AMBIGUOUS: 2 solutions fit, for Silicon.' grains six --strays 192 --double
expect_within 5 "$no_fit" small zeolite --strays 66

# With these, nearly every spot is an anchor, and the last have few teammates to choose from.
expect_within 30 'AMBIGUOUS: 2 solutions fit, for Silicon.' grains six --strays 250
printf '%s\n' 'lattice Cube' 'cell 24.3 24.3 24.3 90 90 90' 'absent h+k = 2n+1' 'absent h+l = 2n+1' > cube
expect_within 30 "$no_fit" grains cube --strays 190 --double
