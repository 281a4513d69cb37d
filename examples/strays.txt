# Silicon along [0 1 1]. The fourth spot was picked badly, and the last is on the forbidden (2 0 0).
scale 400 +- 2%
spot-error 1.5

spot 73.7 104.2
spot 73.7 -104.2
spot 0.0 208.3
spot 226.0 108.0
spot 147.3 0.0
