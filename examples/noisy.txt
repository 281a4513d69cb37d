# Silicon along [0 1 1]. Either of the last two spots fits with the others, but not both.
scale 400 +- 2%
spot-error 1.5

spot 73.7 104.2
spot 73.7 -104.2
spot -73.7 104.2
spot 0.0 209.9
spot 0.0 -206.7
