# A thicker piece of silicon, along [0 1 1]. Its last two spots only fit with --double.
scale 400 +- 2%
spot-error 1.5

spot 73.7 104.2
spot 73.7 -104.2
spot 147.3 0.0
spot 147.3 208.3
