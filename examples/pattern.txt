# Silicon seen along [0 1 1], measured in pixels.
scale 400 +- 2%  # a spot's distance from the center, times its planes' spacing in angstroms
spot-error 1.5   # how far a spot may be from its true place
center 512 512

spot 638.4 532.6
spot 535.7 638.0
spot 662.3 658.4
spot 385.3 492.3
spot 304.3 723.9
