# Each lattice has a cell, which is a, b and c in angstroms and then alpha, beta and gamma in
# degrees. Each `absent` line forbids the labels that meet all of its conditions.

lattice Aluminum  # face-centered cubic
cell 4.0495 4.0495 4.0495 90 90 90
absent h+k = 2n+1
absent h+l = 2n+1

lattice Gold  # face-centered cubic
cell 4.0782 4.0782 4.0782 90 90 90
absent h+k = 2n+1
absent h+l = 2n+1

lattice Ferrite  # body-centered cubic
cell 2.8665 2.8665 2.8665 90 90 90
absent h+k+l = 2n+1

lattice Silicon  # diamond cubic
cell 5.431 5.431 5.431 90 90 90
absent h+k = 2n+1
absent h+l = 2n+1
absent h+k+l = 4n+2

lattice Magnesium  # hexagonal close-packed
cell 3.2094 3.2094 5.2108 90 90 120
absent h+2k = 3n and l = 2n+1
