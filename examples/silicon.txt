lattice Silicon
cell 5.431 5.431 5.431 90 90 90
absent h+k = 2n+1
absent h+l = 2n+1
absent h+k+l = 4n+2
