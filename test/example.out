Aluminum: no solution

Gold: no solution

Ferrite: no solution

Silicon: 1 solution

  1. Along zone axis [0 1 1]
    spot  label      d seen  d lattice  angle seen  angle lattice
       1  (-1 -1 1)   3.123      3.136         0.0            0.0
       2  (1 -1 1)    3.120      3.136        70.1           70.5
       3  (0 -2 2)    1.906      1.920        35.0           35.3
       4  (1 1 -1)    3.120      3.136       179.6          180.0
       5  (4 0 0)     1.348      1.358       125.2          125.3
    This is one of 24 labelings that are equivalent by symmetry, along:
      [0 1 1] [1 0 1] [1 1 0] [-1 0 1] [-1 1 0] [0 -1 1]
      [0 1 -1] [1 -1 0] [1 0 -1] [-1 -1 0] [-1 0 -1] [0 -1 -1]

Magnesium: no solution

SETTLED: only Silicon fits, along zone axis [0 1 1].
