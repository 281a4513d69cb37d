// Runs main with --strays, including on solutions that are one orientation.
import server/scenarios { CommandResult, run_command, write_file }
import ./main { aluminum, cubic, ending, gold_cell, silicon, with_tool, write_pattern }
import ./samples { face_centered, turned }

test "a stray spot spoils the fit, until it's allowed" with scenarios {
  with_tool(() => {
    spots = [(126.4, 20.6), (23.7, 126.0), (150.3, 146.4), (-126.7, -19.7), (-207.7, 211.9)]
    write_pattern(spots[..] + [(38.0, 31.0)])
    expect ending("p l") == "1 NO FIT: no candidate fits within the calibration error."
    expect ending("p l --strays 1")
      == "0 SETTLED: only Silicon fits, along zone axis [0 1 1], with 1 stray spot."
    expect run_command("p l --strays 1").stdout.contains("       6  stray       8.156")
  })
}

test "a pattern is refused if its strays could leave just one row" with scenarios {
  with_tool(() => {
    write_pattern([(197, 0), (-197, 1), (395, 0), (0, 197)])
    write_file("l", aluminum)
    result = run_command("--strays 1 p l")
    expect (result.exit_code, result.stdout) == (2, "")
    expect result.stderr.contains("allow fewer strays")
  })
}

test "groups with the same zone and labels go by their spots, however they're turned"
    with scenarios {
  expected = """
    Cubic: 2 solutions

      1. Along zone axis [0 0 1], with 1 stray spot
        spot  label     d seen  d lattice  angle seen  angle lattice
           1  (0 -1 0)   4.000      4.000         0.0            0.0
           2  (1 0 0)    4.000      4.000        90.0           90.0
           3  (2 -1 0)   1.778      1.789        62.8           63.4
           4  stray      1.800                   64.1
        This is one of 24 labelings that are equivalent by symmetry, along:
          [0 0 1] [0 1 0] [1 0 0] [-1 0 0] [0 -1 0] [0 0 -1]

      2. Along zone axis [0 0 1], with 1 stray spot
        spot  label     d seen  d lattice  angle seen  angle lattice
           1  (0 -1 0)   4.000      4.000         0.0            0.0
           2  (1 0 0)    4.000      4.000        90.0           90.0
           3  stray      1.778                   62.8
           4  (2 -1 0)   1.800      1.789        64.1           63.4
        This is one of 24 labelings that are equivalent by symmetry, along:
          [0 0 1] [0 1 0] [1 0 0] [-1 0 0] [0 -1 0] [0 0 -1]

    AMBIGUOUS: 2 solutions fit, for Cubic. They are one orientation, along zone axis [0 0 1], and differ only in their strays. Check spot-error.

    """

  with_tool(() => {
    write_file("l", cubic)
    for degrees in 0..360 by 15 {
      spots = turned([(100, 0), (0, 100), (103, 200), (97, 200)], u16(degrees))
      write_pattern(spots, scale: "400 +- 0%")
      expect run_command("--strays 1 p l") == CommandResult { stdout: expected }
    }
  })
}

test "solutions that only differ in their strays are called one orientation" with scenarios {
  expected = """
    Aluminum: no solution

    Gold: no solution

    Ferrite: no solution

    Silicon: 2 solutions

      1. Along zone axis [0 1 1], with 1 stray spot
        spot  label      d seen  d lattice  angle seen  angle lattice
           1  (1 1 -1)    3.134      3.136         0.0            0.0
           2  (1 -1 1)    3.134      3.136       109.5          109.5
           3  (-1 1 -1)   3.134      3.136        70.5           70.5
           4  (0 2 -2)    1.906      1.920        35.3           35.3
           5  stray       1.935                  144.7
        This is one of 24 labelings that are equivalent by symmetry, along:
          [0 1 1] [1 0 1] [1 1 0] [-1 0 1] [-1 1 0] [0 -1 1]
          [0 1 -1] [1 -1 0] [1 0 -1] [-1 -1 0] [-1 0 -1] [0 -1 -1]

      2. Along zone axis [0 1 1], with 1 stray spot
        spot  label      d seen  d lattice  angle seen  angle lattice
           1  (1 1 -1)    3.134      3.136         0.0            0.0
           2  (1 -1 1)    3.134      3.136       109.5          109.5
           3  (-1 1 -1)   3.134      3.136        70.5           70.5
           4  stray       1.906                   35.3
           5  (0 -2 2)    1.935      1.920       144.7          144.7
        This is one of 24 labelings that are equivalent by symmetry, along:
          [0 1 1] [1 0 1] [1 1 0] [-1 0 1] [-1 1 0] [0 -1 1]
          [0 1 -1] [1 -1 0] [1 0 -1] [-1 -1 0] [-1 0 -1] [0 -1 -1]

    Magnesium: no solution

    AMBIGUOUS: 2 solutions fit, for Silicon. They are one orientation, along zone axis [0 1 1], and differ only in their strays. Check spot-error.

    """

  with_tool(() => {
    write_pattern([(73.7, 104.2), (73.7, -104.2), (-73.7, 104.2), (0, 209.9), (0, -206.7)])
    expect run_command("--strays 1 p l") == CommandResult { stdout: expected }
  })
}

test "twins that only share a row of spots aren't called one orientation" with scenarios {
  with_tool(() => {
    write_pattern([
      (73.7, 104.2),
      (-73.7, -104.2),
      (73.7, -104.2),
      (0, 208.3),
      (-122.8, 34.7),
      (196.4, 69.4),
    ])
    write_file("l", silicon)
    expect ending("--strays 2 p l") == "0 AMBIGUOUS: 2 solutions fit, for Silicon."
  })
}

test "two candidates' solutions aren't called one orientation, though each one's would be"
    with scenarios {
  with_tool(() => {
    write_pattern([(98.4, 139.2), (98.4, -139.2), (-98.4, 139.2), (0, 280.1), (0, -276.7)])
    write_file("l", aluminum + gold_cell + face_centered)
    expect ending("--strays 1 p l") == "0 AMBIGUOUS: 4 solutions fit, for Aluminum, Gold."

    write_file("l", aluminum)
    expect ending("--strays 1 p l").contains(" for Aluminum. They are one orientation, ")
  })
}
