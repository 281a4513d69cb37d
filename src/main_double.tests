// Runs main with --double.
import server/scenarios { CommandResult, run_command, write_file }
import ./main { aluminum, ending, long, magnesium, silicon, with_tool, write_pattern }
import ./samples { face_centered }

const ceria = "lattice Ceria\ncell 5.4113 5.4113 5.4113 90 90 90\n{face_centered}\n"
const no_fit = "NO FIT: no candidate fits within the calibration error.\n"

test "silicon's forbidden spots along [0 1 1] only fit with --double" with scenarios {
  expected = """
    Silicon: 1 solution

      1. Along zone axis [0 1 1], with 2 double spots
        spot  label              d seen  d lattice  angle seen  angle lattice
           1  (1 1 -1)            3.134      3.136         0.0            0.0
           2  (1 -1 1)            3.134      3.136       109.5          109.5
           3  (1 1 -1)+(1 -1 1)   2.716      2.715        54.7           54.7
           4  (1 1 -1)+(1 1 -1)   1.568      1.568         0.0            0.0
        This is one of 24 labelings that are equivalent by symmetry, along:
          [0 1 1] [1 0 1] [1 1 0] [-1 0 1] [-1 1 0] [0 -1 1]
          [0 1 -1] [1 -1 0] [1 0 -1] [-1 -1 0] [-1 0 -1] [0 -1 -1]

    Aluminum: no solution

    SETTLED: only Silicon fits, along zone axis [0 1 1], with 2 double spots.

    """

  with_tool(() => {
    write_pattern([(73.7, 104.2), (73.7, -104.2), (147.3, 0), (147.3, 208.3)])
    write_file("l", silicon + aluminum)
    expect run_command("--double p l") == CommandResult { stdout: expected }
    expect run_command("p l") == CommandResult {
      exit_code: 1,
      stdout: "Silicon: no solution\n\nAluminum: no solution\n\n{no_fit}",
    }
  })
}

test "--double doesn't explain silicon's (2 0 0) along [0 0 1]" with scenarios {
  with_tool(() => {
    write_pattern([(147.3, 0), (0, 147.3), (147.3, 147.3)])
    write_file("l", silicon)
    expect run_command("--double p l")
      == CommandResult { exit_code: 1, stdout: "Silicon: no solution\n\n{no_fit}" }
  })
}

test "a solution with a double counts toward the verdict" with scenarios {
  expected = """
    Silicon: 1 solution

      1. Along zone axis [0 1 1], with 1 double spot
        spot  label              d seen  d lattice  angle seen  angle lattice
           1  (1 1 -1)            3.134      3.136         0.0            0.0
           2  (1 -1 1)            3.134      3.136       109.5          109.5
           3  (1 1 -1)+(1 -1 1)   2.716      2.715        54.7           54.7
        This is one of 24 labelings that are equivalent by symmetry, along:
          [0 1 1] [1 0 1] [1 1 0] [-1 0 1] [-1 1 0] [0 -1 1]
          [0 1 -1] [1 -1 0] [1 0 -1] [-1 -1 0] [-1 0 -1] [0 -1 -1]

    Ceria: 1 solution

      1. Along zone axis [0 1 1]
        spot  label     d seen  d lattice  angle seen  angle lattice
           1  (1 1 -1)   3.134      3.124         0.0            0.0
           2  (1 -1 1)   3.134      3.124       109.5          109.5
           3  (2 0 0)    2.716      2.706        54.7           54.7
        This is one of 24 labelings that are equivalent by symmetry, along:
          [0 1 1] [1 0 1] [1 1 0] [-1 0 1] [-1 1 0] [0 -1 1]
          [0 1 -1] [1 -1 0] [1 0 -1] [-1 -1 0] [-1 0 -1] [0 -1 -1]

    AMBIGUOUS: 2 solutions fit, for Silicon, Ceria.

    """

  with_tool(() => {
    write_pattern([(73.7, 104.2), (73.7, -104.2), (147.3, 0)])
    write_file("l", silicon + ceria)
    expect run_command("--double p l") == CommandResult { stdout: expected }
  })
}

test "angles can start at a double spot, and those are counted before strays" with scenarios {
  expected = """
    Magnesium: 1 solution

      1. Along zone axis [0 1 0], with 1 double spot and 1 stray spot
        spot  label             d seen  d lattice  angle seen  angle lattice
           1  (1 0 1)+(-1 0 0)   5.208      5.211         0.0            0.0
           2  (-1 0 0)           2.780      2.779        90.0           90.0
           3  (-1 0 1)           2.452      2.452        61.9           61.9
           4  (1 0 2)            1.901      1.901        43.2           43.1
           5  stray              3.560                  147.7
        This is one of 12 labelings that are equivalent by symmetry, along:
          [0 1 0] [1 0 0] [-1 0 0] [0 -1 0] [1 1 0] [-1 -1 0]

    SETTLED: only Magnesium fits, along zone axis [0 1 0], with 1 double spot and 1 stray spot.

    """

  with_tool(() => {
    write_pattern([(0, 76.8), (143.9, 0), (143.9, 76.8), (-143.9, 153.5), (-60, -95)])
    write_file("l", magnesium)
    expect run_command("--double --strays 1 p l") == CommandResult { stdout: expected }
  })
}

test "all of a solution's spots may be doubles" with scenarios {
  lattices = """
    lattice Rutile
    cell 4.594 4.594 2.959 90 90 90
    absent h = 0 and k+l = 2n+1
    absent k = 0 and h+l = 2n+1
    """

  expected = """
    Rutile: 1 solution

      1. Along zone axis [0 0 1], with 2 double spots
        spot  label              d seen  d lattice  angle seen  angle lattice
           1  (2 1 0)+(-1 -1 0)   4.592      4.594         0.0            0.0
           2  (2 1 0)+(-2 0 0)    4.592      4.594        90.0           90.0
        This is one of 8 labelings that are equivalent by symmetry, along:
          [0 0 1] [0 0 -1]

    SETTLED: only Rutile fits, along zone axis [0 0 1], with 2 double spots.

    """

  with_tool(() => {
    write_pattern([(87.1, 0), (0, 87.1)])
    write_file("l", lattices)
    expect run_command("--double p l") == CommandResult { stdout: expected }
  })
}

test "each line under --all chooses its own parents" with scenarios {
  lattices = """
    lattice Zirconia
    cell 5.151 5.212 5.317 90 99.23 90
    absent k = 0 and l = 2n+1
    absent h = 0 and l = 0 and k = 2n+1
    """

  expected = """
    Zirconia: 1 solution

      1. Along zone axis [0 0 1], with 1 double spot
        spot  label             d seen  d lattice  angle seen  angle lattice
           1  (1 1 0)+(-1 0 0)   5.175      5.212         0.0            0.0
           2  (1 0 0)            5.083      5.084        90.0           90.0
        This is one of 4 labelings that are equivalent by symmetry, along:
          [0 0 1]   (1 1 0)+(-1 0 0)   (1 0 0)
          [0 0 1]   (1 0 0)+(-1 -1 0)  (-1 0 0)
          [0 0 -1]  (1 0 0)+(-1 -1 0)  (1 0 0)
          [0 0 -1]  (1 1 0)+(-1 0 0)   (-1 0 0)

    SETTLED: only Zirconia fits, along zone axis [0 0 1], with 1 double spot.

    """

  with_tool(() => {
    write_pattern([(0, 77.3), (78.7, 0)], scale: "400 +- 1%", error: 0.3)
    write_file("l", lattices)
    expect run_command("--double --all p l") == CommandResult { stdout: expected }
  })
}

test "a spot that matches a label and a double shows both, and isn't a double spot" with scenarios {
  with_tool(() => {
    write_pattern([(50, 0), (0, 50.5), (0, 1)], scale: "200 +- 0", error: 0.55)
    write_file("l", "{long}absent k = 102n+51\n")
    expect ending("p l") == "0 SETTLED: only Long fits, along zone axis [0 0 1]."
    expect ending("p l --double")
      == "0 AMBIGUOUS: only Long fits, but a spot has more than one possible label."

    printed = run_command("p l --double --all").stdout
    expect printed.contains("1. Along zone axis [0 0 1]\n")
    expect printed.contains("\n      or  (0 50 0)+(0 1 0)  ")
    expect printed.contains("  (0 50 0) or (0 50 0)+(0 1 0)  ")
  })
}
