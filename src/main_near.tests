// Runs main with --near.
import server/scenarios { CommandResult, run_command, write_file }
import ./main { aluminum, cubic, silicon, with_tool, write_pattern }
import ./samples { turned }

const titanate = "lattice Strontium titanate\ncell 3.905 3.905 3.905 90 90 90\n"
const ortho = "lattice Ortho\ncell 4 5 1.3 90 90 90\n"

test "--near names the label that a stray is nearest to" with scenarios {
  expected = """
    Strontium titanate: 1 solution

      1. Along zone axis [0 0 1], with 1 stray spot
        spot  label               d seen  d lattice  angle seen  angle lattice
           1  (1 0 0)              3.906      3.905         0.0            0.0
           2  (0 1 0)              3.906      3.905        90.0           90.0
           3  (1 1 0)              2.762      2.761        45.0           45.0
           4  stray near (2 1 0)   1.707      1.746        26.6           26.6
        This is one of 24 labelings that are equivalent by symmetry, along:
          [0 0 1] [0 1 0] [1 0 0] [-1 0 0] [0 -1 0] [0 0 -1]

    SETTLED: only Strontium titanate fits, along zone axis [0 0 1], with 1 stray spot.

    """

  with_tool(() => {
    write_pattern([(102.4, 0), (0, 102.4), (102.4, 102.4), (209.5, 105)], scale: "400 +- 1%")
    write_file("l", titanate)
    expect run_command("--near --strays 1 p l") == CommandResult { stdout: expected }
  })
}

test "--near doesn't allow a stray by itself" with scenarios {
  expected = """
    Strontium titanate: no solution

    NO FIT: no candidate fits within the calibration error.

    """

  with_tool(() => {
    write_pattern([(102.4, 0), (0, 102.4), (102.4, 102.4), (209.5, 105)], scale: "400 +- 1%")
    write_file("l", titanate)
    expect run_command("--near p l") == CommandResult { exit_code: 1, stdout: expected }
  })
}

test "with --near, angles still start at a labeled spot, and --all still says stray"
    with scenarios {
  expected = """
    Kyanite: 1 solution

      1. Along zone axis [0 0 1], with 2 stray spots
        spot  label                 d seen  d lattice  angle seen  angle lattice
           1  stray near (2 -1 0)    3.419      3.446        22.9           26.0
           2  (1 0 0)                6.711      6.710         0.0            0.0
           3  (0 1 0)                7.532      7.535        73.7           73.7
           4  (1 1 0)                4.430      4.430        34.4           34.3
           5  (-1 2 0)               3.768      3.769       106.3          106.3
           6  (3 1 0)                1.997      1.996        14.7           14.7
           7  stray near (-2 -2 0)   2.121      2.215       147.0          145.7
        This is one of 2 labelings that are equivalent by symmetry, along:
          [0 0 1]  stray  (1 0 0)   (0 1 0)   (1 1 0)    (-1 2 0)  (3 1 0)    stray
          [0 0 1]  stray  (-1 0 0)  (0 -1 0)  (-1 -1 0)  (1 -2 0)  (-3 -1 0)  stray

    SETTLED: only Kyanite fits, along zone axis [0 0 1], with 2 stray spots.

    """

  with_tool(() => {
    write_pattern(
      [
        (-56.2, -102.6),
        (-6, -59.3),
        (49.2, -20),
        (43.2, -79.3),
        (104.4, 19.3),
        (31.2, -197.9),
        (-86.4, 167.6),
      ],
      scale: "400 +- 1%",
      error: 0.5,
    )
    write_file("l", "lattice Kyanite\ncell 7.126 7.852 5.572 89.99 101.11 106.03\n")
    expect run_command("--near --strays 2 --all p l") == CommandResult { stdout: expected }
  })
}

test "each solution has its own label for a stray" with scenarios {
  expected = """
    Aluminum: 1 solution

      1. Along zone axis [0 0 1], with 1 stray spot
        spot  label               d seen  d lattice  angle seen  angle lattice
           1  (2 0 0)              2.025      2.025         0.0            0.0
           2  (0 2 0)              2.025      2.025        90.0           90.0
           3  (2 2 0)              1.432      1.432        45.0           45.0
           4  stray near (4 0 0)   0.990      1.012         0.9            0.0
        This is one of 24 labelings that are equivalent by symmetry, along:
          [0 0 1] [0 1 0] [1 0 0] [-1 0 0] [0 -1 0] [0 0 -1]

    Ferrite: 1 solution

      1. Along zone axis [0 0 1], with 1 stray spot
        spot  label                d seen  d lattice  angle seen  angle lattice
           1  (1 -1 0)              2.025      2.027         0.0            0.0
           2  (1 1 0)               2.025      2.027        90.0           90.0
           3  (2 0 0)               1.432      1.433        45.0           45.0
           4  stray near (2 -2 0)   0.990      1.013         0.9            0.0
        This is one of 24 labelings that are equivalent by symmetry, along:
          [0 0 1] [0 1 0] [1 0 0] [-1 0 0] [0 -1 0] [0 0 -1]

    AMBIGUOUS: 2 solutions fit, for Aluminum, Ferrite.

    """

  with_tool(() => {
    write_pattern([(197.5, 0), (0, 197.5), (197.5, 197.5), (404, 6)], scale: "400 +- 1%")
    write_file(
      "l",
      aluminum + "lattice Ferrite\ncell 2.8665 2.8665 2.8665 90 90 90\nabsent h+k+l = 2n+1\n",
    )
    expect run_command("--near --strays 1 p l") == CommandResult { stdout: expected }
  })
}

test "a stray that's halfway between two labels is near the greater" with scenarios {
  expected = """
    Ortho: 1 solution

      1. Along zone axis [0 0 1], with 1 stray spot
        spot  label               d seen  d lattice  angle seen  angle lattice
           1  (1 0 0)              4.000      4.000         0.0            0.0
           2  (0 1 0)              5.000      5.000        90.0           90.0
           3  (1 1 0)              3.123      3.123        38.7           38.7
           4  stray near (2 1 0)   1.961      1.857        11.3           21.8
        This is one of 4 labelings that are equivalent by symmetry, along:
          [0 0 1] [0 0 -1]

    SETTLED: only Ortho fits, along zone axis [0 0 1], with 1 stray spot.

    """

  with_tool(() => {
    write_pattern([(60, 80), (-64, 48), (-4, 128), (88, 184)], scale: "400 +- 1%", error: 1)
    write_file("l", ortho)
    expect run_command("--near --strays 1 p l") == CommandResult { stdout: expected }
  })
}

test "a stray beside the center isn't said to be near (0 0 0)" with scenarios {
  expected = """
    Ortho: 1 solution

      1. Along zone axis [0 0 1], with 1 stray spot
        spot  label               d seen  d lattice  angle seen  angle lattice
           1  (1 0 0)              4.000      4.000         0.0            0.0
           2  (0 1 0)              5.000      5.000        90.0           90.0
           3  (1 1 0)              3.123      3.123        38.7           38.7
           4  stray near (0 1 0)  18.711      5.000        10.8           90.0
        This is one of 4 labelings that are equivalent by symmetry, along:
          [0 0 1] [0 0 -1]

    SETTLED: only Ortho fits, along zone axis [0 0 1], with 1 stray spot.

    """

  with_tool(() => {
    write_pattern([(100, 0), (0, 80), (100, 80), (21, 4)], scale: "400 +- 1%", error: 1)
    write_file("l", ortho)
    expect run_command("--near --strays 1 p l") == CommandResult { stdout: expected }
  })
}

test "--near goes by the scale that fits, and not the stated one" with scenarios {
  expected = """
    Long: 1 solution

      1. Along zone axis [0 0 1], with 1 stray spot
        spot  label                d seen  d lattice  angle seen  angle lattice
           1  (1 0 0)              19.231     20.000         0.0            0.0
           2  (0 1 0)               3.846      4.000        90.0           90.0
           3  (3 1 0)               3.298      3.430        59.0           59.0
           4  stray near (16 0 0)   1.180      1.250         0.5            0.0
        This is one of 4 labelings that are equivalent by symmetry, along:
          [0 0 1] [0 0 -1]

    SETTLED: only Long fits, along zone axis [0 0 1], with 1 stray spot.

    """

  with_tool(() => {
    write_pattern([(20.8, 0), (0, 104), (62.4, 104), (339, 3)], scale: "400 +- 5%", error: 0.5)
    write_file("l", "lattice Long\ncell 20 4 1.3 90 90 90\n")
    expect run_command("--near --strays 1 p l") == CommandResult { stdout: expected }
  })
}

test "--near can name a label past the largest index that's searched" with scenarios {
  with_tool(() => {
    write_file("l", cubic)
    for degrees in 0..360 by 15 {
      spots = turned([(200, 0), (0, 200), (290, 0), (200, 100)], u16(degrees))
      write_pattern(spots, scale: "400 +- 1%", error: 1e-12)
      expect run_command("--near --strays 1 --max-index 2 p l").stdout
        .contains("stray near (3 0 0)")
    }
  })
}

test "--near works on a solution with a double spot" with scenarios {
  expected = """
    Silicon: 1 solution

      1. Along zone axis [0 1 1], with 1 double spot and 1 stray spot
        spot  label                d seen  d lattice  angle seen  angle lattice
           1  (1 1 -1)              3.135      3.136         0.0            0.0
           2  (1 -1 1)              3.136      3.136       109.4          109.5
           3  (1 1 -1)+(1 -1 1)     2.716      2.715        54.7           54.7
           4  stray near (3 1 -1)   1.594      1.638        29.5           29.5
        This is one of 24 labelings that are equivalent by symmetry, along:
          [0 1 1] [1 0 1] [1 1 0] [-1 0 1] [-1 1 0] [0 -1 1]
          [0 1 -1] [1 -1 0] [1 0 -1] [-1 -1 0] [-1 0 -1] [0 -1 -1]

    SETTLED: only Silicon fits, along zone axis [0 1 1], with 1 double spot and 1 stray spot.

    """

  with_tool(() => {
    write_pattern([(67.3, 108.4), (79.8, -99.5), (147, 8.9), (220.3, 120.3)], scale: "400 +- 1%")
    write_file("l", silicon)
    expect run_command("--near --strays 1 --double p l") == CommandResult { stdout: expected }
  })
}

test "a stray that's near a double is shown with its parents" with scenarios {
  expected = """
    Silicon: 1 solution

      1. Along zone axis [0 1 1], with 1 stray spot
        spot  label                           d seen  d lattice  angle seen  angle lattice
           1  (1 1 -1)                         3.134      3.136         0.0            0.0
           2  (1 -1 1)                         3.134      3.136       109.5          109.5
           3  (0 2 -2)                         1.920      1.920        35.3           35.3
           4  stray near (-1 1 -1)+(-1 -1 1)   2.835      2.715       123.2          125.3
        This is one of 24 labelings that are equivalent by symmetry, along:
          [0 1 1] [1 0 1] [1 1 0] [-1 0 1] [-1 1 0] [0 -1 1]
          [0 1 -1] [1 -1 0] [1 0 -1] [-1 -1 0] [-1 0 -1] [0 -1 -1]

    SETTLED: only Silicon fits, along zone axis [0 1 1], with 1 stray spot.

    """

  with_tool(() => {
    write_pattern([(73.7, 104.2), (73.7, -104.2), (0, 208.3), (-141, 5)])
    write_file("l", silicon)
    expect run_command("--near --double --strays 1 p l") == CommandResult { stdout: expected }
  })
}

test "a stray beside silicon's (2 0 0) is never shown with that label" with scenarios {
  with_tool(() => {
    write_pattern([(73.7, 104.2), (73.7, -104.2), (140, 6)])
    write_file("l", silicon)
    expect run_command("--near --strays 1 p l").stdout
      .contains("  3  stray near (1 1 -1)   2.855      3.136        52.3            0.0\n")
    expect run_command("--near --strays 1 --double p l").stdout
      .contains("  3  stray near (1 1 -1)+(1 -1 1)   2.855      2.715        52.3           54.7\n")
  })
}

test "a stray is on a forbidden reflection just when that's within its error" with scenarios {
  expected = """
    Silicon: 1 solution

      1. Along zone axis [0 1 1], with 2 stray spots
        spot  label                            d seen  d lattice  angle seen  angle lattice
           1  (1 1 -1)                          3.134      3.136         0.0            0.0
           2  (1 -1 1)                          3.134      3.136       109.5          109.5
           3  (0 2 -2)                          1.920      1.920        35.3           35.3
           4  (-1 1 -1)                         3.134      3.136        70.5           70.5
           5  stray on a forbidden reflection   2.694                   54.7
           6  stray near (-3 1 -1)              2.681      1.638       125.2          100.0
        This is one of 24 labelings that are equivalent by symmetry, along:
          [0 1 1] [1 0 1] [1 1 0] [-1 0 1] [-1 1 0] [0 -1 1]
          [0 1 -1] [1 -1 0] [1 0 -1] [-1 -1 0] [-1 0 -1] [0 -1 -1]

    SETTLED: only Silicon fits, along zone axis [0 1 1], with 2 stray spots.

    """

  with_tool(() => {
    write_pattern([
      (73.7, 104.2),
      (73.7, -104.2),
      (0, 208.3),
      (-73.7, 104.2),
      (148.5, 0),
      (-149.2, 0.3),
    ])
    write_file("l", silicon)
    expect run_command("--near --strays 2 p l") == CommandResult { stdout: expected }
  })
}

test "with --double, a stray can be on a forbidden reflection that has no parents" with scenarios {
  expected = """
    Silicon: 1 solution

      1. Along zone axis [0 0 1], with 1 stray spot
        spot  label                            d seen  d lattice  angle seen  angle lattice
           1  (2 2 0)                           1.920      1.920         0.0            0.0
           2  (2 -2 0)                          1.920      1.920        90.0           90.0
           3  (4 0 0)                           1.358      1.358        45.0           45.0
           4  stray on a forbidden reflection   2.716                   45.0
        This is one of 24 labelings that are equivalent by symmetry, along:
          [0 0 1] [0 1 0] [1 0 0] [-1 0 0] [0 -1 0] [0 0 -1]

    SETTLED: only Silicon fits, along zone axis [0 0 1], with 1 stray spot.

    """

  with_tool(() => {
    write_pattern([(147.3, 147.3), (147.3, -147.3), (294.6, 0), (0, 147.3)])
    write_file("l", silicon)
    expect run_command("--near --double --strays 1 p l") == CommandResult { stdout: expected }
  })
}
