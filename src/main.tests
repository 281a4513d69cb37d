// These tests run the real main on a simulated machine.
import tasks
import server/scenarios { CommandResult, run_command, write_file }
import ./samples { cube, diamond_absences, face_centered, pattern_file, turned }

const example_pattern: [u8] = embed "../examples/pattern.txt"
const example_lattices: [u8] = embed "../examples/lattices.txt"
const example_report: [u8] = embed "../test/example.out"

const aluminum = "lattice Aluminum\ncell 4.0495 4.0495 4.0495 90 90 90\n{face_centered}\n"
const gold_cell = "lattice Gold\ncell 4.0782 4.0782 4.0782 90 90 90\n"
const silicon = "lattice Silicon\ncell 5.431 5.431 5.431 90 90 90\n{diamond_absences}\n"
const cubic = "lattice Cubic\ncell {cube}\n"
const long = "lattice Long\ncell 4 200 0.1 90 90 90\n"

const magnesium =
  "lattice Magnesium\ncell 3.2094 3.2094 5.2108 90 90 120\nabsent h+2k = 3n and l = 2n+1\n"

// Aluminum and gold both make these spots along [0 0 1].
const square: [(F64, F64); 3] = [(197, 0), (0, 197), (197, 197)]

// The files p and l start as the examples.
fn with_tool(scene: fn()) {
  scenarios.run(main, autostart: false, () => {
    write_file("p", example_pattern)
    write_file("l", example_lattices)
    scene()
  })
}

fn write_pattern(spots: [(F64, F64)], scale: Str = "400 +- 2%", error: F64 = 1.5) {
  write_file("p", pattern_file(scale, error, spots))
}

// The exit code and the report's last line.
fn ending(arguments: Str) -> Text {
  result = run_command(arguments)
  "{result.exit_code} {result.stdout.lines().last() else result.stderr.trim()}"
}

test "the example is silicon" with scenarios {
  with_tool(() => {
    expect run_command("p l") == CommandResult { stdout: example_report.utf8_lossy() }
    expect ending("p l") == "0 SETTLED: only Silicon fits, along zone axis [0 1 1]."
  })
}

test "a square net could be three of the metals" with scenarios {
  with_tool(() => {
    write_pattern(square)
    expect ending("p l") == "0 AMBIGUOUS: 3 solutions fit, for Aluminum, Gold, Ferrite."
  })
}

test "a stray spot spoils the fit, until it's allowed" with scenarios {
  with_tool(() => {
    spots = [(126.4, 20.6), (23.7, 126.0), (150.3, 146.4), (-126.7, -19.7), (-207.7, 211.9)]
    write_pattern(spots[..] + [(38.0, 31.0)])
    expect ending("p l") == "1 NO FIT: no candidate fits within the calibration error."
    expect ending("p l --strays 1")
      == "0 SETTLED: only Silicon fits, along zone axis [0 1 1], with 1 stray spot."
    expect run_command("p l --strays 1").stdout.contains("       6  stray       8.156")
  })
}

test "--all lists each equivalent labeling" with scenarios {
  with_tool(() => {
    listed = run_command("p l --all").stdout
      .lines()
      .filter(line => line.starts_with("      ["))
      .map(line => line.words().list().join(" "))

    expect Set.of(listed).size == 24
    expect listed.has("[0 1 1] (1 1 -1) (-1 1 -1) (0 2 -2) (-1 -1 1) (-4 0 0)")
  })
}

test "a spot with two possible labels shows both" with scenarios {
  with_tool(() => {
    write_pattern([(50, 0), (0, 50.5), (0, 1)], scale: "200 +- 0", error: 0.8)
    write_file("l", long)
    expect run_command("p l").stdout.contains("\n      or  (0 51 0)")
    expect run_command("p l --all").stdout.contains("  (0 50 0) or (0 51 0)  ")
  })
}

test "one solution isn't called settled if a spot has two possible labels" with scenarios {
  with_tool(() => {
    write_pattern([(50, 0), (0, 50.5), (0, 1)], scale: "200 +- 0", error: 0.55)
    write_file("l", long)
    expect ending("p l")
      == "0 AMBIGUOUS: only Long fits, but a spot has more than one possible label."
  })
}

test "a solution with no equivalents doesn't list any" with scenarios {
  with_tool(() => {
    write_pattern([(50.8, 0), (7.05, 40)], scale: "200 +- 2", error: 0.5)
    write_file("l", "lattice Lopsided\ncell 4 5 7 89 90.5 100\nabsent h = -1\n")
    expect ending("p l") == "0 SETTLED: only Lopsided fits, along zone axis [0 0 1]."
    expect not run_command("p l").stdout.contains("equivalent")
  })
}

test "groups with the same zone and labels go by their spots, however they're turned"
    with scenarios {
  expected = """
    Cubic: 2 solutions

      1. Along zone axis [0 0 1], with 1 stray spot
        spot  label     d seen  d lattice  angle seen  angle lattice
           1  (0 -1 0)   4.000      4.000         0.0            0.0
           2  (1 0 0)    4.000      4.000        90.0           90.0
           3  (2 -1 0)   1.778      1.789        62.8           63.4
           4  stray      1.800                   64.1
        This is one of 24 labelings that are equivalent by symmetry, along:
          [0 0 1] [0 1 0] [1 0 0] [-1 0 0] [0 -1 0] [0 0 -1]

      2. Along zone axis [0 0 1], with 1 stray spot
        spot  label     d seen  d lattice  angle seen  angle lattice
           1  (0 -1 0)   4.000      4.000         0.0            0.0
           2  (1 0 0)    4.000      4.000        90.0           90.0
           3  stray      1.778                   62.8
           4  (2 -1 0)   1.800      1.789        64.1           63.4
        This is one of 24 labelings that are equivalent by symmetry, along:
          [0 0 1] [0 1 0] [1 0 0] [-1 0 0] [0 -1 0] [0 0 -1]

    AMBIGUOUS: 2 solutions fit, for Cubic. They are one orientation, along zone axis [0 0 1], and differ only in their strays. Check spot-error.

    """

  with_tool(() => {
    write_file("l", cubic)
    for degrees in 0..360 by 15 {
      spots = turned([(100, 0), (0, 100), (103, 200), (97, 200)], u16(degrees))
      write_pattern(spots, scale: "400 +- 0%")
      expect run_command("--strays 1 p l") == CommandResult { stdout: expected }
    }
  })
}

test "a search that's cut short isn't called settled" with scenarios {
  with_tool(() => {
    write_file("l", concat([example_lattices, "lattice Big\ncell 200 200 200 90 90 90"]))
    expect ending("p l") == "3 INCOMPLETE: the search wasn't finished for Big."
    expect run_command("p l").stdout
      .contains("Big: not ruled out, since its indices could reach 152.")
    expect ending("p l --max-labelings 23")
      == "3 INCOMPLETE: the search wasn't finished for Silicon, Big."
  })
}

test "a rule counts although the comment before it ends with a lone CR" with scenarios {
  with_tool(() => {
    write_pattern([(100, 0), (0, 100)])
    write_file("l", "lattice A\ncell {cube}\n# body-centered\rabsent h+k+l = 2n+1\n")
    expect ending("p l") == "1 NO FIT: no candidate fits within the calibration error."
  })
}

test "a rule in which 1 and l were mixed up is refused, and doesn't rule gold out" with scenarios {
  cristobalite = "lattice Cristobalite\ncell 4.971 4.971 6.922 90 90 90\n"
  (rules, line) = each(
    ("absent h+k = 2n+1\nabsent h+1 = 2n+1", 8),
    ("absent h+k = 2n+1\nabsent 1 = 2n+1", 8),
    ("absent h+k = 2n+l\nabsent h+l = 2n+1", 7),
    ("{face_centered}\n{cristobalite}absent h = 0 and k = 0 and 1 != 4n", 11),
    ("{face_centered}\nabsent 2h = 2n+1", 9),
    ("{face_centered}\nabsent l = 0 and h = n", 9),
  )

  with_tool(() => {
    write_pattern(square)
    write_file("l", "{aluminum}{gold_cell}{rules}\n")
    result = run_command("p l")
    expect (result.exit_code, result.stdout) == (2, "")
    expect result.stderr.starts_with("spotindex: l:{line}: ")
  })
}

// How a face-centered cube with this spacing for (2 0 0), and that one for (2 2 0), fits `square`.
fn square_solution(name: Str, side: Str, diagonal: Str) -> Text {
  """
    {name}: 1 solution

      1. Along zone axis [0 0 1]
        spot  label    d seen  d lattice  angle seen  angle lattice
           1  (2 0 0)   2.030      {side}         0.0            0.0
           2  (0 2 0)   2.030      {side}        90.0           90.0
           3  (2 2 0)   1.436      {diagonal}        45.0           45.0
        This is one of 24 labelings that are equivalent by symmetry, along:
          [0 0 1] [0 1 0] [1 0 0] [-1 0 0] [0 -1 0] [0 0 -1]


    """
}

test "unusual rules, and conditions that contradict each other, keep their meaning" with scenarios {
  with_tool(() => {
    write_pattern(square)
    write_file(
      "l",
      "{aluminum}{gold_cell}absent 2n+1 = h+k\nabsent 2h+2l = 4n+2\nabsent h = 0 and h = 1\n",
    )

    expect run_command("p l") == CommandResult {
      stdout: square_solution("Aluminum", "2.025", "1.432")
        + square_solution("Gold", "2.039", "1.442")
        + "AMBIGUOUS: 2 solutions fit, for Aluminum, Gold.\n",
    }

    write_file(
      "l",
      "{aluminum}{silicon}absent h = -k and l = 2n+1\nabsent h-k = 1\nabsent h = 20\n",
    )

    expect run_command("p l") == CommandResult {
      stdout: square_solution("Aluminum", "2.025", "1.432")
        + "Silicon: no solution\n\nSETTLED: only Aluminum fits, along zone axis [0 0 1].\n",
    }
  })
}

const ceria = "lattice Ceria\ncell 5.4113 5.4113 5.4113 90 90 90\n{face_centered}\n"
const no_fit = "NO FIT: no candidate fits within the calibration error.\n"

test "silicon's forbidden spots along [0 1 1] only fit with --double" with scenarios {
  expected = """
    Silicon: 1 solution

      1. Along zone axis [0 1 1], with 2 double spots
        spot  label              d seen  d lattice  angle seen  angle lattice
           1  (1 1 -1)            3.134      3.136         0.0            0.0
           2  (1 -1 1)            3.134      3.136       109.5          109.5
           3  (1 1 -1)+(1 -1 1)   2.716      2.715        54.7           54.7
           4  (1 1 -1)+(1 1 -1)   1.568      1.568         0.0            0.0
        This is one of 24 labelings that are equivalent by symmetry, along:
          [0 1 1] [1 0 1] [1 1 0] [-1 0 1] [-1 1 0] [0 -1 1]
          [0 1 -1] [1 -1 0] [1 0 -1] [-1 -1 0] [-1 0 -1] [0 -1 -1]

    Aluminum: no solution

    SETTLED: only Silicon fits, along zone axis [0 1 1], with 2 double spots.

    """

  with_tool(() => {
    write_pattern([(73.7, 104.2), (73.7, -104.2), (147.3, 0), (147.3, 208.3)])
    write_file("l", silicon + aluminum)
    expect run_command("--double p l") == CommandResult { stdout: expected }
    expect run_command("p l") == CommandResult {
      exit_code: 1,
      stdout: "Silicon: no solution\n\nAluminum: no solution\n\n{no_fit}",
    }
  })
}

test "--double doesn't explain silicon's (2 0 0) along [0 0 1]" with scenarios {
  with_tool(() => {
    write_pattern([(147.3, 0), (0, 147.3), (147.3, 147.3)])
    write_file("l", silicon)
    expect run_command("--double p l")
      == CommandResult { exit_code: 1, stdout: "Silicon: no solution\n\n{no_fit}" }
  })
}

test "a solution with a double counts toward the verdict" with scenarios {
  expected = """
    Silicon: 1 solution

      1. Along zone axis [0 1 1], with 1 double spot
        spot  label              d seen  d lattice  angle seen  angle lattice
           1  (1 1 -1)            3.134      3.136         0.0            0.0
           2  (1 -1 1)            3.134      3.136       109.5          109.5
           3  (1 1 -1)+(1 -1 1)   2.716      2.715        54.7           54.7
        This is one of 24 labelings that are equivalent by symmetry, along:
          [0 1 1] [1 0 1] [1 1 0] [-1 0 1] [-1 1 0] [0 -1 1]
          [0 1 -1] [1 -1 0] [1 0 -1] [-1 -1 0] [-1 0 -1] [0 -1 -1]

    Ceria: 1 solution

      1. Along zone axis [0 1 1]
        spot  label     d seen  d lattice  angle seen  angle lattice
           1  (1 1 -1)   3.134      3.124         0.0            0.0
           2  (1 -1 1)   3.134      3.124       109.5          109.5
           3  (2 0 0)    2.716      2.706        54.7           54.7
        This is one of 24 labelings that are equivalent by symmetry, along:
          [0 1 1] [1 0 1] [1 1 0] [-1 0 1] [-1 1 0] [0 -1 1]
          [0 1 -1] [1 -1 0] [1 0 -1] [-1 -1 0] [-1 0 -1] [0 -1 -1]

    AMBIGUOUS: 2 solutions fit, for Silicon, Ceria.

    """

  with_tool(() => {
    write_pattern([(73.7, 104.2), (73.7, -104.2), (147.3, 0)])
    write_file("l", silicon + ceria)
    expect run_command("--double p l") == CommandResult { stdout: expected }
  })
}

test "angles can start at a double spot, and those are counted before strays" with scenarios {
  expected = """
    Magnesium: 1 solution

      1. Along zone axis [0 1 0], with 1 double spot and 1 stray spot
        spot  label             d seen  d lattice  angle seen  angle lattice
           1  (1 0 1)+(-1 0 0)   5.208      5.211         0.0            0.0
           2  (-1 0 0)           2.780      2.779        90.0           90.0
           3  (-1 0 1)           2.452      2.452        61.9           61.9
           4  (1 0 2)            1.901      1.901        43.2           43.1
           5  stray              3.560                  147.7
        This is one of 12 labelings that are equivalent by symmetry, along:
          [0 1 0] [1 0 0] [-1 0 0] [0 -1 0] [1 1 0] [-1 -1 0]

    SETTLED: only Magnesium fits, along zone axis [0 1 0], with 1 double spot and 1 stray spot.

    """

  with_tool(() => {
    write_pattern([(0, 76.8), (143.9, 0), (143.9, 76.8), (-143.9, 153.5), (-60, -95)])
    write_file("l", magnesium)
    expect run_command("--double --strays 1 p l") == CommandResult { stdout: expected }
  })
}

test "all of a solution's spots may be doubles" with scenarios {
  lattices = """
    lattice Rutile
    cell 4.594 4.594 2.959 90 90 90
    absent h = 0 and k+l = 2n+1
    absent k = 0 and h+l = 2n+1
    """

  expected = """
    Rutile: 1 solution

      1. Along zone axis [0 0 1], with 2 double spots
        spot  label              d seen  d lattice  angle seen  angle lattice
           1  (2 1 0)+(-1 -1 0)   4.592      4.594         0.0            0.0
           2  (2 1 0)+(-2 0 0)    4.592      4.594        90.0           90.0
        This is one of 8 labelings that are equivalent by symmetry, along:
          [0 0 1] [0 0 -1]

    SETTLED: only Rutile fits, along zone axis [0 0 1], with 2 double spots.

    """

  with_tool(() => {
    write_pattern([(87.1, 0), (0, 87.1)])
    write_file("l", lattices)
    expect run_command("--double p l") == CommandResult { stdout: expected }
  })
}

test "each line under --all chooses its own parents" with scenarios {
  lattices = """
    lattice Zirconia
    cell 5.151 5.212 5.317 90 99.23 90
    absent k = 0 and l = 2n+1
    absent h = 0 and l = 0 and k = 2n+1
    """

  expected = """
    Zirconia: 1 solution

      1. Along zone axis [0 0 1], with 1 double spot
        spot  label             d seen  d lattice  angle seen  angle lattice
           1  (1 1 0)+(-1 0 0)   5.175      5.212         0.0            0.0
           2  (1 0 0)            5.083      5.084        90.0           90.0
        This is one of 4 labelings that are equivalent by symmetry, along:
          [0 0 1]   (1 1 0)+(-1 0 0)   (1 0 0)
          [0 0 1]   (1 0 0)+(-1 -1 0)  (-1 0 0)
          [0 0 -1]  (1 0 0)+(-1 -1 0)  (1 0 0)
          [0 0 -1]  (1 1 0)+(-1 0 0)   (-1 0 0)

    SETTLED: only Zirconia fits, along zone axis [0 0 1], with 1 double spot.

    """

  with_tool(() => {
    write_pattern([(0, 77.3), (78.7, 0)], scale: "400 +- 1%", error: 0.3)
    write_file("l", lattices)
    expect run_command("--double --all p l") == CommandResult { stdout: expected }
  })
}

test "a spot that matches a label and a double shows both, and isn't a double spot" with scenarios {
  with_tool(() => {
    write_pattern([(50, 0), (0, 50.5), (0, 1)], scale: "200 +- 0", error: 0.55)
    write_file("l", "{long}absent k = 102n+51\n")
    expect ending("p l") == "0 SETTLED: only Long fits, along zone axis [0 0 1]."
    expect ending("p l --double")
      == "0 AMBIGUOUS: only Long fits, but a spot has more than one possible label."

    printed = run_command("p l --double --all").stdout
    expect printed.contains("1. Along zone axis [0 0 1]\n")
    expect printed.contains("\n      or  (0 50 0)+(0 1 0)  ")
    expect printed.contains("  (0 50 0) or (0 50 0)+(0 1 0)  ")
  })
}

const titanate = "lattice Strontium titanate\ncell 3.905 3.905 3.905 90 90 90\n"
const ortho = "lattice Ortho\ncell 4 5 1.3 90 90 90\n"

test "--near names the label that a stray is nearest to" with scenarios {
  expected = """
    Strontium titanate: 1 solution

      1. Along zone axis [0 0 1], with 1 stray spot
        spot  label               d seen  d lattice  angle seen  angle lattice
           1  (1 0 0)              3.906      3.905         0.0            0.0
           2  (0 1 0)              3.906      3.905        90.0           90.0
           3  (1 1 0)              2.762      2.761        45.0           45.0
           4  stray near (2 1 0)   1.707      1.746        26.6           26.6
        This is one of 24 labelings that are equivalent by symmetry, along:
          [0 0 1] [0 1 0] [1 0 0] [-1 0 0] [0 -1 0] [0 0 -1]

    SETTLED: only Strontium titanate fits, along zone axis [0 0 1], with 1 stray spot.

    """

  with_tool(() => {
    write_pattern([(102.4, 0), (0, 102.4), (102.4, 102.4), (209.5, 105)], scale: "400 +- 1%")
    write_file("l", titanate)
    expect run_command("--near --strays 1 p l") == CommandResult { stdout: expected }
  })
}

test "with --near, angles still start at a labeled spot, and --all still says stray"
    with scenarios {
  expected = """
    Kyanite: 1 solution

      1. Along zone axis [0 0 1], with 2 stray spots
        spot  label                 d seen  d lattice  angle seen  angle lattice
           1  stray near (2 -1 0)    3.419      3.446        22.9           26.0
           2  (1 0 0)                6.711      6.710         0.0            0.0
           3  (0 1 0)                7.532      7.535        73.7           73.7
           4  (1 1 0)                4.430      4.430        34.4           34.3
           5  (-1 2 0)               3.768      3.769       106.3          106.3
           6  (3 1 0)                1.997      1.996        14.7           14.7
           7  stray near (-2 -2 0)   2.121      2.215       147.0          145.7
        This is one of 2 labelings that are equivalent by symmetry, along:
          [0 0 1]  stray  (1 0 0)   (0 1 0)   (1 1 0)    (-1 2 0)  (3 1 0)    stray
          [0 0 1]  stray  (-1 0 0)  (0 -1 0)  (-1 -1 0)  (1 -2 0)  (-3 -1 0)  stray

    SETTLED: only Kyanite fits, along zone axis [0 0 1], with 2 stray spots.

    """

  with_tool(() => {
    write_pattern(
      [
        (-56.2, -102.6),
        (-6, -59.3),
        (49.2, -20),
        (43.2, -79.3),
        (104.4, 19.3),
        (31.2, -197.9),
        (-86.4, 167.6),
      ],
      scale: "400 +- 1%",
      error: 0.5,
    )
    write_file("l", "lattice Kyanite\ncell 7.126 7.852 5.572 89.99 101.11 106.03\n")
    expect run_command("--near --strays 2 --all p l") == CommandResult { stdout: expected }
  })
}

test "a stray that's halfway between two labels is near the greater" with scenarios {
  expected = """
    Ortho: 1 solution

      1. Along zone axis [0 0 1], with 1 stray spot
        spot  label               d seen  d lattice  angle seen  angle lattice
           1  (1 0 0)              4.000      4.000         0.0            0.0
           2  (0 1 0)              5.000      5.000        90.0           90.0
           3  (1 1 0)              3.123      3.123        38.7           38.7
           4  stray near (2 1 0)   1.961      1.857        11.3           21.8
        This is one of 4 labelings that are equivalent by symmetry, along:
          [0 0 1] [0 0 -1]

    SETTLED: only Ortho fits, along zone axis [0 0 1], with 1 stray spot.

    """

  with_tool(() => {
    write_pattern([(60, 80), (-64, 48), (-4, 128), (88, 184)], scale: "400 +- 1%", error: 1)
    write_file("l", ortho)
    expect run_command("--near --strays 1 p l") == CommandResult { stdout: expected }
  })
}

test "a stray beside the center isn't said to be near (0 0 0)" with scenarios {
  expected = """
    Ortho: 1 solution

      1. Along zone axis [0 0 1], with 1 stray spot
        spot  label               d seen  d lattice  angle seen  angle lattice
           1  (1 0 0)              4.000      4.000         0.0            0.0
           2  (0 1 0)              5.000      5.000        90.0           90.0
           3  (1 1 0)              3.123      3.123        38.7           38.7
           4  stray near (0 1 0)  18.711      5.000        10.8           90.0
        This is one of 4 labelings that are equivalent by symmetry, along:
          [0 0 1] [0 0 -1]

    SETTLED: only Ortho fits, along zone axis [0 0 1], with 1 stray spot.

    """

  with_tool(() => {
    write_pattern([(100, 0), (0, 80), (100, 80), (21, 4)], scale: "400 +- 1%", error: 1)
    write_file("l", ortho)
    expect run_command("--near --strays 1 p l") == CommandResult { stdout: expected }
  })
}

test "--near goes by the scale that fits, and not the stated one" with scenarios {
  expected = """
    Long: 1 solution

      1. Along zone axis [0 0 1], with 1 stray spot
        spot  label                d seen  d lattice  angle seen  angle lattice
           1  (1 0 0)              19.231     20.000         0.0            0.0
           2  (0 1 0)               3.846      4.000        90.0           90.0
           3  (3 1 0)               3.298      3.430        59.0           59.0
           4  stray near (16 0 0)   1.180      1.250         0.5            0.0
        This is one of 4 labelings that are equivalent by symmetry, along:
          [0 0 1] [0 0 -1]

    SETTLED: only Long fits, along zone axis [0 0 1], with 1 stray spot.

    """

  with_tool(() => {
    write_pattern([(20.8, 0), (0, 104), (62.4, 104), (339, 3)], scale: "400 +- 5%", error: 0.5)
    write_file("l", "lattice Long\ncell 20 4 1.3 90 90 90\n")
    expect run_command("--near --strays 1 p l") == CommandResult { stdout: expected }
  })
}

test "--near can name a label past the largest index that's searched" with scenarios {
  with_tool(() => {
    write_file("l", cubic)
    for degrees in 0..360 by 15 {
      spots = turned([(200, 0), (0, 200), (290, 0), (200, 100)], u16(degrees))
      write_pattern(spots, scale: "400 +- 1%", error: 1e-12)
      expect run_command("--near --strays 1 --max-index 2 p l").stdout
        .contains("stray near (3 0 0)")
    }
  })
}

test "--near works on a solution with a double spot" with scenarios {
  expected = """
    Silicon: 1 solution

      1. Along zone axis [0 1 1], with 1 double spot and 1 stray spot
        spot  label                d seen  d lattice  angle seen  angle lattice
           1  (1 1 -1)              3.135      3.136         0.0            0.0
           2  (1 -1 1)              3.136      3.136       109.4          109.5
           3  (1 1 -1)+(1 -1 1)     2.716      2.715        54.7           54.7
           4  stray near (3 1 -1)   1.594      1.638        29.5           29.5
        This is one of 24 labelings that are equivalent by symmetry, along:
          [0 1 1] [1 0 1] [1 1 0] [-1 0 1] [-1 1 0] [0 -1 1]
          [0 1 -1] [1 -1 0] [1 0 -1] [-1 -1 0] [-1 0 -1] [0 -1 -1]

    SETTLED: only Silicon fits, along zone axis [0 1 1], with 1 double spot and 1 stray spot.

    """

  with_tool(() => {
    write_pattern([(67.3, 108.4), (79.8, -99.5), (147, 8.9), (220.3, 120.3)], scale: "400 +- 1%")
    write_file("l", silicon)
    expect run_command("--near --strays 1 --double p l") == CommandResult { stdout: expected }
  })
}

test "each solution has its own label for a stray" with scenarios {
  expected = """
    Aluminum: 1 solution

      1. Along zone axis [0 0 1], with 1 stray spot
        spot  label               d seen  d lattice  angle seen  angle lattice
           1  (2 0 0)              2.025      2.025         0.0            0.0
           2  (0 2 0)              2.025      2.025        90.0           90.0
           3  (2 2 0)              1.432      1.432        45.0           45.0
           4  stray near (4 0 0)   0.990      1.012         0.9            0.0
        This is one of 24 labelings that are equivalent by symmetry, along:
          [0 0 1] [0 1 0] [1 0 0] [-1 0 0] [0 -1 0] [0 0 -1]

    Ferrite: 1 solution

      1. Along zone axis [0 0 1], with 1 stray spot
        spot  label                d seen  d lattice  angle seen  angle lattice
           1  (1 -1 0)              2.025      2.027         0.0            0.0
           2  (1 1 0)               2.025      2.027        90.0           90.0
           3  (2 0 0)               1.432      1.433        45.0           45.0
           4  stray near (2 -2 0)   0.990      1.013         0.9            0.0
        This is one of 24 labelings that are equivalent by symmetry, along:
          [0 0 1] [0 1 0] [1 0 0] [-1 0 0] [0 -1 0] [0 0 -1]

    AMBIGUOUS: 2 solutions fit, for Aluminum, Ferrite.

    """

  with_tool(() => {
    write_pattern([(197.5, 0), (0, 197.5), (197.5, 197.5), (404, 6)], scale: "400 +- 1%")
    write_file(
      "l",
      aluminum + "lattice Ferrite\ncell 2.8665 2.8665 2.8665 90 90 90\nabsent h+k+l = 2n+1\n",
    )
    expect run_command("--near --strays 1 p l") == CommandResult { stdout: expected }
  })
}

test "--near doesn't allow a stray by itself" with scenarios {
  expected = """
    Strontium titanate: no solution

    NO FIT: no candidate fits within the calibration error.

    """

  with_tool(() => {
    write_pattern([(102.4, 0), (0, 102.4), (102.4, 102.4), (209.5, 105)], scale: "400 +- 1%")
    write_file("l", titanate)
    expect run_command("--near p l") == CommandResult { exit_code: 1, stdout: expected }
  })
}

test "a stray beside silicon's (2 0 0) is never shown with that label" with scenarios {
  with_tool(() => {
    write_pattern([(73.7, 104.2), (73.7, -104.2), (140, 6)])
    write_file("l", silicon)
    expect run_command("--near --strays 1 p l").stdout
      .contains("  3  stray near (1 1 -1)   2.855      3.136        52.3            0.0\n")
    expect run_command("--near --strays 1 --double p l").stdout
      .contains("  3  stray near (1 1 -1)+(1 -1 1)   2.855      2.715        52.3           54.7\n")
  })
}

test "a stray is on a forbidden reflection just when that's within its error" with scenarios {
  expected = """
    Silicon: 1 solution

      1. Along zone axis [0 1 1], with 2 stray spots
        spot  label                            d seen  d lattice  angle seen  angle lattice
           1  (1 1 -1)                          3.134      3.136         0.0            0.0
           2  (1 -1 1)                          3.134      3.136       109.5          109.5
           3  (0 2 -2)                          1.920      1.920        35.3           35.3
           4  (-1 1 -1)                         3.134      3.136        70.5           70.5
           5  stray on a forbidden reflection   2.694                   54.7
           6  stray near (-3 1 -1)              2.681      1.638       125.2          100.0
        This is one of 24 labelings that are equivalent by symmetry, along:
          [0 1 1] [1 0 1] [1 1 0] [-1 0 1] [-1 1 0] [0 -1 1]
          [0 1 -1] [1 -1 0] [1 0 -1] [-1 -1 0] [-1 0 -1] [0 -1 -1]

    SETTLED: only Silicon fits, along zone axis [0 1 1], with 2 stray spots.

    """

  with_tool(() => {
    write_pattern([
      (73.7, 104.2),
      (73.7, -104.2),
      (0, 208.3),
      (-73.7, 104.2),
      (148.5, 0),
      (-149.2, 0.3),
    ])
    write_file("l", silicon)
    expect run_command("--near --strays 2 p l") == CommandResult { stdout: expected }
  })
}

test "with --double, a stray can be on a forbidden reflection that has no parents" with scenarios {
  expected = """
    Silicon: 1 solution

      1. Along zone axis [0 0 1], with 1 stray spot
        spot  label                            d seen  d lattice  angle seen  angle lattice
           1  (2 2 0)                           1.920      1.920         0.0            0.0
           2  (2 -2 0)                          1.920      1.920        90.0           90.0
           3  (4 0 0)                           1.358      1.358        45.0           45.0
           4  stray on a forbidden reflection   2.716                   45.0
        This is one of 24 labelings that are equivalent by symmetry, along:
          [0 0 1] [0 1 0] [1 0 0] [-1 0 0] [0 -1 0] [0 0 -1]

    SETTLED: only Silicon fits, along zone axis [0 0 1], with 1 stray spot.

    """

  with_tool(() => {
    write_pattern([(147.3, 147.3), (147.3, -147.3), (294.6, 0), (0, 147.3)])
    write_file("l", silicon)
    expect run_command("--near --double --strays 1 p l") == CommandResult { stdout: expected }
  })
}

test "solutions that only differ in their strays are called one orientation" with scenarios {
  expected = """
    Aluminum: no solution

    Gold: no solution

    Ferrite: no solution

    Silicon: 2 solutions

      1. Along zone axis [0 1 1], with 1 stray spot
        spot  label      d seen  d lattice  angle seen  angle lattice
           1  (1 1 -1)    3.134      3.136         0.0            0.0
           2  (1 -1 1)    3.134      3.136       109.5          109.5
           3  (-1 1 -1)   3.134      3.136        70.5           70.5
           4  (0 2 -2)    1.906      1.920        35.3           35.3
           5  stray       1.935                  144.7
        This is one of 24 labelings that are equivalent by symmetry, along:
          [0 1 1] [1 0 1] [1 1 0] [-1 0 1] [-1 1 0] [0 -1 1]
          [0 1 -1] [1 -1 0] [1 0 -1] [-1 -1 0] [-1 0 -1] [0 -1 -1]

      2. Along zone axis [0 1 1], with 1 stray spot
        spot  label      d seen  d lattice  angle seen  angle lattice
           1  (1 1 -1)    3.134      3.136         0.0            0.0
           2  (1 -1 1)    3.134      3.136       109.5          109.5
           3  (-1 1 -1)   3.134      3.136        70.5           70.5
           4  stray       1.906                   35.3
           5  (0 -2 2)    1.935      1.920       144.7          144.7
        This is one of 24 labelings that are equivalent by symmetry, along:
          [0 1 1] [1 0 1] [1 1 0] [-1 0 1] [-1 1 0] [0 -1 1]
          [0 1 -1] [1 -1 0] [1 0 -1] [-1 -1 0] [-1 0 -1] [0 -1 -1]

    Magnesium: no solution

    AMBIGUOUS: 2 solutions fit, for Silicon. They are one orientation, along zone axis [0 1 1], and differ only in their strays. Check spot-error.

    """

  with_tool(() => {
    write_pattern([(73.7, 104.2), (73.7, -104.2), (-73.7, 104.2), (0, 209.9), (0, -206.7)])
    expect run_command("--strays 1 p l") == CommandResult { stdout: expected }
  })
}

test "twins that only share a row of spots aren't called one orientation" with scenarios {
  with_tool(() => {
    write_pattern([
      (73.7, 104.2),
      (-73.7, -104.2),
      (73.7, -104.2),
      (0, 208.3),
      (-122.8, 34.7),
      (196.4, 69.4),
    ])
    write_file("l", silicon)
    expect ending("--strays 2 p l") == "0 AMBIGUOUS: 2 solutions fit, for Silicon."
  })
}

test "two candidates' solutions aren't called one orientation, though each one's would be"
    with scenarios {
  with_tool(() => {
    write_pattern([(98.4, 139.2), (98.4, -139.2), (-98.4, 139.2), (0, 280.1), (0, -276.7)])
    write_file("l", aluminum + gold_cell + face_centered)
    expect ending("--strays 1 p l") == "0 AMBIGUOUS: 4 solutions fit, for Aluminum, Gold."

    write_file("l", aluminum)
    expect ending("--strays 1 p l").contains(" for Aluminum. They are one orientation, ")
  })
}

test "reflections with no spots don't count against the only candidate" with scenarios {
  var spots = List<(F64, F64)>()
  for h in -5..=5 {
    for k in -5..=5 {
      if 0 < h * h + k * k <= 25 { spots.push((197.55 * F64(h), 197.55 * F64(k))) }
    }
  }

  glides = "absent h = 0 and k+l != 4n\nabsent k = 0 and h+l != 4n\nabsent l = 0 and h+k != 4n"
  with_tool(() => {
    write_pattern(spots)
    write_file("l", "lattice Spinel\ncell 8.083 8.083 8.083 90 90 90\n{face_centered}\n{glides}")
    expect ending("p l") == "0 SETTLED: only Spinel fits, along zone axis [0 0 1]."

    write_file("l", aluminum)
    expect ending("p l") == "0 SETTLED: only Aluminum fits, along zone axis [0 0 1]."
  })
}

test "bad input is named, with its line" with scenarios {
  with_tool(() => {
    expect ending("x l") == "2 spotindex: \"x\": no such file or folder"
    expect ending("p p") == "2 spotindex: p:2: expected `lattice` and a name"
    expect ending("p l --strays 3").ends_with("Add more, or allow fewer strays")
    expect run_command("p l --strays -1").exit_code == 2

    write_file("p", "spot 197 0\nspot 0 197\n")
    expect ending("p l") == "2 spotindex: p: there's no `scale` line"

    write_pattern([(100, 0), (-200, 1)])
    expect ending("p l")
      == "2 spotindex: a zone axis needs spots that aren't all in one line through the center. Add more"
  })
}

// Changes one byte of the text, or cuts it short there.
fn damaged(text: [u8], position: u16, new_byte: u8?) -> Text {
  var bytes = copy text
  index = Int(position) % bytes.size
  if new_byte is some(byte) { bytes[index] = byte } else { bytes.truncate(index) }
  bytes.utf8_lossy()
}

test "damaged input neither hangs nor panics" (position: u16, new_byte: u8?) {
  _ = tasks.isolated(limits: tasks.Limits { cpu: :total(20s) }, () => {
    measured = pattern.parse(damaged(example_pattern, position, new_byte)) catch _ { return 0 }
    lattices = candidates.parse(damaged(example_lattices, position, new_byte)) catch _ { return 0 }
    settings = Settings { max_index: 12, max_labelings: 1000 }
    found = lattices.map(each => findings.examine(measured, each, settings)) catch _ { return 0 }
    report.text(measured, found, settings, Detail { shows_all: true, shows_near: true }).size
  })
}
