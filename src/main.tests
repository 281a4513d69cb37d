// Runs the real main on a simulated machine, to test its verdicts, limits and tables. The files
// named main_*.tests use the helpers here to test its input and its other options.
import server/scenarios { CommandResult, run_command, write_file }
import ./samples { cube, diamond_absences, face_centered, pattern_file }

pub const example_pattern: [u8] = embed "../examples/pattern.txt"
pub const example_lattices: [u8] = embed "../examples/lattices.txt"
const example_report: [u8] = embed "../test/example.out"

pub const aluminum = "lattice Aluminum\ncell 4.0495 4.0495 4.0495 90 90 90\n{face_centered}\n"
pub const gold_cell = "lattice Gold\ncell 4.0782 4.0782 4.0782 90 90 90\n"
pub const silicon = "lattice Silicon\ncell 5.431 5.431 5.431 90 90 90\n{diamond_absences}\n"
pub const cubic = "lattice Cubic\ncell {cube}\n"
pub const long = "lattice Long\ncell 4 200 0.1 90 90 90\n"

pub const magnesium =
  "lattice Magnesium\ncell 3.2094 3.2094 5.2108 90 90 120\nabsent h+2k = 3n and l = 2n+1\n"

// Aluminum and gold both make these spots along [0 0 1].
pub const square: [(F64, F64); 3] = [(197, 0), (0, 197), (197, 197)]

// The files p and l start as the examples.
pub fn with_tool(scene: fn()) {
  scenarios.run(main, autostart: false, () => {
    write_file("p", example_pattern)
    write_file("l", example_lattices)
    scene()
  })
}

pub fn write_pattern(spots: [(F64, F64)], scale: Str = "400 +- 2%", error: F64 = 1.5) {
  write_file("p", pattern_file(scale, error, spots))
}

// The exit code and the report's last line.
pub fn ending(arguments: Str) -> Text {
  result = run_command(arguments)
  "{result.exit_code} {result.stdout.lines().last() else result.stderr.trim()}"
}

test "the example is silicon" with scenarios {
  with_tool(() => {
    expect run_command("p l") == CommandResult { stdout: example_report.utf8_lossy() }
    expect ending("p l") == "0 SETTLED: only Silicon fits, along zone axis [0 1 1]."
  })
}

test "a square net could be three of the metals" with scenarios {
  with_tool(() => {
    write_pattern(square)
    expect ending("p l") == "0 AMBIGUOUS: 3 solutions fit, for Aluminum, Gold, Ferrite."
  })
}

test "one solution isn't called settled if a spot has two possible labels" with scenarios {
  with_tool(() => {
    write_pattern([(50, 0), (0, 50.5), (0, 1)], scale: "200 +- 0", error: 0.55)
    write_file("l", long)
    expect ending("p l")
      == "0 AMBIGUOUS: only Long fits, but a spot has more than one possible label."
  })
}

test "reflections with no spots don't count against the only candidate" with scenarios {
  var spots = List<(F64, F64)>()
  for h in -5..=5 {
    for k in -5..=5 {
      if 0 < h * h + k * k <= 25 { spots.push((197.55 * F64(h), 197.55 * F64(k))) }
    }
  }

  glides = "absent h = 0 and k+l != 4n\nabsent k = 0 and h+l != 4n\nabsent l = 0 and h+k != 4n"
  with_tool(() => {
    write_pattern(spots)
    write_file("l", "lattice Spinel\ncell 8.083 8.083 8.083 90 90 90\n{face_centered}\n{glides}")
    expect ending("p l") == "0 SETTLED: only Spinel fits, along zone axis [0 0 1]."

    write_file("l", aluminum)
    expect ending("p l") == "0 SETTLED: only Aluminum fits, along zone axis [0 0 1]."
  })
}

test "a large cell is settled by spots that are far from the center" with scenarios {
  expected = """
    Large: 1 solution

      1. Along zone axis [0 0 1]
        spot  label        d seen  d lattice  angle seen  angle lattice
           1  (2 -22 0)     1.100      1.100         0.0            0.0
           2  (23 -3 0)     1.048      1.048        77.4           77.4
           3  (12 20 0)     1.042      1.042       143.8          143.8
           4  (-17 -17 0)   1.011      1.011        50.2           50.2
        This is one of 8 labelings that are equivalent by symmetry, along:
          [0 0 1] [0 0 -1]

    SETTLED: only Large fits, along zone axis [0 0 1].

    """

  with_tool(() => {
    spots = [(362.1, 32.9), (49.4, 378.6), (-329.2, 197.5), (279.8, -279.8)]
    write_pattern(spots, scale: "400 +- 0.1%", error: 0.2)
    write_file("l", "lattice Large\ncell 24.3 24.3 24.3 90 90 90\nabsent h+k = 2n+1\n")
    expect run_command("p l") == CommandResult { stdout: expected }
  })
}

test "a search that's cut short isn't called settled" with scenarios {
  with_tool(() => {
    write_file("l", concat([example_lattices, "lattice Big\ncell 200 200 200 90 90 90"]))
    expect ending("p l") == "3 INCOMPLETE: the search wasn't finished for Big."
    expect run_command("p l").stdout
      .contains("Big: not ruled out, since its indices could reach 152.")
    expect ending("p l --max-labelings 23")
      == "3 INCOMPLETE: the search wasn't finished for Silicon, Big."
  })
}

test "a candidate that passes --max-index doesn't hide the others" with scenarios {
  expected = """
    Aluminum: 1 solution

      1. Along zone axis [0 0 1]
        spot  label    d seen  d lattice  angle seen  angle lattice
           1  (2 0 0)   2.030      2.025         0.0            0.0
           2  (0 2 0)   2.030      2.025        90.0           90.0
           3  (2 2 0)   1.436      1.432        45.0           45.0
        This is one of 24 labelings that are equivalent by symmetry, along:
          [0 0 1] [0 1 0] [1 0 0] [-1 0 0] [0 -1 0] [0 0 -1]

    Faujasite: not ruled out, since its indices could reach 17. Check the units, or raise --max-index.

    INCOMPLETE: the search wasn't finished for Faujasite.

    """

  with_tool(() => {
    write_pattern(square)
    write_file("l", "{aluminum}lattice Faujasite\ncell 24.3 24.3 24.3 90 90 90\n{face_centered}")
    expect run_command("--max-index 16 p l") == CommandResult { exit_code: 3, stdout: expected }
  })
}

test "a candidate that passes --max-labelings lists no solutions" with scenarios {
  expected = """
    Aluminum: not ruled out, since too many labelings fit. Add spots, tighten the errors or raise --max-labelings.

    Silicon: no solution

    INCOMPLETE: the search wasn't finished for Aluminum.

    """

  with_tool(() => {
    write_pattern(square)
    write_file("l", aluminum + silicon)
    expect run_command("--max-labelings 23 p l") == CommandResult { exit_code: 3, stdout: expected }
  })
}

test "--all lists each equivalent labeling" with scenarios {
  with_tool(() => {
    listed = run_command("p l --all").stdout
      .lines()
      .filter(line => line.starts_with("      ["))
      .map(line => line.words().list().join(" "))

    expect Set.of(listed).size == 24
    expect listed.has("[0 1 1] (1 1 -1) (-1 1 -1) (0 2 -2) (-1 -1 1) (-4 0 0)")
  })
}

test "a spot with two possible labels shows both" with scenarios {
  with_tool(() => {
    write_pattern([(50, 0), (0, 50.5), (0, 1)], scale: "200 +- 0", error: 0.8)
    write_file("l", long)
    expect run_command("p l").stdout.contains("\n      or  (0 51 0)")
    expect run_command("p l --all").stdout.contains("  (0 50 0) or (0 51 0)  ")
  })
}

test "a spot's second label is in an `or` row, and in each line under --all" with scenarios {
  expected = """
    Long: 1 solution

      1. Along zone axis [0 0 1]
        spot  label      d seen  d lattice  angle seen  angle lattice
           1  (1 0 0)     4.000      4.000         0.0            0.0
           2  (0 30 0)    6.557      6.667        90.0           90.0
          or  (0 31 0)    6.557      6.452        90.0           90.0
           3  (0 1 0)   200.000    200.000        90.0           90.0
        This is one of 4 labelings that are equivalent by symmetry, along:
          [0 0 1]   (1 0 0)   (0 30 0) or (0 31 0)    (0 1 0)
          [0 0 1]   (-1 0 0)  (0 -31 0) or (0 -30 0)  (0 -1 0)
          [0 0 -1]  (1 0 0)   (0 -31 0) or (0 -30 0)  (0 -1 0)
          [0 0 -1]  (-1 0 0)  (0 30 0) or (0 31 0)    (0 1 0)

    AMBIGUOUS: only Long fits, but a spot has more than one possible label.

    """

  with_tool(() => {
    write_pattern([(50, 0), (0, 30.5), (0, 1)], scale: "200 +- 0", error: 0.55)
    write_file("l", long)
    expect run_command("--all p l") == CommandResult { stdout: expected }
  })
}

test "a solution with no equivalents doesn't list any" with scenarios {
  with_tool(() => {
    write_pattern([(50.8, 0), (7.05, 40)], scale: "200 +- 2", error: 0.5)
    write_file("l", "lattice Lopsided\ncell 4 5 7 89 90.5 100\nabsent h = -1\n")
    expect ending("p l") == "0 SETTLED: only Lopsided fits, along zone axis [0 0 1]."
    expect not run_command("p l").stdout.contains("equivalent")
  })
}
