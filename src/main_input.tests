// Runs main on input that has mistakes, or is unusual.
import tasks
import server/scenarios { CommandResult, run_command, write_file }
import ./candidates
import ./findings
import ./main {
  aluminum, ending, example_lattices, example_pattern, gold_cell, magnesium, silicon, square,
  with_tool, write_pattern,
}
import ./pattern
import ./report { Detail }
import ./samples { cube, face_centered }
import ./search { Settings }

test "a pattern can have comments, a center, distortion and two spots at one place" with scenarios {
  written = """
    # Pixels, from the corner of the image.
    scale 400 ± 8
    spot-error 1
    distortion 1%  # without this, nothing fits
    center 512 500
    spot 656.2 500
    spot 584.1 624.9
    spot 728.3 624.9
    spot 804 500
    spot 227 500.2
    spot 656 500.4
    """

  expected = """
    Aluminum: no solution

    Magnesium: 1 solution

      1. Along zone axis [0 0 1]
        spot  label     d seen  d lattice  angle seen  angle lattice
           1  (1 0 0)    2.774      2.779         0.0            0.0
           2  (0 1 0)    2.774      2.779        60.0           60.0
           3  (1 1 0)    1.601      1.605        30.0           30.0
           4  (2 0 0)    1.370      1.390         0.0            0.0
           5  (-2 0 0)   1.404      1.390       180.0          180.0
           6  (1 0 0)    2.778      2.779         0.2            0.0
        This is one of 12 labelings that are equivalent by symmetry, along:
          [0 0 1] [0 0 -1]

    SETTLED: only Magnesium fits, along zone axis [0 0 1].

    """

  with_tool(() => {
    write_file("p", written)
    write_file("l", aluminum + magnesium)
    expect run_command("p l") == CommandResult { stdout: expected }
  })
}

test "bad input is named, with its line" with scenarios {
  with_tool(() => {
    expect ending("x l") == "2 spotindex: \"x\": no such file or folder"
    expect ending("p p") == "2 spotindex: p:2: expected `lattice` and a name"
    expect ending("p l --strays 3").ends_with("Add more, or allow fewer strays")
    expect run_command("p l --strays -1").exit_code == 2

    write_file("p", "spot 197 0\nspot 0 197\n")
    expect ending("p l") == "2 spotindex: p: there's no `scale` line"

    write_pattern([(100, 0), (-200, 1)])
    expect ending("p l")
      == "2 spotindex: a zone axis needs spots that aren't all in one line through the center. Add more"
  })
}

test "a spot at the center is refused, with its line" with scenarios {
  written = """
    scale 400 +- 2%
    spot-error 1.5
    center 512 512
    spot 709 512
    spot 512 709
    spot 513 511
    """

  with_tool(() => {
    write_file("p", written)
    write_file("l", aluminum)
    expect run_command("p l") == CommandResult {
      exit_code: 2,
      stderr: "spotindex: p:6: this spot is within its error of the center, so leave it out\n",
    }
  })
}

test "a rule counts although the comment before it ends with a lone CR" with scenarios {
  with_tool(() => {
    write_pattern([(100, 0), (0, 100)])
    write_file("l", "lattice A\ncell {cube}\n# body-centered\rabsent h+k+l = 2n+1\n")
    expect ending("p l") == "1 NO FIT: no candidate fits within the calibration error."
  })
}

test "a rule in which 1 and l were mixed up is refused, and doesn't rule gold out" with scenarios {
  cristobalite = "lattice Cristobalite\ncell 4.971 4.971 6.922 90 90 90\n"
  (rules, line) = each(
    ("absent h+k = 2n+1\nabsent h+1 = 2n+1", 8),
    ("absent h+k = 2n+1\nabsent 1 = 2n+1", 8),
    ("absent h+k = 2n+l\nabsent h+l = 2n+1", 7),
    ("{face_centered}\n{cristobalite}absent h = 0 and k = 0 and 1 != 4n", 11),
    ("{face_centered}\nabsent 2h = 2n+1", 9),
    ("{face_centered}\nabsent l = 0 and h = n", 9),
  )

  with_tool(() => {
    write_pattern(square)
    write_file("l", "{aluminum}{gold_cell}{rules}\n")
    result = run_command("p l")
    expect (result.exit_code, result.stdout) == (2, "")
    expect result.stderr.starts_with("spotindex: l:{line}: ")
  })
}

// How a face-centered cube with this spacing for (2 0 0), and that one for (2 2 0), fits `square`.
fn square_solution(name: Str, side: Str, diagonal: Str) -> Text {
  """
    {name}: 1 solution

      1. Along zone axis [0 0 1]
        spot  label    d seen  d lattice  angle seen  angle lattice
           1  (2 0 0)   2.030      {side}         0.0            0.0
           2  (0 2 0)   2.030      {side}        90.0           90.0
           3  (2 2 0)   1.436      {diagonal}        45.0           45.0
        This is one of 24 labelings that are equivalent by symmetry, along:
          [0 0 1] [0 1 0] [1 0 0] [-1 0 0] [0 -1 0] [0 0 -1]


    """
}

test "unusual rules, and conditions that contradict each other, keep their meaning" with scenarios {
  with_tool(() => {
    write_pattern(square)
    write_file(
      "l",
      "{aluminum}{gold_cell}absent 2n+1 = h+k\nabsent 2h+2l = 4n+2\nabsent h = 0 and h = 1\n",
    )

    expect run_command("p l") == CommandResult {
      stdout: square_solution("Aluminum", "2.025", "1.432")
        + square_solution("Gold", "2.039", "1.442")
        + "AMBIGUOUS: 2 solutions fit, for Aluminum, Gold.\n",
    }

    write_file(
      "l",
      "{aluminum}{silicon}absent h = -k and l = 2n+1\nabsent h-k = 1\nabsent h = 20\n",
    )

    expect run_command("p l") == CommandResult {
      stdout: square_solution("Aluminum", "2.025", "1.432")
        + "Silicon: no solution\n\nSETTLED: only Aluminum fits, along zone axis [0 0 1].\n",
    }
  })
}

// Changes one byte of the text, or cuts it short there.
fn damaged(text: [u8], position: u16, new_byte: u8?) -> Text {
  var bytes = copy text
  index = Int(position) % bytes.size
  if new_byte is some(byte) { bytes[index] = byte } else { bytes.truncate(index) }
  bytes.utf8_lossy()
}

test "damaged input neither hangs nor panics" (position: u16, new_byte: u8?) {
  _ = tasks.isolated(limits: tasks.Limits { cpu: :total(20s) }, () => {
    measured = pattern.parse(damaged(example_pattern, position, new_byte)) catch _ { return 0 }
    lattices = candidates.parse(damaged(example_lattices, position, new_byte)) catch _ { return 0 }
    settings = Settings { max_index: 12, max_labelings: 1000 }
    found = lattices.map(each => findings.examine(measured, each, settings)) catch _ { return 0 }
    report.text(measured, found, settings, Detail { shows_all: true, shows_near: true }).size
  })
}
