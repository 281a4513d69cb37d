// The file of candidate lattices.
import ./absences { Rule }
import ./lattice { Angle, Cell, Edge, Lattice }
import ./lines { Line, Mistake }

pub data Candidate { name: Text, lattice: Lattice, rules: List<Rule> }

fn read_edge(line: Line, length: F64) -> Edge {
  Edge.of(length) else fail line.mistake("an edge has to be from 0.1 to 10,000 angstroms")
}

fn read_angle(line: Line, degrees: F64) -> Angle {
  Angle.of(degrees) else fail line.mistake("an angle has to be between 0 and 180 degrees")
}

fn read_cell(line: Line) -> Lattice {
  some([a, b, c, alpha, beta, gamma]) = line.numbers() else fail line.mistake(
    "expected three edges and three angles, as in `cell 3.2 3.2 5.2 90 90 120`"
  )

  cell = Cell {
    a: read_edge(line, a),
    b: read_edge(line, b),
    c: read_edge(line, c),
    alpha: read_angle(line, alpha),
    beta: read_angle(line, beta),
    gamma: read_angle(line, gamma),
  }

  Lattice.of(cell) else fail line.mistake("these angles make the cell flat, or impossible")
}

// `body` is the lines between this `lattice` line and the next.
fn read_candidate(heading: Line, body: [Line]) -> Candidate {
  name = heading.rest
  if name.is_empty() or name.chars.any(char => char.is_unsafe_to_print()) {
    fail heading.mistake("expected a name with no control characters, as in `lattice Silicon`")
  }

  var cell: Lattice? = none, rules = List<Rule>()
  for line in body {
    match line.keyword {
      "cell" if cell is not none => fail line.mistake("{name} already has a cell")
      "cell" => cell = read_cell(line)
      "absent" => rules.push(absences.parse(line.rest) catch e { fail line.mistake(e.message()) })
      else => fail line.mistake("expected `lattice`, `cell` or `absent`")
    }
  }

  Candidate { name, lattice: cell else fail heading.mistake("{name} has no `cell` line"), rules }
}

pub fn parse(text: Str) -> List<Candidate> {
  all_lines = lines.split(text)
  if all_lines.is_empty() {
    fail Mistake { line: none, message: "there are no lattices" }
  }

  var found = List<Candidate>(), names = Set<Text>(), rest = all_lines[..]
  while rest.first() is some(heading) {
    if heading.keyword != "lattice" { fail heading.mistake("expected `lattice` and a name") }
    if not names.add(heading.rest) { fail heading.mistake("{heading.rest} is listed twice") }

    size = rest[1..].find_where(line => line.keyword == "lattice") else rest.size - 1
    found.push(read_candidate(heading, rest[1..size + 1]))
    rest = rest[size + 1..]
  }

  found
}
