import random
import ./indices { Label }
import ./samples { mistake_in }

const lattice_a = "lattice A\ncell 4 4 4 90 90 90\n"

fn refusal(text: Str) -> Text { mistake_in(text, parse) }

test "each lattice gets its own cell and rules" {
  [first, second] = parse(
    "\u{feff}# two\r\n{lattice_a}\nlattice Alpha iron # bcc\r\n"
      + "  absent h+k+l = 2n+1\ncell\t2 2 2 90 90 90"
  ) else panic("expected two")

  expect first.name == "A" and first.rules.is_empty()
  expect second.name == "Alpha iron" and second.rules == [absences.parse("h+k+l = 2n+1")]
  expect first.lattice.spacing(Label(1, 0, 0)).is_near(4, 1e-9)
  expect second.lattice.spacing(Label(1, 0, 0)).is_near(2, 1e-9)
}

test refusal {
  "# nothing"                      => "0: there are no lattices"
  "cell 4 4 4 90 90 90"            => "1: expected `lattice` and a name"
  "lattice"                        => "1: expected a name with no control characters, as in `lattice Silicon`"
  "lattice \u{1b}[2J"              => "1: expected a name with no control characters, as in `lattice Silicon`"
  "lattice B\n{lattice_a}"         => "1: B has no `cell` line"
  "{lattice_a}{lattice_a}"         => "3: A is listed twice"
  "{lattice_a}cell 5 5 5 90 90 90" => "3: A already has a cell"
  "{lattice_a}allowed h = 2n"      => "3: expected `lattice`, `cell` or `absent`"
  "{lattice_a}\nabsent h odd"      => "4: expected = or !=, as in `absent h+k = 2n+1`"
}

test "a rule in which 1 and l may be mixed up is told what's wrong" {
  expect refusal("{lattice_a}absent h = k+1")
    == "3: h, k and l can't share a side with n or a lone number. Check whether 1 and l were mixed "
      + "up, and if they weren't, write `h-k = 1`"
  expect refusal("{lattice_a}absent 1 = 2n+1")
    == "3: a condition doesn't depend on the label, since it's true of all or of none. Check "
      + "whether 1 and l were mixed up"
}

test "a cell that can't exist is refused" {
  expect refusal("lattice A\ncell 4 4 4 90 90").starts_with("2: expected three edges")
  expect refusal("lattice A\ncell 4 4 nan 90 90 90").starts_with("2: expected three edges")
  expect refusal("lattice A\ncell 4 -4 4 90 90 90").starts_with("2: an edge has to be")
  expect refusal("lattice A\ncell 4 4 4 90 90 180").starts_with("2: an angle has to be")
  expect refusal("lattice A\ncell 4 4 4 120 120 120").starts_with("2: these angles")
}

test "each lattice gets all of its own rules and no others, however the file is laid out" (
  seed: u64,
) {
  var rng = random.new(seed), text = "", expected = List<(Text, List<Rule>)>()
  for number in 0..rng.between(1, 4) {
    rules = List.filled_by(rng.below(5), _ => "h+k = {rng.between(2, 999)}n+1")
    expected.push(("absent {number}", rules.map(rule => absences.parse(rule))))

    var body = rules.map(rule => "absent{[" ", "\t", "  "][rng.below(3)]}{rule}")
    for other in ["cell 4 4 4 90 90 90", "", "# absent l = 0", "# lattice B"] {
      body.insert(rng.between(0, body.size), other)
    }

    body.insert(0, "lattice absent {number}")
    for line in body {
      text.add(["", "  ", "\t"][rng.below(3)] + line)
      text.add(["\n", "\r\n", " \n", "# and l = 0\n"][rng.below(4)])
    }
  }

  expect parse(each(text[..], text.trim())).map(each => (each.name, each.rules)) == expected
}
