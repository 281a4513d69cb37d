import random
import vectors { Vec3 }
import ./absences { Condition, Equation }
import ./candidates { Candidate }
import ./crystals { Crystal }
import ./lattice { Cell }
import ./samples { candidate_of, cube, face_centered, pyrite_glides }

const hexagonal = "3 3 5 90 90 120"

// README.md promises this number. Lowering it would weaken the claims without breaking their
// proofs.
expect largest_proved_index == 12

fn operation_count(cell: Str, rules: Str) -> Int {
  candidate = candidate_of(cell, rules)
  proved_operations(candidate.lattice, candidate.rules, []).size
}

test operation_count {
  cube, ""                      => 48
  hexagonal, ""                 => 24
  "4 4 6 90 90 90", ""          => 16
  "4 4 4.001 90 90 90", ""      => 16
  "4 4 4.000001 90 90 90", ""   => 16
  "4 4 4 90 90 90.00001", ""    => 8
  "4 4 4 75 75 75", ""          => 12
  "4 5 6 90 90 90", ""          => 8
  "4 5 6 90 100 90", ""         => 4
  "4 5 6 80 100 110", ""        => 2
  "4 4 4 60 60 60", ""          => 48  // This is a face-centered cube's primitive cell.
  "0.1 0.1 10000 90 90 120", "" => 24
}

test "absence rules can lower the symmetry" {
  expect operation_count(cube, face_centered) == 48
  expect operation_count(cube, "absent h+k = 2n+1") == 16
  expect operation_count(hexagonal, "absent -h+k+l != 3n") == 12
  expect operation_count(hexagonal, "absent h+2k = 3n and l = 2n+1") == 24
  expect operation_count(cube, pyrite_glides) == 24
}

test "a rule about large labels counts, whether or not they're among those that are tried" {
  Candidate { lattice, rules, .. } = candidate_of(cube, "absent h = 20\nabsent h = -20")
  expect proved_operations(lattice, rules, [Label(0, 20, 0)]).size == 16
  expect proved_operations(lattice, rules, []).size == 16
}

test "the quick operations are the proved ones" {
  Candidate { lattice, rules, .. } = each(Crystal.all).candidate()
  expect quick_operations(lattice, rules) == proved_operations(lattice, rules, [])
}

test "the operations form a group, even if a rule begins just past the labels that are compared" {
  candidate = candidate_of(
    each(cube, hexagonal, "4 4 4 60 60 60"),
    each("absent h = 13", "absent h = 26n+13", "absent h+k = 25", "absent h = 20 and l = 0"),
  )

  operations = proved_operations(candidate.lattice, candidate.rules, [])
  expect operations.has(identity)
  expect operations.all(first => operations.all(second => operations.has(second.after(first))))
}

test "whichever operations fail a check, those that are used form a group" (seed: u64) {
  var rng = random.new(seed)
  all = of_lattice(candidate_of(each(cube, "4 5 6 90 90 90")).lattice)
  operations = closed_part(all.filter(operation => operation == identity or rng.chance(0.8)))
  expect operations.has(identity)
  expect operations.all(first => operations.all(second => operations.has(second.after(first))))
}

// Draws a condition that's about `label`, which meets its equation.
fn drawn_condition(edit rng: random.Rng, label: Label) -> Condition {
  (h, k, l) = (rng.between(-2, 2), rng.between(-1, 1), rng.between(-1, 1))
  constant = -(h * label.h + k * label.k + l * label.l)
  n = [0, 0, 0, 0, 2, 3, 30][rng.below(7)]
  Condition { equation: Equation { h, k, l, constant, n }, is_negated: rng.chance(0.25) }
}

// Draws one or two rules, each about a label of its own, which may be far out.
fn drawn_rules(edit rng: random.Rng) -> (List<Rule>, List<Label>) {
  labels = List.filled_by(rng.between(1, 2), _ => {
    Label(rng.between(-60, 60), rng.between(-60, 60), rng.between(-60, 60))
  })

  rules = labels.map(label => Rule {
    conditions: List.filled_by(rng.between(1, 3), _ => drawn_condition(edit rng, label)),
  })

  (rules, labels)
}

test "no operation takes a forbidden label to an allowed one, however large it is" (seed: u64) {
  var rng = random.new(seed)
  (rules, centers) = drawn_rules(edit rng)
  lattice = candidate_of([cube, hexagonal, "4 4 4 60 60 60"][rng.below(3)]).lattice
  labels = centers.flat_map(center => {
    labels_up_to(2).map(step => Label(center.h + step.h, center.k + step.k, center.l + step.l))
  })

  for operation in proved_operations(lattice, rules, []) {
    expect labels.all(label => is_absent(rules, operation.label(label)) == is_absent(rules, label))
  }
}

// The rule that forbids a label just when `rule` forbids its image.
fn rule_before(operation: Operation, rule: Rule) -> Rule {
  conditions = rule.conditions.map(condition => {
    was = condition.equation
    factors = operation.images.map(image => was.h * image.h + was.k * image.k + was.l * image.l)
    Condition {
      ..condition,
      equation: Equation { ..was, h: factors[0], k: factors[1], l: factors[2] },
    }
  })

  Rule { conditions }
}

test "an operation is kept if the rules have its symmetry, however they're written" (seed: u64) {
  var rng = random.new(seed)
  lattice = candidate_of([cube, hexagonal, "4 4 4 60 60 60"][rng.below(3)]).lattice
  operation = rng.sample(of_lattice(lattice), 1)[0]
  (first_rules, centers) = drawn_rules(edit rng)
  var rules = List<Rule>()
  for first in first_rules {
    var rule = copy first
    while not rules.has(rule) {
      rules.push(rule)
      rule = rule_before(operation, rule)
    }
  }

  // Splitting a rule into two cases hides the symmetry, but forbids the same labels.
  (whole, case) = (rules.remove(0), drawn_condition(edit rng, centers[0]))
  for is_negated in [false, true] {
    rules.push(Rule { conditions: whole.conditions + [Condition { ..case, is_negated }] })
  }

  expect proved_operations(lattice, rules, []).has(operation)
}

fn angle_between(first: Vec3<F64>, second: Vec3<F64>) -> F64 {
  first.cross(second).length().atan2(first.dot(second)).to_degrees()
}

test "an oblique cell of the same lattice has the same symmetry" (seed: u64) {
  var rng = random.new(seed)
  cells = [cube, hexagonal, "4 4 4 60 60 60", "4 4 4 100 100 100", "3 3 9 90 90 100"]
  plain = candidate_of(cells[rng.below(cells.size)]).lattice
  var axes = [Zone(1, 0, 0), Zone(0, 1, 0), Zone(0, 0, 1)].map(zone => plain.direction(zone))
  for step in 0..4 {
    axes[step % 3] += axes[(step + 1) % 3] * F64(rng.between(-2, 2))
  }

  [a, b, c] = axes else panic("there are three")
  oblique = Lattice.of(Cell {
    a: a.length(),
    b: b.length(),
    c: c.length(),
    alpha: angle_between(b, c),
    beta: angle_between(a, c),
    gamma: angle_between(a, b),
  }) else return

  operations = of_lattice(oblique)
  expect operations.size == of_lattice(plain).size

  (first, second) = (Label(1, -2, 3), Label(2, 0, 5))
  for operation in operations {
    moved = operation.label(first)
    expect oblique.spacing(moved).is_near(oblique.spacing(first), 1e-6)
    expect operation.zone(cross(first, second)) == cross(moved, operation.label(second))
    expect operations.all(other => operations.has(other.after(operation)))
  }
}

test "every cell keeps its shape under inversion" (cell: Cell) {
  lattice = Lattice.of(cell) else return
  inversion = Operation { images: [Label(-1, 0, 0), Label(0, -1, 0), Label(0, 0, -1)] }
  expect of_lattice(lattice).has(identity) and of_lattice(lattice).has(inversion)
}
