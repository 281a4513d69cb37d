// The rotations and reflections that keep a candidate's cell and its absence rules.
import vectors { Vec3 }
import ./absences { Rule, is_absent }
import ./indices { Label, Zone, cross }
import ./lattice { Lattice }

// A linear map of labels, given by where it takes (1 0 0), (0 1 0) and (0 0 1).
pub data Operation { images: [Label; 3] }

const identity = Operation { images: [Label(1, 0, 0), Label(0, 1, 0), Label(0, 0, 1)] }

// Lengths and angles count as equal if they differ only by rounding.
const rounding = 1e-9

// Every space group's absences repeat within this many steps along each axis.
const longest_period = 12

pub fn Operation.label(self, label: Label) -> Label {
  [a, b, c] = @images
  Label {
    h: label.h * a.h + label.k * b.h + label.l * c.h,
    k: label.h * a.k + label.k * b.k + label.l * c.k,
    l: label.h * a.l + label.k * b.l + label.l * c.l,
  }
}

// The zone from which the moved labels look as the original ones did from `zone`.
pub fn Operation.zone(self, zone: Zone) -> Zone {
  [a, b, c] = @images
  (x, y, z) = (cross(b, c), cross(c, a), cross(a, b))
  Zone {
    u: zone.u * x.u + zone.v * y.u + zone.w * z.u,
    v: zone.u * x.v + zone.v * y.v + zone.w * z.v,
    w: zone.u * x.w + zone.v * y.w + zone.w * z.w,
  }
}

fn Operation.after(self, first: Operation) -> Operation {
  [a, b, c] = first.images
  Operation { images: [@label(a), @label(b), @label(c)] }
}

// The determinant has to be 1 or -1.
fn Operation.inverse(self) -> Operation {
  [a, b, c] = @images
  (x, y, z) = (cross(b, c), cross(c, a), cross(a, b))
  sign = a.h * x.u + a.k * x.v + a.l * x.w
  Operation {
    images: [
      Label(sign * x.u, sign * y.u, sign * z.u),
      Label(sign * x.v, sign * y.v, sign * z.v),
      Label(sign * x.w, sign * y.w, sign * z.w),
    ],
  }
}

// Lists the labels whose indices are all from -limit to limit.
fn labels_up_to(limit: Int) -> List<Label> {
  var labels = List<Label>()
  for h in -limit..=limit {
    for k in -limit..=limit {
      for l in -limit..=limit { labels.push(Label(h, k, l)) }
    }
  }

  labels
}

// How many `step`s to add to the vector, to make it as short as it can be.
fn best_multiple(vector: Vec3<F64>, step: Vec3<F64>) -> Int {
  (-vector.dot(step) / step.length_squared()).round().to_int()
    else panic("a cell's shape is bounded")
}

// Shortens the basis's first vector by adding multiples of the other two, if that's possible.
fn shorter_first(lattice: Lattice, basis: Operation) -> Label? {
  [first, second, third] = basis.images
  vector = lattice.vector(first)
  j = best_multiple(vector, lattice.vector(second))
  k = best_multiple(vector, lattice.vector(third))
  [(j, 0), (0, k), (1, 1), (1, -1), (-1, 1), (-1, -1)]
    .map(((seconds, thirds)) => basis.label(Label(1, seconds, thirds)))
    .first_where(label => lattice.vector(label).length() < vector.length() * (1 - rounding))
}

// Finds the three shortest labels that all others are whole sums of (a Minkowski reduced basis).
fn reduced_basis(lattice: Lattice) -> Operation {
  var basis = identity, settled = 0
  while settled < 3 {
    [first, second, third] = basis.images
    shorter = shorter_first(lattice, basis)
    settled = if shorter is none { settled + 1 } else { 0 }
    basis = Operation { images: [second, third, shorter else first] }
  }

  basis
}

fn have_same_product(lattice: Lattice, before: (Label, Label), after: (Label, Label)) -> Bool {
  (first, second) = (lattice.vector(before.0), lattice.vector(before.1))
  moved = lattice.vector(after.0).dot(lattice.vector(after.1))
  (first.dot(second) - moved).abs() <= rounding * first.length() * second.length()
}

// Lists the operations that keep every length and angle. In a reduced basis, they have no entries
// but -1, 0 and 1, however oblique the given cell is.
pub fn of_lattice(lattice: Lattice) -> List<Operation> {
  basis = reduced_basis(lattice)
  from_labels = basis.inverse()
  [a, b, c] = basis.images
  steps = labels_up_to(1).map(label => basis.label(label))
  var operations = List<Operation>()
  for x in steps.filter(x => have_same_product(lattice, (a, a), (x, x))) {
    for y in steps.filter(y => have_same_product(lattice, (b, b), (y, y))) {
      for z in steps.filter(z => have_same_product(lattice, (c, c), (z, z))) {
        keeps_angles = have_same_product(lattice, (a, b), (x, y))
          and have_same_product(lattice, (b, c), (y, z))
          and have_same_product(lattice, (c, a), (z, x))

        if keeps_angles {
          operations.push(Operation { images: [x, y, z] }.after(from_labels))
        }
      }
    }
  }

  operations
}

// Two operations can each keep the rules on the labels that are compared, and break them when
// they're combined. This leaves out such ones, so the rest form a group, which has every operation
// that keeps the rules on all labels.
fn closed_part(operations: [Operation]) -> List<Operation> {
  known = Set.of(operations)
  operations.filter(second => operations.all(first => known.has(second.after(first))))
}

// Lists the lattice's operations that also keep the rules. The rules are compared on every small
// label, and on those in `labels`.
pub fn of_crystal(lattice: Lattice, rules: [Rule], labels: [Label]) -> List<Operation> {
  probes = (labels_up_to(longest_period) + labels).map(label => (label, is_absent(rules, label)))
  keeping_rules = of_lattice(lattice).filter(operation => {
    probes.all(((label, was_absent)) => is_absent(rules, operation.label(label)) == was_absent)
  })

  closed_part(keeping_rules)
}
