// The rotations and reflections that keep a candidate's cell and its absence rules.
//
// `quick_operations` and `proved_operations` give the same list. The second also tries each
// operation on thousands of labels, which takes milliseconds, and is what its claims rest on. Use
// it where a claim needs that, as grouping's does, and otherwise use the first.
import ./absences { Factor, Rule, forbids, is_absent }
import ./basis { Basis, determinant, is_basis }
import ./comparison
import ./indices { Label, Zone, cross }
import ./lattice { Lattice }
import ./margins { cell_margin }

// A linear map of labels, given by where it takes (1 0 0), (0 1 0) and (0 0 1).
pub data Operation { images: [Label; 3] }

pub const identity = Operation { images: [Label(1, 0, 0), Label(0, 1, 0), Label(0, 0, 1)] }

// A symmetry is proved to keep the rules for indices up to this. Every space group's absences
// repeat within that many steps along each axis.
const largest_proved_index = 12

pub spec fn Operation.takes(self, label: Label, image: Label) -> Bool {
  [a, b, c] = @images
  image.h == label.h * a.h + label.k * b.h + label.l * c.h
    and image.k == label.h * a.k + label.k * b.k + label.l * c.k
    and image.l == label.h * a.l + label.k * b.l + label.l * c.l
}

// Each label's image is in the same layer along `image` as the label is along `zone`. A mirror
// also reverses the zone, since it would flip the pattern over otherwise.
pub spec fn Operation.takes_zone(self, zone: Zone, image: Zone) -> Bool {
  [a, b, c] = @images
  a.h * image.u + a.k * image.v + a.l * image.w == determinant(@images) * zone.u
    and b.h * image.u + b.k * image.v + b.l * image.w == determinant(@images) * zone.v
    and c.h * image.u + c.k * image.v + c.l * image.w == determinant(@images) * zone.w
}

spec fn Operation.takes_each(self, labels: [Label; 3], images: [Label; 3]) -> Bool {
  @takes(labels[0], images[0]) and @takes(labels[1], images[1]) and @takes(labels[2], images[2])
}

// Whether the two sets of three labels have the same lengths, and the same angles between them.
spec fn have_same_shape(lattice: Lattice, before: [Label; 3], after: [Label; 3]) -> Bool {
  ([a, b, c], [x, y, z]) = (before, after)
  have_same_product(lattice, (a, a), (x, x))
    and have_same_product(lattice, (b, b), (y, y))
    and have_same_product(lattice, (c, c), (z, z))
    and have_same_product(lattice, (a, b), (x, y))
    and have_same_product(lattice, (b, c), (y, z))
    and have_same_product(lattice, (c, a), (z, x))
}

// A linear map that keeps the shape of one basis keeps every length and angle. It has to be the
// reduced one, since a basis that's skewed enough would hide any change within the rounding.
spec fn Operation.keeps_cell(self, lattice: Lattice) -> Bool {
  opaque
  reduced = Basis.reduced(lattice).labels
  is_basis(reduced) and any moved: [Label; 3] {
    @takes_each(reduced, moved) and have_same_shape(lattice, reduced, moved)
  }
}

pub spec fn Operation.keeps_rules_for(self, rules: [Rule], label: Label) -> Bool {
  opaque
  every image: Label {
    if @takes(label, image) { forbids(rules, image) == forbids(rules, label) }
  }
}

spec fn is_within(label: Label, limit: Int) -> Bool {
  -limit <= label.h <= limit and -limit <= label.k <= limit and -limit <= label.l <= limit
}

// It keeps the cell's lengths and angles, and which small labels are forbidden.
pub spec fn Operation.is_symmetry(self, lattice: Lattice, rules: [Rule]) -> Bool {
  @keeps_cell(lattice) and every label: Label {
    if is_within(label, largest_proved_index) { @keeps_rules_for(rules, label) }
  }
}

pub fn Operation.label(self, label: Label) -> Label {
  claim @takes(label, result)

  [a, b, c] = @images
  Label {
    h: label.h * a.h + label.k * b.h + label.l * c.h,
    k: label.h * a.k + label.k * b.k + label.l * c.k,
    l: label.h * a.l + label.k * b.l + label.l * c.l,
  }
}

// The zone from which the moved labels look as the original ones did from `zone`.
pub fn Operation.zone(self, zone: Zone) -> Zone {
  claim @takes_zone(zone, result)

  [a, b, c] = @images
  (x, y, z) = (cross(b, c), cross(c, a), cross(a, b))
  Zone {
    u: zone.u * x.u + zone.v * y.u + zone.w * z.u,
    v: zone.u * x.v + zone.v * y.v + zone.w * z.v,
    w: zone.u * x.w + zone.v * y.w + zone.w * z.w,
  }
}

fn Operation.after(self, first: Operation) -> Operation {
  claim @takes_each(first.images, result.images)

  [a, b, c] = first.images
  Operation { images: [@label(a), @label(b), @label(c)] }
}

// Takes the basis's labels to (1 0 0), (0 1 0) and (0 0 1).
fn Operation.undoing(start: Basis) -> Operation {
  proved require is_basis(start.labels)
  claim result.takes_each(start.labels, identity.images)

  [a, b, c] = start.labels
  (x, y, z) = (cross(b, c), cross(c, a), cross(a, b))
  sign = a.h * x.u + a.k * x.v + a.l * x.w
  Operation {
    images: [
      Label(sign * x.u, sign * y.u, sign * z.u),
      Label(sign * x.v, sign * y.v, sign * z.v),
      Label(sign * x.w, sign * y.w, sign * z.w),
    ],
  }
}

// Lists the labels whose indices are all from -limit to limit.
fn labels_up_to(limit: Int) -> List<Label> {
  claim every label: Label {
    if is_within(label, limit) { result.has(label) }
  }

  var labels = List<Label>()
  for h in -limit..=limit {
    for k in -limit..=limit {
      for l in -limit..=limit {
        invariant every label: Label {
          if is_within(label, limit) and (label.h, label.k, label.l) < (h, k, l) {
            labels.has(label)
          }
        }

        labels.push(Label(h, k, l))
      }
    }
  }

  labels
}

fn have_same_product(lattice: Lattice, before: (Label, Label), after: (Label, Label)) -> Bool {
  (first, second) = (lattice.vector(before.0), lattice.vector(before.1))
  moved = lattice.vector(after.0).dot(lattice.vector(after.1))
  (first.dot(second) - moved).abs() <= cell_margin * first.length() * second.length()
}

// Undoing the basis and then applying `moved` takes the basis to `moved`.
proof fn changes_basis(start: Basis, undoing: Operation, moved: Operation, operation: Operation) {
  require undoing.takes_each(start.labels, identity.images)
  require moved.takes_each(undoing.images, operation.images)
  claim operation.takes_each(start.labels, moved.images)
}

// Lists the operations that keep every length and angle. In a reduced basis, they have no entries
// but -1, 0 and 1, however oblique the given cell is.
pub fn of_lattice(lattice: Lattice) -> List<Operation> {
  claim every operation in result { operation.keeps_cell(lattice) }

  reduced = Basis.reduced(lattice)
  undoing = Operation.undoing(reduced)
  [a, b, c] = reduced.labels
  steps = labels_up_to(1).map(each => reduced.sum(each.h, each.k, each.l))
  var operations = List<Operation>()
  for x in steps.filter(x => have_same_product(lattice, (a, a), (x, x))) {
    invariant every operation in operations { operation.keeps_cell(lattice) }

    for y in steps.filter(y => have_same_product(lattice, (b, b), (y, y))) {
      for z in steps.filter(z => have_same_product(lattice, (c, c), (z, z))) {
        keeps_angles = have_same_product(lattice, (a, b), (x, y))
          and have_same_product(lattice, (b, c), (y, z))
          and have_same_product(lattice, (c, a), (z, x))

        if keeps_angles {
          moved = Operation { images: [x, y, z] }
          operation = moved.after(undoing)
          proof changes_basis(reduced, undoing, moved, operation)
          operations.push(operation)
        }
      }
    }
  }

  operations
}

// `were_absent` says which of the labels the rules forbid, so that's only worked out once.
fn Operation.keeps_absences(self, rules: [Rule], labels: [Label], were_absent: [Bool]) -> Bool {
  claim if result
      and were_absent.size == labels.size
      and (every at, label in labels { were_absent[at] == forbids(rules, label) }) {
    every label in labels { @keeps_rules_for(rules, label) }
  }

  for at, label in labels {
    if is_absent(rules, @label(label)) != were_absent[at] { return false }
  }

  true
}

fn keeping_rules_on(operations: [Operation], rules: [Rule], labels: [Label]) -> List<Operation> {
  claim every operation in result { operations.has(operation) }
  claim every operation in result {
    every label in labels { operation.keeps_rules_for(rules, label) }
  }

  were_absent = labels.map(label => is_absent(rules, label))
  operations.filter(operation => operation.keeps_absences(rules, labels, were_absent))
}

// Rewrites the rules to be about each label's image, and compares them with what they were.
fn Operation.keeps_rules_everywhere(self, rules: [Rule]) -> Bool {
  [a, b, c] = @images
  var rewritten = copy rules
  for edit rule in rewritten {
    for edit condition in rule.conditions {
      was = condition.equation
      condition.equation.h = Factor.of(was.rise(a)) else return false
      condition.equation.k = Factor.of(was.rise(b)) else return false
      condition.equation.l = Factor.of(was.rise(c)) else return false
    }
  }

  comparison.surely_forbid_same(rules, rewritten)
}

// Two operations can each pass a check that their product fails, by rounding or because the rules
// are too intricate to compare. This leaves out such ones, so the rest form a group.
fn closed_part(operations: [Operation]) -> List<Operation> {
  claim every operation in result { operations.has(operation) }

  known = Set.of(operations)
  operations.filter(second => operations.all(first => known.has(second.after(first))))
}

// That these keep the rules rests on the comparison, which is only tested.
fn keeping_rules(operations: [Operation], rules: [Rule]) -> List<Operation> {
  claim every operation in result { operations.has(operation) }

  closed_part(operations.filter(operation => operation.keeps_rules_everywhere(rules)))
}

// Lists the lattice's operations that also keep the rules.
pub fn quick_operations(lattice: Lattice, rules: [Rule]) -> List<Operation> {
  keeping_rules(of_lattice(lattice), rules)
}

// The same, with a proof that they keep the rules on every small label, and on those in `labels`.
pub fn proved_operations(lattice: Lattice, rules: [Rule], labels: [Label]) -> List<Operation> {
  claim every operation in result { operation.is_symmetry(lattice, rules) }
  claim every operation in result {
    every label in labels { operation.keeps_rules_for(rules, label) }
  }

  // Trying labels comes first, since it spares the comparison most operations that would fail it.
  tried = keeping_rules_on(of_lattice(lattice), rules, labels_up_to(largest_proved_index) + labels)
  keeping_rules(tried, rules)
}
