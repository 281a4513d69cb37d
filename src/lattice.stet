// A lattice's geometry. Each label has a reciprocal vector, which is perpendicular to its planes,
// and whose length is 1 over their spacing.
import vectors { Vec3, vec3 }
import ./indices { Label, Zone }

// In angstroms. The range is wider than any crystal's, and keeps the indices from overflowing.
pub type Edge = F64 where 0.1 <= it <= 10_000.0

// In degrees.
pub type Angle = F64 where 0.0 < it < 180.0

pub data Cell { a: Edge, b: Edge, c: Edge, alpha: Angle, beta: Angle, gamma: Angle }

pub type Lattice { axes: [Vec3<F64>; 3], reciprocal_axes: [Vec3<F64>; 3] }

// A label with its reciprocal vector.
pub data Reflection { label: Label, vector: Vec3<F64> }

// It takes a few hundred megabytes to hold this many.
pub const most_reflections = 5_000_000

type Reflections = List<Reflection> where it.size <= most_reflections

// The least share of a × b × c that a cell's volume may be. Rounding can leave a flat cell just
// above 0.
const least_volume = 0.001

// Returns none if the angles don't enclose a volume.
pub fn Lattice.of(cell: Cell) -> Lattice? {
  gamma = cell.gamma.to_radians()
  x = cell.beta.to_radians().cos()
  y = (cell.alpha.to_radians().cos() - x * gamma.cos()) / gamma.sin()
  z = (1 - x * x - y * y).sqrt()
  if z.is_nan() or z * gamma.sin() < least_volume { return none }

  a = vec3<F64>(cell.a, 0, 0)
  b = vec3(gamma.cos(), gamma.sin(), 0) * cell.b
  c = vec3(x, y, z) * cell.c
  volume = a.dot(b.cross(c))
  Lattice {
    axes: [a, b, c],
    reciprocal_axes: [b.cross(c) / volume, c.cross(a) / volume, a.cross(b) / volume],
  }
}

fn combine(axes: [Vec3<F64>; 3], first: Int, second: Int, third: Int) -> Vec3<F64> {
  axes[0] * F64(first) + axes[1] * F64(second) + axes[2] * F64(third)
}

pub fn Lattice.vector(self, label: Label) -> Vec3<F64> {
  combine(@reciprocal_axes, label.h, label.k, label.l)
}

pub fn Lattice.reflection(self, label: Label) -> Reflection {
  Reflection { label, vector: @vector(label) }
}

pub fn Lattice.direction(self, zone: Zone) -> Vec3<F64> { combine(@axes, zone.u, zone.v, zone.w) }

// The distance between neighboring planes, in angstroms.
pub fn Lattice.spacing(self, label: Label) -> F64 { 1 / @vector(label).length() }

// No index is larger than this whole number, in a label whose vector is at most `length` long.
pub fn Lattice.index_reach(self, length: F64) -> F64 {
  [a, b, c] = @axes
  (max(a.length(), max(b.length(), c.length())) * length).floor()
}

// No vector is longer than this, in a label whose indices add up to `total`, ignoring signs.
pub fn Lattice.length_reach(self, total: Int) -> F64 {
  [a, b, c] = @reciprocal_axes
  max(a.length(), max(b.length(), c.length())) * F64(total)
}

// How many `step`s to add to the vector, to make it as short as it can be.
pub fn best_multiple(vector: Vec3<F64>, step: Vec3<F64>) -> Int {
  (-vector.dot(step) / step.length_squared()).round().to_int()
    else panic("a cell's shape is bounded")
}

// The largest that one index can be, in a vector of this length. An index is the dot product of the
// reciprocal vector with that axis.
fn last_index(axis: Vec3<F64>, length: F64) -> Int {
  (axis.length() * length).floor().to_int() else panic("the ball is too large to search")
}

// The largest h that a vector of this length can have.
pub fn Lattice.last_h(self, length: F64) -> Int { last_index(@axes[0], length) }

// Lists the reflections with this h whose vectors have a length in the given range.
pub fn Lattice.shell_layer(self, h: Int, shortest: F64, longest: F64) -> Reflections {
  (last_k, last_l) = (last_index(@axes[1], longest), last_index(@axes[2], longest))
  (least_square, greatest_square) = (shortest * shortest, longest * longest)
  var found = List<Reflection>()
  for k in -last_k..=last_k {
    for l in -last_l..=last_l {
      each = @reflection(Label(h, k, l))
      if least_square <= each.vector.length_squared() <= greatest_square { found.push(each) }
    }
  }

  found
}
