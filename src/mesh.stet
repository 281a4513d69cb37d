// Two short steps, whose whole multiples add up to just the labels of one zone. Walking by them
// passes no other label, so it suits a region that's too wide for `Lattice.near`.
import vectors { Vec2, Vec3, vec2 }
import ./indices { Label, Zone }
import ./lattice { Lattice, best_multiple, index_range }

// The first step is the shorter. A vector's dot product with an axis counts that step.
pub type Mesh { pub readonly steps: [Label; 2], axes: [Vec3<F64>; 2] }

// Euclid's algorithm leaves one step that leads out of the zone, and two that stay in it.
fn steps_within(zone: Zone) -> [Label; 2] {
  var across = Label(1, 0, 0), steps = [Label(0, 1, 0), Label(0, 0, 1)]
  for edit along in steps {
    while not zone.has(along) {
      across = across.minus(along.times(zone.layer(across) / zone.layer(along)))
      swap(edit across, edit along)
    }
  }

  steps
}

// Takes multiples of each step from the other, until neither can be shorter (Gauss's reduction).
fn shortened(lattice: Lattice, steps: [Label; 2]) -> [Label; 2] {
  var short = steps[0], long = steps[1]
  loop {
    long = long.plus(short.times(best_multiple(lattice.vector(long), lattice.vector(short))))
    if lattice.vector(long).length() >= lattice.vector(short).length() { return [short, long] }

    swap(edit short, edit long)
  }
}

pub fn Mesh.new(lattice: Lattice, zone: Zone) -> Mesh {
  require zone != Zone(0, 0, 0)

  steps = shortened(lattice, steps_within(zone))
  (first, second) = (lattice.vector(steps[0]), lattice.vector(steps[1]))
  normal = first.cross(second) / first.cross(second).length_squared()
  Mesh { steps, axes: [second.cross(normal), normal.cross(first)] }
}

pub fn Mesh.label(self, firsts: Int, seconds: Int) -> Label {
  @steps[0].times(firsts).plus(@steps[1].times(seconds))
}

// How many of each step make up a vector in the zone's plane. Both are whole just for a label's.
pub fn Mesh.steps_in(self, vector: Vec3<F64>) -> Vec2<F64> {
  vec2(@axes[0].dot(vector), @axes[1].dot(vector))
}

// The most of each step that a vector of this length can have.
pub fn Mesh.most_steps_in(self, length: F64) -> Vec2<F64> {
  vec2(@axes[0].length(), @axes[1].length()) * length
}

// Visits each of the zone's labels whose vector is within `radius` of `center`, and some around
// them.
pub fn Mesh.each_near(self, center: Vec3<F64>, radius: F64, visit: fn(Label)) {
  (first_column, last_column) = index_range(@axes[0], center, radius)
  (first_row, last_row) = index_range(@axes[1], center, radius)
  for row in first_row..=last_row {
    for column in first_column..=last_column { visit(@label(column, row)) }
  }
}
