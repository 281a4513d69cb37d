// A zone's reflections, as points of the plane that they lie in. A placement scales and rotates
// that plane, to lay it over the pattern.
import vectors { Vec2, Vec3, vec2 }
import ./indices { Label, Zone }
import ./lattice { Lattice, Reflection, best_multiple }

// The plane is seen from the zone's tip, and its labels are in rows that run along x. Its axes only
// depend on the lattice and the zone, so placements of two nets of one zone can be compared.
pub type Net {
  lattice: read Lattice,
  pub readonly zone: Zone,

  // Whole multiples of these add up to just the zone's labels. The first is the shortest, and leads
  // along a row. The second leads to the row above.
  pub readonly steps: [Label; 2],
  pub readonly step_length: F64,  // the length of the first
  row_step: Vec2<F64>,            // the point of the second
  x: Vec3<F64>,
  y: Vec3<F64>,
}

// Euclid's algorithm leaves one step that leads out of the zone, and two that stay in it.
fn steps_within(zone: Zone) -> [Label; 2] {
  var across = Label(1, 0, 0), steps = [Label(0, 1, 0), Label(0, 0, 1)]
  for edit along in steps {
    while not zone.has(along) {
      across = across.minus(along.times(zone.layer(across) / zone.layer(along)))
      swap(edit across, edit along)
    }
  }

  steps
}

// Takes multiples of each step from the other, until neither can be shorter (Gauss's reduction).
fn shortened(lattice: Lattice, steps: [Label; 2]) -> (Reflection, Reflection) {
  var short = lattice.reflection(steps[0]), long = lattice.reflection(steps[1])
  loop {
    multiple = best_multiple(long.vector, short.vector)
    long = lattice.reflection(long.label.plus(short.label.times(multiple)))
    if long.vector.length_squared() >= short.vector.length_squared() { return (short, long) }

    swap(edit short, edit long)
  }
}

// It's inline since a large cell's search makes a net for each of millions of guesses.
pub inline fn Net.new(lattice: Lattice, zone: Zone) -> Net {
  require zone != Zone(0, 0, 0)

  (short, long) = shortened(lattice, steps_within(zone))
  (step_length, beam) = (short.vector.length(), lattice.direction(zone))
  x = short.vector * (1 / step_length)
  y = beam.cross(x) * (1 / beam.length())
  side = if long.vector.dot(y) > 0 { 1 } else { -1 }
  Net {
    lattice,
    zone,
    steps: [short.label, long.label.times(side)],
    step_length,
    row_step: vec2(long.vector.dot(x), long.vector.dot(y)) * F64(side),
    x,
    y,
  }
}

pub fn Net.label(self, column: Int, row: Int) -> Label {
  @steps[0].times(column).plus(@steps[1].times(row))
}

// Where one of the zone's labels is.
pub fn Net.point(self, label: Label) -> Vec2<F64> {
  vector = @lattice.vector(label)
  vec2(vector.dot(@x), vector.dot(@y))
}

// The first and the last whole number of steps that end within `reach` of `middle`.
fn steps_between(middle: F64, reach: F64, step: F64) -> (Int, Int) {
  first = ((middle - reach) / step).ceil().to_int() else panic("the circle is too large to search")
  last = ((middle + reach) / step).floor().to_int() else panic("the circle is too large to search")
  (first, last)
}

// Visits each of the zone's labels whose point is within `radius` of `center`, and no other.
pub fn Net.each_within(self, center: Vec2<F64>, radius: F64, visit: fn(Label)) {
  (first_row, last_row) = steps_between(center.y, radius, @row_step.y)
  for row in first_row..=last_row {
    offset = center - @row_step * F64(row)

    // Rounding can put a row that touches the circle just outside it.
    half_chord = max(radius * radius - offset.y * offset.y, 0.0).sqrt()
    (first_column, last_column) = steps_between(offset.x, half_chord, @step_length)
    for column in first_column..=last_column { visit(@label(column, row)) }
  }
}

// Whether both a row and a column pass within `radius` of `center`. They do if a label is that
// near, and this is much quicker than looking for one.
pub fn Net.may_have_label_within(self, center: Vec2<F64>, radius: F64) -> Bool {
  (per_area, per_row) = (1 / (@step_length * @row_step.y), 1 / @row_step.y)
  steps = vec2(center.cross(@row_step) * per_area, center.y * per_row)
  off = (steps - steps.map(count => (count + 0.5).floor())).abs()
  slack = vec2(@row_step.length() * per_area, per_row) * radius
  (off.x <= slack.x) & (off.y <= slack.y)
}
