// The integer triples that name planes and directions in a crystal.

// The Miller indices (h k l) of a family of lattice planes.
pub data Label { h: Int, k: Int, l: Int }

// A zone axis [u v w], which is a direction in the crystal.
pub data Zone { u: Int, v: Int, w: Int }

pub Label is Ordered
pub Zone is Ordered

pub Label is Shown {
  fn text(self) -> Text { "({@h} {@k} {@l})" }
}

pub Zone is Shown {
  fn text(self) -> Text { "[{@u} {@v} {@w}]" }
}

pub fn Label.new(h: Int, k: Int, l: Int) -> Label { Label { h, k, l } }

pub fn Zone.new(u: Int, v: Int, w: Int) -> Zone { Zone { u, v, w } }

pub fn Label.plus(self, other: Label) -> Label { Label(@h + other.h, @k + other.k, @l + other.l) }

pub fn Label.minus(self, other: Label) -> Label { Label(@h - other.h, @k - other.k, @l - other.l) }

pub fn Label.times(self, factor: Int) -> Label { Label(@h * factor, @k * factor, @l * factor) }

// Which Laue zone the label is in. The zone's own labels are in layer 0.
pub fn Zone.layer(self, label: Label) -> Int { label.h * @u + label.k * @v + label.l * @w }

// The zone law: planes can only diffract a beam that runs along them.
pub spec fn lies_in(label: Label, zone: Zone) -> Bool {
  label.h * zone.u + label.k * zone.v + label.l * zone.w == 0
}

pub fn Zone.has(self, label: Label) -> Bool {
  claim result == lies_in(label, self)

  @layer(label) == 0
}

pub fn Zone.opposite(self) -> Zone { Zone(-@u, -@v, -@w) }

// The direction that lies in both planes, from whose tip `second` is counterclockwise of `first`.
// It's [0 0 0] if they're parallel.
pub fn cross(first: Label, second: Label) -> Zone {
  claim lies_in(first, result) and lies_in(second, result)

  Zone {
    u: first.k * second.l - first.l * second.k,
    v: first.l * second.h - first.h * second.l,
    w: first.h * second.k - first.k * second.h,
  }
}

// Returns `cross` in its lowest terms, or none if the planes are parallel.
pub fn zone_of(first: Label, second: Label) -> Zone? {
  Zone { u, v, w } = cross(first, second)
  divisor = u.gcd(v).gcd(w)
  if divisor == 0 { return none }

  Zone(u / divisor, v / divisor, w / divisor)
}
