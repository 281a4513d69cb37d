// Axes for the plane in which a zone's reflections lie. As in the placements module, a placement
// scales and rotates that plane, to lay it over the pattern.
import vectors { Vec2, Vec3, vec2 }
import ./indices { Zone }
import ./lattice { Lattice }

pub type Net { pub readonly zone: Zone, x: Vec3<F64>, y: Vec3<F64> }

// `along` is the vector of one of the zone's labels.
pub fn Net.new(lattice: Lattice, zone: Zone, along: Vec3<F64>) -> Net {
  beam = lattice.direction(zone)
  x = along / along.length()
  Net { zone, x, y: beam.cross(x) / beam.length() }
}

pub fn Net.point(self, vector: Vec3<F64>) -> Vec2<F64> { vec2(vector.dot(@x), vector.dot(@y)) }

// The vector that the placement brings to this position on the pattern.
pub fn Net.vector_at(self, position: Vec2<F64>, placement: Vec2<F64>) -> Vec3<F64> {
  point = vec2(placement.dot(position), placement.cross(position)) / placement.length_squared()
  @x * point.x + @y * point.y
}
