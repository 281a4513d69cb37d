// The reflections whose lengths suit a spot, apart from those that some rules forbid. There can be
// billions, so they come in layers, each of which has one value of h.
import vectors { Vec3 }
import ./absences { Rule, is_absent }
import ./lattice { Lattice, Reflection, most_reflections }

// `direction` is the reflection's vector, scaled to a length of 1.
pub data Ray { reflection: Reflection, direction: Vec3<F64> }

// The first layers are kept, and any others are worked out each time that they're needed.
pub type Shell {
  lattice: Lattice,
  rules: List<Rule>,
  shortest: F64,
  longest: F64,
  last_h: Int,
  kept: List<Frozen<List<Ray>>>,
}

// Stops keeping layers once they have `room` reflections.
pub fn Shell.new(
  lattice: Lattice,
  rules: [Rule],
  lengths: (F64, F64),
  room: Int = most_reflections,
) -> Shell {
  (shortest, longest) = lengths
  last_h = lattice.last_h(longest)
  var shell = Shell { lattice, rules, shortest, longest, last_h, kept: [] }, held = 0
  while shell.kept.size < shell.layer_count() and held < room {
    layer = shell.layer(shell.kept.size)
    held += layer.size
    shell.kept.push(layer)
  }

  shell
}

pub fn Shell.layer_count(self) -> Int { 2 * @last_h + 1 }

pub fn Shell.layer(self, index: Int) -> Frozen<List<Ray>> {
  if @kept.get(index) is some(layer) { return layer }

  rays = @lattice.shell_layer(index - @last_h, @shortest, @longest).filter_map(each => {
    if is_absent(@rules, each.label) { return none }

    Ray { reflection: each, direction: each.vector * (1 / each.vector.length()) }
  })

  Frozen.of(rays)
}
