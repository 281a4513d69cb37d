// Finds the labels that describe a lattice best, however oblique the cell that was given.
import ./indices { Label }
import ./lattice { Lattice, best_multiple }
import ./margins { cell_margin }

pub spec fn determinant(labels: [Label; 3]) -> Int {
  [a, b, c] = labels
  a.h * (b.k * c.l - b.l * c.k) + a.k * (b.l * c.h - b.h * c.l) + a.l * (b.h * c.k - b.k * c.h)
}

// Whether every label is a whole sum of these three.
pub spec fn is_basis(labels: [Label; 3]) -> Bool {
  determinant(labels) == 1 or determinant(labels) == -1
}

pub type Basis { pub readonly labels: [Label; 3] }

// Adds up that many of each of the three labels.
pub fn Basis.sum(self, firsts: Int, seconds: Int, thirds: Int) -> Label {
  [a, b, c] = @labels
  a.times(firsts).plus(b.times(seconds)).plus(c.times(thirds))
}

// Adds multiples of the other two labels to the first, and moves it to the end.
fn Basis.sheared(self, seconds: Int, thirds: Int) -> Basis {
  claim determinant(result.labels) == determinant(@labels)

  Basis { labels: [@labels[1], @labels[2], @sum(1, seconds, thirds)] }
}

// Shears the basis so that its first vector gets shorter, if that's possible.
fn Basis.shortened(self, lattice: Lattice) -> Basis? {
  claim if result is some(shorter) and is_basis(@labels) { is_basis(shorter.labels) }

  [first, second, third] = @labels
  vector = lattice.vector(first)
  j = best_multiple(vector, lattice.vector(second))
  k = best_multiple(vector, lattice.vector(third))
  [(j, 0), (0, k), (1, 1), (1, -1), (-1, 1), (-1, -1)]
    .map(((seconds, thirds)) => @sheared(seconds, thirds))
    .first_where(
      each => lattice.vector(each.labels[2]).length() < vector.length() * (1 - cell_margin)
    )
}

// Finds the three shortest labels that all others are whole sums of (a Minkowski reduced basis).
pub fn Basis.reduced(lattice: Lattice) -> Basis {
  claim is_basis(result.labels)

  var basis = Basis { labels: [Label(1, 0, 0), Label(0, 1, 0), Label(0, 0, 1)] }, settled = 0
  while settled < 3 {
    shorter = basis.shortened(lattice)
    settled = if shorter is none { settled + 1 } else { 0 }
    basis = shorter else basis.sheared(0, 0)
  }

  basis
}
