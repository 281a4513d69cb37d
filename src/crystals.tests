// The crystals that the drawn patterns come from. Each has its own geometry, absence rules and
// symmetry here, from the textbooks, and only `candidate` calls the program.
import ./candidates { Candidate }
import ./indices { Label, Zone }
import ./samples { candidate_of, diamond_absences, face_centered, pyrite_glides }
import ./solution { Match }

const rutile_glides = "absent h = 0 and k+l = 2n+1\nabsent k = 0 and h+l = 2n+1"
const pnma_glides = "absent h = 0 and k+l = 2n+1\nabsent l = 0 and h = 2n+1"

const corundum_glides =
  "absent h = k and l = 2n+1\nabsent k = l and h = 2n+1\nabsent l = h and k = 2n+1"

// Pyrite, obverse and base_centered have rules with less symmetry than their cells.
pub table Crystal | cell: [F64; 6]                     | rules: Str {
  cubic           | [4.0, 4.0, 4.0, 90.0, 90.0, 90.0]  | face_centered
  hexagonal       | [3.2, 3.2, 5.2, 90.0, 90.0, 120.0] | "absent h+2k = 3n and l = 2n+1"
  monoclinic      | [3.1, 5.3, 4.4, 90.0, 107.0, 90.0] | "absent k = 0 and l != 2n"
  triclinic       | [3.0, 3.9, 4.7, 72.0, 98.0, 113.0] | ""
  tetragonal      | [4.6, 4.6, 3.0, 90.0, 90.0, 90.0]  | rutile_glides
  nearly_cubic    | [3.5, 3.5, 3.51, 90.0, 90.0, 90.0] | ""
  orthorhombic    | [4.5, 5.1, 3.3, 90.0, 90.0, 90.0]  | pnma_glides
  rhombohedral    | [5.1, 5.1, 5.1, 55.3, 55.3, 55.3]  | corundum_glides
  pyrite          | [4.2, 4.2, 4.2, 90.0, 90.0, 90.0]  | pyrite_glides
  obverse         | [4.5, 4.5, 7.0, 90.0, 90.0, 120.0] | "absent -h+k+l != 3n"
  base_centered   | [4.4, 4.4, 4.4, 90.0, 90.0, 90.0]  | "absent h+k = 2n+1"
  diamond         | [4.3, 4.3, 4.3, 90.0, 90.0, 90.0]  | diamond_absences
}

pub fn Crystal.candidate(self) -> Candidate {
  candidate_of(@cell.map(number => "{number}").join(" "), @rules)
}

fn is_even(index: Int) -> Bool { index % 2 == 0 }

pub fn Crystal.allows(self, label: Label) -> Bool {
  Label { h, k, l } = label
  if h == 0 and k == 0 and l == 0 { return false }

  cycled = [(h, k, l), (k, l, h), (l, h, k)]
  match self {
    :cubic => [h, k, l].count(is_even) is 0 | 3
    :hexagonal => (h - k) % 3 != 0 or is_even(l)
    :monoclinic => k != 0 or is_even(l)
    :triclinic | :nearly_cubic => true
    :tetragonal => h * k != 0 or is_even(h + k + l)
    :orthorhombic => (h != 0 or is_even(k + l)) and (l != 0 or is_even(h))
    :rhombohedral => cycled.all(((first, second, third)) => first != second or is_even(third))
    :pyrite => cycled.all(((first, second, _)) => first != 0 or is_even(second))
    :obverse => (k + l - h) % 3 == 0
    :base_centered => is_even(h) == is_even(k)
    :diamond => not [h, k, l].any(is_even) or ([h, k, l].all(is_even) and (h + k + l) % 4 == 0)
  }
}

// The textbook formula for the dot product of two reciprocal vectors.
pub fn Crystal.dot(self, p: Label, q: Label) -> F64 {
  [a, b, c, alpha, beta, gamma] = @cell
  (x, y, z) = (alpha.to_radians().cos(), beta.to_radians().cos(), gamma.to_radians().cos())
  sum = F64(p.h * q.h) * (1 - x * x) / (a * a)
    + F64(p.k * q.k) * (1 - y * y) / (b * b)
    + F64(p.l * q.l) * (1 - z * z) / (c * c)
    + F64(p.h * q.k + p.k * q.h) * (x * y - z) / (a * b)
    + F64(p.k * q.l + p.l * q.k) * (y * z - x) / (b * c)
    + F64(p.h * q.l + p.l * q.h) * (x * z - y) / (a * c)
  sum / (1 - x * x - y * y - z * z + 2 * x * y * z)
}

pub fn zone_through(p: Label, q: Label) -> Zone {
  (u, v, w) = (p.k * q.l - p.l * q.k, p.l * q.h - p.h * q.l, p.h * q.k - p.k * q.h)
  divisor = max(u.gcd(v).gcd(w), 1)
  Zone { u: u / divisor, v: v / divisor, w: w / divisor }
}

pub fn is_in(label: Label, zone: Zone) -> Bool {
  label.h * zone.u + label.k * zone.v + label.l * zone.w == 0
}

// A reflection's length, and its angle counterclockwise from `origin` as seen from the zone's tip.
pub fn Crystal.polar(self, label: Label, origin: Label, zone: Zone) -> (F64, F64) {
  length = @dot(label, label).sqrt()
  cosine = @dot(label, origin) / length / @dot(origin, origin).sqrt()
  axis = zone_through(origin, label)

  // For parallel labels, acos would magnify the cosine's rounding to 1e-8.
  angle = (if axis == Zone(0, 0, 0) { cosine.round() } else { cosine }).acos()
  (length, if axis == zone { angle } else { -angle })
}

// The labels whose vectors have those lengths, allowed or not, apart from (0 0 0).
pub fn Crystal.points_between(self, shortest: F64, longest: F64) -> List<Label> {
  // An index counts the planes that cut an edge, so it's at most the edge over their spacing.
  reach = @cell[..3].map(edge => (edge * longest).to_int() else panic("it's a small number"))
  var labels = List<Label>()
  for h in -reach[0]..=reach[0] {
    for k in -reach[1]..=reach[1] {
      for l in -reach[2]..=reach[2] {
        label = Label { h, k, l }
        if label != Label(0, 0, 0) and shortest <= @dot(label, label).sqrt() <= longest {
          labels.push(label)
        }
      }
    }
  }

  labels
}

pub fn Crystal.labels_between(self, shortest: F64, longest: F64) -> List<Label> {
  @points_between(shortest, longest).filter(label => @allows(label))
}

// The parents that are shown for a forbidden label, or none if it isn't a double of the zone. It
// tries every pair of the zone's allowed labels whose vectors are up to `longest`.
pub fn Crystal.parents(self, sum: Label, zone: Zone, longest: F64) -> (Label, Label)? {
  labels = @labels_between(0, longest).filter(label => is_in(label, zone))
  var pairs = List<(Label, Label)>()
  for p in labels {
    for q in labels {
      if Label(p.h + q.h, p.k + q.k, p.l + q.l) == sum and p >= q { pairs.push((p, q)) }
    }
  }

  pairs.max_by(((p, q)) => (-[p.h, p.k, p.l, q.h, q.k, q.l].sum(index => index.abs()), p))
}

// A label's images under operations that generate the crystal's Laue group.
fn Crystal.generated(self, label: Label) -> List<Label> {
  Label { h, k, l } = label
  inverted = Label(-h, -k, -l)
  match self {
    :cubic | :diamond => [inverted, Label(k, l, h), Label(-k, h, l)]
    :hexagonal => [inverted, Label(-k, h + k, l), Label(k, h, l)]
    :monoclinic => [inverted, Label(h, -k, l)]
    :triclinic => [inverted]
    :tetragonal | :nearly_cubic | :base_centered => [inverted, Label(-k, h, l), Label(k, h, l)]
    :orthorhombic => [inverted, Label(-h, k, l), Label(h, -k, l)]
    :rhombohedral => [inverted, Label(k, l, h), Label(k, h, l)]
    :pyrite => [inverted, Label(k, l, h), Label(-h, k, l)]
    :obverse => [inverted, Label(k, -h - k, l), Label(k, h, -l)]
  }
}

// All the images of some matches under the crystal's Laue group.
pub fn Crystal.orbit(self, start: [Match]) -> Set<List<Match>> {
  var orbit = Set<List<Match>>(), waiting: List<List<Match>> = [copy start]
  while waiting.pop() is some(matches) {
    if not orbit.add(matches) { continue }

    for which in 0..@generated(matches[0].label).size {
      waiting.push(
        matches.map(each => Match { ..each, label: @generated(each.label)[which] }).sorted()
      )
    }
  }

  orbit
}

fn laue_order(crystal: Crystal) -> Int {
  crystal.orbit([Match { spot: 0, label: Label(1, 3, 8) }]).size
}

expect Crystal.all.map(laue_order) == [48, 24, 4, 2, 16, 16, 8, 12, 24, 12, 16, 48]
