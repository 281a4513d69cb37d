// Finds the ways to lay a zone's net of reflections over the spots.
//
// A placement scales the net and rotates it, so it's one complex number, whose length is the scale.
// The placements that bring a given reflection within a spot's error form a disc, and those that
// the calibration allows form a ring around 0. So several matches fit together just when their
// discs have a point of the ring in common.
import bitset { BitSet }
import vectors { Vec2, vec2 }
import ./margins { touch_margin }
import ./pattern { Scale, Spot }

pub data Disc { center: Vec2<F64>, radius: F64 }

// The disc of one possible label for the spot at that index.
pub data Choice { spot: Int, disc: Disc }

// A square is split until this few circles cross it, or it's this small beside all that do.
const few_circles = 4
const small_share = 1.0 / 32

// The placements that bring `reflection`, a point of the net, within the spot's error.
pub fn Disc.matching(spot: Spot, reflection: Vec2<F64>) -> Disc {
  Disc {
    center: vec2(reflection.dot(spot.position), reflection.cross(spot.position))
      / reflection.length_squared(),
    radius: spot.error / reflection.length(),
  }
}

// How far the point is outside the disc. It's negative for a point inside.
fn Disc.gap(self, point: Vec2<F64>) -> F64 { (point - @center).length() - @radius }

fn Disc.holds(self, point: Vec2<F64>) -> Bool { @gap(point) <= touch_margin * point.length() }

pub fn Disc.meets(self, other: Disc) -> Bool { @gap(other.center) <= other.radius }

pub fn Disc.covers(self, other: Disc) -> Bool { @gap(other.center) <= -other.radius }

fn Disc.meets_ring(self, scale: Scale) -> Bool {
  scale.least - @radius <= @center.length() <= scale.greatest + @radius
}

// Takes spots back to the net, by undoing one placement. `drift` is the farthest that some others
// would move a reflection, as a share of its spot's distance from the center.
pub type Undoing { inverse: Vec2<F64>, shrink: F64, drift: F64 }

pub fn Undoing.of(placement: Vec2<F64>) -> Undoing {
  shrink = 1 / placement.length()
  Undoing { inverse: placement * (shrink * shrink), shrink, drift: 0 }
}

// Allows for every placement within `bounds` that the calibration does.
pub fn Undoing.of_any(bounds: Disc, scale: Scale) -> Undoing {
  least_scale = max(scale.least, bounds.center.length() - bounds.radius)
  Undoing { ..Undoing.of(bounds.center), drift: bounds.radius / least_scale }
}

// The point of the net that's brought to this position on the pattern.
pub fn Undoing.point(self, position: Vec2<F64>) -> Vec2<F64> {
  vec2(@inverse.dot(position), @inverse.cross(position))
}

// A reflection that could have made the spot is at most this far from the spot's point.
pub fn Undoing.reach(self, spot: Spot) -> F64 {
  (spot.error + @drift * (spot.distance() + spot.error)) * @shrink
}

// Where two circles cross. If they don't, it gives the smaller one's nearest point to the other
// circle, so that rounding can't lose the place where they touch.
fn crossings(first: Disc, second: Disc) -> [Vec2<F64>; 2]? {
  (small, large) = if first.radius <= second.radius { (first, second) } else { (second, first) }
  apart = (large.center - small.center).length()
  toward = try (large.center - small.center).normalize()
  exact = ((apart - large.radius) * (apart + large.radius) + small.radius.powi(2)) / (2 * apart)
  along = exact.clamp(-small.radius, small.radius)
  aside = toward.perpendicular() * ((small.radius - along) * (small.radius + along)).sqrt()
  middle = small.center + toward * along
  [middle + aside, middle - aside]
}

// A search for the choices that fit together. Each BitSet here holds indexes into `choices`.
type FitSearch {
  choices: [Choice],
  bounds: Disc,
  scale: Scale,
  spots_needed: Int,
  found: List<BitSet>,
}

// The choices whose discs meet an area, and those of them whose circles cross it. The rest hold all
// of it, so they needn't be tested there.
data Nearby { all: BitSet, crossing: List<Size> }

fn FitSearch.spot_count(self, set: BitSet) -> Int {
  var spots = 0, last = -1
  for index in set.iter() {
    if @choices[index].spot != last { spots += 1 }
    last = @choices[index].spot
  }

  spots
}

// Whether the set labels enough spots, and isn't part of one that's been found.
fn FitSearch.is_wanted(self, set: BitSet) -> Bool {
  // The quickest test comes first. The latest finds are the nearest, so they're the likeliest to
  // include the set.
  set.count() >= @spots_needed
    and @found.find_last_where(known => known.has_all(set)) is none
    and @spot_count(set) >= @spots_needed
}

fn FitSearch.try_point(edit self, point: Vec2<F64>, nearby: Nearby) {
  is_allowed = Disc { center: point, radius: touch_margin * point.length() }.meets_ring(@scale)
  if not is_allowed or not @bounds.holds(point) { return }

  var set = copy nearby.all
  for index in nearby.crossing {
    if not @choices[index].disc.holds(point) { set.remove(index) }
  }

  if @is_wanted(set) {
    @found.retain(known => not set.has_all(known))
    @found.push(set)
  }
}

// What some discs and the ring have in common is either a whole disc, or has a corner where two
// circles cross. So trying each corner, and one point of each circle, finds every set that fits.
fn FitSearch.try_corners(edit self, area: Disc, circles: [Disc], nearby: Nearby) {
  ring = [@scale.least, @scale.greatest].map(radius => Disc { center: Vec2.zero(), radius })
  others = circles + ring
  for at, circle in circles {
    edge = circle.center + vec2(circle.radius, 0)
    if area.holds(edge) { @try_point(edge, nearby) }
    for other in others[at + 1..] {
      corners = crossings(circle, other) else continue
      for corner in corners {
        if area.holds(corner) { @try_point(corner, nearby) }
      }
    }
  }
}

// Searches a square. Splitting it leaves few corners to try, and rules out most of it early.
fn FitSearch.explore(edit self, center: Vec2<F64>, half_side: F64, possible: Nearby) {
  area = Disc { center, radius: 1.5 * half_side }  // It covers the square, with room to spare.
  if not area.meets(@bounds) or not area.meets_ring(@scale) { return }

  var nearby = Nearby { all: possible.all, crossing: [] }
  for index in possible.crossing {
    gap = @choices[index].disc.gap(center)
    if gap > area.radius {
      nearby.all.remove(index)
    } else if gap >= -area.radius {
      nearby.crossing.push(index)
    }
  }

  if not @is_wanted(nearby.all) { return }

  circles = nearby.crossing.map(index => @choices[index].disc)
  if circles.size <= few_circles or circles.all(disc => half_side < small_share * disc.radius) {
    return @try_corners(area, circles, nearby)
  }

  // Finding a large set early spares every square that only has parts of it.
  @try_point(center, nearby)
  step = half_side / 2
  quarters = [vec2(-step, -step), vec2(step, -step), vec2(-step, step), vec2(step, step)]
    .map(offset => center + offset)
    .map(quarter => (circles.count(disc => not disc.holds(quarter)), quarter))

  for (_, quarter) in quarters.sorted_by(((misses, _)) => misses) {
    @explore(quarter, step, nearby)
  }
}

// Finds each set of choices that fit together, include one whose disc `bounds` covers, and label at
// least `spots_needed` spots, leaving out the sets that another choice could join. `choices` has to
// be in order of spot. Each set is a list of indexes into it, in rising order.
pub fn largest_fits(
  choices: [Choice],
  bounds: Disc,
  scale: Scale,
  spots_needed: Int,
) -> List<List<Size>> {
  var search = FitSearch { choices, bounds, scale, spots_needed, found: [] }
  indexes = List.filled_by(choices.size, index => Size(index))
  nearby = Nearby { all: BitSet.of(indexes), crossing: indexes }
  search.explore(bounds.center, bounds.radius, nearby)

  // Any other set may reach past the bounds, where another choice could join it.
  search.found
    .map(set => set.list())
    .filter(set => set.any(index => bounds.covers(choices[index].disc)))
}
