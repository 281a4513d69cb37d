// A slow, plain model of the search. It has its own geometry and absence rules, and calls nothing
// of the program's.
import math { pi, tau }
import ./crystals { is_in, zone_through }
import ./indices { Label, Zone }
import ./solution { Match, Solution }
import ./trials { Trial }

// A spot beside a reflection, whose vector has that length, and has to turn by `rotation` to face
// it.
data Measure { distance: F64, error: F64, length: F64, rotation: F64 }

// The law of cosines gives each measure an arc of rotations, and they have to overlap. `slack`
// widens the errors enough to cover the scales that are that near.
fn fits_at(measures: [Measure], scale: F64, slack: F64) -> Bool {
  var earliest = -pi, latest = pi
  for Measure { distance, error, length, rotation } in measures {
    (radius, reach) = (scale * length, error + slack * length)
    if reach >= distance { continue }

    cosine = (distance * distance + radius * radius - reach * reach) / (2 * distance * radius)
    if cosine > 1 { return false }

    earliest = max(earliest, rotation - cosine.acos())
    latest = min(latest, rotation + cosine.acos())
  }

  earliest <= latest
}

// The model may miss a fit that has less than this share of each error to spare.
pub const precision = 1e-4

// Halves the range of scales, until one fits or none can.
fn fits_between(measures: [Measure], least: F64, greatest: F64) -> Bool {
  (middle, slack) = ((least + greatest) / 2, (greatest - least) / 2)
  if not fits_at(measures, middle, slack) { return false }
  if fits_at(measures, middle, 0) { return true }
  if measures.all(each => slack * each.length < precision / 2 * each.error) { return false }

  fits_between(measures, least, middle) or fits_between(measures, middle, greatest)
}

// Each error is widened by the share `margin`.
pub fn fits(trial: Trial, solution: Solution, margin: F64 = 0) -> Bool {
  origin = solution.matches[0]
  measures = solution.matches.map(each => {
    spot = trial.spots[each.spot]
    (length, angle) = trial.crystal.polar(each.label, origin.label, solution.zone)
    rotation = spot.angle - trial.spots[origin.spot].angle - angle
    Measure {
      distance: spot.distance,
      error: trial.calibration.error_at(spot.distance) * (1 + margin),
      length,
      rotation: (rotation + pi).floor_mod(tau) - pi,
    }
  })

  fits_between(measures, trial.calibration.least(), trial.calibration.greatest())
}

// Whether, apart from the strays that are allowed, one line through the center could pass within
// each spot's error. A spot's error covers an arc of the lines, so it tries where each arc starts.
pub fn is_one_row(trial: Trial) -> Bool {
  arcs = trial.spots.map(spot => {
    half = (trial.calibration.error_at(spot.distance) / spot.distance).asin()
    (spot.angle - half, 2 * half)
  })

  arcs.is_empty() or arcs.any(((line, _)) => {
    arcs.count(((start, width)) => (line - start).floor_mod(pi) > width) <= trial.max_strays
  })
}

// The matches that the spot's distance allows.
fn matches_for(trial: Trial, spot: Int) -> List<Match> {
  distance = trial.spots[spot].distance
  error = trial.calibration.error_at(distance)
  shortest = (distance - error) / trial.calibration.greatest()
  longest = (distance + error) / trial.calibration.least()
  trial.crystal.points_between(shortest, longest)
    .filter(label => trial.allows_doubles or trial.crystal.allows(label))
    .map(label => Match { spot, label })
}

// Keeps the solutions in which each label is allowed, or is a double that was asked for.
pub fn lawful_ones(trial: Trial, solutions: [Solution]) -> List<Solution> {
  var is_double = Map<(Label, Zone), Bool>()
  solutions.filter(solution => solution.matches.all(each => {
    (label, zone) = (each.label, solution.zone)
    if trial.crystal.allows(label) { return true }
    if not trial.allows_doubles or label == Label(0, 0, 0) { return false }

    is_double.get_or_insert_by((label, zone), () => trial.parents(label, zone) is not none)
  }))
}

const any_zone = Zone { u: 0, v: 0, w: 0 }

// The zones that have all of the labels: an axis and its opposite, or none. If the labels are
// parallel, [0 0 0] stands for the many that do.
fn zones_for(matches: [Match]) -> List<Zone> {
  zones = matches.map(each => zone_through(matches[0].label, each.label))
  axis = zones.first_where(zone => zone != any_zone) else return [any_zone]
  if not matches.all(each => is_in(each.label, axis)) { return [] }

  [axis, Zone { u: -axis.u, v: -axis.v, w: -axis.w }]
}

fn solutions_with(trial: Trial, matches: [Match]) -> List<Solution> {
  zones_for(matches).map(zone => Solution { zone, matches }).filter(each => fits(trial, each))
}

pub fn spot_count(matches: [Match]) -> Int { Set.of(matches.map(each => each.spot)).size }

// Lists every set of matches that fits, and leaves no more strays than are allowed. A set that
// doesn't fit is dropped at once, since more matches can't mend it.
pub fn solve_plainly(trial: Trial) -> List<Solution> {
  var sets: List<List<Match>> = [[]]
  for spot in 0..trial.spots.size {
    for each in matches_for(trial, spot) {
      larger = sets.map(start => start + [each])
      sets.append(larger.filter(matches => not solutions_with(trial, matches).is_empty()))
    }

    sets.retain(matches => spot + 1 - spot_count(matches) <= trial.max_strays)
  }

  lawful_ones(trial, sets.flat_map(matches => solutions_with(trial, matches)))
}
