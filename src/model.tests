// Checks the search and grouping against a slow, plain model, and against patterns whose answer is
// known. The model has its own geometry and absence rules, and calls nothing of the program's.
import math { pi, tau }
import random
import tasks
import ./candidates { Candidate }
import ./crystals { Crystal, is_in, zone_through }
import ./groups { Group }
import ./indices { Label, Zone }
import ./samples { candidate_of, pattern_of }
import ./search { OneRow }
import ./solution { Match, Solution }
import ./trials { Camera, Recipe, Trial, blank_trial, low_zones, plant, renumbered }

// A spot beside a reflection, whose vector has that length, and has to turn by `rotation` to face
// it.
data Measure { distance: F64, error: F64, length: F64, rotation: F64 }

// The law of cosines gives each measure an arc of rotations, and they have to overlap. `slack`
// widens the errors enough to cover the scales that are that near.
fn fits_at(measures: [Measure], scale: F64, slack: F64) -> Bool {
  var earliest = -pi, latest = pi
  for Measure { distance, error, length, rotation } in measures {
    (radius, reach) = (scale * length, error + slack * length)
    if reach >= distance { continue }

    cosine = (distance * distance + radius * radius - reach * reach) / (2 * distance * radius)
    if cosine > 1 { return false }

    earliest = max(earliest, rotation - cosine.acos())
    latest = min(latest, rotation + cosine.acos())
  }

  earliest <= latest
}

// The model may miss a fit that has less than this share of each error to spare.
const precision = 1e-4

// Halves the range of scales, until one fits or none can.
fn fits_between(measures: [Measure], least: F64, greatest: F64) -> Bool {
  (middle, slack) = ((least + greatest) / 2, (greatest - least) / 2)
  if not fits_at(measures, middle, slack) { return false }
  if fits_at(measures, middle, 0) { return true }
  if measures.all(each => slack * each.length < precision / 2 * each.error) { return false }

  fits_between(measures, least, middle) or fits_between(measures, middle, greatest)
}

// Each error is widened by the share `margin`.
fn fits(trial: Trial, solution: Solution, margin: F64 = 0) -> Bool {
  origin = solution.matches[0]
  measures = solution.matches.map(each => {
    spot = trial.spots[each.spot]
    (length, angle) = trial.crystal.polar(each.label, origin.label, solution.zone)
    rotation = spot.angle - trial.spots[origin.spot].angle - angle
    Measure {
      distance: spot.distance,
      error: trial.calibration.error_at(spot.distance) * (1 + margin),
      length,
      rotation: (rotation + pi).floor_mod(tau) - pi,
    }
  })

  fits_between(measures, trial.calibration.least(), trial.calibration.greatest())
}

// Whether, apart from the strays that are allowed, one line through the center could pass within
// each spot's error. A spot's error covers an arc of the lines, so it tries where each arc starts.
fn is_one_row(trial: Trial) -> Bool {
  arcs = trial.spots.map(spot => {
    half = (trial.calibration.error_at(spot.distance) / spot.distance).asin()
    (spot.angle - half, 2 * half)
  })

  arcs.is_empty() or arcs.any(((line, _)) => {
    arcs.count(((start, width)) => (line - start).floor_mod(pi) > width) <= trial.max_strays
  })
}

// Returns none if the pattern is refused, which it has to be just when it's one row.
fn solutions_of(trial: Trial) -> List<Solution>? {
  if not is_one_row(trial) { return trial.solve() }

  expect trial.solve() fails OneRow {}
  none
}

// The matches that the spot's distance allows.
fn matches_for(trial: Trial, spot: Int) -> List<Match> {
  distance = trial.spots[spot].distance
  error = trial.calibration.error_at(distance)
  shortest = (distance - error) / trial.calibration.greatest()
  longest = (distance + error) / trial.calibration.least()
  trial.crystal.points_between(shortest, longest)
    .filter(label => trial.allows_doubles or trial.crystal.allows(label))
    .map(label => Match { spot, label })
}

// Keeps the solutions in which each label is allowed, or is a double that was asked for.
fn lawful_ones(trial: Trial, solutions: [Solution]) -> List<Solution> {
  var is_double = Map<(Label, Zone), Bool>()
  solutions.filter(solution => solution.matches.all(each => {
    (label, zone) = (each.label, solution.zone)
    if trial.crystal.allows(label) { return true }
    if not trial.allows_doubles or label == Label(0, 0, 0) { return false }

    is_double.get_or_insert_by((label, zone), () => trial.parents(label, zone) is not none)
  }))
}

const any_zone = Zone { u: 0, v: 0, w: 0 }

// The zones that have all of the labels: an axis and its opposite, or none. If the labels are
// parallel, [0 0 0] stands for the many that do.
fn zones_for(matches: [Match]) -> List<Zone> {
  zones = matches.map(each => zone_through(matches[0].label, each.label))
  axis = zones.first_where(zone => zone != any_zone) else return [any_zone]
  if not matches.all(each => is_in(each.label, axis)) { return [] }

  [axis, Zone { u: -axis.u, v: -axis.v, w: -axis.w }]
}

fn solutions_with(trial: Trial, matches: [Match]) -> List<Solution> {
  zones_for(matches).map(zone => Solution { zone, matches }).filter(each => fits(trial, each))
}

fn spot_count(matches: [Match]) -> Int { Set.of(matches.map(each => each.spot)).size }

// Lists every set of matches that fits, and leaves no more strays than are allowed. A set that
// doesn't fit is dropped at once, since more matches can't mend it.
fn solve_plainly(trial: Trial) -> List<Solution> {
  var sets: List<List<Match>> = [[]]
  for spot in 0..trial.spots.size {
    for each in matches_for(trial, spot) {
      larger = sets.map(start => start + [each])
      sets.append(larger.filter(matches => not solutions_with(trial, matches).is_empty()))
    }

    sets.retain(matches => spot + 1 - spot_count(matches) <= trial.max_strays)
  }

  lawful_ones(trial, sets.flat_map(matches => solutions_with(trial, matches)))
}

fn covers(found: [Solution], wanted: Solution) -> Bool {
  found.any(each => each.zone == wanted.zone and wanted.matches.all(one => each.matches.has(one)))
}

fn expect_sound(trial: Trial, found: [Solution]) {
  expect lawful_ones(trial, found) == found

  by_zone = found.group_by(solution => solution.zone)
  for solution in found {
    expect fits(trial, solution, precision)
    expect solution.matches.all(each => is_in(each.label, solution.zone))
    expect spot_count(solution.matches) >= trial.spots.size - trial.max_strays
    expect by_zone[solution.zone].count(other => covers([other], solution)) == 1
  }
}

// With `expect_sound`, this leaves one answer: the sets that fit, and that no match could join.
fn expect_complete(trial: Trial, found: [Solution]) {
  by_zone = found.group_by(solution => solution.zone)
  for solution in solve_plainly(trial) {
    expect by_zone.get(solution.zone) is some(in_zone) and covers(in_zone, solution)
  }
}

test "the search finds all that the plain model does, and only what fits" (
  camera: Camera,
  seed: u64,
) {
  crystal = each(Crystal.all)
  var rng = random.stream(seed, Int(crystal))
  recipe = Recipe { spots: rng.between(2, 3), longest: 0.75 }
  (trial, _) = plant(crystal, camera, edit rng, recipe)
  found = solutions_of(trial) else return
  expect_sound(trial, found)
  expect_complete(trial, found)
}

test "the solution that a noisy pattern came from is found" (camera: Camera, seed: u64) {
  crystal = each(Crystal.all)
  var rng = random.stream(seed, Int(crystal))
  recipe = Recipe { spots: rng.between(2, 30), longest: 1.1 }
  (trial, planted) = plant(crystal, camera, edit rng, recipe)
  found = solutions_of(trial) else return
  expect_sound(trial, found)
  expect covers(found, planted)
}

fn expect_same_when_moved(trial: Trial, found: [Solution], edit rng: random.Rng) {
  (moved, order) = trial.moved(edit rng)
  expect Set.of(moved.solve().map(solution => renumbered(solution, order))) == Set.of(found)
}

test "rotating a pattern and reordering its spots leaves the matches alone" (
  camera: Camera,
  seed: u64,
) {
  crystal = each(Crystal.all)
  var rng = random.stream(seed, Int(crystal))
  recipe = Recipe { spots: rng.between(2, 8), longest: 1.1 }
  (trial, _) = plant(crystal, camera, edit rng, recipe)
  found = solutions_of(trial) else return
  expect_same_when_moved(trial, found, edit rng)
}

test "spots near one line are refused just when the model says, however they're moved" (
  camera: Camera,
  seed: u64,
) {
  var rng = random.new(seed)
  recipe = Recipe { spots: rng.between(2, 6), longest: 0.75 }
  var trial = plant(:triclinic, camera, edit rng, recipe).0
  calibration = trial.calibration
  line = tau * rng.float()
  for edit spot in trial.spots {
    angle_error = (calibration.error_at(spot.distance) / spot.distance).asin()
    spot.angle = line + pi * F64(rng.below(2)) + angle_error * (4 * rng.float() - 2)
  }

  trial = trial.with_strays(edit rng, rng.between(0, 2), 0.5)
  found = solutions_of(trial) else {
    expect trial.moved(edit rng).0.solve() fails OneRow {}
    return
  }

  expect_sound(trial, found)
  expect_same_when_moved(trial, found, edit rng)
}

test "with a stray, the search still finds all that the plain model does" (
  camera: Camera,
  seed: u64,
) {
  crystal = each(Crystal.all)
  var rng = random.stream(seed, Int(crystal))
  recipe = Recipe { spots: 3, longest: 0.55, strays: 1, longest_stray: 0.55 }
  (trial, _) = plant(crystal, camera, edit rng, recipe)
  found = solutions_of(trial) else return
  expect_sound(trial, found)
  expect_complete(trial, found)
}

test "with up to seven spots and three strays, the search agrees with the plain model" (
  camera: Camera,
  seed: u64,
) {
  crystal = each(Crystal.all)
  var rng = random.stream(seed, Int(crystal))
  recipe = Recipe { spots: rng.between(4, 7), longest: 0.6, strays: rng.between(0, 3) }

  // The strays may come anywhere in the file, and there may be one too many, or room for one more.
  var trial = plant(crystal, camera, edit rng, recipe).0.moved(edit rng).0
  trial.max_strays = (trial.max_strays + rng.between(-1, 1)).clamp(0, 3)
  found = solutions_of(trial) else return
  expect_sound(trial, found)
  expect_complete(trial, found)
}

// Plants three or four spots, and widens their errors until they can span two reflections.
fn crowded_trial(crystal: Crystal, edit rng: random.Rng) -> Trial {
  recipe = Recipe { spots: rng.between(3, 4), longest: 0.6 }
  var trial = plant(crystal, :blurred, edit rng, recipe).0
  trial.calibration.spot_error = (0.12 + 0.05 * rng.float()) * trial.calibration.scale
  trial.spots.retain(spot => spot.distance > 1.01 * trial.calibration.spot_error)
  trial
}

test "where spots have several labels, the search agrees with the plain model" (
  crystal: Crystal,
  seed: u64,
) {
  var rng = random.new(seed)
  trial = crowded_trial(crystal, edit rng)
  found = solutions_of(trial) else return
  expect_sound(trial, found)
  expect_complete(trial, found)
  expect_same_when_moved(trial, found, edit rng)
}

test "strays don't hide the solution that a pattern came from" (camera: Camera, seed: u64) {
  crystal = each(Crystal.all)
  var rng = random.stream(seed, Int(crystal))
  recipe = Recipe { spots: 16, longest: 1.1, strays: rng.between(1, 3) }
  (trial, planted) = plant(crystal, camera, edit rng, recipe)
  found = solutions_of(trial) else return
  expect_sound(trial, found)
  expect covers(found, planted)
  expect_same_when_moved(trial, found, edit rng)
}

test "the solution that a pattern came from is found although most spots are strays" (
  crystal: Crystal,
  seed: u64,
) {
  var rng = random.new(seed)
  (clean, planted) = plant(crystal, :usual, edit rng, Recipe { spots: 6, longest: 0.6 })
  trial = clean.with_strays(edit rng, clean.spots.size + rng.between(0, 8), 0.5)
  found = solutions_of(trial) else return
  expect_sound(trial, found)
  expect covers(found, planted)
  expect_same_when_moved(trial, found, edit rng)
}

test "where spots are past their errors, the search agrees with the plain model" (
  crystal: Crystal,
  seed: u64,
) {
  set_time_limit(240s)
  var rng = random.new(seed), trial = blank_trial(crystal)
  _ = trial.add_grain(edit rng, low_zones[rng.below(3)], 7, 0.9)
  trial.max_strays = rng.between(1, 3)
  found = solutions_of(trial) else return
  expect_sound(trial, found)
  expect_complete(trial, found)
}

fn solve_within(limit: Duration, trial: Trial, candidate: Candidate) -> List<Solution> {
  tasks.isolated(limits: tasks.Limits { cpu: :total(limit) }, () => {
    search.solve(trial.pattern(), candidate, trial.settings())
  })
}

test "a noisy grain of any crystal is found quickly, with many strays allowed" {
  set_time_limit(120s)
  crystal = each(Crystal.all)
  var rng = random.new(u64(Int(crystal))), trial = blank_trial(crystal)
  trial.allows_doubles = rng.chance(0.5)
  planted = trial.add_grain(edit rng, low_zones[rng.below(3)], 300, 0.5)
  trial.max_strays += 60
  expect covers(solve_within(5s, trial, crystal.candidate()), planted)
}

// The crystal with edges that many times as long.
fn enlarged(crystal: Crystal, factor: F64) -> Candidate {
  numbers = crystal.cell[..3].map(edge => edge * factor) + crystal.cell[3..]
  candidate_of(numbers.map(number => "{number}").join(" "), crystal.rules)
}

test "two grains are found quickly in a large cell of any crystal" {
  set_time_limit(240s)
  crystal = each(Crystal.all)
  var rng = random.new(u64(Int(crystal))), trial = blank_trial(crystal)
  trial.allows_doubles = rng.chance(0.5)
  grains = List.filled_by(2, _ => trial.add_grain(edit rng, low_zones[rng.below(3)], 40, 0.2))
  trial.max_strays += 40

  // With five times the edges, each label is five times as large, and is still allowed.
  found = solve_within(5s, trial, enlarged(crystal, 5))
  for grain in grains {
    matches = grain.matches.map(each => Match { ..each, label: each.label.times(5) })
    expect covers(found, Solution { ..grain, matches })
  }
}

// Compares a search with doubles to the model, to a moved pattern's, and to one without them.
fn expect_right_with_doubles(trial: Trial, edit rng: random.Rng) {
  found = solutions_of(trial) else return
  expect_sound(trial, found)
  expect_complete(trial, found)
  expect_same_when_moved(trial, found, edit rng)
  for solution in (Trial { ..trial, allows_doubles: false }).solve() {
    expect covers(found, solution)
  }
}

test "with doubles, the search agrees with the plain model, and loses no solution" (
  camera: Camera,
  seed: u64,
) {
  set_time_limit(120s)
  crystal = each(Crystal.all)
  var rng = random.stream(seed, Int(crystal))
  recipe = Recipe {
    spots: rng.between(2, 5),
    longest: 0.55,
    strays: rng.between(0, 1),
    longest_stray: 0.55,
    allows_doubles: true,
  }

  (trial, _) = plant(crystal, camera, edit rng, recipe)
  expect_right_with_doubles(trial, edit rng)
}

test "where spots have several matches of either kind, the search agrees with the plain model" (
  crystal: Crystal,
  seed: u64,
) {
  set_time_limit(480s)
  var rng = random.new(seed)
  var trial = Trial { ..crowded_trial(crystal, edit rng), allows_doubles: true }

  // The model lists every set of matches, and doubles make many more of them.
  trial.spots.truncate(3)
  expect_right_with_doubles(trial, edit rng)
}

test "the solution that a large pattern with doubles came from is found just when it's lawful" (
  crystal: Crystal,
  camera: Camera,
  seed: u64,
) {
  var rng = random.new(seed)
  recipe = Recipe { spots: rng.between(4, 30), longest: 1.1, allows_doubles: true }
  (trial, planted) = plant(crystal, camera, edit rng, recipe)
  found = solutions_of(trial) else return
  expect_sound(trial, found)
  expect covers(found, planted) == lawful_ones(trial, [planted]).has(planted)
}

fn zone_and_labels(group: Group) -> (Zone, List<Label>) {
  (group[0].zone, group[0].matches.map(each => each.label))
}

fn expect_same_when_reversed(found: [Solution], crystal: Crystal) {
  gathered = groups.gather(found, crystal.candidate())
  expect groups.gather(found.reversed(), crystal.candidate()) == gathered
}

test "each group is all the images of one solution under the Laue group" (
  camera: Camera,
  seed: u64,
) {
  crystal = each(Crystal.all)
  var rng = random.stream(seed, Int(crystal))
  recipe = Recipe { spots: rng.between(2, 4), longest: 1.1 }
  (trial, _) = plant(crystal, camera, edit rng, recipe)
  found = solutions_of(trial) else return
  gathered = groups.gather(found, crystal.candidate())
  expect gathered.sum(group => group.size) == found.size
  for group in gathered {
    expect Set.of(group.map(member => member.matches)) == crystal.orbit(group[0].matches)
  }

  expect_same_when_reversed(found, crystal)
}

test "turning a pattern changes neither its groups nor their order" (
  crystal: Crystal,
  camera: Camera,
  seed: u64,
) {
  var rng = random.new(seed)
  recipe = Recipe {
    spots: rng.between(2, 5),
    longest: 0.75,
    strays: rng.between(0, 1),
    allows_doubles: each(false, true),
  }

  (trial, _) = plant(crystal, camera, edit rng, recipe)
  found = solutions_of(trial) else return
  expect groups.gather(trial.turned(edit rng).solve(), crystal.candidate())
    == groups.gather(found, crystal.candidate())
}

test "two groups can use the same zone and labels, when a label suits either of two spots" {
  measured = pattern_of("126.1 +- 2.52", 14.82, [
    (-8.4, 44.4),
    (-130.2, -68.5),
    (131.4, 5.6),
    (129.6, -24.5),
  ])
  candidate = Crystal.tetragonal.candidate()
  found = search.solve(measured, candidate)
  gathered = groups.gather(found, candidate)
  expect Set.of(gathered.map(zone_and_labels)).size < gathered.size
  expect_same_when_reversed(found, :tetragonal)
}
