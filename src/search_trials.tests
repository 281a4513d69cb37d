// Checks the search on drawn patterns, against the plain model and against their known answers.
import math { pi, tau }
import random
import ./crystals { Crystal, is_in }
import ./search { OneRow }
import ./search_model { fits, is_one_row, lawful_ones, precision, solve_plainly, spot_count }
import ./solution { Solution }
import ./trials { Camera, Recipe, Trial, blank_trial, low_zones, plant, renumbered }

// Returns none if the pattern is refused, which it has to be just when it's one row.
pub fn solutions_of(trial: Trial) -> List<Solution>? {
  if not is_one_row(trial) { return trial.solve() }

  expect trial.solve() fails OneRow {}
  none
}

pub fn covers(found: [Solution], wanted: Solution) -> Bool {
  found.any(each => each.zone == wanted.zone and wanted.matches.all(one => each.matches.has(one)))
}

fn expect_sound(trial: Trial, found: [Solution]) {
  expect lawful_ones(trial, found) == found

  by_zone = found.group_by(solution => solution.zone)
  for solution in found {
    expect fits(trial, solution, precision)
    expect solution.matches.all(each => is_in(each.label, solution.zone))
    expect spot_count(solution.matches) >= trial.spots.size - trial.max_strays
    expect by_zone[solution.zone].count(other => covers([other], solution)) == 1
  }
}

// With `expect_sound`, this leaves one answer: the sets that fit, and that no match could join.
fn expect_complete(trial: Trial, found: [Solution]) {
  by_zone = found.group_by(solution => solution.zone)
  for solution in solve_plainly(trial) {
    expect by_zone.get(solution.zone) is some(in_zone) and covers(in_zone, solution)
  }
}

test "the search finds all that the plain model does, and only what fits" (
  camera: Camera,
  seed: u64,
) {
  crystal = each(Crystal.all)
  var rng = random.stream(seed, Int(crystal))
  recipe = Recipe { spots: rng.between(2, 3), longest: 0.75 }
  (trial, _) = plant(crystal, camera, edit rng, recipe)
  found = solutions_of(trial) else return
  expect_sound(trial, found)
  expect_complete(trial, found)
}

test "the solution that a noisy pattern came from is found" (camera: Camera, seed: u64) {
  crystal = each(Crystal.all)
  var rng = random.stream(seed, Int(crystal))
  recipe = Recipe { spots: rng.between(2, 30), longest: 1.1 }
  (trial, planted) = plant(crystal, camera, edit rng, recipe)
  found = solutions_of(trial) else return
  expect_sound(trial, found)
  expect covers(found, planted)
}

fn expect_same_when_moved(trial: Trial, found: [Solution], edit rng: random.Rng) {
  (moved, order) = trial.moved(edit rng)
  expect Set.of(moved.solve().map(solution => renumbered(solution, order))) == Set.of(found)
}

test "rotating a pattern and reordering its spots leaves the matches alone" (
  camera: Camera,
  seed: u64,
) {
  crystal = each(Crystal.all)
  var rng = random.stream(seed, Int(crystal))
  recipe = Recipe { spots: rng.between(2, 8), longest: 1.1 }
  (trial, _) = plant(crystal, camera, edit rng, recipe)
  found = solutions_of(trial) else return
  expect_same_when_moved(trial, found, edit rng)
}

test "spots near one line are refused just when the model says, however they're moved" (
  camera: Camera,
  seed: u64,
) {
  var rng = random.new(seed)
  recipe = Recipe { spots: rng.between(2, 6), longest: 0.75 }
  var trial = plant(:triclinic, camera, edit rng, recipe).0
  calibration = trial.calibration
  line = tau * rng.float()
  for edit spot in trial.spots {
    angle_error = (calibration.error_at(spot.distance) / spot.distance).asin()
    spot.angle = line + pi * F64(rng.below(2)) + angle_error * (4 * rng.float() - 2)
  }

  trial = trial.with_strays(edit rng, rng.between(0, 2), 0.5)
  found = solutions_of(trial) else {
    expect trial.moved(edit rng).0.solve() fails OneRow {}
    return
  }

  expect_sound(trial, found)
  expect_same_when_moved(trial, found, edit rng)
}

test "with a stray, the search still finds all that the plain model does" (
  camera: Camera,
  seed: u64,
) {
  crystal = each(Crystal.all)
  var rng = random.stream(seed, Int(crystal))
  recipe = Recipe { spots: 3, longest: 0.55, strays: 1, longest_stray: 0.55 }
  (trial, _) = plant(crystal, camera, edit rng, recipe)
  found = solutions_of(trial) else return
  expect_sound(trial, found)
  expect_complete(trial, found)
}

test "with up to seven spots and three strays, the search agrees with the plain model" (
  camera: Camera,
  seed: u64,
) {
  crystal = each(Crystal.all)
  var rng = random.stream(seed, Int(crystal))
  recipe = Recipe { spots: rng.between(4, 7), longest: 0.6, strays: rng.between(0, 3) }

  // The strays may come anywhere in the file, and there may be one too many, or room for one more.
  var trial = plant(crystal, camera, edit rng, recipe).0.moved(edit rng).0
  trial.max_strays = (trial.max_strays + rng.between(-1, 1)).clamp(0, 3)
  found = solutions_of(trial) else return
  expect_sound(trial, found)
  expect_complete(trial, found)
}

// Plants three or four spots, and widens their errors until they can span two reflections.
fn crowded_trial(crystal: Crystal, edit rng: random.Rng) -> Trial {
  recipe = Recipe { spots: rng.between(3, 4), longest: 0.6 }
  var trial = plant(crystal, :blurred, edit rng, recipe).0
  trial.calibration.spot_error = (0.12 + 0.05 * rng.float()) * trial.calibration.scale
  trial.spots.retain(spot => spot.distance > 1.01 * trial.calibration.spot_error)
  trial
}

test "where spots have several labels, the search agrees with the plain model" (
  crystal: Crystal,
  seed: u64,
) {
  var rng = random.new(seed)
  trial = crowded_trial(crystal, edit rng)
  found = solutions_of(trial) else return
  expect_sound(trial, found)
  expect_complete(trial, found)
  expect_same_when_moved(trial, found, edit rng)
}

test "strays don't hide the solution that a pattern came from" (camera: Camera, seed: u64) {
  crystal = each(Crystal.all)
  var rng = random.stream(seed, Int(crystal))
  recipe = Recipe { spots: 16, longest: 1.1, strays: rng.between(1, 3) }
  (trial, planted) = plant(crystal, camera, edit rng, recipe)
  found = solutions_of(trial) else return
  expect_sound(trial, found)
  expect covers(found, planted)
  expect_same_when_moved(trial, found, edit rng)
}

test "the solution that a pattern came from is found although most spots are strays" (
  crystal: Crystal,
  seed: u64,
) {
  var rng = random.new(seed)
  (clean, planted) = plant(crystal, :usual, edit rng, Recipe { spots: 6, longest: 0.6 })
  trial = clean.with_strays(edit rng, clean.spots.size + rng.between(0, 8), 0.5)
  found = solutions_of(trial) else return
  expect_sound(trial, found)
  expect covers(found, planted)
  expect_same_when_moved(trial, found, edit rng)
}

test "where spots are past their errors, the search agrees with the plain model" (
  crystal: Crystal,
  seed: u64,
) {
  set_time_limit(240s)
  var rng = random.new(seed), trial = blank_trial(crystal)
  _ = trial.add_grain(edit rng, low_zones[rng.below(3)], 7, 0.9)
  trial.max_strays = rng.between(1, 3)
  found = solutions_of(trial) else return
  expect_sound(trial, found)
  expect_complete(trial, found)
}

// Compares a search with doubles to the model, to a moved pattern's, and to one without them.
fn expect_right_with_doubles(trial: Trial, edit rng: random.Rng) {
  found = solutions_of(trial) else return
  expect_sound(trial, found)
  expect_complete(trial, found)
  expect_same_when_moved(trial, found, edit rng)
  for solution in (Trial { ..trial, allows_doubles: false }).solve() {
    expect covers(found, solution)
  }
}

test "with doubles, the search agrees with the plain model, and loses no solution" (
  camera: Camera,
  seed: u64,
) {
  set_time_limit(120s)
  crystal = each(Crystal.all)
  var rng = random.stream(seed, Int(crystal))
  recipe = Recipe {
    spots: rng.between(2, 5),
    longest: 0.55,
    strays: rng.between(0, 1),
    longest_stray: 0.55,
    allows_doubles: true,
  }

  (trial, _) = plant(crystal, camera, edit rng, recipe)
  expect_right_with_doubles(trial, edit rng)
}

test "where spots have several matches of either kind, the search agrees with the plain model" (
  crystal: Crystal,
  seed: u64,
) {
  set_time_limit(480s)
  var rng = random.new(seed)
  var trial = Trial { ..crowded_trial(crystal, edit rng), allows_doubles: true }

  // The model lists every set of matches, and doubles make many more of them.
  trial.spots.truncate(3)
  expect_right_with_doubles(trial, edit rng)
}

test "the solution that a large pattern with doubles came from is found just when it's lawful" (
  crystal: Crystal,
  camera: Camera,
  seed: u64,
) {
  var rng = random.new(seed)
  recipe = Recipe { spots: rng.between(4, 30), longest: 1.1, allows_doubles: true }
  (trial, planted) = plant(crystal, camera, edit rng, recipe)
  found = solutions_of(trial) else return
  expect_sound(trial, found)
  expect covers(found, planted) == lawful_ones(trial, [planted]).has(planted)
}
