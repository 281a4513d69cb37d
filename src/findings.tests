import random
import ./crystals { Crystal }
import ./indices { Zone }
import ./report
import ./samples { candidate_of, cube, pattern_of }
import ./solution { Match }
import ./trials { Camera, Recipe, Trial, plant, renumbered }

const small_cube = "3 3 3 90 90 90"

fn verdict_for(cells: [Str]) -> Verdict {
  measured = pattern_of("200 +- 2", 1, [(50, 0), (0, 50)])
  verdict(cells.map(cell => examine(measured, candidate_of(cell), Settings {})))
}

test "a pattern is settled once the other candidates are ruled out" {
  expect verdict_for([small_cube, cube]) == :settled
  expect verdict_for([small_cube]) == :no_fit
}

test "a second candidate or a second zone makes a pattern ambiguous" {
  expect verdict_for([cube, small_cube, "4.02 4.02 4.02 90 90 90"]) == :ambiguous
  expect verdict_for(["4 4 4.02 90 90 90"]) == :ambiguous
}

test "a spot with two possible labels makes a pattern ambiguous" {
  measured = pattern_of("200 +- 0", 26, [(50, 0), (25, 43.3), (-25, 43.3)])
  finding = examine(measured, candidate_of("4.619 4.619 1 90 90 120"), Settings {})
  :finished(found) = finding.outcome else panic("it's within the limits")
  expect verdict([Finding { ..finding, outcome: :finished(found[..1]) }]) == :ambiguous
}

test "a rule that tells a cube's axes apart makes it ambiguous, however far out the rule begins" {
  measured = pattern_of("200 +- 2", 1, [(50, 0), (0, 50)])
  candidate = candidate_of(cube, "absent h = {each("24n+12", "26n+13", "12", "20")}")
  expect verdict([examine(measured, candidate, Settings {})]) == :ambiguous
}

test "a candidate that wasn't searched isn't ruled out" {
  expect verdict_for([cube, "900 900 900 90 90 90"]) == :incomplete
}

// A finding without its order. Each group is sorted, and its spots have the indexes in `order`.
fn contents(finding: Finding, order: [Int]) -> Set<List<(Zone, List<Match>)>> {
  :finished(found) = finding.outcome else return Set()
  Set.of(found.map(group => {
    group.map(member => renumbered(member, order)).map(each => (each.zone, each.matches)).sorted()
  }))
}

fn last_line(trial: Trial, found: [Finding]) -> Text {
  report.text(trial.pattern(), found, trial.settings(), report.Detail {}).lines().last()
    else panic("it has a conclusion")
}

// Returns the verdict, or none if the pattern is refused.
fn verdict_even_when_moved(
  trial: Trial,
  crystals: [Crystal],
  settings: Settings,
  edit rng: random.Rng,
) -> Verdict? {
  (moved, order) = trial.moved(edit rng)
  lattices = crystals.map(crystal => crystal.candidate())
  first = lattices.map(each => examine(trial.pattern(), each, settings)) catch search.OneRow {} {
    expect examine(moved.pattern(), lattices[0], settings) fails search.OneRow {}
    return none
  }

  second = lattices.map(each => examine(moved.pattern(), each, settings))
  for at, finding in first {
    expect contents(second[at], order) == contents(finding, order.sorted())
    if finding.outcome is :unfinished(_) { expect second[at].outcome == finding.outcome }
  }

  expect last_line(moved, second) == last_line(trial, first)
  expect verdict(second) == verdict(first)
  verdict(first)
}

test "moving a pattern changes neither its groups nor its verdict" (camera: Camera, seed: u64) {
  var rng = random.new(seed)
  crystals = rng.sample(Crystal.all, 3)
  recipe = Recipe { spots: rng.between(2, 8), longest: 0.75, strays: rng.between(0, 2) }
  (trial, _) = plant(crystals[0], camera, edit rng, recipe)

  settings = Settings { max_strays: trial.max_strays }
  expect verdict_even_when_moved(trial, crystals, settings, edit rng) != :no_fit
  _ = verdict_even_when_moved(trial, crystals[1..], settings, edit rng)
}

test "a limit stops a search just when it's passed, however the pattern is moved" (
  crystal: Crystal,
  camera: Camera,
  seed: u64,
) {
  var rng = random.new(seed)
  recipe = Recipe { spots: rng.between(2, 8), longest: 0.75, strays: rng.between(0, 2) }
  (trial, _) = plant(crystal, camera, edit rng, recipe)
  found = trial.solve() catch search.OneRow {} { return }

  // An index counts the planes that cut an edge, and the outermost spot's planes are the closest.
  distance = trial.spots.map(spot => spot.distance).max() else panic("there are spots")
  spacing = trial.calibration.least() / (distance + trial.calibration.error_at(distance))
  edge = crystal.cell[..3].max() else panic("there are edges")
  max_index = (edge / spacing).to_int() else panic("it's a small number")

  enough = Settings { max_strays: trial.max_strays, max_index, max_labelings: found.size }
  expect verdict_even_when_moved(trial, [crystal], enough, edit rng) is some(:settled | :ambiguous)

  too_few = Settings { ..enough, max_labelings: found.size - 1 }
  expect verdict_even_when_moved(trial, [crystal], too_few, edit rng) == :incomplete
  if max_index > 1 {
    too_low = Settings { ..enough, max_index: max_index - 1 }
    expect verdict_even_when_moved(trial, [crystal], too_low, edit rng) == :incomplete
  }
}
