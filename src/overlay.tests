import random
import ./crystals { Crystal }
import ./indices { Zone }
import ./near_model { label_near, place_of }
import ./samples { candidate_of, cube, face_centered, pattern_of, turned }
import ./solution { Match }
import ./trials { Camera, Place, Recipe, Trial, plant }

// Two spots on a cube's net along [0 0 1], whose steps are 100 long.
const cube_solution = Solution {
  zone: Zone(0, 0, 1),
  matches: [Match { spot: 0, label: Label(2, 0, 0) }, Match { spot: 1, label: Label(0, 2, 0) }],
}

// The label that's named for a stray on that net. It has to be the same however the pattern is
// turned.
fn named(stray: (F64, F64), rules: Str = "", allows_doubles: Bool = false) -> Label {
  candidate = candidate_of(cube, rules)
  labels = List.filled_by(360, degrees => {
    measured = pattern_of("400 +- 1%", 1e-12, turned([(200, 0), (0, 200), stray], u16(degrees)))
    matcher = Matcher(measured, candidate, allows_doubles)
    Overlay(measured, matcher, cube_solution).nearest(measured.spots[2].position)
  })

  expect Set.of(labels).size == 1
  labels[0]
}

// Whether a stray with that error is on a forbidden label of the net, however it's turned.
fn is_on(stray: (F64, F64), error: F64, rules: Str, allows_doubles: Bool = false) -> Bool {
  candidate = candidate_of(cube, rules)
  answers = List.filled_by(360, degrees => {
    measured = pattern_of("400 +- 1%", error, turned([(200, 0), (0, 200), stray], u16(degrees)))
    matcher = Matcher(measured, candidate, allows_doubles)
    Overlay(measured, matcher, cube_solution).is_on_forbidden(measured.spots[2])
  })

  expect Set.of(answers).size == 1
  answers[0]
}

test "a stray that's exactly its error from a forbidden label is on it" {
  expect is_on((103, 104), 5, face_centered) and is_on((105, 0), 5, face_centered)
  expect not is_on((103, 104.0001), 5, face_centered)
  expect not is_on((203, 4), 5, face_centered)
}

test "a stray is on a forbidden label even if an allowed one is nearer" {
  expect is_on((160, 0), 65, face_centered)
}

test "a stray isn't on a forbidden label if that's a double that was asked for" {
  screw_axis = "absent k = 0 and l = 0 and h = 2n+1"
  expect is_on((300, 1), 2, screw_axis) and not is_on((300, 1), 2, screw_axis, allows_doubles: true)
  expect is_on((300, 1), 2, face_centered, allows_doubles: true)
}

test "a tie goes to the greatest label" {
  expect named((150, 100)) == Label(2, 1, 0)
  expect named((-100, -150)) == Label(-1, -1, 0)
  expect named((-150, 250)) == Label(-1, 3, 0)
  expect named((-30, -30)) == Label(0, -1, 0)
}

test "distances tie within a billionth of the stray's distance from the center" {
  expect named((1050 - 0.50e-6, 0)) == Label(11, 0, 0)
  expect named((1050 - 0.55e-6, 0)) == Label(10, 0, 0)
}

test "(0 0 0) is never named, however close the stray is to it" {
  expect named((-20, 3)) == Label(-1, 0, 0)
  expect named((-1e-11, 0)) == Label(-1, 0, 0)
}

test "a forbidden label is passed over, unless it's a double that was asked for" {
  expect named((110, 95), face_centered) == Label(2, 0, 0)
  expect named((110, 95), face_centered, allows_doubles: true) == Label(2, 0, 0)
  expect named((300, 0), face_centered) == Label(4, 0, 0)

  screw_axis = "absent k = 0 and l = 0 and h = 2n+1"
  expect named((300, -4), screw_axis) == Label(3, -1, 0)
  expect named((300, -4), screw_axis, allows_doubles: true) == Label(3, 0, 0)
}

test "the label can be far from the stray" {
  expect named((3000, 2500), "absent h != 0 and k != 0") == Label(30, 0, 0)
}

test "each of a spot's matches counts toward the scale, which may be out of bounds" {
  // A step comes out 2650 / 27 long. It would be 100 at the stated scale, and 114 without the last
  // match.
  measured = pattern_of("400 +- 0", 60, [(100, 0), (0, 100), (0, 350)])
  matches = [(0, Label(1, 0, 0)), (1, Label(0, 1, 0)), (2, Label(0, 3, 0)), (2, Label(0, 4, 0))]
  solution = Solution {
    zone: Zone(0, 0, 1),
    matches: matches.map(((spot, label)) => Match { spot, label }),
  }

  candidate = candidate_of(cube)
  matcher = Matcher(measured, candidate, allows_doubles: false)
  expect Overlay(measured, matcher, solution).nearest(vec2(5300, 0)) == Label(54, 0, 0)
}

fn named_in(trial: Trial, solution: Solution) -> List<Label> {
  (measured, candidate) = (trial.pattern(), trial.crystal.candidate())
  matcher = Matcher(measured, candidate, trial.allows_doubles)
  laid = Overlay(measured, matcher, solution)
  measured.spots.map(spot => laid.nearest(spot.position))
}

test "each spot is near the label that the plain model gives it, however the pattern is turned" (
  camera: Camera,
  allows_doubles: Bool,
  seed: u64,
) {
  crystal = each(Crystal.all)
  var rng = random.stream(seed, Int(crystal))
  recipe = Recipe { spots: rng.between(2, 6), longest: 0.75, strays: 4, longest_stray: 1.0 }
  (planted, solution) = plant(crystal, camera, edit rng, recipe)
  var trial = Trial { ..planted, allows_doubles }

  // A spot that's halfway between two labels is often a tie.
  [one, other] = solution.matches[..2].map(each => place_of(trial, each.label, solution))
    else panic("there are two")
  sum = one.shifted(other.distance, other.angle)
  halfway = Place { ..sum, distance: sum.distance / 2 }
  if halfway.distance > 1.01 * trial.calibration.error_at(halfway.distance) {
    trial.spots.push(halfway)
  }

  expected = trial.spots.map(spot => label_near(trial, spot, solution))
  expect named_in(trial, solution) == expected
  expect named_in(trial.turned(edit rng), solution) == expected
}
