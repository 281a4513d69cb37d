import random
import ./crystals { Crystal }
import ./samples { candidate_of, cube, face_centered, pattern_of }
import ./search
import ./search_trials { solutions_of }
import ./trials { Camera, Recipe, plant }

// Each group's zone, and how many members it has.
fn groups_for(cell: Str, rules: Str, spots: [(F64, F64)]) -> Text {
  candidate = candidate_of(cell, rules)
  solutions = search.solve(pattern_of("200 +- 2", 0.5, spots), candidate)
  gather(solutions, candidate).map(group => "{group[0].zone} x{group.size}").join(", ")
}

test "all the views down a cube's edges are one group, as are those down its face diagonals" {
  expect groups_for(cube, "", [(50, 0), (0, 50)]) == "[0 0 1] x24"
  expect groups_for(cube, face_centered, [(100, 0), (50, 70.7)]) == "[0 1 1] x24"
}

test "a cell that's nearly a cube keeps its different views apart" {
  expect groups_for("4 4 4.01 90 90 90", "", [(50, 0), (0, 50)])
    == "[0 0 1] x8, [0 1 0] x8, [0 1 0] x8"
}

test "rules that tell the axes apart keep the views apart" {
  expect groups_for(cube, "absent h+k = 2n+1", [(100, 0), (0, 100)])
    == "[0 0 1] x8, [0 1 0] x8, [0 1 0] x8"
}

test "labels that have the same spacing by accident aren't grouped" {
  // (3 0 0) and (2 2 1) are the same length, and each is at right angles to a (0 1 1) or the like.
  expect groups_for(cube, "", [(150, 0), (0, 70.7)]) == "[0 1 1] x24, [1 1 4] x48"
}

test "views aren't grouped by way of two operations that break the rules when they're combined" {
  // One turn by 120 degrees keeps this rule on small labels, but two take (-7 -6 0) to (13 -7 0).
  // Only the four operations that keep h are left. They pair (1 0 0) with (1 -1 0), but not with
  // (0 1 0) or (-1 0 0).
  expect groups_for("3 3 5 90 90 120", "absent h = 13", [(76.98, 0), (0, 40)])
    == "[0 1 0] x4, [0 1 0] x4, [1 0 0] x4"
}

test "a triclinic solution is only equivalent to its own half turn" {
  expect groups_for("4 5 7 89 90.5 100", "", [(50.8, 0), (7.05, 40)]) == "[0 0 1] x2"
}

test "fewer double spots come before a simpler zone" {
  candidate = candidate_of(cube, "absent k = 0 and l = 0 and h = 2n+1")
  measured = pattern_of("200 +- 2", 0.5, [(50, 0), (0, 50)])
  solutions = search.solve(measured, candidate, search.Settings { allows_doubles: true })
  shown = gather(solutions, candidate).map(group => group[0])
  expect shown.map(each => (each.zone, each.double_spot_count(candidate.rules)))
    == [(Zone(1, 0, 0), 0), (Zone(0, 0, 1), 1), (Zone(0, 0, 1), 1)]
}

test "no solutions make no groups" { expect groups_for(cube, "", [(9, 0), (0, 9)]) == "" }

fn zone_and_labels(group: Group) -> (Zone, List<Label>) {
  (group[0].zone, group[0].matches.map(each => each.label))
}

fn expect_same_when_reversed(found: [Solution], crystal: Crystal) {
  gathered = gather(found, crystal.candidate())
  expect gather(found.reversed(), crystal.candidate()) == gathered
}

test "each group is all the images of one solution under the Laue group" (
  camera: Camera,
  seed: u64,
) {
  crystal = each(Crystal.all)
  var rng = random.stream(seed, Int(crystal))
  recipe = Recipe { spots: rng.between(2, 4), longest: 1.1 }
  (trial, _) = plant(crystal, camera, edit rng, recipe)
  found = solutions_of(trial) else return
  gathered = gather(found, crystal.candidate())
  expect gathered.sum(group => group.size) == found.size
  for group in gathered {
    expect Set.of(group.map(member => member.matches)) == crystal.orbit(group[0].matches)
  }

  expect_same_when_reversed(found, crystal)
}

test "turning a pattern changes neither its groups nor their order" (
  crystal: Crystal,
  camera: Camera,
  seed: u64,
) {
  var rng = random.new(seed)
  recipe = Recipe {
    spots: rng.between(2, 5),
    longest: 0.75,
    strays: rng.between(0, 1),
    allows_doubles: each(false, true),
  }

  (trial, _) = plant(crystal, camera, edit rng, recipe)
  found = solutions_of(trial) else return
  expect gather(trial.turned(edit rng).solve(), crystal.candidate())
    == gather(found, crystal.candidate())
}

test "two groups can use the same zone and labels, when a label suits either of two spots" {
  measured = pattern_of("126.1 +- 2.52", 14.82, [
    (-8.4, 44.4),
    (-130.2, -68.5),
    (131.4, 5.6),
    (129.6, -24.5),
  ])
  candidate = Crystal.tetragonal.candidate()
  found = search.solve(measured, candidate)
  gathered = gather(found, candidate)
  expect Set.of(gathered.map(zone_and_labels)).size < gathered.size
  expect_same_when_reversed(found, :tetragonal)
}
