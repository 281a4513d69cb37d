import ./indices { Label }
import ./samples { candidate_of, cube, diamond_absences, face_centered, pattern_of, turned }

fn has_solution(found: [Solution], zone: Zone, labels: [Label]) -> Bool {
  found.any(each => each.zone == zone and each.matches.map(one => one.label) == labels)
}

test "a square of spots fits a cube from each of its 24 sides and turns" {
  found = solve(pattern_of("200 +- 2", 1, [(50, 0), (0, 50), (50, 50)]), candidate_of(cube))
  expect found.size == 24
  expect has_solution(found, Zone(0, 0, 1), [Label(1, 0, 0), Label(0, 1, 0), Label(1, 1, 0)])
  expect has_solution(found, Zone(0, 0, -1), [Label(0, 1, 0), Label(1, 0, 0), Label(1, 1, 0)])
}

test "a forbidden label is used neither for an anchor nor for another spot" {
  aluminum = candidate_of(cube, face_centered)
  expect solve(pattern_of("200 +- 2", 1, [(100, 0), (0, 100), (100, 100)]), aluminum).size == 24
  expect solve(pattern_of("200 +- 2", 1, [(50, 0), (0, 100)]), aluminum).is_empty()
  expect solve(pattern_of("200 +- 2", 1, [(100, 0), (0, 100), (150, 100)]), aluminum).is_empty()
}

const with_doubles = Settings { allows_doubles: true }

test "a spot isn't a stray if a double can be added for it" {
  measured = pattern_of("200 +- 2", 1, [(50, 70.7), (50, -70.7), (0, 141.4), (100, 0)])
  found = solve(measured, candidate_of(cube, diamond_absences), Settings {
    ..with_doubles,
    max_strays: 1,
  })

  expect found.map(each => each.matches.size) == [4; 24]
}

test "a parent with exactly a third of the least spacing counts, however it's turned" (
  degrees: u16,
) {
  // The shortest parents of (1 0 0) are (3 0 0) and (-2 0 0). They're past the limit on indices.
  candidate = candidate_of("4 5 1 90 90 90", "absent h != 0 and h != 3 and h != -2")
  (distance, expected) = each((50.0, 2), (49.99999, 0))
  measured = pattern_of("200 +- 2", 1, turned([(distance, 0), (0, 40)], degrees))
  expect solve(measured, candidate, Settings { ..with_doubles, max_index: 1 }).size == expected
}

test "a stray's spacing counts toward the limit on parents" {
  candidate = candidate_of("4 5 1 90 90 90", "absent h != 0 and h != 5 and h != -4")
  (stray, expected) = each((84.0, 2), (83.0, 0))
  measured = pattern_of("200 +- 2", 1, [(50, 0), (0, 40), (50, 40), (-stray, 0)])
  expect solve(measured, candidate, Settings { ..with_doubles, max_strays: 1 }).size == expected
}

test "spots that each fit at a different scale don't fit together" {
  expect solve(pattern_of("200 +- 5%", 0.5, [(48, 0), (0, 52)]), candidate_of(cube)).is_empty()
  expect solve(pattern_of("200 +- 5%", 0.5, [(52, 0), (0, 52)]), candidate_of(cube)).size == 24
}

test "spots that are exactly at their limit fit, however the pattern is turned" (degrees: u16) {
  (x, y) = (F64(degrees).to_radians().cos(), F64(degrees).to_radians().sin())
  (distance, expected) = each((51.5, 24), (51.50001, 0), (48.5, 24), (48.49999, 0))
  spots = [(distance * x, distance * y), (-distance * y, distance * x)]
  expect solve(pattern_of("200 +- 2", 1, spots), candidate_of(cube)).size == expected
}

test "a spot gets every label that's within its error" {
  found = solve(pattern_of("200 +- 0", 3, [(50, 0), (2.5, 50)]), candidate_of("4 40 1 90 90 90"))
  expect found.any(each => each.matches.count(one => one.spot == 1) == 2)
}

test "two spots at one reflection both get its label" {
  twin = each((50.0, 0.0), (50.5, 0.5))
  found = solve(pattern_of("200 +- 2", 1, [(50, 0), twin, (0, 50)]), candidate_of(cube))
  expect found.size == 24
  expect has_solution(found, Zone(0, 0, 1), [Label(1, 0, 0), Label(1, 0, 0), Label(0, 1, 0)])
}

test "a single row of spots doesn't fix a zone" {
  expect solve(pattern_of("200 +- 2", 1, []), candidate_of(cube)) fails OneRow {}
  expect solve(pattern_of("200 +- 2", 1, [(50, 0), (-100, 2)]), candidate_of(cube)) fails OneRow {}
}

test "a stray is left unlabeled only if that's allowed, even if it's the innermost spot" {
  measured = pattern_of("200 +- 2", 1, [(50, 0), (0, 50), (20, 23), (50, 50)])
  expect solve(measured, candidate_of(cube)).is_empty()

  found = solve(measured, candidate_of(cube), Settings { max_strays: 1 })
  expect found.size == 24
  expect found.all(each => each.matches.map(one => one.spot) == [0, 1, 3])
}

test "a spot that fits isn't also reported as a stray" {
  measured = pattern_of("200 +- 2", 1, [(50, 0), (0, 50), (50, 50)])
  found = solve(measured, candidate_of(cube), Settings { max_strays: 1 })
  expect found.filter(each => each.zone == Zone(0, 0, 1)).map(each => each.matches.size) == [3; 4]
}

test "so many strays that one row could be left are refused" {
  measured = pattern_of("200 +- 2", 1, [(50, 0), (-50, 0), (0, 50)])
  expect solve(measured, candidate_of(cube), Settings {
    max_strays: each(1, 3, 99),
  }) fails OneRow {}
}

test "three spots are indexed although each two of them could be in line" {
  measured = pattern_of("200 +- 0", 26, [(50, 0), (25, 43.3), (-25, 43.3)])
  found = solve(measured, candidate_of("4.619 4.619 1 90 90 120"))

  // Turned by 30 degrees, the net has two reflections within this large error of each spot.
  labels = [
    Label(1, -1, 0),
    Label(1, 0, 0),
    Label(0, 1, 0),
    Label(1, 0, 0),
    Label(-1, 1, 0),
    Label(0, 1, 0),
  ]
  expect has_solution(found, Zone(0, 0, 1), labels)
}

test "a search that would pass a limit says so, and gives no solutions" {
  measured = pattern_of("200 +- 2", 1, [(50, 0), (0, 50), (150, 0)])
  expect solve(measured, candidate_of(cube), Settings { max_index: 3, max_labelings: 24 }).size
    == 24
  expect solve(measured, candidate_of(cube), Settings {
    max_index: 2,
  }) fails Unfinished.index_too_large(_)

  expect solve(measured, candidate_of(cube), Settings {
    max_labelings: 23,
  }) fails Unfinished.too_many_labelings
}

test "spots that just touch one line are refused, however the pattern is turned" (degrees: u16) {
  touching = pattern_of("200 +- 2", 1, turned([(50, 1), (100, -1), (-150, -1)], degrees))
  expect solve(touching, candidate_of(cube)) fails OneRow {}

  apart = pattern_of("200 +- 2", 1, turned([(50, 1.00001), (100, -1), (-150, -1)], degrees))
  expect solve(apart, candidate_of(cube)) succeeds
}

test "a spot that could just have an index of 3 passes a limit of 2, however it's turned" (
  degrees: u16,
) {
  settings = Settings { max_index: 2 }
  reaching = pattern_of("200 +- 2", 1, turned([(0, 50), (147.5, 0)], degrees))
  expect solve(reaching, candidate_of(cube), settings) fails Unfinished.index_too_large(_)

  short = pattern_of("200 +- 2", 1, turned([(0, 50), (147.49999, 0)], degrees))
  expect solve(short, candidate_of(cube), settings).is_empty()
}

test "exact spots fit with the least error allowed, in any unit and however they're turned" (
  degrees: u16,
) {
  unit = each(1e-5, 1.0, 1e9)
  spots = turned([(50 * unit, 0), (350 * unit, 50 * unit), (-100 * unit, 150 * unit)], degrees)
  found = solve(pattern_of("{200 * unit} +- 0", 1e-12, spots), candidate_of(cube))
  expect has_solution(found, Zone(0, 0, 1), [Label(1, 0, 0), Label(7, 1, 0), Label(-2, 3, 0)])
  expect found.size == 24
}

test "a cell that's only a cube within rounding loses no solution to its symmetry" {
  // Each spot is within its billionth of one axis's label, and not of the other's.
  spots = [(200 * 23 / 88.00000004 * (1 - 0.8e-9), 0.0), (0.0, 200 * 23 / 88.0 * (1 + 0.8e-9))]
  found = solve(pattern_of("200 +- 0", 1e-12, spots), candidate_of("88 88 88.00000004 90 90 90"))
  expect has_solution(found, Zone(0, 1, 0), [Label(0, 0, 23), Label(23, 0, 0)])
}
