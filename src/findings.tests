import ./samples { candidate_of, pattern_of }

const cube = "4 4 4 90 90 90"
const small_cube = "3 3 3 90 90 90"

fn verdict_for(cells: [Str]) -> Verdict {
  measured = pattern_of("200 +- 2", 1, [(50, 0), (0, 50)])
  verdict(cells.map(cell => examine(measured, candidate_of(cell), Limits {})))
}

test "a pattern is settled once the other candidates are ruled out" {
  expect verdict_for([small_cube, cube]) == :settled
  expect verdict_for([small_cube]) == :no_fit
}

test "a second candidate or a second zone makes a pattern ambiguous" {
  expect verdict_for([cube, small_cube, "4.02 4.02 4.02 90 90 90"]) == :ambiguous
  expect verdict_for(["4 4 4.02 90 90 90"]) == :ambiguous
}

test "a spot with two possible labels makes a pattern ambiguous" {
  measured = pattern_of("200 +- 0", 26, [(50, 0), (25, 43.3), (-25, 43.3)])
  finding = examine(measured, candidate_of("4.619 4.619 1 90 90 120"), Limits {})
  :finished(found) = finding.outcome else panic("it's within the limits")
  expect verdict([Finding { ..finding, outcome: :finished(found[..1]) }]) == :ambiguous
}

test "a candidate that wasn't searched isn't ruled out" {
  expect verdict_for([cube, "900 900 900 90 90 90"]) == :incomplete
}
