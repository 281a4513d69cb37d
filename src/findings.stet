// What the search found for each candidate, and what that says about the pattern.
import ./candidates { Candidate }
import ./groups { Group, are_all_equivalent, is_grouping }
import ./pattern { Pattern }
import ./search { Settings, Unfinished, has_lawful_labels }
import ./solution { Solution }

pub type Outcome = finished(List<Group>) | unfinished(Unfinished)

pub data Finding { candidate: Candidate, outcome: Outcome }

pub type Verdict = no_fit | settled | ambiguous | incomplete

// The finding has just the solutions that the search returns, and is unfinished just when it is.
spec fn Finding.follows_search(self, pattern: Pattern, settings: Settings) -> Bool {
  match @outcome {
    :finished(found) => search.solve(pattern, @candidate, settings) returns solutions
      and is_grouping(found, solutions, @candidate)
    :unfinished(_) => search.solve(pattern, @candidate, settings) fails Unfinished(_)
  }
}

// Fails with `search.OneRow` if the pattern can't fix a zone.
pub fn examine(pattern: Pattern, candidate: Candidate, settings: Settings) -> Finding {
  claim fails == (search.solve(pattern, candidate, settings) fails search.OneRow {})
  claim if succeeds {
    identical(result.candidate, candidate) and result.follows_search(pattern, settings)
  }

  // Each label lies in its solution's zone, and is allowed, or is a double that was asked for.
  claim if succeeds and result.outcome is :finished(found) {
    every group in found {
      every member in group {
        has_lawful_labels(member, candidate.rules, settings.allows_doubles)
      }
    }
  }

  solutions = search.solve(pattern, candidate, settings) catch Unfinished(reason) {
    return Finding { candidate, outcome: :unfinished(reason) }
  }

  Finding { candidate, outcome: :finished(groups.gather(solutions, candidate)) }
}

// A search that's unfinished has none.
pub fn Finding.group_count(self) -> Size {
  match @outcome {
    :finished(found) => found.size
    :unfinished(_) => 0
  }
}

spec fn has_one_label_each(solution: Solution) -> Bool {
  every i in 0..solution.matches.size {
    every j in 0..i { solution.matches[i].spot != solution.matches[j].spot }
  }
}

fn has_rival_labels(solution: Solution) -> Bool {
  claim result == not has_one_label_each(solution)

  for at, each in solution.matches {
    if solution.matches[..at].any(earlier => earlier.spot == each.spot) { return true }
  }

  false
}

spec fn fits_nothing(finding: Finding) -> Bool {
  finding.outcome is :finished(found) and found.size == 0
}

spec fn fits_one_way(finding: Finding) -> Bool {
  finding.outcome is :finished(found)
    and found.size == 1
    and every member in found[0] { has_one_label_each(member) }
}

pub fn verdict(findings: [Finding]) -> Verdict {
  // A pattern is settled just when one candidate fits in one way, and all the others are ruled out.
  claim (result == :settled) == any i in 0..findings.size {
    fits_one_way(findings[i])
      and every j in 0..findings.size { j == i or fits_nothing(findings[j]) }
  }

  claim (result == :no_fit) == every finding in findings { fits_nothing(finding) }
  claim (result == :incomplete) == any finding in findings { finding.outcome is :unfinished(_) }

  if findings.any(finding => finding.outcome is :unfinished(_)) { return :incomplete }

  first = findings.find_where(finding => finding.group_count() > 0) else return :no_fit
  if findings[first + 1..].any(finding => finding.group_count() > 0) { return :ambiguous }

  :finished([only]) = findings[first].outcome else return :ambiguous
  if only.any(member => has_rival_labels(member)) { :ambiguous } else { :settled }
}

spec fn is_ruled_out(candidate: Candidate, pattern: Pattern, settings: Settings) -> Bool {
  search.solve(pattern, candidate, settings) returns solutions and solutions.size == 0
}

spec fn has_one_answer(candidate: Candidate, pattern: Pattern, settings: Settings) -> Bool {
  search.solve(pattern, candidate, settings) returns solutions
    and solutions.size > 0
    and are_all_equivalent(solutions, candidate)
    and every solution in solutions { has_one_label_each(solution) }
}

// Whether the candidates' searches bear the verdict out. It doesn't mention findings or groups.
pub spec fn is_borne_out(
  verdict: Verdict,
  pattern: Pattern,
  lattices: [Candidate],
  settings: Settings,
) -> Bool {
  (verdict == :incomplete) == (any candidate in lattices {
    search.solve(pattern, candidate, settings) fails Unfinished(_)
  })
    and (verdict == :no_fit)
      == (every candidate in lattices { is_ruled_out(candidate, pattern, settings) })
    and if verdict == :settled {
      any i in 0..lattices.size {
        has_one_answer(lattices[i], pattern, settings)
          and every j in 0..lattices.size { j == i or is_ruled_out(lattices[j], pattern, settings) }
      }
    }
}

// What one finding says of its candidate's search.
proof fn reflects_search(
  finding: Finding,
  candidate: Candidate,
  pattern: Pattern,
  settings: Settings,
) {
  require identical(finding.candidate, candidate), finding.follows_search(pattern, settings)
  claim (finding.outcome is :unfinished(_))
    == (search.solve(pattern, candidate, settings) fails Unfinished(_))
  claim fits_nothing(finding) == is_ruled_out(candidate, pattern, settings)
  claim if fits_one_way(finding) { has_one_answer(candidate, pattern, settings) }
}

pub fn examine_all(pattern: Pattern, lattices: [Candidate], settings: Settings) -> List<Finding> {
  claim if succeeds {
    result.size == lattices.size and every at, finding in result {
      identical(finding.candidate, lattices[at]) and finding.follows_search(pattern, settings)
    }
  }

  // A pattern is never settled if a search was cut short, or found solutions that aren't
  // equivalent.
  claim if succeeds { is_borne_out(verdict(result), pattern, lattices, settings) }

  found = lattices.map(candidate => examine(pattern, candidate, settings))
  prove every at in 0..found.size {
    (found[at].outcome is :unfinished(_))
        == (search.solve(pattern, lattices[at], settings) fails Unfinished(_))
      and fits_nothing(found[at]) == is_ruled_out(lattices[at], pattern, settings)
      and if fits_one_way(found[at]) { has_one_answer(lattices[at], pattern, settings) }
  } by {
    reflects_search(found[at], lattices[at], pattern, settings)
  }

  found
}
