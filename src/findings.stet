// What the search found for each candidate, and what that says about the pattern.
import ./candidates { Candidate }
import ./groups { Group }
import ./pattern { Pattern }
import ./search { Limits, Unfinished, has_lawful_labels }
import ./solution { Solution }

pub type Outcome = finished(List<Group>) | unfinished(Unfinished)

pub data Finding { candidate: Candidate, outcome: Outcome }

pub type Verdict = no_fit | settled | ambiguous | incomplete

// Fails with `search.OneRow` if the pattern can't fix a zone.
pub fn examine(pattern: Pattern, candidate: Candidate, limits: Limits) -> Finding {
  // No label is forbidden by the candidate's rules, and each one lies in its solution's zone.
  claim if succeeds and result.outcome is :finished(found) {
    every group in found {
      every member in group { has_lawful_labels(member, candidate.rules) }
    }
  }

  solutions = search.solve(pattern, candidate, limits) catch Unfinished(reason) {
    return Finding { candidate, outcome: :unfinished(reason) }
  }

  Finding { candidate, outcome: :finished(groups.gather(solutions, candidate)) }
}

// A search that's unfinished has none.
pub fn Finding.group_count(self) -> Size {
  match @outcome {
    :finished(found) => found.size
    :unfinished(_) => 0
  }
}

spec fn has_one_label_each(solution: Solution) -> Bool {
  every i in 0..solution.matches.size {
    every j in 0..i { solution.matches[i].spot != solution.matches[j].spot }
  }
}

fn has_rival_labels(solution: Solution) -> Bool {
  claim result == not has_one_label_each(solution)

  for at, each in solution.matches {
    if solution.matches[..at].any(earlier => earlier.spot == each.spot) { return true }
  }

  false
}

spec fn fits_nothing(finding: Finding) -> Bool {
  finding.outcome is :finished(found) and found.size == 0
}

spec fn fits_one_way(finding: Finding) -> Bool {
  finding.outcome is :finished(found)
    and found.size == 1
    and every member in found[0] { has_one_label_each(member) }
}

pub fn verdict(findings: [Finding]) -> Verdict {
  // A pattern is settled just when one candidate fits in one way, and all the others are ruled out.
  claim (result == :settled) == any i in 0..findings.size {
    fits_one_way(findings[i])
      and every j in 0..findings.size { j == i or fits_nothing(findings[j]) }
  }

  claim (result == :no_fit) == every finding in findings { fits_nothing(finding) }
  claim (result == :incomplete) == any finding in findings { finding.outcome is :unfinished(_) }

  if findings.any(finding => finding.outcome is :unfinished(_)) { return :incomplete }

  first = findings.find_where(finding => finding.group_count() > 0) else return :no_fit
  if findings[first + 1..].any(finding => finding.group_count() > 0) { return :ambiguous }

  :finished([only]) = findings[first].outcome else return :ambiguous
  if only.any(member => has_rival_labels(member)) { :ambiguous } else { :settled }
}
