// Gathers the solutions that are equivalent by symmetry.
import ./candidates { Candidate }
import ./indices { Label, Zone }
import ./solution { Match, Solution }
import ./symmetry { Operation }

// The first member is the one that a report shows in full.
pub type Group = List<Solution>

fn moved(solution: Solution, operation: Operation) -> Solution {
  Solution {
    zone: operation.zone(solution.zone),
    matches: solution.matches
      .map(each => Match { ..each, label: operation.label(each.label) })
      .sorted(),
  }
}

// Small indices and few minus signs come first.
fn zone_rank(zone: Zone) -> (Int, Int, Zone) {
  indices = [zone.u, zone.v, zone.w]
  (indices.sum(index => index.abs()), indices.count(index => index < 0), zone)
}

// Orders a group's members. The order of the spots only decides between those that use the same
// zone and the same labels.
fn rank(solution: Solution) -> ((Int, Int, Zone), List<Label>, List<Label>) {
  negated = solution.matches.map(each => Label(-each.label.h, -each.label.k, -each.label.l))
  (zone_rank(solution.zone), negated.sorted(), negated)
}

// Equivalent solutions have the same images, so they have the same best one.
fn best_image(solution: Solution, operations: [Operation]) -> Solution {
  best_zone = operations.map(operation => zone_rank(operation.zone(solution.zone))).min()
  images = operations
    .filter(operation => zone_rank(operation.zone(solution.zone)) == best_zone)
    .map(operation => moved(solution, operation))

  images.min_by(image => rank(image)) else panic("the identity is always a symmetry")
}

// No solution is lost or made up, and no group is empty.
pub spec fn is_grouping(groups: [Group], solutions: [Solution]) -> Bool {
  (every solution in solutions {
    any group in groups { group.has(solution) }
  })
    and every group in groups {
      group.size > 0 and every member in group { solutions.has(member) }
    }
}

fn by_best_image(solutions: [Solution], operations: [Operation]) -> List<Group> {
  claim is_grouping(result, solutions)

  solutions.group_by(solution => best_image(solution, operations)).values()
}

fn symmetry_for(solutions: [Solution], candidate: Candidate) -> List<Operation> {
  var labels = Set<Label>()
  for solution in solutions { labels.extend(solution.matches.map(each => each.label)) }
  symmetry.of_crystal(candidate.lattice, candidate.rules, labels.keys())
}

// Groups that label more spots come first, and then those with simpler zones.
pub fn gather(solutions: [Solution], candidate: Candidate) -> List<Group> {
  claim is_grouping(result, solutions)

  if solutions.is_empty() { return [] }

  ranked = solutions.sorted_by(solution => rank(solution))
  groups = by_best_image(ranked, symmetry_for(solutions, candidate))
  groups.sorted_by(group => -group[0].labeled_spot_count())
}
