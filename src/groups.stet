// Gathers the solutions that are equivalent by symmetry.
import ./candidates { Candidate }
import ./indices { Label, Zone }
import ./solution { Match, Solution }
import ./symmetry { Operation }

// The first member is the one that a report shows in full.
pub type Group = List<Solution>

spec fn takes_match(operation: Operation, before: Match, after: Match) -> Bool {
  after.spot == before.spot and operation.takes(before.label, after.label)
}

// Whether the operation turns the solution into `image`, spot for spot.
spec fn takes(operation: Operation, solution: Solution, image: Solution) -> Bool {
  opaque
  operation.takes_zone(solution.zone, image.zone)
    and (every before in solution.matches {
      any after in image.matches { takes_match(operation, before, after) }
    })
    and every after in image.matches {
      any before in solution.matches { takes_match(operation, before, after) }
    }
}

// It's a symmetry that also keeps the rules on each of the solution's labels, however large.
spec fn is_symmetry_of(operation: Operation, solution: Solution, candidate: Candidate) -> Bool {
  opaque
  operation.is_symmetry(candidate.lattice, candidate.rules)
    and every each in solution.matches { operation.keeps_rules_for(candidate.rules, each.label) }
}

spec fn has_image(solution: Solution, image: Solution, candidate: Candidate) -> Bool {
  opaque
  any operation: Operation {
    is_symmetry_of(operation, solution, candidate) and takes(operation, solution, image)
  }
}

// Symmetries of the candidate turn both solutions into the same one.
pub spec fn are_equivalent(first: Solution, second: Solution, candidate: Candidate) -> Bool {
  opaque
  any image: Solution {
    has_image(first, image, candidate) and has_image(second, image, candidate)
  }
}

fn moved(solution: Solution, operation: Operation) -> Solution {
  claim takes(operation, solution, result)

  Solution {
    zone: operation.zone(solution.zone),
    matches: solution.matches
      .map(each => Match { ..each, label: operation.label(each.label) })
      .sorted(),
  }
}

// Small indices and few minus signs come first.
fn zone_rank(zone: Zone) -> (Int, Int, Zone) {
  indices = [zone.u, zone.v, zone.w]
  (indices.sum(index => index.abs()), indices.count(index => index < 0), zone)
}

// Orders a group's members, and groups by their first. The order of the spots only decides between
// those that use the same zone and the same labels. No two solutions tie, so the order in which
// they were found never shows.
fn rank(solution: Solution) -> ((Int, Int, Zone), List<Label>, List<Label>, List<Int>) {
  negated = solution.matches.map(each => Label(-each.label.h, -each.label.k, -each.label.l))
  (zone_rank(solution.zone), negated.sorted(), negated, solution.matches.map(each => each.spot))
}

// Equivalent solutions have the same images, so they have the same best one.
fn best_image(solution: Solution, operations: [Operation]) -> Solution {
  claim any operation in operations { takes(operation, solution, result) }

  best_zone = operations.map(operation => zone_rank(operation.zone(solution.zone))).min()
  images = operations
    .filter(operation => zone_rank(operation.zone(solution.zone)) == best_zone)
    .map(operation => moved(solution, operation))

  images.min_by(image => rank(image)) else panic("the identity is always a symmetry")
}

pub spec fn are_all_equivalent(solutions: [Solution], candidate: Candidate) -> Bool {
  every first in solutions {
    every second in solutions { are_equivalent(first, second, candidate) }
  }
}

// No solution is lost or made up, no group is empty, and a group's members are all equivalent.
pub spec fn is_grouping(groups: [Group], solutions: [Solution], candidate: Candidate) -> Bool {
  (every solution in solutions {
    any group in groups { group.has(solution) }
  })
    and every group in groups {
      group.size > 0
        and are_all_equivalent(group, candidate)
        and every member in group { solutions.has(member) }
    }
}

fn by_best_image(solutions: [Solution], candidate: Candidate) -> List<Group> {
  claim is_grouping(result, solutions, candidate)

  operations = symmetry_for(solutions, candidate)
  by_image = solutions.group_by(solution => best_image(solution, operations))

  prove every _, group in by_image {
    every member in group { solutions.has(member) }
  }

  prove every image, group in by_image {
    every member in group { has_image(member, image, candidate) }
  }

  prove every _, group in by_image { are_all_equivalent(group, candidate) }
  by_image.values()
}

fn labels_in(solutions: [Solution]) -> List<Label> {
  claim every solution in solutions {
    every each in solution.matches { result.has(each.label) }
  }

  var labels = Set<Label>()
  for solution in solutions { labels.extend(solution.matches.map(each => each.label)) }
  labels.keys()
}

// `is_symmetry` only covers small indices. So the labels that are in use are tried too, to prove
// that no group rests on an operation that breaks a rule on one of them.
fn symmetry_for(solutions: [Solution], candidate: Candidate) -> List<Operation> {
  claim every operation in result {
    every solution in solutions { is_symmetry_of(operation, solution, candidate) }
  }

  symmetry.proved_operations(candidate.lattice, candidate.rules, labels_in(solutions))
}

// Groups that label more spots come first, then those with fewer double spots, and then those with
// simpler zones.
pub fn gather(solutions: [Solution], candidate: Candidate) -> List<Group> {
  claim is_grouping(result, solutions, candidate)

  if solutions.is_empty() { return [] }

  ranked = solutions.sorted_by(solution => rank(solution))
  groups = by_best_image(ranked, candidate)
  groups.sorted_by(group => {
    (-group[0].labeled_spot_count(), group[0].double_spot_count(candidate.rules))
  })
}
