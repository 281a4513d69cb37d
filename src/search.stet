// Finds every solution for one candidate.
//
// Two spots that aren't in line with the center are the anchors. Each pair of labels that suits
// their distances and angle gives a zone, and roughly where its net lies. That leaves a few choices
// of label for each spot, and the placements module works out which of them fit together.
import math
import ./absences { Rule, forbids, is_absent }
import ./candidates { Candidate }
import ./doubles { Parents, are_parents }
import ./indices { Label, Zone, lies_in }
import ./lattice { Reflection }
import ./mesh { Mesh }
import ./net { Net }
import ./pattern { Pattern, Scale, Spot }
import ./placements { Choice, Disc }
import ./shell { Ray, Shell }
import ./solution { Match, Solution }

// The label lies in the zone. It isn't forbidden, unless doubles were asked for and it's one.
pub spec fn is_lawful(label: Label, zone: Zone, rules: [Rule], limits: Limits) -> Bool {
  lies_in(label, zone)
    and if forbids(rules, label) {
      limits.allows_doubles and any parents: Parents { are_parents(parents, label, zone, rules) }
    }
}

pub spec fn has_lawful_labels(solution: Solution, rules: [Rule], limits: Limits) -> Bool {
  every each in solution.matches { is_lawful(each.label, solution.zone, rules, limits) }
}

// One layer of a shell, with up to 2001 × 2001 reflections, has to fit in memory.
pub type IndexLimit = Int where 1 <= it <= 1000

pub const default_max_index = 100
pub const default_max_labelings = 100_000

// A solution may leave up to `max_strays` spots unlabeled, and may match doubles if
// `allows_doubles`. The other two stop a search that would take too long, as when the scale is in
// the wrong unit.
pub data Limits {
  max_strays: Size = 0,
  allows_doubles: Bool = false,
  max_index: IndexLimit = default_max_index,
  max_labelings: Size = default_max_labelings,
}

// Why a search stopped. It never returns just some of the solutions, since which ones it had
// reached would depend on how the pattern is turned.
pub type Unfinished = index_too_large(reach: F64) | too_many_labelings

fn disc_of(net: Net, spot: Spot, reflection: Reflection) -> Disc {
  Disc.matching(spot, net.point(reflection.vector))
}

// The shortest and the longest reciprocal vector that could have made the spot.
fn length_range(spot: Spot, scale: Scale) -> (F64, F64) {
  ((spot.distance() - spot.error) / scale.greatest, (spot.distance() + spot.error) / scale.least)
}

// Whether a spot may match this label of the zone.
pub fn can_match(
  candidate: Candidate,
  zone: Zone,
  label: Label,
  limits: Limits,
  longest_parent: F64,
) -> Bool {
  claim if result and lies_in(label, zone) { is_lawful(label, zone, candidate.rules, limits) }

  if not is_absent(candidate.rules, label) { return true }

  limits.allows_doubles and doubles.has_parents(candidate, zone, label, longest_parent)
}

// `order` lists the spots' indexes.
data Plan { order: List<Int>, limits: Limits, longest_parent: F64 }

fn Plan.admits(self, candidate: Candidate, zone: Zone, label: Label) -> Bool {
  claim if result and lies_in(label, zone) { is_lawful(label, zone, candidate.rules, @limits) }

  can_match(candidate, zone, label, @limits, @longest_parent)
}

// The reflections that could have made the spot, under some placement within `bounds`.
fn reflections_for(
  spot: Spot,
  scale: Scale,
  plan: Plan,
  candidate: Candidate,
  net: Net,
  bounds: Disc,
) -> List<Reflection> {
  claim every each in result {
    is_lawful(each.label, net.zone, candidate.rules, plan.limits)
  }

  // Undo the placement at the disc's center, and allow for how far the others move a reflection.
  middle = bounds.center
  least = max(scale.least, middle.length() - bounds.radius)
  (shortest, longest) = length_range(spot, Scale { ..scale, least })
  radius = (spot.error + bounds.radius * longest) / middle.length()
  candidate.lattice.near(net.zone, net.vector_at(spot.position, middle), radius).filter(each => {
    each.vector.length() >= shortest
      and disc_of(net, spot, each).meets(bounds)
      and plan.admits(candidate, net.zone, each.label)
  })
}

fn pick(matches: [Match], indexes: [Size]) -> List<Match> {
  claim every each in result { matches.has(each) }

  indexes.map(at => matches[at]).sorted()
}

// The solutions in one zone that have a match whose disc `bounds` covers. It's none if too few
// spots have any label there, which is quick to see.
fn solutions_within(
  pattern: Pattern,
  plan: Plan,
  candidate: Candidate,
  net: Net,
  bounds: Disc,
) -> List<Solution>? {
  claim if result is some(found) {
    every solution in found { has_lawful_labels(solution, candidate.rules, plan.limits) }
  }

  var matches = List<Match>(), choices = List<Choice>(), strays = 0
  for index in plan.order {
    invariant every each in matches {
      is_lawful(each.label, net.zone, candidate.rules, plan.limits)
    }

    spot = pattern.spots[index]
    reflections = reflections_for(spot, pattern.scale, plan, candidate, net, bounds)
    if reflections.is_empty() { strays += 1 }
    if strays > plan.limits.max_strays { return none }

    for reflection in reflections {
      matches.push(Match { spot: index, label: reflection.label })
      choices.push(Choice { spot: index, disc: disc_of(net, spot, reflection) })
    }
  }

  spots_needed = plan.order.size - plan.limits.max_strays
  var solutions = List<Solution>()
  for set in placements.largest_fits(choices, bounds, pattern.scale, spots_needed) {
    solutions.push(Solution { zone: net.zone, matches: pick(matches, set) })
  }

  solutions
}

// `found` has every solution that has a match whose disc is covered by one in `searched`.
data Progress { found: Set<Solution>, searched: Map<Zone, List<Disc>> }

// A disc this many times as wide covers each disc that meets the original, and is no larger.
const widening = 3.0

// Adds the solutions in which the anchor has that label, unless they've all been found.
fn Progress.search_around(
  edit self,
  pattern: Pattern,
  plan: Plan,
  candidate: Candidate,
  zone: Zone,
  anchor: Spot,
  label: Label,
) {
  claim every solution in @found {
    (old @found).has(solution) or has_lawful_labels(solution, candidate.rules, plan.limits)
  }

  // Discs can only be compared if the zone's net has the same axes each time.
  lattice = candidate.lattice
  net = Net(lattice, zone, lattice.vector(Mesh(lattice, zone).steps[0]))
  var bounds = Disc.matching(anchor, net.point(lattice.vector(label)))
  if @searched.get(zone) is some(searched) {
    if searched.any(earlier => earlier.covers(bounds)) { return }

    // Each anchor of a noisy grain leads to nearly the same place. Later ones are farther out and
    // have smaller discs, so one wide search does for them all.
    if plan.limits.max_strays > 0 and searched.any(earlier => earlier.meets(bounds)) {
      bounds.radius *= widening
    }
  }

  solutions = solutions_within(pattern, plan, candidate, net, bounds) else return
  @searched.get_or_insert(zone, []).push(bounds)
  for solution in solutions { @found.add(solution) }
  if @found.size > plan.limits.max_labelings { fail Unfinished.too_many_labelings }
}

// The least and the greatest cosine that the true angle between two spots can have.
fn cosine_range(first: Spot, second: Spot) -> (F64, F64) {
  angle = first.position.cross(second.position).abs().atan2(first.position.dot(second.position))
  error = first.angle_error() + second.angle_error()
  (min(angle + error, math.pi).cos(), max(angle - error, 0.0).cos())
}

// A spot, with some of the reflections that could have made it.
data Anchor { spot: Spot, rays: [Ray] }

// Adds the solutions in which the two anchors have labels that are among theirs, and not parallel.
fn try_pairs(
  edit progress: Progress,
  pattern: Pattern,
  plan: Plan,
  candidate: Candidate,
  first: Anchor,
  second: Anchor,
) {
  claim every solution in progress.found {
    (old progress.found).has(solution) or has_lawful_labels(solution, candidate.rules, plan.limits)
  }

  (least_cosine, greatest_cosine) = cosine_range(first.spot, second.spot)
  for one in first.rays {
    for other in second.rays {
      if not (least_cosine <= one.direction.dot(other.direction) <= greatest_cosine) { continue }

      axis = indices.zone_of(one.reflection.label, other.reflection.label) else continue
      for zone in [axis, axis.opposite()] {
        net = Net(candidate.lattice, zone, one.reflection.vector)
        bounds = disc_of(net, second.spot, other.reflection)
        if not bounds.meets(disc_of(net, first.spot, one.reflection)) { continue }

        // Whether a forbidden label is a double depends on the zone, so the shells can't tell.
        if not plan.admits(candidate, zone, one.reflection.label) { continue }
        if not plan.admits(candidate, zone, other.reflection.label) { continue }

        progress.search_around(pattern, plan, candidate, zone, second.spot, other.reflection.label)
      }
    }
  }
}

// This many of the first anchor's reflections share each pass over the second's, which makes up
// for working out the layers that aren't kept.
const batch_size = 64

// Adds the solutions in which the two anchors have labels that aren't parallel.
fn add_solutions(
  edit progress: Progress,
  pattern: Pattern,
  plan: Plan,
  candidate: Candidate,
  first: Spot,
  second: Spot,
) {
  claim every solution in progress.found {
    (old progress.found).has(solution) or has_lawful_labels(solution, candidate.rules, plan.limits)
  }

  // Any label could be a double in some zone.
  source = if plan.limits.allows_doubles { Candidate { ..candidate, rules: [] } } else { candidate }

  // The first shell is only read once, so none of it is kept.
  first_shell = Shell(source, length_range(first, pattern.scale), room: 0)
  second_shell = Shell(source, length_range(second, pattern.scale))
  for first_layer in 0..first_shell.layer_count() {
    for batch in first_shell.layer(first_layer).chunks(batch_size) {
      for second_layer in 0..second_shell.layer_count() {
        rays = second_shell.layer(second_layer)
        (one, other) = (Anchor { spot: first, rays: batch }, Anchor { spot: second, rays })
        try_pairs(edit progress, pattern, plan, candidate, one, other)
      }
    }
  }
}

// Whether no line through the center passes within the error of both spots.
fn are_out_of_line(first: Spot, second: Spot) -> Bool {
  angle =
    first.position.cross(second.position).abs().atan2(first.position.dot(second.position).abs())
  angle > first.angle_error() + second.angle_error()
}

// Sorts spots into teams of up to `team_size`, in which no two are in line, and pairs each spot
// with its teammates. To spoil a team, all but one of its spots have to be strays. So it stops once
// more than `max_strays` spots have joined another's team, and returns none if too few can.
fn pairs_in_teams(spots: [Spot], team_size: Int, max_strays: Size) -> List<(Spot, Spot)>? {
  var pairs = List<(Spot, Spot)>(), teams = List<List<Spot>>(), joined = 0
  for spot in spots {
    at = teams.find_where(team => {
      team.size < team_size and team.all(earlier => are_out_of_line(earlier, spot))
    }) else {
      teams.push([spot])
      continue
    }

    for earlier in teams[at] { pairs.push((earlier, spot)) }
    teams[at].push(spot)
    joined += 1
    if joined > max_strays { return pairs }
  }

  none
}

// Lists pairs of spots, so that every solution gives some pair labels that aren't parallel. It
// prefers spots that come early in the plan's order.
fn anchor_pairs(spots: [Spot], plan: Plan) -> List<(Spot, Spot)> {
  ordered = plan.order.map(index => spots[index])

  // Smaller teams make fewer pairs, but larger ones outlast more strays.
  for team_size in 2..ordered.size {
    if pairs_in_teams(ordered, team_size, plan.limits.max_strays) is some(enough) { return enough }
  }

  // Too many of the spots could be in line, so try every pair.
  var pairs = List<(Spot, Spot)>()
  for at, second in ordered {
    for first in ordered[..at] { pairs.push((first, second)) }
  }

  pairs
}

// Apart from strays, the spots could be one row of reflections, which every zone that has that row
// would fit.
pub data OneRow {}

// Finds the solutions that leave at most `limits.max_strays` spots unlabeled, and that no other
// match could join.
pub fn solve(pattern: Pattern, candidate: Candidate, limits: Limits = Limits {}) -> List<Solution> {
  claim if succeeds {
    every solution in result { has_lawful_labels(solution, candidate.rules, limits) }
  }

  if pattern.longest_row() >= pattern.spots.size - limits.max_strays { fail OneRow {} }

  longest = pattern.spots.map(spot => length_range(spot, pattern.scale).1).max()
    else panic("there are at least two spots")
  reach = candidate.lattice.index_reach(longest)
  if reach > F64(limits.max_index) { fail Unfinished.index_too_large(reach) }

  // Inner spots make the best anchors, since few labels suit them. Sorting also keeps the order of
  // the file's lines from affecting any rounding.
  spots = pattern.spots
  order = List
    .filled_by(spots.size, index => index)
    .sorted_by(index => (spots[index].distance(), spots[index].position.x, spots[index].position.y))

  plan = Plan { order, limits, longest_parent: doubles.longest_parent(pattern) }
  var progress = Progress { found: Set(), searched: Map() }
  for (first, second) in anchor_pairs(spots, plan) {
    add_solutions(edit progress, pattern, plan, candidate, first, second)
  }

  progress.found.keys()
}
