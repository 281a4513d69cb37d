// Finds every solution for one candidate.
//
// Two spots that aren't in line with the center are the anchors. Each guess at their labels gives a
// zone, and roughly where its net lies. That leaves a few choices of label for each spot, and the
// placements module works out which of them fit together.
import ./absences { Rule, forbids, is_absent }
import ./anchors { Pair }
import ./candidates { Candidate }
import ./doubles { Parents, are_parents }
import ./guesses { Guess }
import ./indices { Label, Zone, lies_in }
import ./net { Net }
import ./pattern { Pattern, Scale, Spot }
import ./placements { Choice, Disc, Undoing }
import ./solution { Match, Solution }

// The label lies in the zone. It isn't forbidden, unless doubles were asked for and it's one.
pub spec fn is_lawful(label: Label, zone: Zone, rules: [Rule], settings: Settings) -> Bool {
  lies_in(label, zone)
    and if forbids(rules, label) {
      settings.allows_doubles and any parents: Parents { are_parents(parents, label, zone, rules) }
    }
}

pub spec fn has_lawful_labels(solution: Solution, rules: [Rule], settings: Settings) -> Bool {
  every each in solution.matches { is_lawful(each.label, solution.zone, rules, settings) }
}

// One layer of a shell, with up to 2001 × 2001 reflections, has to fit in memory.
pub type IndexLimit = Int where 1 <= it <= 1000

pub const default_max_index = 100
pub const default_max_labelings = 100_000

// A solution may leave up to `max_strays` spots unlabeled, and may match doubles if
// `allows_doubles`. The other two are the limits, which stop a search that would take too long, as
// when the scale is in the wrong unit.
pub data Settings {
  max_strays: Size = 0,
  allows_doubles: Bool = false,
  max_index: IndexLimit = default_max_index,
  max_labelings: Size = default_max_labelings,
}

// Why a search stopped. It never returns just some of the solutions, since which ones it had
// reached would depend on how the pattern is turned.
pub type Unfinished = index_too_large(reach: F64) | too_many_labelings

// Whether a spot may match this label of the zone.
pub fn can_match(
  candidate: Candidate,
  zone: Zone,
  label: Label,
  settings: Settings,
  longest_parent: F64,
) -> Bool {
  claim if result { is_lawful(label, zone, candidate.rules, settings) }

  if not zone.has(label) { return false }
  if not is_absent(candidate.rules, label) { return true }

  settings.allows_doubles and doubles.has_parents(candidate, zone, label, longest_parent)
}

// `order` lists the spots' indexes.
data Plan { order: List<Int>, settings: Settings, longest_parent: F64 }

fn Plan.admits(self, candidate: Candidate, zone: Zone, label: Label) -> Bool {
  claim if result { is_lawful(label, zone, candidate.rules, @settings) }

  can_match(candidate, zone, label, @settings, @longest_parent)
}

// The labels that could have made the spot, under some placement within `bounds`.
fn labels_for(
  spot: Spot,
  scale: Scale,
  plan: Plan,
  candidate: Candidate,
  net: Net,
  bounds: Disc,
) -> List<Label> {
  claim every label in result { is_lawful(label, net.zone, candidate.rules, plan.settings) }

  undoing = Undoing.of_any(bounds, scale)
  (shortest, _) = spot.length_range(scale)
  var labels = List<Label>()
  net.each_within(undoing.point(spot.position), undoing.reach(spot), label => {
    point = net.point(label)
    is_in_reach = point.length() >= shortest and Disc.matching(spot, point).meets(bounds)
    if is_in_reach and plan.admits(candidate, net.zone, label) { labels.push(label) }
  })

  labels
}

fn pick(matches: [Match], indexes: [Size]) -> List<Match> {
  claim every each in result { matches.has(each) }

  indexes.map(at => matches[at]).sorted()
}

// The solutions in one zone that have a match whose disc `bounds` covers. It's none if too few
// spots have any label there, which is quick to see.
fn solutions_within(
  pattern: Pattern,
  plan: Plan,
  candidate: Candidate,
  net: Net,
  bounds: Disc,
) -> List<Solution>? {
  claim if result is some(found) {
    every solution in found { has_lawful_labels(solution, candidate.rules, plan.settings) }
  }

  var matches = List<Match>(), choices = List<Choice>(), strays = 0
  for index in plan.order {
    invariant every each in matches {
      is_lawful(each.label, net.zone, candidate.rules, plan.settings)
    }

    spot = pattern.spots[index]
    labels = labels_for(spot, pattern.scale, plan, candidate, net, bounds)
    if labels.is_empty() { strays += 1 }
    if strays > plan.settings.max_strays { return none }

    for label in labels {
      matches.push(Match { spot: index, label })
      choices.push(Choice { spot: index, disc: Disc.matching(spot, net.point(label)) })
    }
  }

  spots_needed = plan.order.size - plan.settings.max_strays
  var solutions = List<Solution>()
  for set in placements.largest_fits(choices, bounds, pattern.scale, spots_needed) {
    solutions.push(Solution { zone: net.zone, matches: pick(matches, set) })
  }

  solutions
}

// `found` has every solution that has a match whose disc is covered by one in `searched`.
data Progress { found: Set<Solution>, searched: Map<Zone, List<Disc>> }

// A disc this many times as wide covers each disc that meets the original, and is no larger.
const widening = 3.0

// Adds the solutions that the guess leads to, unless they've all been found.
fn Progress.follow(
  edit self,
  pattern: Pattern,
  plan: Plan,
  candidate: Candidate,
  pair: Pair,
  guess: Guess,
) {
  claim every solution in @found {
    (old @found).has(solution) or has_lawful_labels(solution, candidate.rules, plan.settings)
  }

  // Whether a forbidden label is a double depends on the zone, so only now can that be told.
  zone = guess.zone
  if not [guess.first, guess.second].all(label => plan.admits(candidate, zone, label)) { return }

  net = Net(candidate.lattice, zone)
  var bounds = Disc.matching(pair.second, net.point(guess.second))
  if @searched.get(zone) is some(searched) {
    if searched.any(earlier => earlier.covers(bounds)) { return }

    // Each anchor of a noisy grain leads to nearly the same place. Later ones are farther out and
    // have smaller discs, so one wide search does for them all.
    is_later_team = pair.spare_strays < plan.settings.max_strays
    if is_later_team and searched.any(earlier => earlier.meets(bounds)) {
      bounds.radius *= widening
    }
  }

  solutions = solutions_within(pattern, plan, candidate, net, bounds) else return
  @searched.get_or_insert(zone, []).push(bounds)
  for solution in solutions { @found.add(solution) }
  if @found.size > plan.settings.max_labelings { fail Unfinished.too_many_labelings }
}

// Apart from strays, the spots could be one row of reflections, which every zone that has that row
// would fit.
pub data OneRow {}

// Finds the solutions that leave at most `settings.max_strays` spots unlabeled, and that no other
// match could join.
pub fn solve(
  pattern: Pattern,
  candidate: Candidate,
  settings: Settings = Settings {},
) -> List<Solution> {
  claim if succeeds {
    every solution in result { has_lawful_labels(solution, candidate.rules, settings) }
  }

  if pattern.longest_row() >= pattern.spots.size - settings.max_strays { fail OneRow {} }

  longest = pattern.spots.map(spot => spot.length_range(pattern.scale).1).max()
    else panic("there are at least two spots")
  reach = candidate.lattice.index_reach(longest)
  if reach > F64(settings.max_index) { fail Unfinished.index_too_large(reach) }

  // Anchors are chosen from the center outward. Sorting also keeps the order of the file's lines
  // from affecting any rounding.
  spots = pattern.spots
  order = List
    .filled_by(spots.size, index => index)
    .sorted_by(index => (spots[index].distance(), spots[index].position.x, spots[index].position.y))

  plan = Plan { order, settings, longest_parent: doubles.longest_parent(pattern) }
  pairs = anchors.choose(order.map(index => guesses.loosened(spots[index])), settings.max_strays)

  // Any label could be a double in some zone.
  source = if settings.allows_doubles { Candidate { ..candidate, rules: [] } } else { candidate }
  var progress = Progress { found: Set(), searched: Map() }
  guesses.each_guess(pairs, pattern.scale, source, (pair, guess) => {
    invariant every solution in progress.found {
      has_lawful_labels(solution, candidate.rules, settings)
    }

    progress.follow(pattern, plan, candidate, pair, guess)
  })

  progress.found.keys()
}
