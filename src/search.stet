// Finds every solution for one candidate.
//
// Two spots that aren't in line with the center are the anchors. Each guess at their labels gives a
// zone, and roughly where its net lies. That leaves a few choices of label for each spot, and the
// placements module works out which of them fit together.
import ./absences { Rule }
import ./anchors { Pair }
import ./candidates { Candidate }
import ./guesses { Guess }
import ./indices { Label, Zone }
import ./matching { Matcher, ZoneMatcher, is_lawful }
import ./pattern { Pattern, Scale, Spot }
import ./placements { Choice, Disc, Undoing }
import ./solution { Match, Solution }

pub spec fn has_lawful_labels(solution: Solution, rules: [Rule], allows_doubles: Bool) -> Bool {
  every each in solution.matches { is_lawful(each.label, solution.zone, rules, allows_doubles) }
}

// One layer of a shell, with up to 2001 × 2001 reflections, has to fit in memory.
pub type IndexLimit = Int where 1 <= it <= 1000

pub const default_max_index = 100
pub const default_max_labelings = 100_000

// A solution may leave up to `max_strays` spots unlabeled, and may match doubles if
// `allows_doubles`. The other two are the limits, which stop a search that would take too long, as
// when the scale is in the wrong unit.
pub data Settings {
  max_strays: Size = 0,
  allows_doubles: Bool = false,
  max_index: IndexLimit = default_max_index,
  max_labelings: Size = default_max_labelings,
}

// Why a search stopped. It never returns just some of the solutions, since which ones it had
// reached would depend on how the pattern is turned.
pub type Unfinished = index_too_large(reach: F64) | too_many_labelings

// The labels that could have made the spot, under some placement within `bounds`.
fn labels_for(spot: Spot, scale: Scale, matcher: ZoneMatcher, bounds: Disc) -> List<Label> {
  claim every label in result {
    is_lawful(label, matcher.net.zone, matcher.candidate.rules, matcher.allows_doubles)
  }

  undoing = Undoing.of_any(bounds, scale)
  (shortest, _) = spot.length_range(scale)
  var labels = List<Label>()
  matcher.net.each_within(undoing.point(spot.position), undoing.reach(spot), label => {
    point = matcher.net.point(label)
    is_in_reach = point.length() >= shortest and Disc.matching(spot, point).meets(bounds)
    if is_in_reach and matcher.can_match(label) { labels.push(label) }
  })

  labels
}

fn pick(matches: [Match], indexes: [Size]) -> List<Match> {
  claim every each in result { matches.has(each) }

  indexes.map(at => matches[at]).sorted()
}

// `order` lists the indexes of the pattern's spots.
data Plan { pattern: read Pattern, order: List<Int>, max_strays: Size }

// The solutions in the matcher's zone that have a match whose disc `bounds` covers. It's none if
// too few spots have any label there, which is quick to see.
fn Plan.solutions_within(self, matcher: ZoneMatcher, bounds: Disc) -> List<Solution>? {
  claim if result is some(found) {
    every solution in found {
      has_lawful_labels(solution, matcher.candidate.rules, matcher.allows_doubles)
    }
  }

  net = matcher.net
  var matches = List<Match>(), choices = List<Choice>(), strays = 0
  for index in @order {
    invariant every each in matches {
      is_lawful(each.label, net.zone, matcher.candidate.rules, matcher.allows_doubles)
    }

    spot = @pattern.spots[index]
    labels = labels_for(spot, @pattern.scale, matcher, bounds)
    if labels.is_empty() { strays += 1 }
    if strays > @max_strays { return none }

    for label in labels {
      matches.push(Match { spot: index, label })
      choices.push(Choice { spot: index, disc: Disc.matching(spot, net.point(label)) })
    }
  }

  var solutions = List<Solution>()
  for set in placements.largest_fits(choices, bounds, @pattern.scale, @order.size - @max_strays) {
    solutions.push(Solution { zone: net.zone, matches: pick(matches, set) })
  }

  solutions
}

// `found` has every solution that has a match whose disc is covered by one in `searched`.
data Progress { found: Set<Solution>, searched: Map<Zone, List<Disc>> }

// A disc this many times as wide covers each disc that meets the original, and is no larger.
const widening = 3.0

// Adds the solutions that the guess leads to, unless they've all been found. `matcher` is for the
// guess's zone.
fn Progress.follow(edit self, plan: Plan, matcher: ZoneMatcher, pair: Pair, guess: Guess) {
  claim every solution in @found {
    (old @found).has(solution)
      or has_lawful_labels(solution, matcher.candidate.rules, matcher.allows_doubles)
  }

  if not matcher.can_match(guess.first) or not matcher.can_match(guess.second) { return }

  var bounds = Disc.matching(pair.second, matcher.net.point(guess.second))
  if @searched.get(guess.zone) is some(searched) {
    if searched.any(earlier => earlier.covers(bounds)) { return }

    // Each anchor of a noisy grain leads to nearly the same place. Later ones are farther out and
    // have smaller discs, so one wide search does for them all.
    is_later_team = pair.spare_strays < plan.max_strays
    if is_later_team and searched.any(earlier => earlier.meets(bounds)) {
      bounds.radius *= widening
    }
  }

  solutions = plan.solutions_within(matcher, bounds) else return
  @searched.get_or_insert(guess.zone, []).push(bounds)
  for solution in solutions { @found.add(solution) }
}

// Apart from strays, the spots could be one row of reflections, which every zone that has that row
// would fit.
pub data OneRow {}

// Finds the solutions that leave at most `settings.max_strays` spots unlabeled, and that no other
// match could join.
pub fn solve(
  pattern: Pattern,
  candidate: Candidate,
  settings: Settings = Settings {},
) -> List<Solution> {
  claim if succeeds {
    every solution in result {
      has_lawful_labels(solution, candidate.rules, settings.allows_doubles)
    }
  }

  if pattern.longest_row() >= pattern.spots.size - settings.max_strays { fail OneRow {} }

  longest = pattern.spots.map(spot => spot.length_range(pattern.scale).1).max()
    else panic("there are at least two spots")
  reach = candidate.lattice.index_reach(longest)
  if reach > F64(settings.max_index) { fail Unfinished.index_too_large(reach) }

  // Anchors are chosen from the center outward. Sorting also keeps the order of the file's lines
  // from affecting any rounding.
  spots = pattern.spots
  order = List
    .filled_by(spots.size, index => index)
    .sorted_by(index => (spots[index].distance(), spots[index].position.x, spots[index].position.y))

  plan = Plan { pattern, order, max_strays: settings.max_strays }
  matcher = Matcher(pattern, candidate, settings.allows_doubles)
  pairs = anchors.choose(order.map(index => guesses.loosened(spots[index])), settings.max_strays)
  var progress = Progress { found: Set(), searched: Map() }
  guesses.each_guess(pairs, pattern.scale, matcher, (pair, guess) => {
    invariant every solution in progress.found {
      has_lawful_labels(solution, candidate.rules, settings.allows_doubles)
    }

    progress.follow(plan, matcher.in_zone(guess.zone), pair, guess)
    if progress.found.size > settings.max_labelings { fail Unfinished.too_many_labelings }
  })

  progress.found.keys()
}
