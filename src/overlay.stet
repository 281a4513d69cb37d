// Lays a solution's zone over the pattern, to find what a stray is on or nearest to.
import vectors { Vec2, vec2 }
import ./indices { Label }
import ./margins { limit_margin }
import ./matching { Matcher, ZoneMatcher, is_lawful }
import ./net { Net }
import ./pattern { Pattern, Spot }
import ./placements { Undoing }
import ./solution { Solution }

pub type Overlay { pub readonly matcher: ZoneMatcher, undoing: Undoing }

// The placement with the least sum of squared distances between the matches and their spots. The
// calibration's bounds play no part.
fn best_placement(pattern: Pattern, solution: Solution, net: Net) -> Vec2<F64> {
  var total = Vec2.zero<F64>(), weight = 0.0
  for each in solution.matches {
    point = net.point(each.label)
    position = pattern.spots[each.spot].position
    total += vec2(point.dot(position), point.cross(position))
    weight += point.length_squared()
  }

  total / weight
}

// `matcher` is the same as that of the search that found the solution.
pub fn Overlay.new(pattern: Pattern, matcher: Matcher, solution: Solution) -> Overlay {
  claim result.matcher.net.zone == solution.zone
    and result.matcher.candidate.rules == matcher.candidate.rules
    and result.matcher.allows_doubles == matcher.allows_doubles

  in_zone = matcher.in_zone(solution.zone)
  undoing = Undoing.of(best_placement(pattern, solution, in_zone.net))
  Overlay { matcher: in_zone, undoing }
}

// No spot is shown with a forbidden label, so even a stray only gets one that a spot could match.
spec fn Overlay.may_show(self, label: Label) -> Bool {
  opaque
  label != Label(0, 0, 0)
    and is_lawful(label, @matcher.net.zone, @matcher.candidate.rules, @matcher.allows_doubles)
}

// Whether a label that no spot could match, other than (0 0 0), is within the spot's error.
pub fn Overlay.is_on_forbidden(self, spot: Spot) -> Bool {
  var is_found = false
  @matcher.net.each_within(@undoing.point(spot.position), @undoing.reach(spot), label => {
    is_found = is_found or (label != Label(0, 0, 0) and not @matcher.can_match(label))
  })

  is_found
}

// Of the labels that are nearest to this position on the pattern, it returns the greatest.
pub fn Overlay.nearest(self, position: Vec2<F64>) -> Label {
  claim @may_show(result)

  net = @matcher.net
  center = @undoing.point(position)
  tie = limit_margin * center.length()

  // It works outward, and can't get past the solution's own labels.
  var radius = net.step_length
  loop {
    var least = radius, found = List<(Label, F64)>()

    // The walk goes a little farther, so that it can't cut off one of a tie.
    net.each_within(center, radius * (1 + limit_margin) + 2 * tie, label => {
      invariant every each in found { @may_show(each.0) }

      distance = (net.point(label) - center).length()
      if distance > least + tie or not @matcher.can_match(label) { return }

      least = min(least, distance)
      found.push((label, distance))
    })

    if least < radius {
      tied = found.filter(((_, distance)) => distance <= least + tie).map(((label, _)) => label)
      return tied.max() else panic("one of them is at the least distance")
    }

    radius *= 2
  }
}
