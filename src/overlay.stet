// Lays a solution's zone over the pattern, to find what a stray is on or nearest to.
import vectors { Vec2, vec2 }
import ./candidates { Candidate }
import ./doubles
import ./indices { Label }
import ./margins { limit_margin }
import ./net { Net }
import ./pattern { Pattern, Spot }
import ./placements { Undoing }
import ./search { Settings, is_lawful }
import ./solution { Solution }

pub type Overlay {
  pub readonly candidate: read Candidate,
  pub readonly settings: Settings,
  pub readonly net: Net,
  undoing: Undoing,
  longest_parent: F64,
}

// The placement with the least sum of squared distances between the matches and their spots. The
// calibration's bounds play no part.
fn best_placement(pattern: Pattern, solution: Solution, net: Net) -> Vec2<F64> {
  var total = Vec2.zero<F64>(), weight = 0.0
  for each in solution.matches {
    point = net.point(each.label)
    position = pattern.spots[each.spot].position
    total += vec2(point.dot(position), point.cross(position))
    weight += point.length_squared()
  }

  total / weight
}

// `settings` are those of the search that found the solution.
pub fn Overlay.new(
  pattern: Pattern,
  candidate: Candidate,
  solution: Solution,
  settings: Settings,
) -> Overlay {
  claim result.net.zone == solution.zone
    and result.candidate.rules == candidate.rules
    and result.settings == settings

  net = Net(candidate.lattice, solution.zone)
  Overlay {
    candidate,
    settings,
    net,
    undoing: Undoing.of(best_placement(pattern, solution, net)),
    longest_parent: doubles.longest_parent(pattern),
  }
}

// No spot is shown with a forbidden label, so even a stray only gets one that a spot could match.
spec fn Overlay.may_show(self, label: Label) -> Bool {
  opaque
  label != Label(0, 0, 0) and is_lawful(label, @net.zone, @candidate.rules, @settings)
}

fn Overlay.can_name(self, label: Label) -> Bool {
  claim if result { @may_show(label) }

  label != Label(0, 0, 0)
    and search.can_match(@candidate, @net.zone, label, @settings, @longest_parent)
}

// Whether a label that no spot could match, other than (0 0 0), is within the spot's error.
pub fn Overlay.is_on_forbidden(self, spot: Spot) -> Bool {
  var is_found = false
  @net.each_within(@undoing.point(spot.position), @undoing.reach(spot), label => {
    is_found = is_found or (label != Label(0, 0, 0) and not @can_name(label))
  })

  is_found
}

// Of the labels that are nearest to this position on the pattern, it returns the greatest.
pub fn Overlay.nearest(self, position: Vec2<F64>) -> Label {
  claim @may_show(result)

  center = @undoing.point(position)
  tie = limit_margin * center.length()

  // It works outward, and can't get past the solution's own labels.
  var radius = @net.step_length
  loop {
    var least = radius, found = List<(Label, F64)>()

    // The walk goes a little farther, so that it can't cut off one of a tie.
    @net.each_within(center, 1.1 * radius + tie, label => {
      invariant every each in found { @may_show(each.0) }

      distance = (@net.point(label) - center).length()
      if distance > least + tie or not @can_name(label) { return }

      least = min(least, distance)
      found.push((label, distance))
    })

    if least < radius {
      tied = found.filter(((_, distance)) => distance <= least + tie).map(((label, _)) => label)
      return tied.max() else panic("one of them is at the least distance")
    }

    radius *= 2
  }
}
