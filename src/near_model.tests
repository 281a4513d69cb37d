// A slow, plain model of --near. It calls nothing of the program's.
import ./crystals { is_in }
import ./indices { Label, Zone }
import ./solution { Solution }
import ./trials { Place, Trial }

// Where the label falls, under the scale and rotation that fit the solution's matches best. By the
// law of cosines, a match's squared distance is
// distance² + (scale × length)² - 2 × distance × scale × length × cos(turn - rotation).
pub fn place_of(trial: Trial, label: Label, solution: Solution) -> Place {
  origin = solution.matches[0].label
  var sines = 0.0, cosines = 0.0, squares = 0.0
  for each in solution.matches {
    (length, angle) = trial.crystal.polar(each.label, origin, solution.zone)
    (distance, turn) = (trial.spots[each.spot].distance, trial.spots[each.spot].angle - angle)
    sines += distance * length * turn.sin()
    cosines += distance * length * turn.cos()
    squares += length * length
  }

  (length, angle) = trial.crystal.polar(label, origin, solution.zone)
  Place { distance: length * sines.hypot(cosines) / squares, angle: angle + sines.atan2(cosines) }
}

// Each label of the zone that could be as near to the spot as the solution's first, or within the
// spot's error, with its distance. The nearest come first.
fn labels_around(trial: Trial, spot: Place, solution: Solution) -> List<(F64, Label)> {
  origin = solution.matches[0].label
  longest = trial.crystal.dot(origin, origin).sqrt()
    * (1.01 + 2 * spot.distance / place_of(trial, origin, solution).distance)
  trial.crystal.points_between(0, longest)
    .filter(label => is_in(label, solution.zone))
    .map(label => {
      (place_of(trial, label, solution).shifted(-spot.distance, spot.angle).distance, label)
    })
    .sorted_by(((distance, _)) => distance)
}

fn can_match(trial: Trial, label: Label, zone: Zone) -> Bool {
  trial.crystal.allows(label) or (trial.allows_doubles and trial.parents(label, zone) is not none)
}

// The label that --near names for a spot.
pub fn label_near(trial: Trial, spot: Place, solution: Solution) -> Label {
  var tied = List<(F64, Label)>()
  for (distance, label) in labels_around(trial, spot, solution) {
    if tied.first() is some((least, _)) and distance - least > spot.distance / 1e9 { break }

    if can_match(trial, label, solution.zone) { tied.push((distance, label)) }
  }

  tied.map(((_, label)) => label).max_by(label => (label.h, label.k, label.l))
    else panic("the solution's first label is among them")
}

pub fn is_on_forbidden(trial: Trial, spot: Place, solution: Solution) -> Bool {
  error = trial.calibration.error_at(spot.distance) + spot.distance / 1e9
  labels_around(trial, spot, solution)
    .any(((distance, label)) => distance <= error and not can_match(trial, label, solution.zone))
}
