// Draws noisy patterns whose answer is known.
import math { tau }
import random
import ./crystals { Crystal, is_in, zone_through }
import ./indices { Label, Zone }
import ./pattern { Pattern }
import ./search { Settings }
import ./solution { Match, Solution }

// The kinds of calibration. The two errors are shares of the scale, and a drawn pattern's spot
// error and distortion go up to these.
pub table Camera | scale_error: F64 | spot_error: F64 | distortion: F64 {
  usual          | 0.02             | 0.016           | 0.0
  exact_scale    | 0.0              | 0.016           | 0.0
  loose_scale    | 0.25             | 0.008           | 0.005
  sharp          | 0.02             | 0.0001          | 0.0
  distorted      | 0.01             | 0.001           | 0.04
  warped         | 0.01             | 0.001           | 0.12
  blurred        | 0.02             | 0.12            | 0.0
}

pub data Calibration { scale: F64, scale_error: F64, spot_error: F64, distortion: F64 }

// Half of the scales are 200, and the rest are in other units, from meters to nanometers.
fn Camera.draw(self, edit rng: random.Rng) -> Calibration {
  scale = if rng.chance(0.5) { 200.0 } else { F64(10).pow(12 * rng.float() - 4) }
  Calibration {
    scale,
    scale_error: scale * @scale_error,
    spot_error: scale * @spot_error * (1 + 15 * rng.float()) / 16,
    distortion: @distortion * rng.float(),
  }
}

pub fn Calibration.least(self) -> F64 { @scale - @scale_error }

pub fn Calibration.greatest(self) -> F64 { @scale + @scale_error }

pub fn Calibration.error_at(self, distance: F64) -> F64 { @spot_error + @distortion * distance }

// A spot's place, from the center. The angle is in radians.
pub data Place { distance: F64, angle: F64 }

pub fn Place.shifted(self, shift: F64, heading: F64) -> Place {
  x = @distance * @angle.cos() + shift * heading.cos()
  y = @distance * @angle.sin() + shift * heading.sin()
  Place { distance: x.hypot(y), angle: y.atan2(x) }
}

// Moves the place by a share of its error, which depends on where it ends up.
pub fn Calibration.displace(self, place: Place, share: F64, heading: F64) -> Place {
  var measured = place
  for _ in 0..20 {
    measured = place.shifted(share * @error_at(measured.distance), heading)
  }

  measured
}

pub data Trial {
  crystal: Crystal,
  calibration: Calibration,
  spots: List<Place>,
  center: (F64, F64) = (0.0, 0.0),
  max_strays: Size = 0,
  allows_doubles: Bool = false,
}

pub fn Trial.pattern_file(self) -> Text {
  Calibration { scale, scale_error, spot_error, distortion } = @calibration
  (x, y) = @center
  spot_lines = @spots.map(spot => {
    "spot {x + spot.distance * spot.angle.cos()} {y + spot.distance * spot.angle.sin()}\n"
  })

  "scale {scale} +- {scale_error}\nspot-error {spot_error}\ndistortion {100 * distortion}%\n"
    + "center {x} {y}\n{spot_lines.join("")}"
}

pub fn Trial.pattern(self) -> Pattern { pattern.parse(@pattern_file()) }

pub fn Trial.settings(self) -> Settings {
  Settings { max_strays: @max_strays, allows_doubles: @allows_doubles }
}

pub fn Trial.solve(self) -> List<Solution> {
  search.solve(@pattern(), @crystal.candidate(), @settings())
}

// A parent's spacing is at least a third of the smallest that's seen.
pub fn Trial.parents(self, sum: Label, zone: Zone) -> (Label, Label)? {
  smallest =
    @spots.map(spot => @calibration.scale / spot.distance).min() else panic("there are spots")
  @crystal.parents(sum, zone, 1 / (smallest / 3))
}

// Whether a drawn pattern may have a spot there. Besides doubles, that includes a few forbidden
// labels that have no parents, which a search has to turn down.
fn could_show(crystal: Crystal, label: Label, zone: Zone, edit rng: random.Rng) -> Bool {
  crystal.allows(label) or crystal.parents(label, zone, 1.2) is not none or rng.chance(0.05)
}

// What `plant` draws. The spots' reciprocal vectors are up to `longest`, and the strays look like
// reflections whose vectors are up to `longest_stray`.
pub data Recipe {
  spots: Size,
  longest: F64,
  strays: Size = 0,
  longest_stray: F64 = 0.5,
  allows_doubles: Bool = false,
}

// Makes a pattern from a random zone, scale and rotation. Half of its spots are moved by the whole
// error, and the rest by less. Returns it with the solution that it came from, which with
// `allows_doubles` may not be a lawful one.
pub fn plant(
  crystal: Crystal,
  camera: Camera,
  edit rng: random.Rng,
  recipe: Recipe,
) -> (Trial, Solution) {
  Recipe { longest, allows_doubles, .. } = recipe

  // The program refuses a spot that's within its error of the center.
  calibration = camera.draw(edit rng)
  labels = crystal.points_between(2.5 * calibration.spot_error / calibration.least(), longest)
    .filter(label => allows_doubles or crystal.allows(label))

  var chosen = List<Label>()
  while chosen.size < 2 or crystal.polar(chosen[1], chosen[0], Zone(0, 0, 0)).1.sin().abs() < 0.5 {
    pair = rng.sample(labels, 2)
    chosen =
      pair.filter(label => could_show(crystal, label, zone_through(pair[0], pair[1]), edit rng))
  }

  zone = zone_through(chosen[0], chosen[1])
  others = labels.filter(
    label => is_in(label, zone)
      and not chosen.has(label)
      and could_show(crystal, label, zone, edit rng)
  )
  chosen.append(rng.sample(others, min(recipe.spots - 2, others.size)))

  scale = calibration.scale + calibration.scale_error * [-1, 1, 2 * rng.float() - 1][rng.below(3)]
  rotation = tau * rng.float()
  var spots = List<Place>(), matches = List<Match>()
  for spot, label in chosen {
    (length, angle) = crystal.polar(label, chosen[0], zone)
    exact = Place { distance: scale * length, angle: angle + rotation }
    spots.push(calibration.displace(exact, min(2 * rng.float(), 0.9999), tau * rng.float()))
    matches.push(Match { spot, label })
  }

  center = (5 * scale * rng.float(), -5 * scale * rng.float())
  clean = Trial { crystal, calibration, spots, center, allows_doubles }
  (clean.with_strays(edit rng, recipe.strays, recipe.longest_stray), Solution { zone, matches })
}

pub const low_zones = [Zone(0, 0, 1), Zone(0, 1, 1), Zone(1, 1, 1)]

// A pattern with no spots yet, in pixels.
pub fn blank_trial(crystal: Crystal) -> Trial {
  calibration = Calibration { scale: 400, scale_error: 8, spot_error: 1.5, distortion: 0 }
  Trial { crystal, calibration, spots: [] }
}

// Adds the innermost spots of a grain, which is turned at random. Each has Gaussian noise, whose
// deviation is the share `noise` of its error, and one that ends up past its error is allowed to be
// a stray. Returns the others' matches.
pub fn Trial.add_grain(
  edit self,
  edit rng: random.Rng,
  zone: Zone,
  spot_count: Size,
  noise: F64,
) -> Solution {
  var labels = List<Label>(), longest = 1.0
  while labels.size < spot_count {
    labels = @crystal.labels_between(0, longest).filter(label => is_in(label, zone))
    longest *= 1.5
  }

  labels.sort_by(label => @crystal.dot(label, label))
  rotation = tau * rng.float()
  var matches = List<Match>()
  for label in labels[..spot_count] {
    (length, angle) = @crystal.polar(label, labels[0], zone)
    exact = Place { distance: @calibration.scale * length, angle: angle + rotation }
    share = noise * (-2 * (1 - rng.float()).ln()).sqrt()
    if share < 1 { matches.push(Match { spot: @spots.size, label }) } else { @max_strays += 1 }
    @spots.push(@calibration.displace(exact, share, tau * rng.float()))
  }

  Solution { zone, matches }
}

// Adds spots at random places, after the others, and allows that many strays. They look like
// reflections whose vectors are up to `longest`.
pub fn Trial.with_strays(self, edit rng: random.Rng, count: Size, longest: F64) -> Trial {
  nearest = max(0.1 * @calibration.scale, 1.5 * @calibration.spot_error)
  strays = List.filled_by(count, _ => Place {
    distance: nearest + (longest * @calibration.scale - nearest) * rng.float(),
    angle: tau * rng.float(),
  })

  Trial { ..self, spots: @spots + strays, max_strays: count }
}

// Turns the pattern by a random angle.
pub fn Trial.turned(self, edit rng: random.Rng) -> Trial {
  turn = tau * rng.float()
  Trial { ..self, spots: @spots.map(spot => Place { ..spot, angle: spot.angle + turn }) }
}

// Turns the pattern, and shuffles its spots. Also returns the index that each spot had before.
pub fn Trial.moved(self, edit rng: random.Rng) -> (Trial, List<Int>) {
  var order = List.filled_by(@spots.size, index => index)
  rng.shuffle(edit order)
  (Trial { ..self, spots: order.map(index => @spots[index]) }.turned(edit rng), order)
}

// Gives the spots in a moved pattern's solution the indexes that they had before.
pub fn renumbered(solution: Solution, order: [Int]) -> Solution {
  matches = solution.matches.map(each => Match { ..each, spot: order[each.spot] })
  Solution { zone: solution.zone, matches: matches.sorted() }
}
