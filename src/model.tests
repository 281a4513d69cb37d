// Checks the search and grouping against a slow, plain model, and against patterns whose answer is
// known. The model has its own geometry and absence rules, and calls nothing of the program's.
import math { pi, tau }
import random
import ./crystals { Crystal, is_in, zone_through }
import ./groups
import ./indices { Label, Zone }
import ./samples { pattern_of }
import ./search
import ./solution { Match, Solution }

// Every pattern here has a scale from 196 to 204.
data Trial { crystal: Crystal, spots: List<(F64, F64)>, error: F64, max_strays: Size = 0 }

fn Trial.solve(self) -> List<Solution> {
  search.solve(pattern_of("200 +- 4", @error, @spots), @crystal.candidate(), search.Limits {
    max_strays: @max_strays,
  })
}

// Steps through the scales. At each, the law of cosines gives every match an arc of rotations.
fn Trial.fits(self, solution: Solution, error: F64) -> Bool {
  origin = solution.matches[0].label
  measures = solution.matches.map(each => {
    (x, y) = @spots[each.spot]
    (length, angle) = @crystal.polar(each.label, origin, solution.zone)
    (x.hypot(y), length, y.atan2(x) - angle)
  })

  for step in 0..=200 {
    var earliest = -pi, latest = pi
    for (distance, length, rotation) in measures {
      radius = (196 + F64(step) / 25) * length
      cosine = (distance * distance + radius * radius - error * error) / (2 * distance * radius)
      spread = if cosine > 1 { -tau } else { cosine.acos() }
      middle = (rotation - measures[0].2 + pi).floor_mod(tau) - pi
      earliest = max(earliest, middle - spread)
      latest = min(latest, middle + spread)
    }

    if earliest <= latest { return true }
  }

  false
}

// Lists every way to give the spots one label each, apart from strays, whether or not it fits.
fn Trial.labelings(self) -> List<List<Match>> {
  var labelings: List<List<Match>> = [[]]
  for spot, (x, y) in @spots {
    labels = @crystal.labels_between((x.hypot(y) - @error) / 204, (x.hypot(y) + @error) / 196)
    labelings = labelings.flat_map(start => labels.map(label => start + [Match { spot, label }]))
      + labelings.filter(start => spot - start.size < @max_strays)
  }

  labelings
}

fn Trial.solve_plainly(self) -> List<Solution> {
  var found = List<Solution>()
  for matches in @labelings() {
    zones = matches.map(each => zone_through(matches[0].label, each.label))
    axis = zones.first_where(zone => zone != Zone { u: 0, v: 0, w: 0 }) else continue
    if not matches.all(each => is_in(each.label, axis)) { continue }

    for zone in [axis, Zone { u: -axis.u, v: -axis.v, w: -axis.w }] {
      solution = Solution { zone, matches }
      if @fits(solution, @error) { found.push(solution) }
    }
  }

  found
}

fn covers(found: [Solution], wanted: Solution) -> Bool {
  found.any(each => each.zone == wanted.zone and wanted.matches.all(one => each.matches.has(one)))
}

// Makes a pattern from a random zone, scale and rotation. Half of its spots are moved by the whole
// error, and the rest by less. Returns it with the solution that it came from.
fn plant(
  crystal: Crystal,
  edit rng: random.Rng,
  spot_count: Size,
  longest: F64,
) -> (Trial, Solution) {
  labels = crystal.labels_between(0, longest)
  var chosen = List<Label>()
  while chosen.size < 2 or crystal.polar(chosen[1], chosen[0], Zone(0, 0, 0)).1.sin().abs() < 0.5 {
    chosen = rng.sample(labels, 2)
  }

  zone = zone_through(chosen[0], chosen[1])
  others = labels.filter(label => is_in(label, zone) and not chosen.has(label))
  chosen.append(rng.sample(others, min(spot_count - 2, others.size)))

  error = 0.2 + 3 * rng.float()
  scale = [196.0, 204.0, 196 + 8 * rng.float()][rng.below(3)]
  rotation = tau * rng.float()
  var spots = List<(F64, F64)>(), matches = List<Match>()
  for spot, label in chosen {
    (length, angle) = crystal.polar(label, chosen[0], zone)
    shift = error * min(2 * rng.float(), 0.9999)
    heading = tau * rng.float()
    spots.push(
      (
        scale * length * (angle + rotation).cos() + shift * heading.cos(),
        scale * length * (angle + rotation).sin() + shift * heading.sin(),
      )
    )

    matches.push(Match { spot, label })
  }

  (Trial { crystal, spots, error }, Solution { zone, matches })
}

// The model's scales are 0.04 apart, so it can misplace a reflection by half that, times its
// length.
const model_step_error = 0.025

fn expect_sound(trial: Trial, found: [Solution]) {
  for solution in found {
    expect trial.fits(solution, trial.error + model_step_error)
    expect solution.matches.all(each => trial.crystal.allows(each.label))
    expect solution.matches.all(each => is_in(each.label, solution.zone))
    expect Set.of(solution.matches.map(each => each.spot)).size
      >= trial.spots.size - trial.max_strays
    expect found.count(other => covers([other], solution)) == 1
  }
}

test "the search finds all that the plain model does, and only what fits" (seed: u64) {
  crystal = each(Crystal.all)
  var rng = random.stream(seed, Int(crystal))
  (trial, _) = plant(crystal, edit rng, rng.between(2, 3), 0.75)
  found = trial.solve()
  expect_sound(trial, found)
  for solution in trial.solve_plainly() { expect covers(found, solution) }
}

test "the solution that a noisy pattern came from is found" (seed: u64) {
  crystal = each(Crystal.all)
  var rng = random.stream(seed, Int(crystal))
  (trial, planted) = plant(crystal, edit rng, rng.between(2, 30), 1.1)
  found = trial.solve()
  expect_sound(trial, found)
  expect covers(found, planted)
}

fn expect_same_when_moved(trial: Trial, edit rng: random.Rng) {
  var order = List.filled_by(trial.spots.size, index => index)
  rng.shuffle(edit order)
  turn = tau * rng.float()
  spots = order.map(index => {
    (x, y) = trial.spots[index]
    (x * turn.cos() - y * turn.sin(), x * turn.sin() + y * turn.cos())
  })

  renumbered = Trial { ..trial, spots }.solve().map(solution => Solution {
    zone: solution.zone,
    matches: solution.matches.map(each => Match { ..each, spot: order[each.spot] }).sorted(),
  })

  expect Set.of(renumbered) == Set.of(trial.solve())
}

test "rotating a pattern and reordering its spots leaves the matches alone" (seed: u64) {
  crystal = each(Crystal.all)
  var rng = random.stream(seed, Int(crystal))
  (trial, _) = plant(crystal, edit rng, rng.between(2, 8), 1.1)
  expect_same_when_moved(trial, edit rng)
}

// Adds spots at random places, after the others, and allows that many strays.
fn Trial.add_strays(edit self, edit rng: random.Rng, count: Size, farthest: F64) {
  for _ in 0..count {
    distance = 20 + (farthest - 20) * rng.float()
    heading = tau * rng.float()
    @spots.push((distance * heading.cos(), distance * heading.sin()))
  }

  @max_strays = count
}

test "with a stray, the search still finds all that the plain model does" (seed: u64) {
  crystal = each(Crystal.all)
  var rng = random.stream(seed, Int(crystal))
  (clean, _) = plant(crystal, edit rng, 3, 0.55)
  var trial = clean
  trial.add_strays(edit rng, 1, 110)
  found = trial.solve() catch search.OneRow {} { return }
  expect_sound(trial, found)
  for solution in trial.solve_plainly() { expect covers(found, solution) }
}

test "strays don't hide the solution that a pattern came from" (seed: u64) {
  crystal = each(Crystal.all)
  var rng = random.stream(seed, Int(crystal))
  (clean, planted) = plant(crystal, edit rng, 16, 1.1)
  var trial = clean
  trial.add_strays(edit rng, rng.between(1, 3), 100)
  found = trial.solve() catch search.OneRow {} { return }
  expect_sound(trial, found)
  expect covers(found, planted)
  expect_same_when_moved(trial, edit rng)
}

test "each group is all the images of one solution under the Laue group" (seed: u64) {
  crystal = each(Crystal.all)
  var rng = random.stream(seed, Int(crystal))
  (trial, _) = plant(crystal, edit rng, rng.between(2, 4), 1.1)
  found = trial.solve()
  gathered = groups.gather(found, crystal.candidate())
  expect gathered.sum(group => group.size) == found.size
  for group in gathered {
    expect Set.of(group.map(member => member.matches)) == crystal.orbit(group[0].matches)
  }

  expect groups.gather(found.reversed(), crystal.candidate()) == gathered
}
