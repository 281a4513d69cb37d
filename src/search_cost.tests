// Bounds the time and the memory that a search takes. The scripts in test/ time the built program.
import random
import tasks
import ./candidates { Candidate }
import ./crystals { Crystal }
import ./samples { candidate_of, pattern_of }
import ./search { Settings, Unfinished }
import ./search_trials { covers }
import ./solution { Match, Solution }
import ./trials { Trial, blank_trial, low_zones }

fn solve_within(limit: Duration, trial: Trial, candidate: Candidate) -> List<Solution> {
  tasks.isolated(limits: tasks.Limits { cpu: :total(limit) }, () => {
    search.solve(trial.pattern(), candidate, trial.settings())
  })
}

test "a noisy grain of any crystal is found quickly, with many strays allowed" {
  set_time_limit(120s)
  crystal = each(Crystal.all)
  var rng = random.new(u64(Int(crystal))), trial = blank_trial(crystal)
  trial.allows_doubles = rng.chance(0.5)
  planted = trial.add_grain(edit rng, low_zones[rng.below(3)], 300, 0.5)
  trial.max_strays += 60
  expect covers(solve_within(5s, trial, crystal.candidate()), planted)
}

// The crystal with edges that many times as long.
fn enlarged(crystal: Crystal, factor: F64) -> Candidate {
  numbers = crystal.cell[..3].map(edge => edge * factor) + crystal.cell[3..]
  candidate_of(numbers.map(number => "{number}").join(" "), crystal.rules)
}

test "two grains are found quickly in a large cell of any crystal" {
  set_time_limit(240s)
  crystal = each(Crystal.all)
  var rng = random.new(u64(Int(crystal))), trial = blank_trial(crystal)
  trial.allows_doubles = rng.chance(0.5)
  grains = List.filled_by(2, _ => trial.add_grain(edit rng, low_zones[rng.below(3)], 40, 0.2))
  trial.max_strays += 40

  // With five times the edges, each label is five times as large, and is still allowed.
  found = solve_within(5s, trial, enlarged(crystal, 5))
  for grain in grains {
    matches = grain.matches.map(each => Match { ..each, label: each.label.times(5) })
    expect covers(found, Solution { ..grain, matches })
  }
}

// Searches a cell until it finds a labeling, with a gigabyte of memory and the largest index limit.
fn solve_in_a_gigabyte(cell: Str, spots: [(F64, F64)]) -> List<Solution> {
  settings = Settings { max_index: 1000, max_labelings: 0 }
  tasks.isolated(limits: tasks.Limits { memory: 1 << 30 }, () => {
    search.solve(pattern_of("200 +- 25%", 0.01, spots), candidate_of(cell), settings)
  })
}

test "a spot that 60 million labels could suit doesn't fill the memory" {
  expect solve_in_a_gigabyte("200 200 200 90 90 90", [
    (1, 0),
    (141, 141),
  ]) fails Unfinished.too_many_labelings
}

test "memory is bounded whichever anchors are far out, and whatever the cell's shape" {
  set_time_limit(120s)
  cell = each("300 300 300 90 90 90", "20 700 700 90 90 90", "700 700 20 80 100 120")
  spots = [(each(20.0, 200.0), 0.0), (199.0, 10.0)]
  expect solve_in_a_gigabyte(cell, spots) fails Unfinished.too_many_labelings
}
