import random
import ./candidates { Candidate }
import ./crystals { Crystal }
import ./search
import ./solution { Match, Solution }
import ./trials { Camera, Recipe, plant }

// The plain model is too slow for cells that are large enough to be searched by their symmetry. So
// this uses it on small ones, whose solutions come from a search without it.
test "with a crystal's symmetry, each solution still has a right guess" (
  crystal: Crystal,
  camera: Camera,
  seed: u64,
) {
  var rng = random.new(seed)
  recipe = Recipe {
    spots: rng.between(2, 8),
    longest: 1.1,
    strays: rng.between(0, 3),
    longest_stray: 1.1,
  }

  (trial, _) = plant(crystal, camera, edit rng, recipe)
  found = trial.solve() catch search.OneRow {} { return }

  measured = trial.pattern()
  Candidate { lattice, rules, .. } = crystal.candidate()
  operations = symmetry.quick_operations(lattice, rules)
  guesser = Guesser { scale: measured.scale, lattice, rules, operations }
  var guessed = Set<(Zone, Match, Match)>()
  for pair in anchors.choose(measured.spots, trial.max_strays) {
    [first, second] = [pair.first, pair.second].map(
      spot => measured.spots.find(spot) else panic("anchors are spots")
    ) else panic("there are two")
    guesser.try_pair(pair, guess => {
      expect crystal.allows(guess.first) and crystal.allows(guess.second)
      guessed.add(
        (
          guess.zone,
          Match { spot: first, label: guess.first },
          Match { spot: second, label: guess.second },
        )
      )
    })
  }

  for Solution { zone, matches } in found {
    expect matches.any(one => matches.any(other => guessed.has((zone, one, other))))
  }
}
