import random

const wide = Scale { least: 1, greatest: 1000 }

fn disc(x: F64, y: F64, radius: F64) -> Disc { Disc { center: vec2(x, y), radius } }

// Each disc is for a spot of its own, and the first is the bounds.
fn fits(discs: [Disc], scale: Scale, spots_needed: Int) -> List<List<Size>> {
  choices = List.filled_by(discs.size, spot => Choice { spot, disc: discs[spot] })
  largest_fits(choices, discs[0], scale, spots_needed).sorted()
}

test "a match's disc holds the scale and the rotation that take the reflection to the spot" {
  spot = Spot { position: vec2(0.0, 50.0), error: 2 }
  expect Disc.matching(spot, vec2(0.5, 0.0)) == disc(0, 100, 4)
}

test "a placement can be undone" {
  // This placement is a scale of 400 and a quarter turn.
  undoing = Undoing.of(vec2(0.0, 400.0))
  spot = Spot { position: vec2(-100.0, 200.0), error: 2 }
  expect (undoing.point(spot.position) - vec2(0.5, 0.25)).length() < 1e-12
  expect undoing.reach(spot).is_near(0.005, 1e-12)
}

test "undoing a disc of placements reaches each point that one of them brings to the spot" {
  undoing = Undoing.of_any(disc(0, 400, 30), wide)
  spot = Spot { position: vec2(-100.0, 200.0), error: 2 }
  (turn, heading) = (F64(each(0..12)) / 2, F64(each(0..12)) / 2)
  placement = vec2(30 * turn.cos(), 400 + 30 * turn.sin())
  point = Undoing.of(placement).point(spot.position + vec2(heading.cos(), heading.sin()) * 2)
  expect (point - undoing.point(spot.position)).length() <= undoing.reach(spot)
}

test "three discs that overlap in pairs needn't fit together" {
  discs = [disc(100, 0, 1), disc(101.9, 0, 1), disc(100.95, 1.6, 1)]
  expect fits(discs, wide, 3).is_empty()
  expect fits(discs, wide, 2) == [[0, 1], [0, 2]]
}

test "discs fit if they only touch, are the same or are nested" {
  expect fits([disc(100, 0, 1), disc(100, 3, 2)], wide, 2) == [[0, 1]]
  expect fits([disc(100, 0, 1), disc(100, 3.000001, 2)], wide, 2).is_empty()
  expect fits([disc(100, 0, 1); 6], wide, 1) == [[0, 1, 2, 3, 4, 5]]
  expect fits([disc(100, 0, 9), disc(102, 3, 0.001)], wide, 1) == [[0, 1]]
}

test "one scale has to suit every disc" {
  discs = [disc(100, 0, 2), disc(103, 0, 2)]
  expect fits(discs, Scale { least: 90, greatest: 100.9 }, 2).is_empty()
  expect fits(discs, Scale { least: 90, greatest: 101 }, 2) == [[0, 1]]
  expect fits(discs, Scale { least: 101.5, greatest: 101.5 }, 2) == [[0, 1]]
  expect fits(discs, Scale { least: 102.1, greatest: 110 }, 2).is_empty()
}

test "two labels for one spot count as one spot" {
  choices = [0, 1, 1].map(spot => Choice { spot, disc: disc(100, 0, 1) })
  expect largest_fits(choices, disc(100, 0, 1), wide, 3).is_empty()
  expect largest_fits(choices, disc(100, 0, 1), wide, 2) == [[0, 1, 2]]
}

test "bounds give the sets of every disc that they cover, and no others" {
  discs = [disc(98, 0, 1), disc(99, 0, 1), disc(101, 2, 1), disc(105, 0, 2), disc(107, 0, 1)]
  choices = List.filled_by(discs.size, spot => Choice { spot, disc: discs[spot] })
  expect largest_fits(choices, disc(100, 0, 4), wide, 1).sorted() == [[0, 1], [2]]
}

test "no point on a fine grid is in a set of discs that was missed" (seed: u64) {
  var rng = random.new(seed), discs: List<Disc> = [disc(100, 0, 2)]
  for _ in 0..rng.between(2, 14) {
    discs.push(disc(97 + 6 * rng.float(), 6 * rng.float() - 3, 0.1 + 2 * rng.float()))
  }

  scale = Scale { least: 98 + 2 * rng.float(), greatest: 100 + 2 * rng.float() }
  found = fits(discs, scale, 1)
  for set in found {
    expect found.count(other => set.all(index => other.has(index))) == 1
  }

  for x in -40..=40 {
    for y in -40..=40 {
      point = vec2(100 + F64(x) / 20, F64(y) / 20)
      inside = List
        .filled_by(discs.size, index => index)
        .filter(index => (discs[index].center - point).length() <= discs[index].radius)

      if inside.has(0) and scale.least <= point.length() <= scale.greatest {
        expect found.any(set => inside.all(index => set.has(index)))
      }
    }
  }
}
