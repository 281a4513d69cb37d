import random
import ./pattern { Pattern }
import ./samples { pattern_of, turned }

// Draws rows of up to three spots, in any order. No two rows could be on one line.
fn drawn_rows(edit rng: random.Rng, row_count: Int) -> Pattern {
  var spots = List<(F64, F64)>()
  for degrees in rng.sample(List.filled_by(180, at => u16(at)), row_count) {
    row = List.filled_by(rng.between(1, 3), _ => (50 + 500 * rng.float(), 0.0))
    spots.append(turned(row, degrees))
  }

  rng.shuffle(edit spots)
  pattern_of("200 +- 2", 0.1, spots)
}

test "whichever spots are the strays, two anchors are left that aren't in line, and can spare them" (
  seed: u64,
) {
  var rng = random.new(seed)
  measured = drawn_rows(edit rng, rng.between(2, 4))
  spots = measured.spots
  strays = rng.below(spots.size - measured.longest_row())
  pairs = choose(measured.spots, strays)
    .filter(pair => pair.first.position.cross(pair.second.position).abs() > 1)

  var subsets: List<List<Spot>> = [[]]
  for spot in spots { subsets.append(subsets.map(start => start + [spot])) }
  for labeled in subsets.filter(subset => subset.size == spots.size - strays) {
    expect pairs.any(pair => {
      labeled.has(pair.first)
        and labeled.has(pair.second)
        and pair.other_spots().count(spot => not labeled.has(spot)) <= pair.spare_strays
    })
  }
}

// Each pair of anchors costs a whole search.
test "each stray costs few pairs of anchors, until little more than a row is left" (seed: u64) {
  var rng = random.new(seed)
  measured = drawn_rows(edit rng, rng.between(2, 60))
  off_row = measured.spots.size - measured.longest_row()
  strays = rng.below(off_row)
  expect choose(measured.spots, strays).size <= (strays + 1) * (off_row / (off_row - strays))
}

test "an outer anchor has a teammate close by, even if nearly every spot is an anchor" (seed: u64) {
  var rng = random.new(seed)
  places =
    List.filled_by(300, _ => turned([(10 + 990 * rng.float().sqrt(), 0)], u16(rng.below(360)))[0])
  spots = pattern_of("200 +- 2", 0.1, places).spots.sorted_by(spot => spot.distance())
  for pair in choose(spots, each(145, 195)).filter(pair => pair.first.distance() > 800) {
    expect (pair.second.position - pair.first.position).length() < 600
  }
}
