// Chooses the pairs of spots that a search starts from, so that each solution gives some pair
// labels that aren't parallel.
//
// Spots are sorted into teams, in which no two are in line, and each is paired with its teammates.
// To spoil a team, all but one of its spots have to be strays. So there are enough teams once more
// spots have joined another's than may be strays.
import ./pattern { Spot }

// A pair only has to find the solutions that spoil all earlier teams. Those leave at most
// `spare_strays` of the other spots unlabeled, which are the ones in `lineup` from `start` on.
pub type Pair {
  pub readonly first: Spot,
  pub readonly second: Spot,
  pub readonly spare_strays: Int,
  lineup: Frozen<List<Spot>>,
  start: Int,
}

pub fn Pair.other_spots(self) -> [Spot] { @lineup[@start..] }

// The step between two spots, as a spot whose label is the difference of theirs. Few labels suit a
// short one, so it's a good stand-in for the second spot. It's none if it isn't short.
pub fn short_step(first: Spot, second: Spot) -> Spot? {
  step = Spot { position: second.position - first.position, error: first.error + second.error }
  if step.error < step.distance() < second.distance() / 2 { step } else { none }
}

// Whether no line through the center passes within the error of both spots.
fn are_out_of_line(first: Spot, second: Spot) -> Bool {
  angle =
    first.position.cross(second.position).abs().atan2(first.position.dot(second.position).abs())
  angle > first.angle_error() + second.angle_error()
}

// Of the spots that could join the team, finds the one that leaves the fewest labels to try.
fn find_teammate(team: [Spot], spots: [Spot]) -> Int? {
  var best: Int? = none, least = F64.infinity()
  for at, spot in spots {
    cost = spot.distance() * (short_step(spot, team[0]) else team[0]).distance()
    if cost < least and team.all(member => are_out_of_line(member, spot)) {
      (best, least) = (at, cost)
    }
  }

  best
}

// The outermost spots choose first, since a distant teammate would cost them the most. They come
// last in the result, and in their teams.
fn into_teams(spots: [Spot], team_size: Int) -> List<List<Spot>> {
  var teams = List<List<Spot>>(), waiting = copy spots
  while waiting.pop() is some(founder) {
    var team: List<Spot> = [founder]
    while team.size < team_size and find_teammate(team, waiting) is some(at) {
      team.push(waiting.remove(at))
    }

    teams.push(team.sorted_by(spot => spot.distance()))
  }

  teams.reversed()
}

// Returns none if strays could spoil all of the teams.
fn pairs_in(teams: [List<Spot>], left_out: [Spot], max_strays: Size) -> List<Pair>? {
  lineup = Frozen.of(teams.flat_map(team => team) + left_out)
  var pairs = List<Pair>(), start = 0, joined = 0
  for team in teams {
    spare_strays = max_strays - joined
    for at in 1..team.size {
      for first in team[..at] {
        pairs.push(Pair { first, second: team[at], spare_strays, lineup, start })
      }

      joined += 1
      if joined > max_strays { return pairs }
    }

    start += team.size
  }

  none
}

// `spots` go outward from the center. Inner ones make the best anchors, since few labels suit them.
pub fn choose(spots: [Spot], max_strays: Size) -> List<Pair> {
  // Smaller teams make fewer pairs, but larger ones outlast more strays.
  for team_size in 2..spots.size {
    // This many spots are enough if every team is full. Spots that are in line can call for more.
    var count = max_strays + 1 + (max_strays + 1).ceil_div(team_size - 1), more = 1
    while count <= spots.size {
      teams = into_teams(spots[..count], team_size)
      if pairs_in(teams, spots[count..], max_strays) is some(enough) { return enough }
      if count == spots.size { break }

      (count, more) = (min(count + more, spots.size), 2 * more)
    }
  }

  // Too many of the spots could be in line, so try every pair.
  lineup = Frozen.of(copy spots)
  var pairs = List<Pair>()
  for at, second in spots {
    for first in spots[..at] {
      pairs.push(Pair { first, second, spare_strays: max_strays, lineup, start: 0 })
    }
  }

  pairs
}
