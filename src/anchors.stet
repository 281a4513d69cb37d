// Chooses the pairs of spots that a search starts from, so that each solution gives some pair
// labels that aren't parallel.
import ./pattern { Spot }

pub data Pair { first: Spot, second: Spot }

// Whether no line through the center passes within the error of both spots.
fn are_out_of_line(first: Spot, second: Spot) -> Bool {
  angle =
    first.position.cross(second.position).abs().atan2(first.position.dot(second.position).abs())
  angle > first.angle_error() + second.angle_error()
}

// Sorts spots into teams of up to `team_size`, in which no two are in line, and pairs each spot
// with its teammates. To spoil a team, all but one of its spots have to be strays. So it stops once
// more than `max_strays` spots have joined another's team, and returns none if too few can.
fn pairs_in_teams(spots: [Spot], team_size: Int, max_strays: Size) -> List<Pair>? {
  var pairs = List<Pair>(), teams = List<List<Spot>>(), joined = 0
  for spot in spots {
    at = teams.find_where(team => {
      team.size < team_size and team.all(earlier => are_out_of_line(earlier, spot))
    }) else {
      teams.push([spot])
      continue
    }

    for earlier in teams[at] { pairs.push(Pair { first: earlier, second: spot }) }
    teams[at].push(spot)
    joined += 1
    if joined > max_strays { return pairs }
  }

  none
}

// `spots` go outward from the center. Inner ones make the best anchors, since few labels suit them.
pub fn choose(spots: [Spot], max_strays: Size) -> List<Pair> {
  // Smaller teams make fewer pairs, but larger ones outlast more strays.
  for team_size in 2..spots.size {
    if pairs_in_teams(spots, team_size, max_strays) is some(enough) { return enough }
  }

  // Too many of the spots could be in line, so try every pair.
  var pairs = List<Pair>()
  for at, second in spots {
    for first in spots[..at] { pairs.push(Pair { first, second }) }
  }

  pairs
}
