// One way to index a pattern.
import ./indices { Label, Zone }

// `spot` is an index into the pattern's spots.
pub data Match { spot: Int, label: Label }

pub Match is Ordered

// Matches that all fit under one scale and one rotation, in rising order. A spot has several if
// more than one reflection is within its error. `zone` points at the viewer, who sees x running to
// the right and y running up.
pub data Solution { zone: Zone, matches: List<Match> }

pub fn Solution.labeled_spot_count(self) -> Int { Set.of(@matches.map(each => each.spot)).size }
