// One way to index a pattern.
import ./absences { Rule, is_absent }
import ./indices { Label, Zone }

// `spot` is an index into the pattern's spots. For a double, `label` is its parents' sum.
pub data Match { spot: Int, label: Label }

pub Match is Ordered

// Matches that all fit under one scale and one rotation, in rising order. A spot has several if
// more than one reflection is within its error. `zone` points at the viewer, who sees x running to
// the right and y running up.
pub data Solution { zone: Zone, matches: List<Match> }

pub fn Solution.labeled_spot_count(self) -> Int { Set.of(@matches.map(each => each.spot)).size }

// Each of the pattern's spots has a list, which is empty for a stray.
pub fn Solution.labels_by_spot(self, spot_count: Size) -> List<List<Label>> {
  var labels = List.filled(spot_count, List<Label>())
  for each in @matches { labels[each.spot].push(each.label) }
  labels
}

// Counts the spots whose matches are all doubles.
pub fn Solution.double_spot_count(self, rules: [Rule]) -> Int {
  allowed = @matches.filter(each => not is_absent(rules, each.label))
  @labeled_spot_count() - Set.of(allowed.map(each => each.spot)).size
}
