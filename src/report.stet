// Lays out the findings for a terminal.
import unicode
import vectors { Vec3 }
import ./absences { forbids, is_absent }
import ./candidates { Candidate }
import ./doubles { Parents, are_parents }
import ./findings { Finding, Verdict }
import ./groups { Group }
import ./indices { Label }
import ./matching { Matcher, ZoneMatcher }
import ./orientation
import ./overlay { Overlay }
import ./pattern { Pattern, Spot }
import ./search { Settings, Unfinished }
import ./solution { Match, Solution }

// `shows_all` lists the labels of every equivalent solution, in place of just their zones.
// `shows_near` has each stray's row name the nearest label, or say that it's on a forbidden one.
pub data Detail { shows_all: Bool = false, shows_near: Bool = false }

const zones_per_line = 6

fn indented(text: Str) -> Text { text.lines().map(line => "    {line}\n").join("") }

fn degrees(sine: F64, cosine: F64) -> Text { sine.abs().atan2(cosine).to_degrees().to_fixed(1) }

fn angle_between(first: Vec3<F64>, second: Vec3<F64>) -> Text {
  degrees(first.cross(second).length(), first.dot(second))
}

fn sum_text(parents: Parents) -> Text { "{parents.first}+{parents.second}" }

// What stands for a match, in a table or a member's line, or for the label that a stray is near.
fn match_text(label: Label, matcher: ZoneMatcher) -> Text {
  // A forbidden label is never shown. In its place are two allowed ones of the zone that add up to
  // it.
  claim if forbids(matcher.candidate.rules, label) {
    any parents: Parents {
      are_parents(parents, label, matcher.net.zone, matcher.candidate.rules)
        and result == sum_text(parents)
    }
  } else {
    result == label.text()
  }

  if not is_absent(matcher.candidate.rules, label) { return label.text() }

  parents = matcher.parents_of(label).simplest()
    else panic("a forbidden label is only matched if it has parents")
  sum_text(parents)
}

// One solution's table. It sets each spot's spacing, and its angle from the first labeled spot,
// beside those of its label.
data SpotTable { pattern: read Pattern, matcher: ZoneMatcher, first: Match }

// The lattice's columns are blank if there's no label.
fn SpotTable.row(self, number: Str, words: Str, spot: Spot, label: Label?) -> List<Text> {
  lattice = @matcher.candidate.lattice
  (first_spot, first_vector) = (@pattern.spots[@first.spot].position, lattice.vector(@first.label))
  d_seen = (@pattern.scale.middle() / spot.distance()).to_fixed(3)
  d_lattice = label.map(known => lattice.spacing(known).to_fixed(3)) else ""
  angle_seen = degrees(first_spot.cross(spot.position), first_spot.dot(spot.position))
  angle_lattice = label.map(known => angle_between(first_vector, lattice.vector(known))) else ""
  [number, words, d_seen, d_lattice, angle_seen, angle_lattice]
}

// A spot's second label, and any others, are in `or` rows.
fn SpotTable.match_rows(self, number: Str, spot: Spot, labels: [Label]) -> List<List<Text>> {
  List.filled_by(labels.size, at => {
    @row(if at == 0 { number } else { "or" }, match_text(labels[at], @matcher), spot, labels[at])
  })
}

// With an overlay, the row says what the stray is on or near.
fn SpotTable.stray_row(self, number: Str, spot: Spot, laid: Overlay?) -> List<Text> {
  placed = laid else return @row(number, "stray", spot, none)
  if placed.is_on_forbidden(spot) {
    return @row(number, "stray on a forbidden reflection", spot, none)
  }

  label = placed.nearest(spot.position)
  @row(number, "stray near {match_text(label, @matcher)}", spot, label)
}

fn spot_table(pattern: Pattern, matcher: Matcher, solution: Solution, shows_near: Bool) -> Text {
  spots = SpotTable { pattern, matcher: matcher.in_zone(solution.zone), first: solution.matches[0] }
  laid: Overlay? = if shows_near { Overlay(pattern, matcher, solution) } else { none }
  var rows: List<List<Text>> = [
    ["spot", "label", "d seen", "d lattice", "angle seen", "angle lattice"],
  ]
  for index, labels in solution.labels_by_spot(pattern.spots.size) {
    (number, spot) = ("{index + 1}", pattern.spots[index])
    if labels.is_empty() {
      rows.push(spots.stray_row(number, spot, laid))
    } else {
      rows.append(spots.match_rows(number, spot, labels))
    }
  }

  unicode.format_table(rows, [:right, :left, :right, :right, :right, :right])
}

fn zone_list(group: Group) -> Text {
  zones = Set.of(group.map(member => "{member.zone}")).keys()
  zones.chunks(zones_per_line).map(line => "  {line.join(" ")}\n").join("")
}

// One line for each member, with its zone and then its labels in the order of the spots.
fn member_list(pattern: Pattern, matcher: Matcher, group: Group) -> Text {
  rows = group.map(member => {
    in_zone = matcher.in_zone(member.zone)
    var row: List<Text> = ["  {member.zone}"]
    for labels in member.labels_by_spot(pattern.spots.size) {
      choices = labels.map(label => match_text(label, in_zone))
      row.push(if choices.is_empty() { "stray" } else { choices.join(" or ") })
    }

    row
  })

  unicode.format_table(rows, [])
}

fn zone_and_counts(pattern: Pattern, candidate: Candidate, solution: Solution) -> Text {
  double_spots = solution.double_spot_count(candidate.rules)
  strays = pattern.spots.size - solution.labeled_spot_count()
  var counts = List<Text>()
  if double_spots > 0 { counts.push(double_spots.with_noun("double spot")) }
  if strays > 0 { counts.push(strays.with_noun("stray spot")) }

  "zone axis {solution.zone}" + if counts.is_empty() { "" } else { ", with {counts.join(" and ")}" }
}

fn why_unfinished(reason: Unfinished) -> Text {
  match reason {
    :index_too_large(reach) =>
      "its indices could reach {reach}. Check the units, or raise --max-index"
    :too_many_labelings =>
      "too many labelings fit. Add spots, tighten the errors or raise --max-labelings"
  }
}

fn section(pattern: Pattern, finding: Finding, settings: Settings, detail: Detail) -> Text {
  candidate = finding.candidate
  name = candidate.name
  found = match finding.outcome {
    :finished(found) => found
    :unfinished(reason) => return "{name}: not ruled out, since {why_unfinished(reason)}.\n"
  }

  if found.is_empty() { return "{name}: no solution\n" }

  matcher = Matcher(pattern, candidate, settings.allows_doubles)
  var text = "{name}: {found.size.with_noun("solution")}\n"
  for index, group in found {
    text.add("\n  {index + 1}. Along {zone_and_counts(pattern, candidate, group[0])}\n")
    text.add(indented(spot_table(pattern, matcher, group[0], detail.shows_near)))
    if group.size == 1 { continue }

    text.add(
      indented("This is one of {group.size} labelings that are equivalent by symmetry, along:")
    )
    text.add(
      indented(
        if detail.shows_all { member_list(pattern, matcher, group) } else { zone_list(group) }
      )
    )
  }

  text
}

spec fn announces(line: [u8], verdict: Verdict) -> Bool {
  match verdict {
    :no_fit => line.starts_with("NO FIT:")
    :settled => line.starts_with("SETTLED:")
    :ambiguous => line.starts_with("AMBIGUOUS:")
    :incomplete => line.starts_with("INCOMPLETE:")
  }
}

// What's added when several solutions fit, if they're all one candidate's, and one orientation.
fn orientation_note(fitting: [Finding]) -> Text {
  [Finding { outcome: :finished(found), .. }] = fitting else return ""
  if orientation.pick_alike(found) is none { return "" }

  " They are one orientation, along zone axis {found[0][0].zone}, and differ only in their strays."
    + " Check spot-error."
}

fn conclusion(pattern: Pattern, all_findings: [Finding]) -> Text {
  claim announces(result, findings.verdict(all_findings))

  fitting = all_findings.filter(finding => finding.group_count() > 0)
  names = fitting.map(finding => finding.candidate.name).join(", ")
  count = fitting.sum(finding => finding.group_count())
  match findings.verdict(all_findings) {
    :no_fit => "NO FIT: no candidate fits within the calibration error."
    :settled => {
      :finished([only]) = fitting[0].outcome else panic("a settled pattern has one group")
      "SETTLED: only {names} fits, along {zone_and_counts(pattern, fitting[0].candidate, only[0])}."
    }
    :ambiguous if count == 1 =>
      "AMBIGUOUS: only {names} fits, but a spot has more than one possible label."
    :ambiguous =>
      "AMBIGUOUS: {count.with_noun("solution")} fit, for {names}.{orientation_note(fitting)}"
    :incomplete => {
      left = all_findings.filter(finding => finding.outcome is :unfinished(_))
      "INCOMPLETE: the search wasn't finished for {left.map(each => each.candidate.name).join(", ")}."
    }
  }
}

// `settings` are those that the candidates were searched with.
pub fn text(pattern: Pattern, all_findings: [Finding], settings: Settings, detail: Detail) -> Text {
  claim result.ends_with("\n{conclusion(pattern, all_findings)}\n")

  sections = all_findings.map(finding => section(pattern, finding, settings, detail))
  "{sections.join("\n")}\n{conclusion(pattern, all_findings)}\n"
}
