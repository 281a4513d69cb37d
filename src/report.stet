// Lays out the findings for a terminal.
import unicode
import ./findings { Finding, Verdict }
import ./groups { Group }
import ./lattice { Lattice }
import ./pattern { Pattern }
import ./search { Unfinished }
import ./solution { Solution }

const zones_per_line = 6

fn indented(text: Str) -> Text { text.lines().map(line => "    {line}\n").join("") }

fn degrees(sine: F64, cosine: F64) -> Text { sine.abs().atan2(cosine).to_degrees().to_fixed(1) }

// Sets each spot's spacing, and its angle from the first labeled spot, beside those of its label.
fn spot_table(pattern: Pattern, lattice: Lattice, solution: Solution) -> Text {
  first_spot = pattern.spots[solution.matches[0].spot].position
  first_vector = lattice.vector(solution.matches[0].label)
  var rows: List<List<Text>> = [
    ["spot", "label", "d seen", "d lattice", "angle seen", "angle lattice"],
  ]
  for index, spot in pattern.spots {
    spacing = (pattern.scale.middle() / spot.distance()).to_fixed(3)
    angle = degrees(first_spot.cross(spot.position), first_spot.dot(spot.position))
    matches = solution.matches.filter(each => each.spot == index)
    if matches.is_empty() { rows.push(["{index + 1}", "stray", spacing, "", angle]) }

    for at, each in matches {
      vector = lattice.vector(each.label)
      rows.push([
        if at == 0 { "{index + 1}" } else { "or" },
        "{each.label}",
        spacing,
        lattice.spacing(each.label).to_fixed(3),
        angle,
        degrees(first_vector.cross(vector).length(), first_vector.dot(vector)),
      ])
    }
  }

  unicode.format_table(rows, [:right, :left, :right, :right, :right, :right])
}

fn zone_list(group: Group) -> Text {
  zones = Set.of(group.map(member => "{member.zone}")).keys()
  zones.chunks(zones_per_line).map(line => "  {line.join(" ")}\n").join("")
}

// One line for each member, with its zone and then its labels in the order of the spots.
fn member_list(pattern: Pattern, group: Group) -> Text {
  rows = group.map(member => {
    var labels = List.filled(pattern.spots.size, List<Text>())
    for each in member.matches { labels[each.spot].push("{each.label}") }

    cells = labels.map(choices => if choices.is_empty() { "stray" } else { choices.join(" or ") })
    var row: List<Text> = ["  {member.zone}"]
    row.append(cells)
    row
  })

  unicode.format_table(rows, [])
}

fn zone_and_strays(pattern: Pattern, solution: Solution) -> Text {
  strays = pattern.spots.size - solution.labeled_spot_count()
  "zone axis {solution.zone}"
    + if strays > 0 { ", with {strays.with_noun("stray spot")}" } else { "" }
}

fn why_unfinished(reason: Unfinished) -> Text {
  match reason {
    :index_too_large(reach) =>
      "its indices could reach {reach}. Check the units, or raise --max-index"
    :too_many_labelings =>
      "too many labelings fit. Add spots, tighten the errors or raise --max-labelings"
  }
}

fn section(pattern: Pattern, finding: Finding, shows_all: Bool) -> Text {
  name = finding.candidate.name
  found = match finding.outcome {
    :finished(found) => found
    :unfinished(reason) => return "{name}: not ruled out, since {why_unfinished(reason)}.\n"
  }

  if found.is_empty() { return "{name}: no solution\n" }

  var text = "{name}: {found.size.with_noun("solution")}\n"
  for index, group in found {
    text.add("\n  {index + 1}. Along {zone_and_strays(pattern, group[0])}\n")
    text.add(indented(spot_table(pattern, finding.candidate.lattice, group[0])))
    if group.size == 1 { continue }

    text.add(
      indented("This is one of {group.size} labelings that are equivalent by symmetry, along:")
    )
    text.add(indented(if shows_all { member_list(pattern, group) } else { zone_list(group) }))
  }

  text
}

spec fn announces(line: [u8], verdict: Verdict) -> Bool {
  match verdict {
    :no_fit => line.starts_with("NO FIT:")
    :settled => line.starts_with("SETTLED:")
    :ambiguous => line.starts_with("AMBIGUOUS:")
    :incomplete => line.starts_with("INCOMPLETE:")
  }
}

fn conclusion(pattern: Pattern, all_findings: [Finding]) -> Text {
  claim announces(result, findings.verdict(all_findings))

  fitting = all_findings.filter(finding => finding.group_count() > 0)
  names = fitting.map(finding => finding.candidate.name).join(", ")
  count = fitting.sum(finding => finding.group_count())
  match findings.verdict(all_findings) {
    :no_fit => "NO FIT: no candidate fits within the calibration error."
    :settled => {
      :finished([only]) = fitting[0].outcome else panic("a settled pattern has one group")
      "SETTLED: only {names} fits, along {zone_and_strays(pattern, only[0])}."
    }
    :ambiguous if count == 1 =>
      "AMBIGUOUS: only {names} fits, but a spot has more than one possible label."
    :ambiguous => "AMBIGUOUS: {count.with_noun("solution")} fit, for {names}."
    :incomplete => {
      left = all_findings.filter(finding => finding.outcome is :unfinished(_))
      "INCOMPLETE: the search wasn't finished for {left.map(each => each.candidate.name).join(", ")}."
    }
  }
}

// `shows_all` lists the labels of every equivalent solution, in place of just their zones.
pub fn text(pattern: Pattern, all_findings: [Finding], shows_all: Bool) -> Text {
  claim result.ends_with("\n{conclusion(pattern, all_findings)}\n")

  sections = all_findings.map(finding => section(pattern, finding, shows_all))
  "{sections.join("\n")}\n{conclusion(pattern, all_findings)}\n"
}
