// Reads reports on drawn patterns back, and compares them with what the search found.
import math { tau }
import random
import ./crystals { Crystal, is_in }
import ./indices { Label, Zone }
import ./near_model { is_on_forbidden, label_near, place_of }
import ./orientation_model
import ./search
import ./solution { Match }
import ./trials { Camera, Place, Recipe, Trial, blank_trial, low_zones, plant }

fn three_numbers(written: Str) -> (Int, Int, Int) {
  [x, y, z] = written.words().map(word => word.to_int() else panic("{word} isn't an index"))
    else panic("{written} isn't three indices")
  (x, y, z)
}

// Each `(h k l)` in the text.
fn labels_in(written: Str) -> List<Label> {
  written.split('(')
    .list()[1..]
    .map(part => three_numbers(part.cut(')').0))
    .map(((h, k, l)) => Label(h, k, l))
}

// Each `[u v w]` in the text.
fn zones_in(written: Str) -> List<Zone> {
  written.split('[')
    .list()[1..]
    .map(part => three_numbers(part.cut(']').0))
    .map(((u, v, w)) => Zone(u, v, w))
}

// A row's cells are at least two spaces apart.
fn cells_in(row: Str) -> List<Str> {
  row.split_text("  ").map(cell => cell.trim()).filter(cell => not cell.is_empty())
}

fn is_rounded(cell: Str, exact: F64, places: Int) -> Bool {
  cell.to_float() is some(shown) and (shown - exact).abs() <= 0.5001 / F64(10).powi(places)
}

// Reads a label, or the sum of a double's parents, which have to be the pair that the model
// chooses.
fn read_match(trial: Trial, zone: Zone, written: Str) -> Label {
  if labels_in(written) is [only] { return only }

  [p, q] = labels_in(written) else panic("{written} is neither a label nor a double")
  sum = Label(p.h + q.h, p.k + q.k, p.l + q.l)
  expect written == "{p}+{q}" and not trial.crystal.allows(sum)
  expect trial.parents(sum, zone) == (p, q)
  sum
}

// Reads the table of one solution, and checks its numbers against the model's geometry.
fn read_table(trial: Trial, zone: Zone, rows: [Str]) -> Solution {
  var matches = List<Match>(), spot = -1
  for row in rows {
    cells = cells_in(row)
    if cells[0] != "or" {
      spot += 1
      expect cells[0] == "{spot + 1}"
    }

    place = trial.spots[spot]
    expect is_rounded(cells[2], trial.calibration.scale / place.distance, 3)
    if cells[1] == "stray" { continue }

    label = read_match(trial, zone, cells[1])
    matches.push(Match { spot, label })
    angle_seen = (place.angle - trial.spots[matches[0].spot].angle).cos().acos()
    (length, angle) = trial.crystal.polar(label, matches[0].label, zone)
    expect is_rounded(cells[3], 1 / length, 3)
    expect is_rounded(cells[4], angle_seen.to_degrees(), 1)
    expect is_rounded(cells[5], angle.abs().to_degrees(), 1)
  }

  expect spot == trial.spots.size - 1
  Solution { zone, matches }
}

// Reads one of the lines that --all adds.
fn read_member(trial: Trial, row: Str) -> Solution {
  cells = cells_in(row)
  expect cells.size == 1 + trial.spots.size

  zone = zones_in(cells[0])[0]
  var matches = List<Match>()
  for spot, cell in cells[1..] {
    if cell == "stray" { continue }

    for written in cell.split_text(" or ") {
      matches.push(Match { spot, label: read_match(trial, zone, written) })
    }
  }

  Solution { zone, matches }
}

fn stray_count(trial: Trial, solution: Solution) -> Int {
  trial.spots.size - Set.of(solution.matches.map(each => each.spot)).size
}

fn double_count(trial: Trial, solution: Solution) -> Int {
  by_spot = solution.matches.group_by(each => each.spot)
  by_spot.count((_, matches) => matches.all(each => not trial.crystal.allows(each.label)))
}

fn heading_end(double_spots: Int, strays: Int) -> Text {
  match (double_spots, strays) {
    (0, 0) => "]"
    (0, _) => "], with {strays.with_noun("stray spot")}"
    (_, 0) => "], with {double_spots.with_noun("double spot")}"
    else => "], with {double_spots.with_noun("double spot")} and {strays.with_noun("stray spot")}"
  }
}

// Reads one group from its paragraph in the report with --all, and checks the one without.
fn read_group(trial: Trial, full: Str, brief: Str) -> Group {
  lines = full.lines()
  end = lines.find_where(line => line.contains("equivalent")) else panic("a half turn always is")
  shown = read_table(trial, zones_in(lines[0])[0], lines[2..end])
  members = lines[end + 1..].map(row => read_member(trial, row))
  expect members.has(shown)
  expect lines[end].contains(" one of {members.size} labelings ")

  expect lines[0].ends_with(heading_end(double_count(trial, shown), stray_count(trial, shown)))

  expect brief.lines()[..end + 1] == lines[..end + 1]
  expect Set.of(brief.lines()[end + 1..].flat_map(line => zones_in(line)))
    == Set.of(members.map(member => member.zone))
  members
}

fn ambiguous_ending(found: [Group]) -> Text {
  ending = "AMBIGUOUS: {found.size.with_noun("solution")} fit, for Sample."
  if not orientation_model.is_one_orientation(found) { return ending }

  "{ending} They are one orientation, along zone axis {found[0][0].zone}, "
    + "and differ only in their strays. Check spot-error."
}

fn expected_ending(trial: Trial, printed: [Group], first_heading: Str) -> Text {
  if printed.size > 1 { return ambiguous_ending(printed) }

  only = printed[0][0]
  if only.matches.size + stray_count(trial, only) > trial.spots.size {
    return "AMBIGUOUS: only Sample fits, but a spot has more than one possible label."
  }

  "SETTLED: only Sample fits, along {first_heading.trim_prefix("  1. Along ")}."
}

fn expect_faithful_report(crystal: Crystal, camera: Camera, seed: u64, allows_doubles: Bool) {
  var rng = random.stream(seed, Int(crystal))
  recipe = Recipe {
    spots: rng.between(2, 8),
    longest: 0.6,
    strays: rng.between(0, 2),
    allows_doubles,
  }

  (planted, _) = plant(crystal, camera, edit rng, recipe)
  (trial, _) = planted.moved(edit rng)
  found = trial.solve() catch search.OneRow {} { return }

  finding = findings.examine(trial.pattern(), crystal.candidate(), trial.settings())
  full = text(trial.pattern(), [finding], trial.settings(), Detail { shows_all: true })
  brief = text(trial.pattern(), [finding], trial.settings(), Detail {})
  expect labels_in(full + brief).all(label => crystal.allows(label))

  // A pattern that's drawn with doubles can have a forbidden spot with no parents.
  if allows_doubles and found.is_empty() {
    expect full
      == "Sample: no solution\n\nNO FIT: no candidate fits within the calibration error.\n"
    expect brief == full
    return
  }

  // The paragraphs are the heading, one for each group, and the ending.
  (parts, brief_parts) = (full.split_text("\n\n").list(), brief.split_text("\n\n").list())
  printed =
    List.filled_by(parts.size - 2, at => read_group(trial, parts[at + 1], brief_parts[at + 1]))
  expect printed.sum(group => group.size) == found.size
  expect Set.of(printed.flat_map(group => group)) == Set.of(found)
  for group in printed {
    expect Set.of(group.map(member => member.matches)) == crystal.orbit(group[0].matches)
  }

  expect printed
    .map(group => (stray_count(trial, group[0]), double_count(trial, group[0])))
    .is_sorted()
  expect parts[0] == "Sample: {printed.size.with_noun("solution")}"
  expect parts.last() == expected_ending(trial, printed, parts[1].lines()[0]) + "\n"
  expect brief_parts.size == parts.size and brief_parts.last() == parts.last()
}

test "a report shows the solutions that were found, in their groups, and no forbidden label" (
  camera: Camera,
  seed: u64,
) {
  expect_faithful_report(each(Crystal.all), camera, seed, allows_doubles: false)
}

test "a report with doubles also shows their simplest parents, and counts and sorts by them" (
  crystal: Crystal,
  camera: Camera,
  seed: u64,
) {
  set_time_limit(120s)
  expect_faithful_report(crystal, camera, seed, allows_doubles: true)
}

// The report's last line and its groups, or none if the pattern is refused.
fn ending_of(trial: Trial) -> (Text, List<Group>)? {
  finding = findings.examine(
    trial.pattern(),
    trial.crystal.candidate(),
    trial.settings(),
  ) catch search.OneRow {} {
    return none
  }

  :finished(found) = finding.outcome else panic("it's within the limits")
  (conclusion(trial.pattern(), [finding]), found)
}

test "solutions are called one orientation just when the model says, however the pattern is moved" (
  allows_doubles: Bool,
  seed: u64,
) {
  set_time_limit(120s)
  crystal = each(Crystal.all)
  var rng = random.stream(seed, Int(crystal))
  var trial = Trial { ..blank_trial(crystal), allows_doubles }
  trial.calibration.spot_error = [1.5, 6.0, 15.0][rng.below(3)]
  _ = trial.add_grain(edit rng, low_zones[rng.below(3)], rng.between(5, 10), 0.7)
  trial.max_strays = rng.between(1, 3)
  (ending, found) = ending_of(trial) else return
  if found.size > 1 { expect ending == ambiguous_ending(found) }
  if found.size <= 1 { expect not ending.contains("orientation") }

  expect ending_of(trial.moved(edit rng).0).map(((line, _)) => line) == ending
}

test "a grain and a turned copy of it are never called one orientation" (
  crystal: Crystal,
  seed: u64,
) {
  var rng = random.new(seed), trial = blank_trial(crystal)
  _ = trial.add_grain(edit rng, low_zones[rng.below(3)], rng.between(8, 14), 0.3)

  // No symmetry turns a zone by less than 60 degrees.
  turn = (5 + 50 * rng.float()).to_radians()
  trial.max_strays += trial.spots.size
  trial.spots.append(trial.spots.map(spot => Place { ..spot, angle: spot.angle + turn }))
  (ending, found) = ending_of(trial) else return
  expect ending == "AMBIGUOUS: {found.size.with_noun("solution")} fit, for Sample."
}

// Checks a stray's row with --near against the model, and against its row without.
fn expect_near_row(trial: Trial, solution: Solution, cells: [Str], plain_cells: [Str]) {
  spot = trial.spots[(cells[0].to_int() else panic("a stray's row has its number")) - 1]
  if is_on_forbidden(trial, spot, solution) {
    expect cells
      == [plain_cells[0], "stray on a forbidden reflection", plain_cells[2], plain_cells[3]]
    return
  }

  expect cells.size == 6 and [cells[0], "stray", cells[2], cells[4]] == plain_cells

  written = cells[1].strip_prefix("stray near ") else panic("{cells[1]} names no label")
  label = read_match(trial, solution.zone, written)
  expect is_in(label, solution.zone) and label == label_near(trial, spot, solution)

  (length, angle) = trial.crystal.polar(label, solution.matches[0].label, solution.zone)
  expect is_rounded(cells[3], 1 / length, 3)
  expect is_rounded(cells[5], angle.abs().to_degrees(), 1)
}

// Compares a group's paragraph with --near to the one without.
fn expect_near_group(trial: Trial, solution: Solution, near: Str, plain: Str) {
  if stray_count(trial, solution) == 0 { expect near == plain }

  lines = near.lines()
  expect lines.size == plain.lines().size
  for at, plain_line in plain.lines() {
    (cells, plain_cells) = (cells_in(lines[at]), cells_in(plain_line))
    if plain_cells is [number, "stray", ..] and number.to_int() is not none {
      expect_near_row(trial, solution, cells, plain_cells)
    } else {
      expect cells == plain_cells
    }
  }
}

// Adds a spot by one of the solution's zone's forbidden labels, if there's one up to `longest`, and
// allows one more stray. It's within its error of the label about half of the time.
fn with_forbidden_spot(
  trial: Trial,
  edit rng: random.Rng,
  solution: Solution,
  longest: F64,
) -> Trial {
  shortest = 4 * trial.calibration.spot_error / trial.calibration.least()
  forbidden = trial.crystal.points_between(shortest, longest)
    .filter(label => is_in(label, solution.zone) and not trial.crystal.allows(label))

  label = rng.choice(forbidden) else return trial
  spot =
    trial.calibration.displace(place_of(trial, label, solution), 2 * rng.float(), tau * rng.float())
  Trial { ..trial, spots: trial.spots + [spot], max_strays: trial.max_strays + 1 }
}

test "--near only changes the strays' rows, and its labels stay when the pattern is turned" (
  crystal: Crystal,
  camera: Camera,
  allows_doubles: Bool,
  shows_all: Bool,
  has_forbidden_spot: Bool,
  seed: u64,
) {
  set_time_limit(120s)
  var rng = random.new(seed)
  recipe = Recipe {
    spots: rng.between(3, 8),
    longest: 0.6,
    strays: rng.between(1, 2),
    longest_stray: 0.6,
    allows_doubles,
  }

  (planted, solution) = plant(crystal, camera, edit rng, recipe)
  drawn = if has_forbidden_spot {
    with_forbidden_spot(planted, edit rng, solution, 0.6)
  } else {
    planted
  }

  (trial, _) = drawn.moved(edit rng)
  settings = trial.settings()
  finding = findings.examine(
    trial.pattern(),
    crystal.candidate(),
    settings,
  ) catch search.OneRow {} {
    return
  }

  :finished(found) = finding.outcome else panic("it's within the limits")

  detail = Detail { shows_all, shows_near: true }
  near = text(trial.pattern(), [finding], settings, detail)
  plain = text(trial.pattern(), [finding], settings, Detail { shows_all })
  expect labels_in(near).all(label => crystal.allows(label))

  (parts, plain_parts) = (near.split_text("\n\n").list(), plain.split_text("\n\n").list())
  expect parts.size == found.size + 2
  expect (parts[0], parts.last()) == (plain_parts[0], plain_parts.last())
  for at, group in found {
    expect_near_group(trial, group[0], parts[at + 1], plain_parts[at + 1])
  }

  turned = trial.turned(edit rng).pattern()
  near_turned =
    text(turned, [findings.examine(turned, crystal.candidate(), settings)], settings, detail)
  expect labels_in(near_turned) == labels_in(near)
  expect near_turned.count("forbidden") == near.count("forbidden")
}
