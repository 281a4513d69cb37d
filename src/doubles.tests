import random
import ./crystals { Crystal }
import ./samples { candidate_of, cube, diamond_absences }

// The pair that's shown for a label of a cube, whose parents may be `reach` steps from the center.
fn shown(rules: Str, zone: Zone, sum: Label, reach: F64) -> Text {
  candidate = candidate_of(cube, rules)
  net = Net(candidate.lattice, zone)
  parents = ParentSearch { candidate, net, sum, longest: reach / 4 }.simplest() else return "none"
  "{parents.first}+{parents.second}"
}

test "silicon's (2 0 0) is a double along [0 1 1], but not along [0 0 1]" {
  expect shown(diamond_absences, Zone(0, 1, 1), Label(2, 0, 0), 6) == "(1 1 -1)+(1 -1 1)"
  expect shown(diamond_absences, Zone(0, 0, 1), Label(2, 0, 0), 6) == "none"
}

test "the parents may be the same label" {
  expect shown(diamond_absences, Zone(0, 1, 1), Label(2, 2, -2), 6) == "(1 1 -1)+(1 1 -1)"
}

test "a double is never a parent" {
  expect shown("absent h != 1", Zone(0, 0, 1), Label(2, 0, 0), 9) == "(1 0 0)+(1 0 0)"
  expect shown("absent h != 1", Zone(0, 0, 1), Label(3, 0, 0), 9) == "none"
}

test "parents are found however far they are from their sum, up to the limit" {
  rules = "absent h != 40 and h != -39"
  expect shown(rules, Zone(0, 0, 1), Label(1, 0, 0), 40.1) == "(40 0 0)+(-39 0 0)"
  expect shown(rules, Zone(0, 0, 1), Label(1, 0, 0), 39.9) == "none"
}

test "a simpler pair isn't shown if a parent is past the limit" {
  expect shown("absent h = 6", Zone(0, 0, 1), Label(6, 0, 0), 5.1) == "(5 0 0)+(1 0 0)"
  expect shown("absent h = 6", Zone(0, 0, 1), Label(6, 0, 0), 4.9) == "(4 0 0)+(2 0 0)"
}

test "each forbidden label of a zone has the parents that the plain model gives it" (seed: u64) {
  crystal = each(Crystal.all)
  var rng = random.stream(seed, Int(crystal))
  [one, other] = rng.sample(crystal.labels_between(0, 0.6), 2) else panic("it was asked for two")
  zone = indices.zone_of(one, other) else return
  (candidate, longest) = (crystal.candidate(), 0.2 + 1.5 * rng.float())
  net = Net(candidate.lattice, zone)
  for sum in crystal.points_between(0, 1.1) {
    if crystal.allows(sum) or not zone.has(sum) { continue }

    expected = crystal.parents(sum, zone, longest)
    search = ParentSearch { candidate, net, sum, longest }
    expect search.finds_any() == (expected is not none)
    expect search.simplest().map(pair => (pair.first, pair.second)) == expected
  }
}

// Draws a condition that holds on or off a plane, or repeats after a few steps or many.
fn drawn_condition(edit rng: random.Rng) -> Text {
  left = ["h", "k", "l", "h+k", "h-l", "h+2k", "-h+k+l", "2k+3l"][rng.below(8)]
  comparison = if rng.chance(0.4) { "!=" } else { "=" }
  "{left} {comparison} {[0, 0, 2, 2, 3, 4, 5, 7, 61][rng.below(9)]}n+{rng.below(3)}"
}

test "under any rules, a label has parents just when trying every pair finds some" (seed: u64) {
  crystal = each(Crystal.all)
  var rng = random.stream(seed, Int(crystal))
  rules = List.filled_by(rng.between(1, 3), _ => {
    absences.parse(List.filled_by(rng.between(1, 2), _ => drawn_condition(edit rng)).join(" and "))
  })

  candidate = Candidate { ..crystal.candidate(), rules }
  zone = Zone(rng.between(-2, 2), rng.between(-1, 1), rng.between(0, 1))
  if zone == Zone(0, 0, 0) { return }

  longest = 0.5 + 1.5 * rng.float()
  points = crystal.points_between(0, longest).filter(label => zone.has(label))
  allowed = Set.of(points.filter(label => not is_absent(rules, label)))
  net = Net(candidate.lattice, zone)
  for sum in points.filter(label => is_absent(rules, label)) {
    expect ParentSearch { candidate, net, sum, longest }.finds_any()
      == allowed.any(first => allowed.has(sum.minus(first)))
  }
}
