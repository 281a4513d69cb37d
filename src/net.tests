import ./crystals { Crystal, is_in }
import ./samples { candidate_of, cube }

type SmallIndex = Int where -4 <= it <= 4
type LargeIndex = Int where -1000 <= it <= 1000

test "a net is seen from its zone's tip" {
  cell = candidate_of(cube).lattice
  side = each(1, -1)
  net = Net(cell, Zone(0, 0, side))
  (along, point) = (net.point(Label(1, 0, 0)) * 4, net.point(Label(2, side, 0)))
  expect (vec2(along.dot(point), along.cross(point)) - vec2(0.5, 0.25)).length() < 1e-12
}

test "the steps span the zone and are 60 to 120 degrees apart, however odd the zone and cell" (
  a: [LargeIndex; 3],
  b: [LargeIndex; 3],
) {
  zone = indices.zone_of(Label(a[0], a[1], a[2]), Label(b[0], b[1], b[2])) else return
  shape = each(cube, "0.1 10000 30 80 100 120", "5 5 5 90 90 0.06")
  cell = candidate_of(shape).lattice
  [first, second] = Net(cell, zone).steps
  expect indices.cross(first, second) == zone

  (short, long) = (cell.vector(first), cell.vector(second))
  expect short.length() <= long.length()
  expect short.dot(long).abs() <= 0.5001 * short.length() * long.length()
}

test "a walk passes each of the zone's labels in a circle once, and no other label" (
  crystal: Crystal,
  axis: [SmallIndex; 3],
  column: SmallIndex,
  row: SmallIndex,
) {
  zone = Zone(axis[0], axis[1], axis[2])
  if zone == Zone(0, 0, 0) { return }

  cell = crystal.candidate().lattice
  net = Net(cell, zone)

  // The circle's center is a third of the way to this label.
  aim = net.label(column, row)
  (center, radius) = (net.point(aim) / 3, each(0.0713, 0.6013, 1.3713))
  labels = crystal.points_between(0, center.length() + radius) + [Label(0, 0, 0)]
  expected = labels.filter(label => {
    offset = label.times(3).minus(aim)
    is_in(label, zone) and crystal.dot(offset, offset).sqrt() / 3 <= radius
  })

  var visited = List<Label>()
  net.each_within(center, radius, label => visited.push(label))
  expect visited.sorted() == expected.sorted()
  expect expected.is_empty() or net.may_have_label_within(center, radius)
}

test "the quick test rules out a circle that's between two rows, or two columns" {
  cell = candidate_of("4 5 1 90 90 90").lattice
  net = Net(cell, Zone(0, 0, 1))
  center = net.point(each(Label(3, 0, 0), Label(0, 3, 0))) / 2
  expect not net.may_have_label_within(center, 0.09) and net.may_have_label_within(center, 0.13)
}
