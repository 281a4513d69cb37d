import ./crystals { Crystal }
import ./samples { candidate_of }

type SmallIndex = Int where -4 <= it <= 4
type LargeIndex = Int where -1000 <= it <= 1000

test "a walk passes each of the zone's labels in a ball once, and no other zone's" (
  crystal: Crystal,
  axis: [SmallIndex; 3],
  middle: [SmallIndex; 3],
) {
  zone = Zone(axis[0], axis[1], axis[2])
  if zone == Zone(0, 0, 0) { return }

  cell = crystal.candidate().lattice
  center = cell.vector(Label(middle[0], middle[1], middle[2])) / 3
  var visited = Set<Label>()
  Mesh(cell, zone).each_near(center, 1.37, label => {
    expect zone.has(label) and not visited.has(label)
    visited.add(label)
  })

  expect cell.near(zone, center, 1.37).all(reflection => visited.has(reflection.label))
}

test "the steps span the zone and are 60 to 120 degrees apart, however odd the zone and cell" (
  a: [LargeIndex; 3],
  b: [LargeIndex; 3],
) {
  zone = indices.zone_of(Label(a[0], a[1], a[2]), Label(b[0], b[1], b[2])) else return
  shape = each("4 4 4 90 90 90", "0.1 10000 30 80 100 120", "5 5 5 90 90 0.06")
  cell = candidate_of(shape).lattice
  [first, second] = Mesh(cell, zone).steps
  expect [zone, zone.opposite()].has(indices.cross(first, second))

  (short, long) = (cell.vector(first), cell.vector(second))
  expect short.length() <= long.length()
  expect short.dot(long).abs() <= 0.5001 * short.length() * long.length()
}
