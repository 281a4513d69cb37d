test zone_of {
  Label(1, 0, 0), Label(0, 1, 0)    => Zone(0, 0, 1)
  Label(0, 2, 0), Label(2, 0, 0)    => Zone(0, 0, -1)
  Label(2, 0, 0), Label(1, 1, -1)   => Zone(0, 1, 1)
  Label(1, 2, 3), Label(-2, -4, -6) => none
}

test "a zone has both of the labels that gave it" (a: [i8; 3], b: [i8; 3]) {
  first = Label(a[0], a[1], a[2])
  second = Label(b[0], b[1], b[2])
  zone = zone_of(first, second) else return
  expect zone.has(first) and zone.has(second)
  expect zone_of(second, first) == zone.opposite()
}

expect "{Label(1, -1, 0)} in {Zone(1, 1, 2)}" == "(1 -1 0) in [1 1 2]"
