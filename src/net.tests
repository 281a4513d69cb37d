import ./indices { Label }
import ./samples { candidate_of }

test "a net is seen from its zone's tip, and a placement can be undone" {
  cube = candidate_of("4 4 4 90 90 90").lattice
  side = each(1, -1)
  plane = Net(cube, Zone(0, 0, side), cube.vector(Label(3, 0, 0)))
  vector = cube.vector(Label(2, side, 0))
  expect (plane.point(vector) - vec2(0.5, 0.25)).length() < 1e-12

  // This placement is a scale of 400 and a quarter turn.
  expect (plane.vector_at(vec2(-100, 200), vec2(0, 400)) - vector).length() < 1e-12
}
