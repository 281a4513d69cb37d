import ./crystals { Crystal }

test "a shell has each allowed label of its lengths, however few it keeps" (
  crystal: Crystal,
  room: u8,
) {
  candidate = crystal.candidate()
  shell = Shell(candidate.lattice, candidate.rules, (0.601, 0.999), room)
  layers =
    List.filled_by(shell.layer_count(), at => shell.layer(at).map(ray => ray.reflection.label))
  expect layers.flat_map(labels => labels) == crystal.labels_between(0.601, 0.999)
}
