fn cell(a: F64, b: F64, c: F64, alpha: F64, beta: F64, gamma: F64) -> Lattice? {
  Lattice.of(Cell { a, b, c, alpha, beta, gamma })
}

fn triclinic() -> Lattice { cell(5, 7, 9, 70, 100, 115) else panic("it has a volume") }

fn small_labels() -> List<Label> {
  var labels = List<Label>()
  for h in -9..=9 {
    for k in -9..=9 {
      for l in -9..=9 { labels.push(Label(h, k, l)) }
    }
  }

  labels
}

test "spacings agree with the published ones for silicon and quartz" {
  silicon = cell(5.431, 5.431, 5.431, 90, 90, 90) else panic("it has a volume")
  expect silicon.spacing(Label(1, 1, 1)).to_fixed(3) == "3.136"
  expect silicon.spacing(Label(2, 2, 0)).to_fixed(3) == "1.920"

  quartz = cell(4.9134, 4.9134, 5.4052, 90, 90, 120) else panic("it has a volume")
  expect quartz.spacing(Label(1, 0, 1)).to_fixed(3) == "3.343"
  expect quartz.spacing(Label(1, 1, 2)).to_fixed(3) == "1.818"
}

test "a triclinic cell's axes have the given lengths and angles" {
  [a, b, c] = triclinic().axes
  expect [a, b, c].map(axis => axis.length().to_fixed(6)) == ["5.000000", "7.000000", "9.000000"]
  expect (b.dot(c) / 63).acos().to_degrees().to_fixed(6) == "70.000000"
  expect (a.dot(c) / 45).acos().to_degrees().to_fixed(6) == "100.000000"
  expect (a.dot(b) / 35).acos().to_degrees().to_fixed(6) == "115.000000"
}

test "a label's vector times a zone's direction is hu + kv + lw" {
  product = triclinic().vector(Label(1, -2, 3)).dot(triclinic().direction(Zone(7, 5, 11)))
  expect product.to_fixed(6) == "30.000000"
}

test "angles that enclose no volume are refused" {
  expect cell(4, 4, 4, 120, 120, 120) is none
  expect cell(4, 4, 4, 30, 30, 100) is none
  expect cell(4, 4, 4, 90, 90, 1e-320) is none
}

test "a shell has every label of those lengths" {
  lattice = triclinic()
  last = lattice.last_h(0.8)
  layers = List.filled_by(2 * last + 1, at => lattice.shell_layer(at - last, 0.5, 0.8))
  expect layers.flat_map(layer => layer).map(reflection => reflection.label)
    == small_labels().filter(label => 0.5 <= lattice.vector(label).length() <= 0.8)
}
