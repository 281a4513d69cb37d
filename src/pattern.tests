import ./samples { mistake_in }

const calibration = "scale 250 +- 5\nspot-error 2\n"

fn refusal(text: Str) -> Text { mistake_in(text, parse) }

test "positions are taken from the center, and distortion adds to their errors" {
  read = parse("spot 130 60\n{calibration}center 100 20\ndistortion 1%\nspot 100 -80")
  expect read.scale == Scale { least: 245, greatest: 255 }
  expect read.spots.map(spot => spot.position) == [vec2(30.0, 40.0), vec2(0.0, -100.0)]
  expect read.spots.map(spot => spot.error.to_fixed(3)) == ["2.500", "3.000"]
}

test "the scale's error is a number or a percentage" {
  scale = each("200 +- 4", "200+-2%", "200 ± 2 %")
  expect parse("scale {scale}\nspot-error 1").scale == Scale { least: 196, greatest: 204 }
}

test refusal {
  ""                            => "0: there's no `scale` line"
  "scale 250 +- 0"              => "0: there's no `spot-error` line"
  "{calibration}scale 3 +- 1"   => "3: `scale` is given twice"
  "{calibration}1 2"            => "3: expected `spot`, `scale`, `spot-error`, `distortion` or `center`"
  "{calibration}spot 1 2 3"     => "3: expected x and y, as in `spot 12.5 -40`"
  "{calibration}center 1e200 0" => "3: a coordinate has to be from -1e12 to 1e12"
  "{calibration}spot 2 0"       => "3: this spot is within its error of the center, so leave it out"
  "{calibration}distortion 1"   => "3: expected a percentage below 100, as in `distortion 1%`"
  "scale 9 +- 1\nspot-error 0"  => "2: expected a positive distance, as in `spot-error 1.5`"
}

test "a scale needs bounds that are both positive" {
  expect refusal(each("scale 9", "scale -9 +- 1", "scale 9 +- x")).starts_with("1: expected a")
  expect refusal(each("scale 9 +- 9", "scale 9 +- -1%")).starts_with("1: the scale's error")
}

fn longest_row_of(spots: Str) -> Int { parse(calibration + spots).longest_row() }

test longest_row_of {
  ""                          => 0
  "spot 50 0\nspot 0 50"      => 1
  "spot 50 0\nspot -50 0\nspot 0 50\nspot 100 1" => 3
  "spot 50 2\nspot 50 -2"     => 2
  "spot 50 2.1\nspot 50 -2.1" => 1
}
