// A measured diffraction pattern with its calibration, and the file that holds it.
import vectors { Vec2, vec2 }
import ./lines { Line, Mistake }
import ./margins { limit_margin, touch_margin }

// `position` is from the center, and the spot's true place is at most `error` from it.
pub data Spot { position: Vec2<F64>, error: F64 }

// Bounds on the camera constant, which is a spot's distance times its planes' spacing.
pub data Scale { least: F64, greatest: F64 }

pub data Pattern { spots: List<Spot>, scale: Scale }

// These ranges suit any unit, and keep squares and quotients well inside what an F64 holds.
type Coordinate = F64 where -1e12 <= it <= 1e12
type Positive = F64 where 1e-12 <= it <= 1e12

pub fn Spot.distance(self) -> F64 { @position.length() }

// How far the spot's true direction may be from its measured one, in radians.
pub fn Spot.angle_error(self) -> F64 { (@error / @distance()).asin() }

// The shortest and the longest reciprocal vector that could have made the spot.
pub fn Spot.length_range(self, scale: Scale) -> (F64, F64) {
  ((@distance() - @error) / scale.greatest, (@distance() + @error) / scale.least)
}

pub fn Scale.middle(self) -> F64 { (@least + @greatest) / 2 }

// The most spots that one line through the center can pass within the error of.
pub fn Pattern.longest_row(self) -> Int {
  // Any line can be turned, without losing a spot, until it just touches one spot's error circle.
  counts = @spots.map(touched => {
    angle = touched.position.y.atan2(touched.position.x) + touched.angle_error()
    line = vec2(angle.cos(), angle.sin())
    @spots.count(
      spot => line.cross(spot.position).abs() <= spot.error + spot.distance() * touch_margin
    )
  })

  counts.max() else 0
}

fn read_point(line: Line) -> Vec2<F64> {
  some([x, y]) =
    line.numbers() else fail line.mistake("expected x and y, as in `{line.keyword} 12.5 -40`")

  if Coordinate.of(x) is none or Coordinate.of(y) is none {
    fail line.mistake("a coordinate has to be from -1e12 to 1e12")
  }

  vec2(x, y)
}

fn positive(text: Str) -> Positive? { Positive.of(try text.trim().to_float()) }

// Reads `2%` as 0.02.
fn share(text: Str) -> F64? { (try (try text.strip_suffix("%")).trim().to_float()) / 100 }

fn read_scale(line: Line) -> Scale {
  usage = "expected a positive scale and its error, as in `scale 250 +- 5` or `scale 250 +- 2%`"
  written = line.rest.replace("±", "+-")
  (before, some(after)) = written.cut_text("+-") else fail line.mistake(usage)
  middle = positive(before) else fail line.mistake(usage)
  error = share(after).map(part => part * middle)
    else after.trim().to_float()
    else fail line.mistake(usage)

  if not (0 <= error < middle) {
    fail line.mistake("the scale's error has to be at least 0, and less than the scale")
  }

  Scale { least: middle - error, greatest: middle + error }
}

fn read_spot_error(line: Line) -> F64 {
  positive(line.rest) else fail line.mistake("expected a positive distance, as in `spot-error 1.5`")
}

fn read_distortion(line: Line) -> F64 {
  if share(line.rest) is some(part) and 0 <= part < 1 { return part }
  fail line.mistake("expected a percentage below 100, as in `distortion 1%`")
}

// Finds the line that has this keyword, and fails if there are two.
fn setting(all_lines: [Line], keyword: Str) -> Line? {
  found = all_lines.filter(line => line.keyword == keyword)
  if found.get(1) is some(second) { fail second.mistake("`{keyword}` is given twice") }
  found.first()
}

fn required_setting(all_lines: [Line], keyword: Str) -> Line {
  setting(all_lines, keyword)
    else fail Mistake { line: none, message: "there's no `{keyword}` line" }
}

pub fn parse(text: Str) -> Pattern {
  all_lines = lines.split(text)
  for line in all_lines {
    if line.keyword is not ("spot" | "scale" | "spot-error" | "distortion" | "center") {
      fail line.mistake("expected `spot`, `scale`, `spot-error`, `distortion` or `center`")
    }
  }

  scale = read_scale(required_setting(all_lines, "scale"))
  spot_error = read_spot_error(required_setting(all_lines, "spot-error"))
  distortion = if setting(all_lines, "distortion") is some(line) {
    read_distortion(line)
  } else {
    0.0
  }

  center = if setting(all_lines, "center") is some(line) { read_point(line) } else { Vec2.zero() }

  var spots = List<Spot>()
  for line in all_lines.filter(line => line.keyword == "spot") {
    position = read_point(line) - center
    error = spot_error + position.length() * (distortion + limit_margin)
    if position.length() <= error {
      fail line.mistake("this spot is within its error of the center, so leave it out")
    }

    spots.push(Spot { position, error })
  }

  Pattern { spots, scale }
}
