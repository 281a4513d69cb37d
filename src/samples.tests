// Inputs and helpers that several modules' tests share.
import ./candidates { Candidate }
import ./lines { Mistake }
import ./pattern { Pattern }

pub const cube = "4 4 4 90 90 90"

pub const face_centered = "absent h+k = 2n+1\nabsent h+l = 2n+1"
pub const diamond_absences = "absent h+k = 2n+1\nabsent h+l = 2n+1\nabsent h+k+l = 4n+2"

pub const pyrite_glides =
  "absent h = 0 and k != 2n\nabsent k = 0 and l != 2n\nabsent l = 0 and h != 2n"

pub fn candidate_of(cell: Str, rules: Str = "") -> Candidate {
  candidates.parse("lattice Sample\ncell {cell}\n{rules}")[0]
}

pub fn pattern_file(scale: Str, error: F64, spots: [(F64, F64)]) -> Text {
  spot_lines = spots.map(((x, y)) => "spot {x} {y}\n").join("")
  "scale {scale}\nspot-error {error}\n{spot_lines}"
}

pub fn pattern_of(scale: Str, error: F64, spots: [(F64, F64)]) -> Pattern {
  pattern.parse(pattern_file(scale, error, spots))
}

pub fn turned(spots: [(F64, F64)], degrees: u16) -> List<(F64, F64)> {
  (cosine, sine) = (F64(degrees).to_radians().cos(), F64(degrees).to_radians().sin())
  spots.map(((x, y)) => (x * cosine - y * sine, x * sine + y * cosine))
}

// The line and the message with which a parser refuses the text.
pub fn mistake_in<T: Owned>(text: Str, parse: fn(Str) -> T fails Mistake) -> Text {
  _ = parse(text) catch e { return "{e.line else 0}: {e.message}" }
  "none"
}
