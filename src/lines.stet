// What both input files share: lines that begin with a keyword, and comments that begin with #.

// `rest` is what follows the keyword.
pub data Line { number: Int, keyword: Str, rest: Str }

// `line` is none if the mistake is in the file as a whole.
pub data Mistake { line: Int?, message: Text }

const blank = ascii_set(" \t")

// Unicode's line breaks, apart from LF and CR LF. An editor may start a new line at any of them, so
// a comment mustn't run on past one.
const rare_breaks: [Str; 6] = ["\r", "\u{b}", "\u{c}", "\u{85}", "\u{2028}", "\u{2029}"]

fn whole_lines(text: Str) -> List<Str> {
  var found = text.lines()
  for ending in rare_breaks {
    found = found.flat_map(line => line.split_text(ending).list())
  }

  found
}

// Leaves out comments and blank lines.
pub fn split(text: Str) -> List<Line> {
  var found = List<Line>()
  for index, whole in whole_lines(text) {
    content = whole.cut('#').0.trim()
    if content.is_empty() { continue }

    end = content.find_in(blank) else content.size
    found.push(Line { number: index + 1, keyword: content[..end], rest: content[end..].trim() })
  }

  found
}

pub fn Line.mistake(self, message: Str) -> Mistake { Mistake { line: @number, message } }

// Reads the rest of the line as numbers. Returns none if one of its words is something else.
pub fn Line.numbers(self) -> List<F64>? {
  var numbers = List<F64>()
  for word in @rest.words() { numbers.push(try word.to_float()) }
  numbers
}
