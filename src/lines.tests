// These are all of Unicode's mandatory line breaks.
table Break           | text: Str {
  line_feed           | "\n"
  windows             | "\r\n"
  carriage_return     | "\r"
  vertical_tab        | "\u{b}"
  form_feed           | "\u{c}"
  next_line           | "\u{85}"
  line_separator      | "\u{2028}"
  paragraph_separator | "\u{2029}"
}

data Written { has_content: Bool, has_comment: Bool, ending: Break }

test "each line is read, with its number, however the lines before it end" (file: List<Written>) {
  var text = "", expected = List<Line>()
  for index, line in file {
    text.add(if line.has_content { "spot 1 2" } else { " " })
    if line.has_comment { text.add("# in Å") }
    text.add(line.ending.text)
    if line.has_content {
      expected.push(Line { number: index + 1, keyword: "spot", rest: "1 2" })
    }
  }

  expect split(text) == expected
}
