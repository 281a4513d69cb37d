fn rule_forbids(text: Str, h: Int, k: Int, l: Int) -> Bool {
  is_absent([parse(text)], Label(h, k, l))
}

test rule_forbids {
  "h+k = 2n+1", 1, 0, 0                   => true
  "h+k = 2n+1", -3, 0, 0                  => true
  "h+k = 2n+1", -3, 1, 5                  => false
  "h+k=2n-1", 0, 1, 0                     => true
  "-h+k+l != 3n", 1, 0, 1                 => false
  "-h+k+l != 3n", 0, 1, 1                 => true
  "h = 0 and k = 0 and l != 4n", 0, 0, -2 => true
  "h = 0 and k = 0 and l != 4n", 0, 0, 4  => false
  "h = 0 and k = 0 and l != 4n", 1, 0, 2  => false
  "h = -k and l = 2 n + 1", 2, -2, 3      => true
  "h = -k and l = 2 n + 1", 2, 2, 3       => false
  "3n = h + 2k", 1, 1, 0                  => true
  "h = 2n and k = 2n", 2, 4, 0            => true  // Each condition has its own n.
}

test "diamond's rules leave the reflections that the textbooks list" (h: i8, k: i8, l: i8) {
  rules = [parse("h+k = 2n+1"), parse("h+l = 2n+1"), parse("h+k+l = 4n+2")]
  odd_count = [h, k, l].count(index => index % 2 != 0)
  is_seen = odd_count == 3 or (odd_count == 0 and (Int(h) + k + l) % 4 == 0)
  expect is_absent(rules, Label(h, k, l)) != is_seen
}

test "with no rules, nothing is absent" (label: Label) { expect not is_absent([], label) }

expect parse("") fails :no_term
expect parse("h + = 2n") fails :no_term
expect parse("hkl = 2n") fails :no_term
expect parse("h = 1 and") fails :no_term
expect parse("h+k odd") fails :no_comparison
expect parse("h = 0 or k = 0") fails :no_and
expect parse("h = k = 0") fails :no_and
expect parse("h = 1001n") fails :too_large
expect parse("600h + 600h = 0") fails :too_large
expect parse("h = 99999999999999999999") fails :too_large

test "no text makes the parser panic" (text: Text) {
  _ = parse(text) catch _ { return }
}
