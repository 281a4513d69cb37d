import random

fn rule_forbids(text: Str, h: Int, k: Int, l: Int) -> Bool {
  is_absent([parse(text)], Label(h, k, l))
}

test rule_forbids {
  "h+k = 2n+1", 1, 0, 0                   => true
  "h+k = 2n+1", -3, 0, 0                  => true
  "h+k = 2n+1", -3, 1, 5                  => false
  "h+k=2n-1", 0, 1, 0                     => true
  "-h+k+l != 3n", 1, 0, 1                 => false
  "-h+k+l != 3n", 0, 1, 1                 => true
  "h = 0 and k = 0 and l != 4n", 0, 0, -2 => true
  "h = 0 and k = 0 and l != 4n", 0, 0, 4  => false
  "h = 0 and k = 0 and l != 4n", 1, 0, 2  => false
  "h = -k and l = 2 n + 1", 2, -2, 3      => true
  "h = -k and l = 2 n + 1", 2, 2, 3       => false
  "3n = h + 2k", 1, 1, 0                  => true
  "h = 2n and k = 2n", 2, 4, 0            => true  // Each condition has its own n.
}

test "diamond's rules leave the reflections that the textbooks list" (h: i8, k: i8, l: i8) {
  rules = [parse("h+k = 2n+1"), parse("h+l = 2n+1"), parse("h+k+l = 4n+2")]
  odd_count = [h, k, l].count(index => index % 2 != 0)
  is_seen = odd_count == 3 or (odd_count == 0 and (Int(h) + k + l) % 4 == 0)
  expect is_absent(rules, Label(h, k, l)) != is_seen
}

test "with no rules, nothing is absent" (label: Label) { expect not is_absent([], label) }

expect parse("") fails :no_term
expect parse("h + = 2n") fails :no_term
expect parse("hkl = 2n") fails :no_term
expect parse("h = 1 and") fails :no_term
expect parse("h+k odd") fails :no_comparison
expect parse("h = 0 or k = 0") fails :no_and
expect parse("h = k = 0") fails :no_and
expect parse("h = 1001n") fails :too_large
expect parse("600h + 600h = 0") fails :too_large
expect parse("h = 99999999999999999999") fails :too_large

test "the textbooks' names for rows and planes of labels aren't taken for products" {
  expect parse("{each("00l", "000l")} {each("= 2n+1", "!= 2n")}") fails :double_zero
  expect parse("{each("h00", "0k0", "0kl", "h0l", "hk0", "hhl", "hkl")} = 2n+1") fails _
}

// What the message for a mixed side says to write.
fn suggestion(text: Str) -> Text? {
  _ = parse(text) catch e {
    return if e is :mixed_side(condition) { "{condition}" } else { none }
  }

  none
}

test suggestion {
  "h = k+1"                 => "h-k = 1"
  "h+1 = 2n+1"              => "h = 2n"
  "h+k = 2n+l"              => "h+k-l = 2n"
  "l = 0 and -h+2k+1 != 3n" => "-h+2k != 3n-1"
  "h+0 = k"                 => "h-k = 0"  // What's written counts, even if it cancels.
  "h+n-n = 1"               => "h = 1"
  "h = 2n+k-k"              => "h = 2n"
  "h = 0l+2n"               => "h = 2n"
  "1000h+1000 = -1000k"     => "1000h+1000k = -1000"
  "h = 1"                   => none
}

test "a condition that's true of every label, or of none, is refused" {
  true_of_all = ["1 = 2n+1", "1 != 4n", "h = h", "h = n", "0h = 0", "2h+4k = 2n", "h+1 = h+1"]
  true_of_none = ["1 = 4n", "2h = 2n+1", "2h = 1", "6h+10k = 4n+1", "h != n", "h-h = 1"]
  expect parse(each(true_of_all[..] + true_of_none)) fails :ignores_label
}

expect parse("h = 0 and k = 0 and 1 != 4n") fails :ignores_label
expect rule_forbids("6h+10k+15l = 30n+1", 1, 1, -1)  // It takes all three indices to meet this.

test "bad grammar is named as that, whatever the part before it comes to" {
  expect parse(each("h = n*2", "h = k+2*l", "2h = 3x")) fails :no_and
}

test "no text makes the parser panic" (text: Text) {
  _ = parse(text) catch _ { return }
}

// A plain reader to compare with. It takes a rule that's already cut into tokens, and works out
// each side's value where the parser gathers terms. Each part gives none for bad grammar.
fn plain_term(tokens: [Str], label: Label, n: Int) -> Int? {
  match tokens {
    ["h"] => label.h
    ["k"] => label.k
    ["l"] => label.l
    ["n"] => n
    [number] => Int(try number.parse_digits(10))
    [number, "h" | "k" | "l" | "n"] =>
      Int(try number.parse_digits(10)) * (try plain_term(tokens[1..], label, n))
    else => none
  }
}

fn plain_sum(tokens: [Str], label: Label, n: Int) -> Int? {
  at = tokens.find_last_where(token => token is "+" | "-") else return plain_term(tokens, label, n)
  before = if at == 0 { 0 } else { try plain_sum(tokens[..at], label, n) }
  last = try plain_term(tokens[at + 1..], label, n)
  if tokens[at] == "+" { before + last } else { before - last }
}

fn plain_condition(tokens: [Str], label: Label) -> Bool? {
  at = try tokens.find_where(token => token is "=" | "!=")
  (left, right) = (tokens[..at], tokens[at + 1..])

  // Each step of n moves the sides by a whole number, so it can't take more steps than their gap.
  gap = ((try plain_sum(left, label, 0)) - (try plain_sum(right, label, 0))).abs()
  for n in -gap..=gap {
    if plain_sum(left, label, n) == plain_sum(right, label, n) { return tokens[at] == "=" }
  }

  tokens[at] == "!="
}

fn plain_rule(tokens: [Str], label: Label) -> Bool? {
  at = tokens.find("and") else return plain_condition(tokens, label)
  (first, rest) =
    (try plain_condition(tokens[..at], label), try plain_rule(tokens[at + 1..], label))
  first and rest
}

// Whether h, k or l is written in this sum along with n, or with a number that has no letter.
fn plain_is_mixed(tokens: [Str]) -> Bool {
  endings = tokens.split_where(token => token is "+" | "-").filter_map(term => term.last())
  endings.any(token => token is "h" | "k" | "l")
    and endings.any(token => token is not "h" | "k" | "l")
}

// Whether adding and taking away steps can bring `start` to 0.
fn can_reach_zero(start: Int, steps: [Int]) -> Bool {
  farthest = start.abs() + steps.sum(step => step.abs())
  var seen = Set.of([start]), waiting: List<Int> = [start]
  while waiting.pop() is some(value) {
    for next in steps.flat_map(step => [value + step, value - step]) {
      if next.abs() <= farthest and seen.add(next) { waiting.push(next) }
    }
  }

  seen.has(0)
}

// Whether some label can make the two sums equal, and some other label can't.
fn plain_depends_on_label(left: [Str], right: [Str]) -> Bool {
  [start, after_h, after_k, after_l, after_n] = [
    (0, 0, 0, 0),
    (1, 0, 0, 0),
    (0, 1, 0, 0),
    (0, 0, 1, 0),
    (0, 0, 0, 1),
  ].map(((h, k, l, n)) => {
    (plain_sum(left, Label(h, k, l), n) else panic("expected a sum"))
      - (plain_sum(right, Label(h, k, l), n) else panic("expected a sum"))
  }) else panic("expected five gaps")

  can_reach_zero(start, [after_h, after_k, after_l, after_n].map(gap => gap - start))
    and [start, after_h, after_k, after_l].any(gap => not can_reach_zero(gap, [after_n - start]))
}

// Whether a rule with good grammar has a condition that's to be refused.
fn plain_has_slip(tokens: [Str]) -> Bool {
  tokens.split_where(token => token == "and").any(condition => {
    [left, right] = condition.split_where(token => token is "=" | "!=") else panic("expected sides")
    plain_is_mixed(left) or plain_is_mixed(right) or not plain_depends_on_label(left, right)
  })
}

// Puts any spacing between the tokens that doesn't run two words or two numbers together.
fn spaced(tokens: [Str], edit rng: random.Rng) -> Text {
  var text = ""
  for token in tokens {
    would_merge = text.bytes.last() is some(last)
      and ((last.is_digit() and token[0].is_digit()) or (last.is_letter() and token[0].is_letter()))
    text.add(["", " ", " \t "][rng.between(if would_merge { 1 } else { 0 }, 2)] + token)
  }

  text
}

fn expect_same_meaning(rule: Rule, tokens: [Str], edit rng: random.Rng) {
  for _ in 0..40 {
    label = Label(rng.between(-3, 3), rng.between(-3, 3), rng.between(-3, 3))
    expect is_absent([rule], label) == plain_rule(tokens, label)
  }
}

fn expect_read_plainly(tokens: [Str], edit rng: random.Rng) {
  text = spaced(tokens, edit rng)
  if plain_rule(tokens, Label(0, 0, 0)) is none or plain_has_slip(tokens) {
    expect parse(text) fails _
    return
  }

  expect_same_meaning(parse(text), tokens, edit rng)
}

const all_tokens: [Str; 11] = ["h", "k", "l", "n", "2", "13", "+", "-", "=", "!=", "and"]

test "every rule of up to five tokens is read as the plain reader does, or refused" {
  var rng = random.new(0)
  size = each(0..=5)
  for code in 0..all_tokens.size.pow(size) {
    tokens =
      List.filled_by(size, at => all_tokens[code / all_tokens.size.pow(at) % all_tokens.size])
    expect_read_plainly(tokens, edit rng)
  }
}

fn drawn_sum(edit rng: random.Rng) -> List<Str> {
  var tokens = List<Str>()
  for term in 0..rng.between(1, 3) {
    if term > 0 or rng.chance(0.3) { tokens.push(["+", "-"][rng.below(2)]) }

    has_number = rng.chance(0.5)
    if has_number {
      tokens.push(["0", "1", "2", "3", "4", "6", "10"][rng.below(7)])
    }

    if not has_number or rng.chance(0.6) { tokens.push(["h", "k", "l", "n"][rng.below(4)]) }
  }

  tokens
}

fn drawn_condition(edit rng: random.Rng) -> List<Str> {
  var tokens = drawn_sum(edit rng)
  tokens.push(["=", "!="][rng.below(2)])
  tokens.append(drawn_sum(edit rng))
  tokens
}

// Most drawn conditions are refused, so this keeps drawing.
fn accepted_condition(edit rng: random.Rng) -> List<Str> {
  loop {
    tokens = drawn_condition(edit rng)
    if not plain_has_slip(tokens) { return tokens }
  }
}

// In a whole rule, one condition that's never met would hide a mistake in the others.
test "a long condition is read as the plain reader does" (seed: u64) {
  var rng = random.new(seed)
  for _ in 0..50 {
    for tokens in [drawn_condition(edit rng), accepted_condition(edit rng)] {
      expect_read_plainly(tokens, edit rng)
    }
  }
}

test "the suggestion for a mixed side is accepted, and means what was written" (seed: u64) {
  var rng = random.new(seed)
  for _ in 0..50 {
    tokens = drawn_condition(edit rng)
    rule = parse(suggestion(spaced(tokens, edit rng)) else continue)
    expect_same_meaning(rule, tokens, edit rng)
  }
}

test "a long rule is read as the plain reader does, even with a token changed" (seed: u64) {
  var rng = random.new(seed), tokens = List<Str>()
  for condition in 0..rng.between(1, 4) {
    if condition > 0 { tokens.push("and") }
    tokens.append(
      if rng.chance(0.2) { drawn_condition(edit rng) } else { accepted_condition(edit rng) }
    )
  }

  expect plain_rule(tokens, Label(0, 0, 0)) is not none
  expect_read_plainly(tokens, edit rng)

  // Writing that the grammar doesn't have must be refused, and not skipped.
  for token in all_tokens[..] + ["or", "x", "H", ",", ":", "*", "/", ".", "(", "<", "−"] {
    var changed = copy tokens
    changed[rng.below(tokens.size)] = token
    expect_read_plainly(changed, edit rng)
  }
}
