// Rules for systematic absences, such as `h = 0 and k+l != 4n`.
import scan
import ./indices { Label }

// Space groups need numbers up to 6. The limit keeps the sums from overflowing.
pub type Factor = Int where -1000 <= it <= 1000

// An equation with its terms gathered, where each field is the factor of that letter:
// h·H + k·K + l·L + constant = n·N, for the label (H K L) and some whole number N.
pub data Equation { h: Factor, k: Factor, l: Factor, constant: Factor, n: Factor }

pub data Condition { equation: Equation, is_negated: Bool }

// Forbids the labels that meet all of its conditions.
pub data Rule { conditions: List<Condition> }

spec data Whole { value: Int }

spec fn left_side(equation: Equation, label: Label) -> Int {
  equation.h * label.h + equation.k * label.k + equation.l * label.l + equation.constant
}

spec fn solves(label: Label, equation: Equation) -> Bool {
  any n: Whole { left_side(equation, label) == equation.n * n.value }
}

pub spec fn forbids(rules: [Rule], label: Label) -> Bool {
  opaque
  any rule in rules {
    every condition in rule.conditions { solves(label, condition.equation) != condition.is_negated }
  }
}

spec fn tells_labels_apart(equation: Equation) -> Bool {
  (any label: Label { solves(label, equation) })
    and (any label: Label { not solves(label, equation) })
}

// Each of the rule's conditions is true of some label, and false of another.
pub spec fn is_about_labels(rule: Rule) -> Bool {
  opaque
  every condition in rule.conditions { tells_labels_apart(condition.equation) }
}

proof fn solved_by(label: Label, equation: Equation, n: Whole) {
  claim if left_side(equation, label) == equation.n * n.value { solves(label, equation) }
}

// How much the left side grows when `step` is added to a label.
pub fn Equation.rise(self, step: Label) -> Int { @h * step.h + @k * step.k + @l * step.l }

fn Equation.holds(self, label: Label) -> Bool {
  claim result == solves(label, self)

  total = @rise(label) + @constant
  proof solved_by(label, self, Whole { value: if @n == 0 { 0 } else { total / @n } })
  if @n == 0 { total == 0 } else { total % @n == 0 }
}

pub fn is_absent(rules: [Rule], label: Label) -> Bool {
  claim result == forbids(rules, label)

  rules.any(rule => rule.conditions.all(each => each.equation.holds(label) != each.is_negated))
}

pub table Problem | message: Str {
  no_term         | "expected h, k, l, n or a whole number, as in `absent h+k = 2n+1`"
  no_comparison   | "expected = or !=, as in `absent h+k = 2n+1`"
  no_and          | "expected `and` or the end of the rule"
  too_large       | "a rule's numbers can't be above 1,000"
  double_zero     | "spell out 00l, as in `absent h = 0 and k = 0 and l = 2n+1`"
}

const digits = ascii_set("0123456789")
const letters = ascii_set_where(c => c is 'a'..='z')

fn add_to(edit factor: Factor, amount: Int) {
  factor = Factor.of(factor + amount) else fail Problem.too_large
}

// Reads a term such as `2h`, `k` or `1`, and adds it to the left side with the given sign.
fn Equation.read_term(edit self, edit input: scan.Scanner, sign: Int) {
  written = input.eat_word(digits)

  // The textbooks' `00l` would be read as 0 times l, and its rule would forbid the wrong labels.
  if written.starts_with("00") { fail Problem.double_zero }

  number = if written.is_empty() { 1 } else { written.to_int() else fail Problem.too_large }
  amount = sign * (Factor.of(number) else fail Problem.too_large)
  if input.eat_keyword("h", letters) {
    add_to(edit @h, amount)
  } else if input.eat_keyword("k", letters) {
    add_to(edit @k, amount)
  } else if input.eat_keyword("l", letters) {
    add_to(edit @l, amount)
  } else if input.eat_keyword("n", letters) {
    add_to(edit @n, -amount)
  } else if written.is_empty() {
    fail Problem.no_term
  } else {
    add_to(edit @constant, amount)
  }
}

fn read_sign(edit input: scan.Scanner) -> Int? {
  if input.eat_token("+") { 1 } else if input.eat_token("-") { -1 } else { none }
}

// `side` is 1 for the left of the comparison, and -1 for the right.
fn Equation.read_sum(edit self, edit input: scan.Scanner, side: Int) {
  first_sign = read_sign(edit input) else 1
  @read_term(edit input, side * first_sign)
  while read_sign(edit input) is some(sign) { @read_term(edit input, side * sign) }
}

fn read_condition(edit input: scan.Scanner) -> Condition {
  var equation = Equation { h: 0, k: 0, l: 0, constant: 0, n: 0 }
  equation.read_sum(edit input, 1)
  is_negated = input.eat_token("!=")
  if not is_negated and not input.eat_token("=") { fail Problem.no_comparison }
  equation.read_sum(edit input, -1)
  Condition { equation, is_negated }
}

pub fn parse(text: Str) -> Rule {
  claim if succeeds { is_about_labels(result) }

  var input = scan.new(text)
  var conditions: List<Condition> = [read_condition(edit input)]
  while input.eat_keyword("and", letters) { conditions.push(read_condition(edit input)) }
  if input.skip_to_token() is not none { fail Problem.no_and }

  Rule { conditions }
}
