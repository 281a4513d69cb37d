// Rules for systematic absences, such as `h = 0 and k+l != 4n`.
part dependence

import scan
import ./indices { Label }

// Space groups need numbers up to 6. The limit keeps the sums from overflowing.
pub type Factor = Int where -1000 <= it <= 1000

// An equation with its terms gathered, where each field is the factor of that letter:
// h·H + k·K + l·L + constant = n·N, for the label (H K L) and some whole number N.
pub data Equation { h: Factor, k: Factor, l: Factor, constant: Factor, n: Factor }

pub data Condition { equation: Equation, is_negated: Bool }

// Forbids the labels that meet all of its conditions.
pub data Rule { conditions: List<Condition> }

spec data Whole { value: Int }

spec fn left_side(equation: Equation, label: Label) -> Int {
  equation.h * label.h + equation.k * label.k + equation.l * label.l + equation.constant
}

spec fn solves(label: Label, equation: Equation) -> Bool {
  any n: Whole { left_side(equation, label) == equation.n * n.value }
}

pub spec fn forbids(rules: [Rule], label: Label) -> Bool {
  opaque
  any rule in rules {
    every condition in rule.conditions { solves(label, condition.equation) != condition.is_negated }
  }
}

spec fn tells_labels_apart(equation: Equation) -> Bool {
  (any label: Label { solves(label, equation) })
    and (any label: Label { not solves(label, equation) })
}

// Each of the rule's conditions is true of some label, and false of another.
pub spec fn is_about_labels(rule: Rule) -> Bool {
  opaque
  every condition in rule.conditions { tells_labels_apart(condition.equation) }
}

proof fn solved_by(label: Label, equation: Equation, n: Whole) {
  claim if left_side(equation, label) == equation.n * n.value { solves(label, equation) }
}

// How much the left side grows when `step` is added to a label.
pub fn Equation.rise(self, step: Label) -> Int { @h * step.h + @k * step.k + @l * step.l }

fn Equation.holds(self, label: Label) -> Bool {
  claim result == solves(label, self)

  total = @rise(label) + @constant
  proof solved_by(label, self, Whole { value: if @n == 0 { 0 } else { total / @n } })
  if @n == 0 { total == 0 } else { total % @n == 0 }
}

pub fn Rule.applies_to(self, label: Label) -> Bool {
  @conditions.all(each => each.equation.holds(label) != each.is_negated)
}

pub fn is_absent(rules: [Rule], label: Label) -> Bool {
  claim result == forbids(rules, label)

  rules.any(rule => rule.applies_to(label))
}

// Writes a sum of terms, each of which is a factor and its letter, if it has one.
fn sum_text(terms: [(Int, Str)]) -> Text {
  var text = ""
  for (factor, letter) in terms {
    if factor == 0 { continue }

    if factor < 0 { text.add("-") } else if not text.is_empty() { text.add("+") }
    if factor.abs() != 1 or letter.is_empty() { text.add_int(factor.abs()) }
    text.add(letter)
  }

  if text.is_empty() { "0" } else { text }
}

// Puts h, k and l on the left, and the rest on the right.
Condition is Shown {
  fn text(self) -> Text {
    Equation { h, k, l, constant, n } = @equation
    left = sum_text([(h, "h"), (k, "k"), (l, "l")])
    right = sum_text([(n, "n"), (-constant, "")])
    if @is_negated { "{left} != {right}" } else { "{left} = {right}" }
  }
}

pub type Problem =
  | no_term
  | no_comparison
  | no_and
  | too_large
  | double_zero
  | ignores_label
  | mixed_side(Condition)

pub fn Problem.message(self) -> Text {
  match self {
    :no_term => "expected h, k, l, n or a whole number, as in `absent h+k = 2n+1`"
    :no_comparison => "expected = or !=, as in `absent h+k = 2n+1`"
    :no_and => "expected `and` or the end of the rule"
    :too_large => "a rule's numbers can't be above 1,000"
    :double_zero => "spell out 00l, as in `absent h = 0 and k = 0 and l = 2n+1`"
    :ignores_label => "a condition doesn't depend on the label, since it's true of all or of none. "
      + "Check whether 1 and l were mixed up"
    :mixed_side(condition) =>
      "h, k and l can't share a side with n or a lone number. Check whether 1 and l were mixed up, "
        + "and if they weren't, write `{condition}`"
  }
}

const digits = ascii_set("0123456789")
const letters = ascii_set_where(c => c is 'a'..='z')

fn add_to(edit factor: Factor, amount: Int) {
  factor = Factor.of(factor + amount) else fail Problem.too_large
}

// An index is a term with h, k or l. A number is one with n, or with no letter.
type TermKind = index | number

// Reads a term such as `2h`, `k` or `1`, and adds it to the left side with the given sign.
fn Equation.read_term(edit self, edit input: scan.Scanner, sign: Int) -> TermKind {
  written = input.eat_word(digits)

  // The textbooks' `00l` would be read as 0 times l, and its rule would forbid the wrong labels.
  if written.starts_with("00") { fail Problem.double_zero }

  number = if written.is_empty() { 1 } else { written.to_int() else fail Problem.too_large }
  amount = sign * (Factor.of(number) else fail Problem.too_large)
  if input.eat_keyword("h", letters) {
    add_to(edit @h, amount)
    :index
  } else if input.eat_keyword("k", letters) {
    add_to(edit @k, amount)
    :index
  } else if input.eat_keyword("l", letters) {
    add_to(edit @l, amount)
    :index
  } else if input.eat_keyword("n", letters) {
    add_to(edit @n, -amount)
    :number
  } else if written.is_empty() {
    fail Problem.no_term
  } else {
    add_to(edit @constant, amount)
    :number
  }
}

fn read_sign(edit input: scan.Scanner) -> Int? {
  if input.eat_token("+") { 1 } else if input.eat_token("-") { -1 } else { none }
}

// `side` is 1 for the left of the comparison, and -1 for the right. Returns whether the sum has
// both kinds of term, even if they cancel.
fn Equation.read_sum(edit self, edit input: scan.Scanner, side: Int) -> Bool {
  first_sign = read_sign(edit input) else 1
  first_kind = @read_term(edit input, side * first_sign)
  var is_mixed = false
  while read_sign(edit input) is some(sign) {
    if @read_term(edit input, side * sign) != first_kind { is_mixed = true }
  }

  is_mixed
}

data Written { condition: Condition, has_mixed_side: Bool }

fn read_condition(edit input: scan.Scanner) -> Written {
  var equation = Equation { h: 0, k: 0, l: 0, constant: 0, n: 0 }
  is_left_mixed = equation.read_sum(edit input, 1)
  is_negated = input.eat_token("!=")
  if not is_negated and not input.eat_token("=") { fail Problem.no_comparison }
  is_right_mixed = equation.read_sum(edit input, -1)
  Written {
    condition: Condition { equation, is_negated },
    has_mixed_side: is_left_mixed or is_right_mixed,
  }
}

pub fn parse(text: Str) -> Rule {
  claim if succeeds { is_about_labels(result) }

  var input = scan.new(text)
  var written: List<Written> = [read_condition(edit input)]
  while input.eat_keyword("and", letters) { written.push(read_condition(edit input)) }
  if input.skip_to_token() is not none { fail Problem.no_and }

  // These are the signs that 1 and l were mixed up. They come after the grammar, or `h = n*2` would
  // be judged as `h = n`. A mixed side comes last, so that its message suggests what's accepted.
  for each in written {
    if not each.condition.equation.depends_on_label() { fail Problem.ignores_label }
    if each.has_mixed_side { fail Problem.mixed_side(each.condition) }
  }

  Rule { conditions: written.map(each => each.condition) }
}
