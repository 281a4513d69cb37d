// Decides whether a condition depends on the label. The rest of this file is the proof.
part of absences

// The terms with a letter can add up to any multiple of `step`, and nothing else, so there's a
// solution just when `step` divides the constant. If n's term can reach all of those multiples by
// itself, the label makes no difference.
fn Equation.depends_on_label(self) -> Bool {
  claim result == tells_labels_apart(self)

  step = @h.gcd(@k).gcd(@l).gcd(@n)
  proof judged_by_step(self)
  step != @n.abs() and @constant % step == 0
}

spec fn step_of(equation: Equation) -> Int {
  equation.h.gcd(equation.k).gcd(equation.l).gcd(equation.n)
}

spec fn divides(divisor: Int, number: Int) -> Bool {
  if divisor == 0 { number == 0 } else { number % divisor == 0 }
}

proof fn divides_multiple(divisor: Int, number: Int, times: Int) {
  require divides(divisor, number)
  claim divides(divisor, number * times)
}

proof fn divides_sum(divisor: Int, a: Int, b: Int) {
  require divides(divisor, a)
  claim divides(divisor, a + b) == divides(divisor, b)
}

proof fn divides_in_turn(a: Int, b: Int, c: Int) {
  require divides(a, b), divides(b, c)
  claim divides(a, c)
}

spec fn divides_factors(divisor: Int, equation: Equation) -> Bool {
  divides(divisor, equation.h)
    and divides(divisor, equation.k)
    and divides(divisor, equation.l)
    and divides(divisor, equation.n)
}

proof fn step_divides_factors(equation: Equation) {
  claim divides_factors(step_of(equation), equation)
}

proof fn euclid_step(a: Factor, b: Factor) {
  require b != 0
  claim a.gcd(b) == b.gcd(a % b)
}

proof fn gcd_with_zero(a: Factor) {
  claim a.gcd(0) == a.abs()

  prove divides(a.abs(), a)
}

proof fn product_within(a: Int, b: Int, most_a: Int, most_b: Int) {
  require a.abs() <= most_a, b.abs() <= most_b
  claim (a * b).abs() <= most_a * most_b
}

// Bézout's identity. The bounds keep the label that's made from the weights within an Int.
spec fn weights(a: Factor, b: Factor) -> (Int, Int) {
  decreases b.abs()
  claim a * result.0 + b * result.1 == a.gcd(b)
  claim result.0.abs() <= max(b.abs(), 1) and result.1.abs() <= max(a.abs(), 1)

  proof gcd_with_zero(a)

  if b == 0 { return (a.sign(), 0) }
  proof euclid_step(a, b)
  proof gcd_with_zero(b)
  if a % b == 0 { return (0, b.sign()) }

  (x, y) = weights(b, a % b)
  proof product_within(a / b, y, (a / b).abs(), b.abs())
  prove (a % b).abs() + (a / b).abs() * b.abs() == a.abs()
  (y, x - a / b * y)
}

// Splits `total` into a multiple of `a` and a multiple of `b`.
spec fn split(total: Int, a: Factor, b: Factor) -> (Int, Int) {
  require divides(a.gcd(b), total)
  claim a * result.0 + b * result.1 == total
  claim result.0.abs() <= 1000 * total.abs() and result.1.abs() <= 1000 * total.abs()

  (x, y) = weights(a, b)
  times = if total == 0 { 0 } else { total / a.gcd(b) }
  prove a.gcd(b) * times == total
  proof multiply_both_sides(a * x + b * y, a.gcd(b), times)
  proof product_within(x, times, 1000, total.abs())
  proof product_within(y, times, 1000, total.abs())
  (x * times, y * times)
}

// Builds a solution by splitting the constant among the factors, one at a time.
proof fn has_solution(equation: Equation) {
  require divides(step_of(equation), equation.constant)
  claim any label: Label { solves(label, equation) }

  Equation { h, k, l, constant, n } = equation
  (of_hkl, of_n) = split(-constant, h.gcd(k).gcd(l), n)
  divides_multiple(h.gcd(k).gcd(l), h.gcd(k).gcd(l), of_hkl)
  product_within(h.gcd(k).gcd(l), of_hkl, 1000, 1_000_000)
  (of_hk, of_l) = split(h.gcd(k).gcd(l) * of_hkl, h.gcd(k), l)
  divides_multiple(h.gcd(k), h.gcd(k), of_hk)
  product_within(h.gcd(k), of_hk, 1000, 1_000_000_000_000)
  (of_h, of_k) = split(h.gcd(k) * of_hk, h, k)
  solved_by(Label(of_h, of_k, of_l), equation, Whole { value: -of_n })
}

proof fn solves_by_dividing(label: Label, equation: Equation) {
  claim solves(label, equation) == divides(equation.n, left_side(equation, label))

  total = left_side(equation, label)
  solved_by(label, equation, Whole { value: if equation.n == 0 { 0 } else { total / equation.n } })
}

proof fn label_moves_by_steps(label: Label, equation: Equation) {
  claim divides(step_of(equation), left_side(equation, label))
    == divides(step_of(equation), equation.constant)

  step_divides_factors(equation)
}

// If (0 0 0) and the three labels next to it were all solutions, n would divide every factor.
proof fn has_non_solution(equation: Equation) {
  require step_of(equation) != equation.n.abs()
  claim any label: Label { not solves(label, equation) }

  Equation { h, k, l, constant, n } = equation
  solves_by_dividing(Label(0, 0, 0), equation)
  solves_by_dividing(Label(1, 0, 0), equation)
  solves_by_dividing(Label(0, 1, 0), equation)
  solves_by_dividing(Label(0, 0, 1), equation)
  if divides(n, constant) {
    divides_sum(n, constant, h)
    divides_sum(n, constant, k)
    divides_sum(n, constant, l)
    step_is_greatest(equation)
  }
}

proof fn divides_gcd(divisor: Int, a: Factor, b: Factor) {
  claim if divides(divisor, a) and divides(divisor, b) { divides(divisor, a.gcd(b)) }

  prove if divides(divisor.abs(), a) and divides(divisor.abs(), b) {
    divides(divisor.abs(), a.gcd(b))
  }
}

proof fn step_is_greatest(equation: Equation) {
  claim if divides_factors(equation.n, equation) { step_of(equation) == equation.n.abs() }

  Equation { h, k, l, n, .. } = equation
  divides_gcd(n, h, k)
  if n != 0 { euclid_step(h.gcd(k).gcd(l), n) }
  gcd_with_zero(n)
}

proof fn judged_by_step(equation: Equation) {
  claim tells_labels_apart(equation)
    == (step_of(equation) != equation.n.abs() and divides(step_of(equation), equation.constant))

  step = step_of(equation)
  step_divides_factors(equation)
  prove every label: Label {
    if solves(label, equation) { divides(step, equation.constant) }
  } by {
    // The step divides a solution's left side and its index terms, so it divides the constant too.
    label_moves_by_steps(label, equation)
    divides_in_turn(step, equation.n, left_side(equation, label))
  }

  prove every label: Label {
    if step == equation.n.abs() and divides(step, equation.constant) { solves(label, equation) }
  } by {
    solves_by_dividing(label, equation)
    label_moves_by_steps(label, equation)
  }

  if divides(step, equation.constant) { has_solution(equation) }
  if step != equation.n.abs() { has_non_solution(equation) }
}
