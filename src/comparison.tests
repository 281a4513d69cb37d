import random
import ./absences { Condition }

// Each list has `;` between its rules.
fn are_same(first: Str, second: Str) -> Bool {
  surely_forbid_same(first.split(';').map(absences.parse), second.split(';').map(absences.parse))
}

test are_same {
  "h+k = 2n+1; h+l = 2n+1", "k+l != 2n; h-l != 2n"                     => true
  "h = 0 and k = 0 and l != 393n", "h+k = 0 and k = 0 and l != 393n"   => true
  "h = 500n", "h = 1000n; h = 1000n+500"                               => true
  "h+k = 1 and h = k", "h = 20 and h = 21"                             => true
  "h = 1000n+500", "k = 1000n+500"                                     => false
  "h = 4n+3 and h = 6n+5", "h = 4n and h = 6n+5"                       => false
  "h != 20 and k = 2n", "k = 2n"                                       => false
  "h = 2k and k = 2l and l = 8n+4", "h = 2k and k = -2l and l = 8n+4"  => false
  "h = 900 and k = 800 and l = 700", "h = 900 and k = 800 and l = 701" => false
}

test "a plane with no labels on it forbids none" {
  equation = Equation { h: 2, k: 0, l: 0, constant: -1, n: 0 }  // The parser refuses `2h = 1`.
  rule = Rule { conditions: [Condition { equation, is_negated: false }] }
  expect surely_forbid_same([rule], [absences.parse("h = 20 and h = 21")])
}

test "rules that are too intricate to compare only count as the same if they're written alike" {
  expect are_same("h+k+l = 100n", "-h-k-l = 100n")
  expect not are_same("h+k+l = 101n", "-h-k-l = 101n")
  expect are_same("h+k+l = 101n", "h+k+l = 101n")
}

fn small_condition(edit rng: random.Rng) -> Condition {
  (h, k, l) = (rng.between(-1, 1), rng.between(-1, 1), rng.between(-1, 1))
  equation = Equation {
    h,
    k,
    l,
    constant: rng.between(-1, 1),
    n: [0, 0, 0, 2, -2, 4][rng.below(6)],
  }

  Condition { equation, is_negated: rng.chance(0.3) }
}

fn agree_up_to(first: [Rule], second: [Rule], limit: Int) -> Bool {
  range = List.filled_by(2 * limit + 1, at => at - limit)
  range.all(h => range.all(k => range.all(l => {
    is_absent(first, Label(h, k, l)) == is_absent(second, Label(h, k, l))
  })))
}

test "with small numbers, it agrees with trying every small label" (seed: u64) {
  var rng = random.new(seed), rules = List<Rule>()
  for _ in 0..6 {
    added = Rule { conditions: List.filled_by(rng.between(1, 4), _ => small_condition(edit rng)) }
    more = rules + [added]
    expect surely_forbid_same(rules, more) == agree_up_to(rules, more, 14)
    expect surely_forbid_same(more, rules) == surely_forbid_same(rules, more)
    rules = more
  }
}

test "planes with the largest numbers are told apart by their one common label" (seed: u64) {
  var rng = random.new(seed)
  conditions = List.filled_by(3, _ => {
    (h, k, l) = (rng.between(-1000, 1000), rng.between(-1000, 1000), rng.between(-1000, 1000))
    Condition { equation: Equation { h, k, l, constant: -h, n: 0 }, is_negated: false }
  })

  expect not surely_forbid_same([Rule { conditions }], [])
}
