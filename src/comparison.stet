// Decides whether two lists of absence rules forbid the same labels, however large.
//
// An equation with an n repeats, and one without holds on a plane of labels. So away from the
// planes, it's enough to compare one repeat. The same goes within each plane, along each line where
// two planes meet, and at each point where three do.
import ./absences { Equation, Rule, is_absent }
import ./indices { Label }

// A space group's rules take a few thousand at most.
const most_labels_compared = 1_000_000

// An equation's sum can't overflow on indices of this size.
type Index = Int where -1_000_000_000_000_000 <= it <= 1_000_000_000_000_000

// The comparison would pass one of those two limits.
data TooIntricate {}

// The labels that are `origin` plus whole multiples of the steps: a point, a line, a plane or all.
data Grid { origin: Label, steps: List<Label> }

const zero = Label(0, 0, 0)

fn shifted_index(index: Int, step: Int, times: Int) -> Index {
  Index.of(i128(step) * times + index) else fail TooIntricate {}
}

fn shifted(label: Label, step: Label, times: Int) -> Label {
  Label {
    h: shifted_index(label.h, step.h, times),
    k: shifted_index(label.k, step.k, times),
    l: shifted_index(label.l, step.l, times),
  }
}

fn Grid.is_within(self, plane: Equation) -> Bool {
  plane.rise(@origin) + plane.constant == 0 and @steps.all(step => plane.rise(step) == 0)
}

// The part of the grid that's in the plane, or none if that's all of it or nothing.
fn Grid.cut(self, plane: Equation) -> Grid? {
  // Euclid's algorithm leaves one step that crosses the plane, and the rest run along it.
  var across = zero, steps = List<Label>()
  for step in @steps {
    var along = step
    while plane.rise(along) != 0 {
      across = shifted(across, along, -plane.rise(across) / plane.rise(along))
      swap(edit across, edit along)
    }

    if along != zero { steps.push(along) }
  }

  (height, stride) = (plane.rise(@origin) + plane.constant, plane.rise(across))
  if stride == 0 or height % stride != 0 { return none }

  Grid { origin: shifted(@origin, across, -height / stride), steps }
}

// Lists the grid's labels until every one of the equations has begun to repeat.
fn Grid.one_repeat(self, repeating: [Equation], most_labels: Int) -> List<Label> {
  var labels: List<Label> = [@origin]
  for step in @steps {
    var period = 1
    for equation in repeating {
      own_period = equation.n.abs() / equation.n.gcd(equation.rise(step))
      period *= own_period / period.gcd(own_period)
      if labels.size * period > most_labels { fail TooIntricate {} }
    }

    labels = labels.flat_map(start => List.filled_by(period, times => shifted(start, step, times)))
  }

  labels
}

// What the rules come to on the grid, away from the planes that cut it.
fn Grid.rules_between_cuts(self, rules: [Rule]) -> List<Rule> {
  applying = rules.filter(rule => {
    rule.conditions.all(
      each => each.equation.n != 0 or @is_within(each.equation) != each.is_negated
    )
  })

  applying.map(rule => Rule { conditions: rule.conditions.filter(each => each.equation.n != 0) })
}

type Comparison { first: [Rule], second: [Rule], repeating: List<Equation>, labels_left: Int }

fn Comparison.agrees_on(edit self, grid: Grid, planes: [Equation]) -> Bool {
  labels = grid.one_repeat(@repeating, @labels_left)
  @labels_left -= labels.size
  if @labels_left < 0 { fail TooIntricate {} }

  (first, second) = (grid.rules_between_cuts(@first), grid.rules_between_cuts(@second))
  if labels.any(label => is_absent(first, label) != is_absent(second, label)) { return false }

  for at, plane in planes {
    if grid.cut(plane) is some(part) and not @agrees_on(part, planes[at + 1..]) { return false }
  }

  true
}

// An equation means the same with all of its signs changed, so this picks one of the two.
fn with_usual_sign(equation: Equation) -> Equation {
  Equation { h, k, l, constant, n } = equation
  if (h, k, l) >= (0, 0, 0) { return equation }

  Equation { h: -h, k: -k, l: -l, constant: -constant, n: -n }
}

// Returns false if the rules differ on some label, or are too intricate to compare.
pub fn surely_forbid_same(first: [Rule], second: [Rule]) -> Bool {
  if first == second { return true }

  conditions = (first + second).flat_map(rule => rule.conditions)
  equations = Set.of(conditions.map(each => with_usual_sign(each.equation))).keys()
  repeating = equations.filter(equation => equation.n != 0)
  planes = equations.filter(equation => equation.n == 0)
  all_labels = Grid { origin: zero, steps: [Label(1, 0, 0), Label(0, 1, 0), Label(0, 0, 1)] }
  var comparison = Comparison { first, second, repeating, labels_left: most_labels_compared }
  comparison.agrees_on(all_labels, planes) catch TooIntricate {} { false }
}
