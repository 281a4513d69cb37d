// Double diffraction. A diffracted beam can diffract again, so two allowed reflections of one zone
// can make a spot at their sum, even where the absence rules allow none.
import ./absences { Rule, forbids, is_absent }
import ./candidates { Candidate }
import ./indices { Label, Zone, lies_in }
import ./margins { limit_margin }
import ./net { Net }
import ./pattern { Pattern }

pub data Parents { first: Label, second: Label }

pub spec fn are_parents(parents: Parents, sum: Label, zone: Zone, rules: [Rule]) -> Bool {
  opaque
  Parents { first, second } = parents
  not forbids(rules, first)
    and not forbids(rules, second)
    and lies_in(first, zone)
    and lies_in(second, zone)
    and first.h + second.h == sum.h
    and first.k + second.k == sum.k
    and first.l + second.l == sum.l
}

// The longest vector that a parent may have, since its spacing is at least a third of the smallest
// that's seen. The margin keeps rounding from deciding on one that's exactly a third.
pub fn longest_parent(pattern: Pattern) -> F64 {
  outermost = pattern.spots.map(spot => spot.distance()).max() else panic("there are spots")
  3 * outermost / pattern.scale.middle() * (1 + limit_margin)
}

fn index_total(label: Label) -> Int { label.h.abs() + label.k.abs() + label.l.abs() }

fn Parents.total(self) -> Int { index_total(@first) + index_total(@second) }

// The least total comes first, and then the greatest first label.
fn Parents.comes_before(self, other: Parents) -> Bool {
  (@total(), other.first) < (other.total(), @first)
}

// A rule that takes more steps than this to repeat isn't used to cut a search short. No space
// group's takes over 12, and this only affects speed.
const longest_repeat = 60

// The least multiple of `start` such that the rule repeats after that many of either step. It's
// none if the rule is about certain rows of the zone, or takes too long to repeat.
fn period_with(start: Int, rule: Rule, net: Net) -> Int? {
  var period = start
  for condition in rule.conditions {
    equation = condition.equation
    rise = equation.rise(net.steps[0]).gcd(equation.rise(net.steps[1]))
    if rise == 0 { continue }
    if equation.n == 0 { return none }

    period *= equation.n.abs() / equation.n.gcd(rise * period)
    if period > longest_repeat { return none }
  }

  period
}

// A search for the parents of the forbidden label `sum`, among the net's labels whose vectors are
// at most `longest`.
pub data ParentSearch { candidate: read Candidate, net: read Net, sum: Label, longest: F64 }

fn ParentSearch.can_be_parent(self, label: Label) -> Bool {
  not is_absent(@candidate.rules, label)
    and @net.zone.has(label)
    and @candidate.lattice.vector(label).length() <= @longest
}

// Two parents are equally far from half their sum. This tries, in both orders, every pair that's
// within `radius` of there.
fn ParentSearch.best_within(self, radius: F64) -> Parents? {
  claim if result is some(parents) { are_parents(parents, @sum, @net.zone, @candidate.rules) }

  var best: Parents? = none
  @net.each_within(@net.point(@sum) / 2, min(radius, @longest), first => {
    pair = Parents { first, second: @sum.minus(first) }
    if best is some(known) and not pair.comes_before(known) { return }
    if @can_be_parent(pair.first) and @can_be_parent(pair.second) { best = pair }
  })

  best
}

// Whether the rules that repeat across the zone leave no pair, however far out. One repeat shows
// that, which spares a search of the whole zone for each label that centering forbids.
fn ParentSearch.is_hopeless(self) -> Bool {
  var repeating = List<read Rule>(), period = 1
  for rule in @candidate.rules {
    period = period_with(period, rule, @net) else continue
    repeating.push(rule)
  }

  for row in 0..period {
    for column in 0..period {
      first = @net.label(column, row)
      second = @sum.minus(first)
      if not repeating.any(rule => rule.applies_to(first) or rule.applies_to(second)) {
        return false
      }
    }
  }

  true
}

// Most doubles have a pair close to half their sum, so it works outward from there.
fn ParentSearch.any_pair(self) -> Parents? {
  claim if result is some(parents) { are_parents(parents, @sum, @net.zone, @candidate.rules) }

  if @is_hopeless() { return none }

  var radius = @net.step_length
  loop {
    found = @best_within(radius)
    if found is not none or radius >= @longest { return found }

    radius *= 2
  }
}

// Whether the sum is a double of the zone.
pub fn ParentSearch.finds_any(self) -> Bool {
  claim if result {
    any parents: Parents { are_parents(parents, @sum, @net.zone, @candidate.rules) }
  }

  @any_pair() is not none
}

// The pair that a report shows for the sum, or none if it isn't a double.
pub fn ParentSearch.simplest(self) -> Parents? {
  claim if result is some(parents) { are_parents(parents, @sum, @net.zone, @candidate.rules) }

  known = try @any_pair()

  // A better pair has no greater total, which limits how far apart its two vectors can be.
  @best_within(@candidate.lattice.length_reach(known.total()) / 2 * (1 + limit_margin))
}
