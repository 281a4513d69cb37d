// Finds the labels that the anchors could have. Millions of a large cell's suit the anchors alone,
// so each guess gets a quick trial on the other spots. One that passes may still be wrong, but each
// solution has a right one that passes.
import math
import vectors { vec2 }
import ./absences { Rule, is_absent }
import ./anchors { Pair }
import ./indices { Label, Zone }
import ./lattice { Lattice }
import ./margins { guess_margin }
import ./matching { Matcher }
import ./net { Net }
import ./pattern { Scale, Spot }
import ./placements { Disc, Undoing }
import ./shell { Ray, Shell }
import ./symmetry { Operation }

// A pair's labels, which aren't parallel, and their zone.
pub data Guess { zone: Zone, first: Label, second: Label }

fn Guess.moved(self, operation: Operation) -> Guess {
  Guess {
    zone: operation.zone(@zone),
    first: operation.label(@first),
    second: operation.label(@second),
  }
}

// A cell's symmetry may be off by a billionth or so. Guesses are made from spots with a little more
// error than that, so that one can't fail where an equivalent one is right.
pub fn loosened(spot: Spot) -> Spot {
  Spot { ..spot, error: spot.error + guess_margin * (spot.distance() - spot.error) }
}

// Whether enough of the pair's other spots could each be at a label of the zone, allowed or not,
// under some placement within `bounds`.
fn has_support(pair: Pair, scale: Scale, net: Net, bounds: Disc) -> Bool {
  undoing = Undoing.of_any(bounds, scale)
  var strays = 0
  for spot in pair.other_spots() {
    strays += Int(not net.may_have_label_within(undoing.point(spot.position), undoing.reach(spot)))
    if strays > pair.spare_strays { return false }
  }

  true
}

// A guess is only judged by the lattice's geometry and by `rules`. So `operations` can be any group
// of symmetries that keep those two, whatever other rules the crystal has.
data Guesser { scale: Scale, lattice: Lattice, rules: [Rule], operations: List<Operation> }

// Tries the two labels as they're seen from each side of their plane.
fn Guesser.try_labels<E>(self, pair: Pair, first: Ray, second: Label, visit: fn(Guess) fails E) {
  // This is where the second label is, if the first is along x. Most labels get no farther, so it's
  // best not to work out their zone and its net yet.
  vector = @lattice.vector(second)
  (along, aside) = (first.direction.dot(vector), first.direction.cross(vector).length())
  first_disc = Disc.matching(pair.first, vec2(first.reflection.vector.length(), 0))
  for is_mirrored in [false, true] {
    point = vec2(along, if is_mirrored { -aside } else { aside })
    if not Disc.matching(pair.second, point).meets(first_disc) { continue }

    axis = indices.zone_of(first.reflection.label, second) else return
    net = Net(@lattice, if is_mirrored { axis.opposite() } else { axis })
    if has_support(pair, @scale, net, Disc.matching(pair.second, net.point(second))) {
      visit(Guess { zone: net.zone, first: first.reflection.label, second })
    }
  }
}

// The least and the greatest cosine that the true angle between two spots can have.
fn cosine_range(first: Spot, second: Spot) -> (F64, F64) {
  angle = first.position.cross(second.position).abs().atan2(first.position.dot(second.position))
  error = first.angle_error() + second.angle_error()
  (min(angle + error, math.pi).cos(), max(angle - error, 0.0).cos())
}

// This many of the first anchor's reflections share each pass over the second's, which makes up
// for working out the layers that aren't kept.
const batch_size = 64

fn Guesser.try_pair<E>(self, pair: Pair, visit: fn(Guess) fails E) {
  step = anchors.short_step(pair.first, pair.second)
  partner = step else pair.second
  (least_cosine, greatest_cosine) = cosine_range(pair.first, partner)

  // The first shell is only read once, so none of it is kept.
  first_shell = Shell(@lattice, @rules, pair.first.length_range(@scale), room: 0)

  // A step between two allowed labels needn't be allowed itself.
  partner_rules: [Rule] = if step is none { @rules } else { [] }
  second_shell = Shell(@lattice, partner_rules, partner.length_range(@scale))
  for first_layer in 0..first_shell.layer_count() {
    // Equivalent guesses are right or wrong together, so one first label is tried for them all.
    // It's the least, since those come early, and too many labelings may end the search.
    leaders = first_shell.layer(first_layer).filter(ray => {
      @operations.all(operation => operation.label(ray.reflection.label) >= ray.reflection.label)
    })

    for batch in leaders.chunks(batch_size) {
      for second_layer in 0..second_shell.layer_count() {
        rays = second_shell.layer(second_layer)
        for one in batch {
          start = if step is none { Label(0, 0, 0) } else { one.reflection.label }
          for other in rays {
            cosine = one.direction.dot(other.direction)
            if (cosine < least_cosine) | (cosine > greatest_cosine) { continue }

            label = start.plus(other.reflection.label)
            if is_absent(@rules, label) { continue }

            @try_labels(pair, one, label, guess => {
              for operation in @operations { visit(guess.moved(operation)) }
            })
          }
        }
      }
    }
  }
}

// Finding a crystal's symmetry takes about as long as trying this many labels for an anchor, which
// would add up over thousands of small cells. This only affects speed.
const labels_worth_symmetry = 10_000.0

// Visits each pair's guesses in turn, some more than once. It only goes by the matcher's binding
// rules. So with doubles, a guess may have a label that can't be matched in its zone, and the
// symmetry that's used is the bare lattice's, which can be more than the candidate's.
pub fn each_guess<E>(
  pairs: [Pair],
  scale: Scale,
  matcher: Matcher,
  visit: fn(Pair, Guess) fails E,
) {
  (lattice, rules) = (matcher.candidate.lattice, matcher.binding_rules())
  labels = pairs.sum(pair => lattice.index_reach(pair.first.length_range(scale).1).powi(3))
  operations: List<Operation> = if labels < labels_worth_symmetry {
    [symmetry.identity]
  } else {
    symmetry.quick_operations(lattice, rules)
  }

  guesser = Guesser { scale, lattice, rules, operations }
  for pair in pairs { guesser.try_pair(pair, guess => visit(pair, guess)) }
}
