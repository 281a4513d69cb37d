// Tells whether a candidate's solutions are all one orientation of the crystal, and so only differ
// in which spots are strays.
import ./groups { Group }
import ./indices { Label, Zone, cross }
import ./solution { Match, Solution }

spec fn are_parallel(p: Label, q: Label) -> Bool {
  p.k * q.l == p.l * q.k and p.l * q.h == p.h * q.l and p.h * q.k == p.k * q.h
}

spec fn never_disagree(one: Solution, other: Solution) -> Bool {
  every mine in one.matches {
    every theirs in other.matches {
      if mine.spot == theirs.spot { mine.label == theirs.label }
    }
  }
}

// The labelings have the same zone, give no spot two labels, and share two matches whose labels
// aren't parallel.
spec fn are_one_orientation(labelings: [Solution]) -> Bool {
  (every one in labelings {
    every other in labelings { one.zone == other.zone and never_disagree(one, other) }
  })
    and any first: Match, second: Match {
      not are_parallel(first.label, second.label)
        and every each in labelings { each.matches.has(first) and each.matches.has(second) }
    }
}

spec fn has_one_of_each(picked: [Solution], found: [Group]) -> Bool {
  picked.size == found.size and every at, group in found { group.has(picked[at]) }
}

fn all_agree(labelings: [Solution]) -> Bool {
  claim if result {
    every one in labelings {
      every other in labelings { never_disagree(one, other) }
    }
  }

  var labels = Map<Int, Label>()
  for labeling in labelings {
    for each in labeling.matches { labels[each.spot] = each.label }
  }

  labelings.all(labeling => labeling.matches.all(each => labels.get(each.spot) == each.label))
}

// Picks from each group the labeling that has the zone and both matches. Those fix all of its other
// labels, so there's never a choice. It's none if a group has no such labeling, or two disagree.
fn pick_with(found: [Group], zone: Zone, first: Match, second: Match) -> List<Solution>? {
  claim if result is some(picked) and not are_parallel(first.label, second.label) {
    has_one_of_each(picked, found) and are_one_orientation(picked)
  }

  var picked = List<Solution>()
  for group in found {
    member = try group.first_where(each => {
      each.zone == zone and each.matches.has(first) and each.matches.has(second)
    })

    picked.push(member)
  }

  if all_agree(picked) { picked } else { none }
}

// Picks one labeling from each group, so that they're one orientation, if that can be done.
pub fn pick_alike(found: [Group]) -> List<Solution>? {
  claim if result is some(picked) {
    has_one_of_each(picked, found) and are_one_orientation(picked)
  }

  // A group's members all label the same spots.
  labeled = found.map(group => Set.of(group[0].matches.map(each => each.spot)))
  for member in try found.first() {
    common = member.matches.filter(each => labeled.all(spots => spots.has(each.spot)))
    first = common.first() else continue
    second =
      common.first_where(each => cross(first.label, each.label) != Zone(0, 0, 0)) else continue
    if pick_with(found, member.zone, first, second) is some(picked) { return picked }
  }

  none
}
