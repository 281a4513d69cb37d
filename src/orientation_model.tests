// A slow, plain model of when solutions are one orientation. It calls nothing of the program's.
import ./crystals { zone_through }
import ./groups { Group }
import ./indices { Zone }
import ./solution { Solution }

// Whether the labelings have one zone, give no spot two labels, and all label two spots whose
// labels aren't parallel.
fn are_alike(picked: [Solution]) -> Bool {
  matches = Set.of(picked.flat_map(each => each.matches)).keys()
  common =
    matches.filter(one => picked.all(each => each.matches.any(other => other.spot == one.spot)))
  picked.all(each => each.zone == picked[0].zone)
    and Set.of(matches.map(each => each.spot)).size == matches.size
    and common.any(
      one => common.any(other => zone_through(one.label, other.label) != Zone(0, 0, 0))
    )
}

// Tries every way to pick a member of each group that's left. More picks can't mend unlike ones.
fn can_pick(left: [Group], picked: [Solution]) -> Bool {
  group = left.first() else return true
  group.any(member => are_alike(picked + [member]) and can_pick(left[1..], picked + [member]))
}

pub fn is_one_orientation(found: [Group]) -> Bool { can_pick(found, []) }
