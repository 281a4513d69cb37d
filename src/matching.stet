// Says which of a candidate's labels a spot may match, wherever the spot is.
import ./absences { Rule, forbids, is_absent }
import ./candidates { Candidate }
import ./doubles { ParentSearch, Parents, are_parents }
import ./indices { Label, Zone, lies_in }
import ./net { Net }
import ./pattern { Pattern }

// The label lies in the zone. It isn't forbidden, unless doubles were asked for and it's one.
pub spec fn is_lawful(label: Label, zone: Zone, rules: [Rule], allows_doubles: Bool) -> Bool {
  lies_in(label, zone)
    and if forbids(rules, label) {
      allows_doubles and any parents: Parents { are_parents(parents, label, zone, rules) }
    }
}

// What one pattern's spots may match. Whether a forbidden label is a double depends on the zone, so
// it takes a ZoneMatcher to judge a label.
pub type Matcher {
  pub readonly candidate: read Candidate,
  pub readonly allows_doubles: Bool,
  longest_parent: F64,
}

pub type ZoneMatcher {
  pub readonly candidate: read Candidate,
  pub readonly allows_doubles: Bool,
  longest_parent: F64,
  pub readonly net: Net,
}

pub fn Matcher.new(pattern: Pattern, candidate: Candidate, allows_doubles: Bool) -> Matcher {
  claim result.candidate.rules == candidate.rules and result.allows_doubles == allows_doubles

  Matcher { candidate, allows_doubles, longest_parent: doubles.longest_parent(pattern) }
}

// The rules that no match can break, whatever its zone. With doubles there are none, since any
// label could be a double in some zone.
pub fn Matcher.binding_rules(self) -> [Rule] {
  if @allows_doubles { [] } else { @candidate.rules }
}

pub fn Matcher.in_zone(self, zone: Zone) -> ZoneMatcher {
  claim result.net.zone == zone
    and result.candidate.rules == @candidate.rules
    and result.allows_doubles == @allows_doubles

  ZoneMatcher {
    candidate: @candidate,
    allows_doubles: @allows_doubles,
    longest_parent: @longest_parent,
    net: Net(@candidate.lattice, zone),
  }
}

pub fn ZoneMatcher.parents_of(self, sum: Label) -> ParentSearch {
  ParentSearch { candidate: @candidate, net: @net, sum, longest: @longest_parent }
}

pub fn ZoneMatcher.can_match(self, label: Label) -> Bool {
  claim if result {
    label != Label(0, 0, 0) and is_lawful(label, @net.zone, @candidate.rules, @allows_doubles)
  }

  if label == Label(0, 0, 0) or not @net.zone.has(label) { return false }
  if not is_absent(@candidate.rules, label) { return true }

  @allows_doubles and @parents_of(label).finds_any()
}
