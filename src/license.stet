// A license, and what it means for two of them to clash.
import ./scope { Day, Right, Scope, are_apart, covers, is_within, shared_right }

pub data License { name: Text, picture: Text, licensee: Text, is_exclusive: Bool, scope: Scope }

// A right that a proposed license can't have, because `rival` has it.
pub data Clash { rival: License, right: Right }

// The spec's rule: if either license is exclusive, they share no picture, place, use and day.
pub spec fn can_coexist(a: License, b: License) -> Bool {
  opaque
  a.picture != b.picture or not (a.is_exclusive or b.is_exclusive) or are_apart(a.scope, b.scope)
}

pub spec fn is_real(clash: Clash, proposed: License) -> Bool {
  proposed.picture == clash.rival.picture
    and (proposed.is_exclusive or clash.rival.is_exclusive)
    and covers(proposed.scope, clash.right)
    and covers(clash.rival.scope, clash.right)
}

// True if `part` is the same license as `whole`, with the same rights or fewer.
pub spec fn is_part_of(part: License, whole: License) -> Bool {
  opaque
  part == License { ..whole, scope: part.scope } and is_within(part.scope, whole.scope)
}

// True if the two licenses differ in nothing but their last days.
pub spec fn has_same_terms(a: License, b: License) -> Bool {
  a == License { ..b, scope: a.scope }
    and a.scope.exceptions == b.scope.exceptions
    and a.scope.granted.places == b.scope.granted.places
    and a.scope.granted.uses == b.scope.granted.uses
    and a.scope.granted.first_day == b.scope.granted.first_day
}

// The order of two licenses doesn't matter, and giving up rights never makes a clash.
pub proof fn coexistence_lasts() {
  claim every a: License {
    every b: License { can_coexist(a, b) == can_coexist(b, a) }
  }

  claim every part: License {
    every whole: License {
      every other: License {
        if is_part_of(part, whole) and can_coexist(whole, other) { can_coexist(part, other) }
      }
    }
  }
}

pub fn License.last_day(self) -> Day { @scope.granted.last_day }

// Returns the license with another last day.
pub fn License.through(self, last_day: Day) -> License {
  claim has_same_terms(result, self) and result.scope.granted.last_day == last_day

  var moved = copy self
  moved.scope.granted.last_day = last_day
  moved
}

pub fn License.clash_with(self, rival: License) -> Clash? {
  claim (result is none) == can_coexist(self, rival)
  claim if result is some(clash) { clash.rival == rival and is_real(clash, self) }

  if not (@is_exclusive or rival.is_exclusive) or @picture != rival.picture { return none }
  right = try shared_right(@scope, rival.scope)
  Clash { rival, right }
}

pub fn License.first_clash(self, rivals: [License]) -> Clash? {
  claim (result is none) == every rival in rivals { can_coexist(self, rival) }
  claim if result is some(clash) { rivals.has(clash.rival) and is_real(clash, self) }

  for rival in rivals {
    if @clash_with(rival) is some(clash) { return clash }
  }

  none
}
