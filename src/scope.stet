// The places, uses and days that a license covers, and where two licenses meet.
import time

// A place or a use, as the names that lead to it from the top of its tree. It also stands for the
// branch below it. The empty path is above every tree.
pub type Node = List<Text>

pub type Day = time.DayNumber

// The smallest thing that can be licensed: one use, in one place, on one day.
pub data Right { place: Node, use: Node, day: Day }

// Every use in some branches, in every place in some branches, on a span of days with both ends.
pub data Block { places: List<Node>, uses: List<Node>, first_day: Day, last_day: Day }

pub const everything = Block {
  places: [[]],
  uses: [[]],
  first_day: time.Date { year: 0, month: 1, day: 1 }.day_number(),
  last_day: time.Date { year: 9999, month: 12, day: 31 }.day_number(),
}

// The rights in `granted` that are in none of the exceptions.
pub data Scope { granted: Block, exceptions: List<Block> = [] }

// Bounds that replace a scope's own where they're given, and more exceptions to add to it.
pub data Narrowing {
  places: List<Node>? = none,
  uses: List<Node>? = none,
  first_day: Day? = none,
  last_day: Day? = none,
  exceptions: List<Block> = [],
}

// These say what a scope means. The claims use them, and the code doesn't.
pub spec fn in_branches(branches: [Node], node: Node) -> Bool {
  any branch in branches { branch.is_prefix_of(node) }
}

pub spec fn in_block(block: Block, right: Right) -> Bool {
  in_branches(block.places, right.place)
    and in_branches(block.uses, right.use)
    and block.first_day <= right.day <= block.last_day
}

pub spec fn covers(scope: Scope, right: Right) -> Bool {
  in_block(scope.granted, right) and every hole in scope.exceptions { not in_block(hole, right) }
}

pub spec fn are_apart(a: Scope, b: Scope) -> Bool {
  every right: Right { not (covers(a, right) and covers(b, right)) }
}

pub spec fn is_void(scope: Scope) -> Bool {
  opaque
  every right: Right { not covers(scope, right) }
}

pub spec fn is_within(inner: Scope, outer: Scope) -> Bool {
  every right: Right {
    if covers(inner, right) { covers(outer, right) }
  }
}

// True if the scope would cover the right if it had no last day.
pub spec fn could_reach(scope: Scope, right: Right) -> Bool {
  in_branches(scope.granted.places, right.place)
    and in_branches(scope.granted.uses, right.use)
    and scope.granted.first_day <= right.day
    and every hole in scope.exceptions { not in_block(hole, right) }
}

// True if `inner` would be within `outer` if neither had a last day.
pub spec fn reaches_within(inner: Scope, outer: Scope) -> Bool {
  every right: Right {
    if could_reach(inner, right) { could_reach(outer, right) }
  }
}

// True if the right is inside each bound that the narrowing gives, and in none of its exceptions.
pub spec fn spares(by: Narrowing, right: Right) -> Bool {
  (if by.places is some(places) { in_branches(places, right.place) })
    and (if by.uses is some(uses) { in_branches(uses, right.use) })
    and (if by.first_day is some(first_day) { first_day <= right.day })
    and (if by.last_day is some(last_day) { right.day <= last_day })
    and every hole in by.exceptions { not in_block(hole, right) }
}

// True if `narrow` has lost the rights that the narrowing asks for, and no others.
pub spec fn is_narrowed(narrow: Scope, wide: Scope, by: Narrowing) -> Bool {
  opaque
  every right: Right {
    covers(narrow, right) == (covers(wide, right) and spares(by, right))
  }
}

pub spec fn leaves_nothing(by: Narrowing, scope: Scope) -> Bool {
  opaque
  every right: Right { not (covers(scope, right) and spares(by, right)) }
}

// True if one of the narrowing's bounds lies outside the block's own.
pub spec fn widens(by: Narrowing, block: Block) -> Bool {
  opaque
  (by.places is some(places) and any place in places { not in_branches(block.places, place) })
    or (by.uses is some(uses) and any use in uses { not in_branches(block.uses, use) })
    or (by.first_day is some(first_day) and first_day < block.first_day)
    or (by.last_day is some(last_day) and last_day > block.last_day)
}

pub fn is_under(node: Node, branches: [Node]) -> Bool {
  claim result == in_branches(branches, node)

  branches.any(branch => branch.size <= node.size and node[..branch.size] == branch)
}

// Returns the first day on which both scopes cover this use in this place.
fn first_shared_day(a: Scope, b: Scope, place: Node, use: Node) -> Day? {
  claim if result is some(day) {
    covers(a, Right { place, use, day }) and covers(b, Right { place, use, day })
  }

  claim if result is none {
    every day: Day {
      not (covers(a, Right { place, use, day }) and covers(b, Right { place, use, day }))
    }
  }

  if not is_under(place, a.granted.places) or not is_under(use, a.granted.uses) { return none }
  if not is_under(place, b.granted.places) or not is_under(use, b.granted.uses) { return none }

  gaps = gaps_in(a, place, use) + gaps_in(b, place, use)
  first_day = max(a.granted.first_day, b.granted.first_day)
  last_day = min(a.granted.last_day, b.granted.last_day)
  day = first_day_outside(gaps, first_day)
  if day <= last_day { day } else { none }
}

data Gap { first_day: Day, last_day: Day }

// Returns the spans of days that the scope's exceptions take out of this use in this place.
fn gaps_in(scope: Scope, place: Node, use: Node) -> List<Gap> {
  scope.exceptions
    .filter(hole => is_under(place, hole.places) and is_under(use, hole.uses))
    .map(hole => Gap { first_day: hole.first_day, last_day: hole.last_day })
}

fn first_day_outside(gaps: [Gap], from: Day) -> Int {
  claim result >= from
  claim every gap in gaps { not (gap.first_day <= result <= gap.last_day) }
  claim every day in from..result {
    any gap in gaps { gap.first_day <= day <= gap.last_day }
  }

  var day: Int = from
  in_order = gaps.sorted_by(gap => gap.first_day)
  for gap in in_order {
    if gap.first_day <= day <= gap.last_day { day = gap.last_day + 1 }
  }

  day
}

// Returns a right that both scopes cover, at the first of these places and uses that has one.
pub fn shared_right_among(a: Scope, b: Scope, places: [Node], uses: [Node]) -> Right? {
  proved require every place in places {
    in_branches(a.granted.places, place) and in_branches(b.granted.places, place)
  }

  proved require every use in uses {
    in_branches(a.granted.uses, use) and in_branches(b.granted.uses, use)
  }

  claim if result is some(right) { covers(a, right) and covers(b, right) }
  claim if result is none { share_none_among(a, b, places, uses) }

  if places.is_empty() or uses.is_empty() { return none }  // Most pairs of licenses stop here.

  // Places or uses that are in the same exceptions have the same days, so one will do for all.
  distinct_places = first_of_each(places, place => holes_at(a, b, place))
  distinct_uses = first_of_each(uses, use => holes_for(a, b, use))
  found = try_each_pair(a, b, distinct_places, distinct_uses)
  prove every right: Right {
    if places.has(right.place) and uses.has(right.use) and covers(a, right) and covers(b, right) {
      found is not none
    }
  } by {
    place =
      distinct_places.first_where(first => holes_at(a, b, first) == holes_at(a, b, right.place))
    use = distinct_uses.first_where(first => holes_for(a, b, first) == holes_for(a, b, right.use))
    prove place is not none
    prove use is not none
    if place is some(same_place) and use is some(same_use) {
      covers_alike(a, b, right, same_place, same_use)
      prove covers(a, Right { place: same_place, use: same_use, day: right.day })
      prove covers(b, Right { place: same_place, use: same_use, day: right.day })
    }
  }

  found
}

fn try_each_pair(a: Scope, b: Scope, places: [Node], uses: [Node]) -> Right? {
  claim if result is some(right) { covers(a, right) and covers(b, right) }
  claim if result is none { share_none_among(a, b, places, uses) }

  for place in places {
    for use in uses {
      if first_shared_day(a, b, place, use) is some(day) { return Right { place, use, day } }
    }
  }

  none
}

spec fn share_none_among(a: Scope, b: Scope, places: [Node], uses: [Node]) -> Bool {
  every place in places {
    every use in uses {
      every day: Day {
        not (covers(a, Right { place, use, day }) and covers(b, Right { place, use, day }))
      }
    }
  }
}

// These two say of each of the scopes' exceptions whether it takes in the node.
fn holes_at(a: Scope, b: Scope, place: Node) -> (List<Bool>, List<Bool>) {
  (
    a.exceptions.map(hole => is_under(place, hole.places)),
    b.exceptions.map(hole => is_under(place, hole.places)),
  )
}

fn holes_for(a: Scope, b: Scope, use: Node) -> (List<Bool>, List<Bool>) {
  (
    a.exceptions.map(hole => is_under(use, hole.uses)),
    b.exceptions.map(hole => is_under(use, hole.uses)),
  )
}

// Scopes that share a right also share it at any granted place and use in the same exceptions.
proof fn covers_alike(a: Scope, b: Scope, right: Right, place: Node, use: Node) {
  require covers(a, right), covers(b, right)
  require in_branches(a.granted.places, place), in_branches(a.granted.uses, use)
  require in_branches(b.granted.places, place), in_branches(b.granted.uses, use)
  claim if holes_at(a, b, place) == holes_at(a, b, right.place)
      and holes_for(a, b, use) == holes_for(a, b, right.use) {
    covers(a, Right { place, use, day: right.day })
      and covers(b, Right { place, use, day: right.day })
  }
}

// Returns the first node that has each key.
fn first_of_each<K: Key + Copy + Owned>(nodes: [Node], key: fn(Node) -> K) -> List<Node> {
  claim every first in result { nodes.has(first) }
  claim every node in nodes {
    any first in result { key(first) == key(node) }
  }

  var seen = Set<K>(), firsts = List<Node>()
  for node in nodes {
    invariant every met in seen {
      any first in firsts { key(first) == met }
    }

    if seen.add(key(node)) { firsts.push(node) }
  }

  firsts
}

// Returns a right that both scopes cover, if there is one. That takes in every place and use that
// could ever be added to the trees.
//
// An exception takes out whole branches. So if the scopes share a right, they also share it at the
// top of the deeper granted branch, and only those tops have to be tried.
pub fn shared_right(a: Scope, b: Scope) -> Right? {
  claim if result is some(right) { covers(a, right) and covers(b, right) }
  claim if result is none { are_apart(a, b) }

  if a.granted.last_day < b.granted.first_day or b.granted.last_day < a.granted.first_day {
    return none
  }

  places = common_branches(a.granted.places, b.granted.places)
  uses = common_branches(a.granted.uses, b.granted.uses)
  found = shared_right_among(a, b, places, uses)
  prove every right: Right {
    if covers(a, right) and covers(b, right) { found is not none }
  } by {
    if places.first_where(top => top.is_prefix_of(right.place)) is some(place) {
      if uses.first_where(top => top.is_prefix_of(right.use)) is some(use) {
        covers_above(a, right, place, use)
        covers_above(b, right, place, use)
      }
    }
  }

  found
}

// A scope that covers a right also covers those above it, as far up as its granted branches go.
proof fn covers_above(scope: Scope, right: Right, place: Node, use: Node) {
  require covers(scope, right), place.is_prefix_of(right.place), use.is_prefix_of(right.use)
  require in_branches(scope.granted.places, place), in_branches(scope.granted.uses, use)
  claim covers(scope, Right { place, use, day: right.day })
}

// Returns the branches that make up what two sets of branches have in common.
fn common_branches(a: [Node], b: [Node]) -> List<Node> {
  claim every top in result { in_branches(a, top) and in_branches(b, top) }
  claim every node: Node {
    if in_branches(a, node) and in_branches(b, node) { in_branches(result, node) }
  }

  a.filter(node => is_under(node, b)) + b.filter(node => is_under(node, a))
}

pub fn Scope.is_empty(self) -> Bool {
  claim result == is_void(self)

  shared_right(self, self) is none
}

// Returns the scope with the narrowing applied, or none if one of its bounds lies outside the
// scope's own.
pub fn Scope.narrowed(self, by: Narrowing) -> Scope? {
  claim (result is none) == widens(by, @granted)
  claim if result is some(narrow) { is_within(narrow, self) and reaches_within(narrow, self) }
  claim if result is some(narrow) { is_narrowed(narrow, self, by) }

  granted = @granted.with_bounds(by)
  if not granted.places.all(place => is_under(place, @granted.places)) { return none }
  if not granted.uses.all(use => is_under(use, @granted.uses)) { return none }
  if granted.first_day < @granted.first_day or granted.last_day > @granted.last_day { return none }

  Scope { granted, exceptions: @exceptions + by.exceptions }
}

// Returns the block with whichever bounds are given in place of its own.
pub fn Block.with_bounds(self, bounds: Narrowing) -> Block {
  Block {
    places: bounds.places else @places,
    uses: bounds.uses else @uses,
    first_day: bounds.first_day else @first_day,
    last_day: bounds.last_day else @last_day,
  }
}
