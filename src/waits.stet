// Which deals are waiting for which.

// `awaited` has the deals that each waiting deal waits for.
pub type Waits { awaited: Map<Text, List<Text>> = Map() }
  claim every group: List<Text> { not is_deadlocked(@awaited, group) }

// True if each deal in the group is waiting for one in the group, so that none can ever finish.
spec fn is_deadlocked(awaited: Map<Text, List<Text>>, group: [Text]) -> Bool {
  group.size > 0 and every deal in group {
    any other in group { waits_for(awaited, deal, other) }
  }
}

spec fn waits_for(awaited: Map<Text, List<Text>>, deal: Text, other: Text) -> Bool {
  awaited.get(deal) is some(others) and others.has(other)
}

// True if the deals in the set wait for none outside it.
spec fn is_closed(awaited: Map<Text, List<Text>>, deals: Set<Text>) -> Bool {
  every deal in deals {
    every other: Text {
      if waits_for(awaited, deal, other) { deals.has(other) }
    }
  }
}

// True if `start` is `target`, or waits for it directly or through other deals. That is, following
// all the waits from `start` can't avoid `target`.
pub spec fn Waits.depends_on(self, start: Text, target: Text) -> Bool {
  opaque
  every deals: Set<Text> {
    if is_closed(@awaited, deals) and deals.has(start) { deals.has(target) }
  }
}

// Returns the deals that this one is waiting for, if it's waiting.
pub spec fn Waits.awaited_by(self, deal: Text) -> List<Text>? { @awaited.get(deal) }

pub spec fn Waits.is_awaiting(self, deal: Text, other: Text) -> Bool {
  waits_for(@awaited, deal, other)
}

pub fn Waits.new() -> Waits {
  claim every deal: Text { result.awaited_by(deal) is none }

  Waits {}
}

pub fn Waits.has(self, deal: Text) -> Bool {
  claim result == (@awaited_by(deal) is not none)

  @awaited.has(deal)
}

pub fn Waits.awaited_deals(self, deal: Text) -> List<Text>? { @awaited.get(deal) }

pub fn Waits.is_empty(self) -> Bool { @awaited.is_empty() }

pub fn Waits.waiters_where(self, is_wanted: fn(Text) -> Bool) -> List<Text> {
  @awaited.filter_map((deal, _) => if is_wanted(deal) { copy deal } else { none })
}

// `deal` is already waiting for the one that wanted to wait for it, perhaps through others.
pub data Deadlock { deal: Text }

// Has the deal wait until any one of the awaited deals finishes.
pub fn Waits.add(edit self, deal: Text, awaited: [Text]) {
  claim if succeeds { @has(deal) } else { identical(self, old self) }
  claim if succeeds { @awaited_by(deal) == awaited }
  claim every other: Text {
    other == deal or @awaited_by(other) == (old self).awaited_by(other)
  }

  // It's a deadlock exactly if the wait would close a circle.
  claim fails == any other in awaited { (old self).depends_on(other, deal) }
  claim if fails Deadlock(deadlock) {
    awaited.has(deadlock.deal) and (old self).depends_on(deadlock.deal, deal)
  }

  var seen = Set<Text>()
  for at, other in awaited {
    invariant is_closed(@awaited, seen) and not seen.has(deal)
    invariant every done in awaited[..at] { seen.has(done) }

    if @leads_to(other, deal, edit seen) { fail Deadlock { deal: other } }
  }

  spec before = @awaited
  @awaited[deal] = awaited
  prove every group: List<Text> { not is_deadlocked(@awaited, group) } by {
    // Any part of a deadlock that the awaited deals lead to would be a deadlock without the new
    // wait.
    prove not is_deadlocked(before, group.filter(member => seen.has(member)))

    // So the group has no such part. Then it can't include this deal, and nothing in it is new.
    prove not is_deadlocked(before, group)
  }
}

// Follows the waits from `start`, skipping the deals in `seen` and adding those that it meets.
fn Waits.leads_to(self, start: Text, target: Text, edit seen: Set<Text>) -> Bool {
  proved require is_closed(@awaited, seen) and not seen.has(target)
  claim result == @depends_on(start, target)
  claim if not result {
    is_closed(@awaited, seen)
      and not seen.has(target)
      and seen.has(start)
      and every deal in old seen { seen.has(deal) }
  }

  var to_visit: List<Text> = [start]
  while to_visit.pop() is some(deal) {
    invariant not seen.has(target) and (seen.has(start) or to_visit.has(start))
    invariant every next in to_visit { @depends_on(start, next) }
    invariant every earlier in old seen { seen.has(earlier) }
    invariant every met in seen {
      every other: Text {
        if waits_for(@awaited, met, other) { seen.has(other) or to_visit.has(other) }
      }
    }

    if deal == target { return true }
    if seen.add(deal) and @awaited.get(deal) is some(others) { to_visit.extend(others) }
  }

  false
}

// Ends the deal's own wait, and leaves the waits for it.
pub fn Waits.cancel(edit self, deal: Text) {
  claim every other: Text {
    @awaited_by(other) == if other == deal { none } else { (old self).awaited_by(other) }
  }

  @awaited.swap_remove(deal)
}

// Ends the finished deal's own wait and every wait for it, and returns the deals that this wakes.
pub fn Waits.finish(edit self, finished: Text) -> List<Text> {
  claim every deal: Text {
    result.has(deal) == (deal != finished and (old self).is_awaiting(deal, finished))
  }

  claim every deal: Text {
    @awaited_by(deal)
      == if deal == finished or result.has(deal) { none } else { (old self).awaited_by(deal) }
  }

  @awaited.swap_remove(finished)
  woken = @awaited.filter_map((deal, others) => if others.has(finished) { copy deal } else { none })
  for deal in woken { @awaited.swap_remove(deal) }
  woken
}

// Does the same for many deals, in one pass.
pub fn Waits.finish_all(edit self, finished: Set<Text>) {
  claim every deal: Text {
    @awaited_by(deal)
      == if (old self).awaited_by(deal) is some(others)
          and not finished.has(deal)
          and (every other in others { not finished.has(other) }) {
            some(others)
          } else {
            none
          }
  }

  @awaited.retain((deal, others) => {
    not finished.has(deal) and not others.any(other => finished.has(other))
  })
}
