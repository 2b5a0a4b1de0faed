// The terms that the engine's claims use. Only claims call these.
part of engine

pub spec fn has_signing(events: [Event]) -> Bool {
  any event in events { event is :deal(_, :signed(_)) }
}

spec fn saves_end(events: [Event], deal: Text) -> Bool {
  any event in events {
    event is :deal(name, :signed(_)) | :update(name, :aborted) and name == deal
  }
}

spec fn never_signs(events: [Event], from: Int, deal: Text) -> Bool {
  every at in from..events.size { not (events[at] is :deal(name, :signed(_)) and name == deal) }
}

spec fn changes_license(step: Step, name: Text) -> Bool {
  step is :change(:narrow(named, _) | :extend(named, _) | :end(named)) and named == name
}

spec fn Engine.preserves_kept_deals(self, before: Engine) -> Bool {
  every deal: Text {
    if before.is_kept(deal) { @is_kept(deal) or saves_end(@events, deal) }
  }
}

// True if each deal that was halted still is, and no new event signs it.
spec fn Engine.preserves_halts(self, before: Engine) -> Bool {
  before.events.is_prefix_of(@events) and every deal: Text {
    if before.is_halted(deal) {
      @is_halted(deal) and never_signs(@events, before.events.size, deal)
    }
  }
}

// True if each deal that's still open holds all that it did, whatever it or any other has done.
spec fn Engine.preserves_holds(self, before: Engine) -> Bool {
  every name: Text {
    if before.register.hold(name) is some(hold) and @open.has(hold.deal) {
      @register.hold(name) is some(now)
        and now.deal == hold.deal
        and hold.held.is_prefix_of(now.held)
    }
  }
}

spec fn Engine.leaves_others(self, before: Engine, deal: Text) -> Bool {
  every other: Text {
    other == deal or @open.get(other)?.standing == before.open.get(other)?.standing
  }
}

// True if the first new event is this deal's, and any others only skip steps or save updates.
spec fn Engine.has_told(self, before: Engine, deal: Text) -> Bool {
  before.events.is_prefix_of(@events)
    and (@events.get(before.events.size) is some(:deal(told, _)) and told == deal)
    and every at in before.events.size + 1..@events.size {
      @events[at] is :deal(_, :skipped(_)) | :update(_, _)
    }
}

// True if the store is told to save this answer to a kept deal's step.
spec fn Engine.has_saved(self, deal: Text, news: News) -> Bool {
  news is :signed(_)
    or (@events.last() is some(:update(name, update)) and name == deal and match news {
      :accepted(change) => update is :accepted(accepted) and accepted.change == change
      :waits(change, _) => update is :waits(pending, deals)
        and pending.step == :change(change)
        and @waits.awaited_by(deal) == deals
      else => update is :halted(_)
    })
}

// True if this is the news that the rules give to the deal's step, and the engine has acted on it.
spec fn Engine.has_answered(
  self,
  before: Engine,
  deal: Text,
  pending: Pending,
  news: News,
) -> Bool {
  was = before.register
  :change(change) = pending.step
    else return news is :signed(changes)
      and changes == was.accepted_by(deal)
      and @register.has_signed(was, deal)
      and @has_closed(before, deal)

  if before.is_outdated(deal, pending) {
    return news == :refused(change, :no_such_license)
      and @register.same_signed(was)
      and @has_stopped(before, deal)
  }

  @register.same_signed(was) and match news {
    :accepted(told) => told == change
      and is_due(:accepted, was, deal, change)
      and is_recorded(@register, was, deal, change, before.last_number + 1, true)
    :refused(told, refusal) =>
      told == change and is_due(:refused(refusal), was, deal, change) and @has_stopped(before, deal)
    :waits(told, obstacles) => told == change
      and is_due(:waits(obstacles), was, deal, change)
      and is_recorded(@register, was, deal, change, before.last_number + 1, false)
      and (every obstacle in obstacles { not before.waits.depends_on(obstacle.deal, deal) })
      and @waits.awaited_by(deal) == obstacles.map(obstacle => obstacle.deal)
      and @open.get(deal)?.steps.first() == pending
    :would_deadlock(told, cause) => told == change
      and (any obstacles: List<Obstacle> {
        is_due(:waits(obstacles), was, deal, change) and obstacles.has(cause)
      })
      and before.waits.depends_on(cause.deal, deal)
      and @has_stopped(before, deal)
    :already_signed | :skipped(_) | :signed(_) | :aborted | :unfinished => false
    :kept | :skipped_keep | :skipped_while_halted(_) | :resumed => false
  }
}

spec fn Engine.has_closed(self, before: Engine, deal: Text) -> Bool {
  not @open.has(deal) and @register.released(before.register, deal)
}

// A refusal halts a kept deal, which leaves all holds and waits as they were. It ends any other.
spec fn Engine.has_stopped(self, before: Engine, deal: Text) -> Bool {
  if not before.is_kept(deal) { return @has_closed(before, deal) }
  @is_halted(deal)
    and (every name: Text { @register.hold(name) == before.register.hold(name) })
    and every other: Text {
      @register.accepted_by(other) == before.register.accepted_by(other)
        and @waits.awaited_by(other) == before.waits.awaited_by(other)
    }
}
