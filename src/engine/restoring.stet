// Puts back what a store has saved. It all goes through the same checks as a new deal, so a log
// that would make rights overlap is refused.
part of engine

// Makes a saved declaration again, and returns whether it fits. An older store may have names that
// are too alike, so those are let through.
pub fn Engine.restore_branches(edit self, branches: Branches) -> Bool {
  _ = @trees.add(branches, allow_too_alike: true) catch _ { return false }
  true
}

// Signs a saved deal again, and returns whether it passed the checks.
pub fn Engine.restore_signed_deal(edit self, deal: Text, changes: [Accepted]) -> Bool {
  for accepted in changes {
    invariant every name: Text {
      if @register.hold(name) is some(hold) { hold.deal == deal or @open.has(hold.deal) }
    }

    if @register.propose(deal, accepted.change, accepted.number) is not :accepted {
      @register.drop(deal)
      return false
    }
  }

  _ = @register.sign(deal)
  for accepted in changes { @note_acceptance(accepted) }
  @signed_deals.add(deal)
}

// Opens the kept deals again, and returns whether they passed the checks. It has to follow the
// signed deals. Steps that can go on do so at `start_run`.
pub fn Engine.restore_kept_deals(edit self, kept_deals: Map<Text, KeptDeal>) -> Bool {
  claim if result {
    every deal, kept in kept_deals {
      @is_kept(deal) and @is_halted(deal) == (kept.status is :halted(_))
    }
  }

  for deal, kept in kept_deals {
    if not @restore_steps(deal, kept) { return false }
  }

  @restore_holds(kept_deals) and @restore_waits(kept_deals)
}

fn Engine.restore_steps(edit self, deal: Text, kept: KeptDeal) -> Bool {
  claim if result {
    @is_kept(deal) and @is_halted(deal) == (kept.status is :halted(_))
  }

  claim @leaves_others(old self, deal)

  if @signed_deals.has(deal) { return false }
  if kept.status is :halted(_) and not kept.pending.is_empty() { return false }
  numbers = kept.pending.map(pending => pending.number)
  if numbers.max() is some(latest) { @last_number = max(@last_number, latest) }

  standing: Standing = if kept.status is :halted(_) { :halted } else { :kept }
  @open[deal] = Deal { steps: kept.pending, standing }
  true
}

fn Engine.restore_holds(edit self, kept_deals: Map<Text, KeptDeal>) -> Bool {
  proved require every deal, _ in kept_deals { @open.has(deal) }
  claim identical(@open, old @open)

  var in_order = List<(Text, Accepted)>()
  for deal, kept in kept_deals {
    in_order.append(kept.accepted.map(accepted => (copy deal, copy accepted)))
  }

  in_order.sort_by_int(((_, accepted)) => accepted.number)
  for (deal, accepted) in in_order {
    if @propose(deal, accepted.change, accepted.number) is not :accepted { return false }
    @note_acceptance(accepted)
  }

  true
}

// A wait is over if any one of its deals is gone, so that one isn't put back.
fn Engine.restore_waits(edit self, kept_deals: Map<Text, KeptDeal>) -> Bool {
  proved require every deal, _ in kept_deals { @open.has(deal) }
  claim identical(@open, old @open)

  for deal, kept in kept_deals {
    if kept.status is :waiting(awaited) and awaited.all(other => @open.has(other)) {
      if awaited.is_empty() { return false }
      @waits.add(deal, awaited) catch _ { return false }
    }
  }

  true
}
