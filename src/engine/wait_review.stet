// Decides whether a wait is still needed. A wait always ends when one of its deals finishes, which
// `Waits` sees to. But any other deal's signing can also remove the step's clash, or mean that the
// step must be refused. So waits are reviewed after each signing, and as a run starts.
part of engine

// Has each of these deals try its step again, if it's waiting and no longer has to.
fn Engine.review_waits(edit self, deals: [Text]) {
  for deal in deals {
    awaited = @waits.awaited_deals(deal) else continue
    if not @is_outdated(deal, @open[deal].steps[0])
        and must_wait(@register, deal, @waiting_change(deal), awaited) {
      continue
    }

    @waits.cancel(deal)
    @schedule(deal)

    // Earlier steps may now wait for this deal. After a crash, that mustn't look like a circle.
    if @is_kept(deal) { @save(deal, :woken) }
  }
}

fn Engine.waiting_change(self, deal: Text) -> read Change {
  :change(change) = @open[deal].steps[0].step else panic("a commit never waits")
  change
}

// True if the deal's change has to go on waiting for these deals: each is still in its way, and
// nothing that's signed has taken its name or its rights.
fn must_wait(register: Register, deal: Text, change: Change, awaited: [Text]) -> Bool {
  claim if result and awaited.size > 0 and not awaited.has(deal) {
    not is_due(:accepted, register, deal, change)
  }

  name: Text = change.license_name()
  holder = register.holder(name)
  waits_only_for_holder = awaited.all(other => other == holder)

  // A grant can't have a signed license's name, so it may wait only for a deal that's ending that
  // license.
  if change is :grant(_) and register.picture_with(name) is some(named) and named.signed.has(name) {
    return waits_only_for_holder and named.latest(name) is none
  }

  // No step is judged on its rights while another deal is changing a license of its name, so trying
  // it again would only repeat this wait.
  if waits_only_for_holder { return true }

  // The wait is over rights. If the step now asks for none, it extends a license that's been ended.
  license = register.wanted_by(deal, change) else return false

  rights = register.picture(license.picture)
  obstacles = rights.obstacles(deal, license)
  prove if obstacles.first() is some(first) {
    first.clash is some(clash)
      and register.hold(clash.rival.name) is some(hold)
      and blocks(hold, deal, license)
  }

  prove if is_blocked(register, deal, license) {
    not is_due_to_rights(:accepted, register, deal, license)
  }

  in_the_way = Set.of(obstacles.map(obstacle => obstacle.deal))
  awaited.all(other => other == holder or in_the_way.has(other))
    and not has_lost_rights(rights, deal, license, awaited)
}

// True if a signed license has rights that the deal needs, and waiting for these deals can't free
// them.
fn has_lost_rights(rights: Picture, deal: Text, proposed: License, awaited: [Text]) -> Bool {
  rights.signed.any((name, license) => {
    if proposed.clash_with(license) is none or name == proposed.name { return false }
    hold = rights.holds.get(name) else return true

    // A deal may use what it's giving up itself, but this wait can't free what a stranger holds.
    if not awaited.has(hold.deal) { return hold.deal != deal }

    // An awaited deal won't free what it has left in the license. But if it has extended that, it
    // may only have taken back days that it could give up again.
    if hold.is_extended() { return false }
    hold.if_signed is some(changed) and proposed.clash_with(changed) is not none
  })
}

// Returns the waiting deals that a signing could matter to, since it's slow to review them all.
fn Engine.waiters_affected_by(self, signed: [Accepted]) -> List<Text> {
  if @waits.is_empty() { return [] }
  signing = signing_of(@register, signed)
  @waits.waiters_where(waiter => signing.affects(@register, waiter, @waiting_change(waiter)))
}

data Signing {
  names: Set<Text>,                      // Of the licenses that a deal has just signed or ended.
  by_picture: Map<Text, List<License>>,  // Those of them that still exist.
}

fn signing_of(register: Register, changes: [Accepted]) -> Signing {
  names = Set.of(changes.map(accepted => Text(accepted.change.license_name())))
  var by_picture = Map<Text, List<License>>()
  for name in names {
    license = register.picture_with(name)?.signed.get(name) else continue
    by_picture.get_or_insert(license.picture, []).push(license)
  }

  Signing { names, by_picture }
}

// True if the signing has touched the waiting change's license, or any rights that it asks for.
fn Signing.affects(self, register: Register, deal: Text, change: Change) -> Bool {
  if @names.has(change.license_name()) { return true }
  match change {
    :grant(license) => @clashes_with(license)
    // The picture is tested first, to save copying the license.
    :extend(name, _) => register.picture_of.get(name) is some(picture)
      and @by_picture.has(picture)
      and register.wanted_by(deal, change) is some(license)
      and @clashes_with(license)
    :narrow(_, _) | :end(_) => false
  }
}

fn Signing.clashes_with(self, license: License) -> Bool {
  @by_picture.get(license.picture) is some(rivals) and license.first_clash(rivals) is not none
}
