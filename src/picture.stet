// One picture's signed licenses, and the holds that unfinished deals have on its rights.
import ./license { Clash, License, can_coexist, coexistence_lasts, is_part_of, is_real }
import ./outcome { Obstacle, Outcome }
import ./scope {
  Day, Narrowing, Right, covers, is_narrowed, leaves_nothing, reaches_within, widens,
}

// A deal's lock on a license that it has granted, narrowed, extended or ended.
pub data Hold {
  deal: Text,
  // The forms of the license whose rights no other deal can have until this one has finished. The
  // first is the license as it's signed, or as the deal first granted it. Each extension adds one.
  held: List<License>,
  // The license as signing the deal would leave it, or none if that would end it.
  if_signed: License?,
}

pub fn Hold.is_extended(self) -> Bool { @held.size > 1 }

// Both maps are by the license's name.
pub type Picture {
  pub readonly name: Text,
  pub readonly signed: Map<Text, License> = Map(),
  pub readonly holds: Map<Text, Hold> = Map(),
}
  // No signed exclusive license overlaps another.
  claim every name, a in @signed {
    every other, b in @signed { name == other or can_coexist(a, b) }
  }
  // The rest keep that true whichever deals are signed or dropped, and in whatever order.
  claim every name, license in @signed { license.name == name and license.picture == @name }
  claim every name, hold in @holds {
    (every form in hold.held { form.name == name and form.picture == @name })
      and (if hold.if_signed is some(changed) {
        any form in hold.held { is_part_of(changed, form) }
      })
      and (if @signed.get(name) is some(license) { hold.held.has(license) })
  }
  claim every _, hold in @holds {
    every other, license in @signed { @holds.has(other) or allows(hold, license) }
  }
  claim every name, a in @holds {
    every other, b in @holds { name == other or holds_agree(a, b) }
  }
  // No series of steps moves any bound outward but the last day, or undoes an exception.
  claim every name, license in @signed {
    if @holds.get(name)?.if_signed is some(changed) { reaches_within(changed.scope, license.scope) }
  }

// True if the license clashes with none of the rights that are held.
pub spec fn allows(hold: Hold, license: License) -> Bool {
  every form in hold.held { can_coexist(license, form) }
}

// A deal may grant again what it's giving up, but no other deal may.
spec fn holds_agree(a: Hold, b: Hold) -> Bool {
  if a.deal != b.deal {
    return every form in a.held { allows(b, form) }
  }

  if a.if_signed is some(x) and b.if_signed is some(y) { can_coexist(x, y) } else { true }
}

pub fn Picture.new(name: Str) -> Picture {
  claim result.name == name and result.signed.is_empty() and result.holds.is_empty()

  Picture { name }
}

pub fn Picture.has(self, name: Str) -> Bool { @signed.has(name) or @holds.has(name) }

// Returns what `deal` can't have of the named license, whether or not the other deals are signed.
pub spec fn Picture.firm_part(self, name: Text, deal: Text) -> License? {
  hold = @holds.get(name) else return @signed.get(name)
  if hold.deal == deal { return hold.if_signed }
  common_part(try @signed.get(name), try hold.if_signed)
}

// Returns what a signed license has either way, if a deal would make it `changed`.
pub spec fn common_part(signed: License, changed: License) -> License {
  if changed.last_day() > signed.last_day() { changed.through(signed.last_day()) } else { changed }
}

// Another deal's change to a signed license refuses a step only over rights that the license has
// whether or not that deal is signed, and over all of those.
pub proof fn firm_rights_are_sure(picture: Picture, name: Text, deal: Text) {
  claim if picture.signed.get(name) is some(signed)
      and picture.holds.get(name) is some(hold)
      and hold.deal != deal
      and hold.if_signed is some(changed) {
    picture.firm_part(name, deal) is some(firm) and every right: Right {
      covers(firm.scope, right) == (covers(signed.scope, right) and covers(changed.scope, right))
    }
  }
}

spec fn Picture.has_firm_clash(self, deal: Text, proposed: License) -> Bool {
  any name: Text {
    name != proposed.name
      and @firm_part(name, deal) is some(rival)
      and not can_coexist(proposed, rival)
  }
}

pub spec fn blocks(hold: Hold, deal: Text, proposed: License) -> Bool {
  hold.deal != deal and not allows(hold, proposed)
}

// Decides on a new license, and holds its rights for the deal if it's accepted.
pub fn Picture.grant(edit self, deal: Text, proposed: License) -> Outcome {
  require proposed.picture == @name, not @has(proposed.name)
  claim (old self).calls_for(result, deal, proposed)
  claim if result is :accepted {
    @holds.get(proposed.name) == Hold { deal, held: [proposed], if_signed: proposed }
  } else {
    identical(@holds, old @holds)
  }

  claim @only_holds_changed(old self, proposed.name)

  proof coexistence_lasts()
  outcome = @judge(deal, proposed)
  if outcome is :accepted {
    @holds[proposed.name] = Hold { deal, held: [proposed], if_signed: proposed }
  }

  outcome
}

// Decides on a later last day for a license. That takes new rights, so it's judged as a grant is.
pub fn Picture.extend(edit self, deal: Text, name: Text, last_day: Day) -> Outcome {
  require @can_change(deal, name)
  proved require @latest(name) is some(was) and was.last_day() < last_day
  claim (old self).latest(name) is some(was)
    and (old self).calls_for(result, deal, was.through(last_day))
    and if result is :accepted {
      @holds.get(name) is some(hold)
        and hold.deal == deal
        and hold.held == (old self).forms(name) + [was.through(last_day)]
        and hold.if_signed == was.through(last_day)
    } else {
      identical(@holds, old @holds)
    }

  claim @only_holds_changed(old self, name)

  proof coexistence_lasts()
  current = @latest(name) else panic("can_change found the license")
  extended = current.through(last_day)
  outcome = @judge(deal, extended)
  if outcome is not :accepted { return outcome }

  edit hold = @holds.get_or_insert_by(name, () => untouched(deal, @signed[name]))
  hold.held.push(extended)
  hold.if_signed = extended
  :accepted
}

// Returns a deal's hold on a signed license that it's about to change.
fn untouched(deal: Text, signed: License) -> Hold {
  Hold { deal, held: [signed], if_signed: signed }
}

// Says whether the deal can have the license's rights, given all the other licenses.
fn Picture.judge(self, deal: Text, proposed: License) -> Outcome {
  claim @calls_for(result, deal, proposed)

  if @firm_clash(deal, proposed) is some(clash) { return :refused(:clash(clash)) }
  obstacles = @obstacles(deal, proposed)
  if obstacles.is_empty() { :accepted } else { :waits(obstacles) }
}

pub spec fn Picture.calls_for(self, outcome: Outcome, deal: Text, proposed: License) -> Bool {
  (outcome is :refused(_)) == @has_firm_clash(deal, proposed) and match outcome {
    :refused(refusal) => refusal is :clash(clash) and @rules_out(clash, deal, proposed)
    // It waits for all the deals that hold what it needs, and for no others.
    :waits(obstacles) => obstacles.size > 0
      and (every obstacle in obstacles { @backs(obstacle, deal, proposed) })
      and every _, hold in @holds {
        if blocks(hold, deal, proposed) {
          any obstacle in obstacles { obstacle.deal == hold.deal }
        }
      }
    :accepted => every _, hold in @holds { not blocks(hold, deal, proposed) }
  }
}

spec fn Picture.rules_out(self, clash: Clash, deal: Text, proposed: License) -> Bool {
  is_real(clash, proposed)
    and clash.rival.name != proposed.name
    and @firm_part(clash.rival.name, deal) == clash.rival
}

spec fn Picture.backs(self, obstacle: Obstacle, deal: Text, proposed: License) -> Bool {
  obstacle.deal != deal
    and obstacle.clash is some(clash)
    and is_real(clash, proposed)
    and @holds.get(clash.rival.name) is some(hold)
    and hold.deal == obstacle.deal
    and hold.held.has(clash.rival)
}

spec fn Picture.only_holds_changed(self, before: Picture, name: Text) -> Bool {
  @name == before.name and identical(@signed, before.signed) and every other: Text {
    other == name or @holds.get(other) == before.holds.get(other)
  }
}

fn Picture.firm_clash(self, deal: Text, proposed: License) -> Clash? {
  claim (result is not none) == @has_firm_clash(deal, proposed)
  claim if result is some(clash) { @rules_out(clash, deal, proposed) }

  for name, license in @signed {
    clash = proposed.clash_with(license) else continue
    if name != proposed.name and not @holds.has(name) { return clash }
  }

  for name, hold in @holds {
    if hold.deal != deal and not @signed.has(name) { continue }
    changed = hold.if_signed else continue
    clash = proposed.clash_with(changed) else continue
    if name == proposed.name { continue }
    if hold.deal == deal { return clash }

    // The days that another deal has added aren't firm, since it may never be signed.
    firm = changed.through(min(changed.last_day(), @signed[name].last_day()))
    if proposed.clash_with(firm) is some(firm_clash) { return firm_clash }
  }

  none
}

// Returns a clash for each license that another deal holds, and whose rights this one needs.
pub fn Picture.obstacles(self, deal: Text, proposed: License) -> List<Obstacle> {
  claim every obstacle in result { @backs(obstacle, deal, proposed) }
  claim every _, hold in @holds {
    if blocks(hold, deal, proposed) {
      any obstacle in result { obstacle.deal == hold.deal }
    }
  }

  var obstacles = List<Obstacle>()
  for _, hold in @holds {
    if hold.deal != deal and proposed.first_clash(hold.held) is some(clash) {
      obstacles.push(Obstacle { deal: hold.deal, clash })
    }
  }

  obstacles
}

// Returns the license with the changes that the deal which holds it has made so far.
pub fn Picture.latest(self, name: Text) -> read License? {
  hold = @holds.get(name) else return @signed.get(name)
  hold.if_signed
}

pub fn Picture.holder(self, name: Text) -> Str? { @holds.get(name)?.deal }

pub type NarrowingFault = widens | leaves_nothing

// Gives up some of a license's rights. That can't make a clash, so there's nothing to wait for.
pub fn Picture.narrow(edit self, deal: Text, name: Text, by: Narrowing) {
  require @can_change(deal, name)
  claim if succeeds { @still_holds(old self, deal, name) } else { identical(self, old self) }

  claim if (old self).latest(name) is some(was) {
    if widens(by, was.scope.granted) {
      fails :widens
    } else if leaves_nothing(by, was.scope) {
      fails :leaves_nothing
    } else {
      succeeds and @latest(name) is some(now) and is_narrowing_of(now, was, by)
    }
  }

  current = @latest(name) else panic("can_change found the license")
  scope = current.scope.narrowed(by) else fail NarrowingFault.widens
  if scope.is_empty() { fail NarrowingFault.leaves_nothing }
  @cut_down(deal, name, License { ..current, scope })
}

// True if the license has given up just what the narrowing asks for, and is otherwise as it was.
pub spec fn is_narrowing_of(now: License, was: License, by: Narrowing) -> Bool {
  now == License { ..was, scope: now.scope } and is_narrowed(now.scope, was.scope, by)
}

// Gives up all of a license's rights.
pub fn Picture.end(edit self, deal: Text, name: Text) {
  require @can_change(deal, name)
  claim @still_holds(old self, deal, name) and @latest(name) is none

  @cut_down(deal, name, none)
}

pub fn Picture.can_change(self, deal: Text, name: Text) -> Bool {
  @latest(name) is not none and (@holder(name) else deal) == deal
}

// True if the deal now holds all the rights that the license had before it gave any up.
spec fn Picture.still_holds(self, before: Picture, deal: Text, name: Text) -> Bool {
  @only_holds_changed(before, name)
    and @holds.get(name) is some(hold)
    and hold.deal == deal
    and hold.held == before.forms(name)
}

spec fn Picture.forms(self, name: Text) -> List<License> {
  if @holds.get(name) is some(hold) { return hold.held }
  if @signed.get(name) is some(license) { [license] } else { [] }
}

fn Picture.cut_down(edit self, deal: Text, name: Text, take changed: License?) {
  proved require @can_change(deal, name)
  proved require if changed is some(part) and @latest(name) is some(whole) {
    is_part_of(part, whole) and reaches_within(part.scope, whole.scope)
  }

  claim @still_holds(old self, deal, name) and @latest(name) == old changed

  proof coexistence_lasts()
  edit hold = @holds.get_or_insert_by(name, () => untouched(deal, @signed[name]))
  hold.if_signed = changed
}

// Makes all of the deal's changes to this picture, and releases its holds.
pub fn Picture.sign(edit self, deal: Text) {
  claim @released(old self, deal)
  claim every name: Text {
    @signed.get(name) == once_signed(old @signed, old @holds, deal, name)
  }

  proof coexistence_lasts()
  prove every _, hold in @holds {
    every license: License {
      if hold.if_signed is some(changed) and allows(hold, license) { can_coexist(changed, license) }
    }
  }

  prove every name, hold in @holds {
    every other: Text {
      if hold.deal == deal
          and other != name
          and hold.if_signed is some(changed)
          and once_signed(@signed, @holds, deal, other) is some(license) {
        can_coexist(changed, license)
      }
    }
  }

  apply_holds(edit @signed, @holds, deal)
  @holds.retain((_, hold) => hold.deal != deal)
}

pub spec fn once_signed(
  signed: Map<Text, License>,
  holds: Map<Text, Hold>,
  deal: Text,
  name: Text,
) -> License? {
  if holds.get(name) is some(hold) and hold.deal == deal {
    hold.if_signed
  } else {
    signed.get(name)
  }
}

fn apply_holds(edit signed: Map<Text, License>, holds: Map<Text, Hold>, deal: Text) {
  claim every name: Text {
    signed.get(name) == once_signed(old signed, holds, deal, name)
  }

  for name, hold in holds {
    if hold.deal != deal { continue }
    if hold.if_signed is some(changed) { signed[name] = changed } else { signed.swap_remove(name) }
  }
}

// Releases the deal's holds, and makes none of its changes.
pub fn Picture.release(edit self, deal: Text) {
  claim @released(old self, deal)
  claim identical(@signed, old @signed)

  proof coexistence_lasts()
  @holds.retain((_, hold) => hold.deal != deal)
}

// Does the same for many deals, in one pass.
pub fn Picture.release_all(edit self, deals: Set<Text>) {
  claim @released_all(old self, deals)

  proof coexistence_lasts()
  @holds.retain((_, hold) => not deals.has(hold.deal))
}

// True if these deals' holds are gone, and all else is as it was.
pub spec fn Picture.released_all(self, before: Picture, deals: Set<Text>) -> Bool {
  @name == before.name and identical(@signed, before.signed) and every name: Text {
    @holds.get(name) == unless_held_by(deals, before.holds.get(name))
  }
}

pub spec fn unless_held_by(deals: Set<Text>, hold: Hold?) -> Hold? {
  if hold is some(found) and deals.has(found.deal) { none } else { hold }
}

// True if the deal's holds are gone, and every other deal's are as they were.
pub spec fn Picture.released(self, before: Picture, deal: Text) -> Bool {
  @name == before.name and every name: Text {
    @holds.get(name)
      == if before.holds.get(name)?.deal == deal { none } else { before.holds.get(name) }
  }
}
