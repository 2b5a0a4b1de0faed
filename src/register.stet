// The licenses on all pictures, with the changes that unfinished deals have made to them.
import ./license { License, can_coexist }
import ./outcome { Obstacle, Outcome }
import ./picture { Hold, Picture, allows, blocks, once_signed, unless_held_by }
import ./rules { firm_part, is_due, is_due_to_rights, is_recorded, wanted }
import ./scope { Day, Narrowing }

pub type Change =
  | grant(License)
  | narrow(name: Text, Narrowing)
  | end(name: Text)
  | extend(name: Text, last_day: Day)

pub fn Change.license_name(self) -> Str {
  match self {
    :grant(license) => license.name
    :narrow(name, _) | :end(name) | :extend(name, _) => name
  }
}

// `number` orders the acceptances of all deals. That's the order of their holds, which decides
// which clash is named when there are several. Steps are numbered in the same series, so it also
// says whether a grant came before a step.
pub data Accepted { number: Int, change: Change }

pub type Register {
  pictures: Map<Text, Picture> = Map(),
  // By the name of each license that's signed or held.
  pub readonly picture_of: Map<Text, Text> = Map(),
  accepted: Map<Text, List<Accepted>> = Map(),  // By deal, in order.
}
  claim every name, rights in @pictures { rights.name == name }
  // `picture_of` lists exactly the licenses that there are, so no two have the same name.
  claim every name, picture in @picture_of {
    @pictures.get(picture) is some(rights) and rights.has(name)
  }
  claim every picture, rights in @pictures {
    every name: Text {
      if rights.has(name) { @picture_of.get(name) == picture }
    }
  }
  // A deal holds exactly the licenses that its accepted changes name.
  claim every name: Text {
    if @hold(name) is some(hold) { mentions(@accepted_by(hold.deal), name) }
  }
  claim every deal, changes in @accepted {
    every accepted in changes { @hold(accepted.change.license_name())?.deal == deal }
  }

spec fn mentions(changes: [Accepted], name: Text) -> Bool {
  any accepted in changes { accepted.change.license_name() == name }
}

// These three are all that a register holds. The claims use them, and the code doesn't.
pub spec fn Register.signed(self, name: Text) -> License? {
  rights = try @pictures.get(try @picture_of.get(name))
  rights.signed.get(name)
}

pub spec fn Register.hold(self, name: Text) -> Hold? {
  rights = try @pictures.get(try @picture_of.get(name))
  rights.holds.get(name)
}

pub spec fn Register.accepted_by(self, deal: Text) -> List<Accepted> { @accepted.get(deal) else [] }

pub spec fn Register.same_signed(self, before: Register) -> Bool {
  every name: Text { @signed(name) == before.signed(name) }
}

// True if the deal's holds and changes are gone, and every other deal's are as they were.
pub spec fn Register.released(self, before: Register, deal: Text) -> Bool {
  (every name: Text {
    @hold(name) == if before.hold(name)?.deal == deal { none } else { before.hold(name) }
  })
    and every other: Text {
      @accepted_by(other) == if other == deal { [] } else { before.accepted_by(other) }
    }
}

// True if each license that the deal held is signed as the deal left it, and no other has changed.
pub spec fn Register.has_signed(self, before: Register, deal: Text) -> Bool {
  every name: Text {
    @signed(name)
      == if before.hold(name) is some(hold) and hold.deal == deal {
        hold.if_signed
      } else {
        before.signed(name)
      }
  }
}

pub fn Register.new() -> Register {
  claim every name: Text { result.signed(name) is none and result.hold(name) is none }

  Register {}
}

// Returns the signed licenses, in order of picture and name.
pub fn Register.licenses(self) -> List<License> {
  claim every a in result {
    every b in result { a == b or can_coexist(a, b) }
  }

  claim every license in result { @signed(license.name) == license }
  claim every name: Text {
    if @signed(name) is some(license) { result.has(license) }
  }

  var licenses = List<License>()
  for _, rights in @pictures {
    invariant every license in licenses { @signed(license.name) == license }
    invariant every picture, done in @pictures {
      _rest.has(picture) or every _, license in done.signed { licenses.has(license) }
    }

    licenses.append(rights.signed.values())
  }

  licenses.sorted_by(license => (license.picture[..], license.name[..]))
}

// Returns the deal's accepted changes, in order.
pub fn Register.changes_of(self, deal: Text) -> List<Accepted> { @accepted.get(deal) else [] }

// Returns the forms in which a deal holds the named license.
pub fn Register.held_forms(self, name: Text) -> [License] {
  @pictures[@picture_of[name]].holds[name].held
}

// Decides on the deal's change. If it's accepted, it joins the deal's others, with this number.
pub fn Register.propose(edit self, deal: Text, change: Change, number: Int) -> Outcome {
  claim is_due(result, old self, deal, change)
  claim is_recorded(self, old self, deal, change, number, result is :accepted)
  claim @same_signed(old self)

  match change {
    :grant(license) => @grant(deal, license, number)
    :narrow(_, _) | :end(_) => @give_up(deal, change, number)
    :extend(name, last_day) => @extend(deal, name, last_day, number)
  }
}

// Returns the license that the deal's grant or extension asks for, if there is one. Another deal's
// change to that license doesn't count until it's signed.
pub fn Register.wanted_by(self, deal: Text, change: Change) -> License? {
  claim result == wanted(self, deal, change)

  match change {
    :grant(license) => license
    :extend(name, last_day) => {
      rights = try @picture_with(name)
      if rights.holder(name) == deal { return rights.latest(name)?.through(last_day) }
      rights.signed.get(name)?.through(last_day)
    }
    :narrow(_, _) | :end(_) => none
  }
}

// Returns the deal that's changing the named license.
pub fn Register.holder(self, name: Text) -> Str? { @picture_with(name)?.holder(name) }

// Returns the picture that has the named license, whether that's signed or held.
pub fn Register.picture_with(self, name: Text) -> read Picture? {
  @pictures[try @picture_of.get(name)]
}

// Some deal must have asked for a license on this picture.
pub fn Register.picture(self, picture: Text) -> read Picture { @pictures[picture] }

fn Register.grant(edit self, deal: Text, license: License, number: Int) -> Outcome {
  claim is_due(result, old self, deal, :grant(license))
  claim is_recorded(self, old self, deal, :grant(license), number, result is :accepted)
  claim @same_signed(old self)

  if license.scope.is_empty() { return :refused(:covers_nothing) }
  if @picture_of.get(license.name) is some(picture) {
    return name_in_use(@pictures[picture], deal, license.name)
  }

  edit rights = @pictures.get_or_insert(license.picture, Picture.new(license.picture))

  spec before = rights
  outcome = rights.grant(deal, license)
  proof outcome_is_due(outcome, old self, before, deal, license)
  if outcome is :accepted {
    @picture_of[license.name] = license.picture
    @accepted.get_or_insert(deal, []).push(Accepted { number, change: :grant(license) })
  }

  outcome
}

// The outcome that one picture gives for a license's rights is right for the whole register.
proof fn outcome_is_due(
  outcome: Outcome,
  register: Register,
  rights: Picture,
  deal: Text,
  license: License,
) {
  require rights.name == license.picture, rights.calls_for(outcome, deal, license)
  require if register.pictures.get(license.picture) is some(found) {
    identical(rights, found)
  } else {
    rights.signed.is_empty() and rights.holds.is_empty()
  }

  claim is_due_to_rights(outcome, register, deal, license)

  // This picture has the same licenses as the register does for it, and no others can clash.
  prove every name: Text {
    if rights.has(name) {
      register.hold(name) == rights.holds.get(name)
        and firm_part(register, name, deal) == rights.firm_part(name, deal)
    } else {
      (if register.hold(name) is some(hold) { allows(hold, license) })
        and (if firm_part(register, name, deal) is some(rival) { can_coexist(license, rival) })
    }
  }

  // Any one obstacle shows that the license is blocked.
  if outcome is :waits(obstacles) {
    prove obstacles[0].clash is some(clash)
      and register.hold(clash.rival.name) is some(hold)
      and blocks(hold, deal, license)
  }
}

// A name is worth waiting for only if another deal's outcome could free it.
fn name_in_use(rights: Picture, deal: Text, name: Text) -> Outcome {
  stays = rights.signed.has(name) and rights.latest(name) is not none
  if rights.holder(name) is some(holder) and holder != deal and not stays {
    return :waits([Obstacle { deal: holder }])
  }

  :refused(:name_taken)
}

// Returns the outcome for a deal that can't change the named license now.
fn bar_to_changing(rights: Picture, deal: Text, name: Text) -> Outcome? {
  if rights.holder(name) is some(holder) and holder != deal {
    return :waits([Obstacle { deal: holder }])
  }

  if rights.latest(name) is none { :refused(:no_such_license) } else { none }
}

fn Register.extend(edit self, deal: Text, name: Text, last_day: Day, number: Int) -> Outcome {
  claim is_due(result, old self, deal, :extend(name, last_day))
  claim is_recorded(self, old self, deal, :extend(name, last_day), number, result is :accepted)
  claim @same_signed(old self)

  picture = @picture_of.get(name) else return :refused(:no_such_license)
  edit rights = @pictures[picture]
  if bar_to_changing(rights, deal, name) is some(outcome) { return outcome }
  current = rights.latest(name) else panic("nothing bars changing the license")
  if last_day <= current.last_day() { return :refused(:already_runs_through(current.last_day())) }

  spec before = rights
  spec extended = current.through(last_day)
  outcome = rights.extend(deal, name, last_day)
  proof outcome_is_due(outcome, old self, before, deal, extended)
  if outcome is :accepted {
    @accepted.get_or_insert(deal, []).push(Accepted { number, change: :extend(name, last_day) })
  }

  outcome
}

// Narrows a license or ends it.
fn Register.give_up(edit self, deal: Text, change: Change, number: Int) -> Outcome {
  proved require change is :narrow(_, _) | :end(_)
  claim is_due(result, old self, deal, change)
  claim is_recorded(self, old self, deal, change, number, result is :accepted)
  claim @same_signed(old self)

  name: Text = change.license_name()
  picture = @picture_of.get(name) else return :refused(:no_such_license)
  edit rights = @pictures[picture]
  if bar_to_changing(rights, deal, name) is some(outcome) { return outcome }
  if change is :narrow(_, by) {
    rights.narrow(deal, name, by) catch fault {
      return match fault {
        :widens => :refused(:widens)
        :leaves_nothing => :refused(:covers_nothing)
      }
    }
  } else {
    rights.end(deal, name)
  }

  @accepted.get_or_insert(deal, []).push(Accepted { number, change })
  :accepted
}

// Signs all of the deal's accepted changes, and returns them.
pub fn Register.sign(edit self, deal: Text) -> List<Accepted> {
  claim @has_signed(old self, deal)
  claim @released(old self, deal)
  claim result == (old self).accepted_by(deal)

  @finish(deal, is_signed: true)
}

// Forgets all of the deal's changes.
pub fn Register.drop(edit self, deal: Text) {
  claim @same_signed(old self)
  claim @released(old self, deal)

  _ = @finish(deal, is_signed: false)
}

// Does the same for many deals, in one pass over all the licenses.
pub fn Register.drop_all(edit self, deals: Set<Text>) {
  claim @same_signed(old self)
  claim every name: Text { @hold(name) == unless_held_by(deals, (old self).hold(name)) }

  if deals.is_empty() { return }
  release_on_all(edit @pictures, deals)
  @picture_of.retain((name, picture) => @pictures[picture].has(name))
  @accepted.retain((deal, _) => not deals.has(deal))
  prove every name: Text {
    if (old @picture_of).get(name) is some(picture) {
      @pictures.get(picture) is some(rights)
        and @hold(name) == rights.holds.get(name)
        and @signed(name) == rights.signed.get(name)
    } else {
      @hold(name) is none and @signed(name) is none
    }
  }

  prove every name: Text { @hold(name) == unless_held_by(deals, (old self).hold(name)) }
}

fn release_on_all(edit pictures: Map<Text, Picture>, deals: Set<Text>) {
  claim every picture: Text { pictures.has(picture) == (old pictures).has(picture) }
  claim every picture, was in old pictures {
    pictures.get(picture) is some(now) and now.released_all(was, deals)
  }

  for _, edit rights in pictures { rights.release_all(deals) }
}

fn Register.finish(edit self, deal: Text, is_signed: Bool) -> List<Accepted> {
  claim if is_signed { @has_signed(old self, deal) } else { @same_signed(old self) }
  claim @released(old self, deal)
  claim result == (old self).accepted_by(deal)

  held = @pictures_held_by(deal)
  changes = @accepted.swap_remove(deal) else []
  finish_on(edit @pictures, held, deal, is_signed)
  prove every picture, rights in @pictures {
    (old @pictures).get(picture) is some(was) and is_finished(rights, was, deal, is_signed)
  }

  free_names(edit @picture_of, @pictures, changes)

  // A name is looked up on the same picture as before, or else that picture no longer has it.
  prove every name: Text {
    if (old @picture_of).get(name) is some(picture) {
      @pictures.get(picture) is some(rights)
        and @hold(name) == rights.holds.get(name)
        and @signed(name) == rights.signed.get(name)
    } else {
      @hold(name) is none and @signed(name) is none
    }
  }

  changes
}

fn finish_on(edit pictures: Map<Text, Picture>, held: Set<Text>, deal: Text, is_signed: Bool) {
  claim every picture: Text { pictures.has(picture) == (old pictures).has(picture) }
  claim every picture, was in old pictures {
    pictures.get(picture) is some(now)
      and if held.has(picture) {
        is_finished(now, was, deal, is_signed)
      } else {
        identical(now, was)
      }
  }

  for picture in held {
    invariant every other: Text { pictures.has(other) == (old pictures).has(other) }
    invariant every other, was in old pictures {
      pictures.get(other) is some(now)
        and if held.has(other) and not _rest.has(other) {
          is_finished(now, was, deal, is_signed)
        } else {
          identical(now, was)
        }
    }

    if is_signed { pictures[picture].sign(deal) } else { pictures[picture].release(deal) }
  }
}

spec fn is_finished(now: Picture, was: Picture, deal: Text, is_signed: Bool) -> Bool {
  now.released(was, deal) and every name: Text {
    now.signed.get(name)
      == if is_signed {
        once_signed(was.signed, was.holds, deal, name)
      } else {
        was.signed.get(name)
      }
  }
}

fn Register.pictures_held_by(self, deal: Text) -> Set<Text> {
  claim every picture, rights in @pictures {
    every _, hold in rights.holds { hold.deal != deal or result.has(picture) }
  }

  changes = @accepted.get(deal) else return Set()
  Set.of(changes.map(accepted => @picture_of[accepted.change.license_name()]))
}

// Frees the names of those licenses that no longer exist, now that their deal has finished.
fn free_names(edit picture_of: Map<Text, Text>, pictures: Map<Text, Picture>, changes: [Accepted]) {
  claim every name: Text {
    if mentions(changes, name) and is_gone(old picture_of, pictures, name) {
      not picture_of.has(name)
    } else {
      picture_of.get(name) == (old picture_of).get(name)
    }
  }

  for accepted in changes {
    name = accepted.change.license_name()
    if picture_of.get(name) is some(picture) and not pictures[picture].has(name) {
      picture_of.swap_remove(name)
    }
  }
}

spec fn is_gone(picture_of: Map<Text, Text>, pictures: Map<Text, Picture>, name: Text) -> Bool {
  picture_of.get(name) is some(picture)
    and pictures.get(picture) is some(rights)
    and not rights.has(name)
}
