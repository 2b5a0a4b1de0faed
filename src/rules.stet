// What the register has to answer to each change, and what accepting one does. Only claims use
// these. They speak of all licenses by name, and don't rely on how the register finds them.
import ./license { License, can_coexist, has_same_terms, is_real }
import ./outcome { Obstacle, Outcome }
import ./picture { Hold, blocks, common_part, is_narrowing_of }
import ./register { Accepted, Change, Register }
import ./scope { Day, Narrowing, is_void, leaves_nothing, widens }

// True if this is the outcome that the rules give to the deal's change.
pub spec fn is_due(outcome: Outcome, register: Register, deal: Text, change: Change) -> Bool {
  opaque
  match change {
    :grant(license) => is_due_to_grant(outcome, register, deal, license)
    :narrow(name, by) => is_due_to_giving_up(outcome, register, deal, name, by)
    :end(name) => is_due_to_giving_up(outcome, register, deal, name, none)
    :extend(name, last_day) => is_due_to_extension(outcome, register, deal, name, last_day)
  }
}

spec fn is_due_to_grant(
  outcome: Outcome,
  register: Register,
  deal: Text,
  license: License,
) -> Bool {
  if is_void(license.scope) { return outcome is :refused(:covers_nothing) }

  if register.signed(license.name) is not none or register.hold(license.name) is not none {
    if register.hold(license.name) is some(hold)
        and hold.deal != deal
        and (register.signed(license.name) is none or hold.if_signed is none) {
      return waits_for_license(outcome, hold.deal)
    }

    return outcome is :refused(:name_taken)
  }

  is_due_to_rights(outcome, register, deal, license)
}

spec fn is_due_to_extension(
  outcome: Outcome,
  register: Register,
  deal: Text,
  name: Text,
  last_day: Day,
) -> Bool {
  if register.hold(name) is some(hold) and hold.deal != deal {
    return waits_for_license(outcome, hold.deal)
  }

  license = latest(register, name) else return outcome is :refused(:no_such_license)
  if last_day <= license.scope.granted.last_day {
    return outcome == :refused(:already_runs_through(license.scope.granted.last_day))
  }

  is_due_to_rights(outcome, register, deal, license.through(last_day))
}

// Returns the license that the deal's grant or extension asks for.
pub spec fn wanted(register: Register, deal: Text, change: Change) -> License? {
  match change {
    :grant(license) => license
    :extend(name, last_day) if register.hold(name)?.deal == deal =>
      latest(register, name)?.through(last_day)
    :extend(name, last_day) => register.signed(name)?.through(last_day)
    :narrow(_, _) | :end(_) => none
  }
}

// The license is a new one, or one that's been extended.
pub spec fn is_due_to_rights(
  outcome: Outcome,
  register: Register,
  deal: Text,
  license: License,
) -> Bool {
  opaque
  if has_firm_clash(register, deal, license) {
    return outcome is :refused(:clash(clash))
      and is_real(clash, license)
      and clash.rival.name != license.name
      and firm_part(register, clash.rival.name, deal) == clash.rival
  }

  if not is_blocked(register, deal, license) { return outcome is :accepted }

  outcome is :waits(obstacles)
    and (every obstacle in obstacles { is_in_the_way(obstacle, register, deal, license) })
    and every name: Text {
      if register.hold(name) is some(hold) and blocks(hold, deal, license) {
        any obstacle in obstacles { obstacle.deal == hold.deal }
      }
    }
}

// With no narrowing, the license is being ended.
spec fn is_due_to_giving_up(
  outcome: Outcome,
  register: Register,
  deal: Text,
  name: Text,
  narrowing: Narrowing?,
) -> Bool {
  if register.hold(name) is some(hold) and hold.deal != deal {
    return waits_for_license(outcome, hold.deal)
  }

  license = latest(register, name) else return outcome is :refused(:no_such_license)
  if narrowing is some(by) {
    if widens(by, license.scope.granted) { return outcome is :refused(:widens) }
    if leaves_nothing(by, license.scope) { return outcome is :refused(:covers_nothing) }
  }

  outcome is :accepted
}

spec fn waits_for_license(outcome: Outcome, holder: Text) -> Bool {
  outcome is :waits(obstacles) and obstacles == [Obstacle { deal: holder }]
}

// Returns the license as the deal that holds it has left it so far, or else as it's signed.
spec fn latest(register: Register, name: Text) -> License? {
  if register.hold(name) is some(hold) { hold.if_signed } else { register.signed(name) }
}

// Returns what `deal` can't have of the named license, whether or not the other deals are signed.
pub spec fn firm_part(register: Register, name: Text, deal: Text) -> License? {
  if register.hold(name) is some(hold) and hold.deal != deal {
    common_part(try register.signed(name), try hold.if_signed)
  } else {
    latest(register, name)
  }
}

pub spec fn has_firm_clash(register: Register, deal: Text, license: License) -> Bool {
  any name: Text {
    name != license.name
      and firm_part(register, name, deal) is some(rival)
      and not can_coexist(license, rival)
  }
}

pub spec fn is_blocked(register: Register, deal: Text, license: License) -> Bool {
  any name: Text {
    register.hold(name) is some(hold) and blocks(hold, deal, license)
  }
}

// True if the obstacle names another deal, and a right that it holds and the license needs.
spec fn is_in_the_way(
  obstacle: Obstacle,
  register: Register,
  deal: Text,
  license: License,
) -> Bool {
  obstacle.deal != deal
    and obstacle.clash is some(clash)
    and is_real(clash, license)
    and register.hold(clash.rival.name) is some(hold)
    and hold.deal == obstacle.deal
    and hold.held.has(clash.rival)
}

// True if the change has joined the deal's others and the deal holds its license, or if it wasn't
// accepted, nothing has changed.
pub spec fn is_recorded(
  after: Register,
  before: Register,
  deal: Text,
  change: Change,
  number: Int,
  is_accepted: Bool,
) -> Bool {
  name: Text = change.license_name()
  (every other: Text {
    (is_accepted and other == name) or after.hold(other) == before.hold(other)
  })
    and (every other: Text {
      after.accepted_by(other)
        == if is_accepted and other == deal {
          before.accepted_by(deal) + [Accepted { number, change }]
        } else {
          before.accepted_by(other)
        }
    })
    and if is_accepted {
      after.hold(name) is some(hold) and hold.deal == deal and is_held_for(hold, before, change)
    }
}

// The hold would sign what the change leaves of the license, and still has all that the license
// had.
spec fn is_held_for(hold: Hold, before: Register, change: Change) -> Bool {
  match change {
    :grant(license) => hold.held == [license] and hold.if_signed == license
    :end(name) => hold.held == forms(before, name) and hold.if_signed is none
    :narrow(name, by) => hold.held == forms(before, name)
      and hold.if_signed is some(now)
      and latest(before, name) is some(was)
      and is_narrowing_of(now, was, by)
    // An extension changes nothing but the last day, and only ever makes that later.
    :extend(name, last_day) => hold.if_signed is some(now)
      and hold.held == forms(before, name) + [now]
      and latest(before, name) is some(was)
      and has_same_terms(now, was)
      and was.scope.granted.last_day < now.scope.granted.last_day
      and now.scope.granted.last_day == last_day
  }
}

spec fn forms(register: Register, name: Text) -> List<License> {
  if register.hold(name) is some(hold) { return hold.held }
  if register.signed(name) is some(license) { [license] } else { [] }
}
