// The licenses on all pictures, with the changes that unfinished deals have made to them.
import ./license { Clash, License, can_coexist }
import ./picture { Picture }
import ./scope { Narrowing }

pub type Change = grant(License) | narrow(name: Text, Narrowing) | end(name: Text)

pub fn Change.license_name(self) -> Str {
  match self {
    :grant(license) => license.name
    :narrow(name, _) | :end(name) => name
  }
}

// An unfinished deal that's in a change's way. With no clash, it's changing the same license.
pub data Obstacle { deal: Text, clash: Clash? = none }

pub type Refusal = clash(Clash) | name_taken | no_such_license | widens | covers_nothing

pub type Outcome = accepted | waits(List<Obstacle>) | refused(Refusal)

pub type Register {
  pictures: Map<Text, Picture> = Map(),
  picture_of: Map<Text, Text> = Map(),      // By the name of each license that's signed or held.
  drafts: Map<Text, List<Change>> = Map(),  // By deal: the changes that were accepted.
}
  claim every name, rights in @pictures { rights.name == name }

pub fn Register.new() -> Register { Register {} }

spec fn Register.signed(self, picture: Text, name: Text) -> License? {
  rights = try @pictures.get(picture)
  rights.signed.get(name)
}

spec fn Register.same_signed(self, before: Register) -> Bool {
  every picture: Text {
    every name: Text { @signed(picture, name) == before.signed(picture, name) }
  }
}

// Returns the signed licenses, in order of picture and name.
pub fn Register.licenses(self) -> List<License> {
  claim every a in result {
    every b in result { a == b or can_coexist(a, b) }
  }

  var licenses = List<License>()
  for _, rights in @pictures {
    invariant every license in licenses { @signed(license.picture, license.name) == license }

    licenses.append(rights.signed.values())
  }

  licenses.sorted_by(license => (license.picture[..], license.name[..]))
}

// Adds a change to the deal's draft, if it's accepted.
pub fn Register.propose(edit self, deal: Text, change: Change) -> Outcome {
  claim @same_signed(old self)

  outcome = match change {
    :grant(license) => @grant(deal, license)
    :narrow(name, by) => @give_up(deal, name, by)
    :end(name) => @give_up(deal, name, none)
  }

  if outcome is :accepted { @drafts.get_or_insert(deal, []).push(change) }
  outcome
}

fn Register.grant(edit self, deal: Text, license: License) -> Outcome {
  claim @same_signed(old self)

  if license.scope.is_empty() { return :refused(:covers_nothing) }
  if @picture_of.get(license.name) is some(picture) {
    return name_in_use(@pictures[picture], deal, license.name)
  }

  edit rights = @pictures.get_or_insert(license.picture, Picture.new(license.picture))
  match rights.grant(deal, license) {
    :refused(clash) => :refused(:clash(clash))
    :waits(blockers) => :waits(blockers.map(by => Obstacle { deal: by.deal, clash: by.clash }))
    :accepted => {
      @picture_of[license.name] = license.picture
      :accepted
    }
  }
}

// A name is worth waiting for only if another deal's outcome could free it.
fn name_in_use(rights: Picture, deal: Text, name: Text) -> Outcome {
  stays = rights.signed.has(name) and rights.latest(name) is not none
  if rights.holder(name) is some(holder) and holder != deal and not stays {
    return :waits([Obstacle { deal: holder }])
  }

  :refused(:name_taken)
}

// Narrows a license, or with no narrowing, ends it.
fn Register.give_up(edit self, deal: Text, name: Text, narrowing: read Narrowing?) -> Outcome {
  claim @same_signed(old self)

  picture = @picture_of.get(name) else return :refused(:no_such_license)
  edit rights = @pictures[picture]
  if rights.holder(name) is some(holder) and holder != deal {
    return :waits([Obstacle { deal: holder }])
  }

  if rights.latest(name) is none { return :refused(:no_such_license) }
  by = narrowing else {
    rights.end(deal, name)
    return :accepted
  }

  rights.narrow(deal, name, by) catch fault {
    return match fault {
      :widens => :refused(:widens)
      :leaves_nothing => :refused(:covers_nothing)
    }
  }

  :accepted
}

// Signs all of the deal's accepted changes, and returns them.
pub fn Register.sign(edit self, deal: Text) -> List<Change> {
  changes = @drafts.swap_remove(deal) else []
  for picture in @pictures_changed_by(changes) { @pictures[picture].sign(deal) }
  @free_names(changes)
  changes
}

// Forgets all of the deal's changes.
pub fn Register.drop(edit self, deal: Text) {
  claim @same_signed(old self)

  changes = @drafts.swap_remove(deal) else []
  for picture in @pictures_changed_by(changes) { @pictures[picture].release(deal) }
  @free_names(changes)
}

fn Register.pictures_changed_by(self, changes: [Change]) -> Set<Text> {
  Set.of(changes.map(change => @picture_of[change.license_name()]))
}

// Frees the names of those licenses that no longer exist, now that their deal has finished.
fn Register.free_names(edit self, changes: [Change]) {
  for change in changes {
    name = change.license_name()
    if @picture_of.get(name) is some(picture) and not @pictures[picture].has(name) {
      @picture_of.swap_remove(name)
    }
  }
}
