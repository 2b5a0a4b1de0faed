// The records of a store's log. Every record that a build has ever saved must still be readable.
import bytes { Bytes }
import ./kept_deal { Update }
import ./news { Event }
import ./register { Accepted, Change }
import ./trees { Branches }

pub const log_name = "deals"

// The log is two files, numbered 0 and 1.
pub fn half_of_log(folder: Path, half: Int) -> Path { "{folder}/{log_name}.{half}" }

pub type Record =
  | branches(Branches)
  | signing(name: Text, List<Accepted>)
  | update(name: Text, Update)  // To a kept deal.
  | tally_made  // Tells a store that has lost its tally from an older one that never had any.
  | older_signing(name: Text, List<Change>)  // Only older builds saved this, with no numbers.

pub Record is Bytes {
  is_saved = true
  update as "draft"
  older_signing as "deal"
}

// Returns the record that saves the event, if it needs one.
pub fn record_of(event: Event) -> Record? {
  claim if event is :deal(name, :signed(changes)) { result == :signing(name, changes) }
  claim if event is :update(name, update) { result == :update(name, update) }

  match event {
    :grew(branches) => :branches(branches)
    :deal(name, :signed(changes)) => :signing(name, changes)
    :deal(_, _) => none
    :update(name, update) => :update(name, update)
  }
}
