// Helpers that several modules' tests share. Their licenses differ only in their days.
import ./command { Command }
import ./license { License }
import ./register { Change }
import ./scope { Block, Day, Scope }

pub fn exclusive(name: Str, first_day: Day, last_day: Day) -> License {
  scope = Scope { granted: Block { places: [["world"]], uses: [["print"]], first_day, last_day } }
  License { name, picture: "fox", licensee: "Acme", is_exclusive: true, scope }
}

pub fn nonexclusive(name: Str, first_day: Day, last_day: Day) -> License {
  License { ..exclusive(name, first_day, last_day), is_exclusive: false }
}

pub fn change(deal: Str, step: Change) -> Command { :step(deal, :change(step)) }

pub fn grant(deal: Str, name: Str, first_day: Day, last_day: Day) -> Command {
  change(deal, :grant(exclusive(name, first_day, last_day)))
}

pub fn commit(deal: Str) -> Command { :step(deal, :commit) }

// Returns the message that the action fails with, if it does.
pub fn mistake_in<T, E: Shown>(action: fn() -> T fails E) -> Text? {
  _ = action() catch e { return "{e}" }
  none
}
