// Licenses for tests, which differ only in their days.
import ./license { License }
import ./scope { Block, Day, Scope }

pub fn exclusive(name: Str, first_day: Day, last_day: Day) -> License {
  scope = Scope { granted: Block { places: [["world"]], uses: [["print"]], first_day, last_day } }
  License { name, picture: "fox", licensee: "Acme", is_exclusive: true, scope }
}

pub fn nonexclusive(name: Str, first_day: Day, last_day: Day) -> License {
  License { ..exclusive(name, first_day, last_day), is_exclusive: false }
}
