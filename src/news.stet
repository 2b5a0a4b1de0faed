// What the engine says has happened, for the store to save and the command to print.
import ./command { Step }
import ./kept_deal { Update }
import ./license { Clash, is_real }
import ./outcome { Obstacle, Refusal }
import ./register { Accepted, Change }
import ./scope { covers }
import ./trees { Branches }

pub type Event =
  | grew(Branches)
  | deal(name: Text, News)
  | update(name: Text, Update)  // To what's saved of a kept deal. It isn't printed.

pub type News =
  | accepted(Change)
  | waits(Change, List<Obstacle>)
  | refused(Change, Refusal)
  | would_deadlock(Change, Obstacle)
  | already_signed  // A deal began with the name of a signed one, and so is refused.
  | skipped(Step)   // The deal was refused or aborted before it got to this step.
  | signed(List<Accepted>)
  | aborted
  | unfinished  // The script ended first, so the deal is dropped.
  | kept
  | skipped_keep
  | skipped_while_halted(Step)
  | resumed

// True if both licenses really cover the place, use and day of each clash in the news. An
// extension's news has only the rival's terms, so `Engine.has_answered` says the rest.
pub spec fn names_real_rights(news: News) -> Bool {
  match news {
    :refused(change, :clash(clash)) => is_real_for(clash, change)
    :would_deadlock(change, cause) => is_real_for(cause.clash, change)
    :waits(change, obstacles) => every obstacle in obstacles { is_real_for(obstacle.clash, change) }
    :accepted(_) | :refused(_, _) | :already_signed | :skipped(_) | :signed(_) | :aborted => true
    :unfinished | :kept | :skipped_keep | :skipped_while_halted(_) | :resumed => true
  }
}

pub spec fn is_real_for(clash: Clash?, change: Change) -> Bool {
  found = clash else return true
  match change {
    :grant(license) => is_real(found, license)
    :extend(_, last_day) => covers(found.rival.scope, found.right) and found.right.day <= last_day
    :narrow(_, _) | :end(_) => false
  }
}

pub spec fn name_real_rights(events: [Event]) -> Bool {
  every event in events {
    if event is :deal(_, news) { names_real_rights(news) }
  }
}
