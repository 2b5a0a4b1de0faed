// Puts the engine's decisions into words, and writes what's saved as a script would.
import shlex
import time
import ./command { Step }
import ./kept_deal { KeptDeal }
import ./license { Clash, License }
import ./news { News, names_real_rights }
import ./outcome { Obstacle, Refusal }
import ./register { Change }
import ./scope { Block, Day, Narrowing, Node, everything }
import ./trees { Branches, Trees }

// Returns one line, or for a wait, one for each deal that's waited for.
pub fn news_lines(deal: Str, news: News, trees: Trees) -> Text {
  proved require names_real_rights(news)

  match news {
    :accepted(change) => "{deal}: accepted {change_text(change)}\n"
    :waits(change, obstacles) => {
      var lines = "", named = Set<Text>()
      for obstacle in obstacles {
        if named.add(obstacle.deal) {
          lines.add("{deal}: waits for {obstacle.deal}: {obstacle_text(change, obstacle, trees)}\n")
        }
      }

      lines
    }
    :refused(change, refusal) => "{deal}: refused: {refusal_text(change, refusal, trees)}\n"
    :would_deadlock(change, obstacle) => {
      cause = obstacle_text(change, obstacle, trees)
      "{deal}: refused: {cause}, and waiting for {obstacle.deal} would deadlock\n"
    }
    :already_signed => "{deal}: refused: a deal of this name is already signed\n"
    :skipped(step) | :skipped_while_halted(step) => match step {
      :change(change) => "{deal}: skipped {change_text(change)}\n"
      :commit => "{deal}: skipped commit\n"
    }
    :signed(_) => "{deal}: signed\n"
    :aborted => "{deal}: aborted\n"
    :kept => "{deal}: kept\n"
    :skipped_keep => "{deal}: skipped keep\n"
    :resumed => "{deal}: resumed\n"
    :unfinished => "{deal}: unfinished, and so not signed\n"
  }
}

fn change_text(change: Change) -> Text {
  match change {
    :grant(license) => "grant {license.name}"
    :narrow(name, _) => "narrow {name}"
    :extend(name, _) => "extend {name}"
    :end(name) => "end {name}"
  }
}

fn refusal_text(change: Change, refusal: Refusal, trees: Trees) -> Text {
  name = change.license_name()
  match refusal {
    :clash(clash) => clash_text(name, clash, trees)
    :name_taken => "there is already a license named {name}"
    :no_such_license => "there is no license named {name}"
    :widens => "narrowing {name} can't move its bounds outward"
    :covers_nothing => "{name} would cover nothing"
    :already_runs_through(day) => "{name} already runs through {day_text(day)}"
  }
}

fn obstacle_text(change: Change, obstacle: Obstacle, trees: Trees) -> Text {
  clash = obstacle.clash else return "both deals change {change.license_name()}"
  clash_text(change.license_name(), clash, trees)
}

fn clash_text(name: Str, clash: Clash, trees: Trees) -> Text {
  use = trees.describe(:use, clash.right.use)
  place = trees.describe(:territory, clash.right.place)
  right = "{clash.rival.picture} for {use} in {place} on {day_text(clash.right.day)}"
  "{name} clashes with {clash.rival.name} over {right}"
}

fn day_text(day: Day) -> Text { "{time.Date.from_day_number(day)}" }

pub fn branches_text(branches: Branches) -> Text {
  names = "{branches.kind.name} {branches.names.join(", ")}"
  if branches.parent is some(parent) { "{names} under {parent}" } else { names }
}

// Returns the words that would follow `grant` to make this license as it is now.
pub fn license_text(license: License) -> Text {
  kind = if license.is_exclusive { "exclusive" } else { "nonexclusive" }
  granted = license.scope.granted
  var text = "{kind} {license.name} of {license.picture} to {shlex.quote(license.licensee)}"
  text.add(" in {names_of(granted.places)} for {names_of(granted.uses)}")
  text.add(" from {day_text(granted.first_day)} through {day_text(granted.last_day)}")
  for exception in license.scope.exceptions { text.add(exception_text(exception)) }
  text
}

fn exception_text(hole: Block) -> Text {
  // An exception needs a bound. Only a step that's yet to be refused can have this one.
  if hole == everything { return " except from {day_text(hole.first_day)}" }

  var text = " except"
  if hole.places != everything.places { text.add(" in {names_of(hole.places)}") }
  if hole.uses != everything.uses { text.add(" for {names_of(hole.uses)}") }
  if hole.first_day != everything.first_day { text.add(" from {day_text(hole.first_day)}") }
  if hole.last_day != everything.last_day { text.add(" through {day_text(hole.last_day)}") }
  text
}

fn names_of(nodes: [Node]) -> Text { nodes.map(node => node[node.size - 1]).join(", ") }

// Returns the kept deals in order of name, each with its status and then its steps.
pub fn kept_deals_lines(kept_deals: Map<Text, KeptDeal>) -> List<Text> {
  var lines = List<Text>()
  for deal in kept_deals.keys().sorted() {
    kept = kept_deals[deal]
    lines.push(match kept.status {
      :open => "{deal}: open"
      :waiting(awaited) => "{deal}: waits for {Set.of(awaited).keys().sorted().join(", ")}"
      :halted(refusal) => Text(refusal.trim_suffix("\n"))
    })

    for done in kept.accepted {
      lines.push("{deal}: accepted {step_text(:change(done.change))}")
    }

    for pending in kept.pending { lines.push("{deal}: pending {step_text(pending.step)}") }
  }

  lines
}

fn step_text(step: Step) -> Text {
  match step {
    :change(:grant(license)) => "grant {license_text(license)}"
    :change(:narrow(name, by)) => "narrow {name}{narrowing_text(by)}"
    :change(:extend(name, last_day)) => "extend {name} through {day_text(last_day)}"
    :change(:end(name)) => "end {name}"
    :commit => "commit"
  }
}

fn narrowing_text(by: Narrowing) -> Text {
  var text = ""
  if by.places is some(places) { text.add(" in {names_of(places)}") }
  if by.uses is some(uses) { text.add(" for {names_of(uses)}") }
  if by.first_day is some(day) { text.add(" from {day_text(day)}") }
  if by.last_day is some(day) { text.add(" through {day_text(day)}") }
  for exception in by.exceptions { text.add(exception_text(exception)) }
  text
}
