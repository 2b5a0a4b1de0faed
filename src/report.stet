// Puts the engine's decisions into words.
import time
import ./engine { News, Step }
import ./license { Clash }
import ./register { Change, Obstacle, Refusal }
import ./scope { Day }
import ./trees { Trees }

// Returns one line, or for a wait, one for each deal that's waited for.
pub fn news_lines(deal: Str, news: News, trees: Trees) -> Text {
  match news {
    :accepted(change) => "{deal}: accepted {change_text(change)}\n"
    :waits(change, obstacles) => {
      var lines = "", named = Set<Text>()
      for obstacle in obstacles {
        if named.add(obstacle.deal) {
          lines.add("{deal}: waits for {obstacle.deal}: {obstacle_text(change, obstacle, trees)}\n")
        }
      }

      lines
    }
    :refused(change, refusal) => "{deal}: refused: {refusal_text(change, refusal, trees)}\n"
    :would_deadlock(change, obstacle) => {
      cause = obstacle_text(change, obstacle, trees)
      "{deal}: refused: {cause}, and waiting for {obstacle.deal} would deadlock\n"
    }
    :already_signed => "{deal}: refused: a deal of this name is already signed\n"
    :skipped(:change(change)) => "{deal}: skipped {change_text(change)}\n"
    :skipped(:commit) => "{deal}: skipped commit\n"
    :signed(_) => "{deal}: signed\n"
    :aborted => "{deal}: aborted\n"
  }
}

fn change_text(change: Change) -> Text {
  match change {
    :grant(license) => "grant {license.name}"
    :narrow(name, _) => "narrow {name}"
    :end(name) => "end {name}"
  }
}

fn refusal_text(change: Change, refusal: Refusal, trees: Trees) -> Text {
  name = change.license_name()
  match refusal {
    :clash(clash) => clash_text(name, clash, trees)
    :name_taken => "there is already a license named {name}"
    :no_such_license => "there is no license named {name}"
    :widens => "narrowing {name} can't move its bounds outward"
    :covers_nothing => "{name} would cover nothing"
  }
}

fn obstacle_text(change: Change, obstacle: Obstacle, trees: Trees) -> Text {
  clash = obstacle.clash else return "both deals change {change.license_name()}"
  clash_text(change.license_name(), clash, trees)
}

fn clash_text(name: Str, clash: Clash, trees: Trees) -> Text {
  use = trees.describe(:use, clash.right.use)
  place = trees.describe(:territory, clash.right.place)
  right = "{clash.rival.picture} for {use} in {place} on {day_text(clash.right.day)}"
  "{name} clashes with {clash.rival.name} over {right}"
}

fn day_text(day: Day) -> Text { "{time.Date.from_day_number(day)}" }
