import ./samples { exclusive }
import ./scope { Right }

fn lines_for(news: News) -> Text { news_lines("bob", news, Trees.new()) }

fn clash_with(name: Str) -> Clash {
  Clash { rival: exclusive(name, 1, 9), right: Right { place: ["world"], use: ["print"], day: 3 } }
}

fn grant() -> Change { :grant(exclusive("b", 3, 4)) }

const clash_words = "b clashes with a over fox for print in world on 1970-01-04"

test "a refusal over rights names the picture, the use, the place and the day" {
  expect lines_for(:refused(grant(), :clash(clash_with("a")))) == "bob: refused: {clash_words}\n"
  expect lines_for(:would_deadlock(grant(), Obstacle { deal: "ann", clash: clash_with("a") }))
    == "bob: refused: {clash_words}, and waiting for ann would deadlock\n"
}

test "a wait names each deal once" {
  obstacles: List<Obstacle> = [
    Obstacle { deal: "ann", clash: clash_with("a") },
    Obstacle { deal: "cat" },
    Obstacle { deal: "ann", clash: clash_with("a2") },
  ]
  expect lines_for(:waits(grant(), obstacles))
    == "bob: waits for ann: {clash_words}\nbob: waits for cat: both deals change b\n"
}

test "the other refusals" {
  (refusal, words) = each(
    (Refusal.name_taken, "there is already a license named b"),
    (Refusal.no_such_license, "there is no license named b"),
    (Refusal.widens, "narrowing b can't move its bounds outward"),
    (Refusal.covers_nothing, "b would cover nothing"),
  )
  expect lines_for(:refused(grant(), refusal)) == "bob: refused: {words}\n"
}
