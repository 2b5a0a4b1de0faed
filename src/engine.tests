import ./model { play_random_deals, play_random_renewal, play_random_waits }
import ./samples { commit, exclusive, grant }

// Returns an engine on which ann holds days 1 to 5, bob holds 6 to 9, and cat and dan are open.
fn busy_engine() -> Engine {
  var engine = Engine.new()
  for deal in ["ann", "bob", "cat", "dan"] { _ = engine.execute(:begin(deal)) }
  expect engine.outline(grant("ann", "a", 1, 5)) == "ann accepted"
  expect engine.outline(grant("bob", "b", 6, 9)) == "bob accepted"
  engine
}

fn Engine.outline(edit self, command: Command) -> Text {
  lines = @execute(command).filter_map(event => match event {
    :update(_, _) => none
    :grew(_) => "grew"
    :deal(deal, :accepted(_)) => "{deal} accepted"
    :deal(deal, :waits(_, _)) => "{deal} waits"
    :deal(deal, :refused(_, _) | :already_signed) => "{deal} refused"
    :deal(deal, :would_deadlock(_, _)) => "{deal} would deadlock"
    :deal(deal, :kept) => "{deal} kept"
    :deal(deal, :resumed) => "{deal} resumed"
    :deal(deal, :skipped(_) | :skipped_while_halted(_) | :skipped_keep) => "{deal} skipped"
    :deal(deal, :signed(_)) => "{deal} signed"
    :deal(deal, :aborted) => "{deal} aborted"
    :deal(deal, :unfinished) => "{deal} unfinished"
  })

  lines.join(", ")
}

test "a waiting deal's later steps queue behind it, until the outcome that it waits for" {
  var engine = busy_engine()
  expect engine.outline(grant("cat", "c", 5, 5)) == "cat waits"
  expect engine.outline(commit("cat")) == ""
  if each(true, false) {
    expect engine.outline(:abort("ann")) == "ann aborted, cat accepted, cat signed"
  } else {
    expect engine.outline(commit("ann")) == "ann signed, cat refused, cat skipped"
  }

  expect engine.open_deals() == ["bob", "dan"]
}

test "the deal that would close a circle is refused, which lets the other go on" {
  var engine = busy_engine()
  expect engine.outline(grant("ann", "a2", 6, 6)) == "ann waits"
  expect engine.outline(grant("bob", "b2", 5, 5)) == "bob would deadlock, ann accepted"
  expect engine.outline(commit("bob")) == "bob skipped"
}

test "of the steps that can go on, the earliest goes first" {
  var engine = busy_engine()
  expect engine.outline(grant("dan", "d", 1, 1)) == "dan waits"
  expect engine.outline(grant("cat", "c", 2, 2)) == "cat waits"
  expect engine.outline(grant("dan", "d2", 2, 2)) == ""
  expect engine.outline(:abort("ann")) == "ann aborted, dan accepted, cat accepted, dan waits"
}

test "an abort ends a wait at once" {
  var engine = busy_engine()
  expect engine.outline(grant("cat", "c", 5, 5)) == "cat waits"
  expect engine.outline(:abort("cat")) == "cat aborted, cat skipped"
  expect engine.outline(:abort("ann")) == "ann aborted"
}

test "at a script's end, the open deals are dropped together, with their holds and waits" {
  var engine = busy_engine()
  expect engine.outline(grant("cat", "c", 5, 5)) == "cat waits"
  expect engine.outline(commit("cat")) == ""
  expect engine.outline(:end_run)
    == "ann unfinished, bob unfinished, cat unfinished, dan unfinished"

  expect engine.outline(:begin("cat")) == ""
  expect engine.outline(grant("cat", "a", 1, 9)) == "cat accepted"
}

test "a kept deal that would deadlock keeps its rights, and those who wait for it" {
  var engine = busy_engine()
  expect engine.outline(:keep("bob")) == "bob kept"
  expect engine.outline(grant("ann", "a2", 6, 6)) == "ann waits"
  expect engine.outline(grant("bob", "b2", 5, 5)) == "bob would deadlock"
  expect engine.outline(:keep("bob")) == "bob kept"
  expect engine.outline(commit("bob")) == "bob skipped"
  expect engine.execute(:begin("bob")) fails Misuse.already_open("bob")

  if each(true, false) {
    expect engine.outline(:abort("bob")) == "bob aborted, ann accepted"
  } else {
    expect engine.outline(:resume("bob")) == "bob resumed"
    expect engine.outline(commit("bob")) == "bob signed, ann refused"
  }
}

test "a signed deal's name can't be used again, but a refused one's can" {
  var engine = busy_engine()
  expect engine.outline(commit("ann")) == "ann signed"
  expect engine.outline(:begin("ann")) == "ann refused"
  expect engine.outline(grant("ann", "a2", 20, 20)) == "ann skipped"

  expect engine.outline(grant("cat", "c", 5, 5)) == "cat refused"
  expect engine.outline(:begin("cat")) == ""
  expect engine.outline(grant("cat", "c", 20, 20)) == "cat accepted"
}

test "commands that don't fit are turned away" {
  var engine = busy_engine()
  expect engine.execute(:begin("ann")) fails Misuse.already_open("ann")
  expect engine.execute(each(commit("eve"), :abort("eve"), :keep("eve"))) fails Misuse.not_open(
    "eve"
  )

  expect engine.outline(grant("cat", "c", 5, 5)) == "cat waits"
  expect engine.outline(commit("cat")) == ""
  expect engine.execute(grant("cat", "c2", 20, 20)) fails Misuse.after_commit("cat")
}

test "a saved deal that fails its checks leaves no hold behind" {
  var engine = Engine.new()
  expect not engine.restore_signed_deal("ann", [
    Accepted { number: 1, change: :grant(exclusive("a", 1, 5)) },
    Accepted { number: 2, change: :end("unknown") },
  ])
  expect engine.restore_signed_deal("bob", [
    Accepted { number: 3, change: :grant(exclusive("b", 1, 5)) },
  ])
}

test "every decision on random concurrent deals follows the spec" (seed: u64) {
  _ = play_random_deals(seed, [80])
}

test "random deals reach each kind of decision" {
  set_time_limit(120s)
  var news = List<News>(), signed_after_refusal = 0
  for seed in 0..400 {
    (_, events) = play_random_deals(u64(seed), [80])
    news += events.filter_map(event => if event is :deal(_, told) { told } else { none })

    var refused = Set<Text>()
    for event in events {
      if event is :deal(deal, :refused(_, _)) { refused.add(deal) }
      if event is :deal(deal, :signed(_)) and refused.has(deal) { signed_after_refusal += 1 }
    }
  }

  expect signed_after_refusal >= 20 and news.count(told => told is :already_signed) >= 20
  expect news.count(told => told is :accepted(:narrow(_, _))) >= 20
  expect news.count(told => told is :waits(:grant(_), all) and all.size > 1) >= 5
  expect news.count(told => told is :refused(_, :clash(_))) >= 20
  expect news.count(told => told is :refused(_, :clash(at)) and at.right.place.has("paris")) >= 5
  expect news.count(told => told is :would_deadlock(_, cause) and cause.clash is not none) >= 5
  expect news.count(told => told is :signed(changes) and changes.size > 1) >= 20
  expect news.count(told => told is :signed(all) and all.any(one => one.change is :narrow(_, _)))
    >= 20
  expect news.count(told => told is :signed(all) and all.any(one => one.change is :end(_))) >= 20
}

test "random deals reach each kind of answer to an extension" {
  set_time_limit(120s)
  var news = List<News>()
  for seed in 0..400 {
    (_, events) = play_random_deals(u64(seed), [80])
    news += events.filter_map(event => if event is :deal(_, told) { told } else { none })
  }

  expect news.count(told => told is :signed(all) and all.any(one => one.change is :extend(_, _)))
    >= 20
  expect news.count(told => told is :refused(_, :already_runs_through(_))) >= 20
  expect news.count(told => told is :refused(:extend(_, _), :clash(_))) >= 20
  expect news.count(told => told is :waits(:extend(_, _), all) and all[0].clash is not none) >= 5
  expect news.count(told => told is :would_deadlock(:extend(_, _), _)) >= 5
}

test "rivals get just what a license has never had, however it's narrowed and extended" (
  seed: u64,
) {
  play_random_renewal(seed)
}

test "random deals, many of them kept, follow the spec over several runs" (seed: u64) {
  _ = play_random_deals(seed, [30, 0, 10, 10, 5, 5, 20, 20], has_keeps: true)
}

test "random kept deals reach each kind of update" {
  set_time_limit(120s)
  var events = List<Event>()
  for seed in 0..800 {
    events += play_random_deals(u64(seed), [30, 10, 10, 30], has_keeps: true).1
  }

  updates = events.filter_map(event => if event is :update(_, update) { update } else { none })

  expect updates.count(update => update is :kept(kept) and kept.accepted.size > 0) >= 20
  expect updates.count(update => update is :kept(kept) and kept.pending.size > 0) >= 5
  expect updates.count(update => update is :queued(_)) >= 20
  expect updates.count(update => update is :waits(_, deals) and Set.of(deals).size > 1) >= 5
  expect updates.count(update => update is :halted(line) and line.contains("deadlock")) >= 5
  expect updates.count(update => update is :resumed) >= 20
  expect updates.count(update => update is :aborted) >= 20
  expect events.count(event => event is :deal(_, :skipped_while_halted(:commit))) >= 5
  expect events.count(event => event is :deal(_, :skipped_keep)) >= 5
  expect events.count(event => event is :deal(_, :unfinished)) >= 20
}

test "whatever is signed around them, steps wait for just as long as they need to" (seed: u64) {
  _ = play_random_waits(seed)
}

// Returns the answers that woken steps got right after the signing of a deal that they didn't wait
// for, in many random runs.
fn answers_after_other_signings() -> List<News> {
  var answers = List<News>()
  for seed in 0..500 {
    var awaited = Map<Text, List<Text>>(), signer: Text? = none
    for event in play_random_waits(u64(seed)).1 {
      :deal(deal, news) = event else continue
      if news is :kept | :skipped(_) { continue }
      if awaited.swap_remove(deal) is some(others) and signer is some(last) {
        if not others.has(last) { answers.push(news) }
      }

      if news is :waits(_, obstacles) { awaited[deal] = obstacles.map(obstacle => obstacle.deal) }
      signer = if news is :signed(_) { deal } else { none }
    }
  }

  answers
}

test "random signings wake steps to each kind of answer" {
  set_time_limit(120s)
  answers = answers_after_other_signings()
  expect answers.count(told => told is :accepted(:extend(_, _))) >= 5
  expect answers.count(told => told is :waits(:extend(_, _), _)) >= 5
  expect answers.count(told => told is :refused(:extend(_, _), :no_such_license)) >= 5
  expect answers.count(told => told is :refused(:extend(_, _), :clash(_))) >= 5
  expect answers.count(told => told is :refused(:grant(_), :clash(_))) >= 5
  expect answers.count(told => told is :refused(:grant(_), :name_taken)) >= 5
  expect answers.count(told => told is :waits(_, all) and all[0].clash is none) >= 5
}
