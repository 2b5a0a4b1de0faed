import ./command { Command }
import ./kept_deal { Pending }
import ./model { play_random_deals, play_random_waits, random_script }
import ./news { Event }
import ./record { record_of }
import ./register { Change }
import ./samples { change, commit, exclusive, grant }
import ./scope { Narrowing }

fn History.add(edit self, events: [Event]) {
  for record in events.filter_map(record_of) { expect @replay(bytes.encode(record)) }
}

// Adds a signing as an older build saved it, with nothing about the waits that it affects.
fn History.add_older_signing(edit self, deal: Text, changes: List<Change>) {
  expect @replay(bytes.encode(Record.older_signing(deal, changes)))
}

fn reopened(take history: History) -> Engine {
  history.finish()
  history.engine
}

// Returns what the store would hold after these commands, and their last one's events.
fn history_of(commands: [Command]) -> (History, List<Event>) {
  var engine = Engine.new(), history = History {}, events = List<Event>()
  for command in commands {
    events = engine.execute(command)
    history.add(events)
  }

  (history, events)
}

// A new run may number its steps differently, so this leaves the numbers out.
fn news_in(events: [Event]) -> List<Event> {
  events.filter(event => event is :deal(_, _)).map(event => match event {
    :deal(deal, :signed(all)) => :deal(deal, :signed(all.map(one => Accepted { ..one, number: 0 })))
    else => event
  })
}

fn answers_in(events: [Event]) -> List<Event> {
  news_in(events).filter(event => event is not :deal(_, :skipped(_)))
}

test "the log of concurrent deals replays, in the order of signing, to the same state" (seed: u64) {
  (engine, events) = play_random_deals(seed, [80])
  var history = History {}
  for record in events.filter_map(record_of) { expect history.replay(bytes.encode(record)) }

  expect history.engine.register.licenses() == engine.register.licenses()
  expect history.engine.signed_deals.keys() == engine.signed_deals.keys()
  expect history.engine.trees.branches() == engine.trees.branches()
}

test "a record that would make rights overlap, or that can't be read, isn't replayed" {
  var history = History {}
  expect history.replay(bytes.encode(Record.older_signing("ann", [:grant(exclusive("a", 1, 5))])))
  expect not history.replay(bytes.encode(Record.older_signing("bob", [
    :grant(exclusive("b", 5, 9)),
  ])))
  expect not history.replay("not a record")
}

test "where every deal is kept, a new run between any two lines changes no answer" (seed: u64) {
  check_new_runs(random_script(seed, 150))
}

test "a new run changes no answer among many waits" (seed: u64) {
  check_new_runs(play_random_waits(seed).0)
}

fn check_new_runs(script: [Command]) {
  var steady = Engine.new(), stopping = Engine.new(), history = History {}
  for command in script {
    // A deal that was refused before it was kept isn't remembered, so leave out its skipped lines.
    if command.deal_name() is some(deal) and command is not :begin(_) {
      if not steady.open_deals().has(deal) { continue }
    }

    if steady.open_deals() == history.kept_deals.keys().sorted() {
      expect stopping.execute(:end_run) == []
      stopping = reopened(history)
      expect stopping.execute(:start_run) == []
    }

    events = stopping.execute(command)
    expect news_in(events) == news_in(steady.execute(command))
    history.add(events)
  }
}

test "after a crash at any record the store opens, and kept deals go on as they would have" (
  seed: u64,
) {
  check_crashes(random_script(seed, 80))
}

test "a crash at any record changes no answer among many waits" (seed: u64) {
  check_crashes(play_random_waits(seed).0)
}

fn check_crashes(script: [Command]) {
  var engine = Engine.new(), history = History {}
  for command in script {
    all_are_kept = engine.open_deals() == history.kept_deals.keys().sorted()
    events = engine.execute(command)
    for at, event in events {
      if record_of(event) is none { continue }
      history.add([event])
      var next_run = reopened(history)
      rest = next_run.execute(:start_run)
      if all_are_kept { expect answers_in(rest) == answers_in(events[at + 1..]) }
    }
  }
}

test "a new run names clashes in the order of their grants, and not that of their keeping" {
  commands: List<Command> = [
    :begin("ann"),
    :begin("bob"),
    :begin("cat"),
    grant("ann", "a", 1, 1),
    grant("bob", "b", 2, 2),
    grant("ann", "a2", 3, 3),
    :keep("bob"),
    :keep("ann"),
    :keep("cat"),
  ]
  last = each(grant("cat", "c", 1, 2), grant("cat", "c", 2, 3))
  var engine = reopened(history_of(commands).0)
  expect news_in(engine.execute(last)) == news_in(history_of(commands + [last]).1)
}

test "a wait for a deal that's gone doesn't count toward a deadlock in a new run" {
  // Bob's wait for ann and cat ends when cat is aborted, and then ann is the first to wait again.
  (history, events) = history_of([
    :begin("ann"),
    :begin("bob"),
    :begin("cat"),
    :keep("ann"),
    :keep("bob"),
    grant("ann", "a", 1, 1),
    grant("cat", "c", 2, 2),
    grant("bob", "b", 3, 3),
    grant("ann", "a2", 2, 2),
    grant("ann", "a3", 3, 3),
    grant("bob", "b2", 1, 2),
    :abort("cat"),
  ])
  expect news_in(events).last() is some(:deal("bob", :would_deadlock(_, _)))
  var engine = reopened(history)
  expect engine.execute(:start_run) == [] and engine.is_waiting("ann")
}

test "a kept deal whose rights overlap a signed deal's, or that's out of order, is refused" {
  accepted = Accepted { number: 1, change: :grant(exclusive("b", 5, 9)) }
  var history = History {}
  expect not history.replay(bytes.encode(Record.update("bob", :resumed)))
  expect history.replay(bytes.encode(Record.update("bob", :kept(KeptDeal {
    accepted: [accepted],
  }))))

  expect history.replay(bytes.encode(Record.older_signing("ann", [:grant(exclusive("a", 1, 5))])))
  expect history.finish() fails error.Error { .. }
}

test "a new run tries a waiting step again if just one of the deals that it waits for is gone" {
  (history, _) = history_of([
    :begin("ann"),
    :begin("bob"),
    :begin("cat"),
    grant("ann", "a", 1, 1),
    grant("bob", "b", 2, 2),
    grant("cat", "c", 1, 2),
    :keep("ann"),
    :keep("cat"),
  ])
  var engine = reopened(history)
  expect news_in(engine.execute(:start_run)) is [:deal("cat", :waits(_, obstacles))]
    and obstacles.map(obstacle => obstacle.deal) == ["ann"]
}

// Returns a history in which ann waits for bob to extend `a`, which has days 1 and 2, through 9.
fn waiting_renewal() -> History {
  history_of([
    :begin("first"),
    grant("first", "a", 1, 2),
    commit("first"),
    :begin("bob"),
    :keep("bob"),
    grant("bob", "b", 8, 8),
    :begin("ann"),
    :keep("ann"),
    change("ann", :extend("a", 9)),
  ]).0
}

test "a saved wait whose clash is gone is answered as the next run begins" {
  var history = waiting_renewal()
  history.add_older_signing("trim", [:end("a")])
  var engine = reopened(history)
  expect news_in(engine.execute(:start_run))
    == [:deal("ann", :refused(:extend("a", 9), :no_such_license))]
}

test "a saved wait whose step must be refused is answered as the next run begins" {
  var history = waiting_renewal()
  history.add_older_signing("cat", [:grant(exclusive("c", 4, 6))])

  // A deal may since have begun to change the license, and still leave it some of those days.
  if each(true, false) {
    narrowing = Accepted { number: 99, change: :narrow("c", Narrowing { last_day: 4 }) }
    (deal, update) = each(
      ("bob", Update.accepted(narrowing)),
      ("dan", Update.kept(KeptDeal { accepted: [narrowing] })),
    )
    history.add([:update(deal, update)])
  }

  var engine = reopened(history)
  expect news_in(engine.execute(:start_run)) is [:deal("ann", :refused(_, :clash(clash)))]
    and clash.rival.name == "c"
}

test "a saved extension is refused as the next run begins, if its license now runs that far" {
  var history = waiting_renewal()
  without_bobs_day = Narrowing { exceptions: [exclusive("b", 8, 8).scope.granted] }
  history.add_older_signing("cat", [:narrow("a", without_bobs_day), :extend("a", 9)])
  var engine = reopened(history)
  expect news_in(engine.execute(:start_run))
    == [:deal("ann", :refused(:extend("a", 9), :already_runs_through(9)))]
}

test "an older build's step doesn't change a license that was signed after the step was saved" {
  var history = waiting_renewal()
  history.add_older_signing("trim", [:end("a")])
  history.add_older_signing("other", [:grant(exclusive("a", each(1, 4), 4))])

  // The older build may have tried the step again, and had it wait once more.
  pending = history.kept_deals["ann"].pending[0]
  if each(true, false) { history.add([:update("ann", :waits(pending, ["bob"]))]) }

  var engine = reopened(history)
  expect news_in(engine.execute(:start_run))
    == [:deal("ann", :refused(:extend("a", 9), :no_such_license))]

  _ = engine.execute(:resume("ann"))
  expect news_in(engine.execute(change("ann", :end("a")))) == [:deal("ann", :accepted(:end("a")))]
}

test "an older build's step still changes a license that was signed before the step was saved" {
  var history = waiting_renewal()
  history.add_older_signing("cat", [:grant(exclusive("c", 20, 20))])
  history.add([:update("ann", :queued(Pending { number: 99, step: :change(:end("c")) }))])
  var engine = reopened(history)
  expect engine.execute(:start_run) == []
  expect news_in(engine.execute(:abort("bob"))) == [
    :deal("bob", :aborted),
    :deal("ann", :accepted(:extend("a", 9))),
    :deal("ann", :accepted(:end("c"))),
  ]
}
