import system { FakeDisk, FakeLog }
import ./model { play_random_deals }
import ./license { License }
import ./samples { exclusive }

with Fs, Disk, FileInfo, FileControl = FakeDisk.new(), Log = FakeLog.new()

test "the log of concurrent deals replays, in the order of signing, to the same state" (seed: u64) {
  (engine, events) = play_random_deals(seed, [80])
  var reopened = History {}
  for record in events.filter_map(record_of) { expect reopened.replay(bytes.encode(record)) }

  expect reopened.engine.register.licenses() == engine.register.licenses()
  expect reopened.engine.signed_deals.keys() == engine.signed_deals.keys()
  expect reopened.engine.trees.branches() == engine.trees.branches()
}

test "random deals go on by the same rules in a store that's opened again" (seed: u64) {
  _ = play_random_deals(seed, [50, 0, 40, 40])
}

test "a record that would make rights overlap, or that can't be read, isn't replayed" {
  var history = History {}
  expect history.replay(bytes.encode(Record.deal("ann", [:grant(exclusive("a", 1, 5))])))
  expect not history.replay(bytes.encode(Record.deal("bob", [:grant(exclusive("b", 5, 9))])))
  expect not history.replay("not a record")
}

fn write_log_without_tally(record: Record) {
  var log = wal.open_blocking("s", log_name, _ => true)
  log.append(bytes.encode(record))
}

test "a store from before there were tallies is read, and its next run gives it one" {
  write_log_without_tally(:deal("ann", [:grant(exclusive("a", 1, 5))]))
  expect snapshot("s").signed_deals.keys() == ["ann"]

  expect Store.open("s").engine.signed_deals.keys() == ["ann"]
  expect records_due("s") == 2

  io.remove("s/tally")
  expect snapshot("s") fails error.Error { .. }
}

fn pictures(names: [Text]) -> Branches { Branches { kind: :picture, names: copy names } }

fn Store.mistake_in(edit self, branches: Branches) -> Text {
  _ = @execute(:branch(branches)) catch e { return "{e}" }
  "none"
}

test "an older store's names that differ only in capitals stay apart, and no more are added" {
  lower = exclusive("a", 1, 5)
  upper = License { ..exclusive("b", 1, 5), picture: "Fox" }
  twins: List<Text> = ["fox", "Fox"]
  for names in twins.chunks(each(1, 2)) { write_log_without_tally(:branches(pictures(names))) }

  write_log_without_tally(:deal("ann", [:grant(lower), :grant(upper)]))
  expect snapshot("s").register.licenses() == [upper, lower]

  var store = Store.open("s")
  expect store.execute(:branch(pictures(["Fox", "fox"]))) == []
  expect store.mistake_in(pictures(["Fox", "FOX"]))
    == "the picture FOX differs only in capitals from fox"

  _ = store.execute(:branch(pictures(["Fox", "owl"])))
  expect snapshot("s").trees.branches() == [pictures(["fox", "Fox", "owl"])]
}
