import system { FakeDisk, FakeLog }
import ./license { License }
import ./model { play_random_deals }
import ./samples { exclusive, mistake_in }
import ./tally { records_due }
import ./trees { Branches }

with Fs, Disk, FileInfo, FileControl = FakeDisk.new(), Log = FakeLog.new()

test "random deals go on by the same rules in a store that's opened again" (seed: u64) {
  _ = play_random_deals(seed, [50, 0, 40, 40])
}

fn write_log_without_tally(record: Record) {
  var log = wal.open_blocking("s", log_name, _ => true)
  log.append(bytes.encode(record))
}

test "a store from before there were tallies is read, and its next run gives it one" {
  write_log_without_tally(:older_signing("ann", [:grant(exclusive("a", 1, 5))]))
  expect snapshot("s").signed_deals.keys() == ["ann"]

  expect Store.open("s").engine.signed_deals.keys() == ["ann"]
  expect records_due("s") == 2

  io.remove("s/tally")
  expect snapshot("s") fails error.Error { .. }
}

fn pictures(names: [Text]) -> Branches { Branches { kind: :picture, names: copy names } }

test "an older store's names that differ only in capitals stay apart, and no more are added" {
  lower = exclusive("a", 1, 5)
  upper = License { ..exclusive("b", 1, 5), picture: "Fox" }
  spellings: List<Text> = ["fox", "Fox"]
  for names in spellings.chunks(each(1, 2)) { write_log_without_tally(:branches(pictures(names))) }

  write_log_without_tally(:older_signing("ann", [:grant(lower), :grant(upper)]))
  expect snapshot("s").register.licenses() == [upper, lower]

  var store = Store.open("s")
  expect store.execute(:branch(pictures(["Fox", "fox"]))) == []
  expect mistake_in(() => store.execute(:branch(pictures(["Fox", "FOX"]))))
    == "the picture FOX differs only in capitals from fox"

  _ = store.execute(:branch(pictures(["Fox", "owl"])))
  expect snapshot("s").trees.branches() == [pictures(["fox", "Fox", "owl"])]
}

test "an older store's names that are too alike stay apart, and no more are added" {
  (typed, pasted) = ("red-fox", "red\u{2011}fox")
  a = License { ..exclusive("a", 1, 5), picture: typed }
  b = License { ..exclusive("b", 1, 5), picture: pasted }
  write_log_without_tally(:branches(pictures([typed, pasted])))
  write_log_without_tally(:older_signing("ann", [:grant(a), :grant(b)]))
  expect snapshot("s").register.licenses() == [a, b]

  var store = Store.open("s")
  for name in [typed, pasted] {
    expect store.engine.trees.as_declared(:picture, name) == name
  }

  expect store.execute(:branch(pictures([pasted, typed]))) == []
  expect mistake_in(() => store.execute(:branch(pictures(["red\u{2013}fox"]))))
    == "the picture red\u{2013}fox looks too much like red-fox"
  expect mistake_in(() => store.execute(:branch(pictures(["Red\u{2011}fox"]))))
    == "the picture Red\u{2011}fox differs only in capitals from {pasted}"
}
