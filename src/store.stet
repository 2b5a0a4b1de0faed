// Keeps the trees, the signed deals and the kept deals in a folder, as a write-ahead log. A signing
// is one record, so a crash keeps all of it or none, and so is each update to a kept deal. Other
// unfinished deals are never written, so there's nothing to undo.
import bytes
import error
import io
import server/wal
import ./command { Command }
import ./damage { read_checked_log }
import ./engine { Engine }
import ./history { History }
import ./kept_deal { KeptDeal }
import ./news { Event }
import ./record { Record, half_of_log, log_name, record_of }
import ./tally { Tally }

pub unique type Store {
  pub readonly engine: Engine,
  log: wal.BlockingLog,
  record_count: Int,
  tally: Tally,
  lock: io.Lock,
}

// Makes the store if there's none. Runs take turns, so this waits for any other that has it open.
pub fn Store.open(folder: Path) -> Store {
  io.make_folders(folder)
  lock = io.lock("{folder}/")

  // Opening the log cuts off what it can't read, so look first, and leave a damaged one as it is.
  _ = read_checked_log(folder, _ => true)

  var history = History {}
  log = wal.open_blocking(folder, log_name, saved => history.replay(saved))
  history.finish()
  History { engine, kept_deals, record_count, had_tally, .. } = take history

  // Some news of a kept deal needs no write, such as a second `keep`, and relies on what was read.
  if not kept_deals.is_empty() and not log.is_ok() {
    fail error.other("the disk has no room to make the kept deals safe after a crash")
  }

  tally = Tally.open(folder)
  if log.is_ok() { tally.raise_to(record_count) }
  var store = Store { engine, log, record_count, tally, lock }
  if not had_tally { store.save(:tally_made) }
  store
}

// Carries out the command, and returns its events once all that they report is on the disk.
//
// If a save fails, the engine is ahead of the disk, so the store mustn't be used again.
pub fn Store.execute(edit self, command: Command) -> List<Event> {
  claim if succeeds {
    last Engine.execute returned events and identical(result, events)
  }

  claim if succeeds {
    every event in result {
      if record_of(event) is some(record) {
        wal.BlockingLog.append(record: bytes.encode(record)) returned _
      }
    }
  }

  events = @engine.execute(command)
  for event in events {
    if record_of(event) is some(record) { @save(record) }
  }

  events
}

fn Store.save(edit self, record: Record) {
  // Otherwise a crash could make a sound log look as if it had lost a record.
  claim before Tally.raise_to(_, _) { wal.BlockingLog.append returned _ }

  @log.append(bytes.encode(record)) catch e {
    fail error.other("a write to the store failed: {e.detail()}")
  }

  @record_count += 1
  @tally.raise_to(@record_count)
}

// These two return what's saved now. They change no file, and don't wait for a run that has the
// store open.
pub fn snapshot(folder: Path) -> Engine { read_history(folder).engine }

pub fn read_kept_deals(folder: Path) -> Map<Text, KeptDeal> { read_history(folder).kept_deals }

fn read_history(folder: Path) -> History {
  loop {
    var history = History {}
    log = read_checked_log(
      folder,
      saved => history.replay(saved),
    ) catch error.Error { cause: :busy, .. } {
      continue  // A run rewrote the log while it was being read.
    }

    if log is :absent { fail error.other("there is no store in that folder") }
    history.finish()
    if log is :ahead_of_tally { sync_abandoned_log(folder) }
    return history
  }
}

// A run that was killed in a commit may have left a record that isn't on the disk yet.
//
// One that's still going syncs its own, since a disk's failure may be reported to just one sync.
fn sync_abandoned_log(folder: Path) {
  _lock = io.lock("{folder}/", wait: 0s, shared: true) catch io.Error { reason: :busy, .. } {
    return
  }

  for half in 0..2 { io.sync(half_of_log(folder, half)) }
}
