// Keeps the trees and the signed deals in a folder, as a write-ahead log. Each deal is one record,
// so a crash keeps all of it or none. Unfinished deals are never written, so there's nothing to
// undo.
import bytes { Bytes }
import error
import io
import server/wal
import ./engine { Command, Engine, Event }
import ./register { Change }
import ./trees { Branches }

const log_name = "deals"

type Record = branches(Branches) | deal(name: Text, List<Change>)

Record is Bytes { is_saved = true }

pub unique type Store { pub readonly engine: Engine, log: wal.BlockingLog, lock: io.Lock }

// Makes the store if there's none. Runs take turns, so this waits for any other that has it open.
pub fn Store.open(folder: Path) -> Store {
  io.make_folders(folder)
  lock = io.lock("{folder}/")
  var engine = Engine.new()
  log = wal.open_blocking(folder, log_name, saved => replay(edit engine, saved))
  Store { engine, log, lock }
}

// Returns what's signed now. It changes no file, and doesn't wait for a run that has the store
// open.
pub fn snapshot(folder: Path) -> Engine {
  loop {
    var engine = Engine.new()

    wal.read(folder, log_name, saved => replay(edit engine, saved)) catch e {
      if e.cause is :busy { continue }  // A run rewrote the log while it was being read.
      if e.cause is :missing { fail error.other("there is no store in that folder") }
      fail e
    }

    return engine
  }
}

fn replay(edit engine: Engine, saved: [u8]) -> Bool {
  record = bytes.try_decode<Record>(saved) else return false
  match record {
    :branches(branches) => {
      _ = engine.execute(:branch(branches)) catch _ { return false }
      true
    }
    :deal(name, changes) => engine.restore(name, changes)
  }
}

// Carries out the command, and returns its events once all that they report is on the disk.
//
// If a save fails, the engine is ahead of the disk, so the store mustn't be used again.
pub fn Store.execute(edit self, command: Command) -> List<Event> {
  claim if succeeds {
    every event in result {
      if record_of(event) is some(record) {
        wal.BlockingLog.append(record: bytes.encode(record)) returned _
      }
    }
  }

  events = @engine.execute(command)
  for event in events {
    record = record_of(event) else continue
    @log.append(bytes.encode(record)) catch e {
      fail error.other("a write to the store failed: {e.detail()}")
    }
  }

  events
}

fn record_of(event: Event) -> Record? {
  claim if event is :deal(name, :signed(changes)) { result == :deal(name, changes) }

  match event {
    :grew(branches) => :branches(branches)
    :deal(name, :signed(changes)) => :deal(name, changes)
    :deal(_, _) => none
  }
}
