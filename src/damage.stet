// Looks for damage that the log's checksums can't show: a lost file, or a log that has lost its
// end.
import bytes
import error
import io
import server/wal
import ./record { Record, half_of_log, log_name }
import ./tally { has_tally, records_due }

pub type LogState =
  | absent          // There's no log, and no sign that there ever was one.
  | tallied         // The tally counts every record.
  | ahead_of_tally  // A run is going, or was stopped before it counted the last records.

// Passes each of the log's records to `replay`, and fails if the store is damaged. It changes no
// file. As `wal.read` does, it fails with `:busy` if a run rewrites the log meanwhile.
pub fn read_checked_log(folder: Path, replay: fn([u8]) -> Bool) -> LogState {
  check_both_halves(folder)

  due = records_due(folder)
  tally_made = bytes.encode(Record.tally_made)  // Comparing bytes is much quicker than decoding.
  var found = 0, had_tally = false
  wal.read(folder, log_name, saved => {
    found += 1
    if saved == tally_made { had_tally = true }
    replay(saved)
  }) catch error.Error { cause: :missing, .. } {
    if due == 0 { return :absent }
  }

  if found < due {
    fail error.other("the store is damaged: its log has only {found} of its {due} records")
  }

  // A copy that wasn't finished may lack both the tally and the end of the log.
  if due == 0 and had_tally and not has_tally(folder) {
    fail error.other("the store is damaged: its tally is missing")
  }

  if found > due { :ahead_of_tally } else { :tallied }
}

// The log reads as no log at all if either of its files is missing, whatever the other holds.
fn check_both_halves(folder: Path) {
  for (present, lost) in [(0, 1), (1, 0)] {
    if (io.stat(half_of_log(folder, present))?.size else 0) > 0
        and not io.exists(half_of_log(folder, lost)) {
      fail error.other("the store is damaged: {log_name}.{lost} is missing")
    }
  }
}
