// Notices a log that has lost its end, which by itself looks just like a shorter log.
//
// The tally is a file whose size is the number of records that the log is known to have. It grows
// only after they're synced, so a crash can leave it behind the log, but never ahead. That's why it
// needs no sync of its own, and having no contents, it can't be torn.
import io

pub unique type Tally { file: io.File }

fn path_in(folder: Path) -> Path { "{folder}/tally" }

pub fn Tally.open(folder: Path) -> Tally { Tally { file: io.open_to_write(path_in(folder)) } }

// Call this only once all of these records are on the disk.
pub fn Tally.raise_to(self, record_count: Int) { @file.resize(record_count) }

// Returns how many records the folder's log must have. Ask before reading the log, since a run may
// be adding to both.
pub fn records_due(folder: Path) -> Int { io.stat(path_in(folder))?.size else 0 }

pub fn has_tally(folder: Path) -> Bool { io.exists(path_in(folder)) }
