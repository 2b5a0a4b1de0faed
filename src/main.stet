// The command that drives the store.
import cli
import error
import io
import system
import ./command { Command, Misuse }
import ./news { Event }
import ./report
import ./script { SyntaxError }
import ./store { Store, read_kept_deals, snapshot }
import ./trees { TreeError }

// Keeps artwork licenses in the folder STORE, and never lets exclusive rights overlap.
type Task =
  | run(store: cli.File, script: cli.File?)  // run a script of deals, or standard input
  | list(store: cli.File)                    // print the signed licenses
  | drafts(store: cli.File)                  // print the kept deals
  | deals(store: cli.File)                   // print the signed deals' names, oldest first
  | trees(store: cli.File)                   // print the territories, uses and pictures

Task is cli.Cli

const some_deal_fell_through: u8 = 1
const bad_script: u8 = 2
const file_failed: u8 = 3

fn main() -> u8 {
  task = cli.read<Task>("rights") catch e { return cli.report(e) }
  var line_number = 0
  perform(task, edit line_number) catch failure {
    match failure {
      SyntaxError(e) => stop(bad_script, "line {line_number}: {e}")
      TreeError(e) => stop(bad_script, "line {line_number}: {e}")
      Misuse(e) => stop(bad_script, "line {line_number}: {e}")
      io.Error(e) => stop(file_failed, e.unquoted())
      error.Error(e) => stop(file_failed, e.operator_message())
    }
  }
}

fn stop(exit_code: u8, message: Str) -> u8 {
  io.report(exit_code, "rights: {system.unquoted_line(message)}")
}

fn perform(task: Task, edit line_number: Int) -> u8 {
  lines = match task {
    :run(folder, file) => return run(folder.path(), file?.path(), edit line_number)
    :list(folder) => snapshot(folder.path()).register.licenses().map(report.license_text)
    :drafts(folder) => report.kept_deals_lines(read_kept_deals(folder.path()))
    :deals(folder) => snapshot(folder.path()).signed_deals.keys()
    :trees(folder) => snapshot(folder.path()).trees.branches().map(report.branches_text)
  }

  io.with_stdout(add => for line in lines { add("{line}\n") })
  0
}

// This lists the news that does no harm, so any that's added later counts against the run.
spec fn all_went_well(events: [Event]) -> Bool {
  every event in events {
    if event is :deal(_, news) {
      news is :accepted(_)
        | :waits(_, _)
        | :skipped(_)
        | :signed(_)
        | :aborted
        | :kept
        | :skipped_keep
        | :resumed
    }
  }
}

fn run(folder: Path, file: Path?, edit line_number: Int) -> u8 {
  // A script that runs to its end exits with 0 exactly if no deal was refused or left unfinished,
  // and no step was skipped because of an earlier run's refusal.
  claim if succeeds {
    last Store.execute(command: closing) returned _
      and closing is :end_run
      and (result == 0) == every Store.execute returned told { all_went_well(told) }
  }

  var input = io.reader_or_stdin(file), store = Store.open(folder), named = Set<Text>()
  var went_well = carry_out(edit store, :start_run)
  while input.read_line() is some(line) {
    invariant went_well == every Store.execute returned told { all_went_well(told) }

    line_number += 1
    command = script.parse_line(line, store.engine.trees) else continue
    if command.deal_name() is some(deal) { named.add(deal) }
    if not carry_out(edit store, command) { went_well = false }
  }

  if not carry_out(edit store, :end_run) { went_well = false }
  for deal in store.engine.open_deals() {
    if named.has(deal) and store.engine.is_waiting(deal) {
      io.write_stdout("{deal}: still waiting\n")
    }
  }

  if went_well { 0 } else { some_deal_fell_through }
}

// Prints the command's news, and returns false if a deal fell through.
fn carry_out(edit store: Store, command: Command) -> Bool {
  events = store.execute(command)
  var went_well = true
  for at, event in events {
    invariant went_well == all_went_well(events[..at])

    :deal(deal, news) = event else continue
    if news is :refused(_, _)
        | :would_deadlock(_, _)
        | :already_signed
        | :unfinished
        | :skipped_while_halted(_) {
      went_well = false
    }

    io.write_stdout(report.news_lines(deal, news, store.engine.trees))
  }

  went_well
}
