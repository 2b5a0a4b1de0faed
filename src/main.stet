// The command that drives the store.
import cli
import error
import io
import system
import ./engine { Misuse }
import ./report
import ./script { SyntaxError }
import ./store { Store, snapshot }
import ./trees { TreeError }

// Keeps artwork licenses in the folder STORE, and never lets exclusive rights overlap.
type Task =
  | run(store: cli.File, script: cli.File?)  // run a script of deals, or standard input
  | list(store: cli.File)                    // print the signed licenses
  | deals(store: cli.File)                   // print the signed deals' names, oldest first
  | trees(store: cli.File)                   // print the territories, uses and pictures

Task is cli.Cli

const some_deal_fell_through: u8 = 1
const bad_script: u8 = 2
const file_failed: u8 = 3

fn main() -> u8 {
  task = cli.read<Task>("rights") catch e { return cli.report(e) }
  var line_number = 0
  perform(task, edit line_number) catch failure {
    match failure {
      SyntaxError(e) => stop(bad_script, "line {line_number}: {e}")
      TreeError(e) => stop(bad_script, "line {line_number}: {e}")
      Misuse(e) => stop(bad_script, "line {line_number}: {e}")
      io.Error(e) => stop(file_failed, e.unquoted())
      error.Error(e) => stop(file_failed, e.operator_message())
    }
  }
}

fn stop(exit_code: u8, message: Str) -> u8 {
  io.report(exit_code, "rights: {system.unquoted_line(message)}")
}

fn perform(task: Task, edit line_number: Int) -> u8 {
  lines = match task {
    :run(folder, file) => return run(folder.path(), file?.path(), edit line_number)
    :list(folder) => snapshot(folder.path()).register.licenses().map(report.license_text)
    :deals(folder) => snapshot(folder.path()).signed_deals.keys()
    :trees(folder) => snapshot(folder.path()).trees.branches().map(report.branches_text)
  }

  io.with_stdout(add => for line in lines { add("{line}\n") })
  0
}

fn run(folder: Path, file: Path?, edit line_number: Int) -> u8 {
  input = io.reader_or_stdin(file)
  var store = Store.open(folder), any_refused = false
  input.each_line(line => {
    line_number += 1
    command = script.parse_line(line, store.engine.trees) else return
    for event in store.execute(command) {
      :deal(deal, news) = event else continue
      if news is :refused(_, _) | :would_deadlock(_, _) | :already_signed { any_refused = true }
      io.write_stdout(report.news_lines(deal, news, store.engine.trees))
    }
  })

  // These all end together. The script may have been cut short, so none gets another's rights.
  unfinished = store.engine.open_deals()
  for deal in unfinished { io.write_stdout("{deal}: unfinished, and so not signed\n") }
  if any_refused or not unfinished.is_empty() { some_deal_fell_through } else { 0 }
}
