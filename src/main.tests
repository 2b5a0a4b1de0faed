// These helpers run the real main on a simulated machine. The tests that use them are in
// end_to_end/, with a file for each subject.
import server/scenarios { CommandResult, run_command }

pub const example: [u8] = embed "../examples/fox.rights"

pub const declarations: List<Text> = [
  "territory europe, japan",
  "territory france, spain under europe",
  "use books",
  "picture fox, owl",
]

// Runs a test's commands on a machine that has the program, and no store.
pub fn with_machine(scene: fn()) { scenarios.run(main, autostart: false, scene) }

// Runs a test's commands on a machine whose store `s` has the declarations, and no deals.
pub fn with_store(scene: fn()) {
  with_machine(() => {
    expect run_lines(declarations).exit_code == 0
    scene()
  })
}

pub fn run_script(script: Str) -> CommandResult { run_command("run s", input: script) }

pub fn run_lines(lines: [Text]) -> CommandResult { run_script(lines.join("\n")) }

// Returns the words that follow `grant` for a year of books. `list` prints the same.
pub fn terms(name: Str, places: Str, picture: Str = "fox", year: Int = 2027) -> Text {
  days = "from {year}-01-01 through {year}-12-31"
  "exclusive {name} of {picture} to Acme in {places} for books {days}"
}

pub fn clash_words(name: Str, rival: Str, place: Str, year: Int = 2027) -> Text {
  "{name} clashes with {rival} over fox for books in {place} on {year}-01-01"
}

pub fn whole_deal(deal: Str, step: Str) -> List<Text> {
  ["{deal}: begin", "{deal}: {step}", "{deal}: commit"]
}

pub fn kept_deal(deal: Str, step: Str) -> List<Text> {
  ["{deal}: begin", "{deal}: keep", "{deal}: {step}"]
}

// Moves Europe from one license to two others, and licenses another picture as well.
pub fn exchange() -> List<Text> {
  [
    "swap: begin",
    "swap: end a",
    "swap: grant {terms("b", "france")}",
    "swap: grant {terms("c", "spain")}",
    "swap: grant {terms("d", "japan", "owl")}",
    "swap: commit",
  ]
}

// Returns the result of a command that prints these lines, and perhaps then stops with an error.
pub fn printed(exit_code: u8, lines: [Text], error: Str? = none) -> CommandResult {
  stderr: Text = if error is some(message) { "rights: {message}\n" } else { "" }
  CommandResult { exit_code, stdout: lines.map(line => "{line}\n").join(""), stderr }
}
