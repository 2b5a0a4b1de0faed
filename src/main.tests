// These tests run the real main on a simulated machine.
import server/scenarios { CommandResult, run_command }

const example: [u8] = embed "../examples/fox.rights"

const declarations = """
  territory europe, japan
  territory france, spain under europe
  use books
  picture fox, owl

  """

// Runs a test's commands on a machine whose store `s` has the declarations, and no deals.
fn with_store(scene: fn()) {
  scenarios.run(main, autostart: false, files: [("example", Text(example.utf8_lossy()))], () => {
    expect run_command("run s", input: declarations).exit_code == 0
    scene()
  })
}

fn run_lines(lines: [Text]) -> CommandResult { run_command("run s", input: lines.join("\n")) }

fn terms(name: Str, places: Str, picture: Str = "fox") -> Text {
  "exclusive {name} of {picture} to Acme in {places} for books from 2027-01-01 through 2027-12-31"
}

fn whole_deal(deal: Str, step: Str) -> List<Text> {
  ["{deal}: begin", "{deal}: {step}", "{deal}: commit"]
}

test "the example script" with scenarios {
  clash = "berlin clashes with acme over fox for cards in germany on 2027-06-01"
  with_store(() => {
    result = run_command("run fresh example")
    expect result.exit_code == 1
    expect result.stdout == """
      agent: accepted grant acme
      mine: accepted grant paris
      mine: waits for agent: {clash}
      agent: signed
      mine: refused: {clash}
      mine: skipped commit
      buyback: accepted narrow acme
      retry: waits for buyback: {clash}
      buyback: signed
      retry: accepted grant berlin
      retry: signed

      """
  })
}

test "a later run keeps to what was signed, even in a territory that's added later" with scenarios {
  with_store(() => {
    expect run_lines(whole_deal("ann", "grant {terms("a", "europe")} except in france, spain"))
      == CommandResult { stdout: "ann: accepted grant a\nann: signed\n" }
    expect run_lines([
      "territory italy under europe",
      "bob: begin",
      "bob: grant {terms("b", "europe")}",
    ])
      == CommandResult {
        exit_code: 1,
        stdout: "bob: refused: b clashes with a over fox for books in italy on 2027-01-01\n",
      }
  })
}

test "a deal that's unfinished at the end isn't signed, nor is one that waits for it"
    with scenarios {
  with_store(() => {
    bob = whole_deal("bob", "grant {terms("b", "spain")}")
    expect run_lines(["ann: begin", "ann: grant {terms("a", "europe")}"] + bob) == CommandResult {
      exit_code: 1,
      stdout: """
        ann: accepted grant a
        bob: waits for ann: b clashes with a over fox for books in spain on 2027-01-01
        ann: unfinished, and so not signed
        bob: unfinished, and so not signed

        """,
    }

    expect run_lines(bob) == CommandResult { stdout: "bob: accepted grant b\nbob: signed\n" }
  })
}

test "a mistake stops the script, so the deal isn't signed without that step" with scenarios {
  (line, message) = each(
    ("ann: grant", "expected exclusive or nonexclusive, but the line ended"),
    ("ann: narrow a in frnace", "there is no territory named frnace"),
    ("anne: end a", "no deal named anne is open"),
  )
  with_store(() => {
    expect run_lines(["ann: begin", line, "ann: commit"])
      == CommandResult { exit_code: 2, stderr: "rights: line 2: {message}\n" }
  })
}

test "a file that can't be used" with scenarios {
  with_store(() => {
    expect run_command("run s nothing")
      == CommandResult { exit_code: 3, stderr: "rights: nothing: no such file or folder\n" }
    expect run_command("run example")
      == CommandResult { exit_code: 3, stderr: "rights: example: it isn't a folder\n" }
  })
}
