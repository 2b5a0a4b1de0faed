// These helpers run the real main on a simulated machine. The tests that use them are in
// end_to_end/, with a file for each subject.
import server/scenarios { CommandResult, run_command, write_file }

pub const example: [u8] = embed "../examples/fox.rights"

pub const declarations: List<Text> = [
  "territory europe, japan",
  "territory france, spain under europe",
  "use books",
  "picture fox, owl",
]

// Runs a test's commands on a machine that has the program, and no store.
pub fn with_machine(scene: fn()) { scenarios.run(main, autostart: false, scene) }

// Runs a test's commands on a machine whose store `s` has the declarations, and no deals.
pub fn with_store(scene: fn()) {
  with_machine(() => {
    expect run_lines(declarations).exit_code == 0
    scene()
  })
}

pub fn run_script(script: Str) -> CommandResult { run_command("run s", input: script) }

pub fn run_lines(lines: [Text]) -> CommandResult { run_script(lines.join("\n")) }

// Returns the words that follow `grant` for a year of books. `list` prints the same.
pub fn terms(name: Str, places: Str, picture: Str = "fox", year: Int = 2027) -> Text {
  days = "from {year}-01-01 through {year}-12-31"
  "exclusive {name} of {picture} to Acme in {places} for books {days}"
}

pub fn clash_words(name: Str, rival: Str, place: Str, year: Int = 2027) -> Text {
  "{name} clashes with {rival} over fox for books in {place} on {year}-01-01"
}

pub fn whole_deal(deal: Str, step: Str) -> List<Text> {
  ["{deal}: begin", "{deal}: {step}", "{deal}: commit"]
}

pub fn kept_deal(deal: Str, step: Str) -> List<Text> {
  ["{deal}: begin", "{deal}: keep", "{deal}: {step}"]
}

// Moves Europe from one license to two others, and licenses another picture as well.
pub fn exchange() -> List<Text> {
  [
    "swap: begin",
    "swap: end a",
    "swap: grant {terms("b", "france")}",
    "swap: grant {terms("c", "spain")}",
    "swap: grant {terms("d", "japan", "owl")}",
    "swap: commit",
  ]
}

// Returns the result of a command that prints these lines, and perhaps then stops with an error.
pub fn printed(exit_code: u8, lines: [Text], error: Str? = none) -> CommandResult {
  stderr: Text = if error is some(message) { "rights: {message}\n" } else { "" }
  CommandResult { exit_code, stdout: lines.map(line => "{line}\n").join(""), stderr }
}

test "the example script" with scenarios {
  clash = "berlin clashes with acme over fox for cards in germany on 2027-06-01"
  with_machine(() => {
    write_file("example", example)
    expect run_command("run s").exit_code == 0
    expect run_command("run s example") == printed(1, [
      "agent: accepted grant acme",
      "mine: accepted grant paris",
      "mine: waits for agent: {clash}",
      "agent: signed",
      "mine: refused: {clash}",
      "mine: skipped commit",
      "buyback: accepted narrow acme",
      "retry: waits for buyback: {clash}",
      "buyback: signed",
      "retry: accepted grant berlin",
      "retry: signed",
    ])

    expect run_command("deals s") == printed(0, ["agent", "buyback", "retry"])
    expect run_command("list s") == printed(0, [
      "exclusive acme of fox to 'Acme Press' in europe for print from 2027-01-01 through 2029-12-31"
        + " except in france for cards except in germany from 2027-06-01",
      "nonexclusive berlin of fox to Kartenhaus in germany for cards"
        + " from 2027-06-01 through 2028-05-31",
    ])
  })
}

test "a later run keeps to what was signed, even in a territory that's added later" with scenarios {
  with_store(() => {
    expect run_lines(whole_deal("ann", "grant {terms("a", "europe")} except in france, spain"))
      == printed(0, ["ann: accepted grant a", "ann: signed"])
    expect run_lines([
      "territory italy under europe",
      "bob: begin",
      "bob: grant {terms("b", "europe")}",
    ]) == printed(1, ["bob: refused: b clashes with a over fox for books in italy on 2027-01-01"])
  })
}

test "a picture isn't sold twice because two scripts type its accent differently" with scenarios {
  (joined, split) = ("caf\u{e9}", "cafe\u{301}")
  with_store(() => {
    ann = whole_deal("ann", "grant {terms("a", "japan", joined)}")
    expect run_lines(["picture {joined}"] + ann).exit_code == 0

    bob = ["picture {split}", "bob: begin", "bob: grant {terms("b", "japan", split)}"]
    expect run_lines(bob) == printed(1, [
      "bob: refused: b clashes with a over {joined} for books in japan on 2027-01-01",
    ])
  })
}

test "a picture isn't sold twice because a script types it with a capital" with scenarios {
  script = whole_deal("mine", "grant {terms("acme", "spain")}")
    + ["picture Fox"]
    + whole_deal("agent", "grant {terms("madrid", "spain", "Fox")}")
  with_store(() => {
    expect run_lines(script) == printed(
      2,
      ["mine: accepted grant acme", "mine: signed"],
      error: "line 4: the picture Fox differs only in capitals from fox",
    )

    // Neither the open deal nor the rest of the line is saved.
    expect run_lines([
      "picture fox",
      "agent: begin",
      "agent: end acme",
      "territory austria, Spain under europe",
      "agent: commit",
    ])
      == printed(
        2,
        ["agent: accepted end acme"],
        error: "line 4: the territory Spain differs only in capitals from spain",
      )

    expect run_command("trees s") == printed(0, declarations)
    expect run_command("list s") == printed(0, [terms("acme", "spain")])
  })
}

test "capitals count anywhere in a tree, in the same line, and outside ASCII" with scenarios {
  (line, name, first) = each(
    ("use Books", "use Books", "books"),
    ("territory France", "territory France", "france"),
    ("territory Europe under europe", "territory Europe", "europe"),
    ("picture FOX, fox", "picture FOX", "fox"),
    ("use été, E\u{301}TE\u{301}", "use E\u{301}TE\u{301}", "été"),
    ("picture Straße, cub, STRASSE", "picture STRASSE", "Straße"),
  )
  error = "line 1: the {name} differs only in capitals from {first}"
  with_store(() => {
    expect run_lines([line]) == printed(2, [], error)
    expect run_command("trees s") == printed(0, declarations)
  })
}

test "names of different kinds, of licenses and of deals may differ only in capitals"
    with scenarios {
  rights = "in jersey for Jersey from 2027-01-01 through 2027-12-31"
  with_store(() => {
    expect run_lines([
      "territory jersey",
      "use Jersey",
      "picture JERSEY, ete, été",
      "a: begin",
      "A: begin",
      "a: grant exclusive one of ete to Acme {rights}",
      "A: grant exclusive One of été to Berlin {rights}",
      "a: commit",
      "A: commit",
    ]) == printed(0, ["a: accepted grant one", "A: accepted grant One", "a: signed", "A: signed"])
  })
}

test "a deal that's unfinished at the end isn't signed, nor is one that waits for it"
    with scenarios {
  with_store(() => {
    bob = whole_deal("bob", "grant {terms("b", "spain")}")
    expect run_lines(["ann: begin", "ann: grant {terms("a", "europe")}"] + bob) == printed(1, [
      "ann: accepted grant a",
      "bob: waits for ann: b clashes with a over fox for books in spain on 2027-01-01",
      "ann: unfinished, and so not signed",
      "bob: unfinished, and so not signed",
    ])

    expect run_lines(bob) == printed(0, ["bob: accepted grant b", "bob: signed"])
  })
}

test "a run whose only refusal is a deadlock exits with 1" with scenarios {
  with_store(() => {
    expect run_lines([
      "mine: begin",
      "agent: begin",
      "mine: grant {terms("paris", "france")}",
      "agent: grant {terms("madrid", "spain")}",
      "mine: grant {terms("seville", "spain")}",
      "agent: grant {terms("lyon", "france")}",
      "mine: commit",
    ])
      == printed(1, [
        "mine: accepted grant paris",
        "agent: accepted grant madrid",
        "mine: waits for agent: {clash_words("seville", "madrid", "spain")}",
        "agent: refused: {clash_words("lyon", "paris", "france")}, and waiting for mine would deadlock",
        "mine: accepted grant seville",
        "mine: signed",
      ])
  })
}

test "a run whose only refusal is a signed deal's name exits with 1" with scenarios {
  with_store(() => {
    expect run_lines(["mine: begin", "mine: commit"]).exit_code == 0
    expect run_lines(["mine: begin"])
      == printed(1, ["mine: refused: a deal of this name is already signed"])
  })
}

test "a wait, an abort and the steps that it skips aren't refusals" with scenarios {
  with_store(() => {
    ann = ["ann: begin", "ann: grant {terms("a", "europe")}"]
    bob = whole_deal("bob", "grant {terms("b", "spain")}")
    result = run_lines(ann + bob + ["bob: abort", "ann: commit"])
    expect result.exit_code == 0
    expect result.stdout.ends_with(
      "bob: aborted\nbob: skipped grant b\nbob: skipped commit\nann: signed\n"
    )
  })
}

test "a mistake stops the script, so the deal isn't signed without that step" with scenarios {
  (line, message) = each(
    ("ann: grant", "expected exclusive or nonexclusive, but the line ended"),
    ("ann: narrow a in frnace", "there is no territory named frnace"),
    ("anne: end a", "no deal named anne is open"),
  )
  with_store(() => {
    expect run_lines(["ann: begin", line, "ann: commit"])
      == printed(2, [], error: "line 2: {message}")
  })
}

test "a file that can't be used" with scenarios {
  with_store(() => {
    expect run_command("run s nothing") == printed(3, [], error: "nothing: no such file or folder")
    expect run_command(each("list nothing", "drafts nothing"))
      == printed(3, [], error: "there is no store in that folder")
    write_file("example", example)
    expect run_command("run example") == printed(3, [], error: "example: it isn't a folder")
  })
}

test "a picture isn't sold twice because its hyphen was pasted from a contract" with scenarios {
  pasted = "red\u{2011}fox"
  with_store(() => {
    expect run_lines(
      ["picture red-fox"]
        + whole_deal("a", "grant {terms("x", "france", "red-fox")}")
        + ["picture {pasted}"]
        + whole_deal("b", "grant {terms("y", "france", pasted)}")
    )
      == printed(
        2,
        ["a: accepted grant x", "a: signed"],
        error: "line 5: the picture {pasted} looks too much like red-fox",
      )
  })
}

test "a comment doesn't swallow the step after a lone CR" with scenarios {
  with_store(() => {
    expect run_lines([
      "# Spring deals\r",
      "territory europe",
      "territory france, spain under europe",
      "use books",
      "picture fox",
      "a: begin",
      "a: grant {terms("x", "europe")} # agreed\r",
      "# not France\ra: narrow x except in france",
      "a: commit",
    ]) == printed(2, ["a: accepted grant x"], error: "line 8: a comment has a line break in it")
  })
}

// Runs a test's commands on a store in which some licenses have just the rest of Europe.
fn with_spring_deals(scene: fn()) {
  script = """
    territory europe
    territory france, germany under europe
    use cards
    picture fox, owl
    zed: begin
    zed: grant nonexclusive shop of fox to Shop in europe for cards from 2027-01-01 through 2027-12-31 except in france, germany
    zed: commit
    ann: begin
    ann: grant nonexclusive mall of fox to Mall in europe for cards from 2027-01-01 through 2027-12-31 except in france, germany
    ann: commit
    mia: begin
    mia: grant exclusive paris of fox to Paris in france for cards from 2027-01-01 through 2027-12-31
    mia: grant exclusive night of owl to Night in europe for cards from 2027-01-01 through 2027-12-31 except in france, germany
    mia: commit
    bob: begin
    bob: grant nonexclusive late of owl to Late in europe for cards from 2027-12-31 through 2027-12-31
    bob: commit

    """
  with_machine(() => {
    expect run_command("run s").exit_code == 0
    write_file("spring.rights", script)
    expect run_command("run s spring.rights") == printed(1, [
      "zed: accepted grant shop",
      "zed: signed",
      "ann: accepted grant mall",
      "ann: signed",
      "mia: accepted grant paris",
      "mia: accepted grant night",
      "mia: signed",
      "bob: refused: late clashes with night over owl for cards in the rest of europe on 2027-12-31",
      "bob: skipped commit",
    ])

    scene()
  })
}

test "a clash can be in the rest of a territory, and deals are listed oldest first" with scenarios {
  with_spring_deals(() => expect run_command("deals s") == printed(0, ["zed", "ann", "mia"]))
}

test "a step is refused over a new territory, a taken name, no rights or its own deal's license"
    with scenarios {
  with_spring_deals(() => {
    expect run_script("""
      territory spain under europe
      a: begin
      a: grant exclusive madrid of owl to Madrid in spain for cards from 2027-12-31 through 2027-12-31
      b: begin
      b: grant exclusive paris of owl to Paris in france for cards from 2027-01-01 through 2027-12-31
      c: begin
      c: grant exclusive void of owl to Void in france for cards from 2027-01-01 through 2027-12-31 except in europe
      d: begin
      d: narrow paris except for cards
      e: begin
      e: grant exclusive one of owl to Bonn in germany for cards from 2027-01-01 through 2027-12-31
      e: grant nonexclusive two of owl to Bonn in germany for cards from 2027-12-31 through 2027-12-31

      """)
      == printed(1, [
        "a: refused: madrid clashes with night over owl for cards in spain on 2027-12-31",
        "b: refused: there is already a license named paris",
        "c: refused: void would cover nothing",
        "d: refused: paris would cover nothing",
        "e: accepted grant one",
        "e: refused: two clashes with one over owl for cards in germany on 2027-12-31",
      ])
  })
}

test "a step waits for days that are being given up, but is refused over those that aren't"
    with scenarios {
  with_spring_deals(() => {
    expect run_script("""
      back: begin
      back: narrow paris through 2027-06-30
      early: begin
      early: grant exclusive june of fox to June in france for cards from 2027-06-30 through 2027-06-30
      late: begin
      late: grant exclusive lyon of fox to Lyon in france for cards from 2027-12-31 through 2027-12-31
      late: commit
      back: extend paris through 2027-12-31
      other: begin
      other: end shop
      other: commit
      back: narrow paris through 2027-12-30
      back: commit

      """)
      == printed(1, [
        "back: accepted narrow paris",
        "early: refused: june clashes with paris over fox for cards in france on 2027-06-30",
        "late: waits for back: lyon clashes with paris over fox for cards in france on 2027-12-31",
        "back: accepted extend paris",
        "other: accepted end shop",
        "other: signed",
        "back: accepted narrow paris",
        "back: signed",
        "late: accepted grant lyon",
        "late: signed",
      ])
  })
}

test "nothing can be put above an existing territory" with scenarios {
  error = "line 2: the territory europe is already somewhere else in its tree"
  with_store(() => {
    expect run_lines(["territory world", "territory europe under world"]) == printed(2, [], error)
  })
}
