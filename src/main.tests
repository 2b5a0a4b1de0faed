// These helpers run the real main on a simulated machine. The tests that use them are in
// end_to_end/, with a file for each subject.
import server/scenarios { CommandResult, run_command, write_file }

pub const example: [u8] = embed "../examples/fox.rights"

pub const declarations: List<Text> = [
  "territory europe, japan",
  "territory france, spain under europe",
  "use books",
  "picture fox, owl",
]

// Runs a test's commands on a machine that has the program, and no store.
pub fn with_machine(scene: fn()) { scenarios.run(main, autostart: false, scene) }

// Runs a test's commands on a machine whose store `s` has the declarations, and no deals.
pub fn with_store(scene: fn()) {
  with_machine(() => {
    expect run_lines(declarations).exit_code == 0
    scene()
  })
}

pub fn run_script(script: Str) -> CommandResult { run_command("run s", input: script) }

pub fn run_lines(lines: [Text]) -> CommandResult { run_script(lines.join("\n")) }

// Returns the words that follow `grant` for a year of books. `list` prints the same.
pub fn terms(name: Str, places: Str, picture: Str = "fox", year: Int = 2027) -> Text {
  days = "from {year}-01-01 through {year}-12-31"
  "exclusive {name} of {picture} to Acme in {places} for books {days}"
}

pub fn clash_words(name: Str, rival: Str, place: Str, year: Int = 2027) -> Text {
  "{name} clashes with {rival} over fox for books in {place} on {year}-01-01"
}

pub fn whole_deal(deal: Str, step: Str) -> List<Text> {
  ["{deal}: begin", "{deal}: {step}", "{deal}: commit"]
}

pub fn kept_deal(deal: Str, step: Str) -> List<Text> {
  ["{deal}: begin", "{deal}: keep", "{deal}: {step}"]
}

// Moves Europe from one license to two others, and licenses another picture as well.
pub fn exchange() -> List<Text> {
  [
    "swap: begin",
    "swap: end a",
    "swap: grant {terms("b", "france")}",
    "swap: grant {terms("c", "spain")}",
    "swap: grant {terms("d", "japan", "owl")}",
    "swap: commit",
  ]
}

// Returns the result of a command that prints these lines, and perhaps then stops with an error.
pub fn printed(exit_code: u8, lines: [Text], error: Str? = none) -> CommandResult {
  stderr: Text = if error is some(message) { "rights: {message}\n" } else { "" }
  CommandResult { exit_code, stdout: lines.map(line => "{line}\n").join(""), stderr }
}

test "the example script" with scenarios {
  clash = "berlin clashes with acme over fox for cards in germany on 2027-06-01"
  with_machine(() => {
    write_file("example", example)
    expect run_command("run s").exit_code == 0
    expect run_command("run s example") == printed(1, [
      "agent: accepted grant acme",
      "mine: accepted grant paris",
      "mine: waits for agent: {clash}",
      "agent: signed",
      "mine: refused: {clash}",
      "mine: skipped commit",
      "buyback: accepted narrow acme",
      "retry: waits for buyback: {clash}",
      "buyback: signed",
      "retry: accepted grant berlin",
      "retry: signed",
    ])

    expect run_command("deals s") == printed(0, ["agent", "buyback", "retry"])
    expect run_command("list s") == printed(0, [
      "exclusive acme of fox to 'Acme Press' in europe for print from 2027-01-01 through 2029-12-31"
        + " except in france for cards except in germany from 2027-06-01",
      "nonexclusive berlin of fox to Kartenhaus in germany for cards"
        + " from 2027-06-01 through 2028-05-31",
    ])
  })
}

test "a later run keeps to what was signed, even in a territory that's added later" with scenarios {
  with_store(() => {
    expect run_lines(whole_deal("ann", "grant {terms("a", "europe")} except in france, spain"))
      == printed(0, ["ann: accepted grant a", "ann: signed"])
    expect run_lines([
      "territory italy under europe",
      "bob: begin",
      "bob: grant {terms("b", "europe")}",
    ]) == printed(1, ["bob: refused: b clashes with a over fox for books in italy on 2027-01-01"])
  })
}

test "a picture isn't sold twice because two scripts type its accent differently" with scenarios {
  (joined, split) = ("caf\u{e9}", "cafe\u{301}")
  with_store(() => {
    ann = whole_deal("ann", "grant {terms("a", "japan", joined)}")
    expect run_lines(["picture {joined}"] + ann).exit_code == 0

    bob = ["picture {split}", "bob: begin", "bob: grant {terms("b", "japan", split)}"]
    expect run_lines(bob) == printed(1, [
      "bob: refused: b clashes with a over {joined} for books in japan on 2027-01-01",
    ])
  })
}

test "a picture isn't sold twice because a script types it with a capital" with scenarios {
  script = whole_deal("mine", "grant {terms("acme", "spain")}")
    + ["picture Fox"]
    + whole_deal("agent", "grant {terms("madrid", "spain", "Fox")}")
  with_store(() => {
    expect run_lines(script) == printed(
      2,
      ["mine: accepted grant acme", "mine: signed"],
      error: "line 4: the picture Fox differs only in capitals from fox",
    )

    // Neither the open deal nor the rest of the line is saved.
    expect run_lines([
      "picture fox",
      "agent: begin",
      "agent: end acme",
      "territory austria, Spain under europe",
      "agent: commit",
    ])
      == printed(
        2,
        ["agent: accepted end acme"],
        error: "line 4: the territory Spain differs only in capitals from spain",
      )

    expect run_command("trees s") == printed(0, declarations)
    expect run_command("list s") == printed(0, [terms("acme", "spain")])
  })
}

test "capitals count anywhere in a tree, in the same line, and outside ASCII" with scenarios {
  (line, name, first) = each(
    ("use Books", "use Books", "books"),
    ("territory France", "territory France", "france"),
    ("territory Europe under europe", "territory Europe", "europe"),
    ("picture FOX, fox", "picture FOX", "fox"),
    ("use été, E\u{301}TE\u{301}", "use E\u{301}TE\u{301}", "été"),
    ("picture Straße, cub, STRASSE", "picture STRASSE", "Straße"),
  )
  error = "line 1: the {name} differs only in capitals from {first}"
  with_store(() => {
    expect run_lines([line]) == printed(2, [], error)
    expect run_command("trees s") == printed(0, declarations)
  })
}

test "names of different kinds, of licenses and of deals may differ only in capitals"
    with scenarios {
  rights = "in jersey for Jersey from 2027-01-01 through 2027-12-31"
  with_store(() => {
    expect run_lines([
      "territory jersey",
      "use Jersey",
      "picture JERSEY, ete, été",
      "a: begin",
      "A: begin",
      "a: grant exclusive one of ete to Acme {rights}",
      "A: grant exclusive One of été to Berlin {rights}",
      "a: commit",
      "A: commit",
    ]) == printed(0, ["a: accepted grant one", "A: accepted grant One", "a: signed", "A: signed"])
  })
}

test "a deal that's unfinished at the end isn't signed, nor is one that waits for it"
    with scenarios {
  with_store(() => {
    bob = whole_deal("bob", "grant {terms("b", "spain")}")
    expect run_lines(["ann: begin", "ann: grant {terms("a", "europe")}"] + bob) == printed(1, [
      "ann: accepted grant a",
      "bob: waits for ann: b clashes with a over fox for books in spain on 2027-01-01",
      "ann: unfinished, and so not signed",
      "bob: unfinished, and so not signed",
    ])

    expect run_lines(bob) == printed(0, ["bob: accepted grant b", "bob: signed"])
  })
}

test "a run whose only refusal is a deadlock exits with 1" with scenarios {
  with_store(() => {
    expect run_lines([
      "mine: begin",
      "agent: begin",
      "mine: grant {terms("paris", "france")}",
      "agent: grant {terms("madrid", "spain")}",
      "mine: grant {terms("seville", "spain")}",
      "agent: grant {terms("lyon", "france")}",
      "mine: commit",
    ])
      == printed(1, [
        "mine: accepted grant paris",
        "agent: accepted grant madrid",
        "mine: waits for agent: {clash_words("seville", "madrid", "spain")}",
        "agent: refused: {clash_words("lyon", "paris", "france")}, and waiting for mine would deadlock",
        "mine: accepted grant seville",
        "mine: signed",
      ])
  })
}

test "a run whose only refusal is a signed deal's name exits with 1" with scenarios {
  with_store(() => {
    expect run_lines(["mine: begin", "mine: commit"]).exit_code == 0
    expect run_lines(["mine: begin"])
      == printed(1, ["mine: refused: a deal of this name is already signed"])
  })
}

test "a wait, an abort and the steps that it skips aren't refusals" with scenarios {
  with_store(() => {
    ann = ["ann: begin", "ann: grant {terms("a", "europe")}"]
    bob = whole_deal("bob", "grant {terms("b", "spain")}")
    result = run_lines(ann + bob + ["bob: abort", "ann: commit"])
    expect result.exit_code == 0
    expect result.stdout.ends_with(
      "bob: aborted\nbob: skipped grant b\nbob: skipped commit\nann: signed\n"
    )
  })
}

test "a mistake stops the script, so the deal isn't signed without that step" with scenarios {
  (line, message) = each(
    ("ann: grant", "expected exclusive or nonexclusive, but the line ended"),
    ("ann: narrow a in frnace", "there is no territory named frnace"),
    ("anne: end a", "no deal named anne is open"),
  )
  with_store(() => {
    expect run_lines(["ann: begin", line, "ann: commit"])
      == printed(2, [], error: "line 2: {message}")
  })
}

test "a file that can't be used" with scenarios {
  with_store(() => {
    expect run_command("run s nothing") == printed(3, [], error: "nothing: no such file or folder")
    expect run_command(each("list nothing", "drafts nothing"))
      == printed(3, [], error: "there is no store in that folder")
    write_file("example", example)
    expect run_command("run example") == printed(3, [], error: "example: it isn't a folder")
  })
}

test "a license is renewed under its own name" with scenarios {
  with_store(() => {
    expect run_script("""
      territory europe
      territory france, germany under europe
      use cards, books
      picture fox
      first: begin
      first: grant exclusive acme of fox to "Acme Cards" in europe for cards from 2027-01-01 through 2027-12-31 except in france except in germany through 2027-06-30
      first: commit
      renew: begin
      renew: extend acme through 2029-12-31
      renew: commit
      maybe: begin
      maybe: extend acme through 2035-12-31
      maybe: abort

      """)
      == printed(0, [
        "first: accepted grant acme",
        "first: signed",
        "renew: accepted extend acme",
        "renew: signed",
        "maybe: accepted extend acme",
        "maybe: aborted",
      ])

    expect run_command("list s") == printed(0, [
      "exclusive acme of fox to 'Acme Cards' in europe for cards from 2027-01-01 through 2029-12-31 except in france except in germany through 2027-06-30",
    ])

    expect run_script("""
      agent: begin
      agent: keep
      agent: extend acme through 2031-12-31
      mine: begin
      mine: keep
      mine: extend acme through 2030-12-31
      mine: commit

      """)
      == printed(0, [
        "agent: kept",
        "agent: accepted extend acme",
        "mine: kept",
        "mine: waits for agent: both deals change acme",
        "mine: still waiting",
      ])

    expect run_command("drafts s") == printed(0, [
      "agent: open",
      "agent: accepted extend acme through 2031-12-31",
      "mine: waits for agent",
      "mine: pending extend acme through 2030-12-31",
      "mine: pending commit",
    ])

    expect run_script("""
      agent: commit
      mine: extend acme through 2032-12-31
      mine: resume
      mine: extend acme through 2032-12-31
      mine: narrow acme through 2032-06-30
      mine: grant nonexclusive tale of fox to Tale in germany for books from 2027-01-01 through 2027-01-01
      mine: extend tale through 2027-01-02
      mine: extend tale through 9999-12-31
      mine: commit

      """)
      == printed(1, [
        "agent: signed",
        "mine: refused: acme already runs through 2031-12-31",
        "mine: skipped commit",
        "mine: skipped extend acme",
        "mine: resumed",
        "mine: accepted extend acme",
        "mine: accepted narrow acme",
        "mine: accepted grant tale",
        "mine: accepted extend tale",
        "mine: accepted extend tale",
        "mine: signed",
      ])

    expect run_script("""
      a: begin
      a: extend acme through 2032-06-30
      a: extend acme through 2033-12-31
      b: begin
      b: extend nosuch through 2033-12-31
      c: begin
      c: end acme
      c: extend acme through 2033-12-31
      d: begin
      d: narrow acme through 2030-12-31
      d: extend acme through 2031-01-01
      d: narrow acme through 2031-01-02

      """)
      == printed(1, [
        "a: refused: acme already runs through 2032-06-30",
        "a: skipped extend acme",
        "b: refused: there is no license named nosuch",
        "c: accepted end acme",
        "c: refused: there is no license named acme",
        "d: accepted narrow acme",
        "d: accepted extend acme",
        "d: refused: narrowing acme can't move its bounds outward",
      ])

    expect run_script("""
      e: begin
      e: extend acme through 2033-12-31
      e: extend acme through 2034-12-31 in germany
      e: commit

      """)
      == printed(
        2,
        ["e: accepted extend acme"],
        error: `line 3: expected the end of the line, but found "in"`,
      )

    expect run_command("list s") == printed(0, [
      "exclusive acme of fox to 'Acme Cards' in europe for cards from 2027-01-01 through 2032-06-30 except in france except in germany through 2027-06-30",
      "nonexclusive tale of fox to Tale in germany for books from 2027-01-01 through 9999-12-31",
    ])
  })
}

test "a wait names a listed place, even if only an extension reaches one" with scenarios {
  whole_years = terms("b", "europe").replace("2027-12-31", "2028-12-31")
  with_store(() => {
    result = run_lines([
      "ann: begin",
      "ann: grant {terms("a", "europe")} except in france, spain through 2027-12-31",
      "ann: extend a through 2028-12-31",
      "bob: begin",
      "bob: grant {whole_years}",
    ])
    expect result.stdout.lines()[2]
      == "bob: waits for ann: {clash_words("b", "a", "france", year: 2028)}"
  })
}

test "an extension waits for the deal that holds its new days, and never overlaps a signed license"
    with scenarios {
  clash = clash_words("a", "b", "spain", year: 2028)
  with_store(() => {
    _ = run_lines(whole_deal("first", "grant {terms("a", "europe")}"))
    _ = run_lines(kept_deal("bob", "grant {terms("b", "spain", year: 2028)}"))
    expect run_lines(kept_deal("ann", "extend a through 2028-12-31") + ["ann: commit"])
      == printed(0, ["ann: kept", "ann: waits for bob: {clash}", "ann: still waiting"])

    if each(true, false) {
      expect run_lines(["bob: commit"])
        == printed(1, ["bob: signed", "ann: refused: {clash}", "ann: skipped commit"])
      expect run_command("list s")
        == printed(0, [terms("a", "europe"), terms("b", "spain", year: 2028)])
    } else {
      expect run_lines(["bob: abort"])
        == printed(0, ["bob: aborted", "ann: accepted extend a", "ann: signed"])
    }
  })
}

test "a kept extension holds its new days in later runs, but only for what the license has left"
    with scenarios {
  clash = clash_words("b", "a", "spain", year: 2028)
  with_store(() => {
    _ = run_lines(whole_deal("first", "grant {terms("a", "europe")}"))
    _ = run_lines(kept_deal("ann", "narrow a in spain") + ["ann: extend a through 2028-12-31"])
    expect run_lines(whole_deal("cat", "grant {terms("c", "france", year: 2028)}")).exit_code == 0
    expect run_lines(kept_deal("bob", "grant {terms("b", "europe", year: 2028)} except in france"))
      == printed(0, ["bob: kept", "bob: waits for ann: {clash}", "bob: still waiting"])

    if each(true, false) {
      expect run_lines(["ann: commit"]) == printed(1, ["ann: signed", "bob: refused: {clash}"])
      expect run_command("list s").stdout.lines()[0]
        == terms("a", "spain").replace("2027-12-31", "2028-12-31")
    } else {
      expect run_lines(["ann: abort"]) == printed(0, ["ann: aborted", "bob: accepted grant b"])
      expect run_command("list s")
        == printed(0, [terms("a", "europe"), terms("c", "france", year: 2028)])
    }
  })
}

test "an extension that would deadlock is refused" with scenarios {
  with_store(() => {
    expect run_lines([
      "ann: begin",
      "bob: begin",
      "ann: grant {terms("a", "europe")}",
      "bob: grant {terms("b", "spain", year: 2028)}",
      "bob: extend a through 2029-12-31",
      "ann: extend a through 2028-01-01",
    ])
      == printed(1, [
        "ann: accepted grant a",
        "bob: accepted grant b",
        "bob: waits for ann: both deals change a",
        "ann: refused: {clash_words("a", "b", "spain", year: 2028)}, and waiting for bob would deadlock",
        "bob: refused: there is no license named a",
      ])
  })
}

// Runs a test's commands on a store in which `renew` waits for `agent` to extend `acme`.
fn with_waiting_renewal(scene: fn()) {
  with_store(() => {
    expect run_lines(
      whole_deal("first", "grant {terms("acme", "france, spain")}")
        + kept_deal("agent", "grant {terms("madrid", "spain", year: 2028)}")
        + kept_deal("renew", "grant {terms("owls", "spain", "owl", year: 2028)}")
        + ["renew: extend acme through 2028-12-31", "renew: commit"]
    )
      == printed(0, [
        "first: accepted grant acme",
        "first: signed",
        "agent: kept",
        "agent: accepted grant madrid",
        "renew: kept",
        "renew: accepted grant owls",
        "renew: waits for agent: {clash_words("acme", "madrid", "spain", year: 2028)}",
        "renew: still waiting",
      ])

    scene()
  })
}

test "an extension goes on once a signing removes its clash" with scenarios {
  trim = whole_deal("trim", "narrow acme in france")
  with_waiting_renewal(() => {
    expect run_lines(trim + ["agent: narrow owls through 2028-06-30"]) == printed(0, [
      "trim: accepted narrow acme",
      "trim: signed",
      "renew: accepted extend acme",
      "renew: signed",
      "agent: accepted narrow owls",
    ])
  })
}

test "an extension is refused once a signing ends its license" with scenarios {
  with_waiting_renewal(() => {
    expect run_lines(whole_deal("trim", "end acme")) == printed(1, [
      "trim: accepted end acme",
      "trim: signed",
      "renew: refused: there is no license named acme",
      "renew: skipped commit",
    ])
  })
}

test "a wait is left alone while its clash remains, whoever is changing its license"
    with scenarios {
  with_waiting_renewal(() => {
    expect run_lines(
      whole_deal("less", "narrow acme in spain")
        + kept_deal("trim", "end acme")
        + whole_deal("other", "grant {terms("paris", "france", year: 2028)}")
    )
      == printed(0, [
        "less: accepted narrow acme",
        "less: signed",
        "trim: kept",
        "trim: accepted end acme",
        "other: accepted grant paris",
        "other: signed",
      ])

    expect run_lines(["trim: abort"]) == printed(0, ["trim: aborted"])
  })
}

test "an extension stops waiting for each deal that a signing takes out of its way" with scenarios {
  with_store(() => {
    _ = run_lines(
      whole_deal("first", "grant {terms("a", "europe")}")
        + kept_deal("bob", "grant {terms("b", "spain", year: 2028)}")
        + kept_deal("cat", "grant {terms("c", "france", year: 2028)}")
        + kept_deal("ann", "extend a through 2028-12-31")
    )
    expect run_lines(whole_deal("trim", "narrow a except in spain")) == printed(0, [
      "trim: accepted narrow a",
      "trim: signed",
      "ann: waits for cat: {clash_words("a", "c", "france", year: 2028)}",
    ])
  })
}

test "a waiting step is refused once rights that it needs are signed, and costs no other deal"
    with scenarios {
  with_store(() => {
    expect run_lines([
      "a: begin",
      "a: grant {terms("a1", "france")}",
      "b: begin",
      "b: grant {terms("b1", "france", "owl")}",
      "b: grant {terms("b2", "france, spain")}",
      "b: commit",
      "c: begin",
      "c: grant {terms("c1", "spain")}",
      "c: commit",
      "a: grant {terms("a2", "france", "owl")}",
      "a: commit",
    ])
      == printed(1, [
        "a: accepted grant a1",
        "b: accepted grant b1",
        "b: waits for a: {clash_words("b2", "a1", "france")}",
        "c: accepted grant c1",
        "c: signed",
        "b: refused: {clash_words("b2", "c1", "spain")}",
        "b: skipped commit",
        "a: accepted grant a2",
        "a: signed",
      ])
  })
}

test "a waiting grant is refused once its name is signed, and not before" with scenarios {
  with_store(() => {
    _ = run_lines(
      kept_deal("ann", "grant {terms("a", "spain")}")
        + kept_deal("bob", "grant {terms("b", "europe")}")
        + kept_deal("cat", "grant {terms("b", "japan", "owl")}")
    )
    expect run_lines(whole_deal("dan", "grant {terms("d", "japan")}"))
      == printed(0, ["dan: accepted grant d", "dan: signed"])
    expect run_lines(["cat: commit"])
      == printed(1, ["cat: signed", "bob: refused: there is already a license named b"])
  })
}

test "a step that loses its rights while another deal has its name waits for just that deal"
    with scenarios {
  with_store(() => {
    _ = run_lines(
      kept_deal("ann", "grant {terms("a", "spain")}")
        + kept_deal("bob", "grant {terms("b", "europe")}")
        + kept_deal("cat", "grant {terms("b", "japan", "owl")}")
    )
    expect run_lines(whole_deal("dan", "grant {terms("d", "france")}")) == printed(0, [
      "dan: accepted grant d",
      "dan: signed",
      "bob: waits for cat: both deals change b",
    ])

    expect run_lines(["cat: abort"])
      == printed(1, ["cat: aborted", "bob: refused: {clash_words("b", "d", "france")}"])
  })
}

test "a step goes on waiting for a deal that takes back the days that it was giving up"
    with scenarios {
  autumn = terms("b", "spain").replace("2027-01-01", "2027-09-01")
  with_store(() => {
    _ = run_lines(
      whole_deal("first", "grant {terms("a", "europe")}")
        + kept_deal("ann", "narrow a through 2027-06-30")
        + kept_deal("bob", "grant {autumn}")
    )
    expect run_lines(["ann: extend a through 2027-12-31"]) == printed(0, ["ann: accepted extend a"])
    expect run_lines(whole_deal("cat", "grant {terms("c", "japan")}"))
      == printed(0, ["cat: accepted grant c", "cat: signed"])
    expect run_lines(["ann: narrow a through 2027-07-31", "ann: commit"])
      == printed(0, ["ann: accepted narrow a", "ann: signed", "bob: accepted grant b"])
  })
}

test "a waiting step doesn't follow a name to somebody else's license" with scenarios {
  with_store(() => {
    expect run_lines(
      whole_deal("f", "grant {terms("acme", "france")}")
        + ["c: begin", "c: end acme", "n: begin", "n: grant {terms("acme", "france", "owl")}"]
        + ["n: narrow acme through 2027-06-30", "n: commit"]
        + whole_deal("e", "end acme")
        + ["c: commit"]
    )
      == printed(1, [
        "f: accepted grant acme",
        "f: signed",
        "c: accepted end acme",
        "n: waits for c: both deals change acme",
        "e: waits for c: both deals change acme",
        "c: signed",
        "n: accepted grant acme",
        "n: accepted narrow acme",
        "n: signed",
        "e: refused: there is no license named acme",
        "e: skipped commit",
      ])
  })
}

// Runs a test's commands on a store in which `e` waits for `agent`, with these steps in its queue.
fn with_queued_steps(before: [Text], steps: [Text], scene: fn()) {
  with_store(() => {
    result = run_lines(
      before
        + kept_deal("agent", "grant {terms("madrid", "spain", "owl")}")
        + kept_deal("e", "grant {terms("seville", "spain", "owl")}")
        + steps.map(step => "e: {step}")
    )
    expect result.exit_code == 0 and result.stdout.ends_with("e: still waiting\n")
    scene()
  })
}

test "nor does a queued step in a later run, but a line that's given afresh does" with scenarios {
  first = whole_deal("f", "grant {terms("acme", "france")}")
  with_queued_steps(first, ["extend acme through 2028-12-31", "commit"], () => {
    expect run_lines(
      whole_deal("c", "end acme") + whole_deal("n", "grant {terms("acme", "france", "owl")}")
    ) == printed(0, ["c: accepted end acme", "c: signed", "n: accepted grant acme", "n: signed"])
    expect run_lines([
      "agent: abort",
      "e: resume",
      "e: extend acme through 2028-01-31",
      "e: commit",
    ])
      == printed(1, [
        "agent: aborted",
        "e: accepted grant seville",
        "e: refused: there is no license named acme",
        "e: skipped commit",
        "e: resumed",
        "e: accepted extend acme",
        "e: signed",
      ])
  })
}

test "a step doesn't wait for a later license that isn't signed yet" with scenarios {
  with_queued_steps([], ["end acme"], () => {
    _ = run_lines(kept_deal("n", "grant {terms("acme", "france")}"))
    expect run_lines(["agent: abort"]) == printed(1, [
      "agent: aborted",
      "e: accepted grant seville",
      "e: refused: there is no license named acme",
    ])
  })
}

test "a queued step changes a license that was accepted before it, or that its own deal grants"
    with scenarios {
  earlier = kept_deal("n", "grant {terms("acme", "france")}")
  steps: List<Text> = ["end acme", "grant {terms("own", "spain")}", "end own"]
  with_queued_steps(earlier, steps, () => {
    expect run_lines(["n: commit"]) == printed(0, ["n: signed"])
    expect run_lines(["agent: abort"]) == printed(0, [
      "agent: aborted",
      "e: accepted grant seville",
      "e: accepted end acme",
      "e: accepted grant own",
      "e: accepted end own",
    ])
  })
}

test "a picture isn't sold twice because its hyphen was pasted from a contract" with scenarios {
  pasted = "red\u{2011}fox"
  with_store(() => {
    expect run_lines(
      ["picture red-fox"]
        + whole_deal("a", "grant {terms("x", "france", "red-fox")}")
        + ["picture {pasted}"]
        + whole_deal("b", "grant {terms("y", "france", pasted)}")
    )
      == printed(
        2,
        ["a: accepted grant x", "a: signed"],
        error: "line 5: the picture {pasted} looks too much like red-fox",
      )
  })
}

test "a comment doesn't swallow the step after a lone CR" with scenarios {
  with_store(() => {
    expect run_lines([
      "# Spring deals\r",
      "territory europe",
      "territory france, spain under europe",
      "use books",
      "picture fox",
      "a: begin",
      "a: grant {terms("x", "europe")} # agreed\r",
      "# not France\ra: narrow x except in france",
      "a: commit",
    ]) == printed(2, ["a: accepted grant x"], error: "line 8: a comment has a line break in it")
  })
}

// Runs a test's commands on a store in which some licenses have just the rest of Europe.
fn with_spring_deals(scene: fn()) {
  script = """
    territory europe
    territory france, germany under europe
    use cards
    picture fox, owl
    zed: begin
    zed: grant nonexclusive shop of fox to Shop in europe for cards from 2027-01-01 through 2027-12-31 except in france, germany
    zed: commit
    ann: begin
    ann: grant nonexclusive mall of fox to Mall in europe for cards from 2027-01-01 through 2027-12-31 except in france, germany
    ann: commit
    mia: begin
    mia: grant exclusive paris of fox to Paris in france for cards from 2027-01-01 through 2027-12-31
    mia: grant exclusive night of owl to Night in europe for cards from 2027-01-01 through 2027-12-31 except in france, germany
    mia: commit
    bob: begin
    bob: grant nonexclusive late of owl to Late in europe for cards from 2027-12-31 through 2027-12-31
    bob: commit

    """
  with_machine(() => {
    expect run_command("run s").exit_code == 0
    write_file("spring.rights", script)
    expect run_command("run s spring.rights") == printed(1, [
      "zed: accepted grant shop",
      "zed: signed",
      "ann: accepted grant mall",
      "ann: signed",
      "mia: accepted grant paris",
      "mia: accepted grant night",
      "mia: signed",
      "bob: refused: late clashes with night over owl for cards in the rest of europe on 2027-12-31",
      "bob: skipped commit",
    ])

    scene()
  })
}

test "a clash can be in the rest of a territory, and deals are listed oldest first" with scenarios {
  with_spring_deals(() => expect run_command("deals s") == printed(0, ["zed", "ann", "mia"]))
}

test "a step is refused over a new territory, a taken name, no rights or its own deal's license"
    with scenarios {
  with_spring_deals(() => {
    expect run_script("""
      territory spain under europe
      a: begin
      a: grant exclusive madrid of owl to Madrid in spain for cards from 2027-12-31 through 2027-12-31
      b: begin
      b: grant exclusive paris of owl to Paris in france for cards from 2027-01-01 through 2027-12-31
      c: begin
      c: grant exclusive void of owl to Void in france for cards from 2027-01-01 through 2027-12-31 except in europe
      d: begin
      d: narrow paris except for cards
      e: begin
      e: grant exclusive one of owl to Bonn in germany for cards from 2027-01-01 through 2027-12-31
      e: grant nonexclusive two of owl to Bonn in germany for cards from 2027-12-31 through 2027-12-31

      """)
      == printed(1, [
        "a: refused: madrid clashes with night over owl for cards in spain on 2027-12-31",
        "b: refused: there is already a license named paris",
        "c: refused: void would cover nothing",
        "d: refused: paris would cover nothing",
        "e: accepted grant one",
        "e: refused: two clashes with one over owl for cards in germany on 2027-12-31",
      ])
  })
}

test "a step waits for days that are being given up, but is refused over those that aren't"
    with scenarios {
  with_spring_deals(() => {
    expect run_script("""
      back: begin
      back: narrow paris through 2027-06-30
      early: begin
      early: grant exclusive june of fox to June in france for cards from 2027-06-30 through 2027-06-30
      late: begin
      late: grant exclusive lyon of fox to Lyon in france for cards from 2027-12-31 through 2027-12-31
      late: commit
      back: extend paris through 2027-12-31
      other: begin
      other: end shop
      other: commit
      back: narrow paris through 2027-12-30
      back: commit

      """)
      == printed(1, [
        "back: accepted narrow paris",
        "early: refused: june clashes with paris over fox for cards in france on 2027-06-30",
        "late: waits for back: lyon clashes with paris over fox for cards in france on 2027-12-31",
        "back: accepted extend paris",
        "other: accepted end shop",
        "other: signed",
        "back: accepted narrow paris",
        "back: signed",
        "late: accepted grant lyon",
        "late: signed",
      ])
  })
}

test "a waiting step holds neither its name nor its rights" with scenarios {
  with_store(() => {
    expect run_script("""
      territory europe
      territory france, germany under europe
      use cards
      picture fox, owl
      a: begin
      a: grant exclusive paris of fox to Paris in france for cards from 2027-12-31 through 2027-12-31
      b: begin
      b: grant exclusive acme of fox to Acme in france, germany for cards from 2027-12-31 through 2027-12-31
      b: commit
      c: begin
      c: grant exclusive acme of owl to Other in france for cards from 2027-12-31 through 2027-12-31
      d: begin
      d: grant exclusive bonn of fox to Bonn in germany for cards from 2027-12-31 through 2027-12-31
      d: commit
      c: abort
      a: commit

      """)
      == printed(1, [
        "a: accepted grant paris",
        "b: waits for a: acme clashes with paris over fox for cards in france on 2027-12-31",
        "c: accepted grant acme",
        "d: accepted grant bonn",
        "d: signed",
        "b: waits for c: both deals change acme",
        "c: aborted",
        "b: refused: acme clashes with bonn over fox for cards in germany on 2027-12-31",
        "b: skipped commit",
        "a: signed",
      ])
  })
}

test "nothing can be put above an existing territory" with scenarios {
  error = "line 2: the territory europe is already somewhere else in its tree"
  with_store(() => {
    expect run_lines(["territory world", "territory europe under world"]) == printed(2, [], error)
  })
}
