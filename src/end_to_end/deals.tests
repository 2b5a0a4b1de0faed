// The answers and exit codes that ordinary deals get.
import server/scenarios { run_command, write_file }
import ../main {
  clash_words, example, printed, run_lines, run_script, terms, whole_deal, with_machine, with_store,
}

// Runs a test's commands on a store in which some licenses have just the rest of Europe.
fn with_spring_deals(scene: fn()) {
  script = """
    territory europe
    territory france, germany under europe
    use cards
    picture fox, owl
    zed: begin
    zed: grant nonexclusive shop of fox to Shop in europe for cards from 2027-01-01 through 2027-12-31 except in france, germany
    zed: commit
    ann: begin
    ann: grant nonexclusive mall of fox to Mall in europe for cards from 2027-01-01 through 2027-12-31 except in france, germany
    ann: commit
    mia: begin
    mia: grant exclusive paris of fox to Paris in france for cards from 2027-01-01 through 2027-12-31
    mia: grant exclusive night of owl to Night in europe for cards from 2027-01-01 through 2027-12-31 except in france, germany
    mia: commit
    bob: begin
    bob: grant nonexclusive late of owl to Late in europe for cards from 2027-12-31 through 2027-12-31
    bob: commit

    """
  with_machine(() => {
    expect run_command("run s").exit_code == 0
    write_file("spring.rights", script)
    expect run_command("run s spring.rights") == printed(1, [
      "zed: accepted grant shop",
      "zed: signed",
      "ann: accepted grant mall",
      "ann: signed",
      "mia: accepted grant paris",
      "mia: accepted grant night",
      "mia: signed",
      "bob: refused: late clashes with night over owl for cards in the rest of europe on 2027-12-31",
      "bob: skipped commit",
    ])

    scene()
  })
}

test "the example script" with scenarios {
  clash = "berlin clashes with acme over fox for cards in germany on 2027-06-01"
  with_machine(() => {
    write_file("example", example)
    expect run_command("run s").exit_code == 0
    expect run_command("run s example") == printed(1, [
      "agent: accepted grant acme",
      "mine: accepted grant paris",
      "mine: waits for agent: {clash}",
      "agent: signed",
      "mine: refused: {clash}",
      "mine: skipped commit",
      "buyback: accepted narrow acme",
      "retry: waits for buyback: {clash}",
      "buyback: signed",
      "retry: accepted grant berlin",
      "retry: signed",
    ])

    expect run_command("deals s") == printed(0, ["agent", "buyback", "retry"])
    expect run_command("list s") == printed(0, [
      "exclusive acme of fox to 'Acme Press' in europe for print from 2027-01-01 through 2029-12-31"
        + " except in france for cards except in germany from 2027-06-01",
      "nonexclusive berlin of fox to Kartenhaus in germany for cards"
        + " from 2027-06-01 through 2028-05-31",
    ])
  })
}

test "a later run keeps to what was signed, even in a territory that's added later" with scenarios {
  with_store(() => {
    expect run_lines(whole_deal("ann", "grant {terms("a", "europe")} except in france, spain"))
      == printed(0, ["ann: accepted grant a", "ann: signed"])
    expect run_lines([
      "territory italy under europe",
      "bob: begin",
      "bob: grant {terms("b", "europe")}",
    ]) == printed(1, ["bob: refused: b clashes with a over fox for books in italy on 2027-01-01"])
  })
}

test "a clash can be in the rest of a territory, and deals are listed oldest first" with scenarios {
  with_spring_deals(() => expect run_command("deals s") == printed(0, ["zed", "ann", "mia"]))
}

test "a step is refused over a new territory, a taken name, no rights or its own deal's license"
    with scenarios {
  with_spring_deals(() => {
    expect run_script("""
      territory spain under europe
      a: begin
      a: grant exclusive madrid of owl to Madrid in spain for cards from 2027-12-31 through 2027-12-31
      b: begin
      b: grant exclusive paris of owl to Paris in france for cards from 2027-01-01 through 2027-12-31
      c: begin
      c: grant exclusive void of owl to Void in france for cards from 2027-01-01 through 2027-12-31 except in europe
      d: begin
      d: narrow paris except for cards
      e: begin
      e: grant exclusive one of owl to Bonn in germany for cards from 2027-01-01 through 2027-12-31
      e: grant nonexclusive two of owl to Bonn in germany for cards from 2027-12-31 through 2027-12-31

      """)
      == printed(1, [
        "a: refused: madrid clashes with night over owl for cards in spain on 2027-12-31",
        "b: refused: there is already a license named paris",
        "c: refused: void would cover nothing",
        "d: refused: paris would cover nothing",
        "e: accepted grant one",
        "e: refused: two clashes with one over owl for cards in germany on 2027-12-31",
      ])
  })
}

test "a step waits for days that are being given up, but is refused over those that aren't"
    with scenarios {
  with_spring_deals(() => {
    expect run_script("""
      back: begin
      back: narrow paris through 2027-06-30
      early: begin
      early: grant exclusive june of fox to June in france for cards from 2027-06-30 through 2027-06-30
      late: begin
      late: grant exclusive lyon of fox to Lyon in france for cards from 2027-12-31 through 2027-12-31
      late: commit
      back: extend paris through 2027-12-31
      other: begin
      other: end shop
      other: commit
      back: narrow paris through 2027-12-30
      back: commit

      """)
      == printed(1, [
        "back: accepted narrow paris",
        "early: refused: june clashes with paris over fox for cards in france on 2027-06-30",
        "late: waits for back: lyon clashes with paris over fox for cards in france on 2027-12-31",
        "back: accepted extend paris",
        "other: accepted end shop",
        "other: signed",
        "back: accepted narrow paris",
        "back: signed",
        "late: accepted grant lyon",
        "late: signed",
      ])
  })
}

test "a deal that's unfinished at the end isn't signed, nor is one that waits for it"
    with scenarios {
  with_store(() => {
    bob = whole_deal("bob", "grant {terms("b", "spain")}")
    expect run_lines(["ann: begin", "ann: grant {terms("a", "europe")}"] + bob) == printed(1, [
      "ann: accepted grant a",
      "bob: waits for ann: b clashes with a over fox for books in spain on 2027-01-01",
      "ann: unfinished, and so not signed",
      "bob: unfinished, and so not signed",
    ])

    expect run_lines(bob) == printed(0, ["bob: accepted grant b", "bob: signed"])
  })
}

test "a run whose only refusal is a deadlock exits with 1" with scenarios {
  with_store(() => {
    expect run_lines([
      "mine: begin",
      "agent: begin",
      "mine: grant {terms("paris", "france")}",
      "agent: grant {terms("madrid", "spain")}",
      "mine: grant {terms("seville", "spain")}",
      "agent: grant {terms("lyon", "france")}",
      "mine: commit",
    ])
      == printed(1, [
        "mine: accepted grant paris",
        "agent: accepted grant madrid",
        "mine: waits for agent: {clash_words("seville", "madrid", "spain")}",
        "agent: refused: {clash_words("lyon", "paris", "france")}, and waiting for mine would deadlock",
        "mine: accepted grant seville",
        "mine: signed",
      ])
  })
}

test "a run whose only refusal is a signed deal's name exits with 1" with scenarios {
  with_store(() => {
    expect run_lines(["mine: begin", "mine: commit"]).exit_code == 0
    expect run_lines(["mine: begin"])
      == printed(1, ["mine: refused: a deal of this name is already signed"])
  })
}

test "a wait, an abort and the steps that it skips aren't refusals" with scenarios {
  with_store(() => {
    ann = ["ann: begin", "ann: grant {terms("a", "europe")}"]
    bob = whole_deal("bob", "grant {terms("b", "spain")}")
    result = run_lines(ann + bob + ["bob: abort", "ann: commit"])
    expect result.exit_code == 0
    expect result.stdout.ends_with(
      "bob: aborted\nbob: skipped grant b\nbob: skipped commit\nann: signed\n"
    )
  })
}
