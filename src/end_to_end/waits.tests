// Which signings end a wait, and which leave it alone.
import server/scenarios
import ../main {
  clash_words, kept_deal, printed, run_lines, run_script, terms, whole_deal, with_store,
}

// Runs a test's commands on a store in which `renew` waits for `agent` to extend `acme`.
fn with_waiting_renewal(scene: fn()) {
  with_store(() => {
    expect run_lines(
      whole_deal("first", "grant {terms("acme", "france, spain")}")
        + kept_deal("agent", "grant {terms("madrid", "spain", year: 2028)}")
        + kept_deal("renew", "grant {terms("owls", "spain", "owl", year: 2028)}")
        + ["renew: extend acme through 2028-12-31", "renew: commit"]
    )
      == printed(0, [
        "first: accepted grant acme",
        "first: signed",
        "agent: kept",
        "agent: accepted grant madrid",
        "renew: kept",
        "renew: accepted grant owls",
        "renew: waits for agent: {clash_words("acme", "madrid", "spain", year: 2028)}",
        "renew: still waiting",
      ])

    scene()
  })
}

test "an extension goes on once a signing removes its clash" with scenarios {
  trim = whole_deal("trim", "narrow acme in france")
  with_waiting_renewal(() => {
    expect run_lines(trim + ["agent: narrow owls through 2028-06-30"]) == printed(0, [
      "trim: accepted narrow acme",
      "trim: signed",
      "renew: accepted extend acme",
      "renew: signed",
      "agent: accepted narrow owls",
    ])
  })
}

test "an extension is refused once a signing ends its license" with scenarios {
  with_waiting_renewal(() => {
    expect run_lines(whole_deal("trim", "end acme")) == printed(1, [
      "trim: accepted end acme",
      "trim: signed",
      "renew: refused: there is no license named acme",
      "renew: skipped commit",
    ])
  })
}

test "a wait is left alone while its clash remains, whoever is changing its license"
    with scenarios {
  with_waiting_renewal(() => {
    expect run_lines(
      whole_deal("less", "narrow acme in spain")
        + kept_deal("trim", "end acme")
        + whole_deal("other", "grant {terms("paris", "france", year: 2028)}")
    )
      == printed(0, [
        "less: accepted narrow acme",
        "less: signed",
        "trim: kept",
        "trim: accepted end acme",
        "other: accepted grant paris",
        "other: signed",
      ])

    expect run_lines(["trim: abort"]) == printed(0, ["trim: aborted"])
  })
}

test "an extension stops waiting for each deal that a signing takes out of its way" with scenarios {
  with_store(() => {
    _ = run_lines(
      whole_deal("first", "grant {terms("a", "europe")}")
        + kept_deal("bob", "grant {terms("b", "spain", year: 2028)}")
        + kept_deal("cat", "grant {terms("c", "france", year: 2028)}")
        + kept_deal("ann", "extend a through 2028-12-31")
    )
    expect run_lines(whole_deal("trim", "narrow a except in spain")) == printed(0, [
      "trim: accepted narrow a",
      "trim: signed",
      "ann: waits for cat: {clash_words("a", "c", "france", year: 2028)}",
    ])
  })
}

test "a waiting step is refused once rights that it needs are signed, and costs no other deal"
    with scenarios {
  with_store(() => {
    expect run_lines([
      "a: begin",
      "a: grant {terms("a1", "france")}",
      "b: begin",
      "b: grant {terms("b1", "france", "owl")}",
      "b: grant {terms("b2", "france, spain")}",
      "b: commit",
      "c: begin",
      "c: grant {terms("c1", "spain")}",
      "c: commit",
      "a: grant {terms("a2", "france", "owl")}",
      "a: commit",
    ])
      == printed(1, [
        "a: accepted grant a1",
        "b: accepted grant b1",
        "b: waits for a: {clash_words("b2", "a1", "france")}",
        "c: accepted grant c1",
        "c: signed",
        "b: refused: {clash_words("b2", "c1", "spain")}",
        "b: skipped commit",
        "a: accepted grant a2",
        "a: signed",
      ])
  })
}

test "a waiting grant is refused once its name is signed, and not before" with scenarios {
  with_store(() => {
    _ = run_lines(
      kept_deal("ann", "grant {terms("a", "spain")}")
        + kept_deal("bob", "grant {terms("b", "europe")}")
        + kept_deal("cat", "grant {terms("b", "japan", "owl")}")
    )
    expect run_lines(whole_deal("dan", "grant {terms("d", "japan")}"))
      == printed(0, ["dan: accepted grant d", "dan: signed"])
    expect run_lines(["cat: commit"])
      == printed(1, ["cat: signed", "bob: refused: there is already a license named b"])
  })
}

test "a step that loses its rights while another deal has its name waits for just that deal"
    with scenarios {
  with_store(() => {
    _ = run_lines(
      kept_deal("ann", "grant {terms("a", "spain")}")
        + kept_deal("bob", "grant {terms("b", "europe")}")
        + kept_deal("cat", "grant {terms("b", "japan", "owl")}")
    )
    expect run_lines(whole_deal("dan", "grant {terms("d", "france")}")) == printed(0, [
      "dan: accepted grant d",
      "dan: signed",
      "bob: waits for cat: both deals change b",
    ])

    expect run_lines(["cat: abort"])
      == printed(1, ["cat: aborted", "bob: refused: {clash_words("b", "d", "france")}"])
  })
}

test "a step goes on waiting for a deal that takes back the days that it was giving up"
    with scenarios {
  autumn = terms("b", "spain").replace("2027-01-01", "2027-09-01")
  with_store(() => {
    _ = run_lines(
      whole_deal("first", "grant {terms("a", "europe")}")
        + kept_deal("ann", "narrow a through 2027-06-30")
        + kept_deal("bob", "grant {autumn}")
    )
    expect run_lines(["ann: extend a through 2027-12-31"]) == printed(0, ["ann: accepted extend a"])
    expect run_lines(whole_deal("cat", "grant {terms("c", "japan")}"))
      == printed(0, ["cat: accepted grant c", "cat: signed"])
    expect run_lines(["ann: narrow a through 2027-07-31", "ann: commit"])
      == printed(0, ["ann: accepted narrow a", "ann: signed", "bob: accepted grant b"])
  })
}

test "a waiting step holds neither its name nor its rights" with scenarios {
  with_store(() => {
    expect run_script("""
      territory europe
      territory france, germany under europe
      use cards
      picture fox, owl
      a: begin
      a: grant exclusive paris of fox to Paris in france for cards from 2027-12-31 through 2027-12-31
      b: begin
      b: grant exclusive acme of fox to Acme in france, germany for cards from 2027-12-31 through 2027-12-31
      b: commit
      c: begin
      c: grant exclusive acme of owl to Other in france for cards from 2027-12-31 through 2027-12-31
      d: begin
      d: grant exclusive bonn of fox to Bonn in germany for cards from 2027-12-31 through 2027-12-31
      d: commit
      c: abort
      a: commit

      """)
      == printed(1, [
        "a: accepted grant paris",
        "b: waits for a: acme clashes with paris over fox for cards in france on 2027-12-31",
        "c: accepted grant acme",
        "d: accepted grant bonn",
        "d: signed",
        "b: waits for c: both deals change acme",
        "c: aborted",
        "b: refused: acme clashes with bonn over fox for cards in germany on 2027-12-31",
        "b: skipped commit",
        "a: signed",
      ])
  })
}
