// Moving the last day of a license later.
import server/scenarios { run_command }
import ../main {
  clash_words, kept_deal, printed, run_lines, run_script, terms, whole_deal, with_store,
}

test "a license is renewed under its own name" with scenarios {
  with_store(() => {
    expect run_script("""
      territory europe
      territory france, germany under europe
      use cards, books
      picture fox
      first: begin
      first: grant exclusive acme of fox to "Acme Cards" in europe for cards from 2027-01-01 through 2027-12-31 except in france except in germany through 2027-06-30
      first: commit
      renew: begin
      renew: extend acme through 2029-12-31
      renew: commit
      maybe: begin
      maybe: extend acme through 2035-12-31
      maybe: abort

      """)
      == printed(0, [
        "first: accepted grant acme",
        "first: signed",
        "renew: accepted extend acme",
        "renew: signed",
        "maybe: accepted extend acme",
        "maybe: aborted",
      ])

    expect run_command("list s") == printed(0, [
      "exclusive acme of fox to 'Acme Cards' in europe for cards from 2027-01-01 through 2029-12-31 except in france except in germany through 2027-06-30",
    ])

    expect run_script("""
      agent: begin
      agent: keep
      agent: extend acme through 2031-12-31
      mine: begin
      mine: keep
      mine: extend acme through 2030-12-31
      mine: commit

      """)
      == printed(0, [
        "agent: kept",
        "agent: accepted extend acme",
        "mine: kept",
        "mine: waits for agent: both deals change acme",
        "mine: still waiting",
      ])

    expect run_command("drafts s") == printed(0, [
      "agent: open",
      "agent: accepted extend acme through 2031-12-31",
      "mine: waits for agent",
      "mine: pending extend acme through 2030-12-31",
      "mine: pending commit",
    ])

    expect run_script("""
      agent: commit
      mine: extend acme through 2032-12-31
      mine: resume
      mine: extend acme through 2032-12-31
      mine: narrow acme through 2032-06-30
      mine: grant nonexclusive tale of fox to Tale in germany for books from 2027-01-01 through 2027-01-01
      mine: extend tale through 2027-01-02
      mine: extend tale through 9999-12-31
      mine: commit

      """)
      == printed(1, [
        "agent: signed",
        "mine: refused: acme already runs through 2031-12-31",
        "mine: skipped commit",
        "mine: skipped extend acme",
        "mine: resumed",
        "mine: accepted extend acme",
        "mine: accepted narrow acme",
        "mine: accepted grant tale",
        "mine: accepted extend tale",
        "mine: accepted extend tale",
        "mine: signed",
      ])

    expect run_script("""
      a: begin
      a: extend acme through 2032-06-30
      a: extend acme through 2033-12-31
      b: begin
      b: extend nosuch through 2033-12-31
      c: begin
      c: end acme
      c: extend acme through 2033-12-31
      d: begin
      d: narrow acme through 2030-12-31
      d: extend acme through 2031-01-01
      d: narrow acme through 2031-01-02

      """)
      == printed(1, [
        "a: refused: acme already runs through 2032-06-30",
        "a: skipped extend acme",
        "b: refused: there is no license named nosuch",
        "c: accepted end acme",
        "c: refused: there is no license named acme",
        "d: accepted narrow acme",
        "d: accepted extend acme",
        "d: refused: narrowing acme can't move its bounds outward",
      ])

    expect run_script("""
      e: begin
      e: extend acme through 2033-12-31
      e: extend acme through 2034-12-31 in germany
      e: commit

      """)
      == printed(
        2,
        ["e: accepted extend acme"],
        error: `line 3: expected the end of the line, but found "in"`,
      )

    expect run_command("list s") == printed(0, [
      "exclusive acme of fox to 'Acme Cards' in europe for cards from 2027-01-01 through 2032-06-30 except in france except in germany through 2027-06-30",
      "nonexclusive tale of fox to Tale in germany for books from 2027-01-01 through 9999-12-31",
    ])
  })
}

test "a wait names a listed place, even if only an extension reaches one" with scenarios {
  whole_years = terms("b", "europe").replace("2027-12-31", "2028-12-31")
  with_store(() => {
    result = run_lines([
      "ann: begin",
      "ann: grant {terms("a", "europe")} except in france, spain through 2027-12-31",
      "ann: extend a through 2028-12-31",
      "bob: begin",
      "bob: grant {whole_years}",
    ])
    expect result.stdout.lines()[2]
      == "bob: waits for ann: {clash_words("b", "a", "france", year: 2028)}"
  })
}

test "an extension waits for the deal that holds its new days, and never overlaps a signed license"
    with scenarios {
  clash = clash_words("a", "b", "spain", year: 2028)
  with_store(() => {
    _ = run_lines(whole_deal("first", "grant {terms("a", "europe")}"))
    _ = run_lines(kept_deal("bob", "grant {terms("b", "spain", year: 2028)}"))
    expect run_lines(kept_deal("ann", "extend a through 2028-12-31") + ["ann: commit"])
      == printed(0, ["ann: kept", "ann: waits for bob: {clash}", "ann: still waiting"])

    if each(true, false) {
      expect run_lines(["bob: commit"])
        == printed(1, ["bob: signed", "ann: refused: {clash}", "ann: skipped commit"])
      expect run_command("list s")
        == printed(0, [terms("a", "europe"), terms("b", "spain", year: 2028)])
    } else {
      expect run_lines(["bob: abort"])
        == printed(0, ["bob: aborted", "ann: accepted extend a", "ann: signed"])
    }
  })
}

test "a kept extension holds its new days in later runs, but only for what the license has left"
    with scenarios {
  clash = clash_words("b", "a", "spain", year: 2028)
  with_store(() => {
    _ = run_lines(whole_deal("first", "grant {terms("a", "europe")}"))
    _ = run_lines(kept_deal("ann", "narrow a in spain") + ["ann: extend a through 2028-12-31"])
    expect run_lines(whole_deal("cat", "grant {terms("c", "france", year: 2028)}")).exit_code == 0
    expect run_lines(kept_deal("bob", "grant {terms("b", "europe", year: 2028)} except in france"))
      == printed(0, ["bob: kept", "bob: waits for ann: {clash}", "bob: still waiting"])

    if each(true, false) {
      expect run_lines(["ann: commit"]) == printed(1, ["ann: signed", "bob: refused: {clash}"])
      expect run_command("list s").stdout.lines()[0]
        == terms("a", "spain").replace("2027-12-31", "2028-12-31")
    } else {
      expect run_lines(["ann: abort"]) == printed(0, ["ann: aborted", "bob: accepted grant b"])
      expect run_command("list s")
        == printed(0, [terms("a", "europe"), terms("c", "france", year: 2028)])
    }
  })
}

test "an extension that would deadlock is refused" with scenarios {
  with_store(() => {
    expect run_lines([
      "ann: begin",
      "bob: begin",
      "ann: grant {terms("a", "europe")}",
      "bob: grant {terms("b", "spain", year: 2028)}",
      "bob: extend a through 2029-12-31",
      "ann: extend a through 2028-01-01",
    ])
      == printed(1, [
        "ann: accepted grant a",
        "bob: accepted grant b",
        "bob: waits for ann: both deals change a",
        "ann: refused: {clash_words("a", "b", "spain", year: 2028)}, and waiting for bob would deadlock",
        "bob: refused: there is no license named a",
      ])
  })
}
