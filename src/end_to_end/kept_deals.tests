// Deals that stay open from one run to the next.
import server/scenarios { becomes_true, run_command, start_command }
import ../main {
  clash_words, kept_deal, printed, run_lines, run_script, terms, whole_deal, with_store,
}

test "a kept deal holds its rights in later runs, until it's signed or aborted" with scenarios {
  bob = whole_deal("bob", "grant {terms("b", "spain")}")
  with_store(() => {
    expect run_lines(["ann: begin", "ann: grant {terms("a", "europe")}", "ann: keep", "ann: keep"])
      == printed(0, ["ann: accepted grant a", "ann: kept", "ann: kept"])
    expect run_lines(["ann: begin"])
      == printed(2, [], error: "line 1: the deal ann is already open")
    expect run_command(each("list s", "deals s")) == printed(0, [])
    expect run_lines(bob) == printed(1, [
      "bob: waits for ann: {clash_words("b", "a", "spain")}",
      "bob: unfinished, and so not signed",
    ])

    if each(true, false) {
      expect run_lines(["ann: commit"]) == printed(0, ["ann: signed"])
      expect run_command("list s") == printed(0, [terms("a", "europe")])
    } else {
      expect run_lines(["ann: abort"]) == printed(0, ["ann: aborted"])
      expect run_lines(bob) == printed(0, ["bob: accepted grant b", "bob: signed"])
    }

    expect run_lines(["ann: keep"]) == printed(2, [], error: "line 1: no deal named ann is open")
  })
}

test "a deal that was refused can't be kept" with scenarios {
  with_store(() => {
    expect run_lines(["ann: begin", "ann: end a", "ann: keep"])
      == printed(1, ["ann: refused: there is no license named a", "ann: skipped keep"])
    expect run_lines(["ann: begin", "ann: commit"]) == printed(0, ["ann: signed"])
  })
}

test "a kept deal goes on once the deal that it waits for is dropped, however that run ends"
    with scenarios {
  script = ["ann: begin", "ann: grant {terms("a", "europe")}"]
    + whole_deal("bob", "grant {terms("b", "spain")}")
    + ["bob: keep"]
  before: List<Text> = [
    "ann: accepted grant a",
    "bob: waits for ann: {clash_words("b", "a", "spain")}",
    "bob: kept",
  ]
  after: List<Text> = ["bob: accepted grant b", "bob: signed"]
  with_store(() => {
    match each("end", "mistake", "kill") {
      "end" => {
        expect run_lines(script)
          == printed(1, before + ["ann: unfinished, and so not signed"] + after)
        return
      }
      "mistake" => expect run_lines(script + ["oops"]).stdout == printed(2, before).stdout
      else => {
        process = start_command("run s")
        process.type_text("{script.join("\n")}\n")
        expect becomes_true(1s, () => process.stdout() == printed(0, before).stdout)
        process.signal(:kill)
      }
    }

    expect run_lines(["ann: begin", "ann: abort"]) == printed(0, after + ["ann: aborted"])
  })
}

test "of kept steps that can go on, the one that was given first goes first, across runs"
    with scenarios {
  with_store(() => {
    _ = run_lines(kept_deal("ann", "grant {terms("a", "europe")}"))
    _ = run_lines(kept_deal("dan", "grant {terms("d", "spain")}"))
    _ = run_lines(kept_deal("cat", "grant {terms("c", "france")}"))
    _ = run_lines(["dan: commit"])
    expect run_lines(["ann: abort"]) == printed(0, [
      "ann: aborted",
      "dan: accepted grant d",
      "cat: accepted grant c",
      "dan: signed",
    ])
  })
}

test "a kept deal's refusal skips its steps in every run, until it's resumed" with scenarios {
  with_store(() => {
    _ = run_lines(kept_deal("ann", "grant {terms("a", "spain")}"))
    _ = run_lines(kept_deal("bob", "grant {terms("b", "japan")}"))
    _ = run_lines(["bob: grant {terms("c", "spain")}", "bob: end b", "bob: commit"])
    expect run_lines(["ann: commit"]) == printed(1, [
      "ann: signed",
      "bob: refused: {clash_words("c", "a", "spain")}",
      "bob: skipped end b",
      "bob: skipped commit",
    ])

    expect run_lines([]) == printed(0, [])
    expect run_lines(["bob: keep"]) == printed(0, ["bob: kept"])
    expect run_lines(["bob: end b"]) == printed(1, ["bob: skipped end b"])
    expect run_lines(["bob: commit"]) == printed(1, ["bob: skipped commit"])
    if each(true, false) {
      expect run_lines(["bob: resume"]) == printed(0, ["bob: resumed"])
      expect run_lines(["bob: commit"]) == printed(0, ["bob: signed"])
      expect run_command("list s") == printed(0, [terms("a", "spain"), terms("b", "japan")])
    } else {
      expect run_lines(["bob: abort"]) == printed(0, ["bob: aborted"])
      expect run_lines(["bob: begin", "bob: commit"]) == printed(0, ["bob: signed"])
      expect run_command("list s") == printed(0, [terms("a", "spain")])
    }
  })
}

test "only a kept deal that's been refused can be resumed" with scenarios {
  lines: List<Text> = each(
    ["# ann was never begun"],
    ["ann: begin"],
    ["ann: begin", "ann: keep"],
    ["ann: begin", "ann: end a"],
    ["ann: begin", "ann: keep", "ann: end a", "ann: resume"],
    ["ann: begin", "ann: keep", "ann: end a", "ann: abort"],
  )
  with_store(() => {
    result = run_lines(lines + ["ann: resume"])
    expect result.exit_code == 2
    expect result.stderr == "rights: line {lines.size + 1}: the deal ann has nothing to resume\n"
  })
}

test "a refusal before the script's first line or after its last gives exit code 1" with scenarios {
  script = ["ann: begin", "ann: grant {terms("a", "europe")}"] + kept_deal("bob", "end a")
  refusal = "bob: refused: there is no license named a"
  with_store(() => {
    if each(true, false) {
      expect run_lines(script + ["oops"]).exit_code == 2
      expect run_lines([]) == printed(1, [refusal])
    } else {
      result = run_lines(script)
      expect result.exit_code == 1 and result.stdout.ends_with("not signed\n{refusal}\n")
    }
  })
}

test "last of all, the kept deals that the script named say if they're still waiting"
    with scenarios {
  with_store(() => {
    _ = run_lines(kept_deal("ann", "grant {terms("a", "spain")}"))
    _ = run_lines(kept_deal("dan", "end a") + kept_deal("cat", "end a"))
    expect run_lines([]) == printed(0, [])
    expect run_lines(["dan: commit", "ann: keep", "cat: keep"])
      == printed(0, ["ann: kept", "cat: kept", "cat: still waiting", "dan: still waiting"])

    eve = ["eve: begin", "eve: grant {terms("e", "france")}"]
    expect run_lines(eve + kept_deal("bob", "grant {terms("b", "europe")}")) == printed(1, [
      "eve: accepted grant e",
      "bob: kept",
      "bob: waits for ann: {clash_words("b", "a", "spain")}",
      "bob: waits for eve: {clash_words("b", "e", "france")}",
      "eve: unfinished, and so not signed",
      "bob: waits for ann: {clash_words("b", "a", "spain")}",
      "bob: still waiting",
    ])
  })
}

test "a negotiation over several runs" with scenarios {
  with_store(() => {
    expect run_script("""
      territory europe
      territory france, germany under europe
      use cards
      picture fox
      first: begin
      first: grant exclusive old of fox to Old in europe for cards from 2027-01-01 through 2027-03-31
      first: commit
      agent: begin
      agent: grant exclusive acme of fox to "Acme Cards" for cards in europe from 2027-04-01 through 2027-06-01 except in france
      agent: keep
      agent: narrow old through 2027-02-28 in germany

      """)
      == printed(0, [
        "first: accepted grant old",
        "first: signed",
        "agent: accepted grant acme",
        "agent: kept",
        "agent: accepted narrow old",
      ])

    expect run_script("""
      mine: begin
      mine: grant exclusive paris of fox to Paris in france for cards from 2027-06-01 through 2027-12-31
      mine: grant exclusive berlin of fox to Berlin in germany for cards from 2027-06-01 through 2027-12-31
      mine: commit
      mine: keep
      quick: begin
      quick: grant nonexclusive bonn of fox to Bonn in germany for cards from 2027-03-01 through 2027-03-01
      quick: commit

      """)
      == printed(1, [
        "mine: accepted grant paris",
        "mine: waits for agent: berlin clashes with acme over fox for cards in germany on 2027-06-01",
        "mine: kept",
        "quick: waits for agent: bonn clashes with old over fox for cards in germany on 2027-03-01",
        "quick: unfinished, and so not signed",
        "mine: still waiting",
      ])

    expect run_command("drafts s") == printed(0, [
      "agent: open",
      "agent: accepted grant exclusive acme of fox to 'Acme Cards' in europe for cards from 2027-04-01 through 2027-06-01 except in france",
      "agent: accepted narrow old in germany through 2027-02-28",
      "mine: waits for agent",
      "mine: accepted grant exclusive paris of fox to Paris in france for cards from 2027-06-01 through 2027-12-31",
      "mine: pending grant exclusive berlin of fox to Berlin in germany for cards from 2027-06-01 through 2027-12-31",
      "mine: pending commit",
    ])

    expect run_lines(["agent: commit"]) == printed(1, [
      "agent: signed",
      "mine: refused: berlin clashes with acme over fox for cards in germany on 2027-06-01",
      "mine: skipped commit",
    ])

    expect run_command("drafts s") == printed(0, [
      "mine: refused: berlin clashes with acme over fox for cards in germany on 2027-06-01",
      "mine: accepted grant exclusive paris of fox to Paris in france for cards from 2027-06-01 through 2027-12-31",
    ])

    expect run_script("""
      mine: commit
      rival: begin
      rival: keep
      rival: grant exclusive lyon of fox to Lyon in france for cards from 2027-12-31 through 2027-12-31
      mine: resume
      mine: commit
      rival: abort

      """)
      == printed(1, [
        "mine: skipped commit",
        "rival: kept",
        "rival: waits for mine: lyon clashes with paris over fox for cards in france on 2027-12-31",
        "mine: resumed",
        "mine: signed",
        "rival: refused: lyon clashes with paris over fox for cards in france on 2027-12-31",
        "rival: aborted",
      ])
  })
}

test "kept deals through a mistake, a deadlock and a script's end" with scenarios {
  with_store(() => {
    expect run_script("""
      territory europe
      territory france, germany under europe
      use cards
      picture fox
      a: begin
      a: keep
      a: grant exclusive one of fox to A in france for cards from 2027-06-01 through 2027-06-01
      b: begin
      b: keep
      b: grant exclusive two of fox to B in germany for cards from 2027-06-01 through 2027-06-01
      a: grant exclusive three of fox to A in germany for cards from 2027-06-01 through 2027-06-01
      a: commit
      loose: begin
      loose: grant exclusive four of fox to L in france for cards from 2027-07-01 through 2027-07-01
      b: grant exclusive five of fox to B in france for cards from 2027-07-01 through 2027-07-01
      a: resume

      """)
      == printed(
        2,
        [
          "a: kept",
          "a: accepted grant one",
          "b: kept",
          "b: accepted grant two",
          "a: waits for b: three clashes with two over fox for cards in germany on 2027-06-01",
          "loose: accepted grant four",
          "b: waits for loose: five clashes with four over fox for cards in france on 2027-07-01",
        ],
        error: "line 16: the deal a has nothing to resume",
      )

    expect run_script("""
      b: grant exclusive six of fox to B in france for cards from 2027-06-01 through 2027-06-01
      loose: begin
      loose: grant exclusive four of fox to L in germany for cards from 2027-07-01 through 2027-07-01
      c: begin
      c: keep
      c: grant exclusive seven of fox to C in germany for cards from 2027-07-01 through 2027-07-01
      c: commit
      b: abort

      """)
      == printed(1, [
        "b: accepted grant five",
        "b: refused: six clashes with one over fox for cards in france on 2027-06-01, and waiting for a would deadlock",
        "loose: accepted grant four",
        "c: kept",
        "c: waits for loose: seven clashes with four over fox for cards in germany on 2027-07-01",
        "b: aborted",
        "a: accepted grant three",
        "a: signed",
        "loose: unfinished, and so not signed",
        "c: accepted grant seven",
        "c: signed",
      ])
  })
}
