// What `list`, `trees` and `drafts` print.
import server/scenarios { becomes_true, run_command, start_command }
import ../main {
  clash_words, declarations, kept_deal, printed, run_lines, terms, whole_deal, with_machine,
  with_store,
}

test "the trees and the licenses are printed as a script would write them" with scenarios {
  license = `nonexclusive a of owl to 'Zoë'\''s #1' in japan, europe for books`
    + " from 0000-01-01 through 9999-12-31 except in spain, japan through 2027-01-01"
  with_store(() => {
    expect run_command("trees s") == printed(0, declarations)
    expect run_lines(whole_deal("ann", "grant {license}")).exit_code == 0
    expect run_command("list s") == printed(0, ["{license}"])
  })
}

test "a listing doesn't make a store" with scenarios {
  with_machine(() => {
    expect run_command("list nowhere") == printed(3, [], error: "there is no store in that folder")
  })
}

test "drafts writes each kind of step as a script would" with scenarios {
  steps: List<Text> = [
    `grant nonexclusive b of owl to 'Zoë'\''s #1' in japan, europe for books`
      + " from 0000-01-01 through 9999-12-31 except in spain except from 0000-01-01",
    "narrow a in spain, france for books from 0000-01-01 through 9999-12-31",
    "narrow a except for books from 2027-02-01 except in spain through 2027-03-01",
    "end b",
    "commit",
  ]
  with_store(() => {
    expect run_command("drafts s") == printed(0, [])
    _ = run_lines(kept_deal("zed", "grant {terms("a", "europe")}") + kept_deal("bob", "end a"))
    _ = run_lines(steps.map(step => "bob: {step}"))
    expect run_command("drafts s") == printed(
      0,
      ["bob: waits for zed", "bob: pending end a"]
        + steps.map(step => "bob: pending {step}")
        + ["zed: open", "zed: accepted grant {terms("a", "europe")}"],
    )
  })
}

test "drafts gives the last wait that was reported, during a run and after its kill"
    with scenarios {
  script: List<Text> = [
    "zed: begin",
    "zed: grant {terms("a", "spain")}",
    "zed: grant {terms("b", "japan")}",
  ]
    + ["ann: begin", "ann: grant {terms("c", "france")}"]
    + kept_deal("bob", "grant {terms("d", "europe, japan")}")
  listing =
    printed(0, ["bob: waits for ann, zed", "bob: pending grant {terms("d", "europe, japan")}"])
  with_store(() => {
    process = start_command("run s")
    process.type_text("{script.join("\n")}\n")
    expect becomes_true(1s, () => process.stdout().contains("bob: waits for ann"))
    expect run_command("drafts s") == listing
    process.signal(:kill)
    expect run_command("drafts s") == listing
  })
}

test "drafts gives a refusal as it was printed, even once its place has parts" with scenarios {
  with_store(() => {
    _ = run_lines(whole_deal("ann", "grant {terms("a", "spain")}"))
    _ = run_lines(
      kept_deal("bob", "grant {terms("b", "spain")}") + ["territory madrid under spain"]
    )
    expect run_command("drafts s") == printed(0, ["bob: refused: {clash_words("b", "a", "spain")}"])
    _ = run_lines(["bob: resume"])
    expect run_command("drafts s") == printed(0, ["bob: open"])
  })
}
