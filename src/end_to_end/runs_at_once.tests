// Runs and listings that use one store at the same time.
import server/scenarios { becomes_true, check_concurrent, run_command, start_command }
import ../main { kept_deal, printed, run_lines, terms, whole_deal, with_store }

test "while a run is open, a listing shows just what's signed, and another run waits"
    with scenarios {
  with_store(() => {
    first = start_command("run s")
    first.type_text("ann: begin\nann: grant {terms("a", "europe")}\n")
    expect becomes_true(1s, () => first.stdout() == "ann: accepted grant a\n")
    expect run_command("list s") == printed(0, [])

    second = start_command(
      "run s",
      piped_input: whole_deal("bob", "grant {terms("b", "spain")}").join("\n"),
    )
    expect second.wait_for_exit(5s) is none

    first.type_text("ann: commit\n")
    expect becomes_true(1s, () => first.stdout().ends_with("ann: signed\n"))
    expect run_command("list s") == printed(0, [terms("a", "europe")])

    first.signal(:kill)
    expect second.wait_for_exit(5s) == 1
    expect second.stdout().starts_with("bob: refused: b clashes with a over fox for books in spain")
  })
}

test "two runs at once can't both sign the same rights" with scenarios {
  with_store(
    () => check_concurrent(
      "run s",
      each("run s", "list s"),
      reads: ["list s", "deals s"],
      first_input: whole_deal("ann", "grant {terms("a", "europe")}").join("\n"),
      second_input: whole_deal("bob", "grant {terms("b", "spain")}").join("\n"),
    )
  )
}

test "two runs at once can't both keep the same rights" with scenarios {
  with_store(
    () => check_concurrent(
      "run s",
      "run s",
      reads: ["drafts s"],
      first_input: kept_deal("ann", "grant {terms("a", "europe")}").join("\n"),
      second_input: kept_deal("bob", "grant {terms("b", "spain")}").join("\n"),
    )
  )
}

test "a deal that's signed during a listing doesn't make the store look damaged" with scenarios {
  deal = whole_deal("ann", "grant {terms("a", "europe")}").join("\n")
  with_store(() => check_concurrent("list s", "run s", reads: ["list s"], second_input: deal))
}

test "a kept deal's step during a listing is shown whole or not at all" with scenarios {
  with_store(() => {
    _ = run_lines(kept_deal("ann", "grant {terms("a", "europe")}"))
    line = each("ann: end a", "ann: commit")
    check_concurrent("drafts s", "run s", reads: ["drafts s"], second_input: line)
  })
}
