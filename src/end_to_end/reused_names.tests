// Which license a step means, when its name has passed to another.
import server/scenarios
import ../main { kept_deal, printed, run_lines, terms, whole_deal, with_store }

// Runs a test's commands on a store in which `e` waits for `agent`, with these steps in its queue.
fn with_queued_steps(before: [Text], steps: [Text], scene: fn()) {
  with_store(() => {
    result = run_lines(
      before
        + kept_deal("agent", "grant {terms("madrid", "spain", "owl")}")
        + kept_deal("e", "grant {terms("seville", "spain", "owl")}")
        + steps.map(step => "e: {step}")
    )
    expect result.exit_code == 0 and result.stdout.ends_with("e: still waiting\n")
    scene()
  })
}

test "a waiting step doesn't follow a name to somebody else's license" with scenarios {
  with_store(() => {
    expect run_lines(
      whole_deal("f", "grant {terms("acme", "france")}")
        + ["c: begin", "c: end acme", "n: begin", "n: grant {terms("acme", "france", "owl")}"]
        + ["n: narrow acme through 2027-06-30", "n: commit"]
        + whole_deal("e", "end acme")
        + ["c: commit"]
    )
      == printed(1, [
        "f: accepted grant acme",
        "f: signed",
        "c: accepted end acme",
        "n: waits for c: both deals change acme",
        "e: waits for c: both deals change acme",
        "c: signed",
        "n: accepted grant acme",
        "n: accepted narrow acme",
        "n: signed",
        "e: refused: there is no license named acme",
        "e: skipped commit",
      ])
  })
}

test "a queued step doesn't follow a name in a later run, but a line that's given afresh does"
    with scenarios {
  first = whole_deal("f", "grant {terms("acme", "france")}")
  with_queued_steps(first, ["extend acme through 2028-12-31", "commit"], () => {
    expect run_lines(
      whole_deal("c", "end acme") + whole_deal("n", "grant {terms("acme", "france", "owl")}")
    ) == printed(0, ["c: accepted end acme", "c: signed", "n: accepted grant acme", "n: signed"])
    expect run_lines([
      "agent: abort",
      "e: resume",
      "e: extend acme through 2028-01-31",
      "e: commit",
    ])
      == printed(1, [
        "agent: aborted",
        "e: accepted grant seville",
        "e: refused: there is no license named acme",
        "e: skipped commit",
        "e: resumed",
        "e: accepted extend acme",
        "e: signed",
      ])
  })
}

test "a step doesn't wait for a later license that isn't signed yet" with scenarios {
  with_queued_steps([], ["end acme"], () => {
    _ = run_lines(kept_deal("n", "grant {terms("acme", "france")}"))
    expect run_lines(["agent: abort"]) == printed(1, [
      "agent: aborted",
      "e: accepted grant seville",
      "e: refused: there is no license named acme",
    ])
  })
}

test "a queued step changes a license that was accepted before it, or that its own deal grants"
    with scenarios {
  earlier = kept_deal("n", "grant {terms("acme", "france")}")
  steps: List<Text> = ["end acme", "grant {terms("own", "spain")}", "end own"]
  with_queued_steps(earlier, steps, () => {
    expect run_lines(["n: commit"]) == printed(0, ["n: signed"])
    expect run_lines(["agent: abort"]) == printed(0, [
      "agent: aborted",
      "e: accepted grant seville",
      "e: accepted end acme",
      "e: accepted grant own",
      "e: accepted end own",
    ])
  })
}
