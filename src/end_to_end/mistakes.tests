// Mistakes in a script or on the command line, which stop the run.
import server/scenarios { run_command, write_file }
import ../main { example, kept_deal, printed, run_lines, terms, with_store }

test "a mistake stops the script, so the deal isn't signed without that step" with scenarios {
  (line, message) = each(
    ("ann: grant", "expected exclusive or nonexclusive, but the line ended"),
    ("ann: narrow a in frnace", "there is no territory named frnace"),
    ("anne: end a", "no deal named anne is open"),
  )
  with_store(() => {
    expect run_lines(["ann: begin", line, "ann: commit"])
      == printed(2, [], error: "line 2: {message}")
  })
}

test "nothing can be put above an existing territory" with scenarios {
  error = "line 2: the territory europe is already somewhere else in its tree"
  with_store(() => {
    expect run_lines(["territory world", "territory europe under world"]) == printed(2, [], error)
  })
}

test "a comment doesn't swallow the step after a lone CR" with scenarios {
  with_store(() => {
    expect run_lines([
      "# Spring deals\r",
      "territory europe",
      "territory france, spain under europe",
      "use books",
      "picture fox",
      "a: begin",
      "a: grant {terms("x", "europe")} # agreed\r",
      "# not France\ra: narrow x except in france",
      "a: commit",
    ]) == printed(2, ["a: accepted grant x"], error: "line 8: a comment has a line break in it")
  })
}

test "a file that can't be used" with scenarios {
  with_store(() => {
    expect run_command("run s nothing") == printed(3, [], error: "nothing: no such file or folder")
    expect run_command(each("list nothing", "drafts nothing"))
      == printed(3, [], error: "there is no store in that folder")
    write_file("example", example)
    expect run_command("run example") == printed(3, [], error: "example: it isn't a folder")
  })
}

test "after a mistake in its line, a kept deal is still open, and can be signed without that step"
    with scenarios {
  script = kept_deal("ann", "grant {terms("a", "europe")}") + ["ann: narrow a except in frnace"]
  with_store(() => {
    expect run_lines(script).exit_code == 2
    expect run_command("drafts s")
      == printed(0, ["ann: open", "ann: accepted grant {terms("a", "europe")}"])
    expect run_lines(["ann: commit"]) == printed(0, ["ann: signed"])
    expect run_command("list s") == printed(0, [terms("a", "europe")])
  })
}

test "a script with resume can't be run again once that deal is signed" with scenarios {
  script = kept_deal("ann", "end a") + ["ann: resume", "ann: commit"]
  with_store(() => {
    expect run_lines(script).stdout.ends_with("ann: signed\n")
    result = run_lines(script)
    expect result.exit_code == 2
    expect result.stderr == "rights: line 4: the deal ann has nothing to resume\n"
  })
}
