// Which spellings are the same name, and which are too alike to declare.
import server/scenarios { run_command }
import ../main { declarations, printed, run_lines, terms, whole_deal, with_store }

test "a picture isn't sold twice because two scripts type its accent differently" with scenarios {
  (joined, split) = ("caf\u{e9}", "cafe\u{301}")
  with_store(() => {
    ann = whole_deal("ann", "grant {terms("a", "japan", joined)}")
    expect run_lines(["picture {joined}"] + ann).exit_code == 0

    bob = ["picture {split}", "bob: begin", "bob: grant {terms("b", "japan", split)}"]
    expect run_lines(bob) == printed(1, [
      "bob: refused: b clashes with a over {joined} for books in japan on 2027-01-01",
    ])
  })
}

test "a picture isn't sold twice because a script types it with a capital" with scenarios {
  script = whole_deal("mine", "grant {terms("acme", "spain")}")
    + ["picture Fox"]
    + whole_deal("agent", "grant {terms("madrid", "spain", "Fox")}")
  with_store(() => {
    expect run_lines(script) == printed(
      2,
      ["mine: accepted grant acme", "mine: signed"],
      error: "line 4: the picture Fox differs only in capitals from fox",
    )

    // Neither the open deal nor the rest of the line is saved.
    expect run_lines([
      "picture fox",
      "agent: begin",
      "agent: end acme",
      "territory austria, Spain under europe",
      "agent: commit",
    ])
      == printed(
        2,
        ["agent: accepted end acme"],
        error: "line 4: the territory Spain differs only in capitals from spain",
      )

    expect run_command("trees s") == printed(0, declarations)
    expect run_command("list s") == printed(0, [terms("acme", "spain")])
  })
}

test "capitals count anywhere in a tree, in the same line, and outside ASCII" with scenarios {
  (line, name, first) = each(
    ("use Books", "use Books", "books"),
    ("territory France", "territory France", "france"),
    ("territory Europe under europe", "territory Europe", "europe"),
    ("picture FOX, fox", "picture FOX", "fox"),
    ("use été, E\u{301}TE\u{301}", "use E\u{301}TE\u{301}", "été"),
    ("picture Straße, cub, STRASSE", "picture STRASSE", "Straße"),
  )
  error = "line 1: the {name} differs only in capitals from {first}"
  with_store(() => {
    expect run_lines([line]) == printed(2, [], error)
    expect run_command("trees s") == printed(0, declarations)
  })
}

test "names of different kinds, of licenses and of deals may differ only in capitals"
    with scenarios {
  rights = "in jersey for Jersey from 2027-01-01 through 2027-12-31"
  with_store(() => {
    expect run_lines([
      "territory jersey",
      "use Jersey",
      "picture JERSEY, ete, été",
      "a: begin",
      "A: begin",
      "a: grant exclusive one of ete to Acme {rights}",
      "A: grant exclusive One of été to Berlin {rights}",
      "a: commit",
      "A: commit",
    ]) == printed(0, ["a: accepted grant one", "A: accepted grant One", "a: signed", "A: signed"])
  })
}

test "a picture isn't sold twice because its hyphen was pasted from a contract" with scenarios {
  pasted = "red\u{2011}fox"
  with_store(() => {
    expect run_lines(
      ["picture red-fox"]
        + whole_deal("a", "grant {terms("x", "france", "red-fox")}")
        + ["picture {pasted}"]
        + whole_deal("b", "grant {terms("y", "france", pasted)}")
    )
      == printed(
        2,
        ["a: accepted grant x", "a: signed"],
        error: "line 5: the picture {pasted} looks too much like red-fox",
      )
  })
}
