import ./scope { Block }

const declared: List<Branches> = [
  Branches { kind: :territory, names: ["europe", "japan"] },
  Branches { kind: :territory, names: ["france", "spain"], parent: "europe" },
  Branches { kind: :use, names: ["print"] },
  Branches { kind: :use, names: ["books", "cards"], parent: "print" },
  Branches { kind: :picture, names: ["fox", "owl"] },
]

fn sample() -> Trees {
  var trees = Trees.new()
  for branches in declared { expect trees.add(branches) }
  trees
}

test "a node is found by its name, in its own tree" {
  expect sample().find(:territory, "spain") == ["europe", "spain"]
  expect sample().find(:use, "spain") fails :unknown(:use, "spain")
  expect sample().branches() == declared
}

test "a node can be named again, but can't move or go below itself" {
  var trees = sample()
  expect not trees.add(Branches { kind: :territory, names: ["spain"], parent: "europe" })
  expect trees.add(Branches {
    kind: :territory,
    names: ["italy", "europe"],
    parent: "spain",
  }) fails :elsewhere(:territory, "europe")

  expect trees.add(Branches { kind: :use, names: ["web"], parent: "web" }) fails :unknown(
    :use,
    "web",
  )
  expect trees.branches() == declared
}

test "an older store's two spellings of the same name can each still be used" {
  var trees = Trees.new()
  spellings: List<Text> = ["caf\u{e9}", "cafe\u{301}"]
  expect trees.add(Branches { kind: :picture, names: spellings }, allow_too_alike: true)
  for name in spellings { expect trees.as_declared(:picture, name) == name }
  expect trees.as_declared(:picture, "cafe\u{301}\u{200b}") == spellings[0]
}

// Describes where European print, less these places and uses, clashes with itself.
fn clash_outside(holes: List<(Node, Node)>) -> Text {
  granted = Block { places: [["europe"]], uses: [["print"]], first_day: 1, last_day: 9 }
  exceptions = holes.map(((place, use)) => Block { ..granted, places: [place], uses: [use] })
  scope = Scope { granted, exceptions }
  trees = sample()
  right = trees.most_concrete(scope, scope, Right { place: ["europe"], use: ["print"], day: 1 })
  "{trees.describe(:use, right.use)} in {trees.describe(:territory, right.place)}"
}

test "a clash is named by leaves wherever it can be" {
  france: Node = ["europe", "france"]
  spain: Node = ["europe", "spain"]
  books: Node = ["print", "books"]
  cards: Node = ["print", "cards"]
  expect clash_outside([]) == "books in france"
  expect clash_outside([(france, books), (france, cards)]) == "books in spain"
  expect clash_outside([(france, []), (spain, [])]) == "books in the rest of europe"
  expect clash_outside([([], books), ([], cards)]) == "the rest of print in france"
}
