import ./samples { exclusive, nonexclusive }

fn with_signed(license: License) -> Picture {
  var fox = Picture.new("fox")
  expect fox.grant("first", license) is :accepted
  fox.sign("first")
  fox
}

fn waits_for(verdict: Verdict) -> List<Text> {
  if verdict is :waits(blockers) { blockers.map(blocker => blocker.deal) } else { [] }
}

test "an overlap with a signed license is refused if either one is exclusive" {
  (signed, proposed) = each(
    (exclusive("a", 1, 5), exclusive("b", 5, 9)),
    (exclusive("a", 1, 5), nonexclusive("b", 5, 9)),
    (nonexclusive("a", 1, 5), exclusive("b", 5, 9)),
  )
  var fox = with_signed(signed)
  expect fox.grant("ann", proposed) is :refused(clash)
    and clash.rival == signed
    and clash.right.day == 5
}

test "nonexclusive licenses may overlap" {
  var fox = with_signed(nonexclusive("a", 1, 5))
  expect fox.grant("ann", nonexclusive("b", 1, 5)) is :accepted
  expect fox.grant("bob", nonexclusive("c", 1, 5)) is :accepted
}

test "a grant waits for each unfinished deal that it clashes with" {
  var fox = Picture.new("fox")
  expect fox.grant("ann", exclusive("a", 1, 2)) is :accepted
  expect fox.grant("bob", exclusive("b", 3, 4)) is :accepted
  expect waits_for(fox.grant("cat", exclusive("c", 2, 3))) == ["ann", "bob"]

  fox.release("ann")
  expect waits_for(fox.grant("cat", exclusive("c", 2, 3))) == ["bob"]

  fox.sign("bob")
  expect fox.grant("cat", exclusive("c", 2, 3)) is :refused(_)
  expect fox.signed.keys() == ["b"]
}

test "a deal can't clash with itself" {
  var fox = Picture.new("fox")
  expect fox.grant("ann", exclusive("a", 1, 2)) is :accepted
  expect fox.grant("ann", exclusive("b", 2, 3)) is :refused(_)
}
