import ./samples { exclusive, nonexclusive }

fn with_signed(license: License) -> Picture {
  var fox = Picture.new("fox")
  expect fox.grant("first", license) is :accepted
  fox.sign("first")
  fox
}

fn waits_for(outcome: Outcome) -> List<Text> {
  if outcome is :waits(obstacles) { obstacles.map(obstacle => obstacle.deal) } else { [] }
}

test "an overlap with a signed license is refused if either one is exclusive" {
  (signed, proposed) = each(
    (exclusive("a", 1, 5), exclusive("b", 5, 9)),
    (exclusive("a", 1, 5), nonexclusive("b", 5, 9)),
    (nonexclusive("a", 1, 5), exclusive("b", 5, 9)),
  )
  var fox = with_signed(signed)
  expect fox.grant("ann", proposed) is :refused(:clash(clash))
    and clash.rival == signed
    and clash.right.day == 5
}

test "nonexclusive licenses may overlap" {
  var fox = with_signed(nonexclusive("a", 1, 5))
  expect fox.grant("ann", nonexclusive("b", 1, 5)) is :accepted
  expect fox.grant("bob", nonexclusive("c", 1, 5)) is :accepted
}

test "a grant waits for each unfinished deal that it clashes with" {
  var fox = Picture.new("fox")
  expect fox.grant("ann", exclusive("a", 1, 2)) is :accepted
  expect fox.grant("bob", exclusive("b", 3, 4)) is :accepted
  expect waits_for(fox.grant("cat", exclusive("c", 2, 3))) == ["ann", "bob"]

  fox.release("ann")
  expect waits_for(fox.grant("cat", exclusive("c", 2, 3))) == ["bob"]

  fox.sign("bob")
  expect fox.grant("cat", exclusive("c", 2, 3)) is :refused(_)
  expect fox.signed.keys() == ["b"]
}

test "a deal can't clash with itself" {
  var fox = Picture.new("fox")
  expect fox.grant("ann", exclusive("a", 1, 2)) is :accepted
  expect fox.grant("ann", exclusive("b", 2, 3)) is :refused(_)
}

test "rights that are being given up stay unavailable until the deal is signed" {
  var fox = with_signed(exclusive("a", 1, 9))
  if each(true, false) {
    fox.narrow("ann", "a", Narrowing { last_day: 4 })
  } else {
    fox.end("ann", "a")
  }

  expect waits_for(fox.grant("bob", exclusive("b", 5, 9))) == ["ann"]

  is_signed = each(true, false)
  if is_signed { fox.sign("ann") } else { fox.release("ann") }
  outcome = fox.grant("bob", exclusive("b", 5, 9))
  expect if is_signed { outcome is :accepted } else { outcome is :refused(_) }
}

test "a clash with what a narrowed license keeps is refused without waiting" {
  var fox = with_signed(exclusive("a", 1, 9))
  fox.narrow("ann", "a", Narrowing { first_day: 5 })
  expect fox.grant("bob", exclusive("b", 1, 9)) is :refused(:clash(clash)) and clash.right.day == 5
}

test "a deal may grant again what it gives up" {
  var fox = with_signed(exclusive("a", 1, 9))
  fox.end("ann", "a")
  expect fox.grant("ann", exclusive("b", 1, 9)) is :accepted
  fox.sign("ann")
  expect fox.signed.keys() == ["b"]
}

test "a deal that ends its own new license still holds the rights" {
  var fox = Picture.new("fox")
  expect fox.grant("ann", exclusive("a", 1, 9)) is :accepted
  fox.end("ann", "a")
  expect waits_for(fox.grant("bob", exclusive("b", 1, 9))) == ["ann"]
}

test "a narrowing has to leave something, and can't take back an earlier one" {
  var fox = with_signed(exclusive("a", 1, 9))
  fox.narrow("ann", "a", Narrowing { last_day: 4 })
  expect fox.narrow("ann", "a", Narrowing { last_day: 5 }) fails :widens
  expect fox.narrow("ann", "a", Narrowing { first_day: 5 }) fails :leaves_nothing
}

test "an extension moves the last day if its deal is signed, and otherwise changes nothing" {
  var fox = with_signed(exclusive("a", 1, 5))
  expect fox.extend("ann", "a", 7) is :accepted
  expect fox.extend("ann", "a", 9) is :accepted
  expect fox.signed.values() == [exclusive("a", 1, 5)]

  is_signed = each(true, false)
  if is_signed { fox.sign("ann") } else { fox.release("ann") }
  expect fox.signed.values() == [exclusive("a", 1, if is_signed { 9 } else { 5 })]
}

test "an extension waits for held rights, and is refused over signed ones or its own deal's" {
  (first, next) = each(
    (exclusive("a", 1, 5), nonexclusive("b", 8, 9)),
    (nonexclusive("a", 1, 5), exclusive("b", 8, 9)),
  )
  var fox = with_signed(first)
  expect fox.grant("bob", next) is :accepted
  expect waits_for(fox.extend("ann", "a", 8)) == ["bob"]
  expect fox.extend("bob", "a", 8) is :refused(:clash(own)) and own.rival == next

  fox.sign("bob")
  expect fox.extend("ann", "a", 9) is :refused(:clash(clash)) and clash.right.day == 8
  expect fox.extend("ann", "a", 7) is :accepted
}

test "a clash with just the days that are being added waits, even once they're taken back" {
  var fox = with_signed(exclusive("a", 1, 5))
  expect fox.extend("ann", "a", 9) is :accepted
  expect fox.grant("ann", exclusive("b", 9, 9)) is :refused(_)
  if each(true, false) { fox.narrow("ann", "a", Narrowing { last_day: 5 }) }

  expect waits_for(fox.grant("bob", exclusive("b", 6, 6))) == ["ann"]
  expect fox.grant("bob", exclusive("b", 5, 6)) is :refused(:clash(clash)) and clash.right.day == 5
  expect fox.grant("bob", exclusive("b", 10, 10)) is :accepted
}

test "a deal may extend a license over what it gives up, but no other deal may" {
  var fox = with_signed(exclusive("a", 1, 5))
  expect fox.grant("second", exclusive("b", 6, 9)) is :accepted
  fox.sign("second")
  fox.end("ann", "b")
  expect waits_for(fox.extend("bob", "a", 9)) == ["ann"]
  expect fox.extend("ann", "a", 9) is :accepted
}

fn only_in(place: Str, take license: License) -> License {
  license.scope.granted.places = [["world", place]]
  license
}

test "a narrowed license is held for its added days only where it's been left" {
  var fox = with_signed(exclusive("a", 1, 5))
  fox.narrow("ann", "a", Narrowing { places: [["world", "japan"]] })
  expect fox.extend("ann", "a", 9) is :accepted
  expect waits_for(fox.grant("bob", only_in("spain", exclusive("b", 5, 5)))) == ["ann"]
  expect waits_for(fox.grant("bob", only_in("japan", exclusive("b", 6, 9)))) == ["ann"]
  expect fox.grant("bob", only_in("spain", exclusive("b", 6, 9))) is :accepted
}
