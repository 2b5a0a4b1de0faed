import ./samples { exclusive }

fn owl(name: Str) -> License { License { ..exclusive(name, 1, 9), picture: "owl" } }

fn with_signed(license: License) -> Register {
  var register = Register.new()
  expect register.propose("first", :grant(license)) is :accepted
  _ = register.sign("first")
  register
}

fn waiting_for(deal: Str) -> Outcome { :waits([Obstacle { deal }]) }

test "a deal on several pictures is signed or dropped as a whole" {
  var register = Register.new()
  changes: List<Change> = [:grant(owl("a")), :grant(exclusive("b", 1, 9))]
  for change in changes { expect register.propose("ann", change) is :accepted }
  expect register.licenses() == []

  if each(true, false) {
    expect register.sign("ann") == changes
    expect register.licenses() == [exclusive("b", 1, 9), owl("a")]
  } else {
    register.drop("ann")
    expect register.licenses() == []
    for change in changes { expect register.propose("bob", change) is :accepted }
  }
}

test "a name is taken on every picture, until its license's end is signed" {
  var register = with_signed(exclusive("a", 1, 9))
  expect register.propose("bob", :grant(owl("a"))) == :refused(:name_taken)

  expect register.propose("ann", :narrow("a", Narrowing { last_day: 5 })) is :accepted
  expect register.propose("bob", :grant(owl("a"))) == :refused(:name_taken)

  expect register.propose("ann", :end("a")) is :accepted
  expect register.propose("ann", :grant(owl("a"))) == :refused(:name_taken)
  expect register.propose("bob", :grant(owl("a"))) == waiting_for("ann")

  _ = register.sign("ann")
  expect register.propose("bob", :grant(owl("a"))) is :accepted
}

test "one deal at a time changes a license" {
  var register = with_signed(owl("a"))
  expect register.propose("ann", :end("a")) is :accepted
  expect register.propose("ann", :end("a")) == :refused(:no_such_license)
  expect register.propose("bob", :end("a")) == waiting_for("ann")

  _ = register.sign("ann")
  expect register.propose("bob", :end("a")) == :refused(:no_such_license)
}

test "a license has to cover something" {
  var register = Register.new()
  expect register.propose("ann", :grant(exclusive("a", 2, 1))) == :refused(:covers_nothing)
}

test "deals that are dropped together free their rights and names, and no others" {
  var register = with_signed(exclusive("a", 1, 5))
  expect register.propose("ann", :end("a")) is :accepted
  expect register.propose("bob", :grant(owl("b"))) is :accepted
  expect register.propose("cat", :grant(exclusive("c", 6, 9))) is :accepted
  register.drop_all(Set.of(["ann", "bob"]))

  expect register.sign("ann") == [] and register.licenses() == [exclusive("a", 1, 5)]
  expect register.propose("dan", :grant(owl("b"))) is :accepted
  expect register.propose("dan", :end("a")) is :accepted
  expect register.propose("dan", :end("c")) == waiting_for("cat")
}
