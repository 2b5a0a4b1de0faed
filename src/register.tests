import ./samples { exclusive }

fn owl(name: Str) -> License { License { ..exclusive(name, 1, 9), picture: "owl" } }

// The register only stores a change's number, so most of these tests give each the same one.
fn Register.offer(edit self, deal: Text, change: Change) -> Outcome { @propose(deal, change, 1) }

fn with_signed(license: License) -> Register {
  var register = Register.new()
  expect register.offer("first", :grant(license)) is :accepted
  _ = register.sign("first")
  register
}

fn waiting_for(deal: Str) -> Outcome { :waits([Obstacle { deal }]) }

test "a deal on several pictures is signed or dropped as a whole" {
  var register = Register.new()
  changes: List<Change> = [:grant(owl("a")), :grant(exclusive("b", 1, 9))]
  for number, change in changes { expect register.propose("ann", change, number) is :accepted }
  expect register.licenses() == []

  if each(true, false) {
    expect register.sign("ann")
      == [Accepted { number: 0, change: changes[0] }, Accepted { number: 1, change: changes[1] }]
    expect register.licenses() == [exclusive("b", 1, 9), owl("a")]
  } else {
    register.drop("ann")
    expect register.licenses() == []
    for change in changes { expect register.offer("bob", change) is :accepted }
  }
}

test "a name is taken on every picture, until its license's end is signed" {
  var register = with_signed(exclusive("a", 1, 9))
  expect register.offer("bob", :grant(owl("a"))) == :refused(:name_taken)

  expect register.offer("ann", :narrow("a", Narrowing { last_day: 5 })) is :accepted
  expect register.offer("bob", :grant(owl("a"))) == :refused(:name_taken)

  expect register.offer("ann", :end("a")) is :accepted
  expect register.offer("ann", :grant(owl("a"))) == :refused(:name_taken)
  expect register.offer("bob", :grant(owl("a"))) == waiting_for("ann")

  _ = register.sign("ann")
  expect register.offer("bob", :grant(owl("a"))) is :accepted
}

test "one deal at a time changes a license" {
  var register = with_signed(owl("a"))
  expect register.offer("ann", :end("a")) is :accepted
  expect register.offer("ann", :end("a")) == :refused(:no_such_license)
  expect register.offer("bob", :end("a")) == waiting_for("ann")

  _ = register.sign("ann")
  expect register.offer("bob", :end("a")) == :refused(:no_such_license)
}

test "a license has to cover something" {
  var register = Register.new()
  expect register.offer("ann", :grant(exclusive("a", 2, 1))) == :refused(:covers_nothing)
}

test "deals that are dropped together free their rights and names, and no others" {
  var register = with_signed(exclusive("a", 1, 5))
  expect register.offer("ann", :end("a")) is :accepted
  expect register.offer("bob", :grant(owl("b"))) is :accepted
  expect register.offer("cat", :grant(exclusive("c", 6, 9))) is :accepted
  register.drop_all(Set.of(["ann", "bob"]))

  expect register.sign("ann") == [] and register.licenses() == [exclusive("a", 1, 5)]
  expect register.offer("dan", :grant(owl("b"))) is :accepted
  expect register.offer("dan", :end("a")) is :accepted
  expect register.offer("dan", :end("c")) == waiting_for("cat")
}
