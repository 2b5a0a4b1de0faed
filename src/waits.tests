test "a wait that would close a circle is refused, and names the awaited deal on that circle" {
  var waits = Waits.new()
  waits.add("ann", ["bob"])
  waits.add("bob", ["dan", "cat"])
  expect waits.add("cat", ["eve", "ann"]) fails Deadlock { deal: "ann" }
  expect not waits.has("cat")
}

test "two routes to the same deal aren't a circle" {
  var waits = Waits.new()
  waits.add("bob", ["dan"])
  waits.add("cat", ["dan"])
  waits.add("ann", ["bob", "cat"])
  expect waits.has("ann")
}

test "a deal that finishes wakes just those that wait for it" {
  var waits = Waits.new()
  waits.add("ann", ["bob", "eve"])
  waits.add("bob", ["cat"])
  waits.add("dan", ["ann"])
  expect waits.finish("bob") == ["ann"]
  expect waits.has("dan") and not waits.has("ann") and not waits.has("bob")
  waits.add("eve", ["dan"])
}

test "deals that finish together end their own waits, and every wait for one of them" {
  var waits = Waits.new()
  waits.add("ann", ["bob", "eve"])
  waits.add("cat", ["dan"])
  waits.add("dan", ["ann"])
  waits.finish_all(Set.of(["bob", "cat"]))
  expect waits.has("dan") and not waits.has("ann") and not waits.has("cat")
}
