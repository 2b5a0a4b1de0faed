import ./model { play_random_deals }
import ./samples { exclusive }

test "the log of concurrent deals replays, in the order of signing, to the same state" (seed: u64) {
  (engine, events) = play_random_deals(seed, 80)
  var reopened = Engine.new()
  for record in events.filter_map(record_of) { expect replay(edit reopened, bytes.encode(record)) }

  expect reopened.register.licenses() == engine.register.licenses()
  expect reopened.signed_deals.keys() == engine.signed_deals.keys()
  expect reopened.trees.branches() == engine.trees.branches()
}

test "a record that would make rights overlap, or that can't be read, isn't replayed" {
  var engine = Engine.new()
  expect replay(edit engine, bytes.encode(Record.deal("ann", [:grant(exclusive("a", 1, 5))])))
  expect not replay(edit engine, bytes.encode(Record.deal("bob", [:grant(exclusive("b", 5, 9))])))
  expect not replay(edit engine, "not a record")
}
