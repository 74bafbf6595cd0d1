// A model in which nothing could be printed would meet its claims too, so these show that it moves.

fn Shop.round_trip(edit self, next: BlankId?, remembers: Bool = true) {
  @deliver(@frames.size - 1, next, remembers)
  @acknowledge(crashes: false)
}

// The first label has been sent for blank A, and that frame hasn't arrived.
fn shop_with_frame_on_its_way() -> Shop {
  var shop = Shop("p1", ["L1", "L2"])
  shop.load("A")
  shop.ask()
  shop.round_trip(none)
  shop
}

test "a batch is printed to its end, past a lost record" {
  var shop = shop_with_frame_on_its_way()
  shop.round_trip("B", remembers: false)
  shop.inspect()
  shop.ask()
  shop.round_trip(none)
  shop.round_trip("C")
  expect shop.finished_on == ["A", "B"] and shop.batch.done == 1 and shop.batch.kept == 1
}

test "a frame that arrives after a reprint does nothing, even if its blank is put back" {
  var shop = shop_with_frame_on_its_way()
  shop.load("B")
  shop.ask()
  shop.round_trip(none)
  shop.inspect()
  shop.ask()
  shop.round_trip(none)
  shop.round_trip("A")

  shop.deliver(1, none, remembers: true)
  expect shop.ink.keys() == ["B"] and shop.finished_on == ["B"]
}
