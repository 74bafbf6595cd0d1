// A model in which nothing could be printed would meet its claims too, so these show that it moves.
import ./batch { Stage }
import ./replies

fn Shop.round_trip(edit self, next: BlankId?, remembers: Bool = true) {
  @deliver(@frames.size - 1, next, remembers)
  @acknowledge(crashes: false)
}

fn Shop.ask_and_hear(edit self, about: BlankId?) {
  @ask(about)
  @round_trip(none)
}

fn Shop.listing(self, name: BatchName) -> Text { replies.labels(@state, name) }

// The first label has been sent for blank A, and that frame hasn't arrived.
fn shop_with_frame_on_its_way() -> Shop {
  var shop = Shop()
  shop.submit("p1", ["L1", "L2"])
  shop.load("A")
  shop.ask_and_hear(none)
  shop
}

test "a batch is printed to its end, past a lost record" {
  var shop = shop_with_frame_on_its_way()
  shop.round_trip("B", remembers: false)
  shop.inspect("p1")
  shop.deliver_answer(0)
  shop.ask_and_hear(none)
  shop.round_trip("C")
  expect shop.listing("p1") == "2\n1 kept A L1\n2 done B L2"
  expect shop.state.batch("p1").done == 1 and shop.state.batch("p1").kept == 1
}

test "a frame that arrives after a reprint does nothing, even if its blank is put back" {
  var shop = shop_with_frame_on_its_way()
  shop.load("B")
  shop.ask_and_hear("A")
  shop.inspect("p1")
  shop.deliver_answer(0)
  shop.ask_and_hear(none)
  shop.round_trip("A")

  shop.deliver(1, none, remembers: true)
  expect shop.ink.keys() == ["B"] and shop.listing("p1") == "2\n1 done B L1\n2 waiting * L2"
}

test "an answer that arrives again isn't taken for one on a later stop" {
  var shop = shop_with_frame_on_its_way()
  shop.load(none)
  shop.ask_and_hear("A")
  shop.inspect("p1")
  shop.deliver_answer(0)

  for blank in ["A", "B"] {
    shop.load(blank)
    shop.ask_and_hear(none)
  }

  shop.round_trip("C", remembers: false)
  shop.deliver_answer(0)
  expect shop.listing("p1") == "2\n1 unclear B L1\n2 waiting * L2"
}

test "a second batch passes one whose blank is still loaded, once there's another blank" {
  var shop = shop_with_frame_on_its_way()
  shop.submit("p2", ["N"])
  shop.round_trip("A")
  expect shop.state.batch("p1").stage == Stage.stopped("A", :still_loaded)
  shop.ask_and_hear(none)
  expect shop.listing("p2") == "1\n1 waiting * N"

  shop.load("B")
  shop.ask_and_hear(none)
  shop.round_trip("C")
  expect shop.ink.keys() == ["A", "B"] and shop.listing("p2") == "1\n1 done B N"
}

test "after bad replies, a label is kept if it came out, and printed again if it didn't" {
  came_out = each(true, false)
  var shop = shop_with_frame_on_its_way()
  if came_out { shop.deliver(1, "B", remembers: true) }
  shop.ask("A")
  shop.deliver(2, none, remembers: true)
  shop.give_up("A")
  expect shop.state.batch("p1").stage == Stage.stopped("A", :bad_report)

  shop.inspect("p1")
  shop.deliver_answer(0)
  shop.deliver(1, none, remembers: true)  // The PRINT arrives late, or again.
  shop.load("B")
  shop.ask_and_hear(none)
  shop.round_trip("C")
  expected = if came_out { "1 kept A L1\n2 done B L2" } else { "1 done B L1\n2 waiting * L2" }
  expect shop.listing("p1") == "2\n{expected}" and shop.ink.has("A") == came_out
}

test "someone else's label on the blank stops the batch" {
  var shop = shop_with_frame_on_its_way()
  shop.print_other(1, "L1")
  shop.round_trip(none)
  expect shop.state.batch("p1").stage == Stage.stopped("A", :another_label)
}

test "a printer that keeps a blank loaded and forgets its label is sent that label again" {
  var shop = shop_with_frame_on_its_way()
  shop.round_trip("A", remembers: false)
  shop.round_trip("B")
  expect shop.has_doubled and shop.ink.keys() == ["A"]
}

test "a held batch finishes the label that was sent, and goes on when it's released" {
  var shop = shop_with_frame_on_its_way()
  shop.control("p1", :hold, hears_reply: true)
  shop.round_trip("B")
  shop.ask_and_hear(none)
  expect shop.listing("p1") == "2\n1 done A L1\n2 waiting * L2"

  shop.control("p1", :release, hears_reply: true)
  shop.ask_and_hear(none)
  shop.round_trip("C")
  expect shop.listing("p1") == "2\n1 done A L1\n2 done B L2" and shop.promises.is_empty()
}

test "a PRINT that arrives after its label was canceled does nothing" {
  var shop = shop_with_frame_on_its_way()
  shop.control("p1", :cancel, hears_reply: true)
  shop.ask_and_hear("A")
  shop.deliver(1, none, remembers: true)
  expect shop.listing("p1") == "2\n1 canceled A L1\n2 canceled * L2" and shop.ink.is_empty()
}

test "a printer that keeps a blank loaded and forgets its label has that label called canceled" {
  var shop = shop_with_frame_on_its_way()
  shop.control("p1", :cancel, hears_reply: true)
  shop.round_trip("A", remembers: false)
  expect shop.has_denied and shop.listing("p1") == "2\n1 canceled A L1\n2 canceled * L2"
}

test "a rushed batch follows the label that was sent, and its rush ends when it leaves the line" {
  var shop = shop_with_frame_on_its_way()
  shop.submit("p2", ["N"])
  shop.control("p2", :rush, hears_reply: true)
  shop.round_trip("B")
  expect shop.rushed == "p2" and shop.promises.is_empty()

  shop.ask_and_hear(none)
  shop.round_trip("C")
  expect shop.listing("p1") == "2\n1 done A L1\n2 waiting * L2"
  expect shop.listing("p2") == "1\n1 done B N" and shop.rushed is none
}
