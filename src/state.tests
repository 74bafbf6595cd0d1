// The line, and its limit. The tests in state/ share these helpers.

// Prints the first label in line on this blank.
fn print_next(edit state: State, blank: BlankId) {
  heard = state.hear(Report { loaded: blank, about: none, printed: none }) else panic("no batch")
  expect state.hear(Report { loaded: none, about: blank, printed: heard.job })?.step == :done(blank)
}

const second = Job { batch: "p1", number: 2, text: "L2" }
const offer = Report { loaded: "B", about: none, printed: none }
const evidence = Report { loaded: "C", about: "B", printed: second }
const no_record = Report { ..evidence, printed: none }
const still_loaded = Report { ..evidence, loaded: "B" }

// Returns the store's rule that's broken by going from one state to the other.
fn rule_broken_between(before: State, after: State) -> Text? {
  var tx = saved_state.fake_tx("", Moment.epoch())
  saved_state.run_rules(before, after, edit tx)
  tx.broken_rule.map(rule => "{rule.text()}")
}

test "a report is ignored when no batch is queued" {
  var state = State {}
  expect state.hear(Report { loaded: "A", about: none, printed: none }) is none
}

test "a sent label is settled first, even if another batch has an earlier turn" {
  var state = State {}
  _ = state.submit("p1", ["L1", "L2", "L3"])
  _ = state.submit("p2", ["N"])
  print_next(edit state, "A")
  _ = state.hear(offer)
  expect state.batches.update("p2", entry => { entry.turn = 0 })
  expect state.hear(evidence) == Heard { job: second, step: :done("B") }
  expect state.first_in_line()?.name == "p2"
}

test "only so many batches can be unfinished, but a repeat is still recognized" {
  var state = State {}
  for i in 0..max_unfinished_batches { _ = state.submit("p{i}", ["N"]) }
  expect state.submit("one-more", ["N"]) fails :full
  expect state.submit("p7", ["N"]) == :repeated

  _ = state.control("p7", :hold)
  expect state.submit("one-more", ["N"]) fails :full

  print_next(edit state, "A")
  expect state.submit("one-more", ["N"]) == :accepted

  expect state.submit("two-more", ["N"]) fails :full
  _ = state.control("p7", :cancel)
  expect state.submit("two-more", ["N"]) == :accepted
}
