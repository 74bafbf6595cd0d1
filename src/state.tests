// Prints the first label in line on this blank.
fn print_next(edit state: State, blank: BlankId) {
  heard = state.hear(Report { loaded: blank, about: none, printed: none }) else panic("no batch")
  expect state.hear(Report { loaded: none, about: blank, printed: heard.job })?.step == :done(blank)
}

// Returns whether the rules allow this edit, once the first of a batch's three labels is done.
fn is_allowed(make_edit: fn(edit State)) -> Bool {
  var before = State {}
  _ = before.submit("p1", ["L1", "L2", "L3"])
  print_next(edit before, "A")

  var after = copy before, tx = saved_state.fake_tx("", Moment.epoch())
  make_edit(edit after)
  saved_state.run_rules(before, after, edit tx)
  tx.broken_rule is none
}

test "a label can't be reworded or removed" {
  expect not is_allowed(state => state.labels.put(("p1", 3), Label { text: "N" }))
  expect not is_allowed(state => state.labels.remove(("p1", 3)))
}

test "a finished label can't be changed" {
  expect not is_allowed(state => state.labels.put(("p1", 1), Label { text: "L1" }))
  expect not is_allowed(state => state.finish_label("p1", 1, :done("B")))
}

test "a batch can't go back, vanish or pass a label that isn't finished" {
  expect is_allowed(state => print_next(edit state, "B"))
  expect not is_allowed(state => state.batches.put("p1", Entry { turn: 1, batch: Batch(3) }))
  expect not is_allowed(state => state.batches.remove("p1"))
  expect not is_allowed(state => {
    print_next(edit state, "B")
    state.labels.put(("p1", 2), Label { text: "L2" })
  })
}

test "a report is ignored when no batch is in line" {
  var state = State {}
  expect state.hear(Report { loaded: "A", about: none, printed: none }) is none
}

test "only so many batches can be unfinished, but a repeat is still recognized" {
  var state = State {}
  for i in 0..max_unfinished_batches { _ = state.submit("p{i}", ["N"]) }
  expect state.submit("one-more", ["N"]) fails :full
  expect state.submit("p7", ["N"]) == :repeated

  print_next(edit state, "A")
  expect state.submit("one-more", ["N"]) == :accepted
}
