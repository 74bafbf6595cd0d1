// Edits that the program would never make, each of which one of the store's rules has to refuse.

// Returns the rule that this edit breaks, once the first of a batch's three labels is done on A,
// and these reports have been heard.
fn rule_broken(reports: [Report], make_edit: fn(edit State)) -> Text? {
  var before = State {}
  _ = before.submit("p1", ["L1", "L2", "L3"])
  print_next(edit before, "A")
  for report in reports { _ = before.hear(report) }

  var after = copy before
  make_edit(edit after)
  rule_broken_between(before, after)
}

fn is_allowed(make_edit: fn(edit State)) -> Bool { rule_broken([], make_edit) is none }

test "a label can't be reworded or removed" {
  expect not is_allowed(state => state.labels.put(("p1", 3), Label { text: "N" }))
  expect not is_allowed(state => state.labels.remove(("p1", 3)))
}

test "a finished label can't be changed" {
  expect not is_allowed(state => state.labels.put(("p1", 1), Label { text: "L1" }))
  expect not is_allowed(state => state.finish_label("p1", 1, :done("B")))
}

test "a batch can't go back, vanish or pass a label that isn't finished" {
  expect rule_broken([offer], state => { _ = state.hear(evidence) }) is none
  expect not is_allowed(state => state.batches.put("p1", Entry { turn: 1, batch: Batch(3) }))
  expect not is_allowed(state => state.batches.remove("p1"))
  expect rule_broken([offer], state => {
    _ = state.hear(evidence)
    state.labels.put(("p1", 2), Label { text: "L2" })
  }) == "a batch only moves past one label, which is finished"
}

// Moves the batch as the report would, and does nothing else.
fn State.move_batch(edit self, report: Report) {
  _ = @batches.update("p1", entry => { _ = entry.batch.hear(second, report) })
}

const unearned = "a label is only done on a report, or kept on a verdict"
const unfair = "a batch only moves as a report, bad replies, a verdict or a control allows"

test "a label can't be marked done with no report" {
  expect rule_broken([offer], state => {
    state.move_batch(evidence)
    state.finish_label("p1", 2, :done("B"))
  }) == unearned

  expect rule_broken([offer], state => state.finish_label("p1", 3, :done("B"))) == unearned
}

test "a label can't be marked done on a report that doesn't vouch for it" {
  other_text = Report { ..evidence, printed: Job { ..second, text: "N" } }
  report = each(no_record, still_loaded, other_text, Report { ..evidence, about: "A" })
  expect rule_broken([offer], state => {
    _ = state.hear(evidence)
    state.note_cause("p1", :report(report))
  }) == unearned
}

test "a label can't be finished on another blank, or in another way" {
  expect rule_broken([offer], state => {
    _ = state.hear(evidence)
    state.finish_label("p1", 2, each(Outcome.done("C"), :kept("B")))
  }) == unearned

  expect rule_broken([offer, no_record], state => {
    _ = state.resolve("p1", 2, "B", :keep)
    state.finish_label("p1", 2, each(Outcome.done("B"), :kept("C")))
  }) == unearned
}

test "a stopped batch can't go on without a verdict on that stop" {
  expect rule_broken([offer, no_record], state => {
    _ = state.batches.update("p1", entry => { _ = entry.batch.resolve(2, "B", :reprint) })
  }) == unfair

  cause = each(Cause.verdict(1, "B", :reprint), :verdict(2, "A", :reprint), :verdict(2, "B", :keep))
  expect rule_broken([offer, no_record], state => {
    _ = state.resolve("p1", 2, "B", :reprint)
    state.note_cause("p1", cause)
  }) == unfair
}

test "bad replies only stop the batch whose label was sent for their blank" {
  expect rule_broken([offer], state => {
    expect state.give_up("A") is none
    expect state.give_up("B") == LabelId { batch: "p1", number: 2 }
    expect state.give_up("B") is none
  }) is none

  expect rule_broken([offer], state => {
    _ = state.give_up("B")
    state.note_cause("p1", :bad_replies("A"))
  }) == unfair
}

test "bad replies can't make a label done, or have it sent" {
  expect rule_broken([offer], state => {
    _ = state.hear(evidence)
    state.note_cause("p1", :bad_replies("B"))
  }) == unearned

  expect rule_broken([], state => {
    _ = state.hear(offer)
    state.note_cause("p1", :bad_replies("B"))
  }) == unfair
}

test "a batch can't forget the blank that its label was sent for" {
  expect rule_broken([offer], state => {
    state.move_batch(no_record)
    _ = state.resolve("p1", 2, "B", :reprint)
  }) == unfair
}

test "a used blank can't be taken again or forgotten" {
  not_fresh = "a label is only sent for an unused blank, which is then its own"
  report = Report { ..offer, loaded: each("A", "B") }
  expect rule_broken([], state => {
    state.move_batch(report)
    state.note_cause("p1", :report(report))
  }) == not_fresh

  freed = "a blank that's used stays with its label"
  expect rule_broken([], state => state.blanks.remove("A")) == freed
  expect rule_broken([], state => state.blanks.put("A", LabelId { batch: "p1", number: 2 }))
    == freed
  expect rule_broken([offer, each(no_record, still_loaded)], state => {
    _ = state.resolve("p1", 2, "B", :reprint)
    state.blanks.remove("B")
  }) == freed
}

test "a label can't be sent for a blank that the report says is printed on" {
  expect rule_broken([], state => {
    _ = state.hear(offer)
    state.note_cause("p1", :report(still_loaded))
  }) == unfair
}

const disobeyed = "a hold or a cancel is obeyed, and only changes on request"

test "a batch is only held or released as a technician asked" {
  expect is_allowed(state => { _ = state.control("p1", :hold) })
  expect rule_broken([], state => {
    _ = state.control("p1", :hold)
    state.note_cause("p1", :control(:release))
  }) == disobeyed

  expect rule_broken([offer], state => {
    _ = state.control("p1", :hold)
    _ = state.hear(evidence)
  }) == disobeyed
}

test "a cancel can't be undone, and its stop can't be answered for" {
  var before = State {}
  _ = before.submit("p1", ["L1"])
  _ = before.hear(offer)
  _ = before.hear(no_record)
  var batch = before.batch("p1")
  _ = before.control("p1", :cancel)

  var after = copy before
  if each(true, false) {
    after.put_batch("p1", batch, :control(:release))
  } else {
    expect batch.resolve(1, "B", :reprint) and batch.control(:cancel)
    after.put_batch("p1", batch, :verdict(1, "B", :reprint))
  }

  expect rule_broken_between(before, after) == disobeyed
}

test "a sent label can't be marked canceled unless its blank is unprinted and still loaded" {
  report = each(no_record, still_loaded, evidence, offer)
  expect rule_broken([offer], state => {
    _ = state.control("p1", :cancel)
    expect state.hear(Report { ..offer, about: "B" })?.step == :canceled
    state.note_cause("p1", :report(report))
  }) == unfair
}

test "a hold can't move a label" {
  expect rule_broken([offer], state => {
    _ = state.hear(no_record)
    _ = state.control("p1", :hold)
  }) == unfair
}
