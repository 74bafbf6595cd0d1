import ./replies

// Prints the first label in line on this blank.
fn print_next(edit state: State, blank: BlankId) {
  heard = state.hear(Report { loaded: blank, about: none, printed: none }) else panic("no batch")
  expect state.hear(Report { loaded: none, about: blank, printed: heard.job })?.step == :done(blank)
}

const second = Job { batch: "p1", number: 2, text: "L2" }
const offer = Report { loaded: "B", about: none, printed: none }
const evidence = Report { loaded: "C", about: "B", printed: second }
const no_record = Report { ..evidence, printed: none }
const still_loaded = Report { ..evidence, loaded: "B" }

// Returns the store's rule that's broken by going from one state to the other.
fn rule_broken_between(before: State, after: State) -> Text? {
  var tx = saved_state.fake_tx("", Moment.epoch())
  saved_state.run_rules(before, after, edit tx)
  tx.broken_rule.map(rule => "{rule.text()}")
}

// Returns the rule that this edit breaks, once the first of a batch's three labels is done on A,
// and these reports have been heard.
fn rule_broken(reports: [Report], make_edit: fn(edit State)) -> Text? {
  var before = State {}
  _ = before.submit("p1", ["L1", "L2", "L3"])
  print_next(edit before, "A")
  for report in reports { _ = before.hear(report) }

  var after = copy before
  make_edit(edit after)
  rule_broken_between(before, after)
}

fn is_allowed(make_edit: fn(edit State)) -> Bool { rule_broken([], make_edit) is none }

test "a label can't be reworded or removed" {
  expect not is_allowed(state => state.labels.put(("p1", 3), Label { text: "N" }))
  expect not is_allowed(state => state.labels.remove(("p1", 3)))
}

test "a finished label can't be changed" {
  expect not is_allowed(state => state.labels.put(("p1", 1), Label { text: "L1" }))
  expect not is_allowed(state => state.finish_label("p1", 1, :done("B")))
}

test "a batch can't go back, vanish or pass a label that isn't finished" {
  expect rule_broken([offer], state => { _ = state.hear(evidence) }) is none
  expect not is_allowed(state => state.batches.put("p1", Entry { turn: 1, batch: Batch(3) }))
  expect not is_allowed(state => state.batches.remove("p1"))
  expect rule_broken([offer], state => {
    _ = state.hear(evidence)
    state.labels.put(("p1", 2), Label { text: "L2" })
  }) == "a batch only moves past one label, which is finished"
}

// Moves the batch as the report would, and does nothing else.
fn State.move_batch(edit self, report: Report) {
  _ = @batches.update("p1", entry => { _ = entry.batch.hear(second, report) })
}

const unearned = "a label is only done on a report, or kept on a verdict"
const unfair = "a batch only moves as a report or a verdict allows"

test "a label can't be marked done with no report" {
  expect rule_broken([offer], state => {
    state.move_batch(evidence)
    state.finish_label("p1", 2, :done("B"))
  }) == unearned

  expect rule_broken([offer], state => state.finish_label("p1", 3, :done("B"))) == unearned
}

test "a label can't be marked done on a report that doesn't vouch for it" {
  other_text = Report { ..evidence, printed: Job { ..second, text: "N" } }
  report = each(no_record, still_loaded, other_text, Report { ..evidence, about: "A" })
  expect rule_broken([offer], state => {
    _ = state.hear(evidence)
    state.note_cause("p1", :report(report))
  }) == unearned
}

test "a label can't be finished on another blank, or in another way" {
  expect rule_broken([offer], state => {
    _ = state.hear(evidence)
    state.finish_label("p1", 2, each(Outcome.done("C"), :kept("B")))
  }) == unearned

  expect rule_broken([offer, no_record], state => {
    _ = state.resolve("p1", 2, "B", :keep)
    state.finish_label("p1", 2, each(Outcome.done("B"), :kept("C")))
  }) == unearned
}

test "a stopped batch can't go on without a verdict on that stop" {
  expect rule_broken([offer, no_record], state => {
    _ = state.batches.update("p1", entry => { _ = entry.batch.resolve(2, "B", :reprint) })
  }) == unfair

  cause = each(Cause.verdict(1, "B", :reprint), :verdict(2, "A", :reprint), :verdict(2, "B", :keep))
  expect rule_broken([offer, no_record], state => {
    _ = state.resolve("p1", 2, "B", :reprint)
    state.note_cause("p1", cause)
  }) == unfair
}

test "bad replies only stop the batch whose label was sent for their blank" {
  expect rule_broken([offer], state => {
    expect state.give_up("A") is none
    expect state.give_up("B") == LabelId { batch: "p1", number: 2 }
    expect state.give_up("B") is none
  }) is none

  expect rule_broken([offer], state => {
    _ = state.give_up("B")
    state.note_cause("p1", :bad_replies("A"))
  }) == unfair
}

test "bad replies can't make a label done, or have it sent" {
  expect rule_broken([offer], state => {
    _ = state.hear(evidence)
    state.note_cause("p1", :bad_replies("B"))
  }) == unearned

  expect rule_broken([], state => {
    _ = state.hear(offer)
    state.note_cause("p1", :bad_replies("B"))
  }) == unfair
}

test "a batch can't forget the blank that its label was sent for" {
  expect rule_broken([offer], state => {
    state.move_batch(no_record)
    _ = state.resolve("p1", 2, "B", :reprint)
  }) == unfair
}

test "a used blank can't be taken again or forgotten" {
  not_fresh = "a label is only sent for an unused blank, which is then its own"
  report = Report { ..offer, loaded: each("A", "B") }
  expect rule_broken([], state => {
    state.move_batch(report)
    state.note_cause("p1", :report(report))
  }) == not_fresh

  freed = "a blank that's used stays with its label"
  expect rule_broken([], state => state.blanks.remove("A")) == freed
  expect rule_broken([], state => state.blanks.put("A", LabelId { batch: "p1", number: 2 }))
    == freed
  expect rule_broken([offer, each(no_record, still_loaded)], state => {
    _ = state.resolve("p1", 2, "B", :reprint)
    state.blanks.remove("B")
  }) == freed
}

test "a label can't be sent for a blank that the report says is printed on" {
  expect rule_broken([], state => {
    _ = state.hear(offer)
    state.note_cause("p1", :report(still_loaded))
  }) == unfair
}

const disobeyed = "a hold or a cancel is obeyed, and only changes on request"

test "a batch is only held or released as a technician asked" {
  expect is_allowed(state => { _ = state.control("p1", :hold) })
  expect rule_broken([], state => {
    _ = state.control("p1", :hold)
    state.note_cause("p1", :control(:release))
  }) == disobeyed

  expect rule_broken([offer], state => {
    _ = state.control("p1", :hold)
    _ = state.hear(evidence)
  }) == disobeyed
}

test "a cancel can't be undone, and its stop can't be answered for" {
  var before = State {}
  _ = before.submit("p1", ["L1"])
  _ = before.hear(offer)
  _ = before.hear(no_record)
  var batch = before.batch("p1")
  _ = before.control("p1", :cancel)

  var after = copy before
  if each(true, false) {
    after.put_batch("p1", batch, :control(:release))
  } else {
    expect batch.resolve(1, "B", :reprint) and batch.control(:cancel)
    after.put_batch("p1", batch, :verdict(1, "B", :reprint))
  }

  expect rule_broken_between(before, after) == disobeyed
}

test "a sent label can't be marked canceled unless its blank is unprinted and still loaded" {
  report = each(no_record, still_loaded, evidence, offer)
  expect rule_broken([offer], state => {
    _ = state.control("p1", :cancel)
    expect state.hear(Report { ..offer, about: "B" })?.step == :canceled
    state.note_cause("p1", :report(report))
  }) == unfair
}

test "a hold can't move a label" {
  expect rule_broken([offer], state => {
    _ = state.hear(no_record)
    _ = state.control("p1", :hold)
  }) == unfair
}

test "a report is ignored when no batch is queued" {
  var state = State {}
  expect state.hear(Report { loaded: "A", about: none, printed: none }) is none
}

test "a sent label is settled first, even if another batch has an earlier turn" {
  var state = State {}
  _ = state.submit("p1", ["L1", "L2", "L3"])
  _ = state.submit("p2", ["N"])
  print_next(edit state, "A")
  _ = state.hear(offer)
  expect state.batches.update("p2", entry => { entry.turn = 0 })
  expect state.hear(evidence) == Heard { job: second, step: :done("B") }
  expect state.first_in_line()?.name == "p2"
}

test "only so many batches can be unfinished, but a repeat is still recognized" {
  var state = State {}
  for i in 0..max_unfinished_batches { _ = state.submit("p{i}", ["N"]) }
  expect state.submit("one-more", ["N"]) fails :full
  expect state.submit("p7", ["N"]) == :repeated

  _ = state.control("p7", :hold)
  expect state.submit("one-more", ["N"]) fails :full

  print_next(edit state, "A")
  expect state.submit("one-more", ["N"]) == :accepted

  expect state.submit("two-more", ["N"]) fails :full
  _ = state.control("p7", :cancel)
  expect state.submit("two-more", ["N"]) == :accepted
}

test "a stop from before blanks were recorded can be answered after another label takes its blank" {
  var before = State {}
  _ = before.submit("p1", ["L1"])
  _ = before.submit("p2", ["N"])
  _ = before.hear(offer)
  _ = before.hear(no_record)
  before.blanks.remove("B")

  // An earlier version didn't see the stop when it chose a blank.
  stopped = before.batches.get("p1") else panic("it was accepted")
  before.batches.remove("p1")
  print_next(edit before, "B")
  before.batches.put("p1", stopped)

  var after = copy before
  _ = after.resolve("p1", 1, "B", :reprint)
  expect rule_broken_between(before, after) is none and after.blanks.has("B")
}

// ## Data from before blanks were recorded

fn step_for_offer(edit state: State, blank: BlankId) -> Step? {
  state.hear(Report { ..offer, loaded: blank })?.step
}

test "a blank that an older version printed on isn't used again" {
  var state = State {}
  _ = state.submit("p1", ["L1", "L2"])
  print_next(edit state, "A")
  state.blanks.remove("A")
  expect step_for_offer(edit state, "A") == :used_blank
}

test "a blank that an older version stopped on isn't used again, even after a REPRINT" {
  var state = State {}
  _ = state.submit("p1", ["L1"])
  _ = state.hear(offer)
  _ = state.hear(no_record)
  state.blanks.remove("B")
  _ = state.resolve("p1", 1, "B", :reprint)
  expect step_for_offer(edit state, "B") == :used_blank
}

test "a blank that an older version sent a label for isn't used again once that's canceled" {
  var state = State {}
  _ = state.submit("p1", ["L1"])
  _ = state.submit("p2", ["N"])
  _ = state.hear(offer)
  state.blanks.remove("B")
  _ = state.control("p1", :cancel)
  _ = state.hear(each(no_record, Report { ..offer, about: "B" }))
  expect step_for_offer(edit state, "B") == :used_blank
}

type Blank = a | b | c | d
type Name = p | q
type Event = offer(Blank) | finish | stop | answer(Name, Verdict)

// Returns what came of it, if it's a report.
fn State.undergo(edit self, event: Event) -> Step? {
  if event is :answer(name, verdict) {
    batch = @batch(name.name) catch _ { panic("both batches are there") }
    _ = @resolve(name.name, try batch.current(), try batch.blank(), verdict) catch _ { return none }
    return none
  }

  Named { name, batch } = try @first_in_line()
  job = Job { batch: name, number: try batch.current(), text: "N" }
  @hear(match event {
    :offer(blank) => Report { loaded: blank.name, about: none, printed: none }
    :finish => Report { loaded: none, about: batch.blank(), printed: job }
    else => Report { loaded: none, about: batch.blank(), printed: none }
  })?.step
}

test "a blank is taken exactly if it's new, whichever version saved the data" (
  earlier: List<Event>,
  later: List<Event>,
) {
  var state = State {}
  for name in Name.all { _ = state.submit(name.name, ["N", "N", "N"]) }
  for event in earlier { _ = state.undergo(event) }
  for blank in Blank.all { state.blanks.remove(blank.name) }

  // Older data only knows the blanks that LABELS shows.
  shown = replies.labels(state, "p") + "\n" + replies.labels(state, "q")
  var used = Blank.all.filter(blank => shown.words().has(blank.name))
  for event in later {
    is_waiting = state.first_in_line()?.batch.stage == :waiting
    before = copy state
    step = state.undergo(event)
    if is_waiting and event is :offer(blank) {
      expect step == if used.has(blank) { Step.used_blank } else { :print(blank.name) }
      used.push(blank)
    }

    expect rule_broken_between(before, state) is none
  }
}
