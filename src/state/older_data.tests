// Data from before there was a table of blanks. These tests make some by removing its rows.
import /src/replies

test "a stop from before blanks were recorded can be answered after another label takes its blank" {
  var before = State {}
  _ = before.submit("p1", ["L1"])
  _ = before.submit("p2", ["N"])
  _ = before.hear(offer)
  _ = before.hear(no_record)
  before.blanks.remove("B")

  // An earlier version didn't see the stop when it chose a blank.
  stopped = before.batches.get("p1") else panic("it was accepted")
  before.batches.remove("p1")
  print_next(edit before, "B")
  before.batches.put("p1", stopped)

  var after = copy before
  _ = after.resolve("p1", 1, "B", :reprint)
  expect rule_broken_between(before, after) is none and after.blanks.has("B")
}

fn step_for_offer(edit state: State, blank: BlankId) -> Step? {
  state.hear(Report { ..offer, loaded: blank })?.step
}

test "a blank that an older version printed on isn't used again" {
  var state = State {}
  _ = state.submit("p1", ["L1", "L2"])
  print_next(edit state, "A")
  state.blanks.remove("A")
  expect step_for_offer(edit state, "A") == :used_blank
}

test "a blank that an older version stopped on isn't used again, even after a REPRINT" {
  var state = State {}
  _ = state.submit("p1", ["L1"])
  _ = state.hear(offer)
  _ = state.hear(no_record)
  state.blanks.remove("B")
  _ = state.resolve("p1", 1, "B", :reprint)
  expect step_for_offer(edit state, "B") == :used_blank
}

test "a blank that an older version sent a label for isn't used again once that's canceled" {
  var state = State {}
  _ = state.submit("p1", ["L1"])
  _ = state.submit("p2", ["N"])
  _ = state.hear(offer)
  state.blanks.remove("B")
  _ = state.control("p1", :cancel)
  _ = state.hear(each(no_record, Report { ..offer, about: "B" }))
  expect step_for_offer(edit state, "B") == :used_blank
}

type Blank = a | b | c | d
type Name = p | q
type Event = offer(Blank) | finish | stop | answer(Name, Verdict)

// Returns what came of it, if it's a report.
fn State.undergo(edit self, event: Event) -> Step? {
  if event is :answer(name, verdict) {
    batch = @batch(name.name) catch _ { panic("both batches are there") }
    _ = @resolve(name.name, try batch.current(), try batch.blank(), verdict) catch _ { return none }
    return none
  }

  Named { name, batch } = try @first_in_line()
  job = Job { batch: name, number: try batch.current(), text: "N" }
  @hear(match event {
    :offer(blank) => Report { loaded: blank.name, about: none, printed: none }
    :finish => Report { loaded: none, about: batch.blank(), printed: job }
    else => Report { loaded: none, about: batch.blank(), printed: none }
  })?.step
}

test "a blank is taken exactly if it's new, whichever version saved the data" (
  earlier: List<Event>,
  later: List<Event>,
) {
  var state = State {}
  for name in Name.all { _ = state.submit(name.name, ["N", "N", "N"]) }
  for event in earlier { _ = state.undergo(event) }
  for blank in Blank.all { state.blanks.remove(blank.name) }

  // Older data only knows the blanks that LABELS shows.
  shown = replies.labels(state, "p") + "\n" + replies.labels(state, "q")
  var used = Blank.all.filter(blank => shown.words().has(blank.name))
  for event in later {
    is_waiting = state.first_in_line()?.batch.stage == :waiting
    before = copy state
    step = state.undergo(event)
    if is_waiting and event is :offer(blank) {
      expect step == if used.has(blank) { Step.used_blank } else { :print(blank.name) }
      used.push(blank)
    }

    expect rule_broken_between(before, state) is none
  }
}
