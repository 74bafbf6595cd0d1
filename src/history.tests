// Compares the real spooler with a plain list of batches, which is written from README.md and
// NOTES.md. The printer may say anything, and the power fails before each of its reports.
import server/scenarios { listen_at }
import /share/label { LabelText }
import ./helpers { batch, exchange, framed, restart, send, with_spooler }

with scenarios

// These are few, so that they're often repeated.
type Name = p | q | r
type Blank = a | b | c | d

type Record = this_label | nothing | another_label
type Garble = malformed | wrong_blank
type Word = keep | reprint
type Order = hold | release | cancel

type Action =
  | submit(Name, is_long: Bool)
  | report(loaded: Blank?, Record)
  | volunteer(Blank, Record)  // A report about the loaded blank, even if the ASK named none.
  | print(Blank, next: Blank?, Record)  // Two reports, which would take a label from start to end.
  | garble(Garble, is_lasting: Bool)  // Bad replies to three ASKs, or else to two.
  | answer(Name, Word, Blank?)  // With no blank, it names the one that the batch has.
  | order(Name, Order)
  | rush(Name)

type Actions = List<Action> where it.size <= 16

data PlainBatch {
  name: Name,
  texts: List<Text>,
  finished: List<Text> = [],  // "done BLANK" or "kept BLANK"
  blank: Blank? = none,
  doubt: Text? = none,
  then: Text? = none,  // A hold or a cancel that has yet to take effect.
  is_held: Bool = false,
  is_canceled: Bool = false,
}

// The batches are in the order of their turns.
data Plain { batches: List<PlainBatch> = [], used: List<Blank> = [] }

fn spelled(blank: Blank?) -> Text { blank?.name else "*" }

fn PlainBatch.number(self) -> Int { @finished.size + 1 }
fn PlainBatch.is_finished(self) -> Bool { @finished.size == @texts.size }
fn PlainBatch.is_over(self) -> Bool { @is_finished() or @is_canceled }
fn PlainBatch.is_queued(self) -> Bool { not @is_over() and not @is_held and @doubt is none }
fn PlainBatch.job(self) -> Text { "{@name.name} {@number()} {@texts[@finished.size]}" }

fn PlainBatch.status(self) -> Text {
  done = @finished.count(outcome => outcome.starts_with("done"))
  counts = "labels={@texts.size} done={done} kept={@finished.size - done}"
  if @is_finished() { return "{@name.name} finished {counts}" }
  if @is_held { return "{@name.name} held {counts}" }

  word = if @is_canceled { "canceled" } else if @doubt is none { "queued" } else { "stopped" }
  var text = "{@name.name} {word} {counts}"
  if @doubt is some(why) {
    text.add(" label={@number()} blank={spelled(@blank)} why={why}")
  }

  if @then is some(pending) { text.add(" then={pending}") }
  text
}

// Lets a hold or a cancel take effect, if nothing is in its way.
fn PlainBatch.settle(edit self) {
  if @then == "held" and @blank is none { @is_held = true }
  if @then == "canceled" and (@blank is none or @doubt is not none) { @is_canceled = true }
  if @is_held or @is_canceled { @then = none }
}

fn PlainBatch.listing(self) -> Text {
  var text = "OK {@texts.size}"
  for index, label in @texts {
    standing: Text = if index < @finished.size {
      @finished[index]
    } else if index == @finished.size and @blank is some(blank) {
      word = if @doubt is not none { "unclear" } else if @is_canceled { "canceled" } else { "sent" }
      "{word} {blank.name}"
    } else if @is_canceled {
      "canceled *"
    } else {
      "waiting *"
    }

    text.add("\n{index + 1} {standing} {label}")
  }

  text
}

fn Plain.submit(edit self, name: Name, texts: List<Text>) {
  expected = match @batches.first_where(each => each.name == name) {
    none => "OK accepted {texts.size}"
    some(earlier) if earlier.texts == texts => "OK repeated {texts.size}"
    some(_) => "ERR conflict"
  }

  expect send(batch(name.name, texts.map(text => text[..]))) == expected
  if expected.contains("accepted") { @batches.push(PlainBatch { name, texts }) }
}

// A label that was sent is seen through before any other is begun.
fn Plain.find_next(self) -> Int? {
  @batches.find_where(each => each.is_queued() and each.blank is not none)
    else @batches.find_where(each => each.is_queued())
}

fn Plain.report(edit self, loaded: Blank?, record: Record, volunteers: Bool = false) {
  at = @find_next() else return
  edit first = @batches[at]
  restart()
  listen_at("printer", 9100)
  expect exchange("printer", "") == framed(1, "ASK {spelled(first.blank)}")

  printed: Text = match record {
    :this_label => " {first.job()}"
    :nothing => ""
    :another_label => " {first.job()}".replace(" {first.name.name} ", " other ")
  }

  about: Blank? = if volunteers { first.blank else loaded } else { first.blank }
  sent = exchange("printer", framed(1, "REPORT {spelled(loaded)} {spelled(about)}{printed}"))
  scenarios.close("printer")  // Otherwise a retry would be taken for the next run's connection.

  if first.blank is none {
    is_printed_on = about == loaded and record is not :nothing
    if loaded is some(blank) and not @used.has(blank) and not is_printed_on {
      @used.push(blank)
      first.blank = blank
    }
  } else if loaded == first.blank {
    if record is not :nothing {
      first.doubt = "still_loaded"
    } else if first.then == "canceled" {
      first.is_canceled = true
    }
  } else if record is :this_label {
    first.finished.push("done {spelled(first.blank.take())}")
  } else {
    first.doubt = if record is :nothing { "no_record" } else { "another_label" }
  }

  first.settle()
  if first.blank is some(blank) and first.is_queued() {
    expect sent == framed(2, "PRINT {blank.name} {first.job()}")
  } else {
    expect sent == if @batches.any(each => each.is_queued()) { framed(2, "ASK *") } else { "" }
  }
}

fn Plain.garble(edit self, garble: Garble, is_lasting: Bool) {
  at = @find_next() else return
  edit first = @batches[at]
  restart()

  // A report about another blank is only bad once a label has been sent.
  is_about_another = garble is :wrong_blank and first.blank is not none
  reply: Text = if is_about_another { "REPORT * e {first.job()}" } else { "HELLO" }
  for _ in 0..if is_lasting { 3 } else { 2 } {
    listen_at("printer", 9100)
    expect exchange("printer", "") == framed(1, "ASK {spelled(first.blank)}")
    expect exchange("printer", framed(1, reply)) == ""
    scenarios.close("printer")
  }

  if is_lasting and first.blank is not none { first.doubt = "bad_report" }
  first.settle()
}

fn Plain.answer(edit self, name: Name, word: Word, named: Blank?) {
  at = @batches.find_where(each => each.name == name) else return
  var stopped = @batches[at]
  blank = named else stopped.blank else :a
  request = "{word.name.upper_ascii()} {name.name} {stopped.number()} {blank.name}"
  if stopped.doubt is none or stopped.is_canceled or stopped.blank != blank {
    expect send(request) == "ERR stale"
    return
  }

  if word is :keep { stopped.finished.push("kept {blank.name}") }
  stopped.blank = none
  stopped.doubt = none
  stopped.settle()
  expect send(request) == "OK {stopped.status()}"
  @batches.remove(at)
  @batches.insert(if stopped.is_held { at } else { @batches.size }, stopped)
}

fn Plain.order(edit self, name: Name, order: Order) {
  request = "{order.name.upper_ascii()} {name.name}"
  at = @batches.find_where(each => each.name == name) else {
    expect send(request) == "ERR missing"
    return
  }

  var target = @batches[at]
  if target.is_finished() or target.is_canceled or target.then == "canceled" {
    is_refused = not target.is_finished() and order is not :cancel
    expect send(request) == if is_refused { "ERR canceled" } else { "OK {target.status()}" }
    return
  }

  rejoins = order is :release and target.is_held
  target.is_held = false
  target.then = match order {
    :hold => "held"
    :release => none
    :cancel => "canceled"
  }

  target.settle()
  expect send(request) == "OK {target.status()}"
  @batches.remove(at)
  @batches.insert(if rejoins { @batches.size } else { at }, target)
}

fn Plain.rush(edit self, name: Name) {
  request = "RUSH {name.name}"
  at = @batches.find_where(each => each.name == name) else {
    expect send(request) == "ERR missing"
    return
  }

  target = @batches[at]
  if not target.is_finished() and (target.is_canceled or target.then == "canceled") {
    expect send(request) == "ERR canceled"
    return
  }

  expect send(request) == "OK {target.status()}"
  if not target.is_queued() { return }
  @batches.remove(at)
  @batches.insert(0, target)
}

fn Plain.expect_listings(self) {
  for each in @batches {
    expect send("STATUS {each.name.name}") == "OK {each.status()}"
    expect send("LABELS {each.name.name}") == each.listing()
  }

  unfinished = @batches.filter(each => not each.is_over()).map(each => "\n{each.status()}")
  expect send("BATCHES") == "OK {unfinished.size}{unfinished.join("")}"
  if not @batches.any(each => each.is_queued()) { expect send("PRINTER") == "OK idle" }
}

fn compare(text: LabelText, actions: [Action]) {
  with_spooler(() => {
    var plain = Plain {}
    plain.submit(:p, [text, "L2"])
    for action in actions {
      match action {
        :submit(name, is_long) => plain.submit(name, if is_long { [text, "L2"] } else { ["N"] })
        :report(loaded, record) => plain.report(loaded, record)
        :volunteer(blank, record) => plain.report(blank, record, volunteers: true)
        :print(blank, next, record) => {
          plain.report(blank, :nothing)
          plain.expect_listings()
          plain.report(next, record)
        }
        :garble(garble, is_lasting) => plain.garble(garble, is_lasting)
        :answer(name, word, blank) => plain.answer(name, word, blank)
        :order(name, order) => plain.order(name, order)
        :rush(name) => plain.rush(name)
      }

      plain.expect_listings()
    }
  })
}

test "the spooler agrees with a plain list of batches" (text: LabelText, actions: Actions) {
  compare(text, actions)
}

// What the printer can make of a label that was sent for blank a.
const endings: List<Action> = [
  :report(:b, :this_label),
  :report(:a, :nothing),
  :report(:b, :nothing),
  :garble(:malformed, true),
]

// Drawn actions seldom meet in this way, so here they're all tried.
test "the plain list agrees on any two orders for a sent label, however it's then settled" {
  sent: List<Action> = [:submit(:q, false), :report(:a, :nothing)]
  orders: List<Action> = [:order(:p, each(Order.all)), :order(:p, each(Order.all))]
  after: List<Action> = [:answer(:p, :reprint, none), :order(:p, :release), :report(:c, :nothing)]
  compare("L1", sent + orders + [each(endings)] + after)
}

test "the plain list agrees on a rush past a sent label, whatever is then asked for its batch" {
  rushed: List<Action> = [:submit(:q, false), :submit(:r, true), :report(:a, :nothing), :rush(:r)]
  request = each(Action.rush(:p), :order(:p, :hold), :order(:p, :release), :order(:p, :cancel))
  after: List<Action> = [:rush(:q), :answer(:p, :reprint, none), :print(:c, :d, :this_label)]
  compare("L1", rushed + [request, each(endings)] + after)
}

test "the plain list agrees on any two reports about the loaded blank" {
  said: List<Action> = [:volunteer(:a, each(Record.all)), :volunteer(:a, each(Record.all))]
  compare("L1", said + [:print(:b, :c, :this_label)])
}
