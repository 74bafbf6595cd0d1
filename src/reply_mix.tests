// Compares the real spooler with a plain model, under any mix of usable, bad, damaged and missing
// replies.
import server/scenarios
import /share/label { BatchName, BlankId, Job }
import /share/message { Command }
import ./bench { foreign_job, Line, not_utf8, Printer, with_batches }
import ./helpers { send }

with scenarios

type Kind =
  | proper
  | foreign_job
  | not_utf8
  | no_message
  | other_blank
  | no_blank
  | wrong_checksum
  | wrong_number

fn Kind.line(self) -> Line {
  match self {
    :proper => :proper
    :foreign_job => :saying(copy foreign_job.bytes)
    :not_utf8 => :saying(not_utf8())
    :no_message => :no_message
    :other_blank => :about("R-0")
    :no_blank => :about(none)
    :wrong_checksum => :wrong_checksum
    :wrong_number => :wrong_number
  }
}

type Kinds = List<Kind> where it.size <= 3

// What the printer does with one command. It only hangs up in place of a usable reply.
data Turn { replies: Kinds, hangs_up: Bool, obeys: Bool }

type Turns = List<Turn> where it.size <= 24

data PlainBatch { name: BatchName, texts: List<Text>, done: Int = 0 }

fn PlainBatch.counts(self) -> Text { "labels={@texts.size} done={@done} kept=0" }

// The spooler, as README.md describes it for a printer that never jams or forgets.
data Plain {
  line: List<PlainBatch>,
  stops: List<Text> = [],
  next: Command = :ask(none),
  has_printed: Bool = false,  // Whether the label that was sent has come out.
  blanks_used: Int = 0,
  bad_asks: Int = 0,
}

fn Plain.sent_for(self) -> BlankId? {
  match @next {
    :ask(about) => about
    :print(on, _) => on
  }
}

fn Plain.hear_usable(edit self) {
  @bad_asks = 0
  edit first = @line[0]
  job = Job { batch: first.name, number: first.done + 1, text: first.texts[first.done] }
  if @has_printed {
    first.done += 1
    if first.done == first.texts.size { @line.remove(0) }
    return @begin_label()
  }

  if @next is :ask(none) { @blanks_used += 1 }
  blank: BlankId = "R-{@blanks_used}"
  @next = if @next is :ask(_) { :print(blank, job) } else { :ask(blank) }
}

// Returns what PRINTER should say.
fn Plain.hear_nothing_usable(edit self, is_bad: Bool) -> Text {
  if is_bad and @next is :ask(some(blank)) {
    @bad_asks += 1
    if @bad_asks == 3 {
      first = @line.remove(0)
      place = "label={first.done + 1} blank={blank}"
      @stops.push("{first.name} stopped {first.counts()} {place} why=bad_report")
      @begin_label()
      return if @line.is_empty() { "idle" } else { "printing" }
    }
  }

  @next = :ask(@sent_for())
  if is_bad { "bad_report" } else { "no_answer" }
}

fn Plain.begin_label(edit self) {
  @next = :ask(none)
  @has_printed = false
  @bad_asks = 0
}

fn Plain.play(edit self, edit printer: Printer, turn: Turn) {
  expect printer.command() == @next
  is_usable = turn.replies.any(kind => {
    kind is :proper or (kind is :other_blank | :no_blank and @sent_for() is none)
  })

  var lines = turn.replies.map(kind => kind.line())
  if turn.hangs_up and not is_usable { lines.push(:hang_up) }
  printer.answer(lines, turn.obeys)
  if @next is :print(_, _) and turn.obeys { @has_printed = true }

  if is_usable {
    @hear_usable()
  } else {
    is_untouched = @sent_for() is not none and not @has_printed
    condition =
      @hear_nothing_usable(turn.replies.any(kind => kind is not :wrong_checksum | :wrong_number))
    expect send("PRINTER") == "OK {condition}"

    // After a stop, a blank that's still loaded is thrown away.
    if is_untouched and @sent_for() is none { printer.machine.jam() }
  }

  unfinished = @stops + @line.map(each => "{each.name} queued {each.counts()}")
  expect send("BATCHES") == "OK {unfinished.size}{unfinished.map(line => "\n{line}").join("")}"
}

test "whatever the replies, a batch stops just when three ASKs have got only bad ones" (
  turns: Turns,
) {
  with_batches(printer => {
    a = PlainBatch { name: "a", texts: ["X1:1", "X1:2", "X1:3"] }
    var plain = Plain { line: [a, PlainBatch { name: "b", texts: ["Q1"] }] }
    proper = Turn { replies: [:proper], hangs_up: false, obeys: true }

    // The last turns see whether everything that hasn't stopped still finishes.
    for turn in [proper] + turns + List.filled(8, proper) {
      if not plain.line.is_empty() { plain.play(edit printer, turn) }
    }

    expect plain.line.is_empty() and printer.command() is none
  })
}
