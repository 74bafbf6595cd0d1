// What the spooler does when the printer prints properly, but its replies are garbled.
import server/scenarios { set_disk_fault }
import /share/label { BatchName, BlankId, Job }
import /share/message { Command }
import ./bench { Line, Printer, saying, unsummed, with_batches }
import ./helpers { restart, send }

with scenarios

const foreign_job = "REPORT R-3 R-2 Job#7 1 test page"
const other_blank = "REPORT R-3 R-1 a 1 X1:1"
const stopped = "OK a stopped labels=3 done=1 kept=0 label=2 blank=R-2 why=bad_report"

fn expect_stop() {
  expect send("WAIT a") == stopped
  expect send("LABELS a") == "OK 3\n1 done R-1 X1:1\n2 unclear R-2 X1:2\n3 waiting * X1:3"
}

fn expect_finish(edit printer: Printer) {
  printer.work()
  expect send("WAIT a") == "OK a finished labels=3 done=3 kept=0"
  expect send("LABELS a") == "OK 3\n1 done R-1 X1:1\n2 done R-2 X1:2\n3 done R-3 X1:3"
  expect send("LABELS b") == "OK 1\n1 done R-4 Q1"
  expect printer.count("PRINT") == 4
}

test "a report that can't be read stops its batch, which stays stopped until it's answered for" {
  with_batches(printer => {
    printer.work(about_second: saying(foreign_job))
    expect printer.count("PRINT R-2") == 1 and printer.count("ASK R-2") == 3
    expect_stop()
    expect send("LABELS b") == "OK 1\n1 done R-3 Q1"

    restart()
    expect send("STATUS a") == stopped
    expect send("KEEP a 2 R-2") == "OK a queued labels=3 done=1 kept=1"
    printer.work(about_second: saying(foreign_job))
    expect send("WAIT a") == "OK a finished labels=3 done=2 kept=1"
    expect send("LABELS a") == "OK 3\n1 done R-1 X1:1\n2 kept R-2 X1:2\n3 done R-4 X1:3"
  })
}

test "so does a report about another blank" {
  with_batches(printer => {
    printer.work(about_second: saying(other_blank))
    expect_stop()
    expect send("LABELS b") == "OK 1\n1 done R-3 Q1"

    expect send("REPRINT a 2 R-2") == "OK a queued labels=3 done=1 kept=0"
    printer.work(about_second: saying(other_blank))
    expect send("WAIT a") == "OK a finished labels=3 done=3 kept=0"
    expect send("LABELS a") == "OK 3\n1 done R-1 X1:1\n2 done R-4 X1:2\n3 done R-5 X1:3"
  })
}

test "bad replies to the PRINT and two ASKs stop nothing, and each label has its own count" {
  with_batches(printer => {
    for blank in ["R-2", "R-3"] {
      printer.work_until(blank)
      for _ in 0..3 { printer.answer(saying("REPORT")) }
    }

    expect_finish(edit printer)
  })
}

test "replies with a wrong checksum stop nothing" {
  with_batches(printer => {
    printer.work_until("R-2")
    for _ in 0..6 { printer.answer([:wrong_checksum]) }
    expect_finish(edit printer)
  })
}

test "silence and a closed connection neither add to the count nor clear it" {
  with_batches(printer => {
    printer.work_until("R-2")
    printer.answer([])
    for lines in [saying("HELLO"), [], saying("HELLO"), [:hang_up], saying("HELLO")] {
      expect printer.command() == Command.ask("R-2")
      expect send("STATUS a") == "OK a queued labels=3 done=1 kept=0"
      printer.answer(lines)
    }

    expect_stop()
  })
}

test "bad replies stop nothing while no label has been sent" {
  with_batches(printer => {
    for _ in 0..5 { printer.answer(saying("HELLO")) }
    expect printer.count("PRINT") == 0
    expect send("BATCHES")
      == "OK 2\na queued labels=3 done=0 kept=0\nb queued labels=1 done=0 kept=0"
    expect send("PRINTER") == "OK bad_report"
    expect_finish(edit printer)
  })
}

test "a printer that garbles everything stops just one batch" {
  with_batches(printer => {
    printer.work_until("R-2")
    for _ in 0..4 { printer.answer(saying("HELLO")) }
    expect_stop()

    for _ in 0..5 { printer.answer(saying("HELLO")) }
    expect send("STATUS b") == "OK b queued labels=1 done=0 kept=0"
    expect send("LABELS b") == "OK 1\n1 waiting * Q1"
    expect send("PRINTER") == "OK bad_report"
  })
}

test "an ASK doesn't count if a usable reply follows its bad one, nor twice if that's repeated" {
  with_batches(printer => {
    bad = saying(each(foreign_job, other_blank))
    printer.work_until("R-2")
    for _ in 0..3 { printer.answer(bad + bad) }
    printer.answer(bad + [:proper])
    expect_finish(edit printer)
  })
}

test "a usable report clears the count, even if it only says that the label didn't come out" {
  with_batches(printer => {
    printer.work_until("R-2")
    printer.answer([], obeys: false)
    for _ in 0..2 { printer.answer(saying("HELLO")) }
    printer.answer([:proper])

    for _ in 0..3 { printer.answer(saying("HELLO")) }
    expect send("STATUS a") == "OK a queued labels=3 done=1 kept=0"
    printer.answer(saying("HELLO"))
    expect_stop()
  })
}

test "a message that's missing or isn't UTF-8 is a bad reply too" {
  with_batches(printer => {
    printer.work(about_second: [each(Kind.no_message, :not_utf8).line()])
    expect_stop()
  })
}

test "a stop that can't be saved is tried again" {
  with_batches(printer => {
    printer.work_until("R-2")
    set_disk_fault(:full)
    for _ in 0..4 { printer.answer(saying("HELLO")) }
    expect send("PRINTER") == "OK storage_failed"
    expect send("STATUS a") == "OK a queued labels=3 done=1 kept=0"

    set_disk_fault(:ok)
    printer.answer(saying("HELLO"))
    expect_stop()
  })
}

// ## Lines that are nearly right

const second_is_printed = "REPORT R-3 R-2 a 2 X1:2"

// Every command about R-2 gets this message, which is a bad reply.
fn expect_stop_for(message: Str) {
  with_batches(printer => {
    printer.work(about_second: saying(message))
    expect printer.count("PRINT R-2") == 1 and printer.count("ASK R-2") == 3
    expect_stop()
    expect send("LABELS b") == "OK 1\n1 done R-3 Q1"
  })
}

// The PRINT for R-2 and five ASKs get these lines, which count for nothing.
fn expect_no_effect(lines: [Line]) {
  with_batches(printer => {
    printer.work_until("R-2")
    for _ in 0..6 {
      printer.answer(lines)
      expect send("LABELS a") == "OK 3\n1 done R-1 X1:1\n2 sent R-2 X1:2\n3 waiting * X1:3"
      expect send("PRINTER") == "OK no_answer"
    }

    expect_finish(edit printer)
  })
}

test "a message that ends in a carriage return is a bad reply" {
  expect_stop_for("{each(foreign_job, second_is_printed)}\r")
}

test "a frame whose checksum leaves out its carriage return is damaged" {
  expect_no_effect(unsummed(second_is_printed, "\r"))
}

test "a report with a space after it is a bad reply, so the label isn't sent again" {
  with_batches(printer => {
    printer.work_until("R-2")
    printer.answer([], obeys: false)
    for _ in 0..3 { printer.answer(saying("REPORT R-2 R-2 ")) }
    expect printer.count("PRINT R-2") == 1
    expect_stop()

    printer.answer([:proper])
    expect send("PRINTER") == "OK used_blank"
    printer.machine.jam()
    printer.work()
    expect send("LABELS b") == "OK 1\n1 done R-3 Q1"
  })
}

// A report on R-2 whose line has this size, in a frame whose number has one digit.
fn long_report(size: Int) -> Text {
  "REPORT R-3 R-2 other 1 ".pad_end(size - "checksum 1 \n".size, 'x')
}

test "a line that's too long for a frame is a bad reply, up to 65,536 bytes" {
  expect_stop_for(long_report(each(513, 635, 65_536)))
}

test "it's dropped if its checksum is wrong, and a longer one is a broken connection" {
  expect_no_effect(each(unsummed(long_report(634), "x"), saying(long_report(65_537))))
}

const no_blanks = "REPORT * * other 1 K9"

// What PRINTER says after this reply to `ASK *`. While the printer has no blanks, that tells a
// usable report from a bad reply, and both from a line that's neither.
fn condition_after(edit printer: Printer, lines: [Line]) -> Text {
  printer.answer(lines)
  send("PRINTER").trim_prefix("OK ")
}

test "whatever byte ends a line, it's a reply just if the checksum covers it" {
  with_batches(printer => {
    for byte in 0..=255 {
      if byte == '\n' { continue }
      last = [u8(byte)]
      expected = if ' ' <= byte <= '~' { "out_of_blanks" } else { "bad_report" }
      expect condition_after(edit printer, saying(concat([no_blanks, last]))) == expected
      expect condition_after(edit printer, unsummed(no_blanks, last)) == "no_answer"
    }
  })
}

type LineSize = Int where 40 <= it <= 70_000

// Zeros before the label's number make the line as long as need be, and change nothing else.
fn expect_judged_by_size(size: LineSize) {
  with_batches(printer => {
    zeros = "0".repeat(size - "checksum 1 {no_blanks}\n".size)
    message = no_blanks.replace(" 1 ", " {zeros}1 ")
    expect condition_after(edit printer, unsummed(message.trim_suffix("9"), "9")) == "no_answer"
    expect condition_after(edit printer, saying(message)) == match size {
      0..=512 => "out_of_blanks"
      513..=65_536 => "bad_report"
      else => "no_answer"
    }
  })
}

test "whatever a line says, it's only usable up to 512 bytes, and only a reply up to 65,536" (
  size: LineSize,
) {
  expect_judged_by_size(size)
}

test "those limits are exact" { expect_judged_by_size(each(512, 513, 65_536, 65_537)) }

test "a long line that's damaged or bad doesn't hide the report that follows it" {
  with_batches(printer => {
    long = long_report(each(513, 65_535))
    printer.work_until("R-2")
    printer.answer(each(unsummed(long, "x"), saying(long)) + [:proper])
    expect printer.count("ASK R-2") == 0 and printer.command() == Command.ask(none)
    expect_finish(edit printer)
  })
}

// ## Any mix of replies

type Kind =
  | proper
  | foreign_job
  | not_utf8
  | no_message
  | other_blank
  | no_blank
  | wrong_checksum
  | wrong_number

fn Kind.line(self) -> Line {
  match self {
    :proper => :proper
    :foreign_job => :saying(copy foreign_job.bytes)
    :not_utf8 => :saying(concat(["REPORT R-9 R-1 a 1 10", [0xb5], "F"]))
    :no_message => :no_message
    :other_blank => :about("R-0")
    :no_blank => :about(none)
    :wrong_checksum => :wrong_checksum
    :wrong_number => :wrong_number
  }
}

type Kinds = List<Kind> where it.size <= 3

// What the printer does with one command. It only hangs up in place of a usable reply.
data Turn { replies: Kinds, hangs_up: Bool, obeys: Bool }

type Turns = List<Turn> where it.size <= 24

data PlainBatch { name: BatchName, texts: List<Text>, done: Int = 0 }

fn PlainBatch.counts(self) -> Text { "labels={@texts.size} done={@done} kept=0" }

// The spooler, as README.md describes it for a printer that never jams or forgets.
data Plain {
  line: List<PlainBatch>,
  stops: List<Text> = [],
  next: Command = :ask(none),
  has_printed: Bool = false,  // Whether the label that was sent has come out.
  blanks_used: Int = 0,
  bad_asks: Int = 0,
}

fn Plain.sent_for(self) -> BlankId? {
  match @next {
    :ask(about) => about
    :print(on, _) => on
  }
}

fn Plain.hear_usable(edit self) {
  @bad_asks = 0
  edit first = @line[0]
  job = Job { batch: first.name, number: first.done + 1, text: first.texts[first.done] }
  if @has_printed {
    first.done += 1
    if first.done == first.texts.size { @line.remove(0) }
    return @begin_label()
  }

  if @next is :ask(none) { @blanks_used += 1 }
  blank: BlankId = "R-{@blanks_used}"
  @next = if @next is :ask(_) { :print(blank, job) } else { :ask(blank) }
}

// Returns what PRINTER should say.
fn Plain.hear_nothing_usable(edit self, is_bad: Bool) -> Text {
  if is_bad and @next is :ask(some(blank)) {
    @bad_asks += 1
    if @bad_asks == 3 {
      first = @line.remove(0)
      place = "label={first.done + 1} blank={blank}"
      @stops.push("{first.name} stopped {first.counts()} {place} why=bad_report")
      @begin_label()
      return if @line.is_empty() { "idle" } else { "printing" }
    }
  }

  @next = :ask(@sent_for())
  if is_bad { "bad_report" } else { "no_answer" }
}

fn Plain.begin_label(edit self) {
  @next = :ask(none)
  @has_printed = false
  @bad_asks = 0
}

fn Plain.play(edit self, edit printer: Printer, turn: Turn) {
  expect printer.command() == @next
  is_usable = turn.replies.any(kind => {
    kind is :proper or (kind is :other_blank | :no_blank and @sent_for() is none)
  })

  var lines = turn.replies.map(kind => kind.line())
  if turn.hangs_up and not is_usable { lines.push(:hang_up) }
  printer.answer(lines, turn.obeys)
  if @next is :print(_, _) and turn.obeys { @has_printed = true }

  if is_usable {
    @hear_usable()
  } else {
    is_untouched = @sent_for() is not none and not @has_printed
    condition =
      @hear_nothing_usable(turn.replies.any(kind => kind is not :wrong_checksum | :wrong_number))
    expect send("PRINTER") == "OK {condition}"

    // After a stop, a blank that's still loaded is thrown away.
    if is_untouched and @sent_for() is none { printer.machine.jam() }
  }

  unfinished = @stops + @line.map(each => "{each.name} queued {each.counts()}")
  expect send("BATCHES") == "OK {unfinished.size}{unfinished.map(line => "\n{line}").join("")}"
}

test "whatever the replies, a batch stops just when three ASKs have got only bad ones" (
  turns: Turns,
) {
  with_batches(printer => {
    a = PlainBatch { name: "a", texts: ["X1:1", "X1:2", "X1:3"] }
    var plain = Plain { line: [a, PlainBatch { name: "b", texts: ["Q1"] }] }
    proper = Turn { replies: [:proper], hangs_up: false, obeys: true }

    // The last turns see whether everything that hasn't stopped still finishes.
    for turn in [proper] + turns + List.filled(8, proper) {
      if not plain.line.is_empty() { plain.play(edit printer, turn) }
    }

    expect plain.line.is_empty() and printer.command() is none
  })
}
