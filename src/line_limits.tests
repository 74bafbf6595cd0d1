// Lines from the printer that are nearly right, but for their last byte, their zeros or their size.
import server/scenarios
import /share/message { Command }
import ./bench {
  expect_finish, expect_stop, foreign_job, Line, Printer, saying, unsummed, with_batches,
}
import ./helpers { send }

with scenarios

const second_is_printed = "REPORT R-3 R-2 a 2 X1:2"

// Every command about R-2 gets this message, which is a bad reply.
fn expect_stop_for(message: Str) {
  with_batches(printer => {
    printer.work(about_second: saying(message))
    expect printer.count("PRINT R-2") == 1 and printer.count("ASK R-2") == 3
    expect_stop()
    expect send("LABELS b") == "OK 1\n1 done R-3 Q1"
  })
}

// The PRINT for R-2 and five ASKs get these lines, which count for nothing.
fn expect_no_effect(lines: [Line]) {
  with_batches(printer => {
    printer.work_until("R-2")
    for _ in 0..6 {
      printer.answer(lines)
      expect send("LABELS a") == "OK 3\n1 done R-1 X1:1\n2 sent R-2 X1:2\n3 waiting * X1:3"
      expect send("PRINTER") == "OK no_answer"
    }

    expect_finish(edit printer)
  })
}

test "a message that ends in a carriage return is a bad reply" {
  expect_stop_for("{each(foreign_job, second_is_printed)}\r")
}

test "a frame whose checksum leaves out its carriage return is damaged" {
  expect_no_effect(unsummed(second_is_printed, "\r"))
}

test "a report with a space after it is a bad reply, so the label isn't sent again" {
  with_batches(printer => {
    printer.work_until("R-2")
    printer.answer([], obeys: false)
    for _ in 0..3 { printer.answer(saying("REPORT R-2 R-2 ")) }
    expect printer.count("PRINT R-2") == 1
    expect_stop()

    printer.answer([:proper])
    expect send("PRINTER") == "OK used_blank"
    printer.machine.jam()
    printer.work()
    expect send("LABELS b") == "OK 1\n1 done R-3 Q1"
  })
}

test "zeros before a frame's number and a label's change nothing" {
  with_batches(printer => {
    for _ in 0..6 { printer.answer([:with_zeros]) }
    expect printer.count("ASK") == 3 and printer.count("PRINT") == 3
    expect send("STATUS a") == "OK a finished labels=3 done=3 kept=0"
    expect_finish(edit printer)
  })
}

// A report on R-2 whose line has this size, in a frame whose number has one digit.
fn long_report(size: Int) -> Text {
  "REPORT R-3 R-2 other 1 ".pad_end(size - "checksum 1 \n".size, 'x')
}

test "a line that's too long for a frame is a bad reply, up to 65,536 bytes" {
  expect_stop_for(long_report(each(513, 635, 65_536)))
}

test "a long line is no reply if its checksum is wrong, or it has over 65,536 bytes" {
  expect_no_effect(each(unsummed(long_report(634), "x"), saying(long_report(65_537))))
}

const no_blanks = "REPORT * * other 1 K9"

// What PRINTER says after this reply to `ASK *`. While the printer has no blanks, that tells a
// usable report from a bad reply, and both from a line that's neither.
fn condition_after(edit printer: Printer, lines: [Line]) -> Text {
  printer.answer(lines)
  send("PRINTER").trim_prefix("OK ")
}

test "whatever byte ends a line, it's a reply just if the checksum covers it" {
  with_batches(printer => {
    for byte in 0..=255 {
      if byte == '\n' { continue }
      last = [u8(byte)]
      expected = if ' ' <= byte <= '~' { "out_of_blanks" } else { "bad_report" }
      expect condition_after(edit printer, saying(concat([no_blanks, last]))) == expected
      expect condition_after(edit printer, unsummed(no_blanks, last)) == "no_answer"
    }
  })
}

type LineSize = Int where 40 <= it <= 70_000

// Zeros before the label's number make the line as long as need be, and change nothing else.
fn expect_judged_by_size(size: LineSize) {
  with_batches(printer => {
    zeros = "0".repeat(size - "checksum 1 {no_blanks}\n".size)
    message = no_blanks.replace(" 1 ", " {zeros}1 ")
    expect condition_after(edit printer, unsummed(message.trim_suffix("9"), "9")) == "no_answer"
    expect condition_after(edit printer, saying(message)) == match size {
      0..=512 => "out_of_blanks"
      513..=65_536 => "bad_report"
      else => "no_answer"
    }
  })
}

test "whatever a line says, it's only usable up to 512 bytes, and only a reply up to 65,536" (
  size: LineSize,
) {
  expect_judged_by_size(size)
}

test "the limits of 512 and 65,536 bytes on a line are exact" {
  expect_judged_by_size(each(512, 513, 65_536, 65_537))
}

test "a long line that's damaged or bad doesn't hide the report that follows it" {
  with_batches(printer => {
    long = long_report(each(513, 65_535))
    printer.work_until("R-2")
    printer.answer(each(unsummed(long, "x"), saying(long)) + [:proper])
    expect printer.count("ASK R-2") == 0 and printer.command() == Command.ask(none)
    expect_finish(edit printer)
  })
}
