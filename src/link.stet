// A stop-and-wait connection to the printer.
import error
import net
import settings
import streams
import tasks
import /share/frame { Frame }
import /share/label { BlankId }
import /share/message { Command, Report }

// A line that's too long for a frame can still be a bad reply, up to this size with its newline.
const max_reply_size = 65_536

pub unique type Link {
  socket: net.Conn,
  lines: streams.LineReader,
  timeout: Duration,
  sequence: Int = 0,  // The number of the latest frame that was sent.
}

// The printer replied to a frame, but only with messages that are malformed, too long or about the
// wrong blank.
pub data BadReply {}

pub fn connect(printer: settings.Peer, timeout: Duration) -> Link {
  socket = tasks.limit_waits(timeout, () => net.connect(printer.host, printer.port))
  Link { socket, lines: streams.LineReader.new_fail_fast(max_reply_size), timeout }
}

// Sends one frame, and waits for its acknowledgment. If this fails, the printer may or may not have
// acted on it. Drop the link then: the first frame on a new one cancels any that's still on its
// way. A bad reply doesn't end the wait, since a usable one may still follow it.
pub fn Link.exchange(edit self, command: Command) -> Report {
  // It sends one frame, which has this command and the next number.
  claim net.Conn.add.calls.size <= 1
  claim before net.Conn.add(_, bytes) {
    bytes == frame.line_for(frame.body_for(old @sequence + 1, message.command_text(command))) + "\n"
  }

  // It only returns the report in a line that it has just read, which acknowledges that frame. A
  // line is every byte up to its newline.
  claim @sequence == old @sequence + 1
  claim if succeeds {
    net.Conn.add returned _
      and last acknowledgment(line, sequence, _) returned some(report)
      and line + "\n" == @lines.line_with_ending()
      and sequence == @sequence
      and report == result
  }

  // **A report about the wrong blank is never acted on.**
  claim if succeeds and command is :ask(some(blank)) | :print(blank, _) { result.about == blank }

  // **Only the printer can make a reply bad.** It takes a line with the right checksum and number,
  // and none that acknowledges the frame.
  claim if fails BadReply {} {
    any frame.sequence_of(_) returned number { number == @sequence }
      and every acknowledgment(_, _, _) returned report { report is none }
  }

  // **No reply is taken for silence,** and none that's too long for a frame is acted on.
  claim if fails error.Error { .. } {
    every frame.sequence_of(_) returned number { number != @sequence }
  }

  claim every acknowledgment(line, _, _) returned report { line.size < 512 or report is none }

  claim before frame.sequence_of(heard) {
    last net.Conn.next_line(_, lines, _) returned true and heard + "\n" == lines.line_with_ending()
  }

  var has_replied = false
  @sequence += 1
  line = frame.encode(Frame { sequence: @sequence, message: command.encode() })
  tasks.limit_waits(@timeout, () => {
    @socket.add(line)
    while @socket.next_line(edit @lines) {
      // A carriage return is part of the frame, and `line()` would drop it.
      heard = @lines.line_with_ending().strip_suffix("\n") else break
      if acknowledgment(heard, @sequence, command.blank()) is some(report) { return report }
      if frame.sequence_of(heard) == @sequence { has_replied = true }
    }

    fail error.other("the printer closed the connection")
  }) catch cause {
    if has_replied { fail BadReply {} }
    fail cause
  }
}

// Returns none for a line that's damaged, answers some other frame or is a bad reply. If the frame
// named no blank, a report about any will do.
fn acknowledgment(line: [u8], sequence: Int, blank: BlankId?) -> Report? {
  claim if line.size < 512
      and frame.decode(line) is some(reply)
      and reply.sequence == sequence
      and message.decode_report(reply.message) is some(report)
      and (blank is none or report.about == blank) {
    result == report
  } else {
    result is none
  }

  if line.size + 1 > frame.max_line_size { return none }
  reply = try frame.decode(line)
  if reply.sequence != sequence { return none }
  report = try message.decode_report(reply.message)
  if blank is none or report.about == blank { report } else { none }
}

// An intact report is read as the printer wrote it, and acknowledges just the frame with its
// number. So a report on the blank that was named is never taken for a bad reply.
pub proof fn report_acknowledges_its_frame(
  report: Report,
  reply: Frame,
  line: [u8],
  awaited: Int,
  named: BlankId?,
) {
  require named is none or report.about == named
  require reply.message == message.report_text(report)
  require line == frame.line_for(frame.body_for(reply.sequence, reply.message))

  claim acknowledgment(line, awaited, named)
    == if reply.sequence == awaited { some(report) } else { none }

  frame.intact_frame_is_read(reply, line)
  message.report_is_read(report, reply.message)
  message.report_is_short(report)
}
