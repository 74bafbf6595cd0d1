// A stop-and-wait connection to the printer.
import error
import net
import settings
import streams
import tasks
import /share/frame { Frame }
import /share/message { Command, Report }

pub unique type Link {
  socket: net.Conn,
  lines: streams.LineReader,
  timeout: Duration,
  sequence: Int = 0,  // The number of the latest frame that was sent.
}

pub fn connect(printer: settings.Peer, timeout: Duration) -> Link {
  socket = tasks.limit_waits(timeout, () => net.connect(printer.host, printer.port))
  Link { socket, lines: streams.LineReader.new_fail_fast(frame.max_line_size), timeout }
}

// Sends one frame, and waits for its acknowledgment. If this fails, the printer may or may not have
// acted on it. Drop the link then: the first frame on a new one cancels any that's still on its
// way.
pub fn Link.exchange(edit self, command: Command) -> Report {
  // It sends one frame, which has this command and the next number.
  claim net.Conn.add.calls.size <= 1
  claim before net.Conn.add(_, bytes) {
    bytes == frame.line_for(frame.body_for(old @sequence + 1, message.command_text(command))) + "\n"
  }

  // It only returns the report in a line that it has just read, which acknowledges that frame.
  claim @sequence == old @sequence + 1
  claim if succeeds {
    net.Conn.add returned _
      and last acknowledgment(line, sequence) returned some(report)
      and line == @lines.line()
      and sequence == @sequence
      and report == result
  }

  @sequence += 1
  line = frame.encode(Frame { sequence: @sequence, message: command.encode() })
  tasks.limit_waits(@timeout, () => {
    @socket.add(line)
    while @socket.next_line(edit @lines) {
      if acknowledgment(@lines.line(), @sequence) is some(report) { return report }
    }

    fail error.other("the printer closed the connection")
  })
}

// Returns none for a line that's damaged, or that answers some other frame.
fn acknowledgment(line: [u8], sequence: Int) -> Report? {
  claim if frame.decode(line) is some(reply) and reply.sequence == sequence {
    result == message.decode_report(reply.message)
  } else {
    result is none
  }

  reply = try frame.decode(line)
  if reply.sequence != sequence { return none }
  message.decode_report(reply.message)
}

// An intact report is read as the printer wrote it, and acknowledges just the frame with its
// number.
pub proof fn report_acknowledges_its_frame(report: Report, reply: Frame, line: [u8], awaited: Int) {
  require reply.message == message.report_text(report)
  require line == frame.line_for(frame.body_for(reply.sequence, reply.message))

  claim acknowledgment(line, awaited) == if reply.sequence == awaited { some(report) } else { none }

  frame.intact_frame_is_read(reply, line)
  message.report_is_read(report, reply.message)
}
