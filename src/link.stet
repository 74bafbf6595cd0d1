// A stop-and-wait connection to the printer.
import error
import net
import settings
import streams
import tasks
import /share/frame { Frame }
import /share/message { Command, Report }

pub unique type Link {
  socket: net.Conn,
  lines: streams.LineReader,
  timeout: Duration,
  sequence: Int = 0,  // The number of the latest frame that was sent.
}

pub fn connect(printer: settings.Peer, timeout: Duration) -> Link {
  socket = tasks.limit_waits(timeout, () => net.connect(printer.host, printer.port))
  Link { socket, lines: streams.LineReader.new_fail_fast(frame.max_line_size), timeout }
}

// Sends one frame, and waits for its acknowledgment. If this fails, the printer may or may not have
// acted on it. Drop the link then: the first frame on a new one cancels any that's still on its
// way.
pub fn Link.exchange(edit self, command: Command) -> Report {
  claim net.Conn.add.calls.size <= 1
  claim if succeeds {
    net.Conn.add returned _
      and last acknowledgment(_, sequence) returned some(report)
      and sequence == @sequence
      and report == result
  }

  @sequence += 1
  line = frame.encode(Frame { sequence: @sequence, message: command.encode() })
  tasks.limit_waits(@timeout, () => {
    @socket.add(line)
    while @socket.next_line(edit @lines) {
      if acknowledgment(@lines.line(), @sequence) is some(report) { return report }
    }

    fail error.other("the printer closed the connection")
  })
}

// Returns none for a line that's damaged, or that answers some other frame.
fn acknowledgment(line: [u8], sequence: Int) -> Report? {
  claim if result is not none {
    frame.decode(line) is some(reply) and reply.sequence == sequence
  }

  reply = try frame.decode(line)
  if reply.sequence != sequence { return none }
  message.decode_report(reply.message)
}
