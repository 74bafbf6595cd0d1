// A stop-and-wait connection to the printer.
part proofs/link

import error
import net
import settings
import streams
import tasks
import /share/frame { Frame }
import /share/label { BlankId }
import /share/message { Command, Report }

// A line that's too long for a frame can still be a bad reply, up to this size with its newline.
const max_reply_size = 65_536

pub unique type Link {
  socket: net.Conn,
  lines: streams.LineReader,
  timeout: Duration,
  sequence: Int = 0,  // The number of the latest frame that was sent.
}

// What a line from the printer is to the frame that awaits a reply.
type Reply =
  | usable(Report)  // It acknowledges the frame.
  | bad             // It answers the frame, but is malformed, too long or about the wrong blank.
  | ignored         // It's damaged, or answers some other frame.

// The printer answered a frame, but only with bad replies.
pub data BadReply {}

pub fn connect(printer: settings.Peer, timeout: Duration) -> Link {
  socket = tasks.limit_waits(timeout, () => net.connect(printer.host, printer.port))
  Link { socket, lines: streams.LineReader.new_fail_fast(max_reply_size), timeout }
}

// Sends one frame, and waits for its acknowledgment. If this fails, the printer may or may not have
// acted on it. Drop the link then: the first frame on a new one cancels any that's still on its
// way. A bad reply doesn't end the wait, since a usable one may still follow it.
pub fn Link.exchange(edit self, command: Command) -> Report {
  // It sends one frame, which has this command and the next number.
  claim @sequence == old @sequence + 1 and net.Conn.add.calls.size <= 1
  claim before net.Conn.add(_, bytes) { is_frame_for(bytes, old @sequence + 1, command) }

  // It only classifies the line that it has just read, as a reply to that frame.
  claim before classify(line, sequence, blank) {
    was_just_read(line) and sequence == old @sequence + 1 and blank == command.blank()
  }

  // It only returns the usable report in the last line that it read.
  claim if succeeds { net.Conn.add returned _ and ends_on(@lines, result) }

  // **A report about the wrong blank is never acted on.**
  claim if succeeds and command is :ask(some(blank)) | :print(blank, _) { result.about == blank }

  // **Only the printer can make a reply bad,** and no reply is taken for silence.
  claim if fails BadReply {} { classify returned :bad and not classify returned :usable(_) }
  claim if fails error.Error { .. } {
    every classify(_, _, _) returned reply { reply is :ignored }
  }

  var has_bad_reply = false
  @sequence += 1
  bytes = frame.encode(Frame { sequence: @sequence, message: command.encode() })
  tasks.limit_waits(@timeout, () => {
    @socket.add(bytes)
    while @socket.next_line(edit @lines) {
      // A carriage return is part of the frame, and `line()` would drop it.
      line = @lines.line_with_ending().strip_suffix("\n") else break
      match classify(line, @sequence, command.blank()) {
        :usable(report) => return report
        :bad => has_bad_reply = true
        :ignored => {}
      }
    }

    fail error.other("the printer closed the connection")
  }) catch cause {
    if has_bad_reply { fail BadReply {} }
    fail cause
  }
}

// Takes a line without its newline, and the number of the frame that awaits a reply. If that frame
// named no blank, a report about any will do.
fn classify(line: [u8], sequence: Int, blank: BlankId?) -> Reply {
  // **A line is a reply exactly if it has the right checksum and number.**
  claim (result is not :ignored) == frame.is_numbered(line, sequence)

  // **It's usable exactly if it's also a report on that blank, and fits in a frame.**
  claim if report_in(line, sequence, blank) is some(report) {
    result == :usable(report)
  } else {
    result is not :usable(_)
  }

  checked = frame.check(line) else return :ignored
  if checked.sequence != sequence { return :ignored }
  if line.size + 1 > frame.max_line_size { return :bad }
  text = checked.message else return :bad
  report = message.decode_report(text) else return :bad
  if blank is none or report.about == blank { :usable(report) } else { :bad }
}
