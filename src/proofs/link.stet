// The terms that the link's claims use, and a proof that an intact report gets through.
part of link

spec fn is_frame_for(bytes: [u8], sequence: Int, command: Command) -> Bool {
  bytes == frame.line_for(frame.body_for(sequence, message.command_text(command))) + "\n"
}

// Whether this is every byte of the latest line to arrive, up to its newline.
spec fn was_just_read(line: [u8]) -> Bool {
  last net.Conn.next_line(_, lines, _) returned true and line + "\n" == lines.line_with_ending()
}

// Whether the reader is still at the line that was last classified, and that had this report.
spec fn ends_on(lines: streams.LineReader, report: Report) -> Bool {
  last classify(line, _, _) returned :usable(found)
    and found == report
    and line + "\n" == lines.line_with_ending()
}

// The report in a line that acknowledges the frame with this number and blank, as PRINTER.md has
// it.
spec fn report_in(line: [u8], sequence: Int, blank: BlankId?) -> Report? {
  if line.size < 512
      and frame.decode(line) is some(reply)
      and reply.sequence == sequence
      and message.decode_report(reply.message) is some(report)
      and (blank is none or report.about == blank) {
    report
  } else {
    none
  }
}

// An intact report is read as the printer wrote it, and acknowledges just the frame with its
// number. So a report on the blank that was named is never taken for a bad reply.
pub proof fn report_acknowledges_its_frame(
  report: Report,
  reply: Frame,
  line: [u8],
  awaited: Int,
  named: BlankId?,
) {
  require named is none or report.about == named
  require reply.message == message.report_text(report)
  require line == frame.line_for(frame.body_for(reply.sequence, reply.message))

  claim classify(line, awaited, named)
    == if reply.sequence == awaited { Reply.usable(report) } else { :ignored }

  frame.intact_frame_is_read(reply, line)
  message.report_is_read(report, reply.message)
  message.report_is_short(report)
}
