import ./frame { Frame }
import ./label

const job = Job { batch: "p1", number: 2, text: " Q1  16A * " }

expect Command.ask(none).encode() == "ASK *"
expect Command.print("R-1", job).encode() == "PRINT R-1 p1 2  Q1  16A * "
expect Report { loaded: none, about: "R-1", printed: none }.encode() == "REPORT * R-1"

expect decode_report("REPORT R-2 R-1 p1 2  Q1  16A * ")
  == Report { loaded: "R-2", about: "R-1", printed: job }

test "a command reads back as it was written" (command: Command) {
  expect decode_command(command.encode()) == command
}

test "a report reads back as it was written" (report: Report) {
  expect decode_report(report.encode()) == report
}

test "a malformed message is refused" {
  for text in ["", "ASK", "ASK R 1", "PRINT * p1 1 N", "PRINT R-1 p1 0 N", "PRINT R-1 p1 1 "] {
    expect decode_command(text) is none
  }

  for text in ["", "ASK *", "REPORT", "REPORT R-1", "REPORT R/2 R-1", "REPORT R-2 R-1 p1 1"] {
    expect decode_report(text) is none
  }
}

test "the longest message fits in a frame" {
  word = "w".repeat(64)
  printed = Job { batch: word, number: label.max_batch_size, text: "t".repeat(label.max_text_size) }
  message = Report { loaded: word, about: word, printed }.encode()
  expect frame.encode(Frame { sequence: Int.max_value(), message }).size <= frame.max_line_size
}
