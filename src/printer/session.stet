// Handles one connection from a spooler.
import tasks
import server/listener
import /share/frame { Frame }
import /share/message
import ./machine { Machine, Stamp }

pub shared port Printer = Machine { number_connection, receive }

pub fn handle_connection(edit connection: listener.Connection, print_time: Duration) {
  number = Printer.number_connection()
  loop {
    connection.mark_idle()
    line = connection.read_line(frame.max_line_size) catch :too_long {
      connection.skip_line()
      continue
    }

    request = frame.decode(line) else continue
    command = message.decode_command(request.message) else continue

    // The label comes out all at once, after this wait, so no report sees half of a print.
    if command is :print(_, _) and tasks.sleep(print_time) is not :woke { return }
    stamp = Stamp { connection: number, sequence: request.sequence }
    answer = Printer.receive(stamp, command) else continue
    if answer.has_printed and command is :print(on, job) {
      Console.print("{on} {job.batch} {job.number} {job.text}")
    }

    reply = Frame { sequence: request.sequence, message: answer.report.encode() }
    connection.send(frame.encode(reply))
    connection.flush()
  }
}
