// Handles one connection from a spooler, and plays the faults of the link and the machine.
import semaphore
import tasks
import server/listener
import /share/frame { Frame }
import /share/message { Command, Report }
import ./faults { Fault, Faults }
import ./machine { Machine, Stamp }

const delay = 10s

pub shared port Printer = Machine { number_connection, receive, jam, forget }

// One command runs at a time, whichever connection it came on.
pub shared port Mechanism = semaphore.Semaphore

pub fn handle_connection(edit connection: listener.Connection, print_time: Duration) {
  session = Session { number: Printer.number_connection(), print_time }
  loop {
    connection.mark_idle()
    line = connection.read_until('\n', frame.max_line_size - 1) catch :too_long {
      connection.skip_line()
      continue
    }

    request = decode(line) else continue
    output = match Faults.choose(request.command is :print(_, _)) {
      none => session.reply_to(request)
      some(fault) => session.reply_despite(fault, request, line) else return
    }

    connection.send(output)
    connection.flush()
  }
}

data Session { number: Int, print_time: Duration }

data Request { sequence: Int, command: Command }

fn decode(line: [u8]) -> Request? {
  received = try frame.decode(line)
  Request { sequence: received.sequence, command: try message.decode_command(received.message) }
}

// Acts on a frame. Returns the reply, which is empty if the frame is ignored.
fn Session.reply_to(self, request: Request) -> List<u8> {
  Request { sequence, command } = request
  answer = semaphore.with_permit(Mechanism, () => @run(sequence, command)) catch _ { return [] }
  report = answer else return []
  frame.encode(Frame { sequence, message: report.encode() }).into_bytes()
}

fn Session.run(self, sequence: Int, command: Command) -> Report? {
  if command is :print(_, _) and tasks.sleep(@print_time) is not :woke { return none }
  answer = try Printer.receive(Stamp { connection: @number, sequence }, command)
  if answer.has_printed and command is :print(on, job) {
    Console.print("{on} {job.batch} {job.number} {job.text}")
  }

  answer.report
}

// Returns what reaches the spooler, or none if the connection is to be closed.
fn Session.reply_despite(self, fault: Fault, request: Request, line: [u8]) -> List<u8>? {
  match fault {
    :lose_command => []
    // The damaged line is read afresh, so that it's the checksum that has to catch it.
    :damage_command => if decode(Faults.damage(line)) is some(damaged) {
      @reply_to(damaged)
    } else {
      []
    }
    :repeat_command => @reply_to(request) + @reply_to(request)
    :delay_command => if tasks.sleep(delay) is :woke { @reply_to(request) } else { none }
    :lose_reply => {
      _ = @reply_to(request)
      []
    }
    :damage_reply => {
      reply = @reply_to(request)
      if reply.is_empty() { reply } else { Faults.damage(reply) }
    }
    :repeat_reply => {
      reply = @reply_to(request)
      reply + reply
    }
    :hang_up => {
      _ = @reply_to(request)
      none
    }
    :jam => {
      Printer.jam()
      @reply_to(request)
    }
    :forget => {
      _ = @reply_to(request)
      Printer.forget()
      []
    }
  }
}
