// A test bench, which puts the simulated printer's machine behind replies of the scene's choosing.
// It always prints properly, and the scene decides what the real spooler gets to hear of that.
import codec
import crc
import server/scenarios { close, listen_at, write_bytes }
import /share/frame { Frame }
import /share/label { BlankId }
import /share/message { Command, Report }
import ./helpers { batch, send, with_spooler }
import ./printer/machine { Machine, Stamp }

// What the printer sends back. With none of these, it's silent.
pub type Line =
  | proper
  | saying(List<u8>)  // This message, with the right checksum and number.
  | about(BlankId?)  // The proper report, but for the blank that it names.
  | unsummed(message: List<u8>, left_out: List<u8>)  // The checksum stops after the message.
  | with_zeros  // The proper report, with two zeros before the frame's number and the label's.
  | no_message
  | wrong_checksum
  | wrong_number
  | hang_up

pub fn saying(message: [u8]) -> List<Line> { [:saying(copy message)] }

pub fn unsummed(message: [u8], left_out: [u8]) -> List<Line> {
  [:unsummed(copy message, copy left_out)]
}

// A report on R-2 that's malformed, since no batch can have that name.
pub const foreign_job = "REPORT R-3 R-2 Job#7 1 test page"

pub fn not_utf8() -> List<u8> { concat(["REPORT R-9 R-1 a 1 10", [0xb5], "F"]) }

pub data Printer {
  machine: Machine = Machine("R", 100),
  connection: Int = 0,
  awaiting: Frame? = none,  // The frame that the spooler wants a reply to.
  heard: List<Text> = [],   // The commands that have been acted on.
}

fn checked(body: [u8], left_out: [u8] = []) -> List<u8> {
  concat([codec.hex(crc.crc32(0, body).be_bytes()), " ", body, left_out, "\n"])
}

fn with_zeros(report: Report) -> Text {
  blanks = Report { ..report, printed: none }.encode()
  if report.printed is some(job) {
    "{blanks} {job.batch} 00{job.number} {job.text}"
  } else {
    blanks
  }
}

// Sends the bytes, and waits for the next frame, on this connection or a new one.
fn Printer.write(edit self, bytes: [u8], hangs_up: Bool = false) {
  name = "printer{@connection}"
  listen_at("printer{@connection + 1}", 9100)
  var reply = write_bytes(name, bytes, if hangs_up { 1ms } else { 6s })
  if reply.bytes().is_empty() and (hangs_up or reply.is_closed()) {
    close(name)
    @connection += 1
    reply = write_bytes("printer{@connection}", "", 3s)
  }

  @awaiting = frame.decode(reply.bytes().trim_end())
}

// Returns none if the spooler has nothing to print.
pub fn Printer.command(edit self) -> Command? {
  if @awaiting is none { @write("") }
  message.decode_command((try @awaiting).message)
}

pub fn Printer.answer(edit self, lines: [Line], obeys: Bool = true) { @reply(@act(obeys), lines) }

// Carries out the command, and returns the proper report without sending it. Unless it obeys, it
// prints nothing, and the report says so.
pub fn Printer.act(edit self, obeys: Bool = true) -> Report {
  command = @command() else panic("the spooler has sent nothing")
  sequence = @awaiting?.sequence else panic("it has sent a command")
  taken = if not obeys and command is :print(on, _) { Command.ask(on) } else { command }
  answer = @machine.receive(Stamp { connection: @connection, sequence }, taken)
  @heard.push(command.encode())
  answer?.report else panic("each frame is newer than the last")
}

pub fn Printer.reply(edit self, report: Report, lines: [Line] = [:proper]) {
  sequence = @awaiting?.sequence else panic("the spooler has sent nothing")
  bytes = lines.flat_map(line => match line {
    :proper => checked("{sequence} {report.encode()}")
    :saying(text) => checked(concat(["{sequence} ", text]))
    :unsummed(text, left_out) => checked(concat(["{sequence} ", text]), left_out)
    :wrong_checksum => checked("{sequence} {report.encode()}").replace("REPORT", "RAPORT")
    :about(about) => checked("{sequence} {Report { ..report, about }.encode()}")
    :with_zeros => checked("00{sequence} {with_zeros(report)}")
    :no_message => checked("{sequence}")
    :wrong_number =>
      checked("{sequence - 1} REPORT R-3 R-1 a 1 X1:1") + checked("{sequence + 9} HELLO")
    :hang_up => List<u8>()
  })

  @write(bytes, hangs_up: lines.has(:hang_up))
}

// Answers properly until the spooler sends a label for this blank.
pub fn Printer.work_until(edit self, blank: Str) {
  while not (@command() is some(:print(on, _)) and on == blank) { @answer([:proper]) }
}

// Answers until the queue is empty, and gives those lines to each command about R-2.
pub fn Printer.work(edit self, about_second: [Line] = [:proper]) {
  for _ in 0..30 {
    command = @command() else return
    @answer(if command.encode().words().has("R-2") { about_second } else { [:proper] })
  }

  panic("the queue is held up")
}

pub fn Printer.count(self, start: Str) -> Int {
  @heard.count(command => command.starts_with(start))
}

// Lets the spooler's next connection through.
pub fn Printer.plug_in(self) { listen_at("printer{@connection}", 9100) }

// Breaks the connection, and refuses new ones.
pub fn Printer.unplug(edit self) {
  close("printer{@connection + 1}")
  close("printer{@connection}")
  @connection += 2
  @awaiting = none
}

// Runs the scene once batch a, of three labels, and then b, of one, have been accepted.
pub fn with_batches(scene: fn(edit Printer), is_plugged_in: Bool = true) {
  with_spooler(() => {
    var printer = Printer {}
    if is_plugged_in { printer.plug_in() }
    expect send(batch("a", ["X1:1", "X1:2", "X1:3"])) == "OK accepted 3"
    expect send(batch("b", ["Q1"])) == "OK accepted 1"
    scene(edit printer)
  })
}

pub const second_is_stopped = "OK a stopped labels=3 done=1 kept=0 label=2 blank=R-2 why=bad_report"

// Expects that bad replies have stopped a at its second label.
pub fn expect_stop() {
  expect send("WAIT a") == second_is_stopped
  expect send("LABELS a") == "OK 3\n1 done R-1 X1:1\n2 unclear R-2 X1:2\n3 waiting * X1:3"
}

// Answers properly from here on, and expects that each label of a and b has been sent just once.
pub fn expect_finish(edit printer: Printer) {
  printer.work()
  expect send("WAIT a") == "OK a finished labels=3 done=3 kept=0"
  expect send("LABELS a") == "OK 3\n1 done R-1 X1:1\n2 done R-2 X1:2\n3 done R-3 X1:3"
  expect send("LABELS b") == "OK 1\n1 done R-4 Q1"
  expect printer.count("PRINT") == 4
}
