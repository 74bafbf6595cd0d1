// What the scenes share. A *scene* runs a real program on a simulated network, disk and clock.
import server/scenarios { close, power_loss, start, write_bytes }
import /share/frame { Frame }
import ./main

// The spooler's command line, for a printer at port 9100 of this host.
pub fn flags(printer_host: Literal) -> List<Text> {
  ["--listen", "127.0.0.1:8090", "--data", "data", "--printer", "{printer_host}:9100"]
}

// Runs the scene beside a spooler that has no data yet. No printer answers unless the scene does.
pub fn with_spooler(scene: fn()) {
  scenarios.run(main.main, settings: flags("127.0.0.1"), scene)
}

// Cuts the spooler's power, and starts it again. The next `send` opens a new connection.
pub fn restart() {
  power_loss()
  close("ann")
  start([])
}

// Writes text on the named connection, which stays open, and returns all that comes back.
pub fn exchange(connection: Str, text: [u8], timeout: Duration = 1s) -> Text {
  write_bytes(connection, text, timeout).bytes().utf8_lossy()
}

// Sends a technician's request. Returns the reply without its last newline, or "" if there's none.
pub fn send(request: Str, from: Str = "ann", timeout: Duration = 1s) -> Text {
  reply = exchange(from, "{request}\n", timeout)
  if reply.is_empty() { return "" }
  reply.strip_suffix("\n") else panic("the reply has no newline: {reply}")
}

pub fn batch(name: Str, texts: [Str]) -> Text {
  "BATCH {name}\n{texts.map(text => "LABEL {text}\n").join("")}END"
}

pub fn framed(sequence: Int, message: Str) -> Text { frame.encode(Frame { sequence, message }) }
