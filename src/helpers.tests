// What the scenes share.
import server/scenarios { write_bytes }

// The spooler's command line, for a printer at port 9100 of this host.
pub fn flags(printer_host: Literal) -> List<Text> {
  ["--listen", "127.0.0.1:8090", "--data", "data", "--printer", "{printer_host}:9100"]
}

// Sends a request on the named connection, which stays open. Returns the reply, which is empty if
// there wasn't one.
pub fn send(connection: Str, request: Str) -> Text {
  write_bytes(connection, "{request}\n", 10s).bytes().utf8_lossy().trim_end()
}

pub fn batch(name: Str, texts: [Str]) -> Text {
  "BATCH {name}\n{texts.map(text => "LABEL {text}\n").join("")}END"
}
