// Helpers for scenes that play the printer by hand, and so spell out each frame in both directions.
import server/scenarios { listen_at }
import ./helpers { batch, exchange, framed, send, with_spooler }

// Sends text to the spooler, and returns what it sends back within a second.
pub fn answer(text: Str) -> Text { exchange("printer", text) }

// Returns the first frame on the spooler's next connection.
pub fn reconnection() -> Text {
  listen_at("printer", 9100)
  exchange("printer", "", 10s)
}

// Runs the scene once the spooler has opened a batch of two labels by asking what's loaded.
pub fn with_batch(scene: fn()) {
  with_spooler(() => {
    listen_at("printer", 9100)
    expect send(batch("p1", ["L1", "L2"])) == "OK accepted 2"
    expect answer("") == framed(1, "ASK *")
    scene()
  })
}

pub fn start_first_label() {
  expect answer(framed(1, "REPORT A *")) == framed(2, "PRINT A p1 1 L1")
}

pub fn stop_first_label() {
  start_first_label()
  expect answer(framed(2, "REPORT B A")) == ""
}
