// These tests play the printer by hand, and check each frame that the real spooler sends it.
import tasks
import server/scenarios { listen_at, set_disk_fault, write_bytes }
import ./bench
import ./helpers { batch, exchange, framed, restart, send, with_spooler }

with scenarios

// Sends text to the spooler, and returns what it sends back within a second.
fn answer(text: Str) -> Text { exchange("printer", text) }

// Returns the first frame on the spooler's next connection.
fn reconnection() -> Text {
  listen_at("printer", 9100)
  exchange("printer", "", 10s)
}

// Runs the scene once the spooler has opened a batch of two labels by asking what's loaded.
fn with_batch(scene: fn()) {
  with_spooler(() => {
    listen_at("printer", 9100)
    expect send(batch("p1", ["L1", "L2"])) == "OK accepted 2"
    expect answer("") == framed(1, "ASK *")
    scene()
  })
}

fn start_first_label() {
  expect answer(framed(1, "REPORT A *")) == framed(2, "PRINT A p1 1 L1")
}

test "each frame waits for the acknowledgment of the one before" {
  with_batch(() => {
    expect answer("") == ""
    start_first_label()
    expect answer("") == ""
    expect send("STATUS p1") == "OK p1 queued labels=2 done=0 kept=0"
    expect answer(framed(2, "REPORT B A p1 1 L1")) == framed(3, "ASK *")
    expect answer(framed(3, "REPORT B *")) == framed(4, "PRINT B p1 2 L2")
    expect answer(framed(4, "REPORT * B p1 2 L2")) == ""
    expect send("STATUS p1") == "OK p1 finished labels=2 done=2 kept=0"
  })
}

test "a reply that's damaged, repeated or misnumbered is no acknowledgment" {
  with_batch(() => {
    start_first_label()
    printed = "REPORT B A p1 1 L1"
    expect answer(framed(2, printed).replace(" B ", " C ")) == ""
    expect answer(framed(1, "REPORT A *") + framed(1, printed) + framed(3, printed)) == ""
    expect send("STATUS p1") == "OK p1 queued labels=2 done=0 kept=0"
    expect answer(framed(2, printed)) == framed(3, "ASK *")
  })
}

test "without an acknowledgment, the spooler asks on a new connection once its time is up" {
  with_batch(() => {
    start_first_label()
    listen_at("later", 9100)
    expect write_bytes("later", "", 4s).bytes() == ""
    expect write_bytes("later", "", 2s).bytes() == framed(1, "ASK A")
    expect write_bytes("printer", "", 1s).is_closed()
  })
}

test "a label that came out isn't sent again" {
  with_batch(() => {
    start_first_label()
    expect reconnection() == framed(1, "ASK A")
    expect answer(framed(1, "REPORT B A p1 1 L1")) == framed(2, "ASK *")
    expect send("STATUS p1") == "OK p1 queued labels=2 done=1 kept=0"
  })
}

test "a label that didn't come out is sent again, for the same blank" {
  with_batch(() => {
    start_first_label()
    expect reconnection() == framed(1, "ASK A")
    expect answer(framed(1, "REPORT A A")) == framed(2, "PRINT A p1 1 L1")
  })
}

test "unclear evidence stops the batch, and nothing more is sent" {
  with_batch(() => {
    start_first_label()
    expect reconnection() == framed(1, "ASK A")
    expect answer(framed(1, "REPORT B A")) == ""
    expect reconnection() == ""
    expect send("STATUS p1") == "OK p1 stopped labels=2 done=0 kept=0 label=1 blank=A why=no_record"
  })
}

test "after a power failure, the spooler asks about the blank that it had sent a label for" {
  with_batch(() => {
    start_first_label()
    restart()
    expect reconnection() == framed(1, "ASK A")
  })
}

test "a label isn't sent until its blank has been saved" {
  with_batch(() => {
    set_disk_fault(:full)
    expect answer(framed(1, "REPORT A *")) == ""
    expect send("PRINTER") == "OK storage_failed"
    set_disk_fault(:ok)
    expect reconnection() == framed(1, "ASK *")
    start_first_label()
  })
}

test "a printer that's out of blanks or won't print is reported, and tried again" {
  with_batch(() => {
    expect answer(framed(1, "REPORT * *")) == framed(2, "ASK *")
    expect send("PRINTER") == "OK out_of_blanks"

    expect answer(framed(2, "REPORT A *")) == framed(3, "PRINT A p1 1 L1")
    expect answer(framed(3, "REPORT A A")) == framed(4, "ASK A")
    expect send("PRINTER") == "OK refusing"

    expect answer(framed(4, "REPORT A A")) == framed(5, "PRINT A p1 1 L1")
    expect answer(framed(5, "REPORT B A p1 1 L1")) == framed(6, "ASK *")
    expect send("PRINTER") == "OK printing"
  })
}

// ## Stopped batches

fn stop_first_label() {
  start_first_label()
  expect answer(framed(2, "REPORT B A")) == ""
}

test "WAIT replies as soon as the batch stops" {
  with_batch(() => {
    start_first_label()
    expect write_bytes("bo", "WAIT p1\n", 200ms).bytes() == ""
    _ = write_bytes("printer", framed(2, "REPORT B A"), 100ms)
    expect write_bytes("bo", "", 100ms).bytes().starts_with("OK p1 stopped ")
    expect send("PRINTER", from: "bo") == "OK idle"
  })
}

test "a label that the technician keeps isn't printed again, and isn't called done" {
  with_batch(() => {
    stop_first_label()
    expect send("KEEP p1 1 A") == "OK p1 queued labels=2 done=0 kept=1"
    expect reconnection() == framed(1, "ASK *")
    expect answer(framed(1, "REPORT B *")) == framed(2, "PRINT B p1 2 L2")
    expect answer(framed(2, "REPORT C B p1 2 L2")) == ""
    expect send("STATUS p1") == "OK p1 finished labels=2 done=1 kept=1"
  })
}

test "a reprint goes on a new blank, and a repeat of that request doesn't answer a later stop" {
  with_batch(() => {
    stop_first_label()
    expect send("REPRINT p1 1 A") == "OK p1 queued labels=2 done=0 kept=0"
    expect reconnection() == framed(1, "ASK *")
    expect answer(framed(1, "REPORT B *")) == framed(2, "PRINT B p1 1 L1")
    expect answer(framed(2, "REPORT C B p9 1 L1")) == ""

    expect send("REPRINT p1 1 A") == "ERR stale"
    expect send("REPRINT p2 1 B") == "ERR missing"
    expect send("STATUS p1")
      == "OK p1 stopped labels=2 done=0 kept=0 label=1 blank=B why=another_label"
  })
}

test "when technicians answer for the same stop at once, only one of them counts" {
  with_batch(() => {
    stop_first_label()
    replies = simulate(
      only: [],
      () => tasks.map(["KEEP", "REPRINT"], word => send("{word} p1 1 A", from: word)),
    )
    expect replies == ["OK p1 queued labels=2 done=0 kept=1", "ERR stale"]
      or replies == ["ERR stale", "OK p1 queued labels=2 done=0 kept=0"]
  })
}

test "other batches pass one that has stopped, and it doesn't cut into them when it goes on" {
  with_batch(() => {
    expect send(batch("p2", ["N"]), from: "bo") == "OK accepted 1"
    start_first_label()
    expect answer(framed(2, "REPORT B A")) == framed(3, "ASK *")
    expect send("REPRINT p1 1 A").starts_with("OK")
    expect answer(framed(3, "REPORT B *")) == framed(4, "PRINT B p2 1 N")
    expect answer(framed(4, "REPORT C B p2 1 N")) == framed(5, "ASK *")
    expect answer(framed(5, "REPORT C *")) == framed(6, "PRINT C p1 1 L1")
  })
}

test "the listings show where each batch and each label stands" {
  with_batch(() => {
    expect send(batch("a2", ["N"]), from: "bo") == "OK accepted 1"
    start_first_label()
    expect send("LABELS p1") == "OK 2\n1 sent A L1\n2 waiting * L2"

    expect answer(framed(2, "REPORT B A")) == framed(3, "ASK *")
    expect send("LABELS p1") == "OK 2\n1 unclear A L1\n2 waiting * L2"
    expect send("BATCHES") == """
      OK 2
      p1 stopped labels=2 done=0 kept=0 label=1 blank=A why=no_record
      a2 queued labels=1 done=0 kept=0
      """

    expect send("KEEP p1 1 A").starts_with("OK")
    expect answer(framed(3, "REPORT B *")) == framed(4, "PRINT B a2 1 N")
    expect answer(framed(4, "REPORT C B a2 1 N")) == framed(5, "ASK *")
    expect send("LABELS p1") == "OK 2\n1 kept A L1\n2 waiting * L2"
    expect send("LABELS a2") == "OK 1\n1 done B N"
    expect send("BATCHES") == "OK 1\np1 queued labels=2 done=0 kept=1"
  })
}

// ## A printer that offers a used blank

test "a blank that's still loaded after its label came out isn't used for any other" {
  with_batch(() => {
    expect send(batch("p2", ["N"]), from: "bo") == "OK accepted 1"
    start_first_label()
    expect answer(framed(2, "REPORT A A p1 1 L1")) == framed(3, "ASK *")
    expect answer(framed(3, "REPORT A *")) == framed(4, "ASK *")
    expect send("PRINTER", from: "bo") == "OK used_blank"
    expect send("STATUS p1")
      == "OK p1 stopped labels=2 done=0 kept=0 label=1 blank=A why=still_loaded"

    expect send("{each("KEEP", "REPRINT")} p1 1 A").starts_with("OK")
    expect answer(framed(4, "REPORT A *")) == framed(5, "ASK *")
    expect answer(framed(5, "REPORT B *")) == framed(6, "PRINT B p2 1 N")
  })
}

test "a blank whose label is done isn't used again, even after a power failure" {
  with_batch(() => {
    start_first_label()
    expect answer(framed(2, "REPORT B A p1 1 L1")) == framed(3, "ASK *")
    restart()
    expect reconnection() == framed(1, "ASK *")
    expect answer(framed(1, "REPORT A *")) == framed(2, "ASK *")
    expect send("LABELS p1", from: "bo") == "OK 2\n1 done A L1\n2 waiting * L2"
    expect answer(framed(2, "REPORT B *")) == framed(3, "PRINT B p1 2 L2")
  })
}

test "a blank that's put back isn't used again, whatever the technician found" {
  with_batch(() => {
    expect send(batch("p2", ["N"]), from: "bo") == "OK accepted 1"
    start_first_label()
    expect answer(framed(2, "REPORT B A")) == framed(3, "ASK *")
    expect answer(framed(3, "REPORT A *")) == framed(4, "ASK *")

    expect send("{each("KEEP", "REPRINT")} p1 1 A").starts_with("OK")
    expect answer(framed(4, "REPORT A *")) == framed(5, "ASK *")
    expect answer(framed(5, "REPORT B *")) == framed(6, "PRINT B p2 1 N")
  })
}

test "a blank that was spoiled isn't used again after a REPRINT" {
  with_batch(() => {
    expect send(batch("p2", ["N"]), from: "bo") == "OK accepted 1"
    start_first_label()
    expect answer(framed(2, "REPORT B A")) == framed(3, "ASK *")
    expect send("REPRINT p1 1 A").starts_with("OK")
    expect answer(framed(3, "REPORT A *")) == framed(4, "ASK *")
  })
}

test "a REPRINT that's repeated doesn't double a label whose roll was put back" {
  with_batch(() => {
    start_first_label()
    expect answer(framed(2, "REPORT * A")) == ""
    expect send("REPRINT p1 1 A").starts_with("OK")

    // A is untouched, so the printer may offer it. It prints what it's sent, and loses its record.
    expect reconnection() == framed(1, "ASK *")
    _ = answer(framed(1, "REPORT A *"))
    _ = answer(framed(2, "REPORT B A"))
    _ = answer(framed(3, "REPORT C B"))
    expect send("STATUS p1").contains(" stopped ")

    // Nobody has looked for the label since it was sent again.
    expect send("REPRINT p1 1 A") == "ERR stale"
  })
}

// ## A printer that says that the loaded blank is printed on

test "nothing is sent for that blank, and printing goes on once it's taken out" {
  bench.with_batches(printer => {
    for _ in 0..3 { printer.answer(bench.saying("REPORT R-1 R-1 old 1 K9")) }
    expect printer.count("PRINT") == 0 and printer.command() == Command.ask(none)
    expect send("BATCHES")
      == "OK 2\na queued labels=3 done=0 kept=0\nb queued labels=1 done=0 kept=0"
    expect send("LABELS a").starts_with("OK 3\n1 waiting * X1:1\n")
    expect send("PRINTER") == "OK used_blank"

    printer.machine.jam()
    printer.answer(bench.saying("REPORT R-2 R-1 old 1 K9"))
    printer.work()
    expect send("LABELS a") == "OK 3\n1 done R-2 X1:1\n2 done R-3 X1:2\n3 done R-4 X1:3"
    expect send("LABELS b") == "OK 1\n1 done R-5 Q1"
  })
}
