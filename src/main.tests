// The technicians' protocol. No printer answers in these scenes, so every batch stays in the queue.
import tasks
import server/scenarios {
  checkpoint, close, power_loss, send_sigterm, set_disk_fault, start, wait, write_bytes,
}
import ./helpers { batch, restart, send, with_spooler }

with scenarios

test "an accepted batch survives a power failure" {
  with_spooler(() => {
    expect send(batch("p1", ["X1:1", "Q1 16A"])) == "OK accepted 2"
    restart()
    expect send("STATUS p1") == "OK p1 queued labels=2 done=0 kept=0"
    expect send("LABELS p1") == "OK 2\n1 waiting * X1:1\n2 waiting * Q1 16A"
    expect send("STATUS p2") == "ERR missing"
    expect send("LABELS p2") == "ERR missing"
  })
}

test "a name can be sent again, but only with the same labels" {
  with_spooler(() => {
    expect send(batch("p1", ["PE", "PE"])) == "OK accepted 2"
    expect send(batch("p1", ["PE", "PE"])) == "OK repeated 2"
    expect send(batch("p1", ["PE", "N"])) == "ERR conflict"
    expect send(batch("p1", ["PE"])) == "ERR conflict"
    expect send(batch("p", ["PE"])) == "OK accepted 1"
    expect send(batch("p", ["PE"])) == "OK repeated 1"
    expect send(batch("empty", [])) == "ERR size"
  })
}

test "an empty batch leaves the connection open, and names that differ in case are two batches" {
  with_spooler(() => {
    refusal = write_bytes("ann", "BATCH a\nEND\n", 1s)
    expect refusal.bytes() == "ERR size\n" and not refusal.is_closed()
    expect send(batch("a", ["N"])) == "OK accepted 1"
    expect send(batch("A", ["PE"])) == "OK accepted 1"
    expect send("BATCHES")
      == "OK 2\na queued labels=1 done=0 kept=0\nA queued labels=1 done=0 kept=0"
  })
}

test "a text is measured in bytes, and may be a soft hyphen, but has no mark of direction" {
  with_spooler(() => {
    longest = "µ".repeat(100)
    expect send(batch("a", [longest, "\u{ad}"])) == "OK accepted 2"
    expect send("LABELS a") == "OK 2\n1 waiting * {longest}\n2 waiting * \u{ad}"
    expect send(batch("b", ["{longest}x"]), from: "bo") == "ERR text"
    expect send(batch("b", ["X1\u{202e}:1"]), from: "cy") == "ERR text"
    expect send("STATUS b") == "ERR missing"
  })
}

test "when technicians send the same batch at once, it's accepted once" {
  with_spooler(() => {
    replies =
      simulate(only: [], () => tasks.map_index(3, i => send(batch("p1", ["N"]), from: "t{i}")))
    expect replies.sorted() == ["OK accepted 1", "OK repeated 1", "OK repeated 1"]
  })
}

test "a malformed request closes the connection, and nothing of it or after it is run" {
  with_spooler(() => {
    cases: List<(Text, Text)> = [
      ("HELLO", "syntax"),
      ("HOLD", "syntax"),
      ("RELEASE p/1", "syntax"),
      ("CANCEL p1 p2", "syntax"),
      ("RUSH", "syntax"),
      ("RUSH p1 p2", "syntax"),
      ("KEEP p1 0 A", "syntax"),
      ("REPRINT p1 1 *", "syntax"),
      ("BATCH p/1\nLABEL N\nEND", "syntax"),
      ("BATCH {"p".repeat(65)}\nLABEL N\nEND", "syntax"),
      ("BATCH p1\nLABEL N\nL1\nEND", "syntax"),
      ("BATCH p1\nLABEL N", "syntax"),
      (batch("p1", ["N", "x".repeat(2_000)]), "syntax"),
      (batch("p1", ["N", "x".repeat(201)]), "text"),
      (batch("p1", ["N", " "]), "text"),
      (batch("p1", ["N", "a\tb"]), "text"),
    ]
    for index, (request, reason) in cases {
      reply = write_bytes("t{index}", "{request}\n{batch("p1", ["N"])}\n", 1s)
      expect reply.bytes() == "ERR {reason}\n"
      expect reply.is_closed()
    }

    expect write_bytes("latin", concat(["BATCH p1\nLABEL ", [0xb5], "\nEND\n"]), 1s).bytes()
      == "ERR text\n"
    expect send("STATUS p1") == "ERR missing"
  })
}

test "a technician's lines may end in CRLF" {
  with_spooler(() => {
    expect send("BATCH p1\r\nLABEL N\r\nEND\r") == "OK accepted 1"
    expect write_bytes("ann", "LABELS p1\r\n", 1s).bytes() == "OK 1\n1 waiting * N\n"
  })
}

test "a batch that's cut off before its END is dropped" {
  with_spooler(() => {
    expect send("BATCH p1\nLABEL N", timeout: 10s) == ""
    close("ann")
    expect send("STATUS p1") == "ERR missing"
  })
}

test "a batch that can't be saved isn't accepted" {
  with_spooler(() => {
    set_disk_fault(:full)
    expect send(batch("p1", ["N"])) == "ERR storage"
    expect send("STATUS p1") == "ERR missing"

    set_disk_fault(:ok)
    expect send(batch("p1", ["N"])) == "OK accepted 1"
  })
}

test "whatever fails, a batch is saved whole or not at all, and an accepted one is kept" {
  with_spooler(() => {
    request = batch("p1", ["L1", "L2", "L3"])
    first = simulate(() => send(request, from: "first", timeout: 10s))

    second = send(request, from: "second")
    expect second == "OK repeated 3" or (second == "OK accepted 3" and first != second)
  })
}

test "a hold or a cancel gets no OK until it's on disk, and nor does a repeat of it" {
  with_spooler(() => {
    word = each("HOLD", "CANCEL")
    expect send(batch("p1", ["N"])) == "OK accepted 1"
    set_disk_fault(:slow(2s))
    for name in ["ann", "bo"] { expect write_bytes(name, "{word} p1\n", 300ms).bytes() == "" }

    reply = write_bytes("bo", "", 20s).bytes()
    power_loss()
    set_disk_fault(:ok)
    start([])
    expect reply
      == "OK p1 {if word == "HOLD" { "held" } else { "canceled" }} labels=1 done=0 kept=0\n"
    expect write_bytes("after", "STATUS p1\n", 1s).bytes() == reply
  })
}

test "a rush gets no OK until it's on disk, and nor does a repeat of it" {
  with_spooler(() => {
    status = "p2 queued labels=1 done=0 kept=0"
    for name in ["p1", "p2"] { expect send(batch(name, ["N"])) == "OK accepted 1" }
    set_disk_fault(:slow(2s))
    for name in ["ann", "bo"] { expect write_bytes(name, "RUSH p2\n", 300ms).bytes() == "" }

    expect write_bytes("bo", "", 20s).bytes() == "OK {status}\n"
    power_loss()
    set_disk_fault(:ok)
    start([])
    expect send("BATCHES", from: "after") == "OK 2\n{status}\np1 queued labels=1 done=0 kept=0"
  })
}

test "a printer that can't be reached is reported, and logged once" {
  with_spooler(() => {
    since = checkpoint()
    expect send("PRINTER") == "OK idle"
    expect send(batch("p1", ["N"])) == "OK accepted 1"
    wait(20s)
    expect send("PRINTER") == "OK no_answer"
    expect since.log_lines().count(line => line.contains("printing was interrupted")) == 1
  })
}

test "WAIT gives up after a minute, and doesn't hold up a shutdown" {
  with_spooler(() => {
    status = "OK p1 queued labels=1 done=0 kept=0\n"
    expect send("WAIT p1") == "ERR missing"
    expect write_bytes("ann", "{batch("p1", ["N"])}\nWAIT p1\n", 1s).bytes() == "OK accepted 1\n"
    expect write_bytes("ann", "", 59s).bytes() == ""
    expect write_bytes("ann", "", 2s).bytes() == status

    since = checkpoint()
    expect write_bytes("ann", "WAIT p1\n", 1s).bytes() == ""
    send_sigterm()
    expect write_bytes("ann", "", 1s).bytes() == status
    expect since.exit_codes() == [0]
  })
}
