// No label is sent for a blank that another may be on.
import server/scenarios
import /share/message { Command }
import ./bench { saying, with_batches }
import ./by_hand { answer, reconnection, start_first_label, with_batch }
import ./helpers { batch, framed, restart, send }

with scenarios

// ## A printer that offers a used blank, played by hand

test "a blank that's still loaded after its label came out isn't used for any other" {
  with_batch(() => {
    expect send(batch("p2", ["N"]), from: "bo") == "OK accepted 1"
    start_first_label()
    expect answer(framed(2, "REPORT A A p1 1 L1")) == framed(3, "ASK *")
    expect answer(framed(3, "REPORT A *")) == framed(4, "ASK *")
    expect send("PRINTER", from: "bo") == "OK used_blank"
    expect send("STATUS p1")
      == "OK p1 stopped labels=2 done=0 kept=0 label=1 blank=A why=still_loaded"

    expect send("{each("KEEP", "REPRINT")} p1 1 A").starts_with("OK")
    expect answer(framed(4, "REPORT A *")) == framed(5, "ASK *")
    expect answer(framed(5, "REPORT B *")) == framed(6, "PRINT B p2 1 N")
  })
}

test "a blank whose label is done isn't used again, even after a power failure" {
  with_batch(() => {
    start_first_label()
    expect answer(framed(2, "REPORT B A p1 1 L1")) == framed(3, "ASK *")
    restart()
    expect reconnection() == framed(1, "ASK *")
    expect answer(framed(1, "REPORT A *")) == framed(2, "ASK *")
    expect send("LABELS p1", from: "bo") == "OK 2\n1 done A L1\n2 waiting * L2"
    expect answer(framed(2, "REPORT B *")) == framed(3, "PRINT B p1 2 L2")
  })
}

test "a blank that's put back isn't used again, whatever the technician found" {
  with_batch(() => {
    expect send(batch("p2", ["N"]), from: "bo") == "OK accepted 1"
    start_first_label()
    expect answer(framed(2, "REPORT B A")) == framed(3, "ASK *")
    expect answer(framed(3, "REPORT A *")) == framed(4, "ASK *")

    expect send("{each("KEEP", "REPRINT")} p1 1 A").starts_with("OK")
    expect answer(framed(4, "REPORT A *")) == framed(5, "ASK *")
    expect answer(framed(5, "REPORT B *")) == framed(6, "PRINT B p2 1 N")
  })
}

test "a blank that was spoiled isn't used again after a REPRINT" {
  with_batch(() => {
    expect send(batch("p2", ["N"]), from: "bo") == "OK accepted 1"
    start_first_label()
    expect answer(framed(2, "REPORT B A")) == framed(3, "ASK *")
    expect send("REPRINT p1 1 A").starts_with("OK")
    expect answer(framed(3, "REPORT A *")) == framed(4, "ASK *")
  })
}

test "a REPRINT that's repeated doesn't double a label whose roll was put back" {
  with_batch(() => {
    start_first_label()
    expect answer(framed(2, "REPORT * A")) == ""
    expect send("REPRINT p1 1 A").starts_with("OK")

    // A is untouched, so the printer may offer it. It prints what it's sent, and loses its record.
    expect reconnection() == framed(1, "ASK *")
    _ = answer(framed(1, "REPORT A *"))
    _ = answer(framed(2, "REPORT B A"))
    _ = answer(framed(3, "REPORT C B"))
    expect send("STATUS p1").contains(" stopped ")

    // Nobody has looked for the label since it was sent again.
    expect send("REPRINT p1 1 A") == "ERR stale"
  })
}

// ## A printer that says that the loaded blank is printed on, on the bench

test "nothing is sent for a blank that's said to be printed on, until it's taken out" {
  with_batches(printer => {
    for _ in 0..3 { printer.answer(saying("REPORT R-1 R-1 old 1 K9")) }
    expect printer.count("PRINT") == 0 and printer.command() == Command.ask(none)
    expect send("BATCHES")
      == "OK 2\na queued labels=3 done=0 kept=0\nb queued labels=1 done=0 kept=0"
    expect send("LABELS a").starts_with("OK 3\n1 waiting * X1:1\n")
    expect send("PRINTER") == "OK used_blank"

    printer.machine.jam()
    printer.answer(saying("REPORT R-2 R-1 old 1 K9"))
    printer.work()
    expect send("LABELS a") == "OK 3\n1 done R-2 X1:1\n2 done R-3 X1:2\n3 done R-4 X1:3"
    expect send("LABELS b") == "OK 1\n1 done R-5 Q1"
  })
}
