// Holding, releasing and canceling. Each scene begins with batch a, of three labels, and then b.
import server/scenarios { listen_at, wait, write_bytes }
import ./bench { Line, Printer, saying, with_batches }
import ./helpers { batch, framed, restart, send }

with scenarios

// Returns once a has stopped on R-2, and b has finished on R-3.
fn jam_second_label(edit printer: Printer) {
  printer.work_until("R-2")
  printer.machine.jam()
  printer.work()
  expect send("LABELS b") == "OK 1\n1 done R-3 Q1"
}

const jammed = "labels=3 done=1 kept=0 label=2 blank=R-2 why=no_record"

// ## HOLD and RELEASE

test "a held batch keeps its place in the list, and joins the end of the line when released" {
  with_batches(is_plugged_in: false, scene: printer => {
    a = "a queued labels=3 done=0 kept=0"
    b = "b queued labels=1 done=0 kept=0"
    expect send("HOLD a") == "OK a held labels=3 done=0 kept=0"
    expect send("BATCHES") == "OK 2\na held labels=3 done=0 kept=0\n{b}"
    expect send("RELEASE a") == "OK {a}"
    expect send(batch("c", ["K1"])) == "OK accepted 1"
    expect send("RELEASE a") == "OK {a}"
    expect send("BATCHES") == "OK 3\n{b}\n{a}\nc queued labels=1 done=0 kept=0"

    printer.plug_in()
    printer.work()
    expect send("LABELS b") == "OK 1\n1 done R-1 Q1"
    expect send("LABELS a") == "OK 3\n1 done R-2 X1:1\n2 done R-3 X1:2\n3 done R-4 X1:3"
    expect send("LABELS c") == "OK 1\n1 done R-5 K1"
  })
}

test "a hold waits for the label that was sent, and can be dropped until then" {
  with_batches(printer => {
    queued = "a queued labels=3 done=1 kept=0"
    printer.work_until("R-2")
    report = printer.act()
    expect send("HOLD a") == "OK {queued} then=held"
    expect send("RELEASE a") == "OK {queued}"
    expect send("BATCHES") == "OK 2\n{queued}\nb queued labels=1 done=0 kept=0"
    expect send("HOLD a") == "OK {queued} then=held"

    printer.reply(report)
    expect send("WAIT a") == "OK a held labels=3 done=2 kept=0"
    printer.work()
    expect send("LABELS b") == "OK 1\n1 done R-3 Q1"

    expect send("RELEASE a") == "OK a queued labels=3 done=2 kept=0"
    printer.work()
    expect send("LABELS a") == "OK 3\n1 done R-1 X1:1\n2 done R-2 X1:2\n3 done R-4 X1:3"
  })
}

test "a label that didn't come out is sent again before a hold takes effect" {
  with_batches(printer => {
    printer.work_until("R-2")
    expect send("HOLD a") == "OK a queued labels=3 done=1 kept=0 then=held"
    printer.answer([], obeys: false)
    printer.work()
    expect printer.count("PRINT R-2") == 2
    expect send("LABELS a") == "OK 3\n1 done R-1 X1:1\n2 done R-2 X1:2\n3 waiting * X1:3"
  })
}

test "a stopped batch stays stopped, and its answer leaves it held" {
  with_batches(printer => {
    jam_second_label(edit printer)
    expect send("HOLD a") == "OK a stopped {jammed} then=held"
    expect send("RELEASE a") == "OK a stopped {jammed}"
    expect send("HOLD a") == "OK a stopped {jammed} then=held"
    expect send("REPRINT a 2 R-2") == "OK a held labels=3 done=1 kept=0"
    restart()
    expect printer.command() is none

    expect send("RELEASE a") == "OK a queued labels=3 done=1 kept=0"
    printer.work()
    expect send("WAIT a") == "OK a finished labels=3 done=3 kept=0"
    expect send("LABELS a") == "OK 3\n1 done R-1 X1:1\n2 done R-4 X1:2\n3 done R-5 X1:3"
  })
}

test "the blank that was asked for goes to the next batch, if the first is held meanwhile" {
  with_batches(printer => {
    report = printer.act()
    expect write_bytes("bo", "WAIT a\n", 200ms).bytes() == ""
    expect send("HOLD a") == "OK a held labels=3 done=0 kept=0"
    expect write_bytes("bo", "", 100ms).bytes() == "OK a held labels=3 done=0 kept=0\n"
    printer.reply(report)
    printer.work()
    expect printer.heard == ["ASK *", "PRINT R-1 b 1 Q1"]
  })
}

// ## CANCEL

test "batches are canceled and held with no printer, and stay so through a restart" {
  with_batches(is_plugged_in: false, scene: printer => {
    held = "b held labels=1 done=0 kept=0"
    for _ in 0..2 {
      expect send("CANCEL a") == "OK a canceled labels=3 done=0 kept=0"
    }

    expect send("HOLD b") == "OK {held}"
    restart()
    printer.plug_in()

    expect send(batch("a", ["X1:1", "X1:2", "X1:3"])) == "OK repeated 3"
    expect send(batch("b", ["Q1"])) == "OK repeated 1"
    for name in ["a", "b"] { expect send(batch(name, ["N"])) == "ERR conflict" }
    expect send("RELEASE a") == "ERR canceled"
    for word in ["HOLD", "RELEASE", "CANCEL"] { expect send("{word} c") == "ERR missing" }
    expect send("WAIT b") == "OK {held}"
    expect send("BATCHES") == "OK 1\n{held}"
    expect send("LABELS a") == "OK 3\n1 canceled * X1:1\n2 canceled * X1:2\n3 canceled * X1:3"
    expect send("PRINTER") == "OK idle"
    expect printer.command() is none

    expect send("RELEASE b") == "OK b queued labels=1 done=0 kept=0"
    printer.work()
    expect send("LABELS b") == "OK 1\n1 done R-1 Q1"
    expect send("CANCEL b") == "OK b finished labels=1 done=1 kept=0"
  })
}

// Cancels a while its second label is sent and the printer is gone, and then brings that back.
fn cancel_in_outage(edit printer: Printer) {
  pending = "OK a queued labels=3 done=1 kept=0 then=canceled"
  printer.unplug()
  expect send("CANCEL a") == pending
  restart()
  expect send("STATUS a") == pending
  expect send("LABELS a") == "OK 3\n1 done R-1 X1:1\n2 sent R-2 X1:2\n3 waiting * X1:3"

  printer.plug_in()
  expect printer.command() == :ask("R-2")
  printer.answer([:proper])
}

test "a label that came out before a cancel is done" {
  with_batches(printer => {
    printer.work_until("R-2")
    _ = printer.act()
    cancel_in_outage(edit printer)
    expect send("WAIT a") == "OK a canceled labels=3 done=2 kept=0"
    expect send("LABELS a") == "OK 3\n1 done R-1 X1:1\n2 done R-2 X1:2\n3 canceled * X1:3"
    printer.work()
    expect send("LABELS b") == "OK 1\n1 done R-3 Q1"
  })
}

test "a label that didn't come out before a cancel is canceled, and its blank stays used" {
  with_batches(printer => {
    printer.work_until("R-2")
    cancel_in_outage(edit printer)
    expect send("WAIT a") == "OK a canceled labels=3 done=1 kept=0"
    expect send("LABELS a") == "OK 3\n1 done R-1 X1:1\n2 canceled R-2 X1:2\n3 canceled * X1:3"
    printer.answer([:proper])
    expect send("PRINTER") == "OK used_blank"

    printer.machine.jam()
    printer.work()
    expect send("LABELS b") == "OK 1\n1 done R-3 Q1"
    expect printer.count("PRINT R-2") == 0
  })
}

test "a label that jammed stays unclear, whether the cancel or the stop comes first" {
  with_batches(printer => {
    if each(true, false) {
      printer.work_until("R-2")
      printer.machine.jam()
      cancel_in_outage(edit printer)
      printer.work()
    } else {
      jam_second_label(edit printer)
      expect send("CANCEL a") == "OK a canceled {jammed}"
    }

    expect send("WAIT a") == "OK a canceled {jammed}"
    expect send("LABELS a") == "OK 3\n1 done R-1 X1:1\n2 unclear R-2 X1:2\n3 canceled * X1:3"
    for word in ["KEEP", "REPRINT"] { expect send("{word} a 2 R-2") == "ERR stale" }
    expect send("LABELS b") == "OK 1\n1 done R-3 Q1"
    expect send("BATCHES") == "OK 0"
  })
}

test "a canceled batch's label stays unclear if it only gets bad replies" {
  with_batches(printer => {
    printer.work_until("R-2")
    expect send("CANCEL a") == "OK a queued labels=3 done=1 kept=0 then=canceled"
    printer.work(about_second: saying("HELLO"))
    expect send("WAIT a") == "OK a canceled labels=3 done=1 kept=0 label=2 blank=R-2 why=bad_report"
    expect printer.count("ASK R-2") == 3
  })
}

test "a cancel is the way out for a label that the printer never takes" {
  with_batches(printer => {
    printer.work_until("R-2")
    for _ in 0..4 {
      printer.answer(saying("HELLO"), obeys: false)
      printer.answer([:proper])
    }

    expect send("HOLD a") == "OK a queued labels=3 done=1 kept=0 then=held"
    expect send("CANCEL a") == "OK a queued labels=3 done=1 kept=0 then=canceled"
    printer.answer(each([Line.proper], saying("HELLO")), obeys: false)
    printer.answer([:proper])
    expect send("LABELS a") == "OK 3\n1 done R-1 X1:1\n2 canceled R-2 X1:2\n3 canceled * X1:3"
    expect printer.command() == :ask(none)
  })
}

test "a batch whose last label comes out is finished, whatever was pending" {
  with_batches(printer => {
    finished = "OK a finished labels=3 done=3 kept=0"
    printer.work_until("R-3")
    report = printer.act()
    expect send("CANCEL a") == "OK a queued labels=3 done=2 kept=0 then=canceled"
    expect send("HOLD a") == "ERR canceled"
    printer.reply(report)
    for word in ["WAIT", "HOLD", "RELEASE", "CANCEL", "RUSH"] {
      expect send("{word} a") == finished
    }
  })
}

// ## PRINTER

test "the printer is idle as soon as the line is empty, whatever the spooler was waiting for" {
  with_batches(is_plugged_in: each(true, false), scene: _ => {
    wait(each(1s, 20s))
    expect send("PRINTER") != "OK idle"
    expect send("CANCEL a").starts_with("OK") and send("HOLD b").starts_with("OK")
    expect send("PRINTER") == "OK idle"
  })
}

test "the printer isn't idle after a release, though the last report found the line empty" {
  with_batches(printer => {
    report = printer.act()
    expect send("CANCEL a").starts_with("OK") and send("HOLD b").starts_with("OK")
    _ = write_bytes("printer0", framed(1, report.encode()), 10ms)
    listen_at("printer1", 9100)
    expect send("RELEASE b").starts_with("OK")
    wait(1s)
    expect send("PRINTER") == "OK printing"
  })
}
