// Holding, releasing and canceling. Each scene begins with batch a, of three labels, and then b.
import server/scenarios { power_loss, start, write_bytes }
import ./bench { Printer, with_batches }
import ./helpers { batch, send }

with scenarios

fn ask(request: Str) -> Text { send("ann", request) }

fn restart() {
  power_loss()
  scenarios.close("ann")
  start([])
}

// Returns once a has stopped on R-2, and b has finished on R-3.
fn jam_second_label(edit printer: Printer) {
  printer.work_until("R-2")
  printer.machine.jam()
  printer.work()
  expect ask("LABELS b") == "OK 1\n1 done R-3 Q1"
}

const jammed = "labels=3 done=1 kept=0 label=2 blank=R-2 why=no_record"

// ## HOLD and RELEASE

test "a held batch keeps its place in the list, and joins the end of the line when released" {
  with_batches(is_plugged_in: false, scene: printer => {
    a = "a queued labels=3 done=0 kept=0"
    b = "b queued labels=1 done=0 kept=0"
    expect ask("HOLD a") == "OK a held labels=3 done=0 kept=0"
    expect ask("BATCHES") == "OK 2\na held labels=3 done=0 kept=0\n{b}"
    expect ask("RELEASE a") == "OK {a}"
    expect ask(batch("c", ["K1"])) == "OK accepted 1"
    expect ask("RELEASE a") == "OK {a}"
    expect ask("BATCHES") == "OK 3\n{b}\n{a}\nc queued labels=1 done=0 kept=0"

    printer.plug_in()
    printer.work()
    expect ask("LABELS b") == "OK 1\n1 done R-1 Q1"
    expect ask("LABELS a") == "OK 3\n1 done R-2 X1:1\n2 done R-3 X1:2\n3 done R-4 X1:3"
    expect ask("LABELS c") == "OK 1\n1 done R-5 K1"
  })
}

test "a hold waits for the label that was sent, and can be dropped until then" {
  with_batches(printer => {
    queued = "a queued labels=3 done=1 kept=0"
    printer.work_until("R-2")
    report = printer.act()
    expect ask("HOLD a") == "OK {queued} then=held"
    expect ask("RELEASE a") == "OK {queued}"
    expect ask("BATCHES") == "OK 2\n{queued}\nb queued labels=1 done=0 kept=0"
    expect ask("HOLD a") == "OK {queued} then=held"

    printer.reply(report)
    expect ask("WAIT a") == "OK a held labels=3 done=2 kept=0"
    printer.work()
    expect ask("LABELS b") == "OK 1\n1 done R-3 Q1"

    expect ask("RELEASE a") == "OK a queued labels=3 done=2 kept=0"
    printer.work()
    expect ask("LABELS a") == "OK 3\n1 done R-1 X1:1\n2 done R-2 X1:2\n3 done R-4 X1:3"
  })
}

test "a label that didn't come out is sent again before a hold takes effect" {
  with_batches(printer => {
    printer.work_until("R-2")
    expect ask("HOLD a") == "OK a queued labels=3 done=1 kept=0 then=held"
    printer.answer([], obeys: false)
    printer.work()
    expect printer.count("PRINT R-2") == 2
    expect ask("LABELS a") == "OK 3\n1 done R-1 X1:1\n2 done R-2 X1:2\n3 waiting * X1:3"
  })
}

test "a stopped batch stays stopped, and its answer leaves it held" {
  with_batches(printer => {
    jam_second_label(edit printer)
    expect ask("HOLD a") == "OK a stopped {jammed} then=held"
    expect ask("RELEASE a") == "OK a stopped {jammed}"
    expect ask("HOLD a") == "OK a stopped {jammed} then=held"
    expect ask("REPRINT a 2 R-2") == "OK a held labels=3 done=1 kept=0"
    restart()
    expect printer.command() is none

    expect ask("RELEASE a") == "OK a queued labels=3 done=1 kept=0"
    printer.work()
    expect ask("WAIT a") == "OK a finished labels=3 done=3 kept=0"
    expect ask("LABELS a") == "OK 3\n1 done R-1 X1:1\n2 done R-4 X1:2\n3 done R-5 X1:3"
  })
}

test "the blank that was asked for goes to the next batch, if the first is held meanwhile" {
  with_batches(printer => {
    report = printer.act()
    expect write_bytes("bo", "WAIT a\n", 200ms).bytes() == ""
    expect ask("HOLD a") == "OK a held labels=3 done=0 kept=0"
    expect write_bytes("bo", "", 100ms).bytes() == "OK a held labels=3 done=0 kept=0\n"
    printer.reply(report)
    printer.work()
    expect printer.heard == ["ASK *", "PRINT R-1 b 1 Q1"]
  })
}
