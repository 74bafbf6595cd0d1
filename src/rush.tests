// Rushing a batch. Each scene begins with batch a, of three labels, then b, of one, and c, of two.
import server/scenarios
import /share/message { Report }
import ./bench { Printer, saying, with_batches }
import ./helpers { batch, restart, send }

with scenarios

fn with_three(scene: fn(edit Printer), is_plugged_in: Bool = true) {
  with_batches(is_plugged_in: is_plugged_in, scene: printer => {
    expect send(batch("c", ["K1", "K2"])) == "OK accepted 2"
    scene(edit printer)
  })
}

// The names that BATCHES lists.
fn listed() -> Text {
  send("BATCHES").lines()[1..].map(line => line.cut(' ').0).join(" ")
}

// Lets the printer empty the line. Returns each PRINT that it has had, as in "R-1=c1 R-2=c2".
fn prints(edit printer: Printer) -> Text {
  printer.work()
  printer.heard
    .filter_map(command => match command.words().list() {
      ["PRINT", blank, name, number, ..] => some("{blank}={name}{number}")
      else => none
    })
    .join(" ")
}

// Carries out the command, and then says that the roll is empty.
fn run_out(edit printer: Printer) {
  for _ in 0..2 { printer.reply(Report { ..printer.act(), loaded: none }) }
  expect send("PRINTER") == "OK out_of_blanks"
}

const b_queued = "b queued labels=1 done=0 kept=0"
const c_queued = "c queued labels=2 done=0 kept=0"

test "a batch is rushed with no printer, and stays first through a restart" {
  with_three(is_plugged_in: false, scene: printer => {
    for _ in 0..2 { expect send("RUSH c") == "OK {c_queued}" }
    restart()
    expect listed() == "c a b"
    printer.plug_in()
    expect prints(edit printer) == "R-1=c1 R-2=c2 R-3=a1 R-4=a2 R-5=a3 R-6=b1"
  })
}

test "the latest rush goes first, and a new batch goes last" {
  with_three(is_plugged_in: false, scene: printer => {
    expect send("RUSH c") == "OK {c_queued}"
    expect send("RUSH b") == "OK {b_queued}"
    expect send(batch("d", ["PE"])) == "OK accepted 1"
    expect listed() == "b c a d"
    printer.plug_in()
    expect prints(edit printer) == "R-1=b1 R-2=c1 R-3=c2 R-4=a1 R-5=a2 R-6=a3 R-7=d1"
  })
}

test "a batch that's partly printed is passed, and then goes on from where it left off" {
  with_three(printer => {
    printer.work_until("R-1")
    run_out(edit printer)
    expect send("RUSH c") == "OK {c_queued}"
    expect send("BATCHES") == "OK 3\n{c_queued}\na queued labels=3 done=1 kept=0\n{b_queued}"
    expect prints(edit printer) == "R-1=a1 R-2=c1 R-3=c2 R-4=a2 R-5=a3 R-6=b1"
    expect send("LABELS a") == "OK 3\n1 done R-1 X1:1\n2 done R-4 X1:2\n3 done R-5 X1:3"
  })
}

test "a held, canceled or finished batch isn't rushed" {
  with_three(is_plugged_in: false, scene: printer => {
    expect send("HOLD a").starts_with("OK") and send("CANCEL b").starts_with("OK")
    expect send("RUSH b") == "ERR canceled"
    expect send("RUSH z") == "ERR missing"
    expect send("RUSH c") == "OK {c_queued}"
    expect send("RUSH a") == "OK a held labels=3 done=0 kept=0"
    expect listed() == "c a"
    printer.plug_in()
    expect prints(edit printer) == "R-1=c1 R-2=c2"
    expect send("RUSH c") == "OK c finished labels=2 done=2 kept=0"
  })
}

test "a stopped batch can only be rushed once it has gone on" {
  with_three(printer => {
    printer.work_until("R-2")
    printer.machine.jam()
    printer.work_until("R-3")
    run_out(edit printer)
    expect send("RUSH a") == "OK a stopped labels=3 done=1 kept=0 label=2 blank=R-2 why=no_record"
    expect send("REPRINT a 2 R-2").starts_with("OK")
    expect listed() == "c a"
    expect send("RUSH a") == "OK a queued labels=3 done=1 kept=0"
    expect prints(edit printer) == "R-1=a1 R-2=a2 R-3=b1 R-4=a2 R-5=a3 R-6=c1 R-7=c2"
  })
}

test "a rushed batch that's held and released joins the end of the line" {
  with_three(is_plugged_in: false, scene: _ => {
    for word in ["RUSH", "HOLD", "RELEASE"] { expect send("{word} b").starts_with("OK") }
    expect send("BATCHES") == "OK 3\na queued labels=3 done=0 kept=0\n{c_queued}\n{b_queued}"
  })
}

test "a rushed batch that stops and goes on joins the end of the line" {
  with_three(printer => {
    expect send("RUSH c") == "OK {c_queued}"
    printer.work_until("R-1")
    printer.machine.jam()
    printer.work_until("R-2")
    expect send("{each("KEEP", "REPRINT")} c 1 R-1").starts_with("OK c queued")
    expect listed() == "a b c"
  })
}

// ## While a frame is under way

test "the blank that was asked for goes to a batch that's rushed meanwhile" {
  with_three(printer => {
    report = printer.act()
    expect send("RUSH c") == "OK {c_queued}"
    printer.reply(report)
    expect prints(edit printer) == "R-1=c1 R-2=c2 R-3=a1 R-4=a2 R-5=a3 R-6=b1"
  })
}

// Rushes c while a's second label is sent, for R-2.
fn rush_past_sent_label(edit printer: Printer) {
  printer.work_until("R-2")
  expect send("RUSH c") == "OK {c_queued}"
  expect listed() == "c a b"
}

test "a sent label is settled first, even after a restart, whether or not it had come out" {
  with_three(printer => {
    rush_past_sent_label(edit printer)
    if each(true, false) {
      if each(true, false) { _ = printer.act() }
      printer.unplug()
      restart()
      printer.plug_in()
      expect printer.command() == :ask("R-2")
    }

    expect prints(edit printer) == "R-1=a1 R-2=a2 R-3=c1 R-4=c2 R-5=a3 R-6=b1"
    expect send("LABELS a") == "OK 3\n1 done R-1 X1:1\n2 done R-2 X1:2\n3 done R-5 X1:3"
  })
}

test "bad replies about a sent label stop its own batch, and the rushed one goes on" {
  with_three(printer => {
    rush_past_sent_label(edit printer)
    printer.work(about_second: saying("HELLO"))
    expect send("STATUS a")
      == "OK a stopped labels=3 done=1 kept=0 label=2 blank=R-2 why=bad_report"
    expect printer.count("ASK R-2") == 3
    expect prints(edit printer) == "R-1=a1 R-2=a2 R-3=c1 R-4=c2 R-5=b1"
  })
}

test "a rush keeps a hold that's pending, and is refused for a cancel that is" {
  with_three(printer => {
    rush_past_sent_label(edit printer)
    if each(true, false) {
      expect send("HOLD a").starts_with("OK")
      expect send("RUSH a") == "OK a queued labels=3 done=1 kept=0 then=held"
      expect listed() == "a c b"
    } else {
      expect send("CANCEL a").starts_with("OK")
      expect send("RUSH a") == "ERR canceled"
      expect listed() == "c a b"
    }

    expect prints(edit printer) == "R-1=a1 R-2=a2 R-3=c1 R-4=c2 R-5=b1"
  })
}
