// These tests run the real spooler and the simulated printer together, each on its own simulated
// machine. What the printer writes to its standard output is what came out of it.
import server/scenarios { Checkpoint, close, host, kill, start, wait }
import ./helpers { batch, restart, send }
import ./main
import ./printer/faults { Fault }
import ./printer/main as printer

with scenarios

fn with_shop(printer_flags: Str, scene: fn()) {
  scenarios.run(
    main.main,
    settings: helpers.flags("printer"),
    other_programs: _ => printer.main(),
    () => {
      host("printer").start_service("--listen 0.0.0.0:9100 {printer_flags}", program: "printer")
      scene()
    },
  )
}

// Every label that has come out since the scene began, as "BLANK BATCH NUMBER TEXT".
fn came_out() -> List<Text> {
  Checkpoint {}.output(on: host("printer")).lines().map(line => copy line)
}

// Returns the batch's status once it has left the line.
fn settled(name: Str) -> Text {
  for _ in 0..30 {
    status = send("WAIT {name}", from: "waiter", timeout: 2m)
    if not status.contains(" queued ") { return status }
  }

  panic("the batch is still queued after half an hour")
}

// Answers each stop as a technician would, by looking at what came out, until the batch is
// finished.
fn see_through(name: Str) {
  for _ in 0..10 {
    [_, _, "stopped", _, _, _, label, blank_field, _] = settled(name).words().list() else return
    number = label.trim_prefix("label=")
    blank = blank_field.trim_prefix("blank=")
    is_there = came_out().any(line => line.starts_with("{blank} {name} {number} "))
    verdict = if is_there { "KEEP" } else { "REPRINT" }
    expect send("{verdict} {name} {number} {blank}", from: "technician").starts_with("OK")
  }

  panic("the batch keeps stopping")
}

// Expects that each label came out once, in order, on the blank that the spooler reports for it.
fn expect_printed_once(name: Str, texts: [Str]) {
  printed = came_out().filter(line => line.words().get(1) == name)
  listed = send("LABELS {name}", from: "auditor").lines()
  expect printed.size == texts.size and listed.size == texts.size + 1
  for index, text in texts {
    (blank, label) = printed[index].cut(' ')
    number = index + 1
    expect label == "{name} {number} {text}"
    expect listed[number] == "{number} done {blank} {text}"
      or listed[number] == "{number} kept {blank} {text}"
  }
}

// Sends the request and lets the spooler work for a while. This runs many times, with a crash, a
// power loss, a bad disk or a bad network at each step. Returns the reply, if there was one.
fn send_despite_failures(request: Str, work_time: Duration) -> Text {
  reply = simulate(() => {
    heard = send(request, from: "first", timeout: 10s)
    wait(work_time)
    heard
  })

  // The printer may have been killed too, and left off. It then loses its record, which may stop a
  // batch. If it's still running, this does nothing.
  host("printer").start()
  reply
}

const three: [Str] = ["PE", "PE", "Q1 16A"]

test "no fault of the link skips or doubles a label, or stops the batch" {
  fault = each(Fault.all.filter(kind => kind is not :jam | :forget))
  with_shop("--roll R --fault {each(1..=3)}={fault.name}", () => {
    expect send(batch("p1", three)) == "OK accepted 3"
    expect settled("p1") == "OK p1 finished labels=3 done=3 kept=0"
    wait(15s)  // A delayed frame arrives in this time.
    expect came_out() == ["R-1 p1 1 PE", "R-2 p1 2 PE", "R-3 p1 3 Q1 16A"]
  })
}

test "a jam and a lost record look the same, so both stop the batch for the technician" {
  fault = each(Fault.jam, :forget)
  with_shop("--roll R --fault 2={fault.name}", () => {
    stopped = "OK p1 stopped labels=3 done=1 kept=0 label=2 blank=R-2 why=no_record"
    expect send(batch("p1", three)) == "OK accepted 3"
    expect settled("p1") == stopped

    restart()
    wait(1m)
    expect send("STATUS p1", from: "bo") == stopped
    expect came_out().size == if fault is :jam { 1 } else { 2 }

    close("waiter")
    see_through("p1")
    expect_printed_once("p1", three)
  })
}

test "a printer that's slower than the timeout never doubles a label" {
  with_shop("--print-time 6s", () => {
    expect send(batch("p1", three)) == "OK accepted 3"
    expect settled("p1") == "OK p1 finished labels=3 done=3 kept=0"
    expect_printed_once("p1", three)
  })
}

test "a batch goes on by itself when a new roll is loaded" {
  with_shop("--blanks 2", () => {
    expect send(batch("p1", three)) == "OK accepted 3"
    wait(10s)
    expect send("PRINTER") == "OK out_of_blanks"

    host("printer").kill()
    host("printer").start()
    expect settled("p1") == "OK p1 finished labels=3 done=3 kept=0"
    expect_printed_once("p1", three)
  })
}

test "a printer that repeats its identifiers is given no label for one that was used" {
  with_shop("--roll R", () => {
    expect send(batch("p1", three)) == "OK accepted 3"
    expect settled("p1") == "OK p1 finished labels=3 done=3 kept=0"

    host("printer").kill()
    host("printer").start()
    expect send(batch("p2", ["N"])) == "OK accepted 1"
    wait(10s)
    expect send("PRINTER") == "OK used_blank"
    expect send("LABELS p2") == "OK 1\n1 waiting * N"
    expect came_out().size == 3
  })
}

test "sending a finished batch again prints nothing" {
  with_shop("", () => {
    expect send(batch("p1", three)) == "OK accepted 3"
    expect settled("p1") == "OK p1 finished labels=3 done=3 kept=0"
    kill()
    start([])
    expect send(batch("p1", three), from: "bo") == "OK repeated 3"
    wait(10s)
    expect_printed_once("p1", three)
  })
}

test "on a noisy link, each label comes out once" (seed: u32) {
  with_shop("--noise 30 --seed {seed}", () => {
    expect send(batch("p1", three)) == "OK accepted 3"
    expect settled("p1") == "OK p1 finished labels=3 done=3 kept=0"
    wait(15s)
    expect_printed_once("p1", three)
  })
}

test "batches that are sent at once come out whole, one after another" {
  with_shop("--print-time 50ms", () => {
    names = ["p1", "p2", "p3"]
    replies =
      simulate(only: [], () => tasks.map(names, name => send(batch(name, three), from: name)))
    expect replies.all(reply => reply == "OK accepted 3")
    for name in names {
      expect settled(name) == "OK {name} finished labels=3 done=3 kept=0"
      expect_printed_once(name, three)
    }

    expect came_out().map(line => line.words().get(2))
      == ["1", "2", "3", "1", "2", "3", "1", "2", "3"]
  })
}

test "whatever fails, each label comes out once" {
  with_shop("--print-time 50ms", () => {
    request = batch("p1", ["L1", "L2"])
    first = send_despite_failures(request, 1s)
    second = send(request, from: "second")
    expect second == "OK repeated 2" or (second == "OK accepted 2" and first != second)
    see_through("p1")
    wait(15s)
    expect_printed_once("p1", ["L1", "L2"])
  })
}

// ## Holding and canceling

// How many of the batch's labels may ever come out, by the reply to a HOLD or a CANCEL.
fn promised(reply: Str) -> Int {
  done = reply.words().get(4)?.trim_prefix("done=").to_int() else panic("it's a status: {reply}")
  if reply.contains(" then=") or reply.contains(" label=") { done + 1 } else { done }
}

// Expects that p1 comes to rest within that promise, and that no label is wrongly called canceled.
fn expect_halt(reply: Str) {
  _ = settled("p1")
  wait(15s)
  expect came_out().size <= promised(reply)
  listing = send("LABELS p1", from: "auditor")
  expect listing.starts_with("OK ")
  for line in listing.lines() {
    [number, "canceled", ..] = line.words().list() else continue
    expect not came_out().any(printed => printed.words().get(2) == number)
  }
}

test "on a noisy link, holds neither skip nor double a label, and a cancel ends the batch" (
  seed: u32,
  pauses: [u8; 3],
) {
  with_shop("--noise 30 --seed {seed} --print-time 100ms", () => {
    texts = ["L1", "L2", "L3", "L4", "L5", "L6"]
    expect send(batch("p1", texts)) == "OK accepted 6"
    for index, pause in pauses {
      wait(Duration.from_ms(pause))
      expect_halt(send(if index == 2 and seed % 2 == 0 { "CANCEL p1" } else { "HOLD p1" }))
      _ = send("RELEASE p1")
    }

    status = settled("p1")
    printed = came_out().size
    expect status.ends_with(" labels=6 done={printed} kept=0")
    expect came_out().map(line => line.words().get(3)) == texts[..printed].map(text => some(text))
    if seed % 2 == 1 { expect_printed_once("p1", texts) }
  })
}

test "when technicians hold, release and cancel at once, the cancel stands" {
  with_shop("--print-time 1s", () => {
    expect send(batch("p1", three)) == "OK accepted 3"
    wait(1s)
    words = ["HOLD", "CANCEL", "RELEASE"]
    replies = simulate(only: [], () => tasks.map(words, word => send("{word} p1", from: word)))
    expect_halt(replies[1])
    expect settled("p1") == "OK p1 canceled labels=3 done={came_out().size} kept=0"
  })
}

test "whatever fails, only the label that was sent comes out after a hold or a cancel" {
  word = each("HOLD", "CANCEL")
  with_shop("--print-time 50ms", () => {
    expect send(batch("p1", three)) == "OK accepted 3"
    first = send_despite_failures("{word} p1", 1s)
    expect_halt(if first.starts_with("OK") { first } else { send("{word} p1", from: "second") })
    if word == "HOLD" {
      expect send("RELEASE p1", from: "second").starts_with("OK")
      see_through("p1")
      expect_printed_once("p1", three)
    }
  })
}

// ## Rushing

// The batch of each label that has come out.
fn batches_out() -> List<Text> {
  came_out().filter_map(line => line.words().get(1).map(name => copy name))
}

test "on a noisy link, a rushed batch only waits for the label that was sent" (
  seed: u32,
  pause: u8,
) {
  with_shop("--noise 30 --seed {seed} --print-time 100ms", () => {
    expect send(batch("p1", three)) == "OK accepted 3"
    expect send(batch("p2", ["K1", "K2"])) == "OK accepted 2"
    wait(Duration.from_ms(pause))
    expect send("RUSH p2").starts_with("OK p2 ")  // Its turn may have come already.
    waiting = send("LABELS p1").count(" waiting ")

    for name in ["p2", "p1"] { expect settled(name).contains(" finished ") }
    wait(15s)
    expect batches_out().join("") == "p1".repeat(3 - waiting) + "p2p2" + "p1".repeat(waiting)
    expect_printed_once("p1", three)
    expect_printed_once("p2", ["K1", "K2"])
  })
}

test "batches that are rushed at once come out whole, as BATCHES then lists them" {
  with_shop("--print-time 4s", () => {
    for name in ["p1", "p2", "p3", "p4", "p5"] {
      expect send(batch(name, ["L1", "L2"])) == "OK accepted 2"
    }

    wait(100ms)
    rushed: List<Text> = ["p3", "p4", "p5"]
    replies = simulate(only: [], () => tasks.map(rushed, name => send("RUSH {name}", from: name)))
    expect replies == rushed.map(name => "OK {name} queued labels=2 done=0 kept=0")
    listed = send("BATCHES", from: "bo").lines()[1..].map(line => copy line.cut(' ').0)
    expect listed[..3].sorted() == rushed and listed[3..] == ["p1", "p2"]

    expect settled("p2") == "OK p2 finished labels=2 done=2 kept=0"
    expect batches_out().join("") == "p1{listed[..3].map(name => name.repeat(2)).join("")}p1p2p2"
  })
}

test "whatever fails, a rush that got OK stands, and each label comes out once" {
  set_time_limit(120s)
  with_shop("--print-time 500ms", () => {
    expect send(batch("p1", ["L1", "L2"])) == "OK accepted 2"
    expect send(batch("p2", ["N"])) == "OK accepted 1"
    wait(100ms)
    reply = send_despite_failures("RUSH p2\nLABELS p1", 500ms)
    stops = ["p2", "p1"].count(name => settled(name).ends_with(" why=no_record"))
    if reply.starts_with("OK p2 queued") and reply.ends_with("2 waiting * L2") {
      expect batches_out() == ["p1", "p2", "p1"] or (stops > 0 and batches_out().size < 3)
    }

    for name in ["p2", "p1"] { see_through(name) }
    expect_printed_once("p1", ["L1", "L2"])
    expect_printed_once("p2", ["N"])
  })
}
