// KEEP and REPRINT, which answer for a stopped batch. The printer is played by hand.
import tasks
import server/scenarios
import ./by_hand { answer, reconnection, start_first_label, stop_first_label, with_batch }
import ./helpers { batch, framed, send }

with scenarios

test "a label that the technician keeps isn't printed again, and isn't called done" {
  with_batch(() => {
    stop_first_label()
    expect send("KEEP p1 1 A") == "OK p1 queued labels=2 done=0 kept=1"
    expect reconnection() == framed(1, "ASK *")
    expect answer(framed(1, "REPORT B *")) == framed(2, "PRINT B p1 2 L2")
    expect answer(framed(2, "REPORT C B p1 2 L2")) == ""
    expect send("STATUS p1") == "OK p1 finished labels=2 done=1 kept=1"
  })
}

test "a reprint goes on a new blank, and a repeat of that request doesn't answer a later stop" {
  with_batch(() => {
    stop_first_label()
    expect send("REPRINT p1 1 A") == "OK p1 queued labels=2 done=0 kept=0"
    expect reconnection() == framed(1, "ASK *")
    expect answer(framed(1, "REPORT B *")) == framed(2, "PRINT B p1 1 L1")
    expect answer(framed(2, "REPORT C B p9 1 L1")) == ""

    expect send("REPRINT p1 1 A") == "ERR stale"
    expect send("REPRINT p2 1 B") == "ERR missing"
    expect send("STATUS p1")
      == "OK p1 stopped labels=2 done=0 kept=0 label=1 blank=B why=another_label"
  })
}

test "when technicians answer for the same stop at once, only one of them counts" {
  with_batch(() => {
    stop_first_label()
    replies = simulate(
      only: [],
      () => tasks.map(["KEEP", "REPRINT"], word => send("{word} p1 1 A", from: word)),
    )
    expect replies == ["OK p1 queued labels=2 done=0 kept=1", "ERR stale"]
      or replies == ["ERR stale", "OK p1 queued labels=2 done=0 kept=0"]
  })
}

test "other batches pass one that has stopped, and it doesn't cut into them when it goes on" {
  with_batch(() => {
    expect send(batch("p2", ["N"]), from: "bo") == "OK accepted 1"
    start_first_label()
    expect answer(framed(2, "REPORT B A")) == framed(3, "ASK *")
    expect send("REPRINT p1 1 A").starts_with("OK")
    expect answer(framed(3, "REPORT B *")) == framed(4, "PRINT B p2 1 N")
    expect answer(framed(4, "REPORT C B p2 1 N")) == framed(5, "ASK *")
    expect answer(framed(5, "REPORT C *")) == framed(6, "PRINT C p1 1 L1")
  })
}
