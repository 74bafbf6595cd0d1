// The frames that the spooler sends, and what it makes of replies. The printer is played by hand.
import server/scenarios { listen_at, set_disk_fault, write_bytes }
import ./by_hand { answer, reconnection, start_first_label, with_batch }
import ./helpers { framed, restart, send }

with scenarios

test "each frame waits for the acknowledgment of the one before" {
  with_batch(() => {
    expect answer("") == ""
    start_first_label()
    expect answer("") == ""
    expect send("STATUS p1") == "OK p1 queued labels=2 done=0 kept=0"
    expect answer(framed(2, "REPORT B A p1 1 L1")) == framed(3, "ASK *")
    expect answer(framed(3, "REPORT B *")) == framed(4, "PRINT B p1 2 L2")
    expect answer(framed(4, "REPORT * B p1 2 L2")) == ""
    expect send("STATUS p1") == "OK p1 finished labels=2 done=2 kept=0"
  })
}

test "a reply that's damaged, repeated or misnumbered is no acknowledgment" {
  with_batch(() => {
    start_first_label()
    printed = "REPORT B A p1 1 L1"
    expect answer(framed(2, printed).replace(" B ", " C ")) == ""
    expect answer(framed(1, "REPORT A *") + framed(1, printed) + framed(3, printed)) == ""
    expect send("STATUS p1") == "OK p1 queued labels=2 done=0 kept=0"
    expect answer(framed(2, printed)) == framed(3, "ASK *")
  })
}

test "without an acknowledgment, the spooler asks on a new connection once its time is up" {
  with_batch(() => {
    start_first_label()
    listen_at("later", 9100)
    expect write_bytes("later", "", 4s).bytes() == ""
    expect write_bytes("later", "", 2s).bytes() == framed(1, "ASK A")
    expect write_bytes("printer", "", 1s).is_closed()
  })
}

test "a label that came out isn't sent again" {
  with_batch(() => {
    start_first_label()
    expect reconnection() == framed(1, "ASK A")
    expect answer(framed(1, "REPORT B A p1 1 L1")) == framed(2, "ASK *")
    expect send("STATUS p1") == "OK p1 queued labels=2 done=1 kept=0"
  })
}

test "a label that didn't come out is sent again, for the same blank" {
  with_batch(() => {
    start_first_label()
    expect reconnection() == framed(1, "ASK A")
    expect answer(framed(1, "REPORT A A")) == framed(2, "PRINT A p1 1 L1")
  })
}

test "unclear evidence stops the batch, and nothing more is sent" {
  with_batch(() => {
    start_first_label()
    expect reconnection() == framed(1, "ASK A")
    expect answer(framed(1, "REPORT B A")) == ""
    expect reconnection() == ""
    expect send("STATUS p1") == "OK p1 stopped labels=2 done=0 kept=0 label=1 blank=A why=no_record"
  })
}

test "after a power failure, the spooler asks about the blank that it had sent a label for" {
  with_batch(() => {
    start_first_label()
    restart()
    expect reconnection() == framed(1, "ASK A")
  })
}

test "a label isn't sent until its blank has been saved" {
  with_batch(() => {
    set_disk_fault(:full)
    expect answer(framed(1, "REPORT A *")) == ""
    expect send("PRINTER") == "OK storage_failed"
    set_disk_fault(:ok)
    expect reconnection() == framed(1, "ASK *")
    start_first_label()
  })
}

test "a printer that's out of blanks or won't print is reported, and tried again" {
  with_batch(() => {
    expect answer(framed(1, "REPORT * *")) == framed(2, "ASK *")
    expect send("PRINTER") == "OK out_of_blanks"

    expect answer(framed(2, "REPORT A *")) == framed(3, "PRINT A p1 1 L1")
    expect answer(framed(3, "REPORT A A")) == framed(4, "ASK A")
    expect send("PRINTER") == "OK refusing"

    expect answer(framed(4, "REPORT A A")) == framed(5, "PRINT A p1 1 L1")
    expect answer(framed(5, "REPORT B A p1 1 L1")) == framed(6, "ASK *")
    expect send("PRINTER") == "OK printing"
  })
}
