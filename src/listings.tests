// What LABELS, BATCHES and WAIT show as a batch moves along. The printer is played by hand.
import server/scenarios { write_bytes }
import ./by_hand { answer, start_first_label, with_batch }
import ./helpers { batch, framed, send }

with scenarios

test "the listings show where each batch and each label stands" {
  with_batch(() => {
    expect send(batch("a2", ["N"]), from: "bo") == "OK accepted 1"
    start_first_label()
    expect send("LABELS p1") == "OK 2\n1 sent A L1\n2 waiting * L2"

    expect answer(framed(2, "REPORT B A")) == framed(3, "ASK *")
    expect send("LABELS p1") == "OK 2\n1 unclear A L1\n2 waiting * L2"
    expect send("BATCHES") == """
      OK 2
      p1 stopped labels=2 done=0 kept=0 label=1 blank=A why=no_record
      a2 queued labels=1 done=0 kept=0
      """

    expect send("KEEP p1 1 A").starts_with("OK")
    expect answer(framed(3, "REPORT B *")) == framed(4, "PRINT B a2 1 N")
    expect answer(framed(4, "REPORT C B a2 1 N")) == framed(5, "ASK *")
    expect send("LABELS p1") == "OK 2\n1 kept A L1\n2 waiting * L2"
    expect send("LABELS a2") == "OK 1\n1 done B N"
    expect send("BATCHES") == "OK 1\np1 queued labels=2 done=0 kept=1"
  })
}

test "WAIT replies as soon as the batch stops" {
  with_batch(() => {
    start_first_label()
    expect write_bytes("bo", "WAIT p1\n", 200ms).bytes() == ""
    _ = write_bytes("printer", framed(2, "REPORT B A"), 100ms)
    expect write_bytes("bo", "", 100ms).bytes().starts_with("OK p1 stopped ")
    expect send("PRINTER", from: "bo") == "OK idle"
  })
}
