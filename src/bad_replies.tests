// What the spooler does when the printer prints properly, but its replies are garbled.
import server/scenarios { checkpoint, set_disk_fault }
import /share/message { Command }
import ./bench {
  expect_finish, expect_stop, foreign_job, Line, not_utf8, saying, second_is_stopped, with_batches,
}
import ./helpers { restart, send }

with scenarios

const other_blank = "REPORT R-3 R-1 a 1 X1:1"

test "a report that can't be read stops its batch, which stays stopped until it's answered for" {
  with_batches(printer => {
    printer.work(about_second: saying(foreign_job))
    expect printer.count("PRINT R-2") == 1 and printer.count("ASK R-2") == 3
    expect_stop()
    expect send("LABELS b") == "OK 1\n1 done R-3 Q1"

    restart()
    expect send("STATUS a") == second_is_stopped
    expect send("KEEP a 2 R-2") == "OK a queued labels=3 done=1 kept=1"
    printer.work(about_second: saying(foreign_job))
    expect send("WAIT a") == "OK a finished labels=3 done=2 kept=1"
    expect send("LABELS a") == "OK 3\n1 done R-1 X1:1\n2 kept R-2 X1:2\n3 done R-4 X1:3"
  })
}

test "a report about another blank stops its batch, and a REPRINT lets that go on" {
  with_batches(printer => {
    printer.work(about_second: saying(other_blank))
    expect_stop()
    expect send("LABELS b") == "OK 1\n1 done R-3 Q1"

    expect send("REPRINT a 2 R-2") == "OK a queued labels=3 done=1 kept=0"
    printer.work(about_second: saying(other_blank))
    expect send("WAIT a") == "OK a finished labels=3 done=3 kept=0"
    expect send("LABELS a") == "OK 3\n1 done R-1 X1:1\n2 done R-4 X1:2\n3 done R-5 X1:3"
  })
}

test "bad replies to the PRINT and two ASKs stop nothing, and each label has its own count" {
  with_batches(printer => {
    for blank in ["R-2", "R-3"] {
      printer.work_until(blank)
      for _ in 0..3 { printer.answer(saying("REPORT")) }
    }

    expect_finish(edit printer)
  })
}

test "replies with a wrong checksum stop nothing" {
  with_batches(printer => {
    printer.work_until("R-2")
    for _ in 0..6 { printer.answer([:wrong_checksum]) }
    expect_finish(edit printer)
  })
}

test "silence and a closed connection neither add to the count of bad replies nor clear it" {
  with_batches(printer => {
    printer.work_until("R-2")
    printer.answer([])
    for lines in [saying("HELLO"), [], saying("HELLO"), [:hang_up], saying("HELLO")] {
      expect printer.command() == Command.ask("R-2")
      expect send("STATUS a") == "OK a queued labels=3 done=1 kept=0"
      printer.answer(lines)
    }

    expect_stop()
  })
}

test "bad replies stop nothing while no label has been sent" {
  with_batches(printer => {
    for _ in 0..5 { printer.answer(saying("HELLO")) }
    expect printer.count("PRINT") == 0
    expect send("BATCHES")
      == "OK 2\na queued labels=3 done=0 kept=0\nb queued labels=1 done=0 kept=0"
    expect send("PRINTER") == "OK bad_report"
    expect_finish(edit printer)
  })
}

test "a printer that garbles everything stops just one batch" {
  with_batches(printer => {
    printer.work_until("R-2")
    for _ in 0..4 { printer.answer(saying("HELLO")) }
    expect_stop()

    for _ in 0..5 { printer.answer(saying("HELLO")) }
    expect send("STATUS b") == "OK b queued labels=1 done=0 kept=0"
    expect send("LABELS b") == "OK 1\n1 waiting * Q1"
    expect send("PRINTER") == "OK bad_report"
  })
}

test "a bad reply doesn't count if a usable one follows it, nor twice if it's repeated" {
  with_batches(printer => {
    bad = saying(each(foreign_job, other_blank))
    printer.work_until("R-2")
    for _ in 0..3 { printer.answer(bad + bad) }
    printer.answer(bad + [:proper])
    expect_finish(edit printer)
  })
}

test "a usable report clears the count of bad replies, even if the label didn't come out" {
  with_batches(printer => {
    printer.work_until("R-2")
    printer.answer([], obeys: false)
    for _ in 0..2 { printer.answer(saying("HELLO")) }
    printer.answer([:proper])

    for _ in 0..3 { printer.answer(saying("HELLO")) }
    expect send("STATUS a") == "OK a queued labels=3 done=1 kept=0"
    printer.answer(saying("HELLO"))
    expect_stop()
  })
}

test "a message that's missing or isn't UTF-8 is a bad reply" {
  with_batches(printer => {
    printer.work(about_second: each([Line.no_message], saying(not_utf8())))
    expect_stop()
  })
}

test "a jam and bad replies each stop a batch, which is logged once and answered for by itself" {
  with_batches(printer => {
    jammed = "a stopped labels=3 done=1 kept=0 label=2 blank=R-2 why=no_record"
    garbled = "b stopped labels=1 done=0 kept=0 label=1 blank=R-3 why=bad_report"
    since = checkpoint()
    printer.work_until("R-2")
    printer.machine.jam()
    printer.work_until("R-3")
    for _ in 0..4 { printer.answer(saying("HELLO")) }
    expect send("WAIT a") == "OK {jammed}"
    expect send("WAIT b") == "OK {garbled}"

    expect send("HOLD b") == "OK {garbled} then=held"
    expect send("KEEP b 1 R-3") == "OK b finished labels=1 done=0 kept=1"
    expect send("BATCHES") == "OK 1\n{jammed}"
    expect since.log_lines().filter(line => line.contains(" stopped "))
      == ["batch a stopped at label 2: no_record", "batch b stopped at label 1: bad_report"]
  })
}

test "a stop that can't be saved is tried again" {
  with_batches(printer => {
    printer.work_until("R-2")
    set_disk_fault(:full)
    for _ in 0..4 { printer.answer(saying("HELLO")) }
    expect send("PRINTER") == "OK storage_failed"
    expect send("STATUS a") == "OK a queued labels=3 done=1 kept=0"

    set_disk_fault(:ok)
    printer.answer(saying("HELLO"))
    expect_stop()
  })
}
