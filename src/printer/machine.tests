const job = Job { batch: "p1", number: 1, text: "N" }

fn stamp(connection: Int, sequence: Int) -> Stamp { Stamp { connection, sequence } }

test "only the blank that's loaded is printed on, and only once" {
  var machine = Machine("R", 2)
  untouched = Report { loaded: "R-1", about: "R-2", printed: none }
  expect machine.receive(stamp(1, 1), :print("R-2", job))
    == Answer { report: untouched, has_printed: false }

  report = Report { loaded: "R-2", about: "R-1", printed: job }
  expect machine.receive(stamp(1, 2), :print("R-1", job)) == Answer { report, has_printed: true }
  expect machine.receive(stamp(1, 3), :print("R-1", job)) == Answer { report, has_printed: false }
  expect machine.receive(stamp(2, 1), :ask("R-1")) == Answer { report, has_printed: false }
}

test "a frame that's repeated or overtaken does nothing" {
  var machine = Machine("R", 2)
  expect machine.receive(stamp(2, 5), :ask("R-1")) is not none
  expect machine.receive(each(stamp(2, 5), stamp(2, 4), stamp(1, 9)), :print("R-1", job)) is none
  expect machine.loaded() == "R-1"
}

test "the roll runs out" {
  var machine = Machine("R", 1)
  expect machine.receive(stamp(1, 1), :print("R-1", job))?.report
    == Report { loaded: none, about: "R-1", printed: job }
  expect machine.receive(stamp(1, 2), :print("R-2", job))?.has_printed == false
}
