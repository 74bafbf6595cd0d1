const job = Job { batch: "p1", number: 1, text: "PE" }

fn report(loaded: BlankId?, printed: Job?) -> Report { Report { loaded, about: "R-1", printed } }

fn sent_for_first_blank() -> Batch {
  var batch = Batch(2)
  expect batch.hear(job, Report { loaded: "R-1", about: none, printed: none }) == :print("R-1")
  batch
}

fn step_after(heard: Report) -> Step {
  var batch = sent_for_first_blank()
  batch.hear(job, heard)
}

test step_after {
  report("R-2", job)                                   => :done("R-1")
  report(none, job)                                    => :done("R-1")
  report("R-1", none)                                  => :print("R-1")
  report("R-2", none)                                  => :stop(:no_record)
  report(none, none)                                   => :stop(:no_record)
  report("R-1", job)                                   => :stop(:still_loaded)
  report("R-2", Job { ..job, text: "N" })              => :stop(:another_label)
  report("R-2", Job { ..job, number: 2 })              => :stop(:another_label)
  report("R-2", Job { ..job, batch: "p2" })            => :stop(:another_label)
  Report { loaded: "R-2", about: "R-0", printed: job } => :ignored
}

test "a label waits while the printer is out of blanks" {
  var batch = Batch(2)
  expect batch.hear(job, report(none, none)) == :out_of_blanks
  expect batch == Batch(2)
}

test "evidence that's heard twice counts once" {
  var batch = sent_for_first_blank()
  second = Job { ..job, number: 2 }
  expect batch.hear(job, report("R-2", job)) == :done("R-1")
  expect batch.hear(second, report("R-2", job)) == :print("R-2")
  expect batch.hear(second, report("R-2", job)) == :ignored
  expect batch.done == 1 and batch.current() == 2
}

test "a finished batch prints nothing more" {
  var batch = Batch { size: 1, done: 1 }
  expect batch.hear(job, report("R-2", none)) == :ignored
}

test "a verdict only counts for the stop that it names" {
  var batch = sent_for_first_blank()
  verdict = each(Verdict.all)
  expect not batch.resolve(1, "R-1", verdict)

  expect batch.hear(job, report("R-2", none)) == :stop(:no_record)
  expect batch.hear(job, report("R-2", job)) == :ignored
  expect not batch.resolve(2, "R-1", verdict) and not batch.resolve(1, "R-2", verdict)
  expect batch.resolve(1, "R-1", verdict)
  expect not batch.resolve(1, "R-1", verdict)
  expect batch.done == 0 and batch.current() == if verdict is :keep { 2 } else { 1 }
}
