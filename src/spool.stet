// Feeds the queued labels to the printer. It keeps nothing of its own between labels, so a lost
// acknowledgment, a broken connection and a restart are all mended in one way: by asking the
// printer about the blank that was saved.
import backoff
import settings
import tasks
import server/rules
import /share/label { BlankId }
import /share/message { Report }
import ./link { Link }
import ./state { database, Heard }

const first_retry_delay = 100ms
const max_retry_delay = 2s

// Runs until it's canceled.
pub fn run(printer: settings.Peer, timeout: Duration) {
  var retries = backoff.Backoff.new(Int.max_value(), first_retry_delay, max_retry_delay)
  loop {
    work_through_queue(printer, timeout, edit retries) catch e {
      if tasks.is_canceled() { return }
      Log.line("printing was interrupted: {e}")
      _ = retries.wait()
    }

    if tasks.is_canceled() { return }
  }
}

// Waits for a batch, and then stays connected to the printer until the queue is empty.
fn work_through_queue(printer: settings.Peer, timeout: Duration, edit retries: backoff.Backoff) {
  work = database.watch(state => state.first_in_line() is not none)
  _ = work.key.wait_until(forever, () => work.is_due())
  if database.state().first_in_line() is none { return }

  var printer_link = link.connect(printer, timeout)
  while database.state().first_in_line() is some(first) {
    if try_label(edit printer_link, first.batch.blank()) {
      retries.reset()
    } else if not retries.wait() {
      return
    }
  }
}

// Takes the first label in line as far as it can go with one PRINT. Returns false if the printer
// isn't printing.
fn try_label(edit printer: Link, sent_for: BlankId?) -> Bool {
  var heard = save_report(printer.exchange(:ask(sent_for))) else return true
  if heard.step is :print(blank) {
    heard = save_report(printer.exchange(:print(blank, heard.job))) else return true
  }

  match heard.step {
    :done(_) | :stop(_) => true
    :print(_) | :out_of_blanks | :ignored => false
  }
}

// Returns once what follows from the report is on disk.
fn save_report(report: Report) -> Heard? {
  database.change(rules.no_caller(), (state, tx) => {
    tx.allow_when_full()  // A batch that was accepted is still printed when no more fit.
    heard = state.hear(report)
    if heard is some(Heard { job, step: :stop(doubt) }) {
      tx.log_after_commit("batch {job.batch} stopped at label {job.number}: {doubt.name}")
    }

    heard
  })
}
