// Feeds the queued labels to the printer. It keeps nothing of its own between labels, so a lost
// acknowledgment, a broken connection and a restart are all mended in one way: by asking the
// printer about the blank that was saved. If that keeps getting bad replies, the batch stops.
import backoff
import error
import settings
import tasks
import server/saved_state
import /share/label { BlankId }
import /share/message { Command, Report }
import ./condition { Condition, Gauge }
import ./link { BadReply, Link }
import ./saving
import ./state { database, Heard, State }

const first_retry_delay = 100ms
const max_retry_delay = 2s

// A batch stops once this many ASKs about its label's blank have got only bad replies.
const max_bad_asks = 3

type NotSaved { cause: error.Error }

// Runs until it's canceled.
pub fn run(printer: settings.Peer, timeout: Duration) {
  // A label is only sent once its blank is on disk, so a restart always knows what to ask about.
  claim before Link.exchange(_, command) {
    if command is :print(blank, job) {
      last save_report returned some(heard) and heard.step == :print(blank) and heard.job == job
    }
  }

  // Each PRINT needs a report of its own, so none is sent again without asking the printer.
  claim before Link.exchange(_, command) {
    if command is :print(_, _) {
      last Link.exchange returned latest and last save_report(saved) returned _ and saved == latest
    }
  }

  // **No label is sent for a blank that the printer has just said is printed on.**
  claim before Link.exchange(_, command) {
    if command is :print(blank, _) {
      last Link.exchange returned latest and (latest.about != blank or latest.printed is none)
    }
  }

  // The only reports that are acted on are the printer's latest.
  claim before save_report(report) { last Link.exchange returned latest and latest == report }

  var retries = backoff.Backoff.new(Int.max_value(), first_retry_delay, max_retry_delay)

  // Any usable report clears this. A label is only sent on one, so each starts a count of its own.
  var bad_asks = 0
  while not tasks.is_canceled() {
    work_through_queue(printer, timeout, edit retries, edit bad_asks) catch e {
      if tasks.is_canceled() { return }
      match e {
        NotSaved(failure) => note_failure(:storage_failed, failure.cause)
        BadReply(_) => note_failure(:bad_report, error.other("the printer's reply can't be used"))
        error.Error(cause) => note_failure(:no_answer, cause)
      }

      _ = retries.wait()
    }
  }
}

// A failure that lasts is only logged once.
fn note_failure(condition: Condition, cause: error.Error) {
  if Gauge.set(condition) { Log.line("printing was interrupted: {cause}") }
}

// Waits for a batch, and then stays connected to the printer until the queue is empty, or a frame
// isn't acknowledged.
fn work_through_queue(
  printer: settings.Peer,
  timeout: Duration,
  edit retries: backoff.Backoff,
  edit bad_asks: Int,
) {
  // No frame follows one that wasn't acknowledged. The next call opens a new connection.
  claim before Link.exchange(_, _) { not Link.exchange failed _ }

  // **A bad link stops no batch.** Without a report, it takes a bad reply to an ASK about that
  // blank.
  claim before save_stop(blank) { Link.exchange(_, Command.ask(blank)) failed BadReply {} }

  work = database.watch(state => state.first_in_line() is not none)
  if not work.is_due() {
    _ = Gauge.set(:idle)
    _ = work.key.wait_until(forever, () => work.is_due())
    return
  }

  if Gauge.condition() is :idle { _ = Gauge.set(:printing) }
  var printer_link = link.connect(printer, timeout)
  while database.state().first_in_line() is some(first) {
    sent_for = first.batch.blank()
    condition = try_label(edit printer_link, sent_for, edit bad_asks) catch BadReply(failure) {
      blank = sent_for else fail failure
      if bad_asks < max_bad_asks { fail failure }
      save_stop(blank)
      _ = Gauge.set(:printing)
      return retries.reset()
    }

    _ = Gauge.set(condition)
    if condition is :idle { return retries.reset() }
    if condition is :printing { retries.reset() } else if not retries.wait() { return }
  }
}

// Takes the first label in line as far as it can go with one PRINT.
fn try_label(edit printer: Link, sent_for: BlankId?, edit bad_asks: Int) -> Condition {
  // Only a bad reply to the ASK about a sent label adds to the count, and only a report clears it.
  claim bad_asks
    == if Link.exchange returned _ {
      0
    } else if sent_for is not none and Link.exchange failed BadReply {} {
      old bad_asks + 1
    } else {
      old bad_asks
    }

  report = printer.exchange(:ask(sent_for)) catch BadReply(failure) {
    if sent_for is not none { bad_asks += 1 }
    fail failure
  }

  bad_asks = 0
  var heard = save_report(report) else return :idle
  if heard.step is :print(blank) {
    heard = save_report(printer.exchange(:print(blank, heard.job))) else return :idle
  }

  match heard.step {
    :done(_) | :stop(_) | :canceled => :printing
    :out_of_blanks => :out_of_blanks
    :used_blank => :used_blank
    :print(_) | :ignored => :refusing
  }
}

// Returns once what follows from the report is on disk.
fn save_report(report: Report) -> Heard? {
  claim if succeeds {
    any saved_state.Database<State>.change<Heard?>(_, _) returned saved { saved == result }
      and any State.hear(_, _) returned heard { heard == result }
  }

  claim if succeeds and result is some(Heard { step: :print(blank), .. }) {
    report.about != blank or report.printed is none
  }

  claim before State.hear(_, heard) { heard == report }

  saving.change((state, tx) => {
    tx.allow_when_full()  // Progress may use the room that's held back from new batches.
    heard = state.hear(report)
    if heard is some(Heard { job, step: :stop(doubt) }) {
      tx.log_after_commit("batch {job.batch} stopped at label {job.number}: {doubt.name}")
    }

    heard
  }) catch cause {
    fail NotSaved { cause }
  }
}

// Returns once the stop is on disk.
fn save_stop(blank: BlankId) {
  claim before State.give_up(_, given_up) { given_up == blank }

  saving.change((state, tx) => {
    tx.allow_when_full()
    if state.give_up(blank) is some(label) {
      tx.log_after_commit("batch {label.batch} stopped at label {label.number}: bad_report")
    }
  }) catch cause {
    fail NotSaved { cause }
  }
}
