// Feeds the queued labels to the printer. Only the saved data says where a label stands, so a lost
// acknowledgment, a broken connection and a restart are all mended in one way: by asking the
// printer about the blank that was saved. If that keeps getting bad replies, the batch stops.
import error
import settings
import tasks
import server/saved_state
import /share/label { BlankId }
import /share/message { Command, Report }
import ./batch { Doubt }
import ./condition { Condition, Gauge }
import ./link { BadReply, Link }
import ./pace { Pace }
import ./saving
import ./state { database, Heard, LabelId, State }

// A batch stops once this many ASKs about its label's blank have got only bad replies.
const max_bad_asks = 3

type Spool {
  printer: settings.Peer,
  timeout: Duration,
  pace: Pace = Pace(),
  bad_asks: Int = 0,  // Only `ask` uses this.
}

type NotSaved { cause: error.Error }

// Bad replies have stopped a batch. Its ASK wasn't acknowledged, so the connection has to end.
type GaveUp {}

// Runs until it's canceled.
pub fn run(printer: settings.Peer, timeout: Duration) {
  // A label is only sent once its blank is on disk, so a restart always knows what to ask about.
  claim before Link.exchange(_, command) {
    if command is :print(blank, job) {
      last save_report returned some(heard) and heard.step == :print(blank) and heard.job == job
    }
  }

  // Each PRINT needs a report of its own, so none is sent again without asking the printer.
  claim before Link.exchange(_, command) {
    if command is :print(_, _) {
      last Link.exchange returned latest and last save_report(saved) returned _ and saved == latest
    }
  }

  // **No label is sent for a blank that the printer has just said is printed on.**
  claim before Link.exchange(_, command) {
    if command is :print(blank, _) {
      last Link.exchange returned latest and (latest.about != blank or latest.printed is none)
    }
  }

  // The only reports that are acted on are the printer's latest.
  claim before save_report(report) { last Link.exchange returned latest and latest == report }

  var spool = Spool { printer, timeout }
  while not tasks.is_canceled() {
    {
      if wait_for_work() { spool.work_through_queue() }
    } catch e {
      if tasks.is_canceled() { return }
      match e {
        GaveUp(_) => _ = spool.pace.after_try(:printing)
        NotSaved(failure) => spool.pace.after_failure(:storage_failed, failure.cause)
        BadReply(_) =>
          spool.pace.after_failure(:bad_report, error.other("the printer's reply can't be used"))
        error.Error(cause) => spool.pace.after_failure(:no_answer, cause)
      }
    }
  }
}

// Returns true once a batch is queued, or false if the task is canceled first.
fn wait_for_work() -> Bool {
  while not tasks.is_canceled() {
    work = database.watch(state => state.first_in_line() is not none)
    if work.is_due() {
      if Gauge.condition() is :idle { _ = Gauge.set(:printing) }
      return true
    }

    _ = Gauge.set(:idle)
    _ = work.key.wait_until(forever, () => work.is_due())
  }

  false
}

// Stays connected to the printer until the line is empty, or a frame isn't acknowledged.
fn Spool.work_through_queue(edit self) {
  // No frame follows one that wasn't acknowledged. The next call opens a new connection.
  claim before Link.exchange(_, _) { not Link.exchange failed _ }

  var printer = link.connect(@printer, @timeout)
  while database.state().first_in_line() is some(first) {
    report = @ask(edit printer, first.batch.blank())
    condition = try_label(edit printer, report)
    if not @pace.after_try(condition) or condition is :idle { return }
  }
}

// Asks about the blank that the first label in line was sent for, if any. Stops that label's batch
// if this is one bad reply too many.
fn Spool.ask(edit self, edit printer: Link, sent_for: BlankId?) -> Report {
  // **A bad link stops no batch.** Without a report, it takes a bad reply to an ASK about that
  // blank.
  claim before save_stop(blank) { Link.exchange(_, Command.ask(blank)) failed BadReply {} }

  // Only a bad reply about a sent label adds to the count, and only a report clears it. A label is
  // only sent on a report, so each starts a count of its own.
  claim @bad_asks
    == if Link.exchange returned _ {
      0
    } else if sent_for is not none and Link.exchange failed BadReply {} {
      old @bad_asks + 1
    } else {
      old @bad_asks
    }

  report = printer.exchange(:ask(sent_for)) catch BadReply(failure) {
    blank = sent_for else fail failure
    @bad_asks += 1
    if @bad_asks < max_bad_asks { fail failure }
    save_stop(blank)
    fail GaveUp {}
  }

  @bad_asks = 0
  report
}

// Acts on the reply to an ASK, and takes the first label in line as far as one PRINT can.
fn try_label(edit printer: Link, report: Report) -> Condition {
  var heard = save_report(report) else return :idle
  if heard.step is :print(blank) {
    heard = save_report(printer.exchange(:print(blank, heard.job))) else return :idle
  }

  match heard.step {
    :done(_) | :stop(_) | :canceled => :printing
    :out_of_blanks => :out_of_blanks
    :used_blank => :used_blank
    :print(_) | :ignored => :refusing
  }
}

// Returns once what follows from the report is on disk.
fn save_report(report: Report) -> Heard? {
  claim if succeeds {
    any saved_state.Database<State>.change<Heard?>(_, _) returned saved { saved == result }
      and any State.hear(_, _) returned heard { heard == result }
  }

  claim if succeeds and result is some(Heard { step: :print(blank), .. }) {
    report.about != blank or report.printed is none
  }

  claim before State.hear(_, heard) { heard == report }

  save_progress((state, tx) => {
    heard = state.hear(report)
    if heard is some(Heard { job, step: :stop(doubt) }) {
      log_stop(edit tx, LabelId { batch: job.batch, number: job.number }, doubt)
    }

    heard
  })
}

// Returns once the stop is on disk.
fn save_stop(blank: BlankId) {
  claim before State.give_up(_, given_up) { given_up == blank }

  save_progress((state, tx) => {
    if state.give_up(blank) is some(label) { log_stop(edit tx, label, :bad_report) }
  })
}

// The store and the link both fail with an error.Error, so this marks the store's.
fn save_progress<T: Copy + Owned>(f: saved_state.Edit<State, T>) -> T {
  saving.change_even_if_full(f) catch cause { fail NotSaved { cause } }
}

fn log_stop(edit tx: saved_state.Tx, label: LabelId, doubt: Doubt) {
  tx.log_after_commit("batch {label.batch} stopped at label {label.number}: {doubt.name}")
}
