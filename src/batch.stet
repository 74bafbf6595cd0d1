// One batch, and the rules for moving it along. It works on one label at a time, its *current* one,
// and other modules can't write its fields.
import server/store
import /share/label { BlankId, Job, LabelNumber }
import /share/message { Report }

// Why the printer's evidence about a blank is unclear.
pub type Doubt =
  | no_record      // It's no longer loaded, and the printer has no record of printing on it.
  | still_loaded   // The printer says that it's printed, and also that it's loaded next.
  | another_label  // The printer says that it printed something else on it.
  | bad_report     // It keeps replying with messages that are malformed or about another blank.

// Where the current label stands.
pub type Stage =
  | waiting                  // It has no blank yet, so it can't have come out.
  | sent(BlankId)            // It may have come out on this blank.
  | stopped(BlankId, Doubt)  // The same, and the printer can't tell.
  | unprinted(BlankId)       // It was sent for this blank, didn't come out, and has been canceled.

// What a technician has asked to become of a batch. It takes effect once no label is in the way.
pub type Halt = held | canceled

pub type Batch {
  pub readonly size: LabelNumber,
  pub readonly done: Size = 0,  // The labels that the printer has vouched for.
  pub readonly kept: Size = 0,  // Those that only a technician has.
  pub readonly stage: Stage = :waiting,
  pub readonly halt: Halt? = none,
}
  where done + kept <= size
    and (done + kept < size or stage is :waiting)
    and (stage is not :unprinted(_) or halt == :canceled)

pub Batch is store.Row
pub Batch is Equal

pub fn Batch.new(size: LabelNumber) -> Batch { Batch { size } }

// How many labels are behind the current one.
pub fn Batch.finished(self) -> Size { @done + @kept }

// Returns none once every label is finished.
pub fn Batch.current(self) -> LabelNumber? {
  if @finished() < @size { @finished() + 1 } else { none }
}

// The word that a batch's status has for it.
pub type Standing = queued | stopped | held | canceled | finished

pub fn Batch.standing(self) -> Standing {
  if @current() is none { return :finished }
  match (@stage, @halt) {
    (:waiting, none) | (:sent(_), _) => :queued
    (:unprinted(_), _) | (_, some(:canceled)) => :canceled
    (:stopped(_, _), _) => :stopped
    (:waiting, some(:held)) => :held
  }
}

// Whether the spooler can work on it now.
pub fn Batch.is_queued(self) -> Bool { @standing() is :queued }

// Whether it may still have labels to print.
pub fn Batch.is_unfinished(self) -> Bool { @standing() is :queued | :stopped | :held }

// The blank that the current label was sent for.
pub fn Batch.blank(self) -> BlankId? {
  match @stage {
    :waiting => none
    :sent(blank) | :stopped(blank, _) | :unprinted(blank) => blank
  }
}

// What came of a report.
pub type Step =
  | print(BlankId)  // The current label is to be sent, for this blank.
  | done(BlankId)   // It came out on this blank.
  | stop(Doubt)
  | canceled  // It didn't come out, and now it won't.
  | out_of_blanks
  | used_blank  // The loaded blank has been used, or is said to be printed on. Nothing is sent.
  | ignored     // The report is about something else, or the batch isn't queued.

// Acts on the printer's latest report. `job` is the current label.
pub fn Batch.hear(edit self, job: Job, report: Report) -> Step {
  // **Done takes evidence.** A label is done exactly when the printer says that this very label is
  // on the blank that it was sent for, and that the blank has left the roll.
  claim (result is :done(_))
    == (old @stage is :sent(blank)
      and report.about == blank
      and report.printed == job
      and report.loaded != blank)
  claim if result is :done(blank) { old @stage == :sent(blank) }
  claim @done == old @done + if result is :done(_) { 1 } else { 0 }
  claim @kept == old @kept and @size == old @size and @halt == old @halt

  // **No second copy.** A label is only sent for the blank that's loaded, which the batch then
  // remembers. It's only sent again for that same blank, if the printer says that it's unprinted.
  claim if result is :print(blank) {
    report.loaded == blank
      and @stage == :sent(blank)
      and @halt != :canceled
      and ((old @stage is :waiting and @halt is none)
        or (old @stage == :sent(blank) and report.about == blank and report.printed is none))
  }

  // **No label goes over another.** None is sent for a blank that the report says is printed on.
  claim if result is :print(blank) and report.about == blank { report.printed is none }

  // **Canceled takes evidence too.** It's the report on which the label would be sent again.
  claim (result is :canceled)
    == (@halt == :canceled
      and old @stage is :sent(blank)
      and report == Report { loaded: blank, about: blank, printed: none })

  // **Unclear evidence stops the batch.** Any other report on its blank does.
  claim if old @stage is :sent(blank) and report.about == blank {
    (result is :print(_) | :canceled) == (report.loaded == blank and report.printed is none)
      and (result is :print(_) | :canceled | :done(_)
        or (@stage is :stopped(at, _) and at == blank))
  }

  // Nothing that the printer says moves a batch that has stopped.
  claim if old @stage is :stopped(_, _) { result is :ignored and self == old self }

  if not @is_queued() { return :ignored }
  if @stage is :sent(blank) { @settle_label(blank, job, report) } else { @begin_label(report) }
}

// Gives a waiting label the blank that's loaded.
fn Batch.begin_label(edit self, report: Report) -> Step {
  loaded = report.loaded else return :out_of_blanks
  if report.about == loaded and report.printed is not none { return :used_blank }
  @stage = :sent(loaded)
  :print(loaded)
}

// Moves a label that was sent for this blank, as the evidence says.
fn Batch.settle_label(edit self, blank: BlankId, job: Job, report: Report) -> Step {
  if report.about != blank { return :ignored }
  match judge(blank, job, report) {
    :came_out => {
      @stage = :waiting
      @done += 1
      :done(blank)
    }
    :untouched if @halt == :canceled => {
      @stage = :unprinted(blank)
      :canceled
    }
    :untouched => :print(blank)
    :unclear(doubt) => {
      @stage = :stopped(blank, doubt)
      :stop(doubt)
    }
  }
}

// What a report on a blank shows of the label that was sent for it.
type Evidence = came_out | untouched | unclear(Doubt)

fn judge(blank: BlankId, job: Job, report: Report) -> Evidence {
  is_loaded = report.loaded == blank
  match report.printed {
    none => if is_loaded { :untouched } else { :unclear(:no_record) }
    some(_) if is_loaded => :unclear(:still_loaded)
    some(printed) => if printed == job { :came_out } else { :unclear(:another_label) }
  }
}

// Stops the batch, since the printer gives no usable report on this blank. Returns false if the
// current label isn't waiting for one.
pub fn Batch.give_up(edit self, blank: BlankId) -> Bool {
  claim result == (old @stage == :sent(blank))
  claim @stage == if result { :stopped(blank, :bad_report) } else { old @stage }
  claim @done == old @done and @kept == old @kept and @size == old @size and @halt == old @halt

  if @stage != :sent(blank) { return false }
  @stage = :stopped(blank, :bad_report)
  true
}

// What a technician found when they looked for a stopped batch's label.
pub type Verdict =
  | keep     // It's good.
  | reprint  // It isn't there, or it's spoiled and has been thrown away.

// Lets a stopped batch go on. The technician has to name the label and the blank that they looked
// for, so a verdict that's repeated or late isn't taken for one on another blank. Returns false if
// the batch isn't stopped there, or has been canceled.
pub fn Batch.resolve(edit self, number: LabelNumber, blank: BlankId, verdict: Verdict) -> Bool {
  claim result
    == (old @stage is :stopped(at, _)
      and at == blank
      and number == old @finished() + 1
      and @halt != :canceled)
  claim if result { @stage is :waiting } else { self == old self }

  // A technician's word never makes a label done.
  claim @done == old @done and @size == old @size and @halt == old @halt
  claim @kept == old @kept + if result and verdict is :keep { 1 } else { 0 }

  :stopped(stopped_at, _) = @stage else return false
  if stopped_at != blank or @current() != number or @halt == :canceled { return false }
  @stage = :waiting
  if verdict is :keep { @kept += 1 }
  true
}

// A technician's request to set a batch aside, let it go on, end it for good or have it go first.
pub type Control = hold | release | cancel | rush

// A finished batch stays as it is. Otherwise, after a cancel, this returns false for all but
// another. A rush changes nothing here, since a batch doesn't know its place in line.
pub fn Batch.control(edit self, control: Control) -> Bool {
  // It only records what was asked for. It moves no label, and forgets no blank.
  claim self == Batch { ..old self, halt: @halt }

  if @current() is none { return true }
  if @halt == :canceled { return control is :cancel }
  @halt = match control {
    :hold => :held
    :release => none
    :cancel => :canceled
    :rush => @halt
  }

  true
}
