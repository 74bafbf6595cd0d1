// The changes that follow from the printer's replies.
part of state

// Returns the batch to work on. If its label is sent, it stays first until `hear` or `give_up`
// settles that. If its label is waiting, it may be passed, or taken out of line, at any time.
pub fn State.first_in_line(self) -> Named? {
  claim if result is some(first) {
    @batch_at(first.name) == first.batch and @is_first(first.name)
  } else {
    every name: BatchName { not @is_queued(name) }
  }

  (name, entry) = try @batches.all_by(it => it.line).limit(1).to_list().first()
  Named { name, batch: entry.batch }
}

// A label, and what the printer's report meant for it.
pub data Heard { job: Job, step: Step }

// Acts on the printer's latest report, for the first label in line. The line can be empty if a
// technician has just emptied it, or the caller's previous change seemed to fail but was saved.
pub fn State.hear(edit self, report: Report) -> Heard? {
  // **Labels go in order.** The job is the first batch's current label, with its saved text.
  claim if result is some(Heard { job, .. }) {
    (old self).is_first(job.batch)
      and (old self).batch_at(job.batch)?.current() == job.number
      and (old self).label_at(job.batch, job.number)?.text == job.text
      and @batches.differs_only_at(old @batches, job.batch)
      and @labels.differs_only_at(old @labels, (job.batch, job.number))
  } else {
    identical(self, old self) and every name: BatchName { not @is_queued(name) }
  }

  claim every name: BatchName {
    @batch_at(name)?.size == (old self).batch_at(name)?.size
      and @halt_of(name) == (old self).halt_of(name)
  }

  // **The blank is saved before the label is sent.** It's either unused, or the one that this label
  // was sent for, which the printer says is unprinted. The report never says that it's printed on.
  claim if result is some(Heard { job, step: :print(blank) }) {
    (old self).may_print(job.batch, blank, report) and @stage_of(job.batch) == :sent(blank)
  }

  claim if result is some(Heard { job, step }) and (old self).is_valid() {
    every blank: BlankId {
      if (old self).may_print(job.batch, blank, report) { step == :print(blank) }
    }
  }

  claim if result is some(Heard { job, step }) and @stage_of(job.batch) is some(:sent(blank)) {
    step == :print(blank) or (old self).stage_of(job.batch) == :sent(blank)
  }

  // **Done takes evidence.** The label is saved as done on a blank exactly when it was sent for
  // that blank, and the printer vouches for it there.
  claim if result is some(Heard { job, step }) {
    if (old self).stage_of(job.batch) is some(:sent(blank)) and vouches(report, job, blank) {
      step == :done(blank)
        and @label_at(job.batch, job.number) == Label { text: job.text, outcome: :done(blank) }
    } else {
      step is not :done(_) and identical(@labels, old @labels)
    }
  }

  // **Canceled takes evidence too.** A label that was sent is saved as canceled exactly when that
  // was asked for, and the printer says that its blank is unprinted and still loaded.
  claim if result is some(Heard { job, step }) {
    if (old self).stage_of(job.batch) is some(:sent(blank))
        and (old self).halt_of(job.batch) == :canceled
        and is_untouched(report, blank) {
      step is :canceled and @stage_of(job.batch) == :unprinted(blank)
    } else {
      step is not :canceled
    }
  }

  // **Any other report on its blank stops the batch.**
  claim if result is some(Heard { job, step }) and step is not :print(_) | :done(_) | :canceled {
    if (old self).stage_of(job.batch) is some(:sent(blank)) and report.about == blank {
      step is :stop(doubt) and @stage_of(job.batch) == :stopped(blank, doubt)
    } else {
      identical(self, old self)
    }
  }

  claim @keeps_blanks_of(old self)
  claim @keeps_lead_of(old self)
  claim if (old self).is_valid() { @is_valid() }

  Named { name, batch: before } = try @first_in_line()
  number = before.current() else panic("a queued batch is unfinished")
  label = @labels.get((name, number)) else panic("a batch has all of its labels")
  job = Job { batch: name, number, text: label.text }

  var batch = before
  step = batch.hear(job, report)
  if before.stage is :waiting and step is :print(blank) {
    if @is_used(blank) { return Heard { job, step: :used_blank } }
    @blanks.insert(blank, LabelId { batch: name, number })
  }

  if batch != before { @put_batch(name, batch, :report(report)) }
  if step is :done(blank) { @finish_label(name, number, :done(blank)) }
  Heard { job, step }
}

// Stops the first batch in line, if its label was sent for this blank. Returns that label.
pub fn State.give_up(edit self, blank: BlankId) -> LabelId? {
  // **The batch stops, and so leaves the line.** Its label keeps its blank.
  claim if result is some(label) {
    (old self).is_first(label.batch)
      and (old self).stage_of(label.batch) == :sent(blank)
      and @stage_of(label.batch) == :stopped(blank, :bad_report)
      and @batch_at(label.batch)?.current() == label.number
      and @batches.differs_only_at(old @batches, label.batch)
  } else {
    identical(self, old self)
  }

  claim (result is not none) == ((old self).first_in_line()?.batch.stage == :sent(blank))

  // **Bad replies finish no label, and free no blank.**
  claim identical(@labels, old @labels) and identical(@blanks, old @blanks)
  claim @keeps_lead_of(old self)
  claim if (old self).is_valid() { @is_valid() }

  Named { name, batch: before } = try @first_in_line()
  number = before.current() else panic("a queued batch is unfinished")
  var batch = before
  if not batch.give_up(blank) { return none }
  @put_batch(name, batch, :bad_replies(blank))
  LabelId { batch: name, number }
}

fn State.is_used(self, blank: BlankId) -> Bool {
  claim if @owner_of(blank) is not none { result } else if @is_valid() { not result }

  @blanks.has(blank) or @older_data_shows(blank)
}
