// The rules that every change to the stored data has to follow. They're written apart from the
// decisions in batch.stet, so that one slip can't be in both.
part of state

pub State is saved_state.Stored {
  // This runs after every change, and nothing is saved if a rule is broken.
  fn rules(before: State, after: State, edit tx: saved_state.Tx) {
    texts_are_fixed = after.labels.all_changes(
      before.labels,
      (_, was, now) => was is none or was?.text == now?.text,
    )
    tx.guard_rule("a label is never removed or reworded", texts_are_fixed)

    outcomes_are_fixed = after.labels.all_old_rows(before.labels, was => was.outcome is none)
    tx.guard_rule("a label that's finished stays as it is", outcomes_are_fixed)

    none_is_skipped = after.batches.all_changes(before.batches, (name, was, now) => {
      passed = was?.batch.finished() else 0
      now is some(entry)
        and (entry.batch.finished() == passed
          or (entry.batch.finished() == passed + 1
            and after.labels.get((name, passed + 1))?.outcome is not none))
    })

    tx.guard_rule("a batch only moves past one label, which is finished", none_is_skipped)

    outcomes_are_earned = after.labels.all_changes(before.labels, ((name, number), _, now) => {
      label = now else return true
      outcome = label.outcome else return true
      was = before.batches.get(name)?.batch else return false
      was.current() == number
        and after.batches.get(name)?.batch.finished() == number
        and after.causes.get(name) is some(cause)
        and is_earned(outcome, Job { batch: name, number, text: label.text }, was.stage, cause)
    })

    tx.guard_rule("a label is only done on a report, or kept on a verdict", outcomes_are_earned)

    moves_are_fair = after.batches.all_changes(before.batches, (name, was, now) => {
      batch = now?.batch else return false
      earlier = was?.batch else return batch.finished() == 0 and batch.stage is :waiting
      number = earlier.current() else return false
      outcome = after.labels.get((name, number))?.outcome
      counts_follow(earlier, batch, outcome)
        and after.causes.get(name) is some(cause)
        and may_move(number, earlier.stage, batch.stage, outcome, cause)
    })

    tx.guard_rule(
      "a batch only moves as a report, bad replies, a verdict or a control allows",
      moves_are_fair,
    )

    halts_are_kept = after.batches.all_changes(before.batches, (name, was, now) => {
      batch = now?.batch else return false
      earlier = was?.batch else return batch.halt is none
      after.causes.get(name) is some(cause) and keeps_halt(earlier, batch, cause)
    })

    tx.guard_rule("a hold or a cancel is obeyed, and only changes on request", halts_are_kept)

    blanks_are_fresh = after.batches.all_changes(before.batches, (name, was, now) => {
      some(:sent(blank)) = now?.batch.stage else return true
      if was?.batch.stage == :sent(blank) { return true }
      not before.blanks.has(blank)
        and after.blanks.get(blank) is some(owner)
        and owner.batch == name
        and owner.number == was?.batch.current()
    })

    tx.guard_rule(
      "a label is only sent for an unused blank, which is then its own",
      blanks_are_fresh,
    )

    blanks_are_remembered = after.blanks.all_old_rows(before.blanks, _ => false)
    tx.guard_rule("a blank that's used stays with its label", blanks_are_remembered)

    // No change that the program can make breaks one of those, so they never hold up printing.
    if not tx.skips_proof {
      proved require if before.is_valid() { after.is_valid() }
      proved require if before.is_valid() {
        texts_are_fixed and outcomes_are_fixed and none_is_skipped
      }

      proved require if before.is_valid() { outcomes_are_earned }
      proved require if before.is_valid() { moves_are_fair }
      proved require if before.is_valid() { halts_are_kept }
      proved require if before.is_valid() { blanks_are_fresh and blanks_are_remembered }
    }
  }
}

// Whether a label that was at this stage may be finished in this way.
fn is_earned(outcome: Outcome, job: Job, stage: Stage, cause: Cause) -> Bool {
  match outcome {
    :done(blank) =>
      stage == :sent(blank) and cause is :report(report) and vouches(report, job, blank)
    :kept(blank) =>
      stage is :stopped(at, _) and at == blank and cause == :verdict(job.number, blank, :keep)
  }
}

// Whether the printer says that this very label is on the blank, and that the blank has left the
// roll.
fn vouches(report: Report, job: Job, blank: BlankId) -> Bool {
  report.about == blank and report.printed == job and report.loaded != blank
}

// Whether the printer says that the blank is loaded, and doesn't say that it's printed on.
fn is_offered(report: Report, blank: BlankId) -> Bool {
  report.loaded == blank and (report.about != blank or report.printed is none)
}

// Whether the printer says that the blank is unprinted, and still loaded.
fn is_untouched(report: Report, blank: BlankId) -> Bool {
  report.about == blank and report.printed is none and report.loaded == blank
}

// Whether the counts that STATUS shows have moved just as the current label's outcome says.
fn counts_follow(was: Batch, now: Batch, outcome: Outcome?) -> Bool {
  now.size == was.size
    and now.done - was.done == (if outcome is some(:done(_)) { 1 } else { 0 })
    and now.kept - was.kept == (if outcome is some(:kept(_)) { 1 } else { 0 })
}

// Whether the current label may take this step, which leaves it with this outcome.
fn may_move(number: LabelNumber, from: Stage, to: Stage, outcome: Outcome?, cause: Cause) -> Bool {
  match (from, to, cause) {
    (:waiting, :sent(blank), :report(report)) => is_offered(report, blank) and outcome is none
    (:sent(blank), :waiting, :report(_)) => outcome == :done(blank)
    (:sent(blank), :stopped(at, _), :report(report)) =>
      at == blank and report.about == blank and outcome is none
    (:sent(blank), :unprinted(at), :report(report)) =>
      at == blank and is_untouched(report, blank) and outcome is none
    (:sent(blank), :stopped(at, :bad_report), :bad_replies(about)) =>
      at == blank and about == blank and outcome is none
    (:stopped(blank, _), :waiting, :verdict(named, at, verdict)) =>
      named == number and at == blank and (outcome is none) == (verdict is :reprint)
    (_, _, :control(_)) => to == from and outcome is none
    else => false
  }
}

// Whether the halt is the one that was last asked for, and no label has been begun in spite of it.
fn keeps_halt(was: Batch, now: Batch, cause: Cause) -> Bool {
  // A cancel is final, and only leaves a label that was sent to be settled.
  if was.halt == :canceled { return now.halt == :canceled and was.stage is :sent(_) }
  if cause is :control(control) { return is_asked_for(was.halt, now.halt, control) }
  now.halt == was.halt and (was.halt is none or was.stage is not :waiting)
}

fn is_asked_for(was: Halt?, now: Halt?, control: Control) -> Bool {
  match control {
    :hold => now == :held
    :release => now is none
    :cancel => now == :canceled
    :rush => now == was
  }
}
