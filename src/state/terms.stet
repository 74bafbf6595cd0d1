// The terms that the claims about the stored data use. None of them is ever run. They're written
// apart from the code that they describe, so that one slip can't be in both.
part of state

// ## Batches and labels

pub spec fn State.batch_at(self, name: BatchName) -> Batch? { @batches.row(name)?.batch }

pub spec fn State.stage_of(self, name: BatchName) -> Stage? { @batch_at(name)?.stage }

pub spec fn State.halt_of(self, name: BatchName) -> Halt? { @batch_at(name)?.halt }

pub spec fn State.label_at(self, name: BatchName, number: LabelNumber) -> Label? {
  @labels.row((name, number))
}

pub spec fn State.has_texts(self, name: BatchName, texts: [LabelText]) -> Bool {
  @batch_at(name)?.size == texts.size
    and every index, text in texts { @label_at(name, index + 1)?.text == text }
}

// Whether LABELS shows it as canceled. Its batch's cancel has taken effect, and it's neither
// finished nor unclear.
pub spec fn State.is_canceled(self, label: LabelId) -> Bool {
  @batch_at(label.batch) is some(batch) and batch.halt == :canceled and match batch.stage {
    :waiting | :unprinted(_) => label.number > batch.done + batch.kept
    :stopped(_, _) => label.number > batch.done + batch.kept + 1
    :sent(_) => false
  }
}

// ## Blanks

// The label that the blank was used for.
pub spec fn State.owner_of(self, blank: BlankId) -> LabelId? { @blanks.row(blank) }

// The blank that a label is finished on, or was sent for.
pub spec fn State.blank_of(self, label: LabelId) -> BlankId? {
  if @label_at(label.batch, label.number)?.outcome is some(:done(blank) | :kept(blank)) {
    return blank
  }

  batch = try @batch_at(label.batch)
  if batch.current() == label.number { batch.blank() } else { none }
}

// Whether the report lets the batch's current label be sent for this blank.
spec fn State.may_print(self, name: BatchName, blank: BlankId, report: Report) -> Bool {
  is_offered(report, blank) and match @stage_of(name) {
    some(:waiting) => @halt_of(name) is none and @owner_of(blank) is none
    some(:sent(sent_for)) =>
      sent_for == blank and is_untouched(report, blank) and @halt_of(name) != :canceled
    else => false
  }
}

// Whether each blank that had been used still belongs to the same label.
spec fn State.keeps_blanks_of(self, earlier: State) -> Bool {
  every blank: BlankId {
    if earlier.owner_of(blank) is some(owner) { @owner_of(blank) == owner }
  }
}

// ## The line

// Whether the batch has labels left, and either has sent one or is free to.
spec fn State.is_queued(self, name: BatchName) -> Bool {
  @batch_at(name) is some(batch)
    and batch.done + batch.kept < batch.size
    and (batch.stage is :sent(_) or (batch.stage is :waiting and batch.halt is none))
}

pub spec fn State.has_sent(self, name: BatchName) -> Bool { @stage_of(name) is some(:sent(_)) }

// Whether the batch is the one to work on. A sent label comes first, and then the earliest turn.
spec fn State.is_first(self, name: BatchName) -> Bool {
  @is_queued(name) and every other: BatchName {
    if @has_sent(name) != @has_sent(other) {
      @has_sent(name)
    } else {
      not @is_queued(other) or @turn_of(name) <= @turn_of(other)
    }
  }
}

spec fn State.turn_of(self, name: BatchName) -> Int { @batches.row(name)?.turn else 0 }

spec fn State.is_listed(self, name: BatchName) -> Bool { @batch_at(name)?.is_unfinished() == true }

// Whether the batch is queued, and ahead of every other that BATCHES lists.
pub spec fn State.leads(self, name: BatchName) -> Bool {
  @is_queued(name) and every other: BatchName {
    if other != name and @is_listed(other) { @turn_of(name) < @turn_of(other) }
  }
}

// Whether no two listed batches share a turn, and the next to be given comes after them all.
pub spec fn State.has_sound_turns(self) -> Bool {
  (every name: BatchName {
    if @is_listed(name) { @turn_of(name) <= @turns_given }
  })
    and every name: BatchName {
      every other: BatchName {
        if other != name and @is_listed(name) and @is_listed(other) {
          @turn_of(name) != @turn_of(other)
        }
      }
    }
}

// Whether the batch that led still does, unless it has left the line.
spec fn State.keeps_lead_of(self, earlier: State) -> Bool {
  if earlier.has_sound_turns() {
    @has_sound_turns() and every name: BatchName {
      if earlier.leads(name) and @is_queued(name) { @leads(name) }
    }
  }
}

// ## What always holds

// What's true of the stored data at all times.
pub spec fn State.is_valid(self) -> Bool {
  (every name: BatchName { @is_whole(name) })
    and (every name: BatchName { @owns_current_blank(name) })
    and every name: BatchName {
      every number: LabelNumber { @owns_final_blank(name, number) }
    }
}

// Whether the batch has a label for each of its numbers and no others, and just those that are
// behind its current one are finished.
pub spec fn State.is_whole(self, name: BatchName) -> Bool {
  every number: LabelNumber {
    (@label_at(name, number) is not none) == (number <= (@batch_at(name)?.size else 0))
      and (@label_at(name, number)?.outcome is not none)
        == (number <= (@batch_at(name)?.finished() else 0))
  }
}

spec fn State.owns_current_blank(self, name: BatchName) -> Bool {
  if @batch_at(name) is some(batch) and batch.blank() is some(blank) {
    @owner_of(blank) is some(owner) and owner.batch == name and owner.number == batch.finished() + 1
  }
}

spec fn State.owns_final_blank(self, name: BatchName, number: LabelNumber) -> Bool {
  if @label_at(name, number)?.outcome is some(:done(blank) | :kept(blank)) {
    @owner_of(blank) == LabelId { batch: name, number }
  }
}
