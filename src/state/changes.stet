// The changes that technicians ask for.
part of state

// This also bounds the reply to BATCHES.
const max_unfinished_batches = 10_000

pub type Submitted = accepted | repeated

// A batch is known by its name, so it's safe to send one again if the reply was lost.
pub fn State.submit(edit self, name: BatchName, texts: [LabelText]) -> Submitted {
  // **An accepted batch is saved whole,** with the texts that were sent, in order.
  claim if succeeds and result is :accepted {
    (old self).batch_at(name) is none
      and @batch_at(name) is some(batch)
      and batch.size == texts.size
      and batch.done == 0
      and batch.kept == 0
      and batch.stage is :waiting
      and every index, text in texts { @label_at(name, index + 1) == Label { text } }
  }

  claim @batches.differs_only_at(old @batches, name) and identical(@blanks, old @blanks)
  claim every other: BatchName {
    every number: LabelNumber {
      if other != name or number > texts.size {
        @label_at(other, number) == (old self).label_at(other, number)
      }
    }
  }

  // **Sending it again changes nothing,** so it isn't printed again. Nor does a refusal.
  claim if fails or result is :repeated { identical(self, old self) }
  claim if (old self).batch_at(name) is not none and (old self).is_whole(name) {
    succeeds == (old self).has_texts(name, texts) and if succeeds { result is :repeated }
  }

  // A new batch is only refused for its size, or because too many are unfinished.
  claim if (old self).batch_at(name) is none and 1 <= texts.size <= 10_000 {
    (succeeds and result is :accepted) or fails Rejection.full
  }

  claim @keeps_lead_of(old self)
  claim if (old self).is_valid() { @is_valid() }

  size = LabelNumber.of(texts.size) else fail Rejection.size
  if @batches.has(name) {
    if @labels_of(name).map(label => label.text) != texts { fail Rejection.conflict }
    return :repeated
  }

  if @batches.all_by(it => it.unfinished).count() >= max_unfinished_batches { fail Rejection.full }
  @batches.insert(name, Entry { turn: @next_turn(), batch: Batch(size) })
  for index, text in texts { @labels.insert((name, index + 1), Label { text }) }
  :accepted
}

pub fn State.resolve(
  edit self,
  name: BatchName,
  number: LabelNumber,
  blank: BlankId,
  verdict: Verdict,
) -> Batch {
  // A verdict is taken exactly when it names the label and the blank that the batch is stopped at,
  // unless a cancel has already answered for that stop.
  claim succeeds
    == ((old self).batch_at(name) is some(was)
      and was.halt != :canceled
      and was.current() == number
      and was.stage is :stopped(at, _)
      and at == blank)
  claim if fails { identical(self, old self) }
  claim if succeeds {
    @batch_at(name) == result
      and result.stage is :waiting
      and @batches.differs_only_at(old @batches, name)
  }

  // A label that's kept is saved as that, and one that's to be reprinted stays unfinished.
  claim if succeeds and verdict is :keep {
    @label_at(name, number)?.outcome == :kept(blank)
      and @labels.differs_only_at(old @labels, (name, number))
  } else {
    identical(@labels, old @labels)
  }

  claim @keeps_blanks_of(old self)
  claim @keeps_lead_of(old self)
  claim if (old self).is_valid() { @is_valid() }

  var batch = @batch(name)
  if not batch.resolve(number, blank, verdict) { fail Rejection.stale }
  if verdict is :keep { @finish_label(name, number, :kept(blank)) }
  @record_older_blank(blank, LabelId { batch: name, number })
  @put_batch(name, batch, :verdict(number, blank, verdict))
  batch
}

// Returns the batch as that leaves it.
pub fn State.control(edit self, name: BatchName, control: Control) -> Batch {
  // **A cancel is final.** Only another kind of request after one is refused, unless the batch has
  // finished.
  claim match (old self).batch_at(name) {
    none => fails Rejection.missing
    some(was) if was.finished() == was.size => succeeds and result == was
    some(was) if was.halt == :canceled and control is not :cancel => fails Rejection.canceled
    some(was) => succeeds and is_asked_for(was.halt, result.halt, control)
  }

  // **It moves no label, and frees no blank.** A refusal or a repeat changes nothing at all.
  claim identical(@labels, old @labels) and identical(@blanks, old @blanks)
  claim if succeeds
      and (old self).batch_at(name) is some(was)
      and (result != was or (control is :rush and (old self).is_queued(name))) {
    result.size == was.size
      and result.done == was.done
      and result.kept == was.kept
      and result.stage == was.stage
      and @batch_at(name) == result
      and @batches.differs_only_at(old @batches, name)
  } else {
    identical(self, old self)
  }

  // **A rush puts a queued batch ahead of all others,** and changes nothing if it's there already.
  // The others keep their turns, by the claim above.
  claim if control is :rush and (old self).leads(name) { identical(self, old self) }
  claim if succeeds and control is :rush and (old self).is_queued(name) {
    if (old self).has_sound_turns() { @has_sound_turns() and @leads(name) }
  } else {
    @keeps_lead_of(old self)
  }

  claim if (old self).is_valid() { @is_valid() }

  before = @batch(name)
  var batch = before
  if not batch.control(control) { fail Rejection.canceled }
  if batch != before { @put_batch(name, batch, :control(control)) }
  if control is :rush and batch.is_queued() { @move_to_front(name) }
  batch
}

// It passes the stopped and held batches too, so that BATCHES lists it first.
fn State.move_to_front(edit self, name: BatchName) {
  claim if (old self).leads(name) { identical(self, old self) }
  claim if (old self).is_queued(name) and (old self).has_sound_turns() {
    @has_sound_turns() and @leads(name)
  }

  (first, front) = @batches.all_by(it => it.unfinished).limit(1).to_list().first()
    else panic("a queued batch is unfinished")
  if first == name { return }
  _ = @batches.update(name, entry => { entry.turn = front.turn - 1 })
  @note_cause(name, :control(:rush))
}
