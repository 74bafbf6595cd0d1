// The stored data, and the changes to it. safeguards.stet has the rules that every change follows.
part safeguards, proofs/state

import server/saved_state
import server/store
import /share/label { BatchName, BlankId, Job, LabelNumber, LabelText }
import /share/message { Report }
import ./batch { Batch, Control, Halt, Stage, Standing, Step, Verdict }
import ./rejection { Rejection }

// This also bounds the reply to BATCHES.
const max_unfinished_batches = 10_000

// How a label was finished, and on which blank.
pub type Outcome = done(BlankId) | kept(BlankId)

pub data Label { text: LabelText, outcome: Outcome? = none }
data LabelIndexes { blank: store.Index<BlankId> }

LabelIndexes is store.Indexes<(BatchName, LabelNumber), Label> {
  fn add_keys(edit self, _key: (BatchName, LabelNumber), label: Label) {
    if label.blank() is some(blank) { @blank.add(blank) }
  }
}

// The blank that it was finished on.
fn Label.blank(self) -> BlankId? {
  match try @outcome {
    :done(blank) | :kept(blank) => blank
  }
}

// Names one label.
pub data LabelId { batch: BatchName, number: LabelNumber }

type Cause =
  | report(Report)
  | bad_replies(about: BlankId)
  | verdict(number: LabelNumber, blank: BlankId, verdict: Verdict)
  | control(Control)

// The queued batches make up the *line*, and are printed in the order of their turns. A rush can
// make a turn negative.
pub data Entry { turn: Int, batch: Batch }

data EntryIndexes {
  line: store.Index<(Int, Int)>,
  unfinished: store.Index<Int>,
  blank: store.Index<BlankId>,
}

EntryIndexes is store.Indexes<BatchName, Entry> {
  fn add_keys(edit self, _name: BatchName, entry: Entry) {
    rank = if entry.batch.stage is :sent(_) { 0 } else { 1 }
    if entry.batch.is_queued() { @line.add_unique((rank, entry.turn)) }
    if entry.batch.is_unfinished() { @unfinished.add_unique(entry.turn) }
    if entry.batch.blank() is some(blank) { @blank.add(blank) }
  }
}

pub type State {
  batches: store.Table<BatchName, Entry, store.InMemory, EntryIndexes> = store.Table(),
  // Nothing is ever removed, so the labels are kept on disk.
  labels: store.Table<(BatchName, LabelNumber), Label, store.OnDisk, LabelIndexes> = store.Table(),
  // Each blank that a label has been sent for, and that label, its *owner*. A blank is used for
  // good, so a label never stops twice on the same one, and a verdict names just one stop.
  blanks: store.Table<BlankId, LabelId, store.OnDisk> = store.Table(),
  turns_given: Int = 0,
  // Why the latest batch to move did so. It's only here so that the rules can see it.
  causes: store.Table<BatchName, Cause, store.Unsaved> = store.Table(),
}

pub State is store.Tables

pub const database = saved_state.Database<State>.new()

pub fn State.new() -> State { State {} }

pub fn State.batch(self, name: BatchName) -> Batch {
  @batches.get(name)?.batch else fail Rejection.missing
}

pub fn State.standing_of(self, name: BatchName) -> Standing? {
  @batches.get(name)?.batch.standing()
}

pub fn State.labels_of(self, name: BatchName) -> List<Label> {
  claim if @is_whole(name) {
    result.size == (@batch_at(name)?.size else 0)
      and every index, label in result { @label_at(name, index + 1) == label }
  }

  rows = @labels.all().under(name).to_list()
  spec keys = rows.map(row => row.0)
  spec size = @batch_at(name)?.size else 0
  prove every key in keys { key.0 == name and @label_at(name, key.1) is not none }

  prove every number: LabelNumber {
    if @label_at(name, number) is not none { keys.has((name, number)) }
  }

  prove if @is_whole(name) {
    keys.size == size and every i, key in keys { key.1 == i + 1 }
  } by {
    keys_count_up(keys, name, size)
  }

  rows.map(row => row.1)
}

pub data Named { name: BatchName, batch: Batch }

// Returns the batches that are queued, stopped or held, in the order of their turns.
pub fn State.unfinished(self) -> List<Named> {
  claim every name: BatchName {
    if @leads(name) { result.first()?.name == name }
  }

  claim every i in 1..result.size { @turn_of(result[i - 1].name) <= @turn_of(result[i].name) }

  @batches
    .all_by(it => it.unfinished)
    .to_list()
    .map(((name, entry)) => Named { name, batch: entry.batch })
}

pub type Submitted = accepted | repeated

// A batch is known by its name, so it's safe to send one again if the reply was lost.
pub fn State.submit(edit self, name: BatchName, texts: [LabelText]) -> Submitted {
  // **An accepted batch is saved whole,** with the texts that were sent, in order.
  claim if succeeds and result is :accepted {
    (old self).batch_at(name) is none
      and @batch_at(name) is some(batch)
      and batch.size == texts.size
      and batch.done == 0
      and batch.kept == 0
      and batch.stage is :waiting
      and every index, text in texts { @label_at(name, index + 1) == Label { text } }
  }

  claim @batches.differs_only_at(old @batches, name) and identical(@blanks, old @blanks)
  claim every other: BatchName {
    every number: LabelNumber {
      if other != name or number > texts.size {
        @label_at(other, number) == (old self).label_at(other, number)
      }
    }
  }

  // **Sending it again changes nothing,** so it isn't printed again. Nor does a refusal.
  claim if fails or result is :repeated { identical(self, old self) }
  claim if (old self).batch_at(name) is not none and (old self).is_whole(name) {
    succeeds == (old self).has_texts(name, texts) and if succeeds { result is :repeated }
  }

  // A new batch is only refused for its size, or because too many are unfinished.
  claim if (old self).batch_at(name) is none and 1 <= texts.size <= 10_000 {
    (succeeds and result is :accepted) or fails Rejection.full
  }

  claim @keeps_lead_of(old self)
  claim if (old self).is_valid() { @is_valid() }

  size = LabelNumber.of(texts.size) else fail Rejection.size
  if @batches.has(name) {
    if @labels_of(name).map(label => label.text) != texts { fail Rejection.conflict }
    return :repeated
  }

  if @batches.all_by(it => it.unfinished).count() >= max_unfinished_batches { fail Rejection.full }
  @batches.insert(name, Entry { turn: @next_turn(), batch: Batch(size) })
  for index, text in texts { @labels.insert((name, index + 1), Label { text }) }
  :accepted
}

pub fn State.resolve(
  edit self,
  name: BatchName,
  number: LabelNumber,
  blank: BlankId,
  verdict: Verdict,
) -> Batch {
  // A verdict is taken exactly when it names the label and the blank that the batch is stopped at,
  // unless a cancel has already answered for that stop.
  claim succeeds
    == ((old self).batch_at(name) is some(was)
      and was.halt != :canceled
      and was.current() == number
      and was.stage is :stopped(at, _)
      and at == blank)
  claim if fails { identical(self, old self) }
  claim if succeeds {
    @batch_at(name) == result
      and result.stage is :waiting
      and @batches.differs_only_at(old @batches, name)
  }

  // A label that's kept is saved as that, and one that's to be reprinted stays unfinished.
  claim if succeeds and verdict is :keep {
    @label_at(name, number)?.outcome == :kept(blank)
      and @labels.differs_only_at(old @labels, (name, number))
  } else {
    identical(@labels, old @labels)
  }

  claim @keeps_blanks_of(old self)
  claim @keeps_lead_of(old self)
  claim if (old self).is_valid() { @is_valid() }

  var batch = @batch(name)
  if not batch.resolve(number, blank, verdict) { fail Rejection.stale }
  if verdict is :keep { @finish_label(name, number, :kept(blank)) }

  // If the stop is older than the table of blanks, only the batch has remembered this one.
  if not @blanks.has(blank) { @blanks.insert(blank, LabelId { batch: name, number }) }
  @put_batch(name, batch, :verdict(number, blank, verdict))
  batch
}

// Returns the batch as that leaves it.
pub fn State.control(edit self, name: BatchName, control: Control) -> Batch {
  // **A cancel is final.** Only another kind of request after one is refused, unless the batch has
  // finished.
  claim match (old self).batch_at(name) {
    none => fails Rejection.missing
    some(was) if was.finished() == was.size => succeeds and result == was
    some(was) if was.halt == :canceled and control is not :cancel => fails Rejection.canceled
    some(was) => succeeds and is_asked_for(was.halt, result.halt, control)
  }

  // **It moves no label, and frees no blank.** A refusal or a repeat changes nothing at all.
  claim identical(@labels, old @labels) and identical(@blanks, old @blanks)
  claim if succeeds
      and (old self).batch_at(name) is some(was)
      and (result != was or (control is :rush and (old self).is_queued(name))) {
    result.size == was.size
      and result.done == was.done
      and result.kept == was.kept
      and result.stage == was.stage
      and @batch_at(name) == result
      and @batches.differs_only_at(old @batches, name)
  } else {
    identical(self, old self)
  }

  // **A rush puts a queued batch ahead of all others,** and changes nothing if it's there already.
  // The others keep their turns, by the claim above.
  claim if control is :rush and (old self).leads(name) { identical(self, old self) }
  claim if succeeds and control is :rush and (old self).is_queued(name) {
    if (old self).has_sound_turns() { @has_sound_turns() and @leads(name) }
  } else {
    @keeps_lead_of(old self)
  }

  claim if (old self).is_valid() { @is_valid() }

  before = @batch(name)
  var batch = before
  if not batch.control(control) { fail Rejection.canceled }
  if batch != before { @put_batch(name, batch, :control(control)) }
  if control is :rush and batch.is_queued() { @move_to_front(name) }
  batch
}

// It passes the stopped and held batches too, so that BATCHES lists it first.
fn State.move_to_front(edit self, name: BatchName) {
  claim if (old self).leads(name) { identical(self, old self) }
  claim if (old self).is_queued(name) and (old self).has_sound_turns() {
    @has_sound_turns() and @leads(name)
  }

  (first, front) = @batches.all_by(it => it.unfinished).limit(1).to_list().first()
    else panic("a queued batch is unfinished")
  if first == name { return }
  _ = @batches.update(name, entry => { entry.turn = front.turn - 1 })
  @note_cause(name, :control(:rush))
}

// A batch that comes back into line joins its end, so that it doesn't cut into one that's being
// printed. Any other keeps its turn.
fn State.put_batch(edit self, name: BatchName, batch: Batch, take cause: Cause) {
  before = @batches.get(name) else panic("the batch was just read")
  turn = if batch.is_queued() and not before.batch.is_queued() { @next_turn() } else { before.turn }
  @batches.put(name, Entry { turn, batch })
  @note_cause(name, cause)
}

fn State.finish_label(edit self, name: BatchName, number: LabelNumber, outcome: Outcome) {
  is_there = @labels.update((name, number), label => { label.outcome = outcome })
  if not is_there { panic("a batch has all of its labels") }
}

fn State.note_cause(edit self, name: BatchName, take cause: Cause) {
  @causes.clear()
  @causes.put(name, cause)
}

fn State.next_turn(edit self) -> Int {
  @turns_given += 1
  @turns_given
}

// ## Printing

// A batch whose label is sent comes first, whatever its turn, until `hear` or `give_up` settles it.
// The printer's next report is about that label, and no other may take its blank. A batch whose
// label is waiting may be passed, or taken out of line, at any time.
pub fn State.first_in_line(self) -> Named? {
  claim if result is some(first) {
    @batch_at(first.name) == first.batch and @is_first(first.name)
  } else {
    every name: BatchName { not @is_queued(name) }
  }

  (name, entry) = try @batches.all_by(it => it.line).limit(1).to_list().first()
  Named { name, batch: entry.batch }
}

// A label, and what the printer's report meant for it.
pub data Heard { job: Job, step: Step }

// Acts on the printer's latest report, for the first label in line. The line can be empty if a
// technician has just emptied it, or the caller's previous change seemed to fail but was saved.
pub fn State.hear(edit self, report: Report) -> Heard? {
  // **Labels go in order.** The job is the first batch's current label, with its saved text.
  claim if result is some(Heard { job, .. }) {
    (old self).is_first(job.batch)
      and (old self).batch_at(job.batch)?.current() == job.number
      and (old self).label_at(job.batch, job.number)?.text == job.text
      and @batches.differs_only_at(old @batches, job.batch)
      and @labels.differs_only_at(old @labels, (job.batch, job.number))
  } else {
    identical(self, old self) and every name: BatchName { not @is_queued(name) }
  }

  claim every name: BatchName {
    @batch_at(name)?.size == (old self).batch_at(name)?.size
      and @halt_of(name) == (old self).halt_of(name)
  }

  // **The blank is saved before the label is sent.** It's either unused, or the one that this label
  // was sent for, which the printer says is unprinted. The report never says that it's printed on.
  claim if result is some(Heard { job, step: :print(blank) }) {
    (old self).may_print(job.batch, blank, report) and @stage_of(job.batch) == :sent(blank)
  }

  claim if result is some(Heard { job, step }) and (old self).is_valid() {
    every blank: BlankId {
      if (old self).may_print(job.batch, blank, report) { step == :print(blank) }
    }
  }

  claim if result is some(Heard { job, step }) and @stage_of(job.batch) is some(:sent(blank)) {
    step == :print(blank) or (old self).stage_of(job.batch) == :sent(blank)
  }

  // **Done takes evidence.** The label is saved as done on a blank exactly when it was sent for
  // that blank, and the printer vouches for it there.
  claim if result is some(Heard { job, step }) {
    if (old self).stage_of(job.batch) is some(:sent(blank)) and vouches(report, job, blank) {
      step == :done(blank)
        and @label_at(job.batch, job.number) == Label { text: job.text, outcome: :done(blank) }
    } else {
      step is not :done(_) and identical(@labels, old @labels)
    }
  }

  // **Canceled takes evidence too.** A label that was sent is saved as canceled exactly when that
  // was asked for, and the printer says that its blank is unprinted and still loaded.
  claim if result is some(Heard { job, step }) {
    if (old self).stage_of(job.batch) is some(:sent(blank))
        and (old self).halt_of(job.batch) == :canceled
        and is_untouched(report, blank) {
      step is :canceled and @stage_of(job.batch) == :unprinted(blank)
    } else {
      step is not :canceled
    }
  }

  // **Any other report on its blank stops the batch.**
  claim if result is some(Heard { job, step }) and step is not :print(_) | :done(_) | :canceled {
    if (old self).stage_of(job.batch) is some(:sent(blank)) and report.about == blank {
      step is :stop(doubt) and @stage_of(job.batch) == :stopped(blank, doubt)
    } else {
      identical(self, old self)
    }
  }

  claim @keeps_blanks_of(old self)
  claim @keeps_lead_of(old self)
  claim if (old self).is_valid() { @is_valid() }

  Named { name, batch: before } = try @first_in_line()
  number = before.current() else panic("a queued batch is unfinished")
  label = @labels.get((name, number)) else panic("a batch has all of its labels")
  job = Job { batch: name, number, text: label.text }

  var batch = before
  step = batch.hear(job, report)
  if before.stage is :waiting and step is :print(blank) {
    if @is_used(blank) { return Heard { job, step: :used_blank } }
    @blanks.insert(blank, LabelId { batch: name, number })
  }

  if batch != before {
    _ = @batches.update(name, entry => { entry.batch = batch })
    @note_cause(name, :report(report))
  }

  if step is :done(blank) { @finish_label(name, number, :done(blank)) }
  Heard { job, step }
}

// Stops the first batch in line, if its label was sent for this blank. Returns that label.
pub fn State.give_up(edit self, blank: BlankId) -> LabelId? {
  // **The batch stops, and so leaves the line.** Its label keeps its blank.
  claim if result is some(label) {
    (old self).is_first(label.batch)
      and (old self).stage_of(label.batch) == :sent(blank)
      and @stage_of(label.batch) == :stopped(blank, :bad_report)
      and @batch_at(label.batch)?.current() == label.number
      and @batches.differs_only_at(old @batches, label.batch)
  } else {
    identical(self, old self)
  }

  claim (result is not none) == ((old self).first_in_line()?.batch.stage == :sent(blank))

  // **Bad replies finish no label, and free no blank.**
  claim identical(@labels, old @labels) and identical(@blanks, old @blanks)
  claim @keeps_lead_of(old self)
  claim if (old self).is_valid() { @is_valid() }

  Named { name, batch: before } = try @first_in_line()
  number = before.current() else panic("a queued batch is unfinished")
  var batch = before
  if not batch.give_up(blank) { return none }
  _ = @batches.update(name, entry => { entry.batch = batch })
  @note_cause(name, :bad_replies(blank))
  LabelId { batch: name, number }
}

// A blank that was used before the table of blanks existed only shows in a batch or a label. The
// rows are tested again because a proof doesn't know what an index on disk holds.
fn State.is_used(self, blank: BlankId) -> Bool {
  claim if @owner_of(blank) is not none { result } else if @is_valid() { not result }

  @blanks.has(blank)
    or @batches
      .all_with_key(it => it.blank, blank)
      .to_list()
      .any(row => row.1.batch.blank() == blank)
    or @labels.all_with_key(it => it.blank, blank).to_list().any(row => row.1.blank() == blank)
}

// ## Terms for the claims

pub spec fn State.batch_at(self, name: BatchName) -> Batch? { @batches.row(name)?.batch }

pub spec fn State.stage_of(self, name: BatchName) -> Stage? { @batch_at(name)?.stage }

pub spec fn State.halt_of(self, name: BatchName) -> Halt? { @batch_at(name)?.halt }

pub spec fn State.label_at(self, name: BatchName, number: LabelNumber) -> Label? {
  @labels.row((name, number))
}

// Whether LABELS shows it as canceled. Its batch's cancel has taken effect, and it's neither
// finished nor unclear.
pub spec fn State.is_canceled(self, label: LabelId) -> Bool {
  @batch_at(label.batch) is some(batch) and batch.halt == :canceled and match batch.stage {
    :waiting | :unprinted(_) => label.number > batch.done + batch.kept
    :stopped(_, _) => label.number > batch.done + batch.kept + 1
    :sent(_) => false
  }
}

// Whether the report lets the batch's current label be sent for this blank.
spec fn State.may_print(self, name: BatchName, blank: BlankId, report: Report) -> Bool {
  is_offered(report, blank) and match @stage_of(name) {
    some(:waiting) => @halt_of(name) is none and @owner_of(blank) is none
    some(:sent(sent_for)) =>
      sent_for == blank and is_untouched(report, blank) and @halt_of(name) != :canceled
    else => false
  }
}

// Whether each blank that had been used still belongs to the same label.
spec fn State.keeps_blanks_of(self, earlier: State) -> Bool {
  every blank: BlankId {
    if earlier.owner_of(blank) is some(owner) { @owner_of(blank) == owner }
  }
}

// Whether the batch has labels left, and either has sent one or is free to.
spec fn State.is_queued(self, name: BatchName) -> Bool {
  @batch_at(name) is some(batch)
    and batch.done + batch.kept < batch.size
    and (batch.stage is :sent(_) or (batch.stage is :waiting and batch.halt is none))
}

pub spec fn State.has_sent(self, name: BatchName) -> Bool { @stage_of(name) is some(:sent(_)) }

// Whether the batch is the one to work on. A sent label comes first, and then the earliest turn.
spec fn State.is_first(self, name: BatchName) -> Bool {
  @is_queued(name) and every other: BatchName {
    if @has_sent(name) != @has_sent(other) {
      @has_sent(name)
    } else {
      not @is_queued(other) or @turn_of(name) <= @turn_of(other)
    }
  }
}

spec fn State.turn_of(self, name: BatchName) -> Int { @batches.row(name)?.turn else 0 }

spec fn State.is_listed(self, name: BatchName) -> Bool { @batch_at(name)?.is_unfinished() == true }

// Whether the batch is queued, and ahead of every other that BATCHES lists.
pub spec fn State.leads(self, name: BatchName) -> Bool {
  @is_queued(name) and every other: BatchName {
    if other != name and @is_listed(other) { @turn_of(name) < @turn_of(other) }
  }
}

// Whether no two listed batches share a turn, and the next to be given comes after them all.
pub spec fn State.has_sound_turns(self) -> Bool {
  (every name: BatchName {
    if @is_listed(name) { @turn_of(name) <= @turns_given }
  })
    and every name: BatchName {
      every other: BatchName {
        if other != name and @is_listed(name) and @is_listed(other) {
          @turn_of(name) != @turn_of(other)
        }
      }
    }
}

// Whether the batch that led still does, unless it has left the line.
spec fn State.keeps_lead_of(self, earlier: State) -> Bool {
  if earlier.has_sound_turns() {
    @has_sound_turns() and every name: BatchName {
      if earlier.leads(name) and @is_queued(name) { @leads(name) }
    }
  }
}

// Whether the batch has a label for each of its numbers and no others, and just those that are
// behind its current one are finished.
pub spec fn State.is_whole(self, name: BatchName) -> Bool {
  every number: LabelNumber {
    (@label_at(name, number) is not none) == (number <= (@batch_at(name)?.size else 0))
      and (@label_at(name, number)?.outcome is not none)
        == (number <= (@batch_at(name)?.finished() else 0))
  }
}

pub spec fn State.has_texts(self, name: BatchName, texts: [LabelText]) -> Bool {
  @batch_at(name)?.size == texts.size
    and every index, text in texts { @label_at(name, index + 1)?.text == text }
}
