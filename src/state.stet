// The stored data: its tables, and the ways to read and write their rows. The parts in state/ have
// the changes to it, the rules that every change follows, and the terms that the claims use.
part state/changes, state/printing, state/older_data, state/safeguards, state/terms, proofs/state

import server/saved_state
import server/store
import /share/label { BatchName, BlankId, Job, LabelNumber, LabelText }
import /share/message { Report }
import ./batch { Batch, Control, Halt, Stage, Standing, Step, Verdict }
import ./rejection { Rejection }

// How a label was finished, and on which blank.
pub type Outcome = done(BlankId) | kept(BlankId)

pub data Label { text: LabelText, outcome: Outcome? = none }

// Names one label.
pub data LabelId { batch: BatchName, number: LabelNumber }

type Cause =
  | report(Report)
  | bad_replies(about: BlankId)
  | verdict(number: LabelNumber, blank: BlankId, verdict: Verdict)
  | control(Control)

// The queued batches make up the *line*, and are printed in the order of their turns. A rush can
// make a turn negative.
pub data Entry { turn: Int, batch: Batch }

// The line is sorted by rank, and then by turn. A batch whose label is sent comes first, since the
// printer's next report is about that label, and no other may take its blank.
type Rank = label_sent | label_waiting

fn Entry.rank(self) -> Rank {
  if @batch.stage is :sent(_) { :label_sent } else { :label_waiting }
}

data EntryIndexes {
  line: store.Index<(Int, Int)>,
  unfinished: store.Index<Int>,
  blank: store.Index<BlankId>,  // Only state/older_data.stet needs this.
}

EntryIndexes is store.Indexes<BatchName, Entry> {
  fn add_keys(edit self, _name: BatchName, entry: Entry) {
    if entry.batch.is_queued() { @line.add_unique((Int(entry.rank()), entry.turn)) }
    if entry.batch.is_unfinished() { @unfinished.add_unique(entry.turn) }
    if entry.batch.blank() is some(blank) { @blank.add(blank) }
  }
}

pub type State {
  batches: store.Table<BatchName, Entry, store.InMemory, EntryIndexes> = store.Table(),
  // Nothing is ever removed, so the labels are kept on disk.
  labels: store.Table<(BatchName, LabelNumber), Label, store.OnDisk, LabelIndexes> = store.Table(),
  // Each blank that a label has been sent for, and that label, its *owner*. A blank is used for
  // good, so a label never stops twice on the same one, and a verdict names just one stop.
  blanks: store.Table<BlankId, LabelId, store.OnDisk> = store.Table(),
  turns_given: Int = 0,
  // Why the latest batch to move did so. It's only here so that the rules can see it.
  causes: store.Table<BatchName, Cause, store.Unsaved> = store.Table(),
}

pub State is store.Tables

pub const database = saved_state.Database<State>.new()

pub fn State.new() -> State { State {} }

// ## Reading

pub fn State.batch(self, name: BatchName) -> Batch {
  @batches.get(name)?.batch else fail Rejection.missing
}

pub fn State.standing_of(self, name: BatchName) -> Standing? {
  @batches.get(name)?.batch.standing()
}

pub fn State.labels_of(self, name: BatchName) -> List<Label> {
  claim if @is_whole(name) {
    result.size == (@batch_at(name)?.size else 0)
      and every index, label in result { @label_at(name, index + 1) == label }
  }

  rows = @labels.all().under(name).to_list()
  spec keys = rows.map(row => row.0)
  spec size = @batch_at(name)?.size else 0
  prove every key in keys { key.0 == name and @label_at(name, key.1) is not none }

  prove every number: LabelNumber {
    if @label_at(name, number) is not none { keys.has((name, number)) }
  }

  prove if @is_whole(name) {
    keys.size == size and every i, key in keys { key.1 == i + 1 }
  } by {
    keys_count_up(keys, name, size)
  }

  rows.map(row => row.1)
}

pub data Named { name: BatchName, batch: Batch }

// Returns the batches that are queued, stopped or held, in the order of their turns.
pub fn State.unfinished(self) -> List<Named> {
  claim every name: BatchName {
    if @leads(name) { result.first()?.name == name }
  }

  claim every i in 1..result.size { @turn_of(result[i - 1].name) <= @turn_of(result[i].name) }

  @batches
    .all_by(it => it.unfinished)
    .to_list()
    .map(((name, entry)) => Named { name, batch: entry.batch })
}

// ## Writing

// A batch that comes back into line joins its end, so that it doesn't cut into one that's being
// printed. Any other keeps its turn.
fn State.put_batch(edit self, name: BatchName, take batch: Batch, take cause: Cause) {
  before = @batches.get(name) else panic("the batch was just read")
  turn = if batch.is_queued() and not before.batch.is_queued() { @next_turn() } else { before.turn }
  @batches.put(name, Entry { turn, batch })
  @note_cause(name, cause)
}

fn State.finish_label(edit self, name: BatchName, number: LabelNumber, outcome: Outcome) {
  is_there = @labels.update((name, number), label => { label.outcome = outcome })
  if not is_there { panic("a batch has all of its labels") }
}

fn State.note_cause(edit self, name: BatchName, take cause: Cause) {
  @causes.clear()
  @causes.put(name, cause)
}

fn State.next_turn(edit self) -> Int {
  @turns_given += 1
  @turns_given
}
