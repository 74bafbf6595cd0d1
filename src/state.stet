// The stored data, and the rules that every change to it has to follow.
import server/saved_state
import server/store
import /share/label { BatchName, LabelNumber, LabelText }
import ./batch { Batch }
import ./rejection { Rejection }

pub data Label { text: LabelText }

pub type State {
  batches: store.Table<BatchName, Batch> = store.Table(),
  // Nothing is ever removed, so the labels are kept on disk.
  labels: store.Table<(BatchName, LabelNumber), Label, store.OnDisk> = store.Table(),
}

pub State is store.Tables

pub const database = saved_state.Database<State>.new()

pub State is saved_state.Stored {
  // This runs after every change, and nothing is saved if a rule is broken.
  fn rules(before: State, after: State, edit tx: saved_state.Tx) {
    texts_are_fixed = after.labels.all_changes(
      before.labels,
      (_, was, now) => was is none or was?.text == now?.text,
    )
    tx.guard_rule("a label is never removed or reworded", texts_are_fixed)
  }
}

pub fn State.batch(self, name: BatchName) -> Batch {
  @batches.get(name) else fail Rejection.missing
}

pub fn State.labels_of(self, name: BatchName) -> List<Label> { @labels.all().under(name).values() }

pub type Submitted = accepted | repeated

// A batch is known by its name, so it's safe to send one again if the reply was lost.
pub fn State.submit(edit self, name: BatchName, texts: [LabelText]) -> Submitted {
  size = LabelNumber.of(texts.size) else fail Rejection.size
  if @batches.has(name) {
    if @labels_of(name).map(label => label.text) != texts { fail Rejection.conflict }
    return :repeated
  }

  @batches.insert(name, Batch(size))
  for index, text in texts { @labels.insert((name, index + 1), Label { text }) }
  :accepted
}
