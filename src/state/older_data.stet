// The care for data from before there was a table of blanks. There, a used blank only shows in the
// batch that's at it, or in the label that was finished on it. So both tables have a `blank` index.
part of state

data LabelIndexes { blank: store.Index<BlankId> }

LabelIndexes is store.Indexes<(BatchName, LabelNumber), Label> {
  fn add_keys(edit self, _key: (BatchName, LabelNumber), label: Label) {
    if label.blank() is some(blank) { @blank.add(blank) }
  }
}

// The blank that it was finished on.
fn Label.blank(self) -> BlankId? {
  match try @outcome {
    :done(blank) | :kept(blank) => blank
  }
}

// Whether a batch or a label shows that the blank is used. The rows are tested again because a
// proof doesn't know what an index on disk holds.
fn State.older_data_shows(self, blank: BlankId) -> Bool {
  @batches.all_with_key(it => it.blank, blank).to_list().any(row => row.1.batch.blank() == blank)
    or @labels.all_with_key(it => it.blank, blank).to_list().any(row => row.1.blank() == blank)
}

// After a REPRINT, neither the batch nor the label shows the blank that they stopped on. So if the
// stop is older than the table of blanks, a verdict has to add it there.
fn State.record_older_blank(edit self, blank: BlankId, take owner: LabelId) {
  if not @blanks.has(blank) { @blanks.insert(blank, owner) }
}
