// The wording of the replies that describe batches. README.md explains them.
import /share/label { BatchName, LabelNumber, max_batch_size }
import ./batch { Batch, Stage }
import ./state { Named, LabelId, State }

pub fn status(name: BatchName, batch: Batch) -> Text {
  standing = batch.standing()
  var text = "{name} {standing.name} labels={batch.size} done={batch.done} kept={batch.kept}"
  if batch.stage is :stopped(blank, doubt) {
    text.add(" label={batch.finished() + 1} blank={blank} why={doubt.name}")
  }

  if standing is :queued | :stopped and batch.halt is some(halt) { text.add(" then={halt.name}") }
  text
}

pub fn batches(all: [Named]) -> Text { listing(all.map(each => status(each.name, each.batch))) }

pub fn labels(state: State, name: BatchName) -> Text {
  // It has a line for each of the batch's labels, in order, which shows what's saved of that label.
  claim succeeds == (state.batch_at(name) is not none)
  claim if succeeds and state.is_whole(name) and state.batch_at(name) is some(batch) {
    result == listed(range_list(0, batch.size).map(index => line_for(state, name, index + 1)))
  }

  batch = state.batch(name)
  waiting: Text = if batch.standing() is :canceled { "canceled *" } else { "waiting *" }
  var lines = List<Text>()
  for index, label in state.labels_of(name) {
    invariant lines.size == index
    invariant if state.is_whole(name) {
      every i, line in lines { line == line_for(state, name, i + 1) }
    }

    number = index + 1
    standing = match label.outcome {
      some(:done(blank)) => "done {blank}"
      some(:kept(blank)) => "kept {blank}"
      none if batch.current() == number => describe(batch.stage) else waiting
      none => waiting
    }

    lines.push("{number} {standing} {label.text}")
  }

  prove if state.is_whole(name) {
    lines.map(line => line.bytes)
      == range_list(0, batch.size).map(index => line_for(state, name, index + 1))
  }

  listing(lines)
}

// Returns none for a label that hasn't been sent.
fn describe(stage: Stage) -> Text? {
  match stage {
    :waiting => none
    :sent(blank) => "sent {blank}"
    :stopped(blank, _) => "unclear {blank}"
    :unprinted(blank) => "canceled {blank}"
  }
}

// The number of lines, and then the lines.
fn listing(lines: [Text]) -> Text {
  claim result == listed(lines.map(line => line.bytes))

  var text = "{lines.size}"
  for line in lines { text.add("\n{line}") }
  text
}

spec fn listed(lines: [[u8]]) -> [u8] { decimal(lines.size) + lines.flat_map(line => "\n" + line) }

// A label's line in the reply to LABELS, as README.md spells it.
spec fn line_for(state: State, name: BatchName, place: Int) -> [u8] {
  if not 1 <= place <= max_batch_size { return [] }
  number: LabelNumber = place
  label = state.label_at(name, number) else return []
  blank = state.blank_of(LabelId { batch: name, number })
  word: [u8] = match label.outcome {
    some(:done(_)) => "done"
    some(:kept(_)) => "kept"
    none if state.is_canceled(LabelId { batch: name, number }) => "canceled"
    none if blank is none => "waiting"
    none => if state.stage_of(name) is some(:sent(_)) { "sent" } else { "unclear" }
  }

  shown: [u8] = if blank is some(id) { id } else { "*" }
  decimal(number) + " " + word + " " + shown + " " + label.text.bytes
}
