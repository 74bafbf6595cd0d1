// The wording of the replies that describe batches. README.md explains them.
import /share/label { BatchName }
import ./batch { Batch }

pub fn status(name: BatchName, batch: Batch) -> Text {
  counts = "labels={batch.size} done={batch.done} kept={batch.kept}"
  number = batch.current() else return "{name} finished {counts}"
  match batch.stage {
    :waiting | :sent(_) => "{name} queued {counts}"
    :stopped(blank, doubt) =>
      "{name} stopped {counts} label={number} blank={blank} why={doubt.name}"
  }
}
