// The wording of the replies that describe batches. README.md explains them.
import /share/label { BatchName }
import ./batch { Batch, Stage }
import ./state { Label, Named }

pub fn status(name: BatchName, batch: Batch) -> Text {
  counts = "labels={batch.size} done={batch.done} kept={batch.kept}"
  number = batch.current() else return "{name} finished {counts}"
  match batch.stage {
    :waiting | :sent(_) => "{name} queued {counts}"
    :stopped(blank, doubt) =>
      "{name} stopped {counts} label={number} blank={blank} why={doubt.name}"
  }
}

pub fn batches(all: [Named]) -> Text { listing(all.map(each => status(each.name, each.batch))) }

pub fn labels(batch: Batch, all: [Label]) -> Text {
  var lines = List<Text>()
  for index, label in all {
    number = index + 1
    standing = match label.outcome {
      some(:done(blank)) => "done {blank}"
      some(:kept(blank)) => "kept {blank}"
      none if batch.current() == number => describe(batch.stage)
      none => describe(:waiting)
    }

    lines.push("{number} {standing} {label.text}")
  }

  listing(lines)
}

fn describe(stage: Stage) -> Text {
  match stage {
    :waiting => "waiting *"
    :sent(blank) => "sent {blank}"
    :stopped(blank, _) => "unclear {blank}"
  }
}

// The number of lines, and then the lines.
fn listing(lines: [Text]) -> Text {
  var text = "{lines.size}"
  for line in lines { text.add("\n{line}") }
  text
}
