// Reads a technician's requests. README.md describes them.
import server/listener
import /share/label { BatchName, BlankId, LabelNumber, LabelText, max_batch_size }
import ./batch { Control, Verdict }
import ./rejection { Rejection }

const max_line_size = 1_024

pub type Request =
  | submit(name: BatchName, texts: List<LabelText>)
  | status(name: BatchName)
  | labels(name: BatchName)
  | batches
  | wait(name: BatchName)
  | printer
  | resolve(name: BatchName, number: LabelNumber, blank: BlankId, verdict: Verdict)
  | control(name: BatchName, control: Control)

// After a Rejection, it isn't known where the next request begins.
pub fn read(edit connection: listener.Connection) -> Request {
  line = connection.read_line(max_line_size).utf8_lossy()
  match line.words().list() {
    ["BATCH", name] => :submit(parse_name(name), read_texts(edit connection))
    ["STATUS", name] => :status(parse_name(name))
    ["LABELS", name] => :labels(parse_name(name))
    ["BATCHES"] => :batches
    ["WAIT", name] => :wait(parse_name(name))
    ["PRINTER"] => :printer
    ["KEEP", name, number, blank] => parse_verdict(name, number, blank, :keep)
    ["REPRINT", name, number, blank] => parse_verdict(name, number, blank, :reprint)
    ["HOLD", name] => :control(parse_name(name), :hold)
    ["RELEASE", name] => :control(parse_name(name), :release)
    ["CANCEL", name] => :control(parse_name(name), :cancel)
    ["RUSH", name] => :control(parse_name(name), :rush)
    else => fail Rejection.syntax
  }
}

fn parse_name(word: Str) -> BatchName { BatchName.of(word) else fail Rejection.syntax }

fn parse_verdict(name: Str, digits: Str, blank: Str, verdict: Verdict) -> Request {
  number = digits.parse_digits(10) else fail Rejection.syntax
  :resolve(
    parse_name(name),
    LabelNumber.of(number) else fail Rejection.syntax,
    BlankId.of(blank) else fail Rejection.syntax,
    verdict,
  )
}

// A batch only counts once its END has arrived, so one that's cut off prints nothing.
fn read_texts(edit connection: listener.Connection) -> List<LabelText> {
  var texts = List<LabelText>()
  loop {
    line = connection.read_line(max_line_size)
    if line == "END" { return texts }
    bytes = line.strip_prefix("LABEL ") else fail Rejection.syntax
    if texts.size == max_batch_size { fail Rejection.size }
    text = bytes.utf8() else fail Rejection.text
    texts.push(LabelText.of(text) else fail Rejection.text)
  }
}
