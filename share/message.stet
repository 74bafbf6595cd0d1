// What the spooler and the printer say to each other, inside frames. PRINTER.md describes it.
part proofs/message

import ./label { BatchName, BlankId, Job, LabelNumber, LabelText }

// This stands for no blank, and can't be an identifier.
const no_blank = "*"

pub type Command =
  | ask(about: BlankId?)
  | print(on: BlankId, job: Job)  // The printer does nothing unless this very blank is loaded.

// The printer acknowledges every command with a report.
pub data Report {
  loaded: BlankId?,  // The untouched blank that's next, or none if the printer is out of them.
  about: BlankId?,   // The blank that the command named.
  printed: Job?,     // What the printer's record says that it printed on that blank.
}

// The blank that it names, which its report has to be about.
pub fn Command.blank(self) -> BlankId? {
  match self {
    :ask(about) => about
    :print(on, _) => on
  }
}

pub fn Command.encode(self) -> Text {
  claim result == command_text(self)

  match self {
    :ask(about) => "ASK {about else no_blank}"
    :print(on, job) => "PRINT {on} {encode_job(job)}"
  }
}

pub fn decode_command(message: Str) -> Command? {
  var rest = message
  match next_field(edit rest) {
    "ASK" => :ask(decode_optional_blank(rest) catch _ { return none })
    "PRINT" => :print(try BlankId.of(next_field(edit rest)), try decode_job(rest))
    else => none
  }
}

pub fn Report.encode(self) -> Text {
  claim result == report_text(self)

  blanks = "REPORT {@loaded else no_blank} {@about else no_blank}"
  if @printed is some(job) { "{blanks} {encode_job(job)}" } else { blanks }
}

pub fn decode_report(message: Str) -> Report? {
  // **Nothing that PRINTER.md rules out is read as a report.**
  claim if result is some(report) { spells(message, report) }

  var rest = message
  if next_field(edit rest) != "REPORT" { return none }
  loaded = decode_optional_blank(next_field(edit rest)) catch _ { return none }
  (blank, record) = rest.cut(' ')
  about = decode_optional_blank(blank) catch _ { return none }
  fields = record else return Report { loaded, about, printed: none }
  Report { loaded, about, printed: try decode_job(fields) }
}

fn encode_job(job: Job) -> Text { "{job.batch} {job.number} {job.text}" }

fn decode_job(fields: Str) -> Job? {
  var rest = fields
  batch = try BatchName.of(next_field(edit rest))
  number = try LabelNumber.of(try next_field(edit rest).parse_digits(10))
  Job { batch, number, text: try LabelText.of(rest) }
}

type NotABlank {}

fn decode_optional_blank(field: Str) -> BlankId? {
  if field == no_blank { return none }
  some(BlankId.of(field) else fail NotABlank {})
}

// Fields are split at single spaces, so a label's text, which comes last, keeps all of its own.
fn next_field(edit rest: Str) -> Str {
  (field, after) = rest.cut(' ')
  rest = after else ""
  field
}

// ## The messages as PRINTER.md spells them

pub spec fn command_text(command: Command) -> [u8] {
  match command {
    :ask(about) => joined("ASK", blank_text(about))
    :print(on, job) => joined("PRINT", joined(on, job_text(job)))
  }
}

pub spec fn report_text(report: Report) -> [u8] {
  about = blank_text(report.about)
  rest = if report.printed is some(job) { joined(about, job_text(job)) } else { about }
  joined("REPORT", joined(blank_text(report.loaded), rest))
}

// Whether the text is that report's, apart from any zeros before the label's number.
spec fn spells(text: [u8], report: Report) -> Bool {
  blanks = report_text(Report { ..report, printed: none })
  job = report.printed else return text == blanks
  record = text.strip_prefix(blanks + " ") else return false
  digits = record.strip_prefix(job.batch + " ")?.cut(' ').0 else return false
  record == joined(job.batch, joined(digits, job.text)) and digits.parse_digits(10) == job.number
}

spec fn job_text(job: Job) -> [u8] { joined(job.batch, joined(decimal(job.number), job.text)) }

spec fn blank_text(blank: BlankId?) -> [u8] {
  if blank is some(id) { id } else { "*" }
}

spec fn joined(field: [u8], rest: [u8]) -> [u8] { field + [' '] + rest }
