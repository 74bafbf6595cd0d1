// Proofs that each message is read as it was written.
part of message

pub proof fn report_is_read(report: Report, text: Str) {
  require text == report_text(report)

  claim decode_report(text) == report

  about = blank_text(report.about)
  rest = if report.printed is some(job) { joined(about, job_text(job)) } else { about }
  blank_is_one_field(report.loaded)
  blank_is_one_field(report.about)
  cut_join("REPORT", ' ', joined(blank_text(report.loaded), rest))
  cut_join(blank_text(report.loaded), ' ', rest)
  if report.printed is some(job) {
    cut_join(about, ' ', job_text(job))
    job_is_read(job)
  } else {
    cut_join(about, ' ', [])
  }
}

// That leaves room in a frame for its checksum and any number.
pub proof fn report_is_short(report: Report) { claim report_text(report).size <= 408 }

pub proof fn command_is_read(command: Command, text: Str) {
  require text == command_text(command)

  claim decode_command(text) == command

  if command is :print(_, job) { job_is_read(job) }
}

proof fn blank_is_one_field(blank: BlankId?) {
  claim not blank_text(blank).has(' ')
  claim (blank_text(blank) == "*") == (blank is none)
}

proof fn job_is_read(job: Job) {
  claim every text: Str {
    if text == job_text(job) { decode_job(text) == job }
  }
}
