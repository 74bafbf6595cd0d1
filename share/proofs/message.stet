// Proofs that each message is read as it was written.
part of message

pub proof fn report_is_read(report: Report, text: Str) {
  require text == report_text(report)

  claim decode_report(text) == report

  about = blank_text(report.about)
  rest = if report.printed is some(job) { joined(about, job_text(job)) } else { about }
  blank_is_one_field(report.loaded)
  blank_is_one_field(report.about)
  cut_join("REPORT", ' ', joined(blank_text(report.loaded), rest))
  cut_join(blank_text(report.loaded), ' ', rest)
  if report.printed is some(job) {
    cut_join(about, ' ', job_text(job))
    job_is_read(job)
  } else {
    cut_join(about, ' ', [])
  }
}

pub proof fn command_is_read(command: Command, text: Str) {
  require text == command_text(command)

  claim decode_command(text) == command

  match command {
    :ask(about) => {
      blank_is_one_field(about)
      cut_join("ASK", ' ', blank_text(about))
    }
    :print(on, job) => {
      blank_is_one_field(on)
      cut_join("PRINT", ' ', joined(on, job_text(job)))
      cut_join(on, ' ', job_text(job))
      job_is_read(job)
    }
  }
}

proof fn blank_is_one_field(blank: BlankId?) {
  claim not blank_text(blank).has(' ')
  claim (blank_text(blank) == "*") == (blank is none)
}

proof fn job_is_read(job: Job) {
  claim every text: Str {
    if text == job_text(job) { decode_job(text) == job }
  }

  prove not job.batch.bytes.has(' ')
  prove not decimal(job.number).has(' ')

  cut_join(job.batch, ' ', joined(decimal(job.number), job.text))
  cut_join(decimal(job.number), ' ', job.text)
  decimal_back(job.number)
}
