// A proof that the rules in batch.stet print each label exactly once. No program imports this.
//
// A Shop has a real Batch, and around it a model of the spooler's loop, the link, a printer that
// follows PRINTER.md, and a technician who tells the truth. Each method is something that can
// happen at any time, with any arguments, so the claims hold after every sequence of them. A frame
// that's lost or damaged is one that's never delivered.
import /share/label { BatchName, BlankId, Job, LabelText, max_batch_size }
import /share/message { Command, Report }
import ./batch { Batch, Verdict }

pub type Shop {
  name: BatchName,
  texts: List<LabelText>,
  batch: Batch,
  finished_on: List<BlankId> = [],  // The blank that's reported for each finished label.
  frames: List<Command> = [],       // All that the spooler has ever sent.
  frames_passed: Size = 0,          // The printer ignores those before this.
  reply: Report? = none,            // Its reply to the latest that it acted on.
  loaded: BlankId? = none,
  ink: Map<BlankId, Job> = Map(),  // What has really come out, whatever anyone remembers.
}
  claim @texts.size == @batch.size and @finished_on.size == @batch.finished()

  // **No label comes out twice.**
  claim every first_blank, first in @ink {
    every second_blank, second in @ink {
      if first.batch == @name and second.batch == @name and first.number == second.number {
        first_blank == second_blank
      }
    }
  }

  // **No label is skipped.** Each that's finished is really on its blank, with the right text.
  claim every index, blank in @finished_on {
    @ink.get(blank) is some(job) and job.number == index + 1 and is_ours(job, @name, @texts)
  }

  // **Nothing else comes out,** apart from the current label, on the blank that the batch
  // remembers.
  claim every blank, job in @ink {
    if job.batch == @name {
      is_ours(job, @name, @texts)
        and if job.number <= @finished_on.size {
          @finished_on[job.number - 1] == blank
        } else {
          job.number == @finished_on.size + 1 and @batch.blank() == blank
        }
    }
  }

  // The rest is why those hold. Any PRINT that could still take effect is for that label and blank.
  claim @frames_passed <= @frames.size
  claim every index in @frames_passed..@frames.size {
    if @frames[index] is :print(blank, job) {
      @batch.stage == :sent(blank)
        and job.number == @finished_on.size + 1
        and is_ours(job, @name, @texts)
    }
  }

  // The printer may forget a label, but doesn't invent one, or load one that has come out.
  claim if @reply is some(report) and report.printed is some(job) {
    report.about is some(blank) and @ink.get(blank) == job
  }
  claim if @loaded is some(blank) { not @ink.has(blank) }

fn is_ours(job: Job, name: BatchName, texts: [LabelText]) -> Bool {
  job.batch == name and job.number <= texts.size and job.text == texts[job.number - 1]
}

pub fn Shop.new(name: BatchName, take texts: List<LabelText>) -> Shop {
  require 1 <= texts.size <= max_batch_size

  Shop { name, batch: Batch(texts.size), texts }
}

fn Shop.current_job(self) -> Job? {
  number = try @batch.current()
  Job { batch: @name, number, text: @texts[number - 1] }
}

// ## The spooler

// It begins a label, its time runs out, or it starts again after a crash.
pub fn Shop.ask(edit self) { @frames.push(:ask(@batch.blank())) }

// It gets the reply to its latest frame. It may crash after it has saved, and before it sends.
pub fn Shop.acknowledge(edit self, crashes: Bool) {
  if @frames_passed != @frames.size { return }
  report = @reply else return
  job = @current_job() else return
  match @batch.hear(job, report) {
    :print(blank) => if not crashes { @frames.push(:print(blank, job)) }
    :done(blank) => @finished_on.push(blank)
    :stop(_) | :out_of_blanks | :used_blank | :ignored => {}
  }
}

// ## The printer

// Any frame that was ever sent arrives, for the first time or again. After a print, `next` is
// loaded.
pub fn Shop.deliver(edit self, index: Size, next: BlankId?, remembers: Bool) {
  if not @frames_passed <= index < @frames.size { return }
  command = @frames[index]
  if command is :print(blank, job) and @loaded == blank {
    @ink[blank] = job
    @loaded = if next is some(fresh) and not @ink.has(fresh) { fresh } else { none }
  }

  about: BlankId? = match command {
    :ask(blank) => blank
    :print(blank, _) => blank
  }

  printed: Job? = if remembers and about is some(blank) { @ink.get(blank) } else { none }
  @reply = Report { loaded: @loaded, about, printed }
  @frames_passed = index + 1
}

// A blank jams, or the roll runs out, is changed or is put back.
pub fn Shop.load(edit self, next: BlankId?) {
  @loaded = if next is some(fresh) and not @ink.has(fresh) { fresh } else { none }
}

// Some other batch's label takes the blank that's loaded.
pub fn Shop.print_other(edit self, job: Job) {
  if job.batch == @name { return }
  blank = @loaded else return
  @loaded = none
  @ink[blank] = job
}

// ## The technician

// They look for the label on the blank that the stop names, and say what they found.
pub fn Shop.inspect(edit self) {
  :stopped(blank, _) = copy @batch.stage else return
  job = @current_job() else return
  verdict: Verdict = if @ink.get(blank) == job { :keep } else { :reprint }
  if @batch.resolve(job.number, blank, verdict) and verdict is :keep { @finished_on.push(blank) }
}
