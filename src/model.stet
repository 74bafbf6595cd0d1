// A proof that the changes in state/ and batch.stet print each label of every batch exactly once,
// or not at all once it's canceled. No program imports this.
//
// A Shop has the real State, and around it a model of the spooler's loop, the link, a printer, and
// a technician who tells the truth. Each method is something that can happen at any time, with any
// arguments, so the claims hold after every sequence of them. A frame that's lost or damaged is one
// that's never delivered. The printer follows PRINTER.md, except that it may break rule 2: it can
// load a blank that has been printed on, and then prints over what's there.
import /share/label { BatchName, BlankId, Job, LabelNumber, LabelText }
import /share/message { Command, Report }
import ./batch { Control, Verdict }
import ./state { LabelId, State }

// Someone else's labels, which never pass through the spooler, have this name.
const stranger: BatchName = "stranger"

// What a technician found when they looked for a stopped label.
data Answer { label: LabelId, blank: BlankId, verdict: Verdict }

// What the OK to a HOLD or a CANCEL told a technician: only the label that's sent may come out.
data Promise { sent_for: BlankId?, is_final: Bool }

pub type Shop {
  state: State = State(),
  accepted: Map<BatchName, List<LabelText>> = Map(),  // What technicians were told is saved.
  answers: List<Answer> = [],                         // All that they have ever sent.
  promises: Map<BatchName, Promise> = Map(),          // Those that no RELEASE has ended.
  frames: List<Command> = [],                         // All that the spooler has ever sent.
  frames_passed: Size = 0,                            // The printer ignores those before this.
  reply: Report? = none,                              // Its reply to the latest that it acted on.
  loaded: BlankId? = none,
  ink: Map<BlankId, Job> = Map(),  // What has really come out, whatever anyone remembers.
  has_spoiled: Bool = false,  // One of our labels has been printed over with another.
  has_doubled: Bool = false,  // One has been printed over with itself.
  has_forgotten: Bool = false,  // The printer has answered without its record.
  has_denied: Bool = false,  // It has done so for a printed blank that was loaded.
  has_overrun: Bool = false,  // A label has come out in spite of a promise.
  rushed: BatchName? = none,  // The latest to be rushed while queued, until it leaves the line.
  has_cut_in: Bool = false,  // Another batch's waiting label has been tried ahead of it.
}
  claim @state.is_valid() and @state.batch_at(stranger) is none

  // **No accepted batch is lost.**
  claim every name, texts in @accepted { @state.has_texts(name, texts) }

  // **No label comes out twice.**
  claim every first_blank, first in @ink {
    every second_blank, second in @ink {
      if first.batch != stranger and first.batch == second.batch and first.number == second.number {
        first_blank == second_blank
      }
    }
  }

  // **No label is skipped.** Each that's finished is really on its blank, with the right text.
  claim every name: BatchName {
    every number: LabelNumber {
      if @state.label_at(name, number) is some(label)
          and label.outcome is some(:done(blank) | :kept(blank)) {
        @ink.get(blank) == Job { batch: name, number, text: label.text }
      }
    }
  }

  // **No label is printed over.** The one exception looks just like a PRINT that was lost: a
  // printer that has both forgotten a label and loaded its blank again is sent that same label
  // again.
  claim not @has_spoiled and (@has_forgotten or not @has_doubled)

  // **After a HOLD or a CANCEL, only the label that was already sent comes out.**
  claim not @has_overrun

  // **A label that's shown as canceled didn't come out,** with the same exception as above.
  claim every _, job in @ink {
    @has_denied or not @state.is_canceled(LabelId { batch: job.batch, number: job.number })
  }

  // **A rushed batch waits for no other's waiting label,** and so for one label at most.
  claim not @has_cut_in
  claim every first: BatchName {
    every second: BatchName {
      if @state.has_sent(first) and @state.has_sent(second) { first == second }
    }
  }

  // **It stays at the front** until it leaves the line, or another is rushed.
  claim @state.has_sound_turns() and if @rushed is some(name) { @state.leads(name) }

  // **Nothing else comes out,** apart from each batch's current label, on the blank that's saved.
  claim every blank, job in @ink {
    if job.batch != stranger { is_saved_on(@state, job, blank) }
  }

  // The rest is why those hold. Any PRINT that could still take effect is for such a label and
  // blank.
  claim @frames_passed <= @frames.size
  claim every index in @frames_passed..@frames.size {
    if @frames[index] is :print(blank, job) {
      index == @frames_passed
        and @state.stage_of(job.batch) == :sent(blank)
        and is_saved_on(@state, job, blank)
        and (@has_forgotten or not is_inked(@ink, blank))
    }
  }

  // The printer may forget a label, but doesn't invent one.
  claim if @reply is some(report) and report.printed is some(job) {
    report.about is some(blank) and @ink.get(blank) == job
  }
  claim if @reply is some(report) and report.printed is none and report.about is some(blank) {
    @has_forgotten or not is_inked(@ink, blank)
  }

  claim if @reply is some(report) and report.printed is none and report.about is some(blank) {
    @has_denied or report.loaded != blank or not is_inked(@ink, blank)
  }

  // The saved data stands behind each promise.
  claim every name, promise in @promises {
    @state.batch_at(name) is some(batch)
      and (batch.current() is none or batch.halt is not none)
      and (batch.current() is none or not promise.is_final or batch.halt == :canceled)
      and if batch.stage is :sent(blank) { promise.sent_for == blank }
  }

  // An answer stays true however late it is, since nothing more is sent for the blank that it
  // names.
  claim every answer in @answers {
    answer.label.batch != stranger
      and @state.owner_of(answer.blank) == answer.label
      and @state.stage_of(answer.label.batch) != :sent(answer.blank)
      and (answer.verdict is :keep) == is_on(@ink, answer.label, answer.blank)
  }

fn is_on(ink: Map<BlankId, Job>, label: LabelId, blank: BlankId) -> Bool {
  ink.get(blank) is some(job) and job.batch == label.batch and job.number == label.number
}

spec fn is_inked(ink: Map<BlankId, Job>, blank: BlankId) -> Bool {
  ink.get(blank) is some(job) and job.batch != stranger
}

// Whether the job is one of the saved labels, and this is the blank that LABELS shows for it.
spec fn is_saved_on(state: State, job: Job, blank: BlankId) -> Bool {
  state.label_at(job.batch, job.number)?.text == job.text
    and state.blank_of(LabelId { batch: job.batch, number: job.number }) == blank
}

fn still_queued(state: State, name: BatchName?) -> BatchName? {
  if state.standing_of(try name) == :queued { name } else { none }
}

pub fn Shop.new() -> Shop { Shop {} }

// ## The spooler

// It begins a label, its time runs out, or it starts again after a crash. It's safe whichever blank
// it asks about.
pub fn Shop.ask(edit self, about: BlankId?) { @frames.push(:ask(about)) }

// It gets the reply to its latest frame. It may crash after it has saved, and before it sends.
pub fn Shop.acknowledge(edit self, crashes: Bool) {
  if @frames_passed != @frames.size { return }
  report = @reply else return
  first = @state.first_in_line()
  sender: BatchName? = if first?.batch.stage is some(:sent(_)) { first?.name } else { none }

  // A blank that's unused has none of our labels on it.
  prove every blank, job in @ink {
    if job.batch != stranger { @state.owner_of(blank) is not none }
  }

  spec before = @state
  heard = @state.hear(report) else return
  prove if heard.step is :print(blank) { @has_forgotten or not is_inked(@ink, blank) }
  if @rushed is some(name) and heard.job.batch != name and heard.job.batch != sender {
    @has_cut_in = true
  }

  @rushed = still_queued(@state, @rushed)

  // The texts and the blanks that were saved stay as they were, so what came out still matches.
  prove @state.is_valid() and @state.batch_at(stranger) is none
  prove every name: BatchName { @state.batch_at(name)?.size == before.batch_at(name)?.size }
  prove every name: BatchName {
    every number: LabelNumber {
      @state.label_at(name, number)?.text == before.label_at(name, number)?.text
    }
  }

  prove every name, texts in @accepted { @state.has_texts(name, texts) }
  prove every label: LabelId {
    if before.blank_of(label) is some(blank) { @state.blank_of(label) == blank }
  }

  prove every blank, job in @ink {
    if job.batch != stranger { is_saved_on(@state, job, blank) }
  }

  prove if heard.step is :print(blank) { is_saved_on(@state, heard.job, blank) }
  prove every name: BatchName {
    every number: LabelNumber {
      if @state.label_at(name, number) is some(label)
          and label.outcome is some(:done(blank) | :kept(blank)) {
        @ink.get(blank) == Job { batch: name, number, text: label.text }
      }
    }
  }

  if heard.step is :print(blank) and not crashes { @frames.push(:print(blank, heard.job)) }
}

// It gives up on a blank, since the printer's reply to its latest frame was bad. That's safe after
// any number of bad replies, and whatever they said, so the model has neither.
pub fn Shop.give_up(edit self, blank: BlankId) {
  if @frames_passed != @frames.size { return }
  _ = @state.give_up(blank)
  @rushed = still_queued(@state, @rushed)
}

// ## The printer

// Any frame that was ever sent arrives, for the first time or again. After a print, `next` is
// loaded, which may be the same blank.
pub fn Shop.deliver(edit self, index: Size, next: BlankId?, remembers: Bool) {
  if not @frames_passed <= index < @frames.size { return }
  command = @frames[index]
  if command is :print(blank, job) and @loaded == blank {
    if @ink.get(blank) is some(there) and there.batch != stranger {
      if there == job { @has_doubled = true } else { @has_spoiled = true }
    }

    if @promises.get(job.batch) is some(promise) and promise.sent_for != blank {
      @has_overrun = true
    }

    @ink[blank] = job
    @loaded = next
  }

  about: BlankId? = match command {
    :ask(blank) => blank
    :print(blank, _) => blank
  }

  if not remembers { @has_forgotten = true }
  if not remembers and about is some(blank) and @loaded == blank and @ink.has(blank) {
    @has_denied = true
  }

  printed: Job? = if remembers and about is some(blank) { @ink.get(blank) } else { none }
  @reply = Report { loaded: @loaded, about, printed }
  @frames_passed = index + 1
}

// A blank jams, or the roll runs out, is changed or is put back.
pub fn Shop.load(edit self, next: BlankId?) { @loaded = next }

// Someone else's label takes the blank that's loaded, if that's untouched.
pub fn Shop.print_other(edit self, number: LabelNumber, text: LabelText) {
  blank = @loaded else return
  if @ink.has(blank) { return }
  @loaded = none
  @ink[blank] = Job { batch: stranger, number, text }
}

// ## The technicians

// They send a batch, which may be one that they've sent before.
pub fn Shop.submit(edit self, name: BatchName, texts: List<LabelText>) {
  if name == stranger { return }
  _ = @state.submit(name, texts) catch _ { return }
  prove @state.has_texts(name, texts)
  prove every other, saved in @accepted {
    if other != name { @state.has_texts(other, saved) }
  }

  @accepted[name] = texts
}

// They look for a stopped batch's label, and send what they found.
pub fn Shop.inspect(edit self, name: BatchName) {
  batch = @state.batch(name) catch _ { return }
  :stopped(blank, _) = batch.stage else return
  number = batch.current() else return
  label = LabelId { batch: name, number }
  verdict: Verdict = if is_on(@ink, label, blank) { :keep } else { :reprint }
  @answers.push(Answer { label, blank, verdict })
}

// Any answer that was ever sent arrives, for the first time or again.
pub fn Shop.deliver_answer(edit self, index: Size) {
  Answer { label, blank, verdict } = @answers.get(index) else return
  spec before = @state
  _ = @state.resolve(label.batch, label.number, blank, verdict) catch _ { return }
  prove every name: BatchName { @state.batch_at(name)?.size == before.batch_at(name)?.size }
  prove every name: BatchName {
    every number: LabelNumber {
      @state.label_at(name, number)?.text == before.label_at(name, number)?.text
    }
  }

  prove every name, texts in @accepted { @state.has_texts(name, texts) }
}

// A HOLD, RELEASE, CANCEL or RUSH is saved. The reply may be lost, and then it promises nothing.
pub fn Shop.control(edit self, name: BatchName, control: Control, hears_reply: Bool) {
  batch = @state.control(name, control) catch _ { return }
  @rushed = if control is :rush and batch.is_queued() {
    name
  } else {
    still_queued(@state, @rushed)
  }

  was_final = @promises.get(name)?.is_final == true
  if control is :release {
    if not was_final { @promises.swap_remove(name) }
  } else if hears_reply and control is :hold | :cancel {
    sent_for: BlankId? = if batch.stage is :sent(blank) { blank } else { none }
    @promises[name] = Promise { sent_for, is_final: was_final or control is :cancel }
  }
}
