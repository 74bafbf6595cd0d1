// The simulated printer's roll of blanks and its record, which follow the rules in PRINTER.md.
import /share/label { BlankId, Job }
import /share/message { Command, Report }

// This leaves room in a blank's identifier for its number.
pub type RollName = Text where it.size <= 32 and BlankId.of(it) is not none

// Later frames have greater stamps.
pub data Stamp { connection: Int, sequence: Int }

pub Stamp is Ordered

pub data Answer {
  report: Report,
  has_printed: Bool,  // Whether this command made a label come out.
}

pub type Machine {
  roll: RollName,
  roll_size: Size,
  blanks_used: Size = 0,
  record: Map<BlankId, Job> = Map(),
  connections: Int = 0,
  newest: Stamp = Stamp { connection: 0, sequence: 0 },
}

pub fn Machine.new(roll: RollName, roll_size: Size) -> Machine { Machine { roll, roll_size } }

pub fn Machine.number_connection(edit self) -> Int {
  @connections += 1
  @connections
}

// Returns none for a frame that's a repeat, or that a later one has overtaken.
pub fn Machine.receive(edit self, stamp: Stamp, command: Command) -> Answer? {
  // PRINTER.md's rule 5.
  claim (result is none)
    == (stamp.connection < old @newest.connection
      or (stamp.connection == old @newest.connection and stamp.sequence <= old @newest.sequence))
  claim if result is none { identical(self, old self) } else { @newest == stamp }

  // Its rule 1.
  claim if result is some(answer) {
    answer.has_printed == (command is :print(on, _) and (old self).loaded() == on)
      and @blanks_used == old @blanks_used + if answer.has_printed { 1 } else { 0 }
  }

  if stamp <= @newest { return none }
  @newest = stamp
  match command {
    :ask(about) => Answer { report: @report(about), has_printed: false }
    :print(on, job) => {
      has_printed = @print(on, job)
      Answer { report: @report(on), has_printed }
    }
  }
}

// Spoils the blank that's loaded.
pub fn Machine.jam(edit self) {
  if @loaded() is not none { @blanks_used += 1 }
}

pub fn Machine.forget(edit self) { @record.clear() }

fn Machine.print(edit self, on: BlankId, job: Job) -> Bool {
  if @loaded() != on { return false }
  @blanks_used += 1
  @record[on] = job
  true
}

fn Machine.loaded(self) -> BlankId? {
  if @blanks_used < @roll_size { "{@roll}-{@blanks_used + 1}" } else { none }
}

fn Machine.report(self, about: BlankId?) -> Report {
  printed: Job? = if about is some(blank) { @record.get(blank) } else { none }
  Report { loaded: @loaded(), about, printed }
}
