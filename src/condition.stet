// How printing is going, which tells a technician why the queue isn't moving. It isn't saved.

pub type Condition =
  | idle  // No batch is queued.
  | printing
  | no_answer   // The printer can't be reached, or didn't acknowledge a frame in time.
  | bad_report  // It replies, but nothing that it says can be used.
  | out_of_blanks
  | used_blank      // A label may already be on the blank that's loaded.
  | refusing        // The printer answers, but doesn't print.
  | storage_failed  // The data can't be read or saved, so nothing more is sent.

pub shared port Gauge = Latest { condition, set }

pub type Latest { value: Condition = :idle }

pub fn Latest.new() -> Latest { Latest {} }

pub fn Latest.condition(self) -> Condition { @value }

// Returns whether that's a change.
pub fn Latest.set(edit self, condition: Condition) -> Bool {
  replace(edit @value, condition) != condition
}
