// What follows each try at printing: the gauge shows how it ended, and unless it got somewhere, the
// next one waits a little longer than the last.
import backoff
import error
import ./condition { Condition, Gauge }

const first_retry_delay = 100ms
const max_retry_delay = 2s

pub unique type Pace { retries: backoff.Backoff }

pub fn Pace.new() -> Pace {
  Pace { retries: backoff.Backoff.new(Int.max_value(), first_retry_delay, max_retry_delay) }
}

// Returns false if the task was canceled while it waited.
pub fn Pace.after_try(edit self, condition: Condition) -> Bool {
  _ = Gauge.set(condition)
  if condition is not :printing | :idle { return @retries.wait() }
  @retries.reset()
  true
}

// A failure that lasts is only logged once.
pub fn Pace.after_failure(edit self, condition: Condition, cause: error.Error) {
  if Gauge.set(condition) { Log.line("printing was interrupted: {cause}") }
  _ = @retries.wait()
}
