// Handles one technician's connection. A write gets its reply only once it's safely on disk, and a
// read sees only what's on disk.
import error
import net
import server/listener
import server/saved_state
import server/store
import /share/label { BatchName, BlankId, LabelNumber, LabelText }
import ./batch { Batch, Control, Verdict }
import ./condition { Condition, Gauge }
import ./rejection { Rejection }
import ./replies
import ./requests { Request }
import ./saving
import ./state { database, State, Submitted }

// WAIT replies after this long at the latest, so a client that has gone doesn't keep its place.
const max_wait = 1m

pub const options: listener.Options = listener.Options {
  idle_timeout: 10m,
  shutdown_timeout: 4s,
  files_per_connection: 0,
  memory_per_connection: 8 << 20,  // This covers the largest batch.
}

pub fn handle_connection(edit connection: listener.Connection) {
  claim before respond(_, request) { last requests.read returned sent and sent == request }

  loop {
    connection.mark_idle()  // A shutdown doesn't wait for a connection that is between requests.

    // A malformed request closes the connection, so that the rest of it isn't run as requests.
    request = requests.read(edit connection) catch Rejection(reason) {
      return connection.send("ERR {reason.name}\n")
    }

    reply = respond(edit connection, request) catch e {
      match e {
        Rejection(reason) => "ERR {reason.name}"
        listener.EndReason(reason) => fail reason
        error.Error(failure) => {
          Log.line("the store failed: {failure}")
          "ERR storage"
        }
      }
    }

    connection.send("{reply}\n")
  }
}

pub fn send_goodbye(socket: net.Conn, reason: listener.EndReason) {
  match reason {
    :full => _ = Net.write(socket, "ERR busy\n")
    :too_long => _ = Net.write(socket, "ERR syntax\n")
    :draining | :idle | :stopped(_) | :closed | :aborted => {}
  }
}

fn respond(edit connection: listener.Connection, request: Request) -> Text {
  // A batch is saved as it was sent, and its reply is the answer of the change that saved it.
  claim before save_batch(name, texts) {
    request is :submit(sent_name, sent_texts) and sent_name == name and sent_texts == texts
  }

  claim if succeeds and request is :submit(_, texts) {
    last save_batch returned submitted and result == "OK {submitted.name} {texts.size}"
  }

  // The reply to LABELS is the listing of the batch that it names.
  claim if succeeds and request is :labels(name) {
    any replies.labels(_, listed) returned lines { listed == name and result == "OK {lines}" }
  }

  // A stopped batch only gets the verdict that a technician sent, and the reply is what was saved.
  claim before save_verdict(name, number, blank, verdict) {
    request == :resolve(name, number, blank, verdict)
  }

  claim if succeeds and request is :resolve(name, _, _, _) {
    last save_verdict returned batch and shows_status(result, name, batch)
  }

  // A batch is only held, released, canceled or rushed on request, and the reply is what was saved.
  claim before save_control(name, control) { request == :control(name, control) }
  claim if succeeds and request is :control(name, _) {
    last save_control returned batch and shows_status(result, name, batch)
  }

  match request {
    :submit(name, texts) => "OK {save_batch(name, texts).name} {texts.size}"
    :status(name) => "OK {replies.status(name, database.state().batch(name))}"
    :labels(name) => "OK {store.read_state(database.state(), state => replies.labels(state, name))}"
    :batches => "OK {replies.batches(database.state().unfinished())}"
    :wait(name) => "OK {replies.status(name, wait_for_batch(edit connection, name))}"
    :printer => "OK {printer_condition().name}"
    :resolve(name, number, blank, verdict) =>
      "OK {replies.status(name, save_verdict(name, number, blank, verdict))}"
    :control(name, control) => "OK {replies.status(name, save_control(name, control))}"
  }
}

// Whether the reply is OK, with this batch's status.
spec fn shows_status(reply: Str, name: BatchName, batch: Batch) -> Bool {
  last replies.status(shown_name, shown) returned status
    and shown_name == name
    and shown == batch
    and reply == "OK " + status
}

// A hold or a cancel can empty the line while the spooler is still waiting for the printer.
fn printer_condition() -> Condition {
  if database.state().first_in_line() is none { :idle } else { Gauge.condition() }
}

// Returns once the batch is on disk.
fn save_batch(name: BatchName, texts: [LabelText]) -> Submitted {
  claim if succeeds {
    any saved_state.Database<State>.change<Submitted>(_, _) returned saved { saved == result }
      and any State.submit(_, _, _) returned submitted { submitted == result }
  }

  claim before State.submit(_, saved_name, saved_texts) {
    saved_name == name and saved_texts == texts
  }

  saving.change((state, _) => state.submit(name, texts))
}

// Returns the batch once the verdict is on disk.
fn save_verdict(name: BatchName, number: LabelNumber, blank: BlankId, verdict: Verdict) -> Batch {
  claim if succeeds {
    any saved_state.Database<State>.change<Batch>(_, _) returned saved { saved == result }
      and any State.resolve(_, _, _, _, _) returned batch { batch == result }
  }

  claim before State.resolve(_, saved_name, saved_number, saved_blank, saved_verdict) {
    saved_name == name
      and saved_number == number
      and saved_blank == blank
      and saved_verdict == verdict
  }

  saving.change_even_if_full((state, _) => state.resolve(name, number, blank, verdict))
}

// Returns the batch once the request is on disk.
fn save_control(name: BatchName, control: Control) -> Batch {
  claim if succeeds {
    any saved_state.Database<State>.change<Batch>(_, _) returned saved { saved == result }
      and any State.control(_, _, _) returned batch { batch == result }
  }

  claim before State.control(_, saved_name, saved_control) {
    saved_name == name and saved_control == control
  }

  saving.change_even_if_full((state, _) => state.control(name, control))
}

// Returns the batch once it has left the line, the time is up, or the server is shutting down.
fn wait_for_batch(edit connection: listener.Connection, name: BatchName) -> Batch {
  deadline = Clock.monotonic() + max_wait
  loop {
    batch = database.state().batch(name)
    if not batch.is_queued() or Clock.monotonic() >= deadline or listener.is_draining() {
      return batch
    }

    // A shutdown doesn't end this wait, so it's kept short.
    news = database.watch(state => state.standing_of(name) != :queued)
    _ = connection.wait_for(news.key, 1s, () => news.is_due())
  }
}
