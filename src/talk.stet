// Handles one technician's connection. A write gets its reply only once it's safely on disk, and a
// read sees only what's on disk.
import error
import net
import server/listener
import server/rules
import server/store
import /share/label { BatchName }
import ./batch { Batch }
import ./condition { Gauge }
import ./rejection { Rejection }
import ./replies
import ./requests { Request }
import ./state { database }

// WAIT replies after this long at the latest, so a client that has gone doesn't keep its place.
const max_wait = 1m

pub const options: listener.Options = listener.Options {
  idle_timeout: 10m,
  shutdown_timeout: 4s,
  files_per_connection: 0,
  memory_per_connection: 8 << 20,  // This covers the largest batch.
}

pub fn handle_connection(edit connection: listener.Connection) {
  loop {
    connection.mark_idle()  // A shutdown doesn't wait for a connection that is between requests.

    // A malformed request closes the connection, so that the rest of it isn't run as requests.
    request = requests.read(edit connection) catch Rejection(reason) {
      return connection.send("ERR {reason.name}\n")
    }

    reply = respond(edit connection, request) catch e {
      match e {
        Rejection(reason) => "ERR {reason.name}"
        listener.EndReason(reason) => fail reason
        error.Error(failure) => {
          Log.line("the store failed: {failure}")
          "ERR storage"
        }
      }
    }

    connection.send("{reply}\n")
  }
}

pub fn send_goodbye(socket: net.Conn, reason: listener.EndReason) {
  match reason {
    :full => _ = Net.write(socket, "ERR busy\n")
    :too_long => _ = Net.write(socket, "ERR syntax\n")
    :draining | :idle | :stopped(_) | :closed | :aborted => {}
  }
}

fn respond(edit connection: listener.Connection, request: Request) -> Text {
  match request {
    :submit(name, texts) => {
      submitted = database.change(rules.no_caller(), (state, _) => state.submit(name, texts))
      "OK {submitted.name} {texts.size}"
    }
    :status(name) => "OK {replies.status(name, database.state().batch(name))}"
    :labels(name) => {
      saved = database.state()
      batch = saved.batch(name)
      labels = store.read_state(copy saved, state => state.labels_of(name))
      "OK {replies.labels(batch, labels)}"
    }
    :batches => "OK {replies.batches(database.state().unfinished())}"
    :wait(name) => "OK {replies.status(name, wait_for_batch(edit connection, name))}"
    :printer => "OK {Gauge.condition().name}"
    :resolve(name, number, blank, verdict) => {
      batch = database.change(rules.no_caller(), (state, tx) => {
        tx.allow_when_full()
        state.resolve(name, number, blank, verdict)
      })

      "OK {replies.status(name, batch)}"
    }
  }
}

// Returns the batch once it has finished or stopped, the time is up, or the server is shutting
// down.
fn wait_for_batch(edit connection: listener.Connection, name: BatchName) -> Batch {
  deadline = Clock.monotonic() + max_wait
  loop {
    batch = database.state().batch(name)
    if not batch.is_ready() or Clock.monotonic() >= deadline or listener.is_draining() {
      return batch
    }

    // A shutdown doesn't end this wait, so it's kept short.
    news = database.watch(state => not state.is_in_line(name))
    _ = connection.wait_for(news.key, 1s, () => news.is_due())
  }
}
