// The spooler. It takes batches of labels from technicians, saves them, and feeds them to the
// printer.
import cli
import net
import settings
import system
import tasks
import server/listener
import server/saved_state
import server/saved_state_disk
import ./batch { Batch }
import ./condition { Gauge }
import ./link { Link }
import ./saving
import ./spool
import ./state { database, State }
import ./talk

// Every change goes through the function that survives a damaged row.
claim never uses saved_state.Database.change except [saving.change]

// The saved data only changes by a batch, a verdict, a control, a report or a stop for bad replies,
// so their claims cover every change.
claim never uses saving.change except [
  talk.save_batch,
  talk.save_verdict,
  talk.save_control,
  spool.save_report,
  spool.save_stop,
]

claim never uses State.submit except [talk.save_batch]
claim never uses State.resolve except [talk.save_verdict]
claim never uses State.control except [talk.save_control]
claim never uses State.hear except [spool.save_report]
claim never uses State.give_up except [spool.save_stop]
claim never uses talk.save_batch except [talk.respond]
claim never uses talk.save_verdict except [talk.respond]
claim never uses talk.save_control except [talk.respond]
claim never uses spool.save_report except [spool.run]
claim never uses spool.save_stop except [spool.Spool.ask]
claim never uses Batch.give_up except [State.give_up]
claim never uses Batch.hear except [State.hear]
claim never uses Batch.resolve except [State.resolve]
claim never uses Batch.control except [State.control]

// Nothing reaches the printer but the frames of the spooler's loop.
claim never uses link.connect except [spool.run]
claim never uses Link.exchange except [spool.run]

type Timeout = Duration where it > 0s, "has to be more than 0"

// Queues batches of panel labels, and prints each label once.
data Options is cli.Cli {
  listen: net.Address,     // where technicians connect
  data: cli.File,          // the folder that holds the batches
  printer: settings.Peer,  // where the printer listens
  timeout: Timeout = 5s,   // how long the printer may take to acknowledge a frame
}

fn serve(options: Options) {
  address = options.listen
  has_listened = listener.serve(
    address.host,
    address.port,
    talk.options,
    port => Console.line("listening on {address.line_with_port(port)}"),
    connection => talk.handle_connection(edit connection),
    talk.send_goodbye,
    background: () => spool.run(options.printer, options.timeout),
  )
  if not has_listened { tasks.quit(1) }
}

// The exit code is 2 for a bad option, 3 if the data is in use, 4 if it's damaged, and 1 for any
// other failure.
fn main() {
  system.private_file_modes()
  options = cli.read<Options>("spooler")
  with saved_state.Store = saved_state_disk.open_in(database, options.data.path()),
      Gauge = condition.Latest() {
    database.upkeep().run(() => serve(options))
  }
}
