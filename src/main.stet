// The spooler. It takes batches of labels from technicians, saves them, and feeds them to the
// printer.
import cli
import net
import settings
import system
import tasks
import server/listener
import server/saved_state
import server/saved_state_disk
import ./condition { Gauge }
import ./spool
import ./state { database }
import ./talk

type Timeout = Duration where it > 0s, "has to be more than 0"

// Queues batches of panel labels, and prints each label once.
data Options is cli.Cli {
  listen: net.Address,     // where technicians connect
  data: cli.File,          // the folder that holds the batches
  printer: settings.Peer,  // where the printer listens
  timeout: Timeout = 5s,   // how long the printer may take to acknowledge a frame
}

fn serve(options: Options) {
  address = options.listen
  has_listened = listener.serve(
    address.host,
    address.port,
    talk.options,
    port => Console.line("listening on {address.line_with_port(port)}"),
    connection => talk.handle_connection(edit connection),
    talk.send_goodbye,
    background: () => spool.run(options.printer, options.timeout),
  )
  if not has_listened { tasks.quit(1) }
}

// The exit code is 2 for a bad option, 3 if the data is in use, 4 if it's damaged, and 1 for any
// other failure.
fn main() {
  system.private_file_modes()
  options = cli.read<Options>("spooler")
  with saved_state.Store = saved_state_disk.open_in(database, options.data.path()),
      Gauge = condition.Latest() {
    database.upkeep().run(() => serve(options))
  }
}
