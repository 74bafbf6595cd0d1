// A simulated label printer. Its standard output has a line for each label that comes out.
import cli
import codec
import net
import semaphore
import tasks
import server/listener
import ./faults { Fault, Faults, Percent }
import ./machine { Machine, RollName }
import ./session { Mechanism, Printer }

// Simulates a label printer. Starting it again loads a new roll, and loses its record.
data Options {
  listen: net.Address,  // where the spooler connects
  roll: RollName?,  // what its blanks' identifiers begin with (random by default)
  blanks: Size = 100_000,  // how many blanks are on the roll
  print_time: Duration = 0ms,  // how long each label takes
  fault: List<(Size, Fault)>,  // what goes wrong with the Nth PRINT that arrives
  noise: Percent = 0,  // the percentage of frames that are lost, damaged, repeated or delayed
  seed: u64 = 1,  // the seed for the noise
}

Options is cli.Cli { fault as "--fault N=KIND" }

fn main() {
  options = cli.read<Options>("printer")
  roll: RollName = options.roll else codec.hex(Random.bytes(6))
  with Printer = Machine(roll, options.blanks),
      Mechanism = semaphore.Semaphore.new(1),
      Faults = faults.Plan(options.fault, options.noise, options.seed) {
    has_listened = listener.serve(
      options.listen.host,
      options.listen.port,
      listener.Options { shutdown_timeout: 4s },
      port => Log.line("listening on {options.listen.line_with_port(port)}"),
      connection => session.handle_connection(edit connection, options.print_time),
      (_, _) => {},
    )
    if not has_listened { tasks.quit(1) }
  }
}
