// warehouse --listen HOST:PORT --floor FILE
//
// Plans and reserves robots' trips for a fleet controller. README.md describes the protocol.

import cli
import io
import net
import shared_state
import tasks
import server/listener
import ./dispatcher { Dispatcher }
import ./fleet { Fleet }
import ./floor
import ./searching
import ./talk
import ./warehouse { Warehouse }

const max_floor_file_size = 1 << 20

data Options {
  listen: net.Address,  // where the controller connects
  floor: cli.File,      // a drawing of the floor, with . for an open cell and # for a blocked one
}

Options is cli.Cli { floor as "--floor" }

// The exit code is 2 for a bad option, and 1 for any other failure.
fn main() {
  Options { listen: address, floor: file } = cli.read<Options>("warehouse")
  fleet = Fleet.new(floor.parse(io.read_text(file.path(), max_floor_file_size)))
  with Warehouse = shared_state.new(Dispatcher(fleet)) {
    has_listened = listener.serve(
      address.host,
      address.port,
      talk.options,
      port => Console.line("listening on {address.line_with_port(port)}"),
      connection => talk.handle_connection(edit connection),
      talk.send_goodbye,
      background: searching.run,
    )
    if not has_listened { tasks.quit(1) }
  }
}
