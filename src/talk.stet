// The controller's connection: it reads each call, and sends the replies.
import net
import shared_state { SharedState }
import server/listener
import ./fleet { Fleet }
import ./protocol { Answer, Command, Reply }

const max_line_size = 256

pub shared port Warehouse = SharedState<Fleet>

pub const options: listener.Options = listener.Options {
  max_connections: 1,  // The fleet has one controller.
  files_per_connection: 0,
  shutdown_timeout: 4s,
}

pub fn handle_connection(edit connection: listener.Connection) {
  loop {
    connection.mark_idle()
    line = connection.read_line(max_line_size)

    // A bad line closes the connection, since the client may be speaking some other protocol.
    call = protocol.parse_call(line) else return connection.send("* BYE bad_line\n")
    connection.send(Reply { tag: call.tag, answer: run(call.command) }.line())
  }
}

fn run(command: Command) -> Answer {
  :park(robot, cell) = command
  shared_state.change(Warehouse, (fleet, _) => fleet.park(robot, cell)) catch refusal {
    return :refused(refusal)
  }

  :ok
}

pub fn send_goodbye(socket: net.Conn, reason: listener.EndReason) {
  match reason {
    :full => _ = Net.write(socket, "* BYE full\n")
    :too_long => _ = Net.write(socket, "* BYE bad_line\n")
    :idle => _ = Net.write(socket, "* BYE idle\n")
    :draining => _ = Net.write(socket, "* BYE shutdown\n")
    :stopped(_) | :closed | :aborted => {}
  }
}
