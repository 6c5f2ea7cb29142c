// The controller's connection: it reads each call, and sends the replies.
import net
import shared_state
import server/listener
import ./protocol
import ./warehouse { Warehouse, updated }

const max_line_size = 256

pub const options: listener.Options = listener.Options {
  max_connections: 1,  // The fleet has one controller.
  files_per_connection: 0,
  shutdown_timeout: 4s,
}

// However the connection ends, even in a panic, its Session is dropped, and that runs the cleanup.
unique type Session {} cleanup hang_up()

fn hang_up() { warehouse.update(dispatcher => dispatcher.hang_up()) }

pub fn handle_connection(edit connection: listener.Connection) {
  _session = Session {}
  loop {
    replies = shared_state.change(Warehouse, (dispatcher, _) => dispatcher.take_replies())
    for reply in replies { connection.send(reply.text()) }

    connection.mark_idle()
    line = connection.read_line_or(
      max_line_size,
      updated,
      () => shared_state.read(Warehouse, dispatcher => dispatcher.has_replies()),
    ) else continue

    // A bad line closes the connection, since the client may be speaking some other protocol.
    call = protocol.parse_call(line) else return connection.send("* BYE bad_line\n")
    warehouse.update(dispatcher => dispatcher.handle(call))
  }
}

pub fn send_goodbye(socket: net.Conn, reason: listener.EndReason) {
  match reason {
    :full => _ = Net.write(socket, "* BYE full\n")
    :too_long => _ = Net.write(socket, "* BYE bad_line\n")
    :idle => _ = Net.write(socket, "* BYE idle\n")
    :draining => _ = Net.write(socket, "* BYE shutdown\n")
    :stopped(_) | :closed | :aborted => {}
  }
}
