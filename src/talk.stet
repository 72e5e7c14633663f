// Handles one connection: it signs a side in, and then carries lines to and from its link.
import net
import server/auth_throttle
import server/config
import server/listener { Connection }
import ./fields { Malformed }
import ./hub { Hub, Seat }
import ./link { Goodbye }
import ./protocol { max_line_size }

pub const options: listener.Options = listener.Options {
  shutdown_timeout: 4s,
  files_per_connection: 0,
}

// Frees the seat however the connection ends.
unique type Occupant { seat: Seat } cleanup Hub.leave(seat)

pub fn handle_connection(edit connection: Connection, tokens: config.Tokens) {
  connection.mark_idle()
  (token, hello) = protocol.parse_hello(connection.read_line(max_line_size)) catch Malformed(e) {
    return hang_up(edit connection, :bad(e.part))
  }

  seat = match auth_throttle.verify_token_text(connection.socket, token, tokens) {
    :valid(name) => Seat.parse(name) else panic("main has checked the tokens' names")
    :invalid => return hang_up(edit connection, :denied)
    :try_later => return hang_up(edit connection, :later)
  }

  if Hub.join(seat, hello) is some(reason) { return hang_up(edit connection, reason) }
  occupant = Occupant { seat }
  connection.send("welcome\n")
  hang_up(edit connection, converse(edit connection, occupant.seat))
}

// Serves a side until the relay has a reason to hang up.
fn converse(edit connection: Connection, _seat: Seat) -> Goodbye {
  connection.mark_idle()
  _ = connection.read_line(max_line_size)
  :bad("command")
}

fn hang_up(edit connection: Connection, reason: Goodbye) {
  connection.send(protocol.goodbye_line(reason))
}

pub fn send_goodbye(socket: net.Conn, reason: listener.EndReason) {
  goodbye: Goodbye = match reason {
    :full => :full
    :draining => :shutdown
    :idle => :silent
    :too_long => :bad("length")
    :stopped(_) | :closed | :aborted => return
  }

  _ = Net.write(socket, protocol.goodbye_line(goodbye))
}
