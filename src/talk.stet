// Handles one connection: it signs a side in, and then carries lines to and from its link.
import net
import server/auth_throttle
import server/config
import server/listener { Connection }
import ./fields { Malformed }
import ./hub { Hub, Seat }
import ./protocol { Goodbye, Message, max_line_size }

// A long reply goes out in writes of about this size, and the side's own lines are read in between.
const batch_size = 4096

pub const options: listener.Options = listener.Options {
  shutdown_timeout: 4s,
  files_per_connection: 0,
}

// Frees the seat however the connection ends.
unique type Occupant { seat: Seat } cleanup Hub.leave(seat)

spec fn frees_its_seat() -> Bool {
  after Hub.join(taken) returned none { Hub.leave(taken) called }
    and Hub.leave.calls.size <= 1
    and (Hub.leave never called or Hub.join returned none)
}

pub fn handle_connection(edit connection: Connection, tokens: config.Tokens) {
  // It only takes the seat that's named by the token in its own first line.
  claim before auth_throttle.verify_token_text(_, shown, known) {
    identical(known, tokens) and last protocol.parse_hello returned greeting and greeting.0 == shown
  }

  claim before Hub.join(taken, described, _) {
    last auth_throttle.verify_token_text returned :valid(name)
      and Seat.parse(name) == taken
      and last protocol.parse_hello returned greeting
      and greeting.1 == described
  }

  // It only acts in the seat that it was given.
  claim before Hub.receive(used, _, _) { Hub.join(used) returned none }
  claim before Hub.take_notices(used, _) { Hub.join(used) returned none }
  claim before Hub.next_message(used, _) { Hub.join(used) returned none }
  claim before Hub.wake_time(used) { Hub.join(used) returned none }

  // It frees that seat and no other, whether it hangs up or the connection fails.
  claim if succeeds { frees_its_seat() }
  claim if fails { frees_its_seat() }

  connection.mark_idle()
  (token, hello) = protocol.parse_hello(connection.read_line(max_line_size)) catch Malformed(e) {
    return hang_up(edit connection, :bad(e.part))
  }

  seat = match auth_throttle.verify_token_text(connection.socket, token, tokens) {
    :valid(name) => Seat.parse(name) else panic("main has checked the tokens' names")
    :invalid => return hang_up(edit connection, :denied)
    :try_later => return hang_up(edit connection, :later)
  }

  if Hub.join(seat, hello, Clock.monotonic()) is some(reason) {
    return hang_up(edit connection, reason)
  }

  occupant = Occupant { seat }
  converse(edit connection, occupant.seat, hello.description().silence) catch Malformed(e) {
    hang_up(edit connection, :bad(e.part))
  }
}

// Serves a side until its connection ends. Only this task writes to it, and it takes each line from
// the link just as it's sent, so nothing piles up or goes stale behind a side that reads slowly.
fn converse(edit connection: Connection, seat: Seat, silence: Duration) {
  // The link gets each line as it was read, with the time at which it was.
  claim before Hub.receive(_, given, at) {
    last Connection.read_line returned line and line == given and last Clock.monotonic returned at
  }

  // It never waits for a write to finish, since it wouldn't hear the side meanwhile.
  claim Connection.send never called and Connection.flush never called

  // It never sleeps past the time that the link asked for.
  claim before Connection.wait_for_more_input_or(_, _, timeout, _) {
    last Hub.wake_time returned asked
      and last Clock.monotonic returned now
      and timeout <= asked - now
  }

  connection.read_timeout = silence
  connection.write_timeout = silence
  var hang_up_time = Clock.monotonic() + silence
  loop {
    send_what_is_due(edit connection, seat)
    connection.mark_idle()
    if listener.is_draining() { fail listener.EndReason.draining }
    wake_time = min(Hub.wake_time(seat), hang_up_time)
    event = connection.wait_for_more_input_or(
      seat.changed(),
      wake_time - Clock.monotonic(),
      () => Hub.wake_time(seat) < wake_time,
    )
    if event is :input and take_line(edit connection) is some(line) {
      Hub.receive(seat, line, Clock.monotonic())
      hang_up_time = Clock.monotonic() + silence
    }

    if Clock.monotonic() >= hang_up_time { fail listener.EndReason.idle }
  }
}

spec fn message_lines(taken: [Message?]) -> [u8] {
  taken.flat_map(each => if each is some(message) { message.line().bytes } else { [] })
}

fn send_what_is_due(edit connection: Connection, seat: Seat) {
  // All that's taken from the link is sent, in order and with nothing added.
  claim before Connection.send(_, bytes) {
    last Hub.take_notices returned notices
      and bytes
        == notices.map(notice => notice.line()).join("")
          + message_lines(Hub.next_message.calls.map(call => call.result else none))
  }

  claim if succeeds {
    Connection.send.calls.size == 1 and Hub.take_notices.calls.size == 1
  }

  claim if succeeds {
    after Connection.send returned _ { Connection.flush returned _ }
  }

  claim before Hub.take_notices(_, at) { last Clock.monotonic returned at }
  claim before Hub.next_message(_, at) { last Clock.monotonic returned at }

  now = Clock.monotonic()
  var lines = Hub.take_notices(seat, now).map(notice => notice.line()).join("")
  while lines.size < batch_size and Hub.next_message(seat, now) is some(message) {
    lines.add(message.line())
  }

  connection.send(lines)
  connection.flush()
}

// Returns none if only part of a line has arrived, since waiting for the rest would miss timers.
fn take_line(edit connection: Connection) -> List<u8>? {
  if not connection.buffered().has('\n') and connection.buffered_size() <= max_line_size {
    return none
  }

  connection.read_line(max_line_size)
}

fn hang_up(edit connection: Connection, reason: Goodbye) { connection.send(reason.line()) }

pub fn send_goodbye(socket: net.Conn, reason: listener.EndReason) {
  goodbye: Goodbye = match reason {
    :full => :full
    :draining => :shutdown
    :idle => :silent
    :too_long => :bad("length")
    :stopped(_) | :closed | :aborted => return
  }

  _ = Net.write(socket, goodbye.line())
}
