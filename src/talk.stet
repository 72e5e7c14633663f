// Handles one connection: it signs a side in, and then carries lines to and from its link.
import net
import tasks
import server/auth_throttle
import server/config
import server/listener { Connection }
import ./description { Description, Hello }
import ./fields { Malformed }
import ./hub { Admission, Hub, Pass, Seat }
import ./outbox { Outbox, TooFarBehind }
import ./protocol { Goodbye, max_line_size }

pub const options: listener.Options = listener.Options {
  shutdown_timeout: 4s,
  files_per_connection: 0,
}

// Frees the seat however the connection ends, unless it's being held or a redial has taken it.
unique type Occupant { pass: Pass } cleanup Hub.leave(pass)

spec fn frees_its_seat() -> Bool {
  after Hub.join returned :seated(given) { Hub.leave(given) called }
    and Hub.leave.calls.size <= 1
    and (Hub.leave never called or Hub.join returned :seated(_))
}

pub fn handle_connection(edit connection: Connection, tokens: config.Tokens) {
  // It only takes the seat that's named by the token in its own first line.
  claim before auth_throttle.verify_token_text(_, shown, known) {
    identical(known, tokens) and last protocol.parse_hello returned greeting and greeting.0 == shown
  }

  claim before Hub.join(taken, described, _) {
    last auth_throttle.verify_token_text returned :valid(name)
      and Seat.parse(name) == taken
      and last protocol.parse_hello returned greeting
      and greeting.1 == described
  }

  // It only acts in the seat that it was given.
  claim before Hub.receive(used, _, _) { Hub.join returned :seated(used) }
  claim before Hub.take_notices(used, _) { Hub.join returned :seated(used) }
  claim before Hub.next_message(used, _) { Hub.join returned :seated(used) }
  claim before Hub.disconnect(used, _) { Hub.join returned :seated(used) }
  claim before Hub.wake_time(used) { Hub.join returned :seated(used) }

  // It frees that seat and no other, whether it hangs up or the connection fails.
  claim if succeeds { frees_its_seat() }
  claim if fails { frees_its_seat() }

  connection.mark_idle()
  (token, hello) = protocol.parse_hello(connection.read_line(max_line_size)) catch Malformed(e) {
    return hang_up(edit connection, :bad(e.part))
  }

  seat = match auth_throttle.verify_token_text(connection.socket, token, tokens) {
    :valid(name) => Seat.parse(name) else panic("main has checked the tokens' names")
    :invalid => return hang_up(edit connection, :denied)
    :try_later => return hang_up(edit connection, :later)
  }

  occupant = match take_seat(seat, hello) {
    :seated(pass) => Occupant { pass }
    :refused(reason) => return hang_up(edit connection, reason)
  }

  var outbox = Outbox.new()
  converse(edit connection, edit outbox, occupant.pass, hello.description()) catch e {
    // Any other ending is the relay's own doing.
    if e is listener.EndReason(:closed | :aborted) {
      Hub.disconnect(occupant.pass, Clock.monotonic())
    }

    // A goodbye could land in the middle of a line, and there's no room for one anyway.
    if not outbox.is_empty() { fail listener.EndReason.aborted }
    match e {
      Malformed(malformed) => hang_up(edit connection, :bad(malformed.part))
      Goodbye(reason) => hang_up(edit connection, reason)
      TooFarBehind(_) => fail listener.EndReason.aborted
      listener.EndReason(reason) => fail reason
    }
  }
}

// This claim can't be in `handle_connection`, where the token throttle reads the clock too.
fn take_seat(seat: Seat, hello: Hello) -> Admission {
  claim before Hub.join(_, _, at) { last Clock.monotonic returned at }

  Hub.join(seat, hello, Clock.monotonic())
}

// Serves a side until its connection ends. Only this task writes to it, and it takes messages from
// the link only as they're sent, so they don't pile up or go stale behind a side that reads slowly.
fn converse(
  edit connection: Connection,
  edit outbox: Outbox,
  pass: Pass,
  description: Description,
) {
  // The link gets each line as it was read, with the time at which it was.
  claim before Hub.receive(_, given, at) {
    last Connection.read_line returned line and line == given and last Clock.monotonic returned at
  }

  // It never waits for a write to finish, since it wouldn't hear the side meanwhile.
  claim Connection.send never called

  // It keeps one outbox, so that nothing in it is lost.
  claim Outbox.new never called

  // The link is asked what's due at the time that it is, and that's written before any wait.
  claim before Outbox.fill(_, _, at) { last Clock.monotonic returned at }
  claim before Connection.wait_for_more_input_or(_, _, _, _) {
    after Outbox.fill returned _ { Outbox.send returned _ }
  }

  // It never sleeps past the time that the link asked for, unless there's no room to write.
  claim before Net.wait_for_any(_, _) {
    last Net.write_some(_, bytes) returned :sent(count) and count < bytes.size
  }

  claim before Connection.wait_for_more_input_or(_, _, timeout, _) {
    last Hub.wake_time returned asked
      and last Clock.monotonic returned now
      and timeout <= asked - now
  }

  silence = description.silence
  connection.read_timeout = silence
  connection.write_timeout = silence
  var hang_up_time = Clock.monotonic() + silence
  loop {
    // The side has all of its silence to answer a ping, since the wait for one isn't its doing.
    if outbox.fill(pass, Clock.monotonic()) { hang_up_time = Clock.monotonic() + silence }
    outbox.send(connection.socket)
    connection.mark_idle()
    if listener.is_draining() { fail listener.EndReason.draining }
    var wake_time = min(Hub.wake_time(pass), hang_up_time)
    if not outbox.is_empty() {
      wait_for_room_or_input(connection, hang_up_time)
      wake_time = MonotonicTime.distant_past()
    }

    event = connection.wait_for_more_input_or(
      pass.seat.changed(),
      wake_time - Clock.monotonic(),
      () => Hub.wake_time(pass) < wake_time,
    )
    if event is :input and has_line(connection) {
      line = connection.read_line(max_line_size)
      if description.session is not none and protocol.is_quit(line) and Hub.is_seated(pass) {
        fail Goodbye.quit
      }

      Hub.receive(pass, line, Clock.monotonic())
      hang_up_time = Clock.monotonic() + silence
    }

    if not Hub.is_seated(pass) { fail Goodbye.replaced }
    if Clock.monotonic() >= hang_up_time { fail listener.EndReason.idle }
  }
}

// Waits until the side has taken some of what was written, or has sent something.
fn wait_for_room_or_input(connection: Connection, deadline: MonotonicTime) {
  if has_line(connection) { return }
  sockets = [connection.socket]
  _ = tasks.limit_waits(deadline - Clock.monotonic(), () => Net.wait_for_any(sockets, sockets))
}

// Returns false if only part of a line has arrived, since waiting for the rest would miss timers.
fn has_line(connection: Connection) -> Bool {
  connection.buffered().has('\n') or connection.buffered_size() > max_line_size
}

fn hang_up(edit connection: Connection, reason: Goodbye) { connection.send(reason.line()) }

pub fn send_goodbye(socket: net.Conn, reason: listener.EndReason) {
  goodbye: Goodbye = match reason {
    :full => :full
    :draining => :shutdown
    :idle => :silent
    :too_long => :bad("length")
    :stopped(_) | :closed | :aborted => return
  }

  _ = Net.write(socket, goodbye.line())
}
