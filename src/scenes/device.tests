// Plays a tool or a tractor in a test of the whole relay. It answers pings by itself.
import net
import tasks

// The first words of the lines that a tool may pass over, by giving them as `skip`.
pub const waits: List<Text> = ["wait"]
pub const warnings: List<Text> = ["too-slow", "slow", "recovered"]

// A line from the relay, and when it arrived.
pub data Heard { line: Text, at: MonotonicTime }

pub fn Heard.is_any_of(self, first_words: [Text]) -> Bool { first_words.has(@line.cut(' ').0) }

// All of its leg's delay is on the way to the relay, and only the way back has a width.
pub type Device {
  socket: net.Conn,
  pub delay: Duration,
  in_flight: Deque<(MonotonicTime, Text)> = Deque(),
  pub width: Int? = none,  // the bytes of lines that its leg carries in a second
  arriving: Deque<(MonotonicTime, Text)> = Deque(),
  unread: List<u8> = [],
  answers_pings: Bool = true,
  next_here: MonotonicTime = MonotonicTime.distant_future(),  // and twice a second from then
  pub readonly measured_ms: Int = 0,  // both legs together, as the relay reported them
}

pub fn Device.dial(hello: Str, delay: Duration) -> Device {
  var device = Device { socket: net.connect("127.0.0.1", 8090), delay }
  device.say(hello)
  device
}

pub fn Device.set_saying_here(edit self, says_here: Bool) {
  @next_here = if says_here { Clock.monotonic() } else { MonotonicTime.distant_future() }
}

pub fn Device.say(edit self, line: Str) { @send("{line}\n") }

pub fn Device.send(edit self, text: Str) {
  @in_flight.push_back((Clock.monotonic() + @delay, text))
}

// Says it without waiting for the device's next read.
pub fn Device.say_at_once(edit self, line: Str) { @send_at_once("{line}\n") }

pub fn Device.send_at_once(edit self, text: Str) { _ = Net.write(@socket, text) }

// Ends the connection, once all that it has said is on its way.
pub fn Device.close(edit self, is_reset: Bool = false) {
  while @in_flight.pop_front() is some((_, text)) { _ = Net.write(@socket, text) }
  if is_reset { Net.reset_on_close(@socket) }
  Net.close(@socket)
}

// Returns the next line that isn't a ping, or none if there's none by `deadline`.
pub fn Device.hear_by(edit self, deadline: MonotonicTime) -> Heard? {
  loop {
    while @unread.find('\n') is some(newline) {
      start = max(Clock.monotonic(), @arriving.last()?.0 else Clock.monotonic())
      crossing = if @width is some(width) { 1s * (newline + 1) / width } else { 0s }
      @arriving.push_back((start + crossing, @unread[..newline].utf8_lossy()))
      @unread.remove_range(0, newline + 1)
    }

    while @arriving.first() is some((arrival, _)) and arrival <= Clock.monotonic() {
      (_, line) = @arriving.pop_front() else panic("it was just there")
      number = line.strip_prefix("ping ") else return Heard { line, at: Clock.monotonic() }
      if @answers_pings { @say("pong {number}") }
    }

    if Clock.monotonic() >= @next_here {
      @say("here")
      @next_here = Clock.monotonic() + 500ms
    }

    while @in_flight.first() is some((arrival, line)) and arrival <= Clock.monotonic() {
      _ = Net.write(@socket, line)
      @in_flight.pop_front()
    }

    if Clock.monotonic() >= deadline { return none }
    next_line = min(@in_flight.first()?.0 else deadline, @arriving.first()?.0 else deadline)
    until = min(min(deadline, @next_here), next_line)
    outcome =
      tasks.limit_waits(until - Clock.monotonic(), () => Net.read(@socket, edit @unread, 65536))
    if outcome is :closed { return none }
  }
}

pub fn Device.hear(edit self, skip: [Text] = []) -> Text {
  loop {
    heard = @hear_by(Clock.monotonic() + 10s) else panic("the relay said nothing")
    if not heard.is_any_of(skip) { return heard.line }
  }
}

// The simulated network delays each line by 0 or 1 ms, so a round trip that takes no time is
// measured as up to 2 ms. Such a `back` is returned without its number.
pub fn Device.listen_for(edit self, time: Duration, skip: [Text] = []) -> List<Text> {
  deadline = Clock.monotonic() + time
  var lines = List<Text>()
  while @hear_by(deadline) is some(heard) {
    if heard.is_any_of(skip) { continue }
    lines.push(if heard.line is "back 0" | "back 1" | "back 2" { "back" } else { heard.line })
  }

  lines
}

// The same, but the pongs are dropped, since one can't be sent in the middle of another line.
pub fn Device.listen_without_pongs(edit self, time: Duration) -> List<Text> {
  @answers_pings = false
  lines = @listen_for(time)
  @answers_pings = true
  lines
}

// Returns the lines until `last_ms` after `start`, each with its time to the nearest 100 ms.
pub fn Device.timeline(edit self, start: MonotonicTime, last_ms: Int) -> List<Text> {
  var lines = List<Text>()
  while @hear_by(start + Duration.from_ms(last_ms)) is some(heard) {
    lines.push("{((heard.at - start).ms() + 50) / 100 * 100} {heard.line}")
  }

  lines
}

// Dials in, and waits until the other side has too and both legs are measured.
pub fn Device.dial_and_link(hello: Str, delay: Duration) -> Device {
  var device = Device.dial(hello, delay)
  expect device.hear() == "welcome"
  for _ in 0..10 {
    device.say("here")
    heard = device.hear_by(Clock.monotonic() + 1s) else continue
    ["linked", tool, tractor] = heard.line.words().list() else panic("not linked: {heard.line}")
    device.measured_ms = [tool, tractor].sum(ms => ms.to_int() else panic("no delay"))
    return device
  }

  panic("the sides weren't linked")
}

pub fn Device.start(edit self, steps: Str) {
  @say("start {steps}")
  expect @hear() == "started"
}
