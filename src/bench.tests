// Drives one link through its lines, with no network and a clock that the test moves.
import ./description { Hello, Side }
import ./link { Link }
import ./protocol { Command }

const vocabulary = "wait=7fss78 tool-here=3e80 tractor-here=7e00"

// Both legs answer pings at once, unless a test stalls them.
pub type Bench {
  link: Link = Link.new(last_number: 0),
  began: MonotonicTime,
  pub readonly now: MonotonicTime,
  pub heard: List<(Side, MonotonicTime, Text)> = [],
  pub stalled: Side? = none,
  pub tractor_silence: Duration = 5s,  // The tool's is 4 s.
  owed_pong: Int = 0,
  connections: Map<Side, Int> = Map(),  // each side's latest
}

pub fn Bench.new() -> Bench { Bench { began: Clock.monotonic(), now: Clock.monotonic() } }

// Returns a bench whose sides are linked.
pub fn Bench.linked(tool: Str = "", tractor: Str = "") -> Bench {
  var bench = Bench.new()
  bench.join(:tool, tool)
  bench.join(:tractor, tractor)
  bench.wait(1s)
  bench.forget()
  bench
}

// Returns a bench on which a procedure is running.
pub fn Bench.started(tool: Str = "", tractor: Str = "") -> Bench {
  var bench = Bench.linked(tool, tractor)
  bench.say(:tool, "start read")
  expect bench.lines(:tool).has("started")
  bench.forget()
  bench
}

// Drops what has been heard, and counts times from now.
pub fn Bench.forget(edit self) {
  @heard.clear()
  @began = @now
}

pub fn Bench.join(edit self, side: Side, more_fields: Str = "") {
  own = if side is :tool {
    "answer=50 patience=2000 silence=4000"
  } else {
    "silence={@tractor_silence.ms()}"
  }

  expect @link.join(Hello.parse(side, "{own} {vocabulary} {more_fields}".words().list()), @now)
    is none
  @connections[side] = @link.connection_count
  @wait(0s)
}

pub fn Bench.is_connected(self, side: Side) -> Bool {
  @connections.get(side) is some(connection) and @link.is_seated(side, connection)
}

pub fn Bench.disconnect(edit self, side: Side) {
  @link.disconnect(side, @now)
  @wait(0s)
}

// Has a tractor with session a dial in again.
pub fn Bench.redial(edit self, got: Int, more_fields: Str = "") {
  @join(:tractor, "session=a got={got} {more_fields}")
}

pub fn Bench.leave(edit self, side: Side) {
  @link.leave(side)
  @wait(0s)
}

pub fn Bench.say(edit self, side: Side, line: Str) {
  @say_unserved(side, line)
  @wait(0s)
}

// Neither side is served yet, as when its connection has no room to write.
pub fn Bench.say_unserved(edit self, side: Side, line: Str) {
  @link.receive(side, Command.parse(side, line), @now)
}

pub fn Bench.wait_unserved(edit self, time: Duration) { @now += time }

// Has the stalled side answer its ping at last.
pub fn Bench.end_stall(edit self) {
  @say(@stalled.take() else panic("no side is stalled"), "pong {@owed_pong}")
}

// Lets time pass, and serves each side only when the link asks to be woken for it.
pub fn Bench.wait(edit self, time: Duration) {
  until = @now + time
  while Side.all.min_by(side => @wake_time(side)) is some(side) and @wake_time(side) <= until {
    @now = max(@now, @wake_time(side))
    @serve(side)
  }

  @now = until
}

fn Bench.wake_time(self, side: Side) -> MonotonicTime {
  if @is_connected(side) { @link.wake_time(side) } else { MonotonicTime.distant_future() }
}

fn Bench.serve(edit self, side: Side) {
  for notice in @link.take_notices(side, @now) {
    match notice {
      :ping(number) => if @stalled == side {
        @owed_pong = number
      } else {
        @link.receive(side, :pong(number), @now)
      }
      else => @heard.push((side, @now, notice.line().trim()))
    }
  }

  while @link.next_message(side, @now) is some(message) {
    @heard.push((side, @now, message.line().trim()))
  }
}

// Returns what a side has heard since the last look.
pub fn Bench.lines(edit self, side: Side) -> List<Text> {
  @timed_lines(side).map(line => line[line.find_or_end(' ') + 1..])
}

// The same, with each line's time before it.
pub fn Bench.timed_lines(edit self, side: Side) -> List<Text> {
  lines = @heard.filter(each => each.0 == side).map(each => "{each.1 - @began} {each.2}")
  @heard.retain(each => each.0 != side)
  lines
}
