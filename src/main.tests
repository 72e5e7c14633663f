// These tests run the real main on a simulated network and clock.
import tasks
import server/scenarios { checkpoint, close, run_command, send_sigterm, wait, write_bytes }
import ./scenes/device { Device }

with scenarios

const tokens = "TOKENS=tool/a:token-of-the-tool-a,tractor/a:token-of-the-tractor-a,"
  + "tool/b:token-of-the-tool-b,tractor/b:token-of-the-tractor-b"

// The relay numbers its requests from 1 here. restarts.tests leaves that to chance.
fn with_relay(scenario: fn()) {
  Random.below.answer_next(0)
  scenarios.run(main, settings: [tokens, "--listen", "127.0.0.1:8090"], scenario)
}

// Sends a line on the named connection, which stays open, and returns the first line in reply.
fn first_reply(connection: Str, line: Str) -> Text {
  write_bytes(connection, "{line}\n", 1s).bytes().utf8_lossy().cut('\n').0
}

const vocabulary = "wait=7fss78 tool-here=3e80 tractor-here=7e00"
const tool_hello = "tool token-of-the-tool-a answer=50 patience=500 silence=4000 {vocabulary}"
const tractor_hello = "tractor token-of-the-tractor-a idle=2000 silence=5000 {vocabulary}"

// ## Sides that say `here` twice a second

const talking_fields = "silence=5000 wait=7fss78 tool-here=3e00 tractor-here=7e00"
const talking_tool = "tool token-of-the-tool-a answer=50 patience=5000 {talking_fields}"
const talking_tractor = "tractor token-of-the-tractor-a {talking_fields}"

// Returns a device that's linked, and says `here` twice a second.
fn dial_and_talk(hello: Str, delay: Duration) -> Device {
  var device = Device.dial_and_link(hello, delay)
  device.next_here = Clock.monotonic()
  device
}

const asking_tool = "{talking_tool} answer-here=1"

fn session_hello(got: Int = 0) -> Text { "{talking_tractor} session=a got={got}" }

// Returns the tractor's new connection, on which it says `here` twice a second.
fn redial(got: Int, more_fields: Str = "", delay: Duration = 0s) -> Device {
  var device = Device.dial("{session_hello(got)} {more_fields}", delay)
  device.next_here = Clock.monotonic()
  device
}

// Returns what the tool hears, apart from "please wait". The simulated network delays each line by
// 0 or 1 ms, so a round trip that takes no time is measured as up to 2 ms.
fn Device.news_for(edit self, time: Duration) -> List<Text> {
  @listen_for(time)
    .filter(line => not line.starts_with("wait "))
    .map(line => if line is "back 0" | "back 1" | "back 2" { "back" } else { line })
}

// ## A message that expects no answer

const flashing_tool = talking_tool.replace("silence=5000", "silence=2000")
const flashing_tractor = talking_tractor.replace("silence=5000", "silence=2000")

// ## A thin leg

const block = "36".repeat(4096)

// Returns what the tool hears next, apart from "please wait" and new verdicts on its procedure.
fn Device.hear_news(edit self) -> Text {
  loop {
    line = @hear()
    if line.cut(' ').0 is not "wait" | "too-slow" | "slow" | "recovered" { return line }
  }
}

// Plays a tractor whose leg has just that rate, and whose session drops after `idle`. It answers
// what begins with 22 at once, and returns each request's bytes when the tool has left.
fn Device.serve_at(edit self, rate: Int, idle: Duration = forever) -> List<Text> {
  @width = 2 * rate
  var requests = List<Text>(), idle_end = Clock.monotonic() + idle
  loop {
    heard = @hear_by(idle_end) else panic("the tractor's session ran out")
    if heard.line == "unlinked" { return requests }
    expect heard.line == "here 3e00" or heard.line.starts_with("request ")
    idle_end = heard.at + idle
    ["request", number, hex] = heard.line.words().list() else continue
    requests.push(hex)
    if hex.starts_with("22") { @say("reply {number} 2 6201") }
  }
}

// Runs a tool beside such a tractor, and returns the requests that arrived.
fn with_thin_leg(
  rate: Int,
  idle: Duration?,
  tool: concurrent fn(edit Device),
  hellos: (Str, Str) = (talking_tool, talking_tractor),
) -> List<Text> {
  idle_field = if idle is some(limit) { "idle={limit.ms()}" } else { "" }
  var requests = List<Text>()
  with_relay(() => {
    (_, arrived) = tasks.all(
      () => {
        var device = dial_and_talk(hellos.0, 0s)
        tool(edit device)
      },
      () => {
        var device = dial_and_talk("{hellos.1} rate={rate} {idle_field}", 0s)
        device.serve_at(rate, idle else forever)
      },
    )
    requests = arrived
  })

  requests
}

test "a long request doesn't let the tractor's session drop, however late after a keep-alive" {
  (command, pause) = (each("request", "send"), each(50ms, 600ms, 900ms))
  requests = with_thin_leg(2800, 2s, tool => {
    // The first keep-alive goes as the sides are linked.
    tool.say("start block,deadline=2000,sends=4096,bytes=2")
    expect tool.listen_for(pause) == ["started"]
    tool.say("{command} 1 {block}")
    _ = tool.listen_for(4s)
  })

  expect requests == [block]
}

type ThinRate = Int where 500 <= it <= 10_000
type IdleMs = Int where 500 <= it <= 4000
type Tenths = Int where 0 <= it <= 10
type Asking = request | send | canceled_request

// The tool is quiet for some tenths of the tractor's `idle`, and then asks with a message that's
// some tenths short of the longest.
data Turn { quiet: Tenths, asking: Asking, short_by: Tenths }

// Starts a procedure with nearly the longest `sends` that the link allows, and returns that.
fn Device.start_longest(edit self) -> Int {
  var longest = 4096
  loop {
    @say("start a b,sends={longest} c")
    if @hear_news() == "started" { return longest }
    longest = longest * 19 / 20
  }
}

test "whenever the tool asks, in a procedure that starts, the tractor's session never drops" (
  rate: ThinRate,
  idle_ms: IdleMs,
  turns: [Turn; 4],
) {
  idle = Duration.from_ms(idle_ms)
  requests = with_thin_leg(rate, idle, tool => {
    longest = tool.start_longest()
    for turn in turns {
      _ = tool.listen_for(idle * turn.quiet / 10)
      hex = "22".repeat(max(longest * (10 - turn.short_by) / 10, 1))
      tool.say("{if turn.asking is :send { "send" } else { "request" }} 1 {hex}")
      if turn.asking is :canceled_request {
        _ = tool.listen_for(5ms)
        tool.say("cancel 1")
        _ = tool.listen_for(5ms)
      } else {
        while tool.hear_news().cut(' ').0 is not "sent" | "reply" | "failed" {}
      }
    }

    _ = tool.listen_for(idle)
  })

  expect requests.size == turns.size
}

test "a step meets its deadline after long sends, each of whose `sent` waits for its bytes" {
  count = each(1, 8)
  requests = with_thin_leg(
    8000,
    none,
    tool => {
      tool.say("start {"block,sends=4096 ".repeat(count)} check,deadline=300,sends=3,bytes=2")
      expect tool.hear() == "started"
      var waits = List<Duration>()
      for tag in 1..=count {
        sent_at = Clock.monotonic()
        tool.say("send {tag} {block}")
        expect tool.hear_news() == "sent {tag}"
        waits.push(Clock.monotonic() - sent_at)
      }

      asked_at = Clock.monotonic()
      tool.say("request 9 22f190")
      expect tool.hear_news() == "reply 9 2 6201"
      expect Clock.monotonic() - asked_at <= 300ms
      expect waits.all(time => 640ms <= time <= 643ms)
    },
    hellos: (flashing_tool, flashing_tractor),
  )

  expect requests == List.filled(count, block) + ["22f190"]
}

type SendingRate = Int where 2000 <= it <= 100_000
type SendSize = Int where 1 <= it <= 4096

test "whatever is sent before it, a step of a procedure that started meets its deadline" (
  rate: SendingRate,
  has_idle: Bool,
  rounds: [[SendSize; 3]; 2],
) {
  requests = with_thin_leg(rate, if has_idle { 3s } else { none }, tool => {
    tool.say("start block,sends=4096 check,deadline=50,sends=3,bytes=2")
    expect tool.hear() == "started"
    for sizes in rounds {
      for size in sizes {
        tool.say("send 1 {"36".repeat(size)}")
        expect tool.hear_news() == "sent 1"
      }

      asked_at = Clock.monotonic()
      tool.say("request 2 22f190")
      expect tool.hear_news() == "reply 2 2 6201"
      expect Clock.monotonic() - asked_at <= 50ms
    }
  })

  expect requests.size == 8
}
