// Long requests and sends, on a tractor's leg that carries just the `rate` that it described.
import server/scenarios
import ./device { Device, waits, warnings }
import ./relay { Pair, with_pair }

with scenarios

const block = "36".repeat(4096)
const waits_and_warnings = waits + warnings

// Plays a tractor whose leg has just that rate, and whose session drops after `idle`. It answers
// what begins with 22 at once, and returns each request's bytes when the tool has left.
fn Device.serve_at(edit self, rate: Int, idle: Duration = forever) -> List<Text> {
  @width = 2 * rate
  var requests = List<Text>(), deadline = Clock.monotonic() + idle
  loop {
    heard = @hear_by(deadline) else panic("the tractor's session ran out")
    if heard.line == "unlinked" { return requests }
    expect heard.line == "here 3e00" or heard.line.starts_with("request ")
    deadline = heard.at + idle
    ["request", number, hex] = heard.line.words().list() else continue
    requests.push(hex)
    if hex.starts_with("22") { @say("reply {number} 2 6201") }
  }
}

// ## The tractor's `idle`

test "a long request doesn't let the tractor's session drop, however late after a keep-alive" {
  (command, pause) = (each("request", "send"), each(50ms, 600ms, 900ms))
  with_pair(
    Pair { tractor: "rate=2800 idle=2000", steps: none },
    tool => {
      // The first keep-alive goes as the sides are linked.
      tool.say("start block,deadline=2000,sends=4096,bytes=2")
      expect tool.listen_for(pause) == ["started"]
      tool.say("{command} 1 {block}")
      _ = tool.listen_for(4s)
    },
    tractor => { expect tractor.serve_at(2800, idle: 2s) == [block] },
  )
}

type ThinRate = Int where 500 <= it <= 10_000
type IdleMs = Int where 500 <= it <= 4000
type Tenths = Int where 0 <= it <= 10
type Asking = request | send | canceled_request

// The tool is quiet for some tenths of the tractor's `idle`, and then asks with a message that's
// some tenths short of the longest.
data Turn { quiet: Tenths, asking: Asking, short_by: Tenths }

// Starts a procedure with nearly the longest `sends` that the link allows, and returns that.
fn Device.start_longest(edit self) -> Int {
  var longest = 4096
  loop {
    @say("start a b,sends={longest} c")
    if @hear(skip: waits_and_warnings) == "started" { return longest }
    longest = longest * 19 / 20
  }
}

test "whenever the tool asks, in a procedure that starts, the tractor's session never drops" (
  rate: ThinRate,
  idle_ms: IdleMs,
  turns: [Turn; 4],
) {
  idle = Duration.from_ms(idle_ms)
  with_pair(
    Pair { tractor: "rate={rate} idle={idle_ms}", steps: none },
    tool => {
      longest = tool.start_longest()
      for turn in turns {
        _ = tool.listen_for(idle * turn.quiet / 10)
        hex = "22".repeat(max(longest * (10 - turn.short_by) / 10, 1))
        tool.say("{if turn.asking is :send { "send" } else { "request" }} 1 {hex}")
        if turn.asking is :canceled_request {
          _ = tool.listen_for(5ms)
          tool.say("cancel 1")
          _ = tool.listen_for(5ms)
        } else {
          while tool.hear().cut(' ').0 is not "sent" | "reply" | "failed" {}
        }
      }

      _ = tool.listen_for(idle)
    },
    tractor => { expect tractor.serve_at(rate, idle).size == turns.size },
  )
}

// ## The step after a `send`

test "a step meets its deadline after long sends, each of whose `sent` waits for its bytes" {
  count = each(1, 8)
  steps = "{"block,sends=4096 ".repeat(count)} check,deadline=300,sends=3,bytes=2"
  with_pair(
    Pair { both: "silence=2000", tractor: "rate=8000", steps },
    tool => {
      for tag in 1..=count {
        sent_at = Clock.monotonic()
        tool.say("send {tag} {block}")
        expect tool.hear(skip: waits_and_warnings) == "sent {tag}"
        expect 640ms <= Clock.monotonic() - sent_at <= 643ms
      }

      asked_at = Clock.monotonic()
      tool.say("request 9 22f190")
      expect tool.hear(skip: waits_and_warnings) == "reply 9 2 6201"
      expect Clock.monotonic() - asked_at <= 300ms
    },
    tractor => {
      expect tractor.serve_at(8000) == List.filled(count, block) + ["22f190"]
    },
  )
}

type SendingRate = Int where 2000 <= it <= 100_000
type SendSize = Int where 1 <= it <= 4096

test "whatever is sent before it, a step of a procedure that started meets its deadline" (
  rate: SendingRate,
  has_idle: Bool,
  rounds: [[SendSize; 3]; 2],
) {
  (idle_field, idle) = if has_idle { ("idle=3000", 3s) } else { ("", forever) }
  with_pair(
    Pair {
      tractor: "rate={rate} {idle_field}",
      steps: "block,sends=4096 check,deadline=50,sends=3,bytes=2",
    },
    tool => {
      for sizes in rounds {
        for size in sizes {
          tool.say("send 1 {"36".repeat(size)}")
          expect tool.hear(skip: waits_and_warnings) == "sent 1"
        }

        asked_at = Clock.monotonic()
        tool.say("request 2 22f190")
        expect tool.hear(skip: waits_and_warnings) == "reply 2 2 6201"
        expect Clock.monotonic() - asked_at <= 50ms
      }
    },
    tractor => { expect tractor.serve_at(rate, idle).size == 8 },
  )
}
