// A whole exchange between two devices with strict timers, over legs that take time.
import codec
import tasks
import server/scenarios
import ./device { Device, warnings }
import ./relay { Pair, with_pair, with_relay }

with scenarios

// `ask_strictly` and `answer_slowly` hold the relay to these timers and this pace.
pub const strict = Pair {
  tool: "answer=50 patience=500 silence=4000 frame=7 gap=20 block=4",
  tractor: "idle=2000",
  tool_delay: 10ms,
  tractor_delay: 600ms,
  says_here: false,
}

// Asks as a real tool does, which gives up the moment that one of its timers runs out. It returns
// the reply in hex, or the line that says why there's none.
fn Device.ask_strictly(edit self, request: Str) -> Text {
  @say("request 1 {request}")
  var deadline = Clock.monotonic() + 50ms, reply = "", size = 0, frame_count = 0
  var frame_at = MonotonicTime.distant_past()
  loop {
    heard = @hear_by(deadline) else panic("the tool's timer ran out")
    if heard.is_any_of(warnings) { continue }
    deadline = heard.at + 500ms
    frame: Text = match heard.line.words().list() {
      ["wait", "1", hex] => {
        expect hex == "7f{request[..2]}78"
        @say("here")
        continue
      }
      ["reply", "1", total, hex] => {
        size = total.to_int() else panic("no size")
        hex
      }
      ["part", "1", hex] => hex
      else => return heard.line
    }

    // The simulated network delays each line by 0 or 1 ms. link.tests has the exact gaps.
    expect frame.size <= 14 and heard.at - frame_at >= 20ms - 1ms
    frame_at = heard.at
    frame_count += 1
    reply.add(frame)
    if reply.size == 2 * size { return reply }
    if frame_count % 4 == 0 { @say("next 1") }
  }
}

// Answers one request as a slow tractor does: "please wait" twice, and then `reply` in two halves.
// It returns the longest time for which it got no message.
fn Device.answer_slowly(edit self, reply: Str) -> Duration {
  var heard_at = Clock.monotonic(), longest_gap = 0s
  half = reply.size / 4 * 2
  script = [
    "reply 1 3 7f2278",
    "reply 1 3 7f2278",
    "reply 1 {reply.size / 2} {reply[..half]}",
    "part 1 {reply[half..]}",
    "here",
  ]
  for line in script {
    until = Clock.monotonic() + 2s
    while @hear_by(until) is some(heard) {
      expect heard.line is "here 3e00" | "request 1 22f190" | "unlinked"
      longest_gap = max(longest_gap, heard.at - heard_at)
      heard_at = heard.at
    }

    @say(line)
  }

  longest_gap
}

pub fn read_slowly(pair: Pair) {
  reading = codec.hex("a long reading from the tractor on link {pair.link}, in several blocks")
  _ = pair.play(
    tool => { expect tool.ask_strictly("22f190") == reading },
    tractor => {
      expect tractor.answer_slowly(reading) + pair.tractor_delay <= 2s
    },
  )
}

test "no timer runs out in a long exchange, up to the slowest legs that are accepted" {
  pair = Pair { ..strict, tool_delay: each(1ms, 38ms), tractor_delay: each(1ms, 600ms, 1598ms) }
  with_relay(() => read_slowly(pair))
}

test "a tractor whose connection hangs is covered for until the limit, and then dropped" {
  with_pair(
    strict,
    tool => {
      asked_at = Clock.monotonic()
      expect tool.ask_strictly("22f190") == "failed 1 silent"
      expect 4s <= Clock.monotonic() - asked_at <= 4020ms
      expect tool.listen_for(2s).last() == "unlinked"
    },
    _ => { _ = tasks.sleep(10s) },
  )
}

test "timers are kept while a line is only partly there, and it counts once it's whole" {
  with_pair(
    strict,
    tool => { expect tool.ask_strictly("22f190") == "62f190" },
    tractor => {
      while tractor.hear() != "request 1 22f190" {}
      tractor.send("reply 1 3 62")
      expect tractor.listen_without_pongs(2s) == ["here 3e00", "here 3e00"]
      tractor.say("f190")
      _ = tractor.listen_for(1s)
    },
  )
}

test "a reply that's followed at once by a hang-up still arrives" {
  with_pair(
    strict,
    tool => {
      tool.say("request 1 1101")
      expect tool.listen_for(2s).has("reply 1 2 5101")
    },
    tractor => {
      while tractor.hear() != "request 1 1101" {}
      tractor.say("reply 1 2 51\npart 1 01")
      _ = tractor.listen_for(tractor.delay)
    },
  )
}
