import ./description { Hello, Pace }
import ./playback { Playback }

const vocabulary = "wait=7fss78 tool-here=3e80 tractor-here=7e00"

// Returns what a procedure would miss, as "SUBJECT NEEDED ALLOWED".
fn missed(
  tool_delay: Duration,
  tractor_delay: Duration,
  steps: Str,
  tractor_fields: Str = "",
  pace: Str = "frame=8 gap=5 block=4",
) -> List<Text> {
  tool_fields = "answer=50 patience=500 idle=1000 {pace} silence=4000 {vocabulary}"
  :tool(tool, expectations) = Hello.parse(:tool, tool_fields.words().list()) else panic("no tool")
  tractor =
    Hello.parse(:tractor, "idle=2000 silence=5000 {vocabulary} {tractor_fields}".words().list())
  conditions = Conditions {
    tool,
    expectations,
    tool_delay,
    tractor: tractor.description(),
    tractor_delay,
  }

  conditions.shortfalls(steps.words().list().map(word => Step.parse(word)))
    .map(each => "{each.subject} {each.needed} {each.allowed}")
}

test "a step needs both legs, with a margin, and its own work" {
  expect missed(8ms, 400ms, "key,deadline=530,work=20").is_empty()
  expect missed(8ms, 400ms, "read key,deadline=529,work=20 jog,deadline=100 erase,deadline=9000")
    == ["step key 530ms 529ms", "step jog 510ms 100ms"]
}

test "a pause between blocks costs a round trip to the tool, in place of a shorter gap" {
  expect missed(8ms, 0s, "one,deadline=1,bytes=32 two,deadline=1,bytes=33")
    == ["step one 28.75ms 1ms", "step two 38.75ms 1ms"]
}

test "between two blocks, a step needs the longer of the gap and the tool's leg, and not both" {
  (tool_delay, block, needed_ms) = each((24ms, 1, 3000), (24ms, 8, 2565), (8ms, 1, 2485))
  steps = "fits,deadline={needed_ms},bytes=700 read,deadline={needed_ms - 1},bytes=700"
  expect missed(tool_delay, 0s, steps, pace: "frame=7 gap=20 block={block}")
    == ["step read {Duration.from_ms(needed_ms)} {Duration.from_ms(needed_ms - 1)}"]
}

// Plays a reply to a tool that says `next` as each frame reaches it. Returns the time from when the
// tool asked until it had the last frame.
fn time_to_play(size: ReplySize, pace: Pace, round_trip: Duration) -> Duration {
  var playback = Playback.new(1, List.filled(size, u8(0)), pace)
  start = Clock.monotonic()
  var now = start
  while not playback.is_done() {
    if playback.frame_time() is some(time) {
      now = max(now, time)
      expect playback.next_frame(now) is not none
    } else {
      now += round_trip
      playback.allow_next_block()
    }
  }

  now - start + round_trip
}

type Small = Int where 1 <= it <= 10
type Ms = Int where 0 <= it <= 40
type ReadingSize = Int where 1 <= it <= 700

test "a step needs a quarter more than its reply really takes to play, at any pace" (
  size: ReadingSize,
  frame: Small,
  block: Small?,
  gap_ms: Ms,
  trip_ms: Ms,
) {
  trip = Duration.from_ms(trip_ms)
  needed = time_to_play(size, Pace { frame, gap: Duration.from_ms(gap_ms), block }, trip) * 5 / 4
  pace = "frame={frame} gap={gap_ms} {if block is some(count) { "block={count}" } else { "" }}"
  expect missed(trip, 0s, "read,deadline=1,bytes={size}", pace: pace).join("")
    == if needed > 1ms { "step read {needed} 1ms" } else { "" }
}

test "with a rate, a step also needs the time for both of its messages, and a quarter more" {
  expect missed(8ms, 400ms, "key,deadline=655,work=20,sends=92,bytes=8", "rate=1000").is_empty()
  expect missed(8ms, 400ms, "key,deadline=654,work=20,sends=92,bytes=8", "rate=1000")
    == ["step key 655ms 654ms"]
  expect missed(8ms, 400ms, "key,deadline=530,work=20,sends=4096,bytes=8").is_empty()
}

test "no time is lost at the highest rate, or at the lowest" {
  expect missed(0s, 0s, "key,deadline=20,work=20", "rate=1000000000") == ["step key 20.001ms 20ms"]
  expect missed(0s, 0s, "dump,deadline=600000,sends=4096,bytes=1048576", "rate=1")
    == ["timer tractor-idle 5120s 2s", "timer silence 5120s 4s", "step dump 1316659.19375s 600s"]
}

test "a procedure with no deadlines still needs every timer to be kept" {
  expect missed(40ms, 1600ms, "read").is_empty()
  expect missed(44ms, 1604ms, "read") == ["timer answer 55ms 50ms", "timer tractor-idle 2.005s 2s"]
  expect missed(4s, 0s, "read") == [
    "timer answer 5s 50ms",
    "timer patience 5s 500ms",
    "timer tool-idle 5s 1s",
    "timer silence 5s 4s",
  ]
}

test "the tractor's timers need the longer of its leg and the longest request, and not both" {
  expect missed(0s, 1600ms, "a,sends=800 b,sends=800,bytes=4096", "rate=500").is_empty()
  expect missed(0s, 1604ms, "a,sends=801", "rate=500") == ["timer tractor-idle 2.005s 2s"]
  expect missed(0s, 1604ms, "a,sends=1 b,sends=804 c,sends=803", "rate=500")
    == ["timer tractor-idle 2.01s 2s"]
}

test "a step whose deadline can't be read is never taken for one without any" {
  word =
    each("deadline=5", ",deadline=5", "a,dedline=5", "a,deadline=0", "a,deadline=", "a,", "a\x1b")
  expect Step.parse(word) fails Malformed { .. }
}

test "a step's name has up to 32 letters, digits, hyphens and underscores" {
  name = "Az09-_" + "a".repeat(26)
  expect Step.parse(name) == Step { name, deadline: none, work: 0s, request_size: 1, reply_size: 1 }
  expect Step.parse(each(name + "a", "a.b", "é")) fails Malformed { part: "step" }
}

test "a step's request has from 1 to 4,096 bytes" {
  expect Step.parse("a,sends=4096").request_size == 4096
  expect Step.parse(each("a,sends=0", "a,sends=4097")) fails Malformed { part: "sends" }
}
