// A tool that doesn't take its lines as fast as the relay has them.
import tasks
import server/scenarios { checkpoint, send_sigterm }
import ./device { Device, warnings }
import ./relay { Pair, first_reply, hello, with_pair }

with scenarios

// The tool waits long enough to need no "please wait".
const reading = Pair {
  tool: "answer=10000 patience=500 silence=4000",
  tractor: "idle=2000",
  says_here: false,
}

fn Device.ask_at_length(edit self) {
  expect @listen_for(100ms).is_empty()
  @say("request 1 23")
}

// Has the tractor answer with the longest reply, which is more than the network will hold.
fn Device.answer_at_length(edit self) {
  expect @hear() == "here 3e00" and @hear() == "request 1 23"
  piece = "00".repeat(4096)
  @say("reply 1 1048576 {piece}" + "\npart 1 {piece}".repeat(255))
}

// Reads nothing for `time`, as an adapter whose bus is busy does, but says that it's still here.
fn Device.talk_without_reading(edit self, time: Duration) {
  until = Clock.monotonic() + time
  while Clock.monotonic() < until {
    @say_at_once("here")
    _ = tasks.sleep(min(500ms, until - Clock.monotonic()))
  }
}

// Has the tool ask for the longest reply, and stop reading for each pause in turn as that arrives.
fn read_with_pauses(pauses: [Duration]) {
  with_pair(
    reading,
    tool => {
      tool.ask_at_length()
      for frame in 0..256 {
        line = tool.hear(skip: warnings)
        expect line == "{if frame == 0 { "reply 1 1048576" } else { "part 1" }} {"00".repeat(4096)}"
        if pauses.get(frame) is some(pause) { tool.talk_without_reading(pause) }
      }
    },
    tractor => {
      tractor.answer_at_length()
      loop {
        heard = tractor.hear_by(Clock.monotonic() + 2s) else panic("the tractor's session ran out")
        if heard.line == "unlinked" { return }
        expect heard.line == "here 3e00"
      }
    },
  )
}

test "a tool that takes a long reply slowly isn't called silent, and gets all of it" {
  read_with_pauses([each(3900ms, 10s)])
}

type PauseMs = Int where 0 <= it <= 12_000

test "however a tool that's here spaces its reads, no timer runs out and no byte is lost" (
  pauses: [PauseMs; 12],
) {
  read_with_pauses(pauses.map(ms => Duration.from_ms(ms)))
}

test "a tool that stops reading is dropped, so that its seat is free again" {
  with_pair(
    Pair { ..reading, tool: "patience=500 silence=4000" },
    tool => {
      tool.say_at_once("request 1 23")
      _ = tasks.sleep(10s)
    },
    tractor => {
      tractor.answer_at_length()
      expect tractor.listen_for(6s).last() == "unlinked"
      expect first_reply("again", hello(:tool)) == "welcome"
    },
  )
}

test "a tool that keeps giving commands and reads nothing is dropped, and doesn't fill memory" {
  with_pair(
    reading,
    tool => {
      expect tool.listen_for(100ms).is_empty()
      for _ in 0..200 {
        tool.say_at_once("start" + " key,deadline=1,work=2".repeat(300))
      }

      _ = tasks.sleep(10s)
    },
    tractor => {
      expect tractor.listen_for(50ms) == ["here 3e00"]
      expect tractor.listen_for(1s).last() == "unlinked"
    },
  )
}

test "a side that's behind is cut off without a goodbye, which could land inside a line" {
  with_pair(
    reading,
    tool => {
      tool.ask_at_length()
      expect tool.hear().starts_with("reply 1 1048576 ")
      tool.talk_without_reading(1s)
      tool.say_at_once("dance")
      _ = tasks.sleep(1s)
      expect tool.listen_for(1s).all(line => line == "part 1 {"00".repeat(4096)}")
    },
    tractor => {
      tractor.answer_at_length()
      expect tractor.listen_for(1200ms).last() == "unlinked"
    },
  )
}

test "a shutdown doesn't wait for a tool that's behind with a reply and keeps talking" {
  with_pair(
    reading,
    tool => {
      tool.ask_at_length()
      expect tool.hear().starts_with("reply 1 1048576 ")
      tool.talk_without_reading(10s)
    },
    tractor => {
      tractor.answer_at_length()
      _ = tractor.listen_for(1200ms)
      since = checkpoint()
      send_sigterm()
      expect since.exit_codes() == [0] and checkpoint().at - since.at < 1000
    },
  )
}

test "a tool can cancel a reply that's going out at full speed" {
  with_pair(
    reading,
    tool => {
      tool.ask_at_length()
      expect tool.hear().starts_with("reply 1 1048576 ")
      tool.say("cancel 1")
      lines = tool.listen_for(200ms)
      expect lines.last() == "failed 1 canceled" and lines.size < 255
    },
    tractor => {
      tractor.answer_at_length()
      _ = tractor.listen_for(1s)
    },
  )
}
