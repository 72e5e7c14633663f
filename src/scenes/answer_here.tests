// A tool whose "still here" needs an answer.
import tasks
import server/scenarios
import ./device { Device }
import ./relay { Pair, hello, with_pair, with_relay }

with scenarios

test "a tool's \"still here\" is answered in time if it asked for that, even during a request" {
  field = each("answer-here=1", "")
  answers: List<Text> = if field.is_empty() { [] } else { ["here 7e00"] }
  with_pair(
    Pair { tool: field, steps: none },
    tool => {
      tool.say("request 1 3e00")
      expect tool.listen_for(50ms) == answers
      expect tool.listen_for(1s).is_empty()
      tool.say("start read\nrequest 2 22f190")
      expect tool.listen_for(50ms) == ["started", "wait 2 7f2278"]
      tool.say("request 3 3e00")
      expect tool.listen_for(50ms) == answers
      expect tool.listen_for(4s) == ["wait 2 7f2278", "reply 2 3 62f190"]
    },
    tractor => {
      expect tractor.hear() == "request 1 22f190"
      expect tractor.listen_for(3s).is_empty()
      tractor.say("reply 1 3 62f190")
      expect tractor.hear() == "unlinked"
    },
  )
}

// Says the tool's "still here" once a second, and returns what it hears in each of those seconds.
fn Device.ask_each_second(edit self, seconds: Int) -> List<Text> {
  var heard = List<Text>()
  for _ in 0..seconds {
    @say("request 1 3e00")
    heard.push(@listen_for(1s).join(", "))
  }

  heard
}

test "a tool's \"still here\" gets no answer, then or later, unless the tractor is there" {
  with_relay(() => {
    _ = tasks.all(
      () => {
        var tool = Device.dial(hello(:tool, "answer-here=1"), 0s)
        expect tool.ask_each_second(3) == ["welcome", "", "linked 2 2"]
        expect tool.ask_each_second(4) == List.filled(4, "here 7e00")
        expect tool.ask_each_second(3) == ["here 7e00, silent tractor", "", ""]
        expect tool.ask_each_second(3) == ["here 7e00", "here 7e00, unlinked", ""]
      },
      () => {
        _ = tasks.sleep(1500ms)
        var tractor = Device.dial_and_link(hello(:tractor), 0s)
        tractor.say("here")
        expect tractor.listen_for(5s).is_empty()
        expect tractor.listen_for(5ms) == ["silent tractor"]
        expect tractor.listen_for(2s).is_empty()
        tractor.say("here")
        expect tractor.listen_for(2s).is_empty()
      },
    )
  })
}
