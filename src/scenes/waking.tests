// What one side does has to wake the other's connection.
import server/scenarios
import ./relay { Pair, with_pair }

with scenarios

// No ping is due for a while, and the first "please wait" only after 5 s, so a connection that
// isn't woken by the other will be late.
const quiet = Pair {
  tool: "answer=10000 patience=500 silence=4000",
  tractor: "idle=2000",
  says_here: false,
}

test "a request, its reply and a hang-up are each passed on at once" {
  with_pair(
    quiet,
    tool => {
      expect tool.listen_for(100ms).is_empty()
      tool.say("request 1 1101")
      expect tool.listen_for(10ms) == ["reply 1 2 5101"]
      expect tool.listen_for(80ms).is_empty()
      expect tool.listen_for(20ms) == ["unlinked"]
    },
    tractor => {
      expect tractor.listen_for(50ms) == ["here 3e00"]
      expect tractor.hear() == "request 1 1101"
      tractor.say("reply 1 2 5101")
      _ = tractor.listen_for(100ms)
    },
  )
}

test "a tool that has fallen silent is told so as soon as the tractor is" {
  with_pair(
    quiet,
    tool => {
      expect tool.listen_for(100ms).is_empty()
      tool.say("here")
      expect tool.listen_for(4s).is_empty()
      expect tool.listen_for(10ms) == ["silent tool"]
      expect tool.listen_for(1s) == ["unlinked"]
    },
    tractor => {
      expect tractor.listen_for(50ms) == ["here 3e00"]
      expect tractor.listen_for(4200ms).last() == "silent tool"
    },
  )
}

test "keep-alives resume in time when a silent tool speaks, however near the next ping is" {
  phase = each(0..20) * 25ms
  with_pair(
    Pair { tool: "silence=4000", tractor: "idle=60", says_here: false, steps: none },
    tool => {
      _ = tool.listen_for(phase)
      tool.say("here")
      expect tool.hear() == "silent tool"
      tool.say("here")
      _ = tool.listen_for(1s)
    },
    tractor => {
      var deadline = Clock.monotonic() + 60ms
      loop {
        heard = tractor.hear_by(deadline) else panic("the tractor's session ran out")
        if heard.line == "unlinked" { return }
        if heard.line == "here 3e00" { deadline = heard.at + 60ms }
      }
    },
  )
}
