// Messages that expect no answer, and the tractor's objections to them.
import tasks
import server/scenarios
import ./device { Device, waits }
import ./relay { Pair, session, with_pair }

with scenarios

// A side that only answers pings would soon be called silent, if a `send` started that count.
const sending = Pair { both: "silence=2000", says_here: false }

// Gives a `send`, whose `sent` has to come at once.
fn Device.send_message(edit self, tag: Int, hex: Str) {
  @say("send {tag} {hex}")
  expect @hear_by(Clock.monotonic() + 5ms)?.line == "sent {tag}"
}

test "a `send` brings no \"please wait\" and no failure from a tractor that only answers pings" {
  with_pair(
    sending,
    tool => {
      tool.send_message(1, "1083")
      expect tool.listen_for(5s).is_empty()
    },
    tractor => {
      expect tractor.listen_for(6s) == ["request 1 1083", "unlinked"]
    },
  )
}

test "a `send` is refused just as a request is, and only a tool gives one" {
  with_pair(
    sending,
    tool => {
      tool.say("end\nsend 1 1083\nstart p\nrequest 2 22f190\nsend 3 1083")
      expect tool.listen_for(100ms, skip: waits)
        == ["refused 1 no-procedure", "started", "refused 3 busy"]
      tool.say("send 4")
      expect tool.hear() == "bye bad command"
    },
    tractor => {
      expect tractor.listen_for(1s) == ["request 2 22f190", "unlinked"]
      tractor.say("send 4 1083")
      expect tractor.hear() == "bye bad command"
    },
  )
}

test "a `send` that's held goes out once after the redial, unless it's canceled" {
  is_canceled = each(false, true)
  pair = Pair { ..sending, tractor: session }
  with_pair(
    pair,
    tool => {
      expect tool.hear() == "away"
      tool.say("send 1 1083\nrequest 2 22f190")
      expect tool.listen_for(300ms) == ["refused 2 busy"]
      if is_canceled { tool.say("cancel 1") }
      expect tool.listen_for(210ms) == [if is_canceled { "failed 1 canceled" } else { "sent 1" }]
      expect tool.listen_for(5s, skip: waits) == ["back"]
    },
    tractor => {
      expect tractor.listen_for(100ms).is_empty()
      tractor.close()
      _ = tasks.sleep(500ms)
      tractor = pair.redial(got: 0)
      expect tractor.listen_for(100ms).join(", ")
        == if is_canceled { "resumed" } else { "resumed 1 0, request 1 1083" }
      tractor = pair.redial(got: 0)
      expect tractor.listen_for(6s) == ["resumed", "unlinked"]
    },
  )
}

fn Device.send_two_and_ask(edit self) {
  @send_message(1, "1083")
  @send_message(2, "8582")
  @say("request 3 22f190")
}

fn Device.hear_all_three(edit self) {
  for line in ["request 1 1083", "request 2 8582", "request 3 22f190"] { expect @hear() == line }
}

test "a tool may ask again as soon as a `send` has gone out, and can't cancel it then" {
  with_pair(
    sending,
    tool => {
      tool.send_two_and_ask()
      expect tool.listen_for(100ms, skip: waits) == ["reply 3 2 6201"]
      tool.say("cancel 1")
      expect tool.listen_for(1s).is_empty()
    },
    tractor => {
      tractor.hear_all_three()
      tractor.say("reply 3 2 6201")
      expect tractor.listen_for(2s) == ["unlinked"]
    },
  )
}

test "an objection to a `send` comes as `late`, and leaves the open request's reply whole" {
  (fields, reply) =
    each(("", "reply 3 4 62f19041"), ("frame=1", "reply 3 4 62, part 3 f1, part 3 90, part 3 41"))
  with_pair(
    Pair { ..sending, tool: fields },
    tool => {
      tool.send_two_and_ask()
      expect tool.listen_for(3s, skip: waits).join(", ") == "late 1 7f1022, {reply}"
    },
    tractor => {
      tractor.hear_all_three()
      tractor.say("reply 3 4 62f1\nreply 1 3 7f1078\nreply 1 3 7f1022\nreply 1 2 5003")
      tractor.say("reply 2 3 7f85\npart 2 22\npart 3 9041")
      expect tractor.listen_for(4s) == ["unlinked"]
    },
  )
}

test "the last eight that have gone out are remembered, even after `end`" {
  with_pair(
    sending,
    tool => {
      for tag in 1..=9 { tool.send_message(tag, "1083") }
      tool.say("end")
      expect tool.listen_for(110ms) == ["late 2 7f1012"]
      expect tool.listen_for(1s).is_empty()
    },
    tractor => {
      for number in 1..=9 { expect tractor.hear() == "request {number} 1083" }
      expect tractor.listen_for(100ms).is_empty()
      tractor.say("reply 1 3 7f1022\nreply 2 3 7f1012")
      expect tractor.hear() == "unlinked"
    },
  )
}

test "a new tool gets no `late` for what the one before it sent" {
  with_pair(
    sending,
    tool => {
      tool.send_message(1, "1083")
      tool.close()
      _ = tasks.sleep(10ms)
      tool = Pair { ..sending, steps: none }.link_up(:tool)
      expect tool.listen_for(1s).is_empty()
    },
    tractor => {
      expect tractor.hear() == "request 1 1083" and tractor.hear() == "unlinked"
      expect tractor.hear().starts_with("linked ")
      tractor.say("reply 1 3 7f1022")
      expect tractor.hear() == "unlinked"
    },
  )
}

const block = "36".repeat(4096)

type Interruption = by_tool | objection | quit | redial

test "a `send` that's crossing only ends in `sent`, which is only early for its `late` or `unlinked`" {
  (interruption, heard) = each(
    (Interruption.by_tool, "100 refused 2 busy, 600 sent 1"),
    (Interruption.objection, "100 sent 1, 100 late 1 7f3671"),
    (Interruption.quit, "100 sent 1, 100 unlinked"),
    (Interruption.redial, "100 away, 600 sent 1"),
  )
  pair = Pair { tractor: "{session} rate=8000", says_here: false }
  with_pair(
    pair,
    tool => {
      start = Clock.monotonic()
      tool.say("send 1 {block}")
      var lines = tool.timeline(start, 100)
      if interruption is :by_tool { tool.say("request 2 22f190\ncancel 1") }
      lines.append(tool.timeline(start, 1000))
      expect lines.join(", ") == heard
    },
    tractor => {
      expect tractor.hear() == "request 1 {block}"
      expect tractor.listen_for(100ms).is_empty()
      match interruption {
        :by_tool => {}
        :objection => tractor.say("reply 1 3 7f3671")
        :quit => tractor.say("quit")
        :redial => {
          tractor.close()
          tractor = Pair { ..pair, says_here: true }.redial(got: 0)
          expect tractor.hear() == "resumed"
        }
      }

      expect tractor.hear() == if interruption is :quit { "bye quit" } else { "unlinked" }
    },
  )
}

test "a new tool doesn't wait for the bytes of one that has left, or get its `sent`" {
  pair = Pair { tractor: "rate=1000" }
  with_pair(
    pair,
    tool => {
      start = Clock.monotonic()
      tool.say("send 1 {block}")  // Its `sent` is due in 5,120 ms.
      expect tool.listen_for(5ms).is_empty()
      tool.close()
      _ = tasks.sleep(1ms)
      tool = pair.link_up(:tool)
      tool.say("request 2 22f190")
      expect tool.hear_by(Clock.monotonic() + 5ms)?.line == "reply 2 2 6201"
      expect Clock.monotonic() - start < 1100ms
      expect tool.listen_for(6s).is_empty()
    },
    tractor => {
      expect tractor.hear() == "request 1 {block}" and tractor.hear() == "unlinked"
      expect tractor.hear().starts_with("linked ")
      expect tractor.hear() == "request 2 22f190"
      tractor.say("reply 2 2 6201")
      expect tractor.hear() == "unlinked"
    },
  )
}
