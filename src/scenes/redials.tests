// A tractor whose connection drops, and that carries on over a new one.
import tasks
import server/scenarios
import ./device { Device, waits }
import ./relay { Pair, first_reply, hello, session, with_pair }

with scenarios

// A tractor that begins by waiting 100 ms is leaving the tool time to start its procedure and ask.
const redialing = Pair { tractor: session }

// ## Requests and replies

test "a redial replaces a connection that's still open, and nothing more from that counts" {
  with_pair(
    redialing,
    tool => {
      tool.say("request 1 22f190")
      expect tool.listen_for(4s, skip: waits) == ["away", "reply 1 2 6202", "back"]
    },
    tractor => {
      _ = tasks.sleep(100ms)
      expect tractor.hear() == "request 1 22f190"
      for fields in ["session=b got=0", "", "session=a got=1 rate=8000"] {
        expect first_reply("rival {fields}", hello(:tractor, fields)) == "bye taken"
      }

      guess = hello(:tractor, "session=a got=1").replace("token-of", "guess-at")
      expect first_reply("guess", guess) == "bye denied"
      var fresh = redialing.redial(got: 1)
      expect fresh.hear() == "resumed 1 0"
      expect tractor.hear() == "bye replaced"
      tractor.say_at_once("reply 1 2 6201")
      tractor = fresh
      expect tractor.listen_for(100ms).is_empty()
      tractor.say("reply 1 2 6202")
      expect tractor.hear() == "unlinked"
    },
  )
}

test "a request that's open when the connection is reset is answered after the redial" {
  has_read = each(false, true)
  with_pair(
    redialing,
    tool => {
      tool.say("request 1 3101ff00")
      expect tool.listen_for(50ms) == ["wait 1 7f3178"]
      expect tool.listen_for(1s, skip: waits) == ["away"]
      expect tool.listen_for(1s, skip: waits) == ["reply 1 2 7101"]
      expect tool.listen_for(200ms, skip: waits) == ["back"]
      tool.say("request 2 22f190")
      expect tool.listen_for(6s, skip: waits) == ["reply 2 1 62"]
    },
    tractor => {
      _ = tasks.sleep(100ms)
      if has_read { expect tractor.hear() == "request 1 3101ff00" }
      tractor.close(is_reset: true)
      _ = tasks.sleep(1s)
      tractor = redialing.redial(got: if has_read { 1 } else { 0 })
      expect tractor.hear() == "resumed 1 0"
      expect tractor.listen_for(100ms).join("") == if has_read { "" } else { "request 1 3101ff00" }
      tractor.say("reply 1 2 7101")
      expect tractor.hear() == "request 2 22f190"
      tractor.say("reply 2 1 62")
      expect tractor.hear() == "unlinked"
    },
  )
}

test "a write that fails is a drop too, and its request goes out after the redial" {
  with_pair(
    redialing,
    tool => {
      expect tool.listen_for(100ms).is_empty()
      Net.write_some.answer_next(:closed)  // Only the relay calls this, and no ping is due.
      tool.say("request 1 22f190")
      expect tool.listen_for(2s, skip: waits) == ["away", "back"]
    },
    tractor => {
      expect tractor.listen_for(200ms).is_empty()
      expect Net.write_some(bytes: "request 1 22f190\n".bytes) returned :closed
      tractor = redialing.redial(got: 0)
      expect tractor.listen_for(3s) == ["resumed 1 0", "request 1 22f190", "unlinked"]
    },
  )
}

test "a reply goes on from its last whole line, over one drop after another" {
  got = each(1, 0)
  with_pair(
    redialing,
    tool => {
      tool.say("request 1 22f190")
      expect tool.listen_for(7s, skip: waits) == ["away", "reply 1 6 62f190414243", "back"]
    },
    tractor => {
      _ = tasks.sleep(100ms)
      expect tractor.hear() == "request 1 22f190"
      tractor.send("reply 1 3 7f2278\nreply 1 2 7e00\nreply 1 6 62f1\npart 1 9041\npart 1 42")
      tractor.close()
      _ = tasks.sleep(100ms)
      tractor = redialing.redial(got)
      expect tractor.listen_without_pongs(100ms) == ["resumed 1 4"]
      tractor.say("part 1 4243")
      tractor.close()
      _ = tasks.sleep(100ms)
      tractor = redialing.redial(got)
      expect tractor.hear() == "resumed"
      expect tractor.hear() == "unlinked"
    },
  )
}

test "a redial is told the count of a reply's lines, even if that's more than a byte holds" {
  with_pair(
    redialing,
    tool => {
      tool.say("request 1 23")
      expect tool.listen_for(2s, skip: waits)
        == ["away", "reply 1 301 63{"00".repeat(299)}01", "back"]
    },
    tractor => {
      expect tractor.hear() == "request 1 23"
      tractor.say("reply 1 301 63" + "\npart 1 00".repeat(299))
      tractor.close()
      _ = tasks.sleep(100ms)
      tractor = redialing.redial(got: 1)
      expect tractor.hear() == "resumed 1 300"
      tractor.say("part 1 01")
      expect tractor.hear() == "unlinked"
    },
  )
}

test "an objection to a keep-alive counts among a reply's lines, and isn't the answer" {
  with_pair(
    redialing,
    tool => {
      tool.say("request 1 3101ff00")
      expect tool.listen_for(2s, skip: waits) == ["away", "reply 1 3 7f3172", "back"]
    },
    tractor => {
      expect tractor.hear() == "request 1 3101ff00"
      tractor.say("reply 1 3 7f3e21")
      tractor.close()
      _ = tasks.sleep(100ms)
      tractor = redialing.redial(got: 1)
      expect tractor.listen_for(100ms) == ["resumed 1 1"]
      tractor.say("reply 1 3 7f3172")
      expect tractor.hear() == "unlinked"
    },
  )
}

test "requests are taken as usual during a hold, and one that's canceled never goes out" {
  with_pair(
    redialing,
    tool => {
      expect tool.hear() == "away"
      tool.say("request 1 2f010203\ncancel 1\nrequest 2 22f190\nrequest 3 22f191")
      expect tool.listen_for(3s, skip: waits) == ["failed 1 canceled", "refused 3 busy", "back"]
    },
    tractor => {
      _ = tasks.sleep(100ms)
      tractor.close()
      _ = tasks.sleep(1s)
      tractor = redialing.redial(got: 0)
      expect tractor.listen_for(1500ms) == ["resumed 2 0", "request 2 22f190"]
      expect tractor.hear() == "unlinked"
    },
  )
}

type CutSize = Int where 0 <= it <= 40
type Ending = close | reset | hang

test "wherever its bytes are cut, and however each connection ends, the reply comes whole" (
  cuts: [(CutSize, Ending); 4],
) {
  lines = [
    "reply 1 3 7f2278\n", "reply 1 6 62f1\n", "reply 1 2 7e00\n", "part 1 90\n", "part 1 414243\n",
  ]
  with_pair(
    redialing,
    tool => {
      tool.say("request 1 22f190")
      expect tool.listen_for(3s, skip: waits).sorted() == ["away", "back", "reply 1 6 62f190414243"]
    },
    tractor => {
      _ = tasks.sleep(100ms)
      expect tractor.hear() == "request 1 22f190"
      var unsent = lines.join(""), abandoned = List<Device>()
      for (size, ending) in cuts {
        tractor.send_at_once(unsent.first_bytes(size))
        if ending is not :hang { tractor.close(is_reset: ending is :reset) }
        abandoned.push(replace(edit tractor, redialing.redial(got: 1)))
        unsent = match tractor.hear().words().list() {
          ["resumed", "1", count] => lines[(count.to_int() else panic("no count"))..].join("")
          ["resumed"] => ""
          else => panic("the tractor wasn't resumed")
        }
      }

      tractor.send(unsent)
      expect tractor.listen_for(2s).is_empty()
      expect tractor.hear() == "unlinked"
    },
  )
}

test "a replaced connection that's behind doesn't disturb the link when it ends" {
  with_pair(
    redialing,
    tool => {
      // These are more than the network will hold for a tractor that has stopped reading.
      for _ in 0..20 {
        tool.say("request 1 {"36".repeat(4096)}")
        _ = tool.listen_for(5ms)
        tool.say("cancel 1")
        _ = tool.listen_for(5ms)
      }

      tool.say("request 2 22f190")
      expect tool.listen_for(10s, skip: waits) == ["away", "reply 2 1 62", "back"]
    },
    tractor => {
      _ = tasks.sleep(1100ms)
      var stuck = replace(edit tractor, redialing.redial(got: 0))
      expect tractor.listen_for(10ms) == ["resumed 21 0", "request 21 22f190"]
      stuck.say_at_once("reply 21 1 7f\nquit")
      tractor.say("reply 21 1 62")
      expect tractor.listen_for(6s).is_empty()
      expect not stuck.listen_for(100ms).has("request 21 22f190")
      expect tractor.hear() == "unlinked"
    },
  )
}

// ## Cover and verdicts

test "a tractor that's away is covered for no longer than one that's there" {
  is_redialing = each(false, true)
  with_pair(
    Pair { ..redialing, tool: "answer-here=1 silence=2000" },
    tool => {
      expect tool.hear() == "away"
      start = Clock.monotonic()
      var heard = List<Text>()
      for (at, line) in [
        (500, "request 1 22f190"),
        (1000, "request 2 3e00"),
        (2200, "request 3 3e00"),
      ] {
        heard.append(tool.timeline(start, at))
        tool.say(line)
      }

      heard.append(tool.timeline(start, 6500))
      expect heard == [
        "500 wait 1 7f2278",
        "1000 here 7e00",
        "2000 silent tractor",
        "2500 failed 1 silent",
        if is_redialing { "2500 back 1" } else { "5000 unlinked" },
      ]
    },
    tractor => {
      expect tractor.listen_for(100ms).is_empty()
      tractor.say("here")
      tractor.close()
      _ = tasks.sleep(if is_redialing { 1500ms } else { 6s })
      tractor = Pair { ..redialing, says_here: false }.redial(got: 0)
      expect tractor.hear() == if is_redialing { "resumed 1 0" } else { "welcome" }
      _ = tractor.listen_for(6s)
    },
  )
}

test "a procedure is judged again over the new leg, and none starts until then" {
  starts_again = each(false, true)
  pair = Pair { tractor: "{session} idle=2000", steps: "key,deadline=500" }
  with_pair(
    pair,
    tool => {
      expect tool.hear() == "away"
      if starts_again {
        tool.say("start p\nrequest 1 22f190")
        expect tool.listen_for(4s, skip: waits)
          == ["not-started away", "refused 1 no-procedure", "back 601"]
      } else {
        expect tool.listen_for(4s, skip: waits) == ["back 601", "too-slow step key 753 500", "slow"]
      }
    },
    tractor => {
      _ = tasks.sleep(100ms)
      tractor.close()
      tractor = Pair { ..pair, tractor_delay: 600ms }.redial(got: 0)
      expect tractor.listen_for(610ms) == ["resumed", "here 3e00"]

      // Each goes when half of the 1,400 ms of slack on the new leg is used.
      expect tractor.listen_for(3100ms) == List.filled(4, "here 3e00")
      expect tractor.hear() == "unlinked"
    },
  )
}
