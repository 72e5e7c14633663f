// Which of the tractor's lines make up the tool's reply.
import server/scenarios
import ./device { waits }
import ./relay { Pair, with_pair }

with scenarios

test "a stray \"still here\", whole or in pieces, doesn't take the place of a failed erase" {
  with_pair(
    Pair {},
    tool => {
      tool.say("request 1 3101ff00")
      expect tool.hear(skip: waits) == "reply 1 3 7f3172"
      expect tool.listen_for(1s).is_empty()
    },
    tractor => {
      expect tractor.hear() == "request 1 3101ff00"
      for line in ["reply 1 2 7e00", "reply 1 2 7e", "part 1 00", "reply 1 3 7f3172"] {
        expect tractor.listen_for(100ms).is_empty()
        tractor.say(line)
      }

      expect tractor.hear() == "unlinked"
    },
  )
}

test "a stray \"still here\" doesn't spoil a reading, or keep a request open" {
  with_pair(
    Pair {},
    tool => {
      tool.say("request 1 22f190")
      expect tool.hear(skip: waits) == "reply 1 6 62f17e009041"
      tool.start("p")
      asked_at = Clock.monotonic()
      tool.say("request 2 22f190")
      expect tool.hear(skip: waits) == "failed 2 silent"
      expect 5s <= Clock.monotonic() - asked_at <= 5005ms
      expect tool.listen_for(2s).is_empty()
    },
    tractor => {
      expect tractor.hear() == "request 1 22f190"
      tractor.say("reply 1 6 62f1\nreply 1 2 7e00\npart 1 7e00\npart 1 9041")
      tractor.set_saying_here(false)
      expect tractor.hear() == "request 2 22f190"
      for _ in 0..12 {
        tractor.say("reply 2 2 7e00")
        expect tractor.listen_for(500ms).is_empty()
      }

      expect tractor.hear() == "unlinked"
    },
  )
}

test "the tractor's \"still here\" answers a request that begins as the tool's does" {
  with_pair(
    Pair { both: "tool-here=3e80" },
    tool => {
      tool.say("request 1 3e00")
      expect tool.hear(skip: waits) == "reply 1 2 7e00"
    },
    tractor => {
      expect tractor.hear() == "request 1 3e00"
      tractor.say("reply 1 2 7e00")
      expect tractor.hear() == "unlinked"
    },
  )
}

test "an objection to a keep-alive doesn't take the place of an answer, a `late` or a reading" {
  with_pair(
    Pair {},
    tool => {
      tool.say("request 1 3101ff00")
      expect tool.hear(skip: waits) == "reply 1 3 7f3172"
      tool.say("send 2 1083")
      expect tool.listen_for(100ms, skip: waits) == ["sent 2", "late 2 7f1022"]
      tool.say("request 3 22f190")
      expect tool.listen_for(1s, skip: waits) == ["reply 3 4 62f19041"]
    },
    tractor => {
      expect tractor.hear() == "request 1 3101ff00"
      tractor.say("reply 1 3 7f3e21\nreply 1 3 7f3e78\nreply 1 3 7f3172")
      expect tractor.hear() == "request 2 1083"
      tractor.say("reply 2 3 7f3e21\nreply 2 3 7f1022")
      expect tractor.hear() == "request 3 22f190"
      tractor.say("reply 3 4 62f1\nreply 3 3 7f3e21\npart 3 9041")
      expect tractor.hear() == "unlinked"
    },
  )
}

test "what only looks like an objection to a keep-alive is still an answer" {
  (pattern, request, answer) = each(
    ("7fss78", "3e01", "3 7f3e12"),
    ("7fss78", "22f190", "4 7f3e2100"),
    ("7f0078", "22f190", "3 7f0021"),
  )
  with_pair(
    Pair { both: "wait={pattern}" },
    tool => {
      tool.say("request 1 {request}")
      expect tool.hear(skip: waits) == "reply 1 {answer}"
    },
    tractor => {
      expect tractor.hear() == "request 1 {request}"
      tractor.say("reply 1 {answer}")
      expect tractor.hear() == "unlinked"
    },
  )
}

test "a \"please wait\" between two pieces garbles a reading" {
  with_pair(
    Pair {},
    tool => {
      tool.say("request 1 22f190")
      expect tool.listen_for(6s, skip: waits) == ["failed 1 garbled"]
    },
    tractor => {
      expect tractor.hear() == "request 1 22f190"
      tractor.say("reply 1 4 62f1\nreply 1 3 7f2278\npart 1 9041")
      expect tractor.hear() == "unlinked"
    },
  )
}
