import ./bench { Bench }

test "no procedure starts until both legs are measured" {
  var bench = Bench.new()
  bench.join(:tool)
  bench.wait(5s)
  bench.say(:tool, "start read")
  bench.join(:tractor)
  bench.wait(999ms)
  bench.say(:tool, "start read")
  bench.wait(1ms)
  bench.say(:tool, "start read")
  expect bench.lines(:tool)
    == ["welcome", "not-started unlinked", "not-started unlinked", "linked 0 0", "started"]
}

test "a leg that has just stalled is judged by the ping that it still owes" {
  var bench = Bench.linked()
  bench.stalled = :tractor
  bench.wait(1300ms)
  bench.say(:tool, "start key,deadline=900")
  expect bench.lines(:tool) == ["too-slow step key 1000 900", "not-started slow"]
}

test "a pong with the wrong number doesn't end a stall" {
  var bench = Bench.linked()
  bench.stalled = :tractor
  bench.wait(600ms)
  bench.say(:tractor, each("pong 3", "pong 5"))
  bench.say(:tool, "pong 4")
  bench.wait(700ms)
  bench.say(:tool, "start key,deadline=999")
  bench.say(:tool, "start key,deadline=1000")
  expect bench.lines(:tool) == ["too-slow step key 1000 999", "not-started slow", "started"]
}

test "a tractor that dials in again is measured afresh" {
  var bench = Bench.linked()
  bench.leave(:tractor)
  bench.join(:tractor)
  bench.say(:tool, "start read")
  bench.wait(1s)
  expect bench.lines(:tool) == ["unlinked", "not-started unlinked", "linked 0 0"]
}

test "no request reaches the tractor without a procedure that was accepted" {
  var bench = Bench.started()
  bench.say(:tool, each("end", "start key,deadline=10,work=11"))
  bench.say(:tool, "request 7 2702")
  expect bench.lines(:tool).last() == "refused 7 no-procedure"
  expect bench.lines(:tractor).is_empty()
}

test "a request is refused while there's no tractor" {
  var bench = Bench.started()
  bench.leave(:tractor)
  bench.say(:tool, "request 7 22f190")
  expect bench.lines(:tool) == ["unlinked", "refused 7 no-procedure"]
}

test "an open request outlives its procedure" {
  var bench = Bench.started()
  bench.say(:tool, "request 7 22f190")
  bench.say(:tool, each("end", "start read", "start key,deadline=10,work=11"))
  bench.say(:tractor, "reply 1 1 62")
  expect bench.lines(:tool).last() == "reply 7 1 62"
}

test "a reply that's canceled partway fails, and the rest of it is never played" {
  var bench = Bench.started(tool: "frame=2 gap=20")
  bench.say(:tool, "request 7 22f190")
  bench.say(:tractor, "reply 1 3 010203")
  bench.say(:tool, "cancel 7")
  bench.wait(1s)
  expect bench.lines(:tool) == ["reply 7 3 0102", "failed 7 canceled"]
}

test "a reply is held until it's whole, and one request is open at a time" {
  var bench = Bench.started()
  bench.say(:tool, "request 7 22f190")
  bench.say(:tractor, "reply 1 5 62f1")
  bench.say(:tool, "request 8 1101")
  bench.say(:tractor, "part 1 90")
  expect bench.lines(:tool) == ["refused 8 busy"]
  bench.say(:tractor, "part 1 4142")
  bench.say(:tractor, "reply 1 1 51")
  expect bench.lines(:tool) == ["reply 7 5 62f1904142"]
  expect bench.lines(:tractor) == ["request 1 22f190"]
}

test "a late reply is never taken for the next request's, even under the same tag" {
  var bench = Bench.started()
  bench.say(:tool, "request 7 3101")
  if each(true, false) {
    bench.say(:tool, "cancel 6")
    bench.say(:tool, "cancel 7")
    expect bench.lines(:tool) == ["failed 7 canceled"]
  } else {
    bench.leave(:tool)
    bench.join(:tool)
    bench.wait(1s)
    bench.say(:tool, "start read")
  }

  bench.forget()
  bench.say(:tool, "request 7 3102")
  bench.say(:tractor, "reply 1 2 7101")
  bench.say(:tractor, "reply 2 3 7f3122")
  expect bench.lines(:tool) == ["reply 7 3 7f3122"]
}

test "a reply whose pieces don't add up fails, and none of it is passed on" {
  var bench = Bench.started()
  bench.say(:tool, "request 7 22f190")
  pieces =
    each("part 1 62", "reply 1 1 62f1", "reply 1 3 62f1,part 1 9041", "reply 1 3 62,reply 1 1 62")
  for line in pieces.split(',') { bench.say(:tractor, line) }
  expect bench.lines(:tool) == ["failed 7 garbled"]
}

test "a tractor that leaves fails the open request and ends the procedure" {
  var bench = Bench.started()
  bench.say(:tool, "request 7 22f190")
  bench.say(:tractor, "reply 1 5 62f1")
  bench.leave(:tractor)
  bench.join(:tractor)
  bench.wait(1s)
  bench.say(:tractor, "part 1 904142")
  bench.say(:tool, "request 8 22f190")
  expect bench.lines(:tool)
    == ["unlinked", "failed 7 unlinked", "linked 0 0", "refused 8 no-procedure"]
}

test "a long reply goes out in the tool's frames, gaps and blocks" {
  var bench = Bench.started(tool: "frame=2 gap=20 block=2")
  bench.say(:tool, "request 7 22f190")
  bench.say(:tractor, "reply 1 9 010203040506070809")
  bench.say(:tool, "next 7")  // This is too early to count.
  bench.wait(100ms)
  bench.say(:tool, "next 6")
  bench.wait(100ms)
  bench.say(:tool, "next 7")
  bench.wait(21ms)
  bench.say(:tool, "next 7")
  bench.wait(1s)
  expect bench.timed_lines(:tool) == [
    "0s reply 7 9 0102",
    "20ms part 7 0304",
    "200ms part 7 0506",
    "220ms part 7 0708",
    "240ms part 7 09",
  ]
}

test "a reply that's whole is still delivered after the tractor has left" {
  var bench = Bench.started(tool: "frame=2 gap=20")
  bench.say(:tool, "request 7 22f190")
  bench.say(:tractor, "reply 1 3 010203")
  bench.leave(:tractor)
  bench.wait(1s)
  expect bench.lines(:tool) == ["reply 7 3 0102", "unlinked", "part 7 03"]
}

test "the time to play a reply counts against its step's deadline" {
  var bench = Bench.linked(tool: "frame=7 gap=20")
  bench.say(:tool, "start fits,deadline=125,bytes=42 dump,deadline=125,bytes=43")
  expect bench.lines(:tool) == ["too-slow step dump 150 125", "not-started slow"]
}

test "the tool is told to wait until the tractor has been silent for the shorter limit" {
  var bench = Bench.started()
  bench.say(:tool, "request 7 22f190")
  bench.wait(10s)
  bench.say(:tractor, "reply 1 1 62")
  expect bench.timed_lines(:tool) == [
    "25ms wait 7 7f2278",
    "1.025s wait 7 7f2278",
    "2.025s wait 7 7f2278",
    "3.025s wait 7 7f2278",
    "4s failed 7 silent",
    "4s silent tractor",
  ]
}

test "a quick reply needs no cover" {
  var bench = Bench.started()
  bench.say(:tool, "request 7 22f190")
  bench.wait(24ms)
  bench.say(:tractor, "reply 1 1 62")
  bench.wait(10s)
  expect bench.lines(:tool) == ["reply 7 1 62"]
}

test "only what the tractor says about the open request extends its cover" {
  (line, ending) = each(
    ("reply 1 3 7f3178", "7s failed 7 silent"),
    ("reply 1 9 71", "7s failed 7 silent"),
    ("reply 0 3 7f3178", "4s failed 7 silent"),
    ("reply 1 2 7e00", "4s failed 7 silent"),
    ("reply 1 3 7f3e78", "4s failed 7 silent"),
  )
  var bench = Bench.started()
  bench.say(:tool, "request 7 3101")
  bench.wait(3s)
  bench.say(:tractor, line)
  bench.wait(10s)
  lines = bench.timed_lines(:tool)
  expect lines.last_items(2) == [ending, "7s silent tractor"]
  expect lines[..lines.size - 2].all(each => each.ends_with(" wait 7 7f3178"))
}

test "nothing that the tool doesn't hear puts off its next \"please wait\"" {
  (side, line) = each(
    (Side.tractor, "reply 1 3 7f2278"),
    (Side.tractor, "reply 1 9 62"),
    (Side.tractor, "reply 1 2 7e00"),
    (Side.tractor, "here"),
    (Side.tool, "here"),
    (Side.tool, "next 7"),
  )
  var bench = Bench.started()
  bench.say(:tool, "request 7 22f190")
  delay = each(20ms, 1s)
  bench.wait(delay)
  bench.say(side, line)
  bench.wait(1500ms - delay)
  expect bench.timed_lines(:tool) == ["25ms wait 7 7f2278", "1.025s wait 7 7f2278"]
}

test "a piece of a reading that looks like \"please wait\" is kept" {
  var bench = Bench.started()
  bench.say(:tool, "request 7 22f190")
  for line in ["reply 1 3 7f2278", "reply 1 6 7f2278", "part 1 7f2278"] {
    bench.say(:tractor, line)
  }

  expect bench.lines(:tool) == ["reply 7 6 7f22787f2278"]
}

test "only a whole reply that's exactly the tractor's \"still here\" is dropped" {
  (pieces, heard) = each(
    ("reply 1 4 7e00,part 1 7e00", "reply 7 4 7e007e00"),
    ("reply 1 3 7e0000", "reply 7 3 7e0000"),
    ("reply 1 1 7e", "reply 7 1 7e"),
    ("reply 1 2 7e,reply 1 2 7e00,part 1 01", "reply 7 2 7e01"),
    ("reply 1 2 3e80", "reply 7 2 3e80"),
    ("reply 1 1 7e00", "failed 7 garbled"),
  )
  var bench = Bench.started()
  bench.say(:tool, "request 7 22f190")
  for line in pieces.split(',') { bench.say(:tractor, line) }
  expect bench.lines(:tool) == [heard]
}

// Guessing whose each `part` is could hand the tool 62 41 00 for 62 00 41.
test "a \"still here\" in pieces inside a reading fails it, and is never mixed into it" {
  var bench = Bench.started()
  bench.say(:tool, "request 7 22f190")
  for line in ["reply 1 3 62", "reply 1 2 7e", "part 1 00", "part 1 41", "part 1 00"] {
    bench.say(:tractor, line)
  }

  expect bench.lines(:tool) == ["failed 7 garbled"]
}

test "a reply that's the tractor's \"still here\" answers that service, and its `here` doesn't" {
  var bench = Bench.started()
  bench.say(:tool, "request 7 3e00")
  bench.say(:tractor, "here")
  expect bench.lines(:tool).is_empty()
  bench.say(:tractor, "reply 1 2 7e00")
  expect bench.lines(:tool) == ["reply 7 2 7e00"]
}

test "a tractor's session is kept alive until the tool has been silent too long, pongs or not" {
  var bench = Bench.started(tractor: "idle=3000")
  bench.wait(10s)
  expect bench.timed_lines(:tractor) == ["1.5s here 3e80", "3s here 3e80", "4s silent tool"]
  expect bench.timed_lines(:tool) == ["4s silent tool"]

  bench.say(:tool, each("here", "request 7 3e80"))
  bench.wait(10s)
  expect bench.timed_lines(:tractor)
    == ["10s here 3e80", "11.5s here 3e80", "13s here 3e80", "14s silent tool"]
  expect bench.timed_lines(:tool) == ["14s silent tool"]
}

test "a tool's session is kept alive in the same way" {
  var bench = Bench.started(tool: "idle=3000")
  bench.wait(1s)
  bench.say(:tractor, "here")
  bench.wait(10s)
  expect bench.timed_lines(:tool)
    == ["1.5s here 7e00", "3s here 7e00", "4.5s here 7e00", "5s silent tractor"]
}

test "cover lasts for the shorter silence limit, whichever side named it" {
  (tractor_silence, limit) = each((3s, 3s), (4s, 4s), (5s, 4s))
  var bench = Bench.new()
  bench.tractor_silence = tractor_silence
  bench.join(:tool)
  bench.join(:tractor, "idle=3000")
  bench.wait(1s)
  bench.say(:tool, "start read")
  bench.say(:tool, "request 7 22f190")
  bench.wait(limit - 1us)
  expect bench.lines(:tool).last() == "wait 7 7f2278"
  expect bench.lines(:tractor).last() == "here 3e80"
  bench.wait(1us)
  expect bench.lines(:tool) == ["failed 7 silent", "silent tractor", "silent tool"]
  expect bench.lines(:tractor) == ["silent tractor", "silent tool"]
}

test "a tractor that was called silent is still asked, but isn't covered for until it speaks" {
  var bench = Bench.started(tool: "idle=3000")
  bench.wait(5s)
  expect bench.lines(:tool).last() == "silent tractor"
  bench.say(:tool, "request 7 22f190")
  expect bench.lines(:tractor) == ["silent tractor", "request 1 22f190"]
  bench.wait(1s)
  (line, heard) = each(
    ("reply 1 1 62", "6s reply 7 1 62"),
    ("reply 1 3 7f2278", "6s wait 7 7f2278"),
    ("here", "6s wait 7 7f2278"),
  )
  bench.say(:tractor, line)
  expect bench.timed_lines(:tool) == [heard]
}

test "asking again doesn't renew the cover for a tractor that has said nothing" {
  var bench = Bench.started()
  bench.wait(1m)  // It isn't silent for being quiet while nobody needs to hear from it.
  bench.forget()
  for tag in 1..=2 {
    bench.say(:tool, "request {tag} 22f190")
    bench.wait(2500ms)
    bench.say(:tool, "cancel {tag}")
  }

  bench.say(:tool, "request 3 22f190")
  bench.wait(1m)
  expect bench.timed_lines(:tool) == [
    "25ms wait 1 7f2278",
    "1.025s wait 1 7f2278",
    "2.025s wait 1 7f2278",
    "2.5s failed 1 canceled",
    "2.525s wait 2 7f2278",
    "3.525s wait 2 7f2278",
    "4s silent tractor",
    "5s failed 2 canceled",
    "9s failed 3 silent",
  ]
}

test "a tractor that has answered, or has spoken since a cancel, may be quiet until it's asked" {
  var bench = Bench.started()
  bench.say(:tool, "request 7 3101")
  if each(true, false) {
    bench.say(:tractor, "reply 1 1 71")
  } else {
    bench.say(:tool, "cancel 7")
    bench.say(:tractor, "here")
  }

  bench.forget()
  bench.wait(1m)
  bench.say(:tool, "request 8 22f190")
  bench.wait(50ms)
  expect bench.lines(:tool) == ["wait 8 7f2278"]
}

test "a tool that fell silent before the tractor dialed in is never covered for" {
  var bench = Bench.new()
  bench.join(:tool)
  bench.wait(1m)
  bench.join(:tractor, "idle=3000")
  bench.wait(1m)
  expect bench.lines(:tractor) == ["welcome", "linked 0 0", "silent tool"]
}

test "a real request stands in for a keep-alive" {
  var bench = Bench.started(tractor: "idle=3000")
  bench.wait(1s)
  bench.say(:tool, "request 7 3e00")
  bench.wait(2s)
  expect bench.timed_lines(:tractor) == ["1s request 1 3e00", "2.5s here 3e80"]
}

test "a keep-alive only goes ahead of a request that's long, and has too little time left" {
  (rate, size, pause, heard) = each(
    ("rate=1000", 800, 500ms, "request"),
    ("rate=1000", 800, 500ms + 1us, "here request"),
    ("rate=1000", 4096, 0s, "request"),
    ("rate=1000", 4096, 1us, "here request"),
    ("rate=1000", 160, 999ms, "request"),
    ("rate=1000", 161, 999ms, "here request"),
    ("", 4096, 999ms, "request"),
  )
  var bench = Bench.started(tractor: "idle=2000 {rate}")
  bench.wait(pause)
  bench.say(:tool, "request 7 {"36".repeat(size)}")
  expect bench.lines(:tractor).map(line => "{line.cut(' ').0}").join(" ") == heard
}

test "a notice doesn't stand in for a keep-alive, since the device never sees it" {
  var bench = Bench.started(tool: "idle=3000")
  bench.wait(1s)
  bench.say(:tool, "start read")
  bench.wait(1s)
  expect bench.timed_lines(:tool) == ["1s started", "1.5s here 7e00"]
}

test "keep-alives stop as soon as the tool leaves" {
  var bench = Bench.started(tractor: "idle=3000")
  bench.leave(:tool)
  bench.wait(10s)
  expect bench.lines(:tractor) == ["unlinked"]
}

test "a tractor that only says that it's here doesn't keep a request open" {
  var bench = Bench.started()
  bench.say(:tool, "request 7 3101")
  for _ in 0..5 {
    bench.wait(1s)
    bench.say(:tractor, "here")
  }

  expect bench.timed_lines(:tool).last() == "4s failed 7 silent"
}

test "each \"still here\" gets its own answer, ahead of a reply whose pace it leaves alone" {
  var bench = Bench.started(tool: "answer-here=1 frame=2 gap=20")
  bench.say(:tool, "request 7 22f190")
  bench.say_unserved(:tractor, "reply 1 3 010203")
  for _ in 0..2 { bench.say_unserved(:tool, "request 7 3e80") }
  bench.wait(10ms)
  bench.say(:tool, "request 8 3e80")
  bench.wait(1s)
  expect bench.timed_lines(:tool)
    == ["0s here 7e00", "0s here 7e00", "0s reply 7 3 0102", "10ms here 7e00", "20ms part 7 03"]
  expect bench.lines(:tractor) == ["request 1 22f190"]
}

test "an answer to \"still here\" stands in for a keep-alive" {
  var bench = Bench.started(tool: "answer-here=1 idle=3000")
  bench.wait(1s)
  bench.say(:tool, "request 7 3e80")
  bench.wait(1600ms)
  expect bench.timed_lines(:tool) == ["1s here 7e00", "2.5s here 7e00"]
}

test "a \"still here\" isn't answered from the moment of silence, even if that's not yet announced" {
  (quiet, heard) = each((4s - 1us, "here 7e00"), (4s, ""))
  var bench = Bench.linked(tool: "answer-here=1")
  bench.say(:tractor, "here")
  bench.wait_unserved(quiet)
  bench.say_unserved(:tool, "request 7 3e80")
  bench.say(:tractor, "here")
  expect bench.lines(:tool).join(", ") == heard
}

test "an answer that's still unsent when the tractor falls silent or leaves is never sent" {
  var bench = Bench.linked(tool: "answer-here=1")
  bench.say_unserved(:tool, "request 7 3e80")
  if each(true, false) {
    bench.wait_unserved(3s)
    bench.wait(1s)
    bench.say(:tractor, "here")
    expect bench.lines(:tool) == ["silent tractor"]
  } else {
    bench.leave(:tractor)
    bench.join(:tractor)
    bench.wait(1s)
    expect bench.lines(:tool) == ["unlinked", "linked 0 0"]
  }
}

test "a running procedure is warned when the link slows down, and isn't cut off" {
  var bench = Bench.linked()
  bench.say(:tool, "start jog,deadline=900")
  bench.stalled = :tractor
  bench.wait(2s)
  bench.say(:tool, "request 7 2f00")
  bench.say(:tractor, "reply 1 1 6f")
  bench.end_stall()
  bench.wait(10s)
  expect bench.timed_lines(:tool) == [
    "0s started",
    "1.5s too-slow step jog 1250 900",
    "1.5s slow",
    "2s reply 7 1 6f",
    "9.5s recovered",
  ]
}

test "a running procedure is judged again with the time for its bytes" {
  var bench = Bench.linked(tractor: "rate=8000")
  bench.say(:tool, "start log,deadline=6500,bytes=39999")
  bench.stalled = :tractor
  bench.wait(800ms)
  bench.end_stall()
  bench.wait(10s)
  expect bench.lines(:tool) == ["started", "too-slow step log 6625 6500", "slow", "recovered"]
}

test "a warning about one procedure doesn't carry over to the next" {
  var bench = Bench.linked()
  bench.say(:tool, "start jog,deadline=900")
  bench.stalled = :tractor
  bench.wait(2s)
  bench.end_stall()
  expect bench.lines(:tool).last() == "slow"

  // This one fits the slower link from the start, so it has nothing to recover from.
  if each(true, false) { bench.say(:tool, "end") }
  bench.say(:tool, "start read,deadline=2500")
  bench.wait(1s)
  expect bench.lines(:tool) == ["started"]

  bench.stalled = :tractor
  bench.wait(3s)
  expect bench.lines(:tool) == ["too-slow step read 3125 2500", "slow"]
}

// ## A tractor that redials

const session = "session=a got=0"

test "a request goes out again only if the tractor neither got it nor has answered any of it" {
  (got, line, heard) = each(
    (0, "here", "resumed 2 0, request 2 3101"),
    (1, "here", "resumed 2 0, request 2 3101"),
    (3, "here", "resumed 2 0, request 2 3101"),
    (1, "reply 1 1 62", "resumed 2 0, request 2 3101"),
    (2, "here", "resumed 2 0"),
    (0, "reply 2 3 7f3178", "resumed 2 1"),
    (0, "reply 2 2 7e00", "resumed 2 1"),
  )
  var bench = Bench.started(tractor: session)
  for command in ["request 6 22f190", "cancel 6", "request 7 3101"] { bench.say(:tool, command) }
  bench.say(:tractor, line)
  bench.forget()
  bench.redial(got)
  expect bench.lines(:tractor).join(", ") == heard
  bench.say(:tractor, "reply 2 2 7101")
  expect bench.lines(:tool) == ["away", "reply 7 2 7101"]
}

test "a reply's lines are counted over all of its connections" {
  var bench = Bench.started(tractor: session)
  bench.say(:tool, "request 7 22f190")
  for line in ["reply 1 3 62", "reply 1 2 7e00", "part 1 f1", "part 1 90"] {
    bench.say(:tractor, line)
    bench.redial(got: 1)
  }

  expect bench.lines(:tractor)
    == ["request 1 22f190", "resumed 1 1", "resumed 1 2", "resumed 1 3", "resumed"]
  expect bench.lines(:tool) == ["away", "reply 7 3 62f190"]
}

test "a reply that's being played isn't asked for again" {
  var bench = Bench.started(tool: "frame=2 gap=20", tractor: session)
  bench.say(:tool, "request 7 22f190")
  bench.say(:tractor, "reply 1 3 010203")
  bench.redial(got: 0)
  bench.wait(1s)
  expect bench.lines(:tractor) == ["request 1 22f190", "resumed"]
  expect bench.lines(:tool) == ["reply 7 3 0102", "away", "part 7 03", "back 0"]
}

test "a tractor is back after three pongs on one connection" {
  var bench = Bench.started(tractor: session)
  bench.redial(got: 0)
  bench.wait(900ms)
  bench.redial(got: 0)
  bench.wait(5s)
  bench.redial(got: 0)
  expect bench.timed_lines(:tool) == ["0s away", "1.9s back 0", "5.9s away"]
}

test "a pong that's left over from the old connection doesn't measure the new one" {
  var bench = Bench.started(tractor: session)
  bench.stalled = :tractor
  bench.redial(got: 0)
  bench.say(:tractor, "pong {each(1..=3)}")
  bench.wait(400ms)
  bench.end_stall()
  bench.wait(1s)
  expect bench.lines(:tool) == ["away", "back 400"]
}

test "a procedure isn't judged while its tractor is away, and is once it's back" {
  var bench = Bench.linked(tractor: session)
  bench.say(:tool, "start jog,deadline=900")
  bench.stalled = :tractor
  bench.redial(got: 0)
  bench.wait(2s)
  bench.end_stall()
  bench.wait(1s)
  bench.redial(got: 0)
  bench.wait(1s)
  expect bench.timed_lines(:tool) == [
    "0s started",
    "0s away",
    "2.5s back 2000",
    "2.5s too-slow step jog 2500 900",
    "2.5s slow",
    "3s away",
    "4s back 0",
    "4s recovered",
  ]
}

test "a redial doesn't count as a word from the tractor, or put off a request's limit" {
  var bench = Bench.started(tractor: session)
  bench.say(:tool, "request 7 22f190")
  bench.wait(3500ms)
  bench.forget()
  bench.redial(got: each(0, 1))
  bench.wait(10s)
  expect bench.timed_lines(:tool)
    == ["0s away", "500ms failed 7 silent", "500ms silent tractor", "1s back 0"]
}

test "a redial is told who is still silent, and gets no keep-alive for a silent tool" {
  var bench = Bench.started(tool: "idle=3000", tractor: "idle=3000 {session}")
  bench.wait(5s)
  (speaker, heard) =
    each((Side.tractor, "resumed, silent tool"), (Side.tool, "resumed, silent tractor, here 3e80"))
  bench.say(speaker, "here")
  bench.forget()
  bench.redial(got: 0, "idle=3000")
  expect bench.lines(:tractor).join(", ") == heard
}

test "a long request that goes out after a redial has a keep-alive ahead of it" {
  fields = "idle=2000 rate=1000"
  request = "36".repeat(800)
  var bench = Bench.started(tractor: "{fields} {session}")
  bench.say(:tool, "request 7 {request}")
  bench.wait(500ms)
  bench.forget()
  bench.redial(got: 0, fields)
  expect bench.lines(:tractor) == ["resumed 1 0", "here 3e80", "request 1 {request}"]
}

test "a tractor that has redialed keeps its seat if the tool leaves before it's back" {
  var bench = Bench.started(tractor: session)
  bench.redial(got: 0)
  bench.leave(:tool)
  bench.join(:tool)
  bench.wait(1s)
  bench.say(:tool, "start read")
  expect bench.lines(:tractor) == ["resumed", "unlinked", "linked 0 0"]
  expect bench.lines(:tool) == ["away", "welcome", "linked 0 0", "started"]
}

test "a redial before the sides are linked is measured afresh, and the tool hears nothing of it" {
  var bench = Bench.new()
  bench.join(:tool)
  bench.join(:tractor, session)
  bench.wait(900ms)
  bench.redial(got: 0)
  bench.wait(1s)
  expect bench.lines(:tractor) == ["welcome", "welcome", "linked 0 0"]
  expect bench.timed_lines(:tool) == ["0s welcome", "1.9s linked 0 0"]
}

// ## A tractor whose seat is held

test "a seat is held for the tractor's own silence, each time that it has no connection" {
  var bench = Bench.started(tractor: session)
  bench.disconnect(:tractor)
  bench.wait(5s - 1us)
  bench.redial(got: 0)
  bench.disconnect(:tractor)
  bench.wait(10s)
  bench.redial(got: 0)
  expect bench.timed_lines(:tool) == ["0s away", "9.999999s unlinked"]
  expect bench.lines(:tractor) == ["resumed", "welcome"]
}

test "a hold is over on time, even if that's not yet announced" {
  var bench = Bench.started(tractor: session)
  bench.disconnect(:tractor)
  bench.wait_unserved(5s)
  bench.redial(got: 0)
  expect bench.lines(:tool) == ["away", "unlinked"]
  expect bench.lines(:tractor) == ["welcome"]
}

test "a request fails for whichever came first, however late the tool is told" {
  (asked_after, heard) = each(
    (1s, "failed 7 silent, silent tractor, unlinked"),
    (1s + 1us, "unlinked, failed 7 unlinked"),
  )
  var bench = Bench.started(tractor: session)
  bench.disconnect(:tractor)
  bench.wait(asked_after)
  bench.say(:tool, "request 7 22f190")
  bench.forget()
  bench.wait_unserved(1m)
  bench.wait(0s)
  expect bench.lines(:tool).join(", ") == heard
}

test "a held request counts as sent, so asking again doesn't renew the cover" {
  var bench = Bench.started(tractor: session)
  is_asked_first = each(false, true)
  if is_asked_first { bench.say_unserved(:tool, "request 7 22f190") }
  bench.disconnect(:tractor)
  if not is_asked_first { bench.say(:tool, "request 7 22f190") }
  bench.wait(3s)
  bench.say(:tool, "cancel 7")
  bench.say(:tool, "request 8 22f191")
  bench.wait(500ms)
  bench.forget()
  bench.redial(got: each(0, 2))
  bench.wait(1m)
  expect bench.timed_lines(:tractor)
    == ["0s resumed 2 0", "0s request 2 22f191", "500ms silent tractor"]
  expect bench.timed_lines(:tool) == ["500ms silent tractor", "1s back 0", "3.5s failed 8 silent"]
}

test "a request that fails during a hold is never sent" {
  var bench = Bench.started(tractor: session)
  bench.disconnect(:tractor)
  bench.say(:tool, "request 7 2f010203")
  bench.wait(4s)
  expect bench.lines(:tool).has("failed 7 silent")
  bench.redial(got: 0)
  bench.say(:tractor, "here")
  bench.wait(1m)
  expect bench.lines(:tractor) == ["resumed", "silent tractor"]
}

test "a tool that falls silent during a hold is told so on time" {
  var bench = Bench.started(tractor: "idle=3000 {session}")
  bench.wait(250ms)
  bench.say(:tool, "here")
  bench.forget()
  bench.disconnect(:tractor)
  bench.wait(4500ms)
  bench.redial(got: 0, "idle=3000")
  expect bench.timed_lines(:tool) == ["0s away", "4s silent tool"]
  expect bench.lines(:tractor) == ["resumed", "silent tool"]
}

test "a hold ends when the tool leaves, and there's none before the sides are linked" {
  var bench = Bench.started(tractor: session)
  order = each([Side.tractor, Side.tool], [Side.tool, Side.tractor])
  for side in order { bench.disconnect(side) }
  bench.forget()
  bench.join(:tool)
  bench.wait(2s)
  bench.redial(got: 0)
  bench.wait(1s)
  expect bench.lines(:tool) == ["welcome", "linked 0 0"]
  expect bench.lines(:tractor) == ["welcome", "linked 0 0"]
}

test "a tractor that differs in any way takes over a held seat as a new one" {
  var bench = Bench.started(tractor: session)
  bench.disconnect(:tractor)
  bench.say(:tool, "request 7 22f190")
  bench.join(:tractor, each("", "session=b got=0", "{session} rate=8000"))
  bench.wait(10s)
  expect bench.lines(:tool) == ["away", "unlinked", "failed 7 unlinked", "linked 0 0"]
  expect bench.lines(:tractor) == ["welcome", "linked 0 0"]
}

// ## A message that expects no answer

test "a `send` is open until it goes out, and then closed" {
  var bench = Bench.started()
  bench.say_unserved(:tool, "send 7 1083")
  bench.say(:tool, each("send 8 8582", "request 8 22f190"))
  bench.say(:tool, "cancel 7")
  bench.wait(1m)
  expect bench.timed_lines(:tool) == ["0s refused 8 busy", "0s sent 7"]
  expect bench.lines(:tractor) == ["request 1 1083"]
}

test "a `send` that's held fails as a request does, with no \"please wait\" and no silent tractor" {
  (sent_after, heard) =
    each((0s, "4s failed 7 silent, 5s unlinked"), (2s, "5s unlinked, 5s failed 7 unlinked"))
  var bench = Bench.started(tractor: session)
  bench.disconnect(:tractor)
  bench.wait(sent_after)
  bench.say(:tool, "send 7 1083")
  bench.say(:tool, "request 8 22f190")
  bench.wait(1m)
  expect bench.timed_lines(:tool).join(", ") == "0s away, {sent_after} refused 8 busy, {heard}"
}

test "a `send` that's caught by a drop doesn't start the count of the tractor's silence" {
  var bench = Bench.started(tractor: session)
  bench.say_unserved(:tool, "send 7 1083")
  bench.disconnect(:tractor)
  bench.wait(3s)
  bench.redial(got: 0)
  bench.wait(1m)
  expect bench.timed_lines(:tool) == ["0s away", "3s sent 7", "4s back 0"]
  expect bench.lines(:tractor) == ["resumed 1 0", "request 1 1083"]
}

test "a `send` doesn't stop or renew a count of the tractor's silence that has begun" {
  var bench = Bench.started()
  for line in ["request 6 22f190", "cancel 6"] { bench.say(:tool, line) }
  bench.wait(3s)
  bench.say(:tool, "send 7 1083")
  bench.wait(2s)
  bench.say(:tool, "send 8 8582")
  expect bench.timed_lines(:tool)
    == ["0s failed 6 canceled", "3s sent 7", "4s silent tractor", "5s sent 8"]
}

test "a `send` stands in for the tractor's keep-alive, and `sent` doesn't for the tool's" {
  var bench = Bench.started(tool: "idle=3000", tractor: "idle=3000")
  bench.wait(1s)
  bench.say(:tool, "send 7 1083")
  bench.wait(1600ms)
  expect bench.timed_lines(:tractor) == ["1s request 1 1083", "2.5s here 3e80"]
  expect bench.timed_lines(:tool) == ["1s sent 7", "1.5s here 7e00"]
}

test "a `send` of the tool's \"still here\" is taken as that, and never goes out" {
  (fields, heard) = each(("", ""), ("answer-here=1", "here 7e00"))
  var bench = Bench.started(tool: fields)
  bench.say(:tool, "send 7 3e80")
  expect bench.lines(:tool).join(", ") == heard
  expect bench.lines(:tractor).is_empty()
}

test "only the first answer to a `send` that's whole on one line comes as `late`" {
  (lines, heard) = each(
    ("reply 1 2 5003,reply 1 3 7f1022", "late 7 5003"),
    ("reply 1 3 7f1078,reply 1 3 7f1078,reply 1 3 7f1022", "late 7 7f1022"),
    ("reply 1 3 7f2278", "late 7 7f2278"),
    ("reply 1 3 7f10,part 1 22", ""),
    ("reply 1 3 7f10,reply 1 3 7f1012,part 1 22", "late 7 7f1012"),
    ("reply 1 2 7f1022,part 1 7f1022,reply 1 1 50", "late 7 50"),
    ("reply 0 1 50,reply 2 1 50", ""),
  )
  var bench = Bench.started()
  bench.say(:tool, "send 7 1083")
  bench.forget()
  for line in lines.split(',') { bench.say(:tractor, line) }
  expect bench.lines(:tool).join(", ") == heard
}

test "a stray \"still here\" never comes as `late`, and doesn't cost the real answer" {
  (message, heard) = each(("1083", "late 7 7f1022"), ("3e00", "late 7 7e00"))
  var bench = Bench.started()
  bench.say(:tool, "send 7 {message}")
  for line in ["reply 1 2 7e00", "reply 1 3 7f1022"] { bench.say(:tractor, line) }
  expect bench.lines(:tool) == ["sent 7", heard]
}

test "a \"still here\" that answers a `send` comes as `late`, even in the middle of a reading" {
  var bench = Bench.started()
  for line in ["send 6 3e00", "request 7 22f190"] { bench.say(:tool, line) }
  for line in ["reply 2 2 62", "reply 1 2 7e00", "part 2 f1"] { bench.say(:tractor, line) }
  expect bench.lines(:tool) == ["sent 6", "late 6 7e00", "reply 7 2 62f1"]
}

test "a `send` isn't answered before it has gone out, or if it never does" {
  var bench = Bench.started()
  bench.say_unserved(:tool, "send 7 1083")
  bench.say_unserved(:tractor, "reply 1 1 50")
  bench.say(:tool, "cancel 7")
  bench.say(:tractor, "reply 1 1 50")
  expect bench.lines(:tool) == ["failed 7 canceled"]
}

test "a `send` that has been answered still counts among the last eight" {
  var bench = Bench.started()
  for tag in 1..=9 {
    bench.say(:tool, "send {tag} 1083")
    if tag > 2 { bench.say(:tractor, "reply {tag} 1 50") }
  }

  bench.forget()
  for number in 1..=9 { bench.say(:tractor, "reply {number} 3 7f1022") }
  expect bench.lines(:tool) == ["late 2 7f1022"]
}

test "a `late` moves none of the tool's timers, nor the open request's limit" {
  var bench = Bench.started(tool: "idle=1500")
  for line in ["send 7 1083", "request 7 22f190"] { bench.say(:tool, line) }
  bench.wait(500ms)
  bench.say(:tractor, "reply 1 3 7f1022")
  bench.wait(3500ms)
  lines = bench.timed_lines(:tool)
  expect lines[..5] == [
    "0s sent 7",
    "25ms wait 7 7f2278",
    "500ms late 7 7f1022",
    "775ms here 7e00",
    "1.025s wait 7 7f2278",
  ]
  expect lines.last() == "4s failed 7 silent"
}

test "a `late` comes whole and at once, and takes no part in a reply's pace" {
  var bench = Bench.started(tool: "frame=1 gap=20 block=2")
  for line in ["send 5 1083", "send 6 8582", "request 7 22f190"] { bench.say(:tool, line) }
  bench.forget()
  bench.say(:tractor, "reply 3 3 010203")
  bench.wait(10ms)
  bench.say(:tractor, "reply 2 3 7f8522")
  bench.wait(90ms)
  bench.say(:tractor, "reply 1 3 7f1022")
  bench.wait(1s)
  expect bench.timed_lines(:tool)
    == ["0s reply 7 3 01", "10ms late 6 7f8522", "20ms part 7 02", "100ms late 5 7f1022"]
}

test "a `send` is remembered through a drop, and its lines aren't counted as a request's" {
  var bench = Bench.started(tractor: session)
  for line in ["send 6 1083", "request 7 22f190"] { bench.say(:tool, line) }
  bench.say(:tractor, "reply 1 3 7f1078")
  bench.disconnect(:tractor)
  bench.forget()
  bench.redial(got: 1)
  bench.say(:tractor, "reply 1 3 7f1022")
  expect bench.lines(:tractor) == ["resumed 2 0", "request 2 22f190"]
  expect bench.lines(:tool) == ["late 6 7f1022"]
}

test "a tractor can't answer what was sent to the one before it" {
  var bench = Bench.started(tractor: session)
  bench.say(:tool, "send 7 1083")
  if each(true, false) { bench.leave(:tractor) } else { bench.disconnect(:tractor) }
  bench.wait(each(0s, 5s))
  bench.join(:tractor)
  bench.wait(1s)
  bench.forget()
  bench.say(:tractor, "reply 1 3 7f1022")
  expect bench.lines(:tool).is_empty()
}

test "with a rate, `sent` waits for the bytes from when they go out, whatever else is said" {
  (side, line, heard) = each(
    (Side.tool, "send 8 1083", "1.1s refused 8 busy, 1.64s sent 7"),
    (Side.tool, "end", "1.64s sent 7"),
    (Side.tractor, "reply 2 3 7f3678", "1.64s sent 7"),
    (Side.tractor, "reply 2 3 7f3e21", "1.64s sent 7"),
    (Side.tractor, "reply 1 3 7f1022", "1.1s late 7 7f1022, 1.64s sent 7"),
    (Side.tractor, "reply 2 3 7f3671", "1.1s sent 7, 1.1s late 7 7f3671"),
  )
  var bench = Bench.started(tractor: "rate=8000")
  bench.say(:tool, "send 7 1083")
  bench.wait(1s)
  bench.forget()
  bench.say_unserved(:tool, "send 7 {"36".repeat(4096)}")
  bench.wait_unserved(1s)
  bench.wait(100ms)
  bench.say(side, line)
  bench.wait(1m)
  expect bench.timed_lines(:tool).join(", ") == heard
}

test "a `send` that's crossing has its `sent` before a hold ends, however late the tool is told" {
  var bench = Bench.started(tractor: "rate=500 {session}")
  bench.say(:tool, "send 7 {"36".repeat(each(1, 4096))}")
  bench.disconnect(:tractor)
  if each(true, false) { bench.wait_unserved(1m) }
  bench.wait(5s)
  expect bench.lines(:tool) == ["away", "sent 7", "unlinked"]
}
