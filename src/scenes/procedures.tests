// How the legs are measured, and the verdict on a procedure.
import tasks
import server/scenarios
import ./device { Device }
import ./relay { Pair, hello, with_pair, with_relay }

with scenarios

test "both sides learn the delay of each leg, and that the other has left" {
  with_relay(() => {
    (tool, _) = tasks.all(
      () => Device.dial(hello(:tool), 10ms).listen_for(4s),
      () => Device.dial(hello(:tractor, "idle=2000"), 600ms).listen_for(3s),
    )

    // The simulated network and its timers add 2 ms to each round trip.
    expect tool == ["welcome", "linked 12 602", "unlinked"]
  })
}

test "a procedure is refused with each step that's too tight, and one that fits starts" {
  with_pair(
    Pair {
      tractor: "idle=2000",
      tool_delay: 10ms,
      tractor_delay: 600ms,
      says_here: false,
      steps: none,
    },
    tool => {
      tool.say("start seed key,deadline=500,work=20 erase,deadline=5000")
      tool.say("start seed erase,deadline=5000")
      needed = (tool.measured_ms * 5).ceil_div(4) + 20
      expect tool.listen_for(1s)
        == ["too-slow step key {needed} 500", "not-started slow", "started"]
    },
    tractor => { expect tractor.listen_for(1s) == ["here 3e00", "here 3e00"] },
  )
}

// Has the tool try each of `starts`, with a tractor that's 300 ms away.
fn expect_verdicts(tractor_fields: Str, starts: [Str], verdicts: [Text]) {
  with_pair(
    Pair { tractor: tractor_fields, tractor_delay: 300ms, steps: none },
    tool => {
      expect tool.measured_ms == 303  // The simulation's 3 ms adds 3.75 to what's needed.
      for steps in starts { tool.say("start {steps}") }
      expect tool.listen_for(2s) == verdicts
    },
    tractor => { expect tractor.hear() == "unlinked" },
  )
}

test "a step is refused if its reply can't cross the tractor's leg in time" {
  starts = ["log,deadline=1000,bytes=40000", "log,deadline=7000,bytes=40000"]
  if each(true, false) {
    expect_verdicts("rate=8000", starts, [
      "too-slow step log 6629 1000",
      "not-started slow",
      "started",
    ])
  } else {
    expect_verdicts("", starts, ["started", "started"])
  }
}

test "a step is refused if its request can't cross the tractor's leg in time" {
  expect_verdicts(
    "rate=2000",
    ["block,deadline=2000,sends=4096", "block,deadline=2000", "block,sends=4096"],
    ["too-slow step block 2940 2000", "not-started slow", "started", "started"],
  )
}

test "a procedure is refused if a request can't cross within the tractor's timers, deadline or not" {
  (rate, verdicts) = each(
    (
      "rate=500",
      "too-slow timer tractor-idle 10240 2000, too-slow timer silence 10240 5000, "
        + "not-started slow, too-slow timer tractor-idle 2003 2000, not-started slow, started",
    ),
    ("", "started, started, started"),
  )
  with_pair(
    Pair { tractor: "idle=2000 {rate}", steps: none },
    tool => {
      tool.say("start a block,sends=4096\nstart block,sends=801\nstart block,sends=800")
      expect tool.listen_for(100ms).join(", ") == verdicts
    },
    tractor => {
      expect tractor.hear() == "here 3e00" and tractor.hear() == "unlinked"
    },
  )
}
