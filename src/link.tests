import ./bench { Bench }

test "no procedure starts until both legs are measured" {
  var bench = Bench.new()
  bench.join(:tool)
  bench.wait(5s)
  bench.say(:tool, "start read")
  bench.join(:tractor)
  bench.wait(999ms)
  bench.say(:tool, "start read")
  bench.wait(1ms)
  bench.say(:tool, "start read")
  expect bench.lines(:tool)
    == ["welcome", "not-started unlinked", "not-started unlinked", "linked 0 0", "started"]
}

test "a leg that has just stalled is judged by the ping that it still owes" {
  var bench = Bench.linked()
  bench.stalled = :tractor
  bench.wait(1300ms)
  bench.say(:tool, "start key,deadline=900")
  expect bench.lines(:tool) == ["too-slow step key 1000 900", "not-started slow"]
}

test "a tractor that dials in again is measured afresh" {
  var bench = Bench.linked()
  bench.leave(:tractor)
  bench.join(:tractor)
  bench.say(:tool, "start read")
  bench.wait(1s)
  expect bench.lines(:tool) == ["unlinked", "not-started unlinked", "linked 0 0"]
}
