fn Leg.measure(edit self, edit now: MonotonicTime, round_trip: Duration) {
  now += ping_interval
  number = @ping(now) else panic("no ping was due")
  now += round_trip
  expect @pong(number, now)
}

test "a leg is as slow as the slowest of its last 16 round trips" {
  var leg = Leg.new(), now = Clock.monotonic()
  leg.measure(edit now, 900ms)
  leg.measure(edit now, 40ms)
  expect not leg.is_measured()
  leg.measure(edit now, 50ms)
  expect leg.is_measured()
  for _ in 0..13 { leg.measure(edit now, 30ms) }
  expect leg.delay(now) == 900ms
  leg.measure(edit now, 30ms)
  expect leg.delay(now) == 50ms
}

test "a stalled leg gets slower by the moment, whatever other pongs it sends" {
  var leg = Leg.new(), now = Clock.monotonic()
  leg.measure(edit now, 40ms)
  expect leg.ping(now + 459ms) is none
  expect leg.ping(now + 460ms) == 2
  expect not leg.pong(each(1, 3), now + 461ms)
  expect leg.ping(now + 3460ms) is none
  expect leg.delay(now + 3460ms) == 3s
}

test "a repeated pong is measured once" {
  var leg = Leg.new(), now = Clock.monotonic()
  leg.measure(edit now, 40ms)
  for _ in 0..3 { expect not leg.pong(1, now) }
  expect not leg.is_measured()
}
