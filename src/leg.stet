// Measures the round trip between the relay and one side, with one ping in flight at a time.

const ping_interval = 500ms
const min_samples = 3
const max_samples = 16

pub type Leg {
  pub readonly samples: List<Duration> = [],  // the latest round trips, oldest first
  ping_count: Int = 0,
  pinged_at: MonotonicTime = MonotonicTime.distant_past(),
  awaits_pong: Bool = false,
}

pub fn Leg.new() -> Leg { Leg {} }

pub fn Leg.ping_time(self) -> MonotonicTime {
  if @awaits_pong { MonotonicTime.distant_future() } else { @pinged_at + ping_interval }
}

// Returns the number of a ping to send, if one is due.
pub fn Leg.ping(edit self, now: MonotonicTime) -> Int? {
  if @awaits_pong or now < @ping_time() { return none }
  @ping_count += 1
  @pinged_at = now
  @awaits_pong = true
  @ping_count
}

pub spec fn Leg.awaits(self, number: Int) -> Bool { @awaits_pong and number == @ping_count }

// Returns false for a pong that doesn't answer the ping in flight. It would make the leg look
// faster.
pub fn Leg.pong(edit self, number: Int, now: MonotonicTime) -> Bool {
  if not @awaits_pong or number != @ping_count { return false }
  @awaits_pong = false
  if @samples.size >= max_samples { _ = @samples.remove(0) }
  @samples.push(now - @pinged_at)
  true
}

pub fn Leg.is_measured(self) -> Bool { @samples.size >= min_samples }

// The slowest recent round trip. A timer is missed by the slowest message, not the average one.
pub fn Leg.slowest(self) -> Duration {
  claim every sample in @samples { sample <= result }

  @samples.max() else 0s
}

// The delay to judge the leg by. A ping that's still out counts, so a stalled leg doesn't look
// fast.
pub fn Leg.delay(self, now: MonotonicTime) -> Duration {
  claim every sample in @samples { sample <= result }
  claim if @awaits_pong { now - @pinged_at <= result }

  if @awaits_pong { max(@slowest(), now - @pinged_at) } else { @slowest() }
}
