// Measures the round trip between the relay and one side, with one ping in flight at a time.

const ping_interval = 500ms
const min_samples = 3
const max_samples = 16

pub type Leg {
  pub readonly samples: List<Duration> = [],  // the latest round trips, oldest first
  ping_count: Int = 0,
  pub readonly pinged_at: MonotonicTime = MonotonicTime.distant_past(),
  pub readonly awaits_pong: Bool = false,
}
  claim @samples.size <= 16

pub fn Leg.new() -> Leg { Leg {} }

// Forgets all that was measured. The numbers go on, so that a pong left over from before can't
// count.
pub fn Leg.restart(edit self) { self = Leg { ping_count: @ping_count } }

pub fn Leg.ping_time(self) -> MonotonicTime {
  if @awaits_pong { MonotonicTime.distant_future() } else { @pinged_at + ping_interval }
}

// Returns the number of a ping to send, if one is due.
pub fn Leg.ping(edit self, now: MonotonicTime) -> Int? {
  claim @samples == old @samples
  claim (result is not none) == (not old @awaits_pong and now >= old @pinged_at + 500ms)

  // The number is new, so that an earlier ping's pong can't pass for this one's.
  claim if result is some(number) {
    @awaits(number) and @pinged_at == now and number > old @ping_count
  } else {
    self == old self
  }

  if @awaits_pong or now < @ping_time() { return none }
  @ping_count += 1
  @pinged_at = now
  @awaits_pong = true
  @ping_count
}

pub spec fn Leg.awaits(self, number: Int) -> Bool { @awaits_pong and number == @ping_count }

// The ping in flight came back at `now`, and the last 16 round trips are kept.
pub spec fn Leg.has_measured(self, before: Leg, now: MonotonicTime) -> Bool {
  @samples == before.samples[max(before.samples.size - 15, 0)..] + [now - before.pinged_at]
    and @pinged_at == before.pinged_at
    and @ping_count == before.ping_count
    and not @awaits_pong
}

// Returns false for a pong that doesn't answer the ping in flight. It would make the leg look
// faster.
pub fn Leg.pong(edit self, number: Int, now: MonotonicTime) -> Bool {
  claim result == (old self).awaits(number)
  claim if result { @has_measured(old self, now) } else { self == old self }

  if not @awaits_pong or number != @ping_count { return false }
  @awaits_pong = false
  if @samples.size >= max_samples { _ = @samples.remove(0) }
  @samples.push(now - @pinged_at)
  true
}

pub fn Leg.is_measured(self) -> Bool {
  claim result == (@samples.size >= 3)

  @samples.size >= min_samples
}

// The slowest recent round trip. A timer is missed by the slowest message, not the average one.
pub fn Leg.slowest(self) -> Duration {
  claim every sample in @samples { sample <= result }
  claim if @samples.is_empty() { result == 0s } else { @samples.has(result) }

  @samples.max() else 0s
}

// The delay to judge the leg by. A ping that's still out counts, so a stalled leg doesn't look
// fast.
pub fn Leg.delay(self, now: MonotonicTime) -> Duration {
  claim every sample in @samples { sample <= result }
  claim if @awaits_pong { now - @pinged_at <= result }

  // The harm: a leg that's called slower than any recent ping has shown it to be.
  claim result == @slowest() or (@awaits_pong and result == now - @pinged_at)

  if @awaits_pong { max(@slowest(), now - @pinged_at) } else { @slowest() }
}
