// How a measured round trip bears on a side's timer.

// Adds a quarter, since the link may be slower next time than it was measured or described.
pub fn with_margin(delay: Duration) -> Duration {
  // The longest reply takes over 12 days at the lowest rate.
  claim if 0s <= delay <= 13 * 24h { result.micros() == delay.micros() * 5 / 4 }

  delay + delay / 4
}

// How long the relay lets a timer run before it sends a message to restart it. It leaves half of
// the slack in reserve. On a leg that's too slow for the timer, it doesn't make things worse by a
// flood.
pub fn cover_interval(timer: Duration, delay: Duration) -> Duration {
  // If the timer passed a procedure's check, the message is in time with a tenth of it to spare.
  claim if 0s <= delay and 0s <= timer <= 24h and with_margin(delay) <= timer {
    result + delay + timer / 10 <= timer + 1us
  }

  claim result >= timer / 10

  max((timer - delay) / 2, timer / 10)
}

expect cover_interval(50ms, 10ms) == 20ms
expect cover_interval(50ms, 40ms) == 5ms
expect cover_interval(2s, 3s) == 200ms
