// Whether the relay may speak to one side in the other's name.

pub type Cover =
  | unneeded              // The sides aren't linked, or this one needs no word from the other.
  | until(MonotonicTime)  // The other side is silent from then, unless it speaks first.
  | withdrawn             // This side has been told that the other is silent.

pub fn Cover.holds(self, now: MonotonicTime) -> Bool { self is :until(limit) and now < limit }

// The other side is silent, whether or not that has been announced yet.
pub fn Cover.is_over(self, now: MonotonicTime) -> Bool {
  match self {
    :unneeded => false
    :until(limit) => now >= limit
    :withdrawn => true
  }
}

// When the other side's silence is to be announced.
pub fn Cover.announcement_time(self) -> MonotonicTime? {
  if self is :until(limit) { limit } else { none }
}
