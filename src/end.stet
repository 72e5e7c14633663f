// What the relay keeps for either side of a link.
import ./description { Description }
import ./leg { Leg }
import ./protocol { Notice }

pub type End {
  pub readonly description: Description,
  pub leg: Leg = Leg.new(),
  notices: List<Notice> = [:welcome],  // not sent yet
}

pub fn End.new(description: Description) -> End { End { description } }

pub fn End.agrees_with(self, other: Description) -> Bool {
  @description.vocabulary == other.vocabulary
}

pub fn End.tell(edit self, take notice: Notice) { @notices.push(notice) }

// Returns the notices to send now. A ping is made here, so that it's timed from when it's sent.
pub fn End.take_notices(edit self, now: MonotonicTime) -> List<Notice> {
  if @leg.ping(now) is some(number) { @tell(:ping(number)) }
  replace(edit @notices, [])
}

// When `take_notices` next has something to return.
pub fn End.notice_time(self) -> MonotonicTime {
  if @notices.is_empty() { @leg.ping_time() } else { MonotonicTime.distant_past() }
}
