// What the relay keeps for either side of a link.
import ./description { Description }
import ./fields { RequestSize }
import ./leg { Leg }
import ./protocol { Notice }
import ./timing { cover_interval }

pub type Party {
  pub readonly description: Description,
  pub readonly connection: Int,  // the number of its latest connection
  pub leg: Leg = Leg.new(),
  pub readonly notices: List<Notice> = [:welcome],  // not sent yet

  // Its latest line other than a pong, since an adapter answers pings even if its device has hung.
  pub spoke_at: MonotonicTime,

  // Since when a tractor has had a request to answer, and has said nothing. Canceling the request
  // doesn't clear it, or a tool that kept asking would be told to wait for a dead tractor forever.
  pub owes_since: MonotonicTime? = none,
  pub messaged_at: MonotonicTime = MonotonicTime.distant_past(),  // the latest message to it
  pub is_uncovered: Bool = false,  // It has been told that the other side is silent.
}

pub fn Party.new(description: Description, connection: Int, now: MonotonicTime) -> Party {
  Party { description, connection, spoke_at: now }
}

pub fn Party.agrees_with(self, other: Description) -> Bool {
  @description.vocabulary == other.vocabulary
}

// A redial names the same session, and describes all else in the same way too.
pub fn Party.is_redialed_by(self, other: Description) -> Bool {
  other.session is not none and other == @description
}

// Moves a tractor to a new connection, where `greeting` takes the place of any unsent notices. How
// long it has been silent is left alone, since an adapter redials even if its device has hung.
pub fn Party.reconnect(edit self, connection: Int, take greeting: Notice) {
  @connection = connection
  @notices = [greeting]
  @leg.restart()
  @messaged_at = MonotonicTime.distant_past()
}

pub fn Party.tell(edit self, take notice: Notice) { @notices.push(notice) }

// The notices that have been added since `before`.
pub spec fn Party.told_since(self, before: Party) -> [Notice] {
  @notices[min(before.notices.size, @notices.size)..]
}

// Returns the notices to send now. A ping is made here, so that it's timed from when it's sent.
pub fn Party.take_notices(edit self, now: MonotonicTime) -> List<Notice> {
  if @leg.ping(now) is some(number) { @tell(:ping(number)) }
  replace(edit @notices, [])
}

// When `take_notices` next has something to return.
pub fn Party.notice_time(self) -> MonotonicTime {
  if @notices.is_empty() { @leg.ping_time() } else { MonotonicTime.distant_past() }
}

// When its idle timer next needs a message, or none if it has no such timer.
pub fn Party.keep_alive_time(self) -> MonotonicTime? {
  @messaged_at + cover_interval(try @description.idle, @leg.slowest())
}

pub fn Party.needs_keep_alive(self, now: MonotonicTime) -> Bool {
  @keep_alive_time() is some(time) and now >= time
}

// A request only restarts the idle timer once all of it has crossed, so the timer may have to be
// restarted just ahead of it. Keep-alives leave a tenth of the timer, which is enough for a short
// one. Going by when it was asked means that it's never held up by a second keep-alive.
pub fn Party.needs_keep_alive_before(self, size: RequestSize, asked_at: MonotonicTime) -> Bool {
  idle = @description.idle else return false
  crossing = @description.crossing_time(size)
  slack = max(idle - @leg.slowest() - crossing, 0s)
  crossing > idle / 10 and asked_at > @messaged_at + slack / 2
}
