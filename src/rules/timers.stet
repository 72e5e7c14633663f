// Rule 5, timers: while the other side is there, none of a side's timers runs out.
//
// `cover_interval` and `Tool.start_procedure` have claims for it too, and so has `converse`, which
// waits for the time that the link asks for.
part of link

// ## When a side gives a command

// Cover begins once both legs are measured.
spec fn Link.links_once_measured(self, before: Link, side: Side, command: Command) -> Bool {
  if before.is_measured_by(side, command) and @has_measured_legs() { @is_linked }
}

// Cover begins again when a silent side speaks.
spec fn Link.covers_again(self, side: Side, command: Command) -> Bool {
  if command is not :pong(_) { not @is_uncovered(side.other()) }
}

// A "still here" earns one answer as it arrives, or never does.
spec fn Link.has_counted_here(self, before: Link, command: Command, now: MonotonicTime) -> Bool {
  @heres_due() == before.heres_due() + if before.earns_here(command, now) { 1 } else { 0 }
}

// ## When a message is handed over

// The harm: a request that's still crossing the leg when the tractor's idle timer runs out.
spec fn Link.lets_request_cross(self, message: Message?, now: MonotonicTime) -> Bool {
  if message is some(:request(_, _)) { @leaves_time_to_cross(now) }
}

// Each answer to the tool's "still here" goes out once, ahead of all else. Any other "still here"
// is for an idle timer.
spec fn Link.answers_here_first(
  self,
  before: Link,
  side: Side,
  message: Message?,
  now: MonotonicTime,
) -> Bool {
  if side is :tool and before.heres_due() > 0 and before.is_covered(:tool, now) {
    message is some(:here(_)) and @heres_due() == before.heres_due() - 1
  } else {
    @heres_due() == before.heres_due()
      and (message is not some(:here(_)) or @party(side)?.description.idle is not none)
  }
}

// A timer is counted from the message that restarted it, and from nothing else.
spec fn Link.has_restarted_request_timer(
  self,
  before: Link,
  message: Message?,
  now: MonotonicTime,
) -> Bool {
  if message is some(:wait(_, _)) {
    @pending()?.covered_at == now
  } else {
    @keeps_request_timer(before)
  }
}

spec fn Link.has_restarted_idle_timer(
  self,
  before: Link,
  side: Side,
  message: Message?,
  now: MonotonicTime,
) -> Bool {
  every to: Side {
    if to == side and message is not none {
      @party(to) is some(party) and party.messaged_at == now
    } else {
      @keeps_idle_timer(before, to)
    }
  }
}

// No keep-alive is held back that the side can't wait any longer for.
spec fn Link.says_here_in_time(self, side: Side, message: Message?, now: MonotonicTime) -> Bool {
  if message is none and @cover_limit(side) is some(limit) and now < limit {
    if @last_moment_to_keep_alive(side) is some(moment) { now < moment }
  }
}

// No "please wait" is held back that the tool can't wait any longer for.
spec fn Link.says_wait_in_time(self, side: Side, message: Message?, now: MonotonicTime) -> Bool {
  if message is none
      and side is :tool
      and @is_covered(:tool, now)
      and @pending() is some(pending)
      and now < pending.progress_at + pending.silence {
    if @last_moment_to_wait() is some(moment) { now < moment }
  }
}

// ## When a connection is woken

spec fn Link.wakes_to_say_wait(self, side: Side, wake_at: MonotonicTime) -> Bool {
  if side is :tool and @last_moment_to_wait() is some(moment) { wake_at <= moment }
}

spec fn Link.wakes_to_keep_alive(self, side: Side, wake_at: MonotonicTime) -> Bool {
  if @last_moment_to_keep_alive(side) is some(moment) { wake_at <= moment }
}

spec fn Link.wakes_to_answer_here(self, side: Side, wake_at: MonotonicTime) -> Bool {
  if side is :tool and @heres_due() > 0 { wake_at == MonotonicTime.distant_past() }
}

// ## Terms

spec fn Link.has_measured_legs(self) -> Bool {
  every side in [Side.tool, Side.tractor] {
    @party(side) is some(party) and party.leg.samples.size >= 3
  }
}

spec fn Link.heres_due(self) -> Int { @tool?.heres_due else 0 }

// The command is the "still here" of a tool that wants it answered, and the tractor is there.
spec fn Link.earns_here(self, command: Command, now: MonotonicTime) -> Bool {
  tool = @tool else return false
  command is :request(_, bytes) | :send(_, bytes)
    and bytes == tool.party.description.vocabulary.tool_here
    and tool.expectations.answer_here
    and @is_linked
    and @is_covered(:tool, now)
}

// The tool's wait for an answer is counted from the same moment as before.
spec fn Link.keeps_request_timer(self, before: Link) -> Bool {
  if @pending() is some(pending) and before.pending() is some(earlier) {
    pending.asked_at == earlier.asked_at and pending.covered_at == earlier.covered_at
  }
}

// The same, of a side's idle timer.
spec fn Link.keeps_idle_timer(self, before: Link, side: Side) -> Bool {
  if @party(side) is some(party) { before.party(side)?.messaged_at == party.messaged_at }
}

// The last moment to restart a timer that began at `start`. It's none if the leg is too slow for
// it.
spec fn last_moment(start: MonotonicTime, timer: Duration, leg: Leg) -> MonotonicTime? {
  delay = leg.slowest()
  if 0s <= delay and 20ms <= timer and delay + delay / 4 <= timer {
    start + (timer - delay)
  } else {
    none
  }
}

spec fn Link.last_moment_to_wait(self) -> MonotonicTime? {
  tool = @tool else return none
  pending = @pending() else return none
  if tool.party.is_uncovered or not pending.expects_answer { return none }
  if pending.covered_at is some(covered_at) {
    last_moment(covered_at, tool.expectations.patience, tool.party.leg)
  } else {
    last_moment(pending.asked_at, tool.expectations.answer, tool.party.leg)
  }
}

spec fn Link.last_moment_to_keep_alive(self, side: Side) -> MonotonicTime? {
  party = @party(side) else return none
  idle = party.description.idle else return none
  if @is_linked and not party.is_uncovered {
    last_moment(party.messaged_at, idle, party.leg)
  } else {
    none
  }
}

// The open request can cross the tractor's leg in what's left of its idle timer, or in the tenth
// that keep-alives always leave. If not, the timer has been restarted since the tool asked, or may
// not be.
spec fn Link.leaves_time_to_cross(self, now: MonotonicTime) -> Bool {
  pending = @pending() else return true
  tractor = @tractor else return true
  idle = tractor.description.idle else return true
  left = idle - (pending.asked_at - tractor.messaged_at) - tractor.leg.slowest()
  tractor.description.carries(pending.request.size, max(left, idle / 10))
    or tractor.messaged_at >= pending.asked_at
    or not @is_covered(:tractor, now)
}
