// The terms that a link's claims are stated in. They read its fields, and not the code's own rules.
part of link

spec fn Link.spoke_at(self, side: Side) -> MonotonicTime? {
  if side is :tool { @tool?.end.spoke_at } else { @tractor?.spoke_at }
}

// Both sides call these bytes "still here", and the side that they speak for has really spoken
// within both sides' limits.
spec fn Link.may_say_here(self, to: Side, bytes: [u8], now: MonotonicTime) -> Bool {
  tool = @tool else return false
  tractor = @tractor else return false
  spoke_at = if to is :tool { tractor.spoke_at } else { tool.end.spoke_at }
  every description in [tool.end.description, tractor.description] {
    words = description.vocabulary
    bytes == (if to is :tool { words.tractor_here } else { words.tool_here })
      and now < spoke_at + description.silence
  }
}

// Both sides call these bytes "please wait" for the open request, which was asked or has made
// progress within both sides' limits.
spec fn Link.may_say_wait(self, tag: Int, bytes: [u8], now: MonotonicTime) -> Bool {
  tool = @tool else return false
  tractor = @tractor else return false
  :awaiting(pending) = tool.exchange else return false
  tag == pending.tag and every description in [tool.end.description, tractor.description] {
    bytes == description.vocabulary.wait_for(pending.request)
      and now < pending.progress_at + description.silence
  }
}

spec fn Link.allows(self, steps: [Step], now: MonotonicTime) -> Bool {
  tool = @tool else return false
  tractor = @tractor else return false
  @is_linked and tool.conditions(tractor, now).allow(steps)
}

// Nothing is known of the leg of a side that has just dialed in.
spec fn Link.keeps_leg(self, before: Link, side: Side) -> Bool {
  end = @end(side) else return true
  earlier = before.end(side) else return end.leg.samples.is_empty() and not end.leg.awaits_pong
  end.leg == earlier.leg
}

// A side is only turned away if its seat is taken, or if the other side has different words.
spec fn Link.reason_to_refuse(self, hello: Hello) -> Goodbye? {
  (own, other, words) = match hello {
    :tool(description, _) => (@tool?.end, @tractor, description.vocabulary)
    :tractor(description, _) => (@tractor, @tool?.end, description.vocabulary)
  }

  if own is not none { return :taken }
  if other is some(end) and end.description.vocabulary != words { :disagree } else { none }
}

// The side's seat was free, and now has what the side described. The other seat is as it was.
spec fn Link.has_seated(self, before: Link, hello: Hello, now: MonotonicTime) -> Bool {
  match hello {
    :tool(description, expectations) => before.tool is none
      and identical(@tractor, before.tractor)
      and @tool is some(tool)
      and tool.end.description == description
      and tool.end.spoke_at == now
      and tool.expectations == expectations
    :tractor(description, _) => before.tractor is none
      and identical(@tool, before.tool)
      and @tractor is some(tractor)
      and tractor.description == description
      and tractor.spoke_at == now
  }
}

// ## Timers

spec fn Link.keeps_descriptions(self, before: Link) -> Bool {
  (@tool is none or @tool?.expectations == before.tool?.expectations)
    and (@tool is none or @tool?.end.description == before.tool?.end.description)
    and (@tractor is none or @tractor?.description == before.tractor?.description)
}

// The tool's wait for an answer is counted from the same moment as before.
spec fn Link.keeps_request_timer(self, before: Link) -> Bool {
  if @pending() is some(pending) and before.pending() is some(earlier) {
    pending.asked_at == earlier.asked_at and pending.covered_at == earlier.covered_at
  }
}

// The same, of a side's idle timer. A side that has just dialed in is due a message at once.
spec fn Link.keeps_idle_timer(self, before: Link, side: Side) -> Bool {
  if @end(side) is some(end) {
    end.messaged_at == (before.end(side)?.messaged_at else MonotonicTime.distant_past())
  }
}

// The last moment to restart a timer that began at `start`. It's none if the leg is too slow for
// it.
spec fn last_moment(start: MonotonicTime, timer: Duration, leg: Leg) -> MonotonicTime? {
  delay = leg.slowest()
  if 0s <= delay and 20ms <= timer and delay + delay / 4 <= timer {
    start + (timer - delay)
  } else {
    none
  }
}

spec fn Link.last_moment_to_wait(self) -> MonotonicTime? {
  tool = @tool else return none
  pending = @pending() else return none
  if tool.end.is_uncovered { return none }
  if pending.covered_at is some(covered_at) {
    last_moment(covered_at, tool.expectations.patience, tool.end.leg)
  } else {
    last_moment(pending.asked_at, tool.expectations.answer, tool.end.leg)
  }
}

spec fn Link.last_moment_to_keep_alive(self, side: Side) -> MonotonicTime? {
  end = @end(side) else return none
  idle = end.description.idle else return none
  if @is_linked and not end.is_uncovered {
    last_moment(end.messaged_at, idle, end.leg)
  } else {
    none
  }
}

// ## Silence

spec fn Link.has_measured_legs(self) -> Bool {
  every side in [Side.tool, Side.tractor] { @end(side) is some(end) and end.leg.samples.size >= 3 }
}

// The command is the pong that the side's leg is waiting for.
spec fn Link.is_measured_by(self, side: Side, command: Command) -> Bool {
  command is :pong(number) and @end(side) is some(end) and end.leg.awaits(number)
}

spec fn Link.is_uncovered(self, side: Side) -> Bool { @end(side) is some(end) and end.is_uncovered }

// A tractor that has just dialed in owes nothing.
spec fn Link.keeps_debt(self, before: Link) -> Bool {
  @tractor is none or @tractor?.owes_since == before.tractor?.owes_since
}

// When the other side will have been silent too long, if `side` needs a word from it: to keep its
// session alive, to answer its "still here", or because the tractor has been sent a request.
spec fn Link.cover_limit(self, side: Side) -> MonotonicTime? {
  tool = @tool else return none
  tractor = @tractor else return none
  (listener, speaker) = if side is :tool { (tool.end, tractor) } else { (tractor, tool.end) }
  limit = min(listener.description.silence, speaker.description.silence)
  if not @is_linked or listener.is_uncovered {
    none
  } else if listener.description.idle is not none
      or (side is :tool and tool.expectations.answer_here) {
    speaker.spoke_at + limit
  } else if side is :tool and tractor.owes_since is some(since) {
    since + limit
  } else {
    none
  }
}

spec fn Link.loses_cover(self, side: Side, now: MonotonicTime) -> Bool {
  @cover_limit(side) is some(limit) and now >= limit
}

spec fn Link.is_covered(self, side: Side, now: MonotonicTime) -> Bool {
  not @is_uncovered(side) and not @loses_cover(side, now)
}

// The tractor has said nothing about the open request for too long.
spec fn Link.is_overdue(self, now: MonotonicTime) -> Bool {
  @pending() is some(pending) and now >= pending.progress_at + pending.silence
}

spec fn Link.keeps_notices(self, before: Link, side: Side) -> Bool {
  if @end(side) is some(end) and before.end(side) is some(earlier) {
    earlier.notices.is_prefix_of(end.notices)
  }
}

// What `to` has to be told, once the relay has turned to the side `served`.
spec fn Link.notices_for(self, to: Side, served: Side, now: MonotonicTime) -> [Notice] {
  end = @end(to) else return []
  failure: [Notice] = if to is :tool and @is_overdue(now) and @pending() is some(pending) {
    [:failed(pending.tag, :silent)]
  } else {
    []
  }

  silence: [Notice] = if @loses_cover(served, now) { [:silent(served.other())] } else { [] }
  end.notices + failure + silence
}
