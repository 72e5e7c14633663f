// The terms that a link's claims are stated in. They read its fields, and not the code's own rules.
part of link

// ## Coming and going

// A side is only turned away if another's connection has its seat, or if the other side has
// different words.
spec fn Link.reason_to_refuse(self, hello: Hello) -> Goodbye? {
  (is_taken, other, words) = match hello {
    :tool(description, _) => (@tool is not none, @tractor, description.vocabulary)
    :tractor(description, _) => (
      @tractor is not none and @held_until() is none and not @is_redial(hello),
      @tool?.party,
      description.vocabulary,
    )
  }

  if is_taken { return :taken }
  if other is some(party) and party.description.vocabulary != words { :disagree } else { none }
}

// The seat has a new side, as it described itself. The other seat is as it was, unless a tractor
// that it was linked to has had to leave.
spec fn Link.has_seated(self, before: Link, hello: Hello, now: MonotonicTime) -> Bool {
  not @is_linked and @is_fresh(hello.side()) and match hello {
    :tool(description, expectations) => before.tool is none
      and identical(@tractor, before.tractor)
      and @tool is some(tool)
      and tool.party.description == description
      and tool.party.spoke_at == now
      and tool.expectations == expectations
    :tractor(description, _) => (identical(@tool, before.tool) or before.is_linked)
      and @has_told_of_leaving(before, :tractor)
      and @tractor is some(tractor)
      and tractor.description == description
      and tractor.spoke_at == now
      and tractor.owes_since is none
  }
}

// Nothing is known of the leg of a side that has just dialed in, and it's due a message at once.
spec fn Link.is_fresh(self, side: Side) -> Bool {
  @party(side) is some(party)
    and party.leg.samples.is_empty()
    and not party.leg.awaits_pong
    and party.messaged_at == MonotonicTime.distant_past()
}

// A tractor that's held leaves with the tool.
spec fn Link.has_unseated(self, before: Link, side: Side) -> Bool {
  @party(side) is none
    and not @is_linked
    and if side is :tool and before.held_until() is not none {
      @tractor is none
    } else {
      @has_told_of_leaving(before, side)
    }
}

// The other side keeps its seat, is told, and will be covered for again once it's linked.
spec fn Link.has_told_of_leaving(self, before: Link, side: Side) -> Bool {
  earlier = before.party(side.other()) else return true
  other = @party(side.other()) else return false
  other.told_since(earlier).has(:unlinked) == before.is_linked
    and not other.is_uncovered
    and (if side is :tractor and before.crossing() is some(crossing) {
      @told_tool(before) == [:sent(crossing.tag), :unlinked]
    })
    and if side is :tractor and before.pending() is some(pending) {
      @told_tool(before) == [:unlinked, :failed(pending.tag, :unlinked)]
    }
}

spec fn Link.keeps_seats(self, before: Link) -> Bool {
  (@is_linked or not before.is_linked) and every side: Side {
    if before.party(side) is not none { @party(side) is not none }
  }
}

// The side's connection, its timers and its leg are as they were, and it has lost no notice.
spec fn Link.keeps_side(self, before: Link, side: Side) -> Bool {
  @party(side)?.connection == before.party(side)?.connection
    and @party(side)?.description == before.party(side)?.description
    and (side is :tractor or @tool?.expectations == before.tool?.expectations)
    and @spoke_at(side) == before.spoke_at(side)
    and @keeps_idle_timer(before, side)
    and @keeps_leg(before, side)
    and @keeps_notices(before, side)
}

// ## Timers

// The tool's wait for an answer is counted from the same moment as before.
spec fn Link.keeps_request_timer(self, before: Link) -> Bool {
  if @pending() is some(pending) and before.pending() is some(earlier) {
    pending.asked_at == earlier.asked_at and pending.covered_at == earlier.covered_at
  }
}

// The same, of a side's idle timer.
spec fn Link.keeps_idle_timer(self, before: Link, side: Side) -> Bool {
  if @party(side) is some(party) { before.party(side)?.messaged_at == party.messaged_at }
}

// The last moment to restart a timer that began at `start`. It's none if the leg is too slow for
// it.
spec fn last_moment(start: MonotonicTime, timer: Duration, leg: Leg) -> MonotonicTime? {
  delay = leg.slowest()
  if 0s <= delay and 20ms <= timer and delay + delay / 4 <= timer {
    start + (timer - delay)
  } else {
    none
  }
}

spec fn Link.last_moment_to_wait(self) -> MonotonicTime? {
  tool = @tool else return none
  pending = @pending() else return none
  if tool.party.is_uncovered or not pending.expects_answer { return none }
  if pending.covered_at is some(covered_at) {
    last_moment(covered_at, tool.expectations.patience, tool.party.leg)
  } else {
    last_moment(pending.asked_at, tool.expectations.answer, tool.party.leg)
  }
}

spec fn Link.last_moment_to_keep_alive(self, side: Side) -> MonotonicTime? {
  party = @party(side) else return none
  idle = party.description.idle else return none
  if @is_linked and not party.is_uncovered {
    last_moment(party.messaged_at, idle, party.leg)
  } else {
    none
  }
}

// The open request can cross the tractor's leg in what's left of its idle timer, or in the tenth
// that keep-alives always leave. If not, the timer has been restarted since the tool asked, or may
// not be.
spec fn Link.leaves_time_to_cross(self, now: MonotonicTime) -> Bool {
  pending = @pending() else return true
  tractor = @tractor else return true
  idle = tractor.description.idle else return true
  left = idle - (pending.asked_at - tractor.messaged_at) - tractor.leg.slowest()
  tractor.description.carries(pending.request.size, max(left, idle / 10))
    or tractor.messaged_at >= pending.asked_at
    or not @is_covered(:tractor, now)
}

// ## Silence

spec fn Link.has_measured_legs(self) -> Bool {
  every side in [Side.tool, Side.tractor] {
    @party(side) is some(party) and party.leg.samples.size >= 3
  }
}
