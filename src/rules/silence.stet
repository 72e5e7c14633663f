// Rule 3, silence: cover stops once the other side has been silent too long, and that's announced.
part of link

// ## When a side gives a command

// Only a side's own line shows that it's there, and a pong doesn't.
spec fn Link.has_noted_who_spoke(
  self,
  before: Link,
  side: Side,
  command: Command,
  now: MonotonicTime,
) -> Bool {
  every speaker: Side {
    if speaker != side or command is :pong(_) {
      @spoke_at(speaker) == before.spoke_at(speaker)
    } else {
      @spoke_at(speaker) is none or @spoke_at(speaker) == now
    }
  }
}

// The tractor's own line starts the count of its silence afresh, or stops it if it owes no answer.
spec fn Link.has_noted_what_is_owed(
  self,
  before: Link,
  side: Side,
  command: Command,
  now: MonotonicTime,
) -> Bool {
  if side is :tool or command is :pong(_) {
    @has_counted_held_request(before, now)
  } else if @pending() is some(pending) and pending.is_forwarded {
    @tractor?.owes_since == now
  } else {
    @tractor?.owes_since is none
  }
}

// ## When a message is handed over

// The harm: anything made up in the name of a side that's silent, or has been called so.
spec fn Link.speaks_for_no_silent_side(
  self,
  side: Side,
  message: Message?,
  now: MonotonicTime,
) -> Bool {
  if message is some(:here(_) | :wait(_, _)) { @is_covered(side, now) }
}

// The tractor owes a word from when a request is sent to it, unless it owed one already.
spec fn Link.has_counted_sent_request(
  self,
  before: Link,
  message: Message?,
  now: MonotonicTime,
) -> Bool {
  if message is some(:request(_, _)) and not before.is_send(message) {
    @tractor?.owes_since == (before.tractor?.owes_since else now)
  } else {
    @keeps_debt(before)
  }
}

// ## When notices are handed over

// A hold ends at its limit and no sooner. So does cover, and each is announced.
spec fn Link.has_kept_each_limit(self, before: Link, side: Side, now: MonotonicTime) -> Bool {
  if before.has_hold_ended(now) {
    @tractor is none and not @is_linked and @tool is not none
  } else {
    @keeps_seats(before)
      and @tool?.procedure == before.tool?.procedure
      and (@pending() is none) == (before.pending() is none or before.is_overdue(now))
      and every to: Side {
        @is_uncovered(to) == (before.is_uncovered(to) or before.uncovers(to, side, now))
      }
  }
}

// Each notice is handed over once and in order, and only a ping is added to them.
spec fn Link.has_handed_over_notices(
  self,
  before: Link,
  side: Side,
  taken: [Notice],
  now: MonotonicTime,
) -> Bool {
  if @party(side) is some(party) {
    due = before.notices_for(side, side, now)
    party.notices.is_empty()
      and (taken == due or (taken.last() is some(:ping(number)) and taken == due + [:ping(number)]))
  }
}

// The other side's notices wait for its own connection.
spec fn Link.has_told_other_side(self, before: Link, side: Side, now: MonotonicTime) -> Bool {
  if @party(side.other()) is some(other) {
    other.notices == before.notices_for(side.other(), side, now)
  }
}

// ## When a connection is woken

spec fn Link.wakes_to_announce_silence(self, side: Side, wake_at: MonotonicTime) -> Bool {
  if @cover_limit(side) is some(limit) { wake_at <= limit }
}

spec fn Link.wakes_to_fail_request(self, side: Side, wake_at: MonotonicTime) -> Bool {
  if side is :tool and @pending() is some(pending) {
    wake_at <= pending.progress_at + pending.silence
  }
}

spec fn Link.wakes_for_notices(self, side: Side, wake_at: MonotonicTime) -> Bool {
  if @party(side) is some(party) and not party.notices.is_empty() {
    wake_at == MonotonicTime.distant_past()
  }
}

// ## Terms

spec fn Link.spoke_at(self, side: Side) -> MonotonicTime? {
  if side is :tool { @tool?.party.spoke_at } else { @tractor?.spoke_at }
}

spec fn Link.is_uncovered(self, side: Side) -> Bool {
  @party(side) is some(party) and party.is_uncovered
}

spec fn Link.keeps_debt(self, before: Link) -> Bool {
  @tractor is none or @tractor?.owes_since == before.tractor?.owes_since
}

// The tractor owes a word from when a request is held for it, unless it owed one already. A `send`
// doesn't count.
spec fn Link.has_counted_held_request(self, before: Link, now: MonotonicTime) -> Bool {
  if @held_until() is not none and @pending()?.expects_answer == true {
    @tractor?.owes_since == (before.tractor?.owes_since else now)
  } else {
    @keeps_debt(before)
  }
}

// When the other side will have been silent too long, if `side` needs a word from it: to keep its
// session alive, to answer its "still here", or because the tractor has been sent a request.
spec fn Link.cover_limit(self, side: Side) -> MonotonicTime? {
  tool = @tool else return none
  tractor = @tractor else return none
  (listener, speaker) = if side is :tool { (tool.party, tractor) } else { (tractor, tool.party) }
  limit = min(listener.description.silence, speaker.description.silence)
  if not @is_linked or listener.is_uncovered {
    none
  } else if listener.description.idle is not none
      or (side is :tool and tool.expectations.answer_here) {
    speaker.spoke_at + limit
  } else if side is :tool and tractor.owes_since is some(since) {
    since + limit
  } else {
    none
  }
}

spec fn Link.loses_cover(self, side: Side, now: MonotonicTime) -> Bool {
  @cover_limit(side) is some(limit) and now >= limit
}

spec fn Link.is_covered(self, side: Side, now: MonotonicTime) -> Bool {
  not @is_uncovered(side) and not @loses_cover(side, now)
}

// The tractor has said nothing about the open request for too long.
spec fn Link.is_overdue(self, now: MonotonicTime) -> Bool {
  @pending() is some(pending) and now >= pending.progress_at + pending.silence
}

// Turning to the side `served` finds that `to` has lost its cover. The tool's turn also serves a
// tractor that's held.
spec fn Link.uncovers(self, to: Side, served: Side, now: MonotonicTime) -> Bool {
  (to == served or @held_until() is not none) and @loses_cover(to, @capped_by_hold(now))
}

spec fn Link.keeps_notices(self, before: Link, side: Side) -> Bool {
  if @party(side) is some(party) and before.party(side) is some(earlier) {
    earlier.notices.is_prefix_of(party.notices)
  }
}

// What `to` has to be told, once the relay has turned to the side `served`.
spec fn Link.notices_for(self, to: Side, served: Side, now: MonotonicTime) -> [Notice] {
  party = @party(to) else return []
  is_overdue = @is_overdue(@capped_by_hold(now))
  has_crossed = @has_crossed(@capped_by_hold(now))
  ending: [Notice] = if to is :tool and is_overdue and @pending() is some(pending) {
    [:failed(pending.tag, :silent)]
  } else if to is :tool and has_crossed and @crossing() is some(crossing) {
    [:sent(crossing.tag)]
  } else {
    []
  }

  of_tractor: [Notice] = if @uncovers(:tool, served, now) { [:silent(:tractor)] } else { [] }
  of_tool: [Notice] = if @uncovers(:tractor, served, now) { [:silent(:tool)] } else { [] }
  leaving: [Notice] = if not @has_hold_ended(now) {
    []
  } else if not is_overdue and @pending() is some(pending) {
    [:unlinked, :failed(pending.tag, :unlinked)]
  } else if not has_crossed and @crossing() is some(crossing) {
    [:sent(crossing.tag), :unlinked]
  } else {
    [:unlinked]
  }

  party.notices + ending + of_tractor + of_tool + leaving
}
