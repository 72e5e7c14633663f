// Rule 8, drops: the tractor gets each request at most once, and a drop that's mended in time costs
// neither the procedure nor the reply.
//
// The type `Pending` has claims for it too.
part of link

// ## When a side dials in, or loses its connection

// A redial within the hold carries on, and any other side that's admitted starts afresh.
spec fn Link.has_resumed_or_seated(
  self,
  before: Link,
  hello: Hello,
  refusal: Goodbye?,
  now: MonotonicTime,
) -> Bool {
  if refusal is not none {
    identical(self, before)
  } else if hello is :tractor(_, got)
      and before.is_redial(hello)
      and before.is_linked
      and not before.has_hold_ended(now) {
    @has_resumed(before, got)
  } else {
    @has_seated(before, hello, now)
  }
}

// A linked tractor with a session is held for its own silence, and any other side leaves.
spec fn Link.has_held_or_unseated(self, before: Link, side: Side, now: MonotonicTime) -> Bool {
  if side is :tractor
      and before.is_linked
      and before.tractor is some(tractor)
      and tractor.description.session is not none {
    @has_gone_away(before)
      and @held_until() == now + tractor.description.silence
      and @keeps_exchange(before)
  } else {
    @has_unseated(before, side)
  }
}

// ## When a side gives a command

// Each line of the reply is counted, and shows that the request needn't be sent again.
spec fn Link.has_counted_line(self, before: Link, command: Command) -> Bool {
  if @pending() is some(pending) and before.pending() is some(earlier) {
    if before.is_answered_by(command) {
      pending.line_count == earlier.line_count + 1 and not @has_unsent_request()
    } else {
      pending.line_count == earlier.line_count
        and @has_unsent_request() == before.has_unsent_request()
    }
  }
}

// A tractor is back at its third pong, and no other command changes whether it's away.
spec fn Link.is_back_at_third_pong(self, before: Link, side: Side, command: Command) -> Bool {
  if before.is_brought_back_by(side, command) {
    @presence is :present
      and @tractor is some(tractor)
      and @told_tool(before).first() == :back(tractor.leg.slowest())
  } else {
    @presence == before.presence
  }
}

// ## When a message is handed over

// The tractor is only handed the open request, and only if it's unsent. It then counts as sent.
spec fn Link.forwards_only_unsent_request(
  self,
  before: Link,
  side: Side,
  message: Message?,
  now: MonotonicTime,
) -> Bool {
  if message is some(:request(number, bytes)) {
    side is :tractor
      and before.pending() is some(asked)
      and before.has_unsent_request()
      and number == asked.number
      and bytes == asked.request
      and not @has_unsent_request()
      and if asked.expects_answer {
        @pending()?.is_forwarded == true
      } else {
        @has_sent(before, asked, now)
      }
  }
}

// No other message changes whether it has been sent.
spec fn Link.keeps_request_unsent(self, before: Link, message: Message?) -> Bool {
  if message is not some(:request(_, _)) {
    @forwards_nothing(before) and @has_unsent_request() == before.has_unsent_request()
  }
}

// ## When a connection is woken

// The tool's connection is also woken for a tractor that's held.
spec fn Link.wakes_for_held_tractor(self, side: Side, wake_at: MonotonicTime) -> Bool {
  if side is :tool and @held_until() is some(until) {
    wake_at <= until and wake_at <= (@cover_limit(:tractor) else until)
  }
}

// ## Terms

spec fn Link.has_hold_ended(self, now: MonotonicTime) -> Bool {
  @held_until() is some(until) and now >= until
}

// The time by which the tractor's limits are judged. They stop running when its hold ends.
spec fn Link.capped_by_hold(self, now: MonotonicTime) -> MonotonicTime {
  min(now, @held_until() else now)
}

spec fn Link.is_redial(self, hello: Hello) -> Bool {
  hello is :tractor(description, _)
    and description.session is not none
    and @tractor?.description == description
}

// The link and the procedure go on, and the tool has had one `away`.
spec fn Link.has_gone_away(self, before: Link) -> Bool {
  news: [Notice] = if before.presence is :present { [:away] } else { [] }
  @keeps_seats(before) and @tool?.procedure == before.tool?.procedure and @told_tool(before) == news
}

// The tractor is told where to carry on, and its leg is measured afresh. Its silence runs on.
spec fn Link.has_resumed(self, before: Link, got: Int) -> Bool {
  tractor = @tractor else return false
  earlier = before.tractor else return false
  @presence is :returning
    and @has_gone_away(before)
    and tractor.description == earlier.description
    and tractor.spoke_at == earlier.spoke_at
    and tractor.owes_since == earlier.owes_since
    and @is_fresh(:tractor)
    and if before.pending() is some(asked) {
      has_arrived = asked.is_forwarded and (got == asked.number or asked.line_count > 0)
      tractor.notices.first() == :resumed_request(asked.number, asked.line_count)
        and @pending() is not none
        and @has_unsent_request() == not has_arrived
    } else {
      tractor.notices.first() == :resumed
    }
}

// The command is a line of the reply to the open request.
spec fn Link.is_answered_by(self, command: Command) -> Bool {
  command is :reply(number, _)
    and @pending() is some(pending)
    and pending.is_forwarded
    and pending.number == number
}

// The command is the third pong on a redial's connection.
spec fn Link.is_brought_back_by(self, side: Side, command: Command) -> Bool {
  @presence is :returning
    and side is :tractor
    and @is_measured_by(side, command)
    and @tractor is some(tractor)
    and tractor.leg.samples.size >= 2
}

spec fn Link.forwards_nothing(self, before: Link) -> Bool {
  if @pending() is some(pending) and pending.is_forwarded { before.pending()?.is_forwarded == true }
}
