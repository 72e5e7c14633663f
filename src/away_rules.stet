// The terms that a link's claims about a tractor that's away are stated in.
part of link

spec fn Link.has_hold_ended(self, now: MonotonicTime) -> Bool {
  @held_until() is some(until) and now >= until
}

// The time by which the tractor's limits are judged. They stop running when its hold ends.
spec fn Link.capped_by_hold(self, now: MonotonicTime) -> MonotonicTime {
  min(now, @held_until() else now)
}

spec fn Link.is_redial(self, hello: Hello) -> Bool {
  hello is :tractor(description, _)
    and description.session is not none
    and @tractor?.description == description
}

// ## Going away

// The link and the procedure go on, and the tool has had one `away`.
spec fn Link.has_gone_away(self, before: Link) -> Bool {
  news: [Notice] = if before.presence is :present { [:away] } else { [] }
  @keeps_seats(before) and @tool?.procedure == before.tool?.procedure and @told_tool(before) == news
}

// ## Carrying on

// The tractor is told where to carry on, and its leg is measured afresh. Its silence runs on.
spec fn Link.has_resumed(self, before: Link, got: Int) -> Bool {
  tractor = @tractor else return false
  earlier = before.tractor else return false
  @presence is :returning
    and @has_gone_away(before)
    and tractor.description == earlier.description
    and tractor.spoke_at == earlier.spoke_at
    and tractor.owes_since == earlier.owes_since
    and @is_fresh(:tractor)
    and if before.pending() is some(asked) {
      has_arrived = asked.is_forwarded and (got == asked.number or asked.line_count > 0)
      tractor.notices.first() == :resumed_request(asked.number, asked.line_count)
        and @pending() is not none
        and @has_unsent_request() == not has_arrived
    } else {
      tractor.notices.first() == :resumed
    }
}

// The command is a line of the reply to the open request.
spec fn Link.is_answered_by(self, command: Command) -> Bool {
  command is :reply(number, _)
    and @pending() is some(pending)
    and pending.is_forwarded
    and pending.number == number
}

// The command is the third pong on a redial's connection.
spec fn Link.is_brought_back_by(self, side: Side, command: Command) -> Bool {
  @presence is :returning
    and side is :tractor
    and @is_measured_by(side, command)
    and @tractor is some(tractor)
    and tractor.leg.samples.size >= 2
}
