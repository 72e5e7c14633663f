// Rule 4, procedures: one starts just if it fits the link, as that's measured and described.
//
// The verdict itself has its claims in tool.stet and procedure.stet. They rest on those in
// leg.stet, and on `with_margin` and `Description.transfer_time`.
part of link

// ## When a side gives a command

// Only the pong that a leg is waiting for measures it.
spec fn Link.has_measured_by_pong(
  self,
  before: Link,
  side: Side,
  command: Command,
  now: MonotonicTime,
) -> Bool {
  every each_side: Side {
    if each_side == side and before.is_measured_by(side, command) {
      @party(side) is some(party)
        and before.party(side) is some(earlier)
        and party.leg.has_measured(earlier.leg, now)
    } else {
      @keeps_leg(before, each_side)
    }
  }
}

// Only `start` begins a procedure, and just if the link allows it.
spec fn Link.starts_just_what_fits(
  self,
  before: Link,
  command: Command,
  now: MonotonicTime,
) -> Bool {
  if command is :start(steps) {
    (@tool?.procedure is not none) == before.allows(steps, now)
  } else {
    @tool?.procedure is none or before.tool?.procedure is not none
  }
}

spec fn Link.refuses_start_while_away(self, before: Link, command: Command) -> Bool {
  if command is :start(_) and @presence is not :present {
    @told_tool(before) == [:not_started(:away)]
  }
}

spec fn Link.ends_procedure_when_told(self, command: Command) -> Bool {
  if command is :end { @tool?.procedure is none }
}

// Only `end` or `start` ends a running procedure.
spec fn Link.keeps_procedure_running(self, before: Link, command: Command) -> Bool {
  if command is not :start(_) | :end { @tool?.procedure == before.tool?.procedure }
}

// A running procedure is judged again at each new measurement, unless the tractor is away.
spec fn Link.has_judged_again(
  self,
  before: Link,
  side: Side,
  command: Command,
  now: MonotonicTime,
) -> Bool {
  if before.is_measured_by(side, command) and @tool?.procedure is some(steps) {
    if @presence is :present {
      @tool?.is_slow == not @allows(steps, now)
    } else {
      @tool?.is_slow == before.tool?.is_slow and @told_tool(before).is_empty()
    }
  }
}

// ## When a message is handed over

// A request goes out at once, behind one keep-alive at most.
spec fn Link.forwards_at_once(self, side: Side, message: Message?) -> Bool {
  if side is :tractor and @has_unsent_request() {
    message is some(:request(_, _)) or (message is some(:here(_)) and @may_go_first())
  }
}

// ## When notices are handed over

// A ping is timed from when it's handed over.
spec fn Link.has_timed_ping(
  self,
  before: Link,
  side: Side,
  taken: [Notice],
  now: MonotonicTime,
) -> Bool {
  if @party(side) is some(party) and before.party(side) is some(earlier) {
    if not earlier.leg.awaits_pong and now >= earlier.leg.pinged_at + 500ms {
      taken.last() is some(:ping(number))
        and party.leg.awaits(number)
        and party.leg.pinged_at == now
        and party.leg.samples == earlier.leg.samples
    } else {
      party.leg == earlier.leg
    }
  }
}

// ## When a connection is woken

spec fn Link.wakes_to_forward(self, side: Side, wake_at: MonotonicTime) -> Bool {
  if side is :tractor and @has_unsent_request() { wake_at == MonotonicTime.distant_past() }
}

spec fn Link.wakes_to_ping(self, side: Side, wake_at: MonotonicTime) -> Bool {
  if @party(side) is some(party) and not party.leg.awaits_pong {
    wake_at <= party.leg.pinged_at + 500ms
  }
}

// ## Terms

spec fn Link.allows(self, steps: [Step], now: MonotonicTime) -> Bool {
  tool = @tool else return false
  tractor = @tractor else return false
  @is_linked and @presence is :present and tool.conditions(tractor, now).allow(steps)
}

spec fn Link.keeps_leg(self, before: Link, side: Side) -> Bool {
  if @party(side) is some(party) { before.party(side)?.leg == party.leg }
}

// The command is the pong that the side's leg is waiting for.
spec fn Link.is_measured_by(self, side: Side, command: Command) -> Bool {
  command is :pong(number) and @party(side) is some(party) and party.leg.awaits(number)
}

// A keep-alive only goes ahead of a request that's long for the tractor's rate, and only as the
// first message since the tool asked.
spec fn Link.may_go_first(self) -> Bool {
  pending = @pending() else return false
  tractor = @tractor else return false
  idle = tractor.description.idle else return false
  tractor.description.transfer_micros(pending.request.size) * 5 / 4 > idle.micros() / 10
    and tractor.messaged_at < pending.asked_at
}
