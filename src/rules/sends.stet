// Rule 9, sends: each `send` that's taken ends in one `sent` or one `failed`.
//
// Rule 11, the step after a send: a `send`'s bytes never make the next step late.
part of link

// ## When a message is handed over

// Only a `send` that goes out is remembered, begins to cross or brings a notice.
spec fn Link.keeps_sends_otherwise(self, before: Link, message: Message?) -> Bool {
  if not before.is_send(message) {
    @sends() == before.sends()
      and @crossing() == before.crossing()
      and @told_tool(before).is_empty()
  }
}

// The harm: a tool that's let go on while a `send`'s bytes are still in the way of its next step.
spec fn Link.lets_send_cross(self, before: Link, message: Message?, now: MonotonicTime) -> Bool {
  if before.is_send(message) and message is some(:request(_, bytes)) and @tractor is some(tractor) {
    free_at = @crossing()?.until else now
    free_at == MonotonicTime.distant_future()
      or tractor.description.carries(bytes.size, free_at - now)
  }
}

// ## When notices are handed over

// A `send` is crossing until its time is up, unless the tractor leaves.
spec fn Link.has_finished_crossing_on_time(self, before: Link, now: MonotonicTime) -> Bool {
  @crossing() == if before.has_crossed(now) or not @is_linked { none } else { before.crossing() }
}

// ## When a connection is woken

spec fn Link.wakes_to_say_sent(self, side: Side, wake_at: MonotonicTime) -> Bool {
  if side is :tool and @crossing() is some(crossing) { wake_at <= crossing.until }
}

// ## Terms

spec fn Link.sends(self) -> [Sent] {
  tool = @tool else return []
  tool.sends.latest
}

spec fn Link.crossing(self) -> Crossing? {
  if @tool is some(tool) and tool.exchange is :crossing(crossing) { crossing } else { none }
}

spec fn Link.has_open_send(self) -> Bool {
  @pending() is some(pending) and not pending.expects_answer
}

// The message that's handed over is the open `send`.
spec fn Link.is_send(self, message: Message?) -> Bool {
  message is some(:request(_, _)) and @has_open_send()
}

spec fn Link.has_crossed(self, now: MonotonicTime) -> Bool {
  @crossing() is some(crossing) and now >= crossing.until
}

// The `send` is remembered along with the seven before it. With a rate, it's crossing for its
// bytes' time and a quarter more. Without one, it's closed with one `sent`.
spec fn Link.has_sent(self, before: Link, send: Pending, now: MonotonicTime) -> Bool {
  tractor = @tractor else return false
  until = now + with_margin(tractor.description.transfer_time(send.request.size))
  earlier = before.sends()
  sent = Sent { tag: send.tag, number: send.number, request: send.request, is_answered: false }
  @open_tag() is none
    and @sends() == earlier[max(earlier.size - 7, 0)..] + [sent]
    and if tractor.description.rate is none {
      @crossing() is none and @told_tool(before) == [:sent(send.tag)]
    } else {
      @crossing() == Crossing { tag: send.tag, number: send.number, until }
        and @told_tool(before).is_empty()
    }
}
