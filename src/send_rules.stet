// The terms that a link's claims about messages that expect no answer are stated in.
part of link

spec fn Link.sends(self) -> [Sent] {
  tool = @tool else return []
  tool.sends.latest
}

spec fn Link.has_open_send(self) -> Bool {
  @pending() is some(pending) and not pending.expects_answer
}

spec fn Link.crossing(self) -> Crossing? {
  if @tool is some(tool) and tool.exchange is :crossing(crossing) { crossing } else { none }
}

spec fn Link.has_crossed(self, now: MonotonicTime) -> Bool {
  @crossing() is some(crossing) and now >= crossing.until
}

// The `send` is remembered along with the seven before it. With a rate, it's crossing for its
// bytes' time and a quarter more. Without one, it's closed with one `sent`.
spec fn Link.has_sent(self, before: Link, send: Pending, now: MonotonicTime) -> Bool {
  tractor = @tractor else return false
  until = now + with_margin(tractor.description.transfer_time(send.request.size))
  earlier = before.sends()
  sent = Sent { tag: send.tag, number: send.number, request: send.request, is_answered: false }
  @open_tag() is none
    and @sends() == earlier[max(earlier.size - 7, 0)..] + [sent]
    and if tractor.description.rate is none {
      @crossing() is none and @told_tool(before) == [:sent(send.tag)]
    } else {
      @crossing() == Crossing { tag: send.tag, number: send.number, until }
        and @told_tool(before).is_empty()
    }
}

// The line is a whole answer to `sent`, which has had none yet.
spec fn Link.is_first_answer(self, sent: Sent, number: Int, piece: Piece) -> Bool {
  tractor = @tractor else return false
  :first(size, bytes) = piece else return false
  words = tractor.description.vocabulary
  number == sent.number
    and not sent.is_answered
    and size == bytes.size
    and bytes != words.wait_for(sent.request)
    and (not words.may_answer_keep_alive(bytes) or sent.request[0] == words.tool_here[0])
}

// A line that isn't for the open request leaves that alone. The tool hears of it just if it's the
// first answer to a `send` that's remembered. If that one is crossing, its `sent` comes first.
spec fn Link.has_taken_other_piece(self, before: Link, number: Int, piece: Piece) -> Bool {
  told = @told_tool(before)
  if not any sent in before.sends() { before.is_first_answer(sent, number, piece) } {
    @has_ignored_command(before)
  } else if before.crossing() is some(crossing) and crossing.number == number {
    @tool?.exchange == :idle
      and told is [:sent(sent_tag), :late(tag, bytes)]
      and sent_tag == crossing.tag
      and tag == crossing.tag
      and bytes == piece.bytes()
  } else {
    @keeps_exchange(before) and every sent in before.sends() {
      if sent.number == number {
        told is [:late(tag, bytes)] and tag == sent.tag and bytes == piece.bytes()
      }
    }
  }
}

// The same sends are remembered, and only one that the command answers has been marked.
spec fn Link.has_marked_answer(self, before: Link, command: Command) -> Bool {
  @sends().size == before.sends().size and every i, sent in before.sends() {
    if command is :reply(number, piece) and before.is_first_answer(sent, number, piece) {
      @sends()[i] == Sent { ..sent, is_answered: true }
    } else {
      @sends()[i] == sent
    }
  }
}

spec fn Link.tells_no_late(self, before: Link) -> Bool {
  every notice in @told_tool(before) { notice is not :late(_, _) }
}

// The message that's handed over is the open `send`.
spec fn Link.is_send(self, message: Message?) -> Bool {
  message is some(:request(_, _)) and @has_open_send()
}
