// Rule 10, late answers: a `late` has the tractor's bytes, and leaves any open request as it was.
//
// The type `Sends` has a claim for it too.
part of link

// ## When a side gives a command

// The same sends are remembered, and only one that the command answers has been marked.
spec fn Link.has_marked_answer(self, before: Link, command: Command) -> Bool {
  @sends().size == before.sends().size and every i, sent in before.sends() {
    if command is :reply(number, piece) and before.is_first_answer(sent, number, piece) {
      @sends()[i] == Sent { ..sent, is_answered: true }
    } else {
      @sends()[i] == sent
    }
  }
}

// Only the tractor's reply answers a `send`.
spec fn Link.takes_late_only_from_reply(self, before: Link, command: Command) -> Bool {
  command is :reply(_, _) or @tells_no_late(before)
}

// The harm: a `late` that disturbs the open request or its reply.
spec fn Link.keeps_request_through_late(self, before: Link) -> Bool {
  @tells_no_late(before) or (@pending() == before.pending() and @playback() == before.playback())
}

// ## Terms

// The line is a whole answer to `sent`, which has had none yet.
spec fn Link.is_first_answer(self, sent: Sent, number: Int, piece: Piece) -> Bool {
  tractor = @tractor else return false
  :first(size, bytes) = piece else return false
  words = tractor.description.vocabulary
  number == sent.number
    and not sent.is_answered
    and size == bytes.size
    and bytes != words.wait_for(sent.request)
    and (not words.may_answer_keep_alive(bytes) or sent.request[0] == words.tool_here[0])
}

// A line that isn't for the open request leaves that alone. The tool hears of it just if it's the
// first answer to a `send` that's remembered. If that one is crossing, its `sent` comes first.
spec fn Link.has_taken_other_piece(self, before: Link, number: Int, piece: Piece) -> Bool {
  told = @told_tool(before)
  if not any sent in before.sends() { before.is_first_answer(sent, number, piece) } {
    @has_ignored_command(before)
  } else if before.crossing() is some(crossing) and crossing.number == number {
    @tool?.exchange == :idle
      and told is [:sent(sent_tag), :late(tag, bytes)]
      and sent_tag == crossing.tag
      and tag == crossing.tag
      and bytes == piece.bytes()
  } else {
    @keeps_exchange(before) and every sent in before.sends() {
      if sent.number == number {
        told is [:late(tag, bytes)] and tag == sent.tag and bytes == piece.bytes()
      }
    }
  }
}

spec fn Link.tells_no_late(self, before: Link) -> Bool {
  every notice in @told_tool(before) { notice is not :late(_, _) }
}
