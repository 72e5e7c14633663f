// The terms that a link's claims about requests and replies are stated in.
part of link

spec fn Link.forwards_nothing(self, before: Link) -> Bool {
  if @pending() is some(pending) and pending.is_forwarded { before.pending()?.is_forwarded == true }
}

// ## What a command does to the open request

// A `next` lets another block go if the last one has ended, and does nothing else.
spec fn Link.has_taken_next(self, before: Link, tag: Int) -> Bool {
  earlier = before.playback() else return @has_ignored_command(before)
  if tag != earlier.tag or before.next_frame_time() is not none {
    return @has_ignored_command(before)
  }

  playback = @playback() else return false
  playback.tag == tag
    and playback.reply == earlier.reply
    and playback.sent == earlier.sent
    and playback.sent_at == earlier.sent_at
    and playback.frames_in_block == 0
}

// ## Answering the tool's "still here"

spec fn Link.heres_due(self) -> Int { @tool?.heres_due else 0 }

// The command is the "still here" of a tool that wants it answered, and the tractor is there.
spec fn Link.earns_here(self, command: Command, now: MonotonicTime) -> Bool {
  tool = @tool else return false
  command is :request(_, bytes) | :send(_, bytes)
    and bytes == tool.party.description.vocabulary.tool_here
    and tool.expectations.answer_here
    and @is_linked
    and @is_covered(:tool, now)
}

// ## Playing a reply

// When the tool is ready for another frame. It's none at the end of a block.
spec fn Link.next_frame_time(self) -> MonotonicTime? {
  tool = @tool else return none
  playback = @playback() else return none
  pace = tool.expectations.pace
  if pace.block is some(block) and playback.frames_in_block >= block { return none }
  if playback.sent_at is some(sent_at) { sent_at + pace.gap } else { MonotonicTime.distant_past() }
}

// The piece is the next part of the buffered reply, and keeps to the tool's frame, gap and block.
spec fn Link.may_play(self, tag: Int, piece: Piece, now: MonotonicTime) -> Bool {
  tool = @tool else return false
  playback = @playback() else return false
  pace = tool.expectations.pace
  tag == playback.tag
    and playback.reply[playback.sent..].starts_with(piece.bytes())
    and (if piece is :first(size, _) {
      playback.sent == 0 and size == playback.reply.size
    } else {
      playback.sent > 0
    })
    and piece.bytes().size == min(pace.frame, playback.reply.size - playback.sent)
    and (if playback.sent_at is some(sent_at) { now >= sent_at + pace.gap })
    and (if pace.block is some(block) { playback.frames_in_block < block })
}

// The piece has been counted, and the reply is only finished with when none of it is left.
spec fn Link.has_played(self, before: Link, piece: Piece, now: MonotonicTime) -> Bool {
  earlier = before.playback() else return false
  sent = earlier.sent + piece.bytes().size
  playback = @playback() else return sent == earlier.reply.size
  playback.sent == sent
    and playback.sent_at == now
    and playback.frames_in_block == earlier.frames_in_block + 1
}
