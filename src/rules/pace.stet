// Rule 6, pace: a long reply never comes faster than the tool asked for.
//
// The type `Tool` has a claim for it too.
part of link

// ## When a message is handed over

spec fn Link.plays_at_tools_pace(self, side: Side, message: Message?, now: MonotonicTime) -> Bool {
  if message is some(:reply(tag, piece)) { side is :tool and @may_play(tag, piece, now) }
}

spec fn Link.has_counted_frame(self, before: Link, message: Message?, now: MonotonicTime) -> Bool {
  if message is some(:reply(_, piece)) { @has_played(before, piece, now) }
}

// Each frame that the tool is ready for goes out at once, unless an answer to "still here" does.
spec fn Link.plays_when_ready(
  self,
  before: Link,
  side: Side,
  message: Message?,
  now: MonotonicTime,
) -> Bool {
  if side is :tool and before.next_frame_time() is some(time) and now >= time {
    message is some(:reply(_, _)) or @heres_due() < before.heres_due()
  }
}

// ## When a connection is woken

spec fn Link.wakes_to_play(self, side: Side, wake_at: MonotonicTime) -> Bool {
  if side is :tool and @next_frame_time() is some(time) { wake_at <= time }
}

// ## Terms

// When the tool is ready for another frame. It's none at the end of a block.
spec fn Link.next_frame_time(self) -> MonotonicTime? {
  tool = @tool else return none
  playback = @playback() else return none
  pace = tool.expectations.pace
  if pace.block is some(block) and playback.frames_in_block >= block { return none }
  if playback.sent_at is some(sent_at) { sent_at + pace.gap } else { MonotonicTime.distant_past() }
}

// The piece is the next part of the buffered reply, and keeps to the tool's frame, gap and block.
spec fn Link.may_play(self, tag: Int, piece: Piece, now: MonotonicTime) -> Bool {
  tool = @tool else return false
  playback = @playback() else return false
  pace = tool.expectations.pace
  tag == playback.tag
    and playback.reply[playback.sent..].starts_with(piece.bytes())
    and (if piece is :first(size, _) {
      playback.sent == 0 and size == playback.reply.size
    } else {
      playback.sent > 0
    })
    and piece.bytes().size == min(pace.frame, playback.reply.size - playback.sent)
    and (if playback.sent_at is some(sent_at) { now >= sent_at + pace.gap })
    and (if pace.block is some(block) { playback.frames_in_block < block })
}

// The piece has been counted, and the reply is only finished with when none of it is left.
spec fn Link.has_played(self, before: Link, piece: Piece, now: MonotonicTime) -> Bool {
  earlier = before.playback() else return false
  sent = earlier.sent + piece.bytes().size
  playback = @playback() else return sent == earlier.reply.size
  playback.sent == sent
    and playback.sent_at == now
    and playback.frames_in_block == earlier.frames_in_block + 1
}

// A `next` lets another block go if the last one has ended, and does nothing else.
spec fn Link.has_taken_next(self, before: Link, tag: Int) -> Bool {
  earlier = before.playback() else return @has_ignored_command(before)
  if tag != earlier.tag or before.next_frame_time() is not none {
    return @has_ignored_command(before)
  }

  playback = @playback() else return false
  playback.tag == tag
    and playback.reply == earlier.reply
    and playback.sent == earlier.sent
    and playback.sent_at == earlier.sent_at
    and playback.frames_in_block == 0
}
