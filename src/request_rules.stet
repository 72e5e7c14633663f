// The terms that a link's claims about requests and replies are stated in.
part of link

spec fn Link.pending(self) -> Pending? {
  if @tool is some(tool) and tool.exchange is :awaiting(pending) { pending } else { none }
}

spec fn Link.playback(self) -> Playback? {
  if @tool is some(tool) and tool.exchange is :playing(playback) { playback } else { none }
}

// Any request that's open was open before, with the same reply so far and no more time to run.
spec fn Link.adds_nothing_to(self, before: Link) -> Bool {
  if @pending() is some(pending) {
    before.pending() is some(earlier)
      and is_same_request(pending, earlier)
      and pending.received == earlier.received
      and pending.reply_size == earlier.reply_size
      and pending.progress_at == earlier.progress_at
  } else if @playback() is some(playback) {
    before.playback() is some(earlier)
      and playback.tag == earlier.tag
      and playback.reply == earlier.reply
  } else {
    true
  }
}

spec fn is_same_request(pending: Pending, earlier: Pending) -> Bool {
  pending.tag == earlier.tag
    and pending.number == earlier.number
    and pending.request == earlier.request
    and (pending.is_forwarded or not earlier.is_forwarded)
}

// The request has been opened, within a procedure and under a new number.
spec fn Link.has_opened(self, before: Link, tag: Int, bytes: [u8], now: MonotonicTime) -> Bool {
  pending = @pending() else return false
  before.tool?.procedure is not none
    and pending.tag == tag
    and pending.request == bytes
    and pending.number > before.request_count
    and pending.received.is_empty()
    and pending.reply_size is none
    and pending.progress_at == now
    and pending.asked_at == now
    and pending.covered_at is none
}

// The piece answers the open request, and has been added to its reply. Playing begins only when
// that has the size that the tractor announced. A "please wait" leaves nothing in the buffer.
spec fn Link.has_buffered(
  self,
  before: Link,
  number: Int,
  piece: Piece,
  now: MonotonicTime,
) -> Bool {
  earlier = before.pending() else return false
  if number != earlier.number or not earlier.is_forwarded { return false }
  so_far = earlier.received + piece.bytes()
  announced: ReplySize? = if piece is :first(size, _) { size } else { earlier.reply_size }
  if @pending() is some(pending) {
    is_same_request(pending, earlier)
      and pending.progress_at == now
      and if pending.reply_size is some(size) {
        size == announced and pending.received == so_far
      } else {
        pending.received.is_empty()
      }
  } else {
    @playback() is some(playback)
      and playback.tag == earlier.tag
      and playback.sent == 0
      and playback.reply == so_far
      and so_far.size == announced
  }
}

// The piece is the next part of the buffered reply, and keeps to the tool's frame, gap and block.
spec fn Link.may_play(self, tag: Int, piece: Piece, now: MonotonicTime) -> Bool {
  tool = @tool else return false
  playback = @playback() else return false
  pace = tool.expectations.pace
  tag == playback.tag
    and playback.reply[playback.sent..].starts_with(piece.bytes())
    and (if piece is :first(size, _) {
      playback.sent == 0 and size == playback.reply.size
    } else {
      playback.sent > 0
    })
    and piece.bytes().size <= pace.frame
    and (if playback.sent_at is some(sent_at) { now >= sent_at + pace.gap })
    and (if pace.block is some(block) { playback.frames_in_block < block })
}

// The piece has been counted, and the reply is only finished with when none of it is left.
spec fn Link.has_played(self, before: Link, piece: Piece, now: MonotonicTime) -> Bool {
  earlier = before.playback() else return false
  sent = earlier.sent + piece.bytes().size
  playback = @playback() else return sent == earlier.reply.size
  playback.sent == sent
    and playback.sent_at == now
    and playback.frames_in_block == earlier.frames_in_block + 1
}
