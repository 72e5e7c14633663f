// The terms that a link's claims about requests and replies are stated in.
part of link

spec fn Link.pending(self) -> Pending? {
  if @tool is some(tool) and tool.exchange is :awaiting(pending) { pending } else { none }
}

spec fn Link.playback(self) -> Playback? {
  if @tool is some(tool) and tool.exchange is :playing(playback) { playback } else { none }
}

spec fn Link.open_tag(self) -> Int? { @pending()?.tag else @playback()?.tag }

// Any request that's open was open before, with the same reply so far and no more time to run.
spec fn Link.adds_nothing_to(self, before: Link) -> Bool {
  if @pending() is some(pending) {
    before.pending() is some(earlier)
      and is_same_request(pending, earlier)
      and pending.received == earlier.received
      and pending.reply_size == earlier.reply_size
      and pending.progress_at == earlier.progress_at
  } else if @playback() is some(playback) {
    before.playback() is some(earlier)
      and playback.tag == earlier.tag
      and playback.reply == earlier.reply
  } else {
    true
  }
}

spec fn is_same_request(pending: Pending, earlier: Pending) -> Bool {
  pending.tag == earlier.tag
    and pending.number == earlier.number
    and pending.request == earlier.request
    and pending.expects_answer == earlier.expects_answer
    and (pending.is_forwarded or not earlier.is_forwarded)
}

spec fn Link.has_unsent_request(self) -> Bool {
  @pending() is some(pending) and (not pending.is_forwarded or pending.is_lost)
}

spec fn Link.forwards_nothing(self, before: Link) -> Bool {
  if @pending() is some(pending) and pending.is_forwarded { before.pending()?.is_forwarded == true }
}

// The message answers a keep-alive, and the request that's waiting is for another service.
spec fn Link.is_stray_reply(self, message: [u8]) -> Bool {
  pending = @pending() else return false
  tractor = @tractor else return false
  words = tractor.description.vocabulary
  words.may_answer_keep_alive(message) and pending.request[0] != words.tool_here[0]
}

// ## What a command does to the open request

spec fn Link.told_tool(self, before: Link) -> [Notice] {
  tool = @tool else return []
  earlier = before.tool else return []
  tool.party.told_since(earlier.party)
}

spec fn Link.keeps_exchange(self, before: Link) -> Bool { @tool?.exchange == before.tool?.exchange }

spec fn Link.has_ignored_command(self, before: Link) -> Bool {
  @keeps_exchange(before) and @told_tool(before).is_empty()
}

// The line may have been counted, but the request, its limit and its reply are as they were.
spec fn Link.keeps_reply_so_far(self, before: Link) -> Bool {
  @pending() is not none and @adds_nothing_to(before) and @told_tool(before).is_empty()
}

spec fn Link.has_failed(self, before: Link, reason: Failure) -> Bool {
  before.open_tag() is some(tag)
    and @open_tag() is none
    and @told_tool(before) == [:failed(tag, reason)]
}

spec fn Link.has_taken_request(
  self,
  before: Link,
  tag: Int,
  bytes: [u8],
  expects_answer: Bool,
  now: MonotonicTime,
) -> Bool {
  tool = before.tool else return @tool is none
  if bytes == tool.party.description.vocabulary.tool_here {
    @has_ignored_command(before)
  } else if tool.procedure is none {
    @keeps_exchange(before) and @told_tool(before) == [:refused(tag, :no_procedure)]
  } else if before.open_tag() is not none or before.crossing() is not none {
    @keeps_exchange(before) and @told_tool(before) == [:refused(tag, :busy)]
  } else {
    @has_opened(before, tag, bytes, now)
      and @pending()?.expects_answer == expects_answer
      and @told_tool(before).is_empty()
  }
}

// The request has been opened, under a new number.
spec fn Link.has_opened(self, before: Link, tag: Int, bytes: [u8], now: MonotonicTime) -> Bool {
  pending = @pending() else return false
  pending.tag == tag
    and pending.request == bytes
    and pending.number > before.last_number
    and not pending.is_forwarded
    and pending.line_count == 0
    and pending.received.is_empty()
    and pending.reply_size is none
    and pending.progress_at == now
    and pending.asked_at == now
    and pending.covered_at is none
}

// A piece that answers the open request is added to its reply, unless it's out of order or too
// long. Playing begins just when that has the announced size, and only a "please wait" or a stray
// reply is dropped.
spec fn Link.has_taken_piece(
  self,
  before: Link,
  number: Int,
  piece: Piece,
  now: MonotonicTime,
) -> Bool {
  tool = before.tool else return @tool is none
  earlier = before.pending() else return @has_taken_other_piece(before, number, piece)
  if number != earlier.number or not earlier.is_forwarded {
    return @has_taken_other_piece(before, number, piece)
  }

  if piece is :first(whole, bytes) and whole == bytes.size and before.is_stray_reply(bytes) {
    return @keeps_reply_so_far(before)
  }

  so_far = earlier.received + piece.bytes()
  announced: ReplySize? = if piece is :first(size, _) { size } else { earlier.reply_size }
  is_in_order = (piece is :first(_, _)) == (earlier.reply_size is none)
  size = announced else return @has_failed(before, :garbled)
  if not is_in_order or so_far.size > size { return @has_failed(before, :garbled) }
  @told_tool(before).is_empty()
    and if so_far.size < size {
      @still_awaits(earlier, size, so_far, now)
    } else if so_far == tool.party.description.vocabulary.wait_for(earlier.request)
        or before.is_stray_reply(so_far) {
          @still_awaits(earlier, none, [], now)
        } else {
          @playback() is some(playback)
            and playback.tag == earlier.tag
            and playback.reply == so_far
            and playback.sent == 0
            and playback.sent_at is none
        }
}

spec fn Link.still_awaits(
  self,
  earlier: Pending,
  size: ReplySize?,
  received: [u8],
  now: MonotonicTime,
) -> Bool {
  pending = @pending() else return false
  is_same_request(pending, earlier)
    and pending.reply_size == size
    and pending.received == received
    and pending.progress_at == now
}

// A `next` lets another block go if the last one has ended, and does nothing else.
spec fn Link.has_taken_next(self, before: Link, tag: Int) -> Bool {
  earlier = before.playback() else return @has_ignored_command(before)
  if tag != earlier.tag or before.next_frame_time() is not none {
    return @has_ignored_command(before)
  }

  playback = @playback() else return false
  playback.tag == tag
    and playback.reply == earlier.reply
    and playback.sent == earlier.sent
    and playback.sent_at == earlier.sent_at
    and playback.frames_in_block == 0
}

// ## Answering the tool's "still here"

spec fn Link.heres_due(self) -> Int { @tool?.heres_due else 0 }

// The command is the "still here" of a tool that wants it answered, and the tractor is there.
spec fn Link.earns_here(self, command: Command, now: MonotonicTime) -> Bool {
  tool = @tool else return false
  command is :request(_, bytes) | :send(_, bytes)
    and bytes == tool.party.description.vocabulary.tool_here
    and tool.expectations.answer_here
    and @is_linked
    and @is_covered(:tool, now)
}

// ## Playing a reply

// When the tool is ready for another frame. It's none at the end of a block.
spec fn Link.next_frame_time(self) -> MonotonicTime? {
  tool = @tool else return none
  playback = @playback() else return none
  pace = tool.expectations.pace
  if pace.block is some(block) and playback.frames_in_block >= block { return none }
  if playback.sent_at is some(sent_at) { sent_at + pace.gap } else { MonotonicTime.distant_past() }
}

// The piece is the next part of the buffered reply, and keeps to the tool's frame, gap and block.
spec fn Link.may_play(self, tag: Int, piece: Piece, now: MonotonicTime) -> Bool {
  tool = @tool else return false
  playback = @playback() else return false
  pace = tool.expectations.pace
  tag == playback.tag
    and playback.reply[playback.sent..].starts_with(piece.bytes())
    and (if piece is :first(size, _) {
      playback.sent == 0 and size == playback.reply.size
    } else {
      playback.sent > 0
    })
    and piece.bytes().size == min(pace.frame, playback.reply.size - playback.sent)
    and (if playback.sent_at is some(sent_at) { now >= sent_at + pace.gap })
    and (if pace.block is some(block) { playback.frames_in_block < block })
}

// The piece has been counted, and the reply is only finished with when none of it is left.
spec fn Link.has_played(self, before: Link, piece: Piece, now: MonotonicTime) -> Bool {
  earlier = before.playback() else return false
  sent = earlier.sent + piece.bytes().size
  playback = @playback() else return sent == earlier.reply.size
  playback.sent == sent
    and playback.sent_at == now
    and playback.frames_in_block == earlier.frames_in_block + 1
}
