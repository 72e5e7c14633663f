// Rule 1, replies: the tool only gets what the tractor said, whole, in answer to that request.
//
// `Pending.add`, `Vocabulary.is_stray_reply` and `Piece.bytes` have claims for it too.
part of link

// ## When a side gives a command

// A request is opened or refused, and no command ends one without the tool being told.
spec fn Link.has_taken_command(self, before: Link, command: Command, now: MonotonicTime) -> Bool {
  match command {
    :request(tag, bytes) => @has_taken_request(before, tag, bytes, expects_answer: true, now: now)
    :send(tag, bytes) => @has_taken_request(before, tag, bytes, expects_answer: false, now: now)
    :reply(number, piece) => @has_taken_piece(before, number, piece, now)
    :next(tag) => @has_taken_next(before, tag)
    :cancel(tag) if before.open_tag() == tag => @has_failed(before, :canceled)
    else => @keeps_exchange(before)
  }
}

// The harm: a tool that writes its own reading.
spec fn Link.takes_no_reply_from_tool(self, before: Link, side: Side) -> Bool {
  if side is :tool {
    @adds_nothing_to(before) or (@pending() is some(pending) and pending.received.is_empty())
  }
}

// The harm: the answer to a keep-alive that's played as the answer to something else. No other
// method adds to a reply.
spec fn Link.plays_no_stray_reply(self, before: Link) -> Bool {
  if @playback() is some(playback) { not before.is_stray_reply(playback.reply) }
}

// The harm: the answer to a keep-alive that costs the real answer.
spec fn Link.loses_nothing_to_stray_reply(self, before: Link, command: Command) -> Bool {
  if command is :reply(number, :first(size, bytes)) and size == bytes.size {
    if before.is_stray_reply(bytes) {
      @keeps_reply_so_far(before)
        or (before.is_send_for_keep_alive_service(number) and @keeps_exchange(before))
    }
  }
}

// ## When a message is handed over

// Only the last frame of its reply ends a request here, unless it's a `send` that goes out.
spec fn Link.keeps_request_open(self, before: Link, message: Message?) -> Bool {
  if message is not some(:reply(_, _)) and not before.is_send(message) {
    @open_tag() == before.open_tag() and @playback() == before.playback()
  }
}

// ## Terms

spec fn Link.has_taken_request(
  self,
  before: Link,
  tag: Int,
  bytes: [u8],
  expects_answer: Bool,
  now: MonotonicTime,
) -> Bool {
  tool = before.tool else return @tool is none
  if bytes == tool.party.description.vocabulary.tool_here {
    @has_ignored_command(before)
  } else if tool.procedure is none {
    @keeps_exchange(before) and @told_tool(before) == [:refused(tag, :no_procedure)]
  } else if before.open_tag() is not none or before.crossing() is not none {
    @keeps_exchange(before) and @told_tool(before) == [:refused(tag, :busy)]
  } else {
    @has_opened(before, tag, bytes, now)
      and @pending()?.expects_answer == expects_answer
      and @told_tool(before).is_empty()
  }
}

// The request has been opened, under a new number.
spec fn Link.has_opened(self, before: Link, tag: Int, bytes: [u8], now: MonotonicTime) -> Bool {
  pending = @pending() else return false
  pending.tag == tag
    and pending.request == bytes
    and pending.number > before.last_number
    and not pending.is_forwarded
    and pending.line_count == 0
    and pending.received.is_empty()
    and pending.reply_size is none
    and pending.progress_at == now
    and pending.asked_at == now
    and pending.covered_at is none
}

// A piece that answers the open request is added to its reply, unless it's out of order or too
// long. Playing begins just when that has the announced size, and only a "please wait" or a stray
// reply is dropped.
spec fn Link.has_taken_piece(
  self,
  before: Link,
  number: Int,
  piece: Piece,
  now: MonotonicTime,
) -> Bool {
  tool = before.tool else return @tool is none
  earlier = before.pending() else return @has_taken_other_piece(before, number, piece)
  if number != earlier.number or not earlier.is_forwarded {
    return @has_taken_other_piece(before, number, piece)
  }

  if piece is :first(whole, bytes) and whole == bytes.size and before.is_stray_reply(bytes) {
    return @keeps_reply_so_far(before)
  }

  so_far = earlier.received + piece.bytes()
  announced: ReplySize? = if piece is :first(size, _) { size } else { earlier.reply_size }
  is_in_order = (piece is :first(_, _)) == (earlier.reply_size is none)
  size = announced else return @has_failed(before, :garbled)
  if not is_in_order or so_far.size > size { return @has_failed(before, :garbled) }
  @told_tool(before).is_empty()
    and if so_far.size < size {
      @still_awaits(earlier, size, so_far, now)
    } else if so_far == tool.party.description.vocabulary.wait_for(earlier.request)
        or before.is_stray_reply(so_far) {
          @still_awaits(earlier, none, [], now)
        } else {
          @playback() is some(playback)
            and playback.tag == earlier.tag
            and playback.reply == so_far
            and playback.sent == 0
            and playback.sent_at is none
        }
}

spec fn Link.still_awaits(
  self,
  earlier: Pending,
  size: ReplySize?,
  received: [u8],
  now: MonotonicTime,
) -> Bool {
  pending = @pending() else return false
  is_same_request(pending, earlier)
    and pending.reply_size == size
    and pending.received == received
    and pending.progress_at == now
}

spec fn Link.has_failed(self, before: Link, reason: Failure) -> Bool {
  before.open_tag() is some(tag)
    and @open_tag() is none
    and @told_tool(before) == [:failed(tag, reason)]
}

// Any request that's open was open before, with the same reply so far and no more time to run.
spec fn Link.adds_nothing_to(self, before: Link) -> Bool {
  if @pending() is some(pending) {
    before.pending() is some(earlier)
      and is_same_request(pending, earlier)
      and pending.received == earlier.received
      and pending.reply_size == earlier.reply_size
      and pending.progress_at == earlier.progress_at
  } else if @playback() is some(playback) {
    before.playback() is some(earlier)
      and playback.tag == earlier.tag
      and playback.reply == earlier.reply
  } else {
    true
  }
}

spec fn is_same_request(pending: Pending, earlier: Pending) -> Bool {
  pending.tag == earlier.tag
    and pending.number == earlier.number
    and pending.request == earlier.request
    and pending.expects_answer == earlier.expects_answer
    and (pending.is_forwarded or not earlier.is_forwarded)
}

// The line may have been counted, but the request, its limit and its reply are as they were.
spec fn Link.keeps_reply_so_far(self, before: Link) -> Bool {
  @pending() is not none and @adds_nothing_to(before) and @told_tool(before).is_empty()
}

// The message answers a keep-alive, and the request that's waiting is for another service.
spec fn Link.is_stray_reply(self, message: [u8]) -> Bool {
  pending = @pending() else return false
  tractor = @tractor else return false
  words = tractor.description.vocabulary
  words.may_answer_keep_alive(message) and pending.request[0] != words.tool_here[0]
}

// The number is that of a `send` for the same service as a keep-alive.
spec fn Link.is_send_for_keep_alive_service(self, number: Int) -> Bool {
  tool = @tool else return false
  service = tool.party.description.vocabulary.tool_here[0]
  any sent in @sends() { sent.number == number and sent.request[0] == service }
}
