// What a side says about itself when it dials in.
import ./fields {
  Bytes, Fields, Malformed, Span, max_message_size, max_reply_size, parse_bytes, parse_name,
}
import ./timing { with_margin }

const shortest_timer = 20ms
const shortest_silence = 1s
const max_block = 65_535
const max_pattern_size = 64
const max_rate = 1_000_000_000

pub type Side = tool | tractor

pub fn Side.other(self) -> Side {
  claim result != self

  if self is :tool { :tractor } else { :tool }
}

// In a pattern, `ss` stands for the request's first byte, which names its service.
pub type PatternByte = fixed(u8) | service

// The messages that carry no result. These are all that the relay may ever make up.
pub data Vocabulary { please_wait: List<PatternByte>, tool_here: Bytes, tractor_here: Bytes }

// The "please wait" that answers `request`.
pub fn Vocabulary.wait_for(self, request: Bytes) -> List<u8> {
  claim result.size == @please_wait.size
  claim every i, byte in @please_wait {
    if byte is :fixed(value) { result[i] == value } else { result[i] == request[0] }
  }

  @please_wait.map(byte => match byte {
    :fixed(value) => value
    :service => request[0]
  })
}

// All that a tractor can be seen to say to the tool's "still here": its own, or a "please wait" for
// that service with any last byte. The rest of a "please wait" has to name the service.
pub spec fn Vocabulary.may_answer_keep_alive(self, reply: [u8]) -> Bool {
  last = @please_wait.size - 1
  reply == @tractor_here
    or (reply.size == @please_wait.size
      and (any i in 0..last { @please_wait[i] is :service })
      and every i in 0..last {
        reply[i] == if @please_wait[i] is :fixed(value) { value } else { @tool_here[0] }
      })
}

// The tractor's "still here" only answers a request for the same service as the tool's, and so does
// its objection to the tool's. Either is called a stray reply under any other request.
pub fn Vocabulary.is_stray_reply(self, reply: [u8], request: Bytes) -> Bool {
  claim result == (@may_answer_keep_alive(reply) and request[0] != @tool_here[0])

  (reply == @tractor_here or @is_objection_to_keep_alive(reply)) and request[0] != @tool_here[0]
}

// A whole reply that leaves `request` unanswered.
pub fn Vocabulary.is_no_answer(self, reply: [u8], request: Bytes) -> Bool {
  reply == @wait_for(request) or @is_stray_reply(reply, request)
}

fn Vocabulary.is_objection_to_keep_alive(self, reply: [u8]) -> Bool {
  if reply.is_empty() or reply.size != @please_wait.size { return false }
  last = reply.size - 1
  @please_wait[..last].has(:service) and reply[..last] == @wait_for(@tool_here)[..last]
}

// The message bytes a second that a leg carries in its slower direction.
pub type Rate = Int where 1 <= it <= max_rate

// What a side describes of itself and of its leg.
pub data Description {
  vocabulary: Vocabulary,
  idle: Span?,     // It drops its session if it gets no message for this long.
  silence: Span,   // A side that's silent for this long is no longer covered for.
  rate: Rate?,     // Only a tractor may give one.
  session: Text?,  // Nor this, which lets it redial and carry on.
}

// How long either side of a link may be silent and still be covered for.
pub fn Description.silence_with(self, other: Description) -> Duration {
  min(@silence, other.silence)
}

// The time for `size` bytes on the side's leg. It's rounded up, so that a leg never seems wider
// than it was described.
pub fn Description.transfer_time(self, size: Int) -> Duration {
  claim if 0 <= size <= max_message_size + max_reply_size {
    result.micros() == @transfer_micros(size) and @carries(size, result)
  }

  rate = @rate else return 0s
  (1s * size).micros().ceil_div(rate) * 1us
}

// How long the relay allows for `size` bytes to cross the side's leg.
pub fn Description.crossing_time(self, size: Int) -> Duration { with_margin(@transfer_time(size)) }

pub spec fn Description.transfer_micros(self, size: Int) -> Int {
  rate = @rate else return 0
  (size * 1_000_000).ceil_div(rate)
}

// The side's leg, as it was described, carries `size` bytes within `time`.
pub spec fn Description.carries(self, size: Int, time: Duration) -> Bool {
  rate = @rate else return time >= 0s
  time.micros() * rate >= size * 1_000_000
}

pub type FrameSize = Int where 1 <= it <= max_message_size
pub type BlockSize = Int where 1 <= it <= max_block

// How fast a tool can take a reply.
pub data Pace {
  frame: FrameSize,   // the most bytes in one frame
  gap: Span,          // the least time between two frames
  block: BlockSize?,  // After this many frames, the relay waits for `next`.
}

// What only a tool describes.
pub data Expectations {
  answer: Span,    // How long it waits after a request.
  patience: Span,  // How long it waits after each "please wait".
  pace: Pace,
  answer_here: Bool,  // Its "still here" is a question, which the tractor's has to answer.
}

// `got` is the number of the last request that the tractor received whole, or 0.
pub type Hello = tool(Description, Expectations) | tractor(description: Description, got: Int)

pub fn Hello.side(self) -> Side {
  match self {
    :tool(_, _) => :tool
    :tractor(_, _) => :tractor
  }
}

pub fn Hello.description(self) -> read Description {
  match self {
    :tool(description, _) | :tractor(description, _) => description
  }
}

pub fn Hello.parse(side: Side, words: [Str]) -> Hello {
  var given = Fields.parse(words)
  hello: Hello = match side {
    :tool => :tool(read_description(side, edit given), read_expectations(edit given))
    :tractor => {
      description = read_description(side, edit given)
      got = if description.session is none { 0 } else { given.number("got", 0, Int.max_value()) }
      :tractor(description, got)
    }
  }

  given.finish()
  hello
}

fn read_description(side: Side, edit given: Fields) -> Description {
  Description {
    vocabulary: Vocabulary {
      please_wait: parse_pattern(given.text("wait")),
      tool_here: given.bytes("tool-here"),
      tractor_here: given.bytes("tractor-here"),
    },
    idle: if given.has("idle") { given.span("idle", shortest_timer) } else { none },
    silence: given.span("silence", shortest_silence),
    rate: if side is :tractor and given.has("rate") {
      given.number("rate", 1, max_rate)
    } else {
      none
    },
    session: if side is :tractor and (given.has("session") or given.has("got")) {
      parse_name(given.text("session"), "session")
    } else {
      none
    },
  }
}

fn read_expectations(edit given: Fields) -> Expectations {
  Expectations {
    answer: given.span("answer", shortest_timer),
    patience: given.span("patience", shortest_timer),
    pace: Pace {
      frame: if given.has("frame") {
        given.number("frame", 1, max_message_size)
      } else {
        max_message_size
      },
      gap: if given.has("gap") { given.span("gap", 0s) } else { 0s },
      block: if given.has("block") { given.number("block", 1, max_block) } else { none },
    },
    answer_here: given.flag("answer-here"),
  }
}

fn parse_pattern(text: Str) -> List<PatternByte> {
  if text.is_empty() or text.size > 2 * max_pattern_size { fail Malformed { part: "wait" } }
  var pattern = List<PatternByte>()
  for pair in text.bytes.chunks(2) {
    pattern.push(
      if pair == "ss" { :service } else { :fixed(parse_bytes(pair.utf8_lossy(), "wait")[0]) }
    )
  }

  pattern
}
