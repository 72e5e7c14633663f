// The lines on the wire. README.md describes each of them.
import codec
import ./description { Hello, Side }
import ./fields {
  Bytes, Malformed, ReplySize, max_message_size, max_reply_size, parse_bytes, parse_number,
}
import ./procedure { Shortfall, Step }

pub const max_line_size = 2 * max_message_size + 64

// A reply travels in pieces, and the first says how long the whole is.
pub type Piece = first(size: ReplySize, bytes: Bytes) | next(bytes: Bytes)

pub fn Piece.bytes(self) -> [u8] {
  // The claims about replies rely on this.
  claim if self is :first(_, given) | :next(given) { result == given }

  match self {
    :first(_, bytes) | :next(bytes) => bytes
  }
}

// ## From a side

pub type Command =
  | pong(number: Int)
  | here
  | start(List<Step>)
  | end
  | request(tag: Int, bytes: Bytes)
  | send(tag: Int, bytes: Bytes)  // a request that expects no answer
  | next(tag: Int)
  | cancel(tag: Int)
  | reply(number: Int, piece: Piece)

// Only a tractor answers, and only a tool asks or sets the pace.
pub spec fn Command.may_come_from(self, side: Side) -> Bool {
  match self {
    :pong(_) | :here => true
    :start(_) | :end | :request(_, _) | :send(_, _) | :next(_) | :cancel(_) => side is :tool
    :reply(_, _) => side is :tractor
  }
}

// Returns the token and the description in a connection's first line.
pub fn parse_hello(line: [u8]) -> (Text, Hello) {
  words = words_of(line)
  [side_name, token, ..] = words else fail Malformed { part: "command" }
  side = Side.from_name(side_name) else fail Malformed { part: "command" }
  (token, Hello.parse(side, words[2..]))
}

pub fn Command.parse(side: Side, line: [u8]) -> Command {
  claim if succeeds { result.may_come_from(side) }

  words = words_of(line)
  match words {
    ["pong", number] => :pong(parse_id(number))
    ["here"] => :here
    ["start", _, ..] if side is :tool => :start(words[1..].map(word => Step.parse(word)))
    ["end"] if side is :tool => :end
    ["request", tag, hex] if side is :tool => :request(parse_id(tag), parse_bytes(hex, "bytes"))
    ["send", tag, hex] if side is :tool => :send(parse_id(tag), parse_bytes(hex, "bytes"))
    ["next", tag] if side is :tool => :next(parse_id(tag))
    ["cancel", tag] if side is :tool => :cancel(parse_id(tag))
    ["reply", number, size, hex] if side is :tractor => {
      :reply(
        parse_id(number),
        :first(parse_number(size, "size", 1, max_reply_size), parse_bytes(hex, "bytes")),
      )
    }
    ["part", number, hex] if side is :tractor =>
      :reply(parse_id(number), :next(parse_bytes(hex, "bytes")))
    else => fail Malformed { part: "command" }
  }
}

// This is said to the connection and not to the link, and only by a tractor with a session.
pub fn is_quit(line: [u8]) -> Bool { line.trim() == "quit" }

fn words_of(line: [u8]) -> List<Str> {
  (line.utf8() else fail Malformed { part: "command" }).words().list()
}

fn parse_id(digits: Str) -> Int { parse_number(digits, "number", 0, Int.max_value()) }

// ## To a side

// A diagnostic message, which the side's adapter hands to its device.
pub type Message =
  | request(number: Int, bytes: Bytes)
  | reply(tag: Int, piece: Piece)
  | wait(tag: Int, bytes: List<u8>)  // made up by the relay
  | here(bytes: Bytes)               // made up by the relay

// An adapter takes these lines for the tractor's own words.
spec fn reads_as_reply(line: [u8]) -> Bool {
  line.starts_with("reply ") or line.starts_with("part ")
}

pub fn Message.line(self) -> Text {
  claim reads_as_reply(result) == (self is :reply(_, _))

  match self {
    :request(number, bytes) => "request {number} {codec.hex(bytes)}\n"
    :reply(tag, :first(size, bytes)) => "reply {tag} {size} {codec.hex(bytes)}\n"
    :reply(tag, :next(bytes)) => "part {tag} {codec.hex(bytes)}\n"
    :here(bytes) => "here {codec.hex(bytes)}\n"
    :wait(tag, bytes) => "wait {tag} {codec.hex(bytes)}\n"
  }
}

pub type StartRefusal = unlinked | away | slow

// Why a request wasn't taken. The tractor never sees it.
pub table Refusal | word: Str {
  no_procedure    | "no-procedure"
  busy            | "busy"
}

// Why a request gets no whole reply. The tractor may or may not have acted on it.
pub type Failure = canceled | unlinked | garbled | silent

// What the relay says in its own name. Only `late` holds a diagnostic message, which is the
// tractor's.
pub type Notice =
  | welcome
  | ping(number: Int)
  | linked(tool_delay: Duration, tractor_delay: Duration)
  | unlinked
  | away
  | back(tractor_delay: Duration)
  | resumed
  | resumed_request(number: Int, line_count: Int)
  | silent(Side)
  | too_slow(Shortfall)
  | started
  | not_started(StartRefusal)
  | slow
  | recovered
  | refused(tag: Int, reason: Refusal)
  | failed(tag: Int, reason: Failure)
  | sent(tag: Int)
  | late(tag: Int, bytes: Bytes)

pub fn Notice.line(self) -> Text {
  claim not reads_as_reply(result)

  match self {
    :welcome => "welcome\n"
    :ping(number) => "ping {number}\n"
    :linked(tool_delay, tractor_delay) =>
      "linked {whole_ms(tool_delay)} {whole_ms(tractor_delay)}\n"
    :unlinked => "unlinked\n"
    :away => "away\n"
    :back(tractor_delay) => "back {whole_ms(tractor_delay)}\n"
    :resumed => "resumed\n"
    :resumed_request(number, line_count) => "resumed {number} {line_count}\n"
    :silent(side) => "silent {side}\n"
    :too_slow(Shortfall { subject, needed, allowed }) =>
      "too-slow {subject} {whole_ms(needed)} {whole_ms(allowed)}\n"
    :started => "started\n"
    :not_started(reason) => "not-started {reason}\n"
    :slow => "slow\n"
    :recovered => "recovered\n"
    :refused(tag, reason) => "refused {tag} {reason.word}\n"
    :failed(tag, reason) => "failed {tag} {reason}\n"
    :sent(tag) => "sent {tag}\n"
    :late(tag, bytes) => "late {tag} {codec.hex(bytes)}\n"
  }
}

// Why the relay hangs up on a side.
pub type Goodbye =
  | bad(part: Text)
  | denied
  | later
  | taken
  | disagree
  | replaced
  | quit
  | silent
  | full
  | shutdown

pub fn Goodbye.line(self) -> Text {
  if self is :bad(part) { "bye bad {part}\n" } else { "bye {self}\n" }
}

// Rounds up, so that a delay never reads as shorter than it is.
fn whole_ms(delay: Duration) -> Int { delay.round_up(1ms).ms() }
