// The lines on the wire. README.md describes each of them.
import ./description { Hello, Side }
import ./fields { Malformed, max_message_size, parse_number }
import ./procedure { Shortfall, Step }

pub const max_line_size = 2 * max_message_size + 64

// ## From a side

pub type Command = pong(number: Int) | start(List<Step>) | end

// Returns the token and the description in a connection's first line.
pub fn parse_hello(line: [u8]) -> (Text, Hello) {
  words = words_of(line)
  [side_name, token, ..] = words else fail Malformed { part: "command" }
  side = Side.from_name(side_name) else fail Malformed { part: "command" }
  (token, Hello.parse(side, words[2..]))
}

pub fn Command.parse(side: Side, line: [u8]) -> Command {
  words = words_of(line)
  match words {
    ["pong", number] => :pong(parse_id(number))
    ["start", _, ..] if side is :tool => :start(words[1..].map(word => Step.parse(word)))
    ["end"] if side is :tool => :end
    else => fail Malformed { part: "command" }
  }
}

fn words_of(line: [u8]) -> List<Str> {
  (line.utf8() else fail Malformed { part: "command" }).words().list()
}

fn parse_id(digits: Str) -> Int { parse_number(digits, "number", 0, Int.max_value()) }

// ## To a side

pub type StartRefusal = unlinked | slow

// What the relay says in its own name. None of these can hold a diagnostic message.
pub type Notice =
  | welcome
  | ping(number: Int)
  | linked(tool_delay: Duration, tractor_delay: Duration)
  | unlinked
  | too_slow(Shortfall)
  | started
  | not_started(StartRefusal)

pub fn Notice.line(self) -> Text {
  match self {
    :welcome => "welcome\n"
    :ping(number) => "ping {number}\n"
    :linked(tool_delay, tractor_delay) =>
      "linked {whole_ms(tool_delay)} {whole_ms(tractor_delay)}\n"
    :unlinked => "unlinked\n"
    :too_slow(Shortfall { subject, needed, allowed }) =>
      "too-slow {subject} {whole_ms(needed)} {whole_ms(allowed)}\n"
    :started => "started\n"
    :not_started(reason) => "not-started {reason}\n"
  }
}

// Why the relay hangs up on a side.
pub type Goodbye = bad(part: Text) | denied | later | taken | disagree | silent | full | shutdown

pub fn Goodbye.line(self) -> Text {
  if self is :bad(part) { "bye bad {part}\n" } else { "bye {self}\n" }
}

// Rounds up, so that a delay never reads as shorter than it is.
fn whole_ms(delay: Duration) -> Int { delay.round_up(1ms).ms() }
