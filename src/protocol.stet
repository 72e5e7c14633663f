// The lines on the wire. README.md describes each of them.
import ./description { Hello, Side }
import ./fields { Malformed, max_message_size }
import ./link { Goodbye }

pub const max_line_size = 2 * max_message_size + 64

// Returns the token and the description in a connection's first line.
pub fn parse_hello(line: [u8]) -> (Text, Hello) {
  words = (line.utf8() else fail Malformed { part: "command" }).words().list()
  [side_name, token, ..] = words else fail Malformed { part: "command" }
  side = Side.from_name(side_name) else fail Malformed { part: "command" }
  (token, Hello.parse(side, words[2..]))
}

pub fn goodbye_line(reason: Goodbye) -> Text {
  if reason is :bad(part) { "bye bad {part}\n" } else { "bye {reason}\n" }
}
