// Reads the words of a line: numbers, bytes in hex, and fields such as `gap=20`.
import codec

// Names the part of a line that's wrong. It never holds the caller's own text.
pub data Malformed { part: Text }

pub const max_message_size = 4096
pub const max_reply_size = 1 << 20
const max_ms = 600_000
const max_name_size = 32
const name_chars = ascii_set_where(c => c is 'a'..='z' | 'A'..='Z' | '0'..='9' | '-' | '_')

// A diagnostic message, or a piece of a long one.
pub type Bytes = List<u8> where 1 <= it.size <= max_message_size

// A length of time that a side gave.
pub type Span = Duration where 0s <= it <= Duration.from_ms(max_ms)

pub type RequestSize = Int where 1 <= it <= max_message_size
pub type ReplySize = Int where 1 <= it <= max_reply_size
pub type Reply = List<u8> where 1 <= it.size <= max_reply_size

pub fn parse_bytes(hex: Str, part: Str) -> Bytes {
  bytes = codec.from_hex(hex) else fail Malformed { part }
  Bytes.of(bytes) else fail Malformed { part }
}

pub fn parse_number(digits: Str, part: Str, low: Int, high: Int) -> Int {
  claim if succeeds { low <= result <= high }

  number = digits.parse_digits(10) else fail Malformed { part }
  if number < low or number > high { fail Malformed { part } }
  Int(number)
}

// Reads the name of a step or of a session.
pub fn parse_name(name: Str, part: Str) -> Text {
  if not 1 <= name.size <= max_name_size or not name.bytes.all(c => name_chars.has(c)) {
    fail Malformed { part }
  }

  name
}

// The fields of a line that haven't been read yet.
pub type Fields { unread: Map<Text, Text> }

pub fn Fields.parse(words: [Str]) -> Fields {
  var unread = Map<Text, Text>()
  for word in words {
    (key, rest) = word.cut('=')
    value = rest else fail Malformed { part: "field" }
    if unread.has(key) { fail Malformed { part: "field" } }
    unread[key] = value
  }

  Fields { unread }
}

pub fn Fields.has(self, key: Str) -> Bool { @unread.has(key) }

pub fn Fields.text(edit self, key: Str) -> Text {
  @unread.swap_remove(key) else fail Malformed { part: key }
}

pub fn Fields.bytes(edit self, key: Str) -> Bytes { parse_bytes(@text(key), key) }

pub fn Fields.number(edit self, key: Str, low: Int, high: Int) -> Int {
  claim if succeeds { low <= result <= high }

  parse_number(@text(key), key, low, high)
}

pub fn Fields.span(edit self, key: Str, shortest: Span) -> Span {
  Duration.from_ms(@number(key, shortest.ms(), max_ms))
}

// Reads a field that's either left out or given as 1.
pub fn Fields.flag(edit self, key: Str) -> Bool {
  if not @has(key) { return false }
  if @text(key) != "1" { fail Malformed { part: key } }
  true
}

// Refuses a field that nothing read, since a misspelled timer would otherwise go unkept.
pub fn Fields.finish(self) {
  if not @unread.is_empty() { fail Malformed { part: "field" } }
}
