import ./fields { RequestSize }

test "each command is read from its own side, and refused from the other" {
  (owner, line, command) = each(
    (Side.tool, "start a", Command.start([Step.parse("a")])),
    (Side.tool, "end", Command.end),
    (Side.tool, "request 7 22f1", Command.request(7, [0x22, 0xf1])),
    (Side.tool, "send 7 1083", Command.send(7, [0x10, 0x83])),
    (Side.tool, "next 7", Command.next(7)),
    (Side.tool, "cancel 7", Command.cancel(7)),
    (Side.tractor, "reply 7 3 62f1", Command.reply(7, :first(3, [0x62, 0xf1]))),
    (Side.tractor, "part 7 90", Command.reply(7, :next([0x90]))),
  )
  expect Command.parse(owner, line) == command
  expect Command.parse(owner.other(), line) fails Malformed { part: "command" }
}

test "either side may answer a ping, or say that it's here" {
  side = each(Side.all)
  expect Command.parse(side, "pong 7") == :pong(7)
  expect Command.parse(side, "here") == :here
}

// The relay writes these as a side does, so its own reader can check them.
test "a request or a reply is written with its own number and bytes" (
  number: Size,
  request: Bytes,
  piece: Piece,
) {
  expect Command.parse(:tool, Message.request(number, request).line()) == :request(number, request)
  expect Command.parse(:tractor, Message.reply(number, piece).line()) == :reply(number, piece)
}

test "the longest message fits on a line, with the largest numbers" {
  piece = Piece.first(max_reply_size, List.filled(max_message_size, u8(0xff)))
  line = Message.reply(Int.max_value(), piece).line()
  expect line.size <= max_line_size
  expect Command.parse(:tractor, line) == :reply(Int.max_value(), piece)
}

test "a piece that can't be read exactly is refused" {
  (line, part) = each(
    ("reply 1 0 62", "size"),
    ("reply 1 1048577 62", "size"),
    ("reply 1 2 62f", "bytes"),
    ("reply 1 2 62fg", "bytes"),
    ("reply 1 4097 {"00".repeat(4097)}", "bytes"),
    ("reply 1 2 62 f1", "command"),
    ("part 1", "command"),
    ("part 18446744073709551617 62", "number"),
    ("part -1 62", "number"),
  )
  expect Command.parse(:tractor, line) fails Malformed { part }
}

test "a line that isn't text, or names no side, is refused" {
  expect Command.parse(:tool, concat(["here ", [0xff]])) fails Malformed { part: "command" }
  expect parse_hello("dealer token") fails Malformed { part: "command" }
}

test Goodbye.line {
  :later => "bye later\n"
  :full  => "bye full\n"
}

test "a delay is never written as shorter than it is" {
  expect Notice.linked(1001us, 600ms).line() == "linked 2 600\n"
}

test "a message that's made up is written whole" (tag: Size, bytes: Bytes) {
  hex = bytes.map(byte => Int(byte).hex(2)).join("")
  expect Message.wait(tag, bytes).line() == "wait {tag} {hex}\n"
  expect Message.here(bytes).line() == "here {hex}\n"
}

test "a late answer is written whole, on one line" (tag: Size, bytes: Bytes) {
  hex = bytes.map(byte => Int(byte).hex(2)).join("")
  expect Notice.late(tag, bytes).line() == "late {tag} {hex}\n"
}

type DeadlineMs = Int where 1 <= it <= 600_000
type WorkMs = Int where 0 <= it <= 600_000

data GivenStep { deadline: DeadlineMs?, work: WorkMs?, sends: RequestSize?, bytes: ReplySize? }

fn GivenStep.word(self, name: Str) -> Text {
  var word: Text = name
  if @work is some(work) { word.add(",work={work}") }
  if @sends is some(sends) { word.add(",sends={sends}") }
  if @bytes is some(bytes) { word.add(",bytes={bytes}") }
  if @deadline is some(deadline) { word.add(",deadline={deadline}") }
  word
}

test "no step of a procedure is lost or misread" (first: GivenStep, rest: List<GivenStep>) {
  given = [first] + rest
  words = List.filled_by(given.size, i => given[i].word("step-{i}"))
  :start(steps) = Command.parse(:tool, "start {words.join(" ")}") else panic("not a start")
  expect steps.size == given.size
  for i, step in steps {
    expect step.name == "step-{i}" and step.deadline?.ms() == given[i].deadline
    expect step.work.ms() == (given[i].work else 0) and step.reply_size == (given[i].bytes else 1)
    expect step.request_size == (given[i].sends else 1)
  }
}
