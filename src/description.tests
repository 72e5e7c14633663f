import codec

const tractor_fields = "wait=7fss78 tool-here=3e80 tractor-here=7E00 silence=4000"

fn parse(side: Side, text: Str) -> Hello { Hello.parse(side, text.words().list()) }

test "a tool describes its timers and its vocabulary" {
  :tool(description, expectations) =
    parse(:tool, "answer=50 patience=2000 {tractor_fields}") else panic("not a tool")
  expect expectations.answer == 50ms and expectations.patience == 2s
  expect description.silence == 4s and description.idle is none
  expect description.vocabulary.tractor_here == [0x7e, 0]
  expect description.vocabulary.wait_for([0x22, 0xf1, 0x90]) == [0x7f, 0x22, 0x78]
}

test "a description that's wrong is refused, with the part that's at fault" {
  (from, to, part) = each(
    ("silence=4000", "", "silence"),
    ("silence=4000", "silence=999", "silence"),
    ("silence=4000", "silence=600001", "silence"),
    ("silence=4000", "silence=99999999999999999999", "silence"),
    ("silence=4000", "silence=4000 silence=4000", "field"),
    ("silence=4000", "silence=4000 idle=19", "idle"),
    ("silence=4000", "silence=4000 idel=5000", "field"),
    ("silence=4000", "silence=4000 answer=50", "field"),
    ("silence=4000", "silence=4000 rate=0", "rate"),
    ("silence=4000", "silence=4000 rate=1000000001", "rate"),
    ("silence=4000", "silence=4000 session=a", "got"),
    ("silence=4000", "silence=4000 session=a got=-1", "got"),
    ("silence=4000", "silence=4000 session=a got=9223372036854775808", "got"),
    ("silence=4000", "silence=4000 got=0", "session"),
    ("silence=4000", "silence=4000 session= got=0", "session"),
    ("silence=4000", "silence=4000 session=a.b got=0", "session"),
    ("silence=4000", "silence", "field"),
    ("7fss78", "", "wait"),
    ("7fss78", "7fs", "wait"),
    ("7fss78", "7ssf", "wait"),
    ("7fss78", "7éf", "wait"),
    ("3e80", "", "tool-here"),
    ("3e80", "3e8", "tool-here"),
  )
  expect parse(:tractor, tractor_fields.replace(from, to)) fails Malformed { part }
}

test "a tool's fields are taken up to their limits, and no further" {
  (key, least, most) = each(
    ("answer", 20, 600_000),
    ("patience", 20, 600_000),
    ("idle", 20, 600_000),
    ("silence", 1000, 600_000),
    ("gap", 0, 600_000),
    ("frame", 1, 4096),
    ("block", 1, 65_535),
  )
  words = "answer=50 patience=2000 {tractor_fields}".words().list()
  others = words.filter(word => not word.starts_with("{key}=")).join(" ")
  expect parse(:tool, "{others} {key}={each(least, most)}") succeeds
  expect parse(:tool, "{others} {key}={each(least - 1, most + 1)}") fails Malformed { part: key }
}

test "`answer-here` has no value but 1" {
  value = each("0", "2", "01", "", "true")
  expect parse(
    :tool,
    "answer=50 patience=2000 {tractor_fields} answer-here={value}",
  ) fails Malformed { part: "answer-here" }
}

test "a tractor may give the rate of its leg" {
  rate = each(1, 8000, 1_000_000_000)
  expect parse(:tractor, "{tractor_fields} rate={rate}").description().rate == rate
  expect parse(:tractor, tractor_fields).description().rate is none
}

test "a tractor may give a session, and the last request that it got" {
  session = each("a", "Boot_7-".pad_end(32, 'x'))
  got = each(0, 7, Int.max_value())
  :tractor(description, read_got) =
    parse(:tractor, "got={got} {tractor_fields} session={session}") else panic("not a tractor")
  expect description.session == session and read_got == got
  expect parse(:tractor, tractor_fields).description().session is none
}

test "a \"please wait\" may have 64 bytes, and only `ss` stands for the service" {
  hello = parse(:tractor, tractor_fields.replace("7fss78", "55ss".repeat(32)))
  expect codec.hex(hello.description().vocabulary.wait_for([0x22])) == "5522".repeat(32)
  expect parse(:tractor, tractor_fields.replace("7fss78", "55".repeat(65))) fails Malformed {
    part: "wait",
  }
}

test "an objection to a keep-alive is only known by an `ss` before the last byte of `wait`" {
  (pattern, reply, is_stray) = each(
    ("7fss78", "7f3e78", true),
    ("7fss78", "7f2221", false),
    ("7fss78", "7e3e21", false),
    ("7fss78", "7f3e", false),
    ("ss78", "3e00", true),
    ("7fssss", "7f3e21", true),
    ("7f3e78", "7f3e21", false),
    ("7fss", "7f3e", false),
    ("ss", "3e", false),
  )
  words = parse(:tractor, tractor_fields.replace("7fss78", pattern)).description().vocabulary
  expect words.is_stray_reply(parse_bytes(reply, "bytes"), [0x22]) == is_stray
}

type TimerMs = Int where 20 <= it <= 600_000
type SilenceMs = Int where 1000 <= it <= 600_000
type GapMs = Int where 0 <= it <= 600_000
type Pattern = List<PatternByte> where 1 <= it.size <= 64

// What a tool's adapter might put in its first line.
data Given {
  wait: Pattern,
  tool_here: Bytes,
  tractor_here: Bytes,
  silence: SilenceMs,
  idle: TimerMs?,
  answer: TimerMs,
  patience: TimerMs,
  frame: FrameSize?,
  gap: GapMs?,
  block: BlockSize?,
  answer_here: Bool,
}

fn Given.words(self) -> List<Text> {
  wait = @wait.map(byte => if byte is :fixed(value) { codec.hex([value]) } else { "ss" }).join("")
  var words: List<Text> = [
    "wait={wait}",
    "tool-here={codec.hex(@tool_here)}",
    "tractor-here={codec.hex(@tractor_here)}",
    "silence={@silence}",
    "answer={@answer}",
    "patience={@patience}",
  ]
  if @idle is some(idle) { words.push("idle={idle}") }
  if @frame is some(frame) { words.push("frame={frame}") }
  if @gap is some(gap) { words.push("gap={gap}") }
  if @block is some(block) { words.push("block={block}") }
  if @answer_here { words.push("answer-here=1") }
  words
}

test "each field is read as it was given, in any order" (given: Given, is_reversed: Bool) {
  words = if is_reversed { given.words().reversed() } else { given.words() }
  :tool(description, expectations) = parse(:tool, words.join(" ")) else panic("not a tool")
  expect description.vocabulary == Vocabulary {
    please_wait: given.wait,
    tool_here: given.tool_here,
    tractor_here: given.tractor_here,
  }

  expect description.silence.ms() == given.silence and description.idle?.ms() == given.idle
  expect expectations.answer.ms() == given.answer and expectations.patience.ms() == given.patience
  expect expectations.pace.frame == (given.frame else 4096)
  expect expectations.pace.gap.ms() == (given.gap else 0) and expectations.pace.block == given.block
  expect expectations.answer_here == given.answer_here and description.rate is none
}
