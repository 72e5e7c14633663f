const tractor_fields = "wait=7fss78 tool-here=3e80 tractor-here=7E00 silence=4000"

fn parse(side: Side, text: Str) -> Hello { Hello.parse(side, text.words().list()) }

test "a tool describes its timers and its vocabulary" {
  :tool(description, expectations) =
    parse(:tool, "answer=50 patience=2000 {tractor_fields}") else panic("not a tool")
  expect expectations.answer == 50ms and expectations.patience == 2s
  expect description.silence == 4s and description.idle is none
  expect description.vocabulary.tractor_here == [0x7e, 0]
  expect description.vocabulary.wait_for([0x22, 0xf1, 0x90]) == [0x7f, 0x22, 0x78]
}

test "a description that's wrong is refused, with the part that's at fault" {
  (from, to, part) = each(
    ("silence=4000", "", "silence"),
    ("silence=4000", "silence=999", "silence"),
    ("silence=4000", "silence=600001", "silence"),
    ("silence=4000", "silence=99999999999999999999", "silence"),
    ("silence=4000", "silence=4000 silence=4000", "field"),
    ("silence=4000", "silence=4000 idle=19", "idle"),
    ("silence=4000", "silence=4000 idel=5000", "field"),
    ("silence=4000", "silence=4000 answer=50", "field"),
    ("silence=4000", "silence", "field"),
    ("7fss78", "", "wait"),
    ("7fss78", "7fs", "wait"),
    ("7fss78", "7ssf", "wait"),
    ("7fss78", "7éf", "wait"),
    ("3e80", "", "tool-here"),
    ("3e80", "3e8", "tool-here"),
  )
  expect parse(:tractor, tractor_fields.replace(from, to)) fails Malformed { part }
}
