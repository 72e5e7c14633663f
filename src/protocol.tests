test "each command is read from its own side, and refused from the other" {
  (owner, line, command) = each(
    (Side.tool, "start a", Command.start([Step.parse("a")])),
    (Side.tool, "end", Command.end),
    (Side.tool, "request 7 22f1", Command.request(7, [0x22, 0xf1])),
    (Side.tool, "next 7", Command.next(7)),
    (Side.tool, "cancel 7", Command.cancel(7)),
    (Side.tractor, "reply 7 3 62f1", Command.reply(7, :first(3, [0x62, 0xf1]))),
    (Side.tractor, "part 7 90", Command.reply(7, :next([0x90]))),
  )
  expect Command.parse(owner, line) == command
  expect Command.parse(owner.other(), line) fails Malformed { part: "command" }
}

test "either side may answer a ping, or say that it's here" {
  side = each(Side.all)
  expect Command.parse(side, "pong 7") == :pong(7)
  expect Command.parse(side, "here") == :here
}
