// A link is kept apart from other links, and from strangers.
import tasks
import server/scenarios
import ../description { Side }
import ./device { Device }
import ./relay { Pair, first_reply, hello, with_relay }
import ./slow_legs { read_slowly, strict }

with scenarios

test "two links at once each get their own tractor's reading" {
  with_relay(() => {
    _ = tasks.map(["a", "b"], link => read_slowly(Pair { ..strict, link }))
  })
}

// Returns all that strangers and link b's sides hear, while they try what they can.
fn probe_from_outside() -> List<Text> {
  _ = tasks.sleep(3s)
  var heard = List<Text>()
  for side in Side.all {
    heard.push(first_reply("guess {side}", strict.hello(side).replace("token-of", "guess-at")))
  }

  var tool = Device.dial(hello(:tool, "wait=7f", link: "b"), 0s)
  tool.say("start read\nrequest 1 1101\ncancel 1\nnext 1\nend")
  heard.append(tool.listen_for(1s))
  var tractor = Device.dial(hello(:tractor, "wait=7f", link: "b"), 0s)
  tractor.say("reply 1 1 50")
  heard + tractor.listen_for(400ms)
}

test "outsiders can't touch a link, or tell whether it's in use" {
  is_in_use = each(false, true)
  with_relay(() => {
    (heard, _) = tasks.all(probe_from_outside, () => if is_in_use { read_slowly(strict) })
    expect heard == [
      "bye denied",
      "bye denied",
      "welcome",
      "not-started unlinked",
      "refused 1 no-procedure",
      "welcome",
    ]
  })
}
