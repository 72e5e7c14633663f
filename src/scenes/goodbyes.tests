// When the relay hangs up on a side, and when it doesn't.
import server/scenarios { checkpoint, send_sigterm, wait, write_bytes }
import ./device { Device }
import ./relay { Pair, first_reply, hello, with_pair, with_relay }

with scenarios

test "a line that isn't a command ends the connection" {
  with_relay(() => {
    expect first_reply("tool", hello(:tool)) == "welcome"
    (line, goodbye) = each(
      ("dance", "bye bad command"),
      ("reply 1 1 50", "bye bad command"),
      ("part 1 50", "bye bad command"),
      ("request 1 5", "bye bad bytes"),
      ("pong -1", "bye bad number"),
      ("a".repeat(9000), "bye bad length"),
    )
    expect first_reply("tool", line) == goodbye
  })
}

test "a line may have 8,256 bytes before its newline, and no more" {
  (size, answer) = each((8256, "started"), (8257, "bye bad length"))
  with_pair(
    Pair {},
    tool => {
      tool.say("start p".pad_end(size))
      expect tool.hear() == answer
    },
    tractor => { expect tractor.hear() == "unlinked" },
  )
}

test "a side that sends no whole line for its silence limit is hung up on" {
  with_relay(() => {
    expect first_reply("tool", hello(:tool, "silence=4000")) == "welcome"
    wait(3700ms)
    expect write_bytes("tool", each("", "pon"), 100ms).bytes() == ""
    expect write_bytes("tool", "", 200ms).bytes() == "bye silent\n"
  })
}

// Has a tractor with the shortest `silence` answer each ping, after each of `delays` in turn.
fn answer_pings_after(delays: [Duration]) {
  with_relay(() => {
    var tractor = Device.dial(hello(:tractor, "idle=2000 silence=1000"), 0s)
    expect tractor.hear() == "welcome"
    for delay in delays {
      tractor.delay = delay
      expect tractor.listen_for(2s).is_empty()
    }
  })
}

test "a side that answers every ping isn't hung up on when a quick one is followed by a slow one" {
  answer_pings_after([700ms, 0s, 700ms])
}

type TripMs = Int where 0 <= it <= 990

test "a side isn't hung up on while each of its round trips is within its silence" (
  trips: [TripMs; 8],
) {
  answer_pings_after(trips.map(ms => Duration.from_ms(ms)))
}

test "a shutdown says goodbye, and doesn't wait for the sides" {
  with_relay(() => {
    expect first_reply("tool", hello(:tool)) == "welcome"
    since = checkpoint()
    send_sigterm()
    expect since.exit_codes() == [0] and checkpoint().at - since.at < 1000
    expect write_bytes("tool", "", 1s).bytes() == "bye shutdown\n"
  })
}
