// These tests run the real main on a simulated network and clock.
import tasks
import server/scenarios { checkpoint, close, run_command, send_sigterm, wait, write_bytes }
import ./device { Device }

with scenarios

const tokens = "TOKENS=tool/a:token-of-the-tool-a,tractor/a:token-of-the-tractor-a,"
  + "tool/b:token-of-the-tool-b,tractor/b:token-of-the-tractor-b"

fn with_relay(scenario: fn()) {
  scenarios.run(main, settings: [tokens, "--listen", "127.0.0.1:8090"], scenario)
}

// Sends a line on the named connection, which stays open, and returns the first line in reply.
fn first_reply(connection: Str, line: Str) -> Text {
  write_bytes(connection, "{line}\n", 1s).bytes().utf8_lossy().cut('\n').0
}

const vocabulary = "wait=7fss78 tool-here=3e80 tractor-here=7e00"
const tool_hello = "tool token-of-the-tool-a answer=50 patience=500 silence=4000 {vocabulary}"
const tractor_hello = "tractor token-of-the-tractor-a idle=2000 silence=5000 {vocabulary}"

test "a token only opens its own side" {
  with_relay(() => {
    expect first_reply("guess", tool_hello.replace("token-of", "guess-at")) == "bye denied"
    expect first_reply("impostor", tractor_hello.replace("-tractor-", "-tool-")) == "bye denied"
    expect first_reply("stranger", "hello") == "bye bad command"
    expect first_reply("tool", tool_hello) == "welcome"
    expect first_reply("tractor", tractor_hello) == "welcome"
  })
}

test "a tool that calls a success \"please wait\" isn't linked to the tractor" {
  with_relay(() => {
    expect first_reply("tractor", tractor_hello) == "welcome"
    expect first_reply("tool", tool_hello.replace("7fss78", "5003")) == "bye disagree"
    expect first_reply("hasty", tool_hello.replace("answer=50", "answer=0")) == "bye bad answer"
  })
}

test "a tractor has to agree with the tool that's waiting for it" {
  with_relay(() => {
    expect first_reply("tool", tool_hello) == "welcome"
    expect first_reply("tractor", tractor_hello.replace("3e80", "1101")) == "bye disagree"
  })
}

test "of the tools that dial in at once, one gets the seat" {
  with_relay(() => {
    replies = simulate(only: [], () => tasks.map_index(3, i => first_reply("tool-{i}", tool_hello)))
    expect replies.sorted() == ["bye taken", "bye taken", "welcome"]
  })
}

test "a seat is free again once its connection has ended" {
  with_relay(() => {
    expect first_reply("first", tool_hello) == "welcome"
    expect first_reply("second", tool_hello) == "bye taken"
    expect first_reply("third", tool_hello) == "bye taken"
    close("first")
    wait(10ms)
    expect first_reply("fourth", tool_hello) == "welcome"
  })
}

test "a shutdown says goodbye, and doesn't wait for the sides" {
  with_relay(() => {
    expect first_reply("tool", tool_hello) == "welcome"
    since = checkpoint()
    send_sigterm()
    expect since.exit_codes() == [0] and checkpoint().at - since.at < 1000
    expect write_bytes("tool", "", 1s).bytes() == "bye shutdown\n"
  })
}

test "the relay doesn't start with a token that names no seat" {
  setting = each("TOKENS=dealer:a-long-enough-token", "TOKENS=tool/:a-long-enough-token")
  scenarios.run(main, autostart: false, settings: [setting], () => {
    expect run_command("--listen 127.0.0.1:8090").exit_code == 2
  })
}

test "a line that isn't a command ends the connection" {
  with_relay(() => {
    expect first_reply("tool", tool_hello) == "welcome"
    (line, goodbye) = each(
      ("dance", "bye bad command"),
      ("reply 1 1 50", "bye bad command"),
      ("request 1 5", "bye bad bytes"),
      ("pong -1", "bye bad number"),
      ("a".repeat(9000), "bye bad length"),
    )
    expect first_reply("tool", line) == goodbye
  })
}

test "both sides learn the delay of each leg, and that the other has left" {
  with_relay(() => {
    (tool, _) = tasks.all(
      () => Device.dial(tool_hello, 10ms).listen_for(4s),
      () => Device.dial(tractor_hello, 600ms).listen_for(3s),
    )

    // The simulated network and its timers add 2 ms to each round trip.
    expect tool == ["welcome", "linked 12 602", "unlinked"]
  })
}

// Runs a tool on a 10 ms leg beside a tractor on a 600 ms leg, from the moment that each is linked.
fn with_pair(tool: concurrent fn(edit Device), tractor: concurrent fn(edit Device)) {
  with_relay(() => {
    _ = tasks.all(
      () => {
        var device = Device.dial_and_link(tool_hello, 10ms)
        tool(edit device)
      },
      () => {
        var device = Device.dial_and_link(tractor_hello, 600ms)
        tractor(edit device)
      },
    )
  })
}

test "a procedure is refused with each step that's too tight, and one that fits starts" {
  with_pair(
    tool => {
      tool.say("start seed key,deadline=500,work=20 erase,deadline=5000")
      tool.say("start seed erase,deadline=5000")
      expect tool.listen_for(1s) == ["too-slow step key 788 500", "not-started slow", "started"]
    },
    tractor => { expect tractor.listen_for(1s) == ["here 3e80", "here 3e80"] },
  )
}

test "a side that sends no whole line for its silence limit is hung up on" {
  with_relay(() => {
    expect first_reply("tool", tool_hello) == "welcome"
    wait(3700ms)
    expect write_bytes("tool", each("", "pon"), 100ms).bytes() == ""
    expect write_bytes("tool", "", 200ms).bytes() == "bye silent\n"
  })
}
