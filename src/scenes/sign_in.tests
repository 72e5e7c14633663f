// Who gets a seat, and what the fields of a first line have to be.
import tasks
import server/scenarios { close, run_command, wait }
import ../main
import ./relay { first_reply, hello, with_relay }

with scenarios

// ## Tokens and seats

test "a token only opens its own side" {
  with_relay(() => {
    expect first_reply("intruder", hello(:tool).replace("-tool-", "-tractor-")) == "bye denied"
    expect first_reply("guess", hello(:tool).replace("token-of", "guess-at")) == "bye denied"
    expect first_reply("impostor", hello(:tractor).replace("-tractor-", "-tool-")) == "bye denied"
    expect first_reply("stranger", "hello") == "bye bad command"
    expect first_reply("tool", hello(:tool)) == "welcome"
    expect first_reply("tractor", hello(:tractor)) == "welcome"
  })
}

test "nothing that's only like a token opens a seat" {
  with_relay(() => {
    guess = each("token-of-the-tool-", "token-of-the-tool-aa", "TOKEN-OF-THE-TOOL-A", "tool/a", "a")
    expect first_reply("guess", hello(:tool).replace("token-of-the-tool-a", guess)) == "bye denied"
  })
}

test "a side that's turned away doesn't unseat the one that's there" {
  with_relay(() => {
    owner = each(hello(:tool), hello(:tractor))
    expect first_reply("owner", owner) == "welcome"
    (rival, goodbye) =
      each((owner, "bye taken"), (owner.replace("token-of", "guess-at"), "bye denied"))
    expect first_reply("rival", rival) == goodbye
    close("rival")
    wait(10ms)
    expect first_reply("third", owner) == "bye taken"
    expect first_reply("owner", "pong 1\ndance") == "bye bad command"
  })
}

test "of the tools that dial in at once, one gets the seat" {
  with_relay(() => {
    replies =
      simulate(only: [], () => tasks.map_index(3, i => first_reply("tool-{i}", hello(:tool))))
    expect replies.sorted() == ["bye taken", "bye taken", "welcome"]
  })
}

test "a seat is free again once its connection has ended" {
  with_relay(() => {
    expect first_reply("first", hello(:tool)) == "welcome"
    expect first_reply("second", hello(:tool)) == "bye taken"
    expect first_reply("third", hello(:tool)) == "bye taken"
    close("first")
    wait(10ms)
    expect first_reply("fourth", hello(:tool)) == "welcome"
  })
}

test "the relay doesn't start with a token that names no seat" {
  setting = each("TOKENS=dealer:a-long-enough-token", "TOKENS=tool/:a-long-enough-token")
  scenarios.run(main.main, autostart: false, settings: [setting], () => {
    expect run_command("--listen 127.0.0.1:8090").exit_code == 2
  })
}

// ## Fields

test "a tool that calls a success \"please wait\" isn't linked to the tractor" {
  with_relay(() => {
    expect first_reply("tractor", hello(:tractor)) == "welcome"
    expect first_reply("tool", hello(:tool, "wait=5003")) == "bye disagree"
    expect first_reply("hasty", hello(:tool, "answer=0")) == "bye bad answer"
  })
}

test "a tractor has to agree with the tool that's waiting for it" {
  with_relay(() => {
    expect first_reply("tool", hello(:tool)) == "welcome"
    expect first_reply("tractor", hello(:tractor, "tool-here=1101")) == "bye disagree"
  })
}

test "only a tractor gives a rate, and it and a request's size have limits" {
  with_relay(() => {
    expect first_reply("thin", hello(:tractor, "rate=0")) == "bye bad rate"
    expect first_reply("wrong side", hello(:tool, "rate=8000")) == "bye bad field"
    expect first_reply("tool", hello(:tool)) == "welcome"
    expect first_reply("tool", "start a,sends=4097") == "bye bad sends"
  })
}

test "only a tool gives `answer-here`, and only as 1" {
  with_relay(() => {
    expect first_reply("tool", hello(:tool, "answer-here=2")) == "bye bad answer-here"
    expect first_reply("tractor", hello(:tractor, "answer-here=1")) == "bye bad field"
  })
}

test "only a tractor gives a session, and only with `got`" {
  with_relay(() => {
    (line, goodbye) = each(
      (hello(:tractor, "session=a"), "bye bad got"),
      (hello(:tractor, "got=0"), "bye bad session"),
      (hello(:tractor, "session={"a".repeat(33)} got=0"), "bye bad session"),
      (hello(:tool, "session=a"), "bye bad field"),
      (hello(:tool, "session=a got=0"), "bye bad field"),
    )
    expect first_reply("wrong", line) == goodbye
    expect first_reply("right", hello(:tractor, "session=a got=0")) == "welcome"
  })
}
