// Who may take the seat of a tractor with a session, and when it gives that up.
import tasks
import server/scenarios { close, wait, write_bytes }
import ./device { waits }
import ./relay { Pair, first_reply, hello, session, with_pair, with_relay }

with scenarios

// Returns all that has come on the named connection, after it has sent `text`.
fn rest_of(connection: Str, text: Str = "") -> Text {
  write_bytes(connection, text, 200ms).bytes().utf8_lossy()
}

test "with no tool there, a redial is a new tractor, and its old connection is replaced" {
  with_relay(() => {
    expect first_reply("old", hello(:tractor, session)) == "welcome"
    expect first_reply("new", hello(:tractor, "session=a got={each(0, 7)}")) == "welcome"
    expect rest_of("old") == "bye replaced\n"
    close("old")
    wait(10ms)
    expect first_reply("other", hello(:tractor)) == "bye taken"
  })
}

test "only the same session with the same fields takes a seat that's in use" {
  with_relay(() => {
    expect first_reply("owner", hello(:tractor, session)) == "welcome"
    rival = each(
      hello(:tractor),
      hello(:tractor, "session=A got=0"),
      hello(:tractor, "{session} silence=5001"),
      hello(:tractor, "{session} idle=2000"),
    )
    expect first_reply("rival", rival) == "bye taken"
    expect rest_of("owner") == ""
    expect first_reply("redial", hello(:tractor, "{session} tool-here=3E00")) == "welcome"
  })
}

test "a tractor with no session can't take its own seat" {
  with_relay(() => {
    expect first_reply("old", hello(:tractor)) == "welcome"
    expect first_reply("new", hello(:tractor)) == "bye taken"
  })
}

test "of the redials that come at once, one keeps the seat" {
  with_relay(() => {
    heard = simulate(only: [], () => tasks.map_index(3, i => {
      rest_of("tractor-{i}", "{hello(:tractor, session)}\n") + rest_of("tractor-{i}")
    }))

    expect heard.sorted()
      == ["welcome\nping 1\n", "welcome\nping 1\nbye replaced\n", "welcome\nping 1\nbye replaced\n"]
  })
}

test "a tractor with a session leaves at once if the relay hangs up on it" {
  (line, goodbye) = each(
    ("dance\n", "bye bad command"),
    ("a".repeat(9000), "bye bad length"),
    ("", "bye silent"),
    ("her", "bye silent"),
  )
  with_relay(() => {
    (told_at, hung_up_at) = Pair { tractor: session, steps: none }.play(
      tool => {
        expect tool.hear() == "unlinked"
        Clock.monotonic()
      },
      tractor => {
        tractor.set_saying_here(false)
        expect tractor.listen_for(100ms).is_empty()
        tractor.send(line)
        expect tractor.listen_without_pongs(10s) == [goodbye]
        Clock.monotonic()
      },
    )
    expect told_at <= hung_up_at + 1ms
  })
}

test "another tractor ends a hold once it's admitted, and one that quits isn't held" {
  other = "session=b got=0"
  with_pair(
    Pair { tractor: session },
    tool => {
      tool.say("request 1 22f190")
      expect tool.listen_for(1s, skip: waits) == ["away"]
      expect tool.listen_for(500ms, skip: waits) == ["unlinked", "failed 1 unlinked"]
      expect tool.hear().starts_with("linked ")
      expect tool.listen_for(110ms) == ["unlinked"]
    },
    tractor => {
      expect tractor.hear() == "request 1 22f190"
      tractor.close()
      expect first_reply("stranger", hello(:tractor, "{other} wait=7fss79")) == "bye disagree"
      _ = tasks.sleep(1s)
      has_session = each(true, false)
      tractor = Pair { tractor: if has_session { other } else { "" } }.link_up(:tractor)
      expect tractor.listen_for(100ms).is_empty()
      if has_session {
        tractor.say("quit")
        expect tractor.hear() == "bye quit"
      }

      tractor.close()
    },
  )
}

test "only a tractor with a session may quit" {
  with_relay(() => {
    (first_line, line, goodbye) = each(
      (hello(:tractor, session), "quit\r", "bye quit"),
      (hello(:tractor, session), "quit now", "bye bad command"),
      (hello(:tractor), "quit", "bye bad command"),
      (hello(:tool), "quit", "bye bad command"),
    )
    expect first_reply("side", first_line) == "welcome"
    expect first_reply("side", line) == goodbye
  })
}
