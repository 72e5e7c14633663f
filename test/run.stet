// Runs the built relay over real sockets, with the largest messages and many links at once.
// Half of the tractors drop their connections as they answer.
import codec
import exec
import net
import settings
import tasks
import server/listener { Connection }

const link_count = 100
const description = "silence=60000 wait=7fss78 tool-here=3e80 tractor-here=7e00"
const longest_request = 4096
const longest_reply = 1 << 20
const send_count = 9
const rate = 100_000
const send_time = 51200us  // for the longest request at that rate, plus a quarter

// Returns the next line that isn't a ping, a "please wait", or news of a tractor that's away.
fn hear(edit connection: Connection) -> Text {
  loop {
    line = connection.read_line(10_000).utf8_lossy()
    if line.strip_prefix("ping ") is some(number) {
      connection.send("pong {number}\n")
    } else if line.cut(' ').0 is not "wait" | "away" | "back" {
      return line
    }
  }
}

fn expect_line(edit connection: Connection, start: Str) -> Text {
  line = hear(edit connection)
  line.strip_prefix(start) else panic("expected {start}, and got {line.first_bytes(80)}")
}

fn dial(socket: net.Conn, side: Str, link: Int, own_fields: Str) -> Connection {
  var connection = listener.wrap_outgoing(socket.id(), 60s)
  connection.send("{side} the-token-of-{side}-{link} {description} {own_fields}\n")
  connection
}

fn sign_in(socket: net.Conn, side: Str, link: Int, own_fields: Str) -> Connection {
  var connection = dial(socket, side, link, own_fields)
  _ = expect_line(edit connection, "welcome")
  _ = expect_line(edit connection, "linked ")
  connection
}

// Bytes that differ from link to link, and along their length.
fn sample(link: Int, size: Int) -> List<u8> { List.filled_by(size, i => u8((link + i) % 251)) }

fn play_tool(port: net.Port, link: Int, frame: Int) {
  socket = net.connect("127.0.0.1", port)
  own_fields = "answer=30000 patience=30000 frame={frame} block=1000 answer-here=1"
  var tool = sign_in(socket, "tool", link, own_fields)
  tool.send("start dump,deadline=10000,sends={longest_request},bytes={longest_reply}\n")
  _ = expect_line(edit tool, "too-slow step dump ")
  _ = expect_line(edit tool, "not-started slow")
  tool.send("start dump\nrequest 8 3e80\nrequest 9 {codec.hex(sample(link, longest_request))}\n")
  _ = expect_line(edit tool, "started")
  _ = expect_line(edit tool, "here 7e00")
  var hex = expect_line(edit tool, "reply 9 {longest_reply} ")
  for frame_count in 1..longest_reply.ceil_div(frame) {
    if frame_count % 1000 == 0 { tool.send("next 9\n") }
    hex.add(expect_line(edit tool, "part 9 "))
  }

  if hex != codec.hex(sample(link, longest_reply)) { panic("link {link} got the wrong reply") }
  send_longest(edit tool, link)
}

// Sends one more than the relay remembers, and gets the longest answer to each of the others.
fn send_longest(edit tool: Connection, link: Int) {
  for tag in 0..send_count {
    sent_at = Clock.monotonic()
    tool.send("send {tag} {codec.hex(sample(link + tag, longest_request))}\n")
    _ = expect_line(edit tool, "sent {tag}")
    if Clock.monotonic() - sent_at < send_time { panic("link {link} got `sent` too soon") }
  }

  tool.send("request 99 22\n")
  for tag in 1..send_count {
    hex = expect_line(edit tool, "late {tag} ")
    if hex != codec.hex(sample(link + tag, longest_request).reversed()) {
      panic("link {link} got the wrong late answer")
    }
  }
}

// Answers each `send` with its own bytes in reverse, once the tool has gone on to a request.
fn answer_sends(edit tractor: Connection, link: Int) {
  var answers = ""
  for tag in 0..send_count {
    message = sample(link + tag, longest_request)
    (number, hex) = expect_line(edit tractor, "request ").cut(' ')
    if hex != codec.hex(message) { panic("link {link} got the wrong message") }
    answers.add("reply {number} {message.size} {codec.hex(message.reversed())}\n")
  }

  _ = expect_line(edit tractor, "request ")
  tractor.send(answers)
}

// The lines of the longest reply.
fn reply_lines(link: Int, number: Str, request: Str) -> List<Text> {
  var lines = List<Text>(), start = "reply {number} {longest_reply}"
  reply = sample(link, longest_reply)
  for piece in reply.chunks(4096) {
    // One link's request begins as the tool's "still here" does, so this would be its answer.
    if not request.starts_with("3e") { lines.push("reply {number} 2 7e00\n") }
    lines.push("{start} {codec.hex(piece)}\n")
    start = "part {number}"
  }

  lines
}

fn play_tractor(port: net.Port, link: Int, drop_count: Int) {
  var socket = net.connect("127.0.0.1", port)
  session = if drop_count > 0 { "session=a got=0" } else { "" }
  var tractor = sign_in(socket, "tractor", link, "rate={rate} {session}")
  request = codec.hex(sample(link, longest_request))
  (number, hex) = expect_line(edit tractor, "request ").cut(' ')
  if hex != request { panic("link {link} got the wrong request") }

  // As if the request had been lost on the way.
  if drop_count > 0 {
    socket = net.connect("127.0.0.1", port)
    tractor = dial(socket, "tractor", link, "rate={rate} {session}")
    _ = expect_line(edit tractor, "resumed {number} 0")
    if hear(edit tractor) != "request {number} {request}" { panic("link {link} lost its request") }
  }

  lines = reply_lines(link, number, request)
  var had = 0
  for drop in 0..drop_count {
    tractor.send(lines[had..had + 50].join("") + "part {number} 0")
    tractor.flush()
    if drop % 2 == 0 { Net.reset_on_close(socket) }
    Net.close(socket)
    socket = net.connect("127.0.0.1", port)
    tractor = dial(socket, "tractor", link, "rate={rate} session=a got={number}")
    had = expect_line(edit tractor, "resumed {number} ").to_int() else panic("no count")
  }

  for line in lines[had..] { tractor.send(line) }
  answer_sends(edit tractor, link)
  _ = expect_line(edit tractor, "unlinked")
}

fn main() {
  program = Env.get("PROGRAM") else panic("PROGRAM isn't set")
  port = settings.port("PORT") else panic("PORT isn't set")
  tokens = List.filled_by(
    link_count,
    link => "tool/{link}:the-token-of-tool-{link},tractor/{link}:the-token-of-tractor-{link}",
  )
  command = exec.any_program(program, ["--listen", "127.0.0.1:{port}"])
  start = exec.Start {
    output: :pipe,
    error: :inherit,
    env: [exec.Variable { name: "TOKENS", value: tokens.join(",") }],
  }

  :started(relay) = exec.start(command, start) else panic("the relay didn't start")
  if Exec.stream(relay, :output)?.next() is none { panic("the relay didn't start") }

  // One link takes the longest reply a byte at a time, while the others take it in large frames.
  tasks.each_index(link_count, link => {
    _ = tasks.all(
      () => play_tool(port, link, if link == 0 { 1 } else { 4096 }),
      () => play_tractor(port, link, drop_count: if link % 2 == 0 { 0 } else { 4 }),
    )
  })

  if exec.stop(relay, :term, 10s) is not :exited(0) { panic("the relay didn't stop cleanly") }
}
