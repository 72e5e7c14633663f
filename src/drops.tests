// Drops a tractor's connection at any moment, and watches only what the two devices get for harm.
import ./bench { Bench }

const session = "session=a got=0"

// ## Nothing is lost or done twice

type Event =
  | ask
  | cancel
  | carry_down  // One line reaches the tractor.
  | carry_up    // One line reaches the relay.
  | drop(is_noticed: Bool)
  | redial
  | stray_dial(got: Int)  // A dial that the adapter gave up on arrives after all.
  | pause(is_long: Bool)

// An adapter that does what README.md tells it to, behind a leg that loses all that's in flight.
type Run {
  bench: Bench,
  is_connected: Bool = true,
  down: Deque<Text> = Deque(),
  up: Deque<Text> = Deque(),
  got: Int = 0,
  lines: List<Text> = [],  // all that the adapter has to say for request `got`
  carried_out: Set<Text> = Set(),
  ask_count: Int = 0,
  open: Text? = none,  // the request that the tool is waiting on
  is_mended_in_time: Bool = true,
}

// A request is 22 and a count, and its reading is 62 and that count three times.
fn lines_for(number: Int, request: Str) -> List<Text> {
  count = request[2..]
  [
    "reply {number} 3 7f2278",
    "reply {number} 7 62{count}",
    "reply {number} 2 7e00",
    "part {number} {count}",
    "part {number} {count}",
  ]
}

fn Run.hear(edit self, line: Str) {
  match line.words().list() {
    ["request", number, hex] => {
      expect @carried_out.add(hex)
      @got = number.to_int() else panic("no number")
      @lines = lines_for(@got, hex)
      for each_line in @lines { @up.push_back(each_line) }
    }
    ["resumed", number, count] if number.to_int() == @got => {
      had = count.to_int() else panic("no count")
      for each_line in @lines[had..] { @up.push_back(each_line) }
    }
    ["welcome"] => @got = 0
    else => {}
  }
}

fn Run.lose_lines(edit self) {
  @is_connected = false
  @down.clear()
  @up.clear()
}

fn Run.apply(edit self, event: Event) {
  match event {
    :ask => if @open is none {
      @ask_count += 1
      @open = "22{@ask_count.hex(4)}"
      @bench.say(:tool, "request 7 22{@ask_count.hex(4)}")
    }
    :cancel => @bench.say(:tool, "cancel 7")
    :carry_down => if @down.pop_front() is some(line) { @hear(line) }
    :carry_up => if @up.pop_front() is some(line) { @bench.say(:tractor, line) }
    :drop(is_noticed) => {
      @lose_lines()
      if is_noticed and @bench.is_connected(:tractor) { @bench.disconnect(:tractor) }
    }
    :redial => {
      @lose_lines()
      @is_connected = true
      @bench.redial(@got)
    }
    :stray_dial(got) => {
      @lose_lines()
      @bench.redial(if 0 <= got <= @got { got } else { 0 })
    }
    :pause(false) => @bench.wait(30ms)
    :pause(true) => {
      @is_mended_in_time = false
      @bench.wait(3s)
    }
  }

  for line in @bench.lines(:tractor) {
    if line.words().list() is ["request", _, hex] { expect @open == hex }
    if @is_connected { @down.push_back(line) }
  }

  for line in @bench.lines(:tool) { @check(line) }
}

fn Run.check(edit self, line: Str) {
  match line.words().list() {
    ["reply", "7", "7", hex] => {
      request = @open.take() else panic("nothing was asked")
      expect @carried_out.has(request) and hex == "62{request[2..].repeat(3)}"
    }
    ["failed", "7", "canceled"] => expect @open.take() is not none
    ["failed", "7", "silent" | "unlinked"] | ["refused", "7", "no-procedure"] =>
      expect @open.take() is not none and not @is_mended_in_time
    ["unlinked"] | ["linked", _, _] | ["silent", "tractor"] => expect not @is_mended_in_time
    else => expect line is "away" | "back 0" | "wait 7 7f2278"
  }
}

// The short pauses in this many events stay within the silence limit.
type Events = List<Event> where it.size <= 100

test "each request is carried out at most once, and a drop that's mended in time costs nothing" (
  events: Events,
) {
  var run = Run { bench: Bench.started(tractor: session) }
  run.apply(:ask)
  has_long_pauses = each(false, true)
  for event in events {
    if has_long_pauses or event != :pause(true) { run.apply(event) }
  }

  // The connection is mended for good, and one more request shows that the procedure still runs.
  if not run.is_connected { run.apply(:redial) }
  for _ in 0..2 {
    while not run.down.is_empty() { run.apply(:carry_down) }
    while not run.up.is_empty() { run.apply(:carry_up) }
    expect run.open is none
    run.apply(:ask)
  }
}

// ## The cover for a silent tractor

type Few = Int where 0 <= it <= 3
type Tenths = Int where 1 <= it <= 30
type QuietEvent = ask | cancel | ask_if_here | drop | redial(got: Few) | pause(Tenths)

fn Bench.play_tool(edit self, event: QuietEvent) {
  match event {
    :ask => @say(:tool, "request 7 22f190")
    :cancel => @say(:tool, "cancel 7")
    :ask_if_here => @say(:tool, "request 8 3e80")
    :pause(tenths) => @wait(100ms * tenths)
    :drop | :redial(_) => {}
  }
}

test "a silent tractor that drops and redials is covered for just as long as one that stays" (
  events: List<QuietEvent>,
) {
  tool = each("", "idle=1000", "answer-here=1")
  var steady = Bench.started(tool, session), dropping = Bench.started(tool, session)
  ending: List<QuietEvent> = [:pause(30), :pause(30)]
  for event in events + ending {
    if event is :drop and dropping.is_connected(:tractor) { dropping.disconnect(:tractor) }
    if event is :redial(got) { dropping.redial(got) }
    steady.play_tool(event)
    dropping.play_tool(event)
    expected = steady.timed_lines(:tool)
    heard =
      dropping.timed_lines(:tool).filter(line => line.words().get(1) is not some("away" | "back"))
    if heard.find_where(line => line.ends_with(" unlinked")) is some(at) {
      expect expected.starts_with(heard[..at])
      expect heard[at + 1..].all(line => line.ends_with(" failed 7 unlinked"))
      return
    }

    expect heard == expected
  }
}
