// Mixes sends with requests, drops and departures, and compares the lines with a plain model.
import ./bench { Bench }
import ./description { Side }

type Recent = Int where 0 <= it <= 9
type Times = Int where 1 <= it <= 9
type Line = objection | success | please_wait | still_here | objection_to_here | beginning | rest

type Event =
  | send(Times)
  | send_unserved  // The tractor's connection has no room yet.
  | ask
  | cancel
  | answer(sends_back: Recent, line: Line)
  | drop
  | redial
  | leave(Side)
  | start
  | pause(is_long: Bool)

// Each `send` has a tag of its own, and is 10 and that tag. A request's tag is 0.
type Run {
  bench: Bench,
  rate: Text,  // the tractor's field
  last_tag: Int = 0,
  unended: Set<Int> = Set(),
  gone_out: List<(Int, Text)> = [],  // each one's tag and number
  forgotten_count: Int = 0,          // how many of those went out before a side left
  answered: Set<Int> = Set(),
  // the tag of one that has gone out, and when `sent` is due
  crossing: (Int, MonotonicTime)? = none,
}

// Three bytes at three a second, plus a quarter.
fn Run.crossing_time(self) -> Duration {
  if @rate.is_empty() { 0s } else { 1250ms }
}

fn Run.next_send(edit self) -> Text {
  @last_tag += 1
  @unended.add(@last_tag)
  "send {@last_tag} 10{@last_tag.hex(4)}"
}

// Has the tractor say a line about a `send`, and returns what the tool is due for it.
fn Run.answer(edit self, sends_back: Int, line: Line) -> Text? {
  at = @gone_out.size - 1 - sends_back
  (tag, number) = try @gone_out.get(at)
  hex = "{if line is :success { "50" } else { "7f" }}{tag.hex(4)}"
  @bench.say(:tractor, match line {
    :objection | :success => "reply {number} 3 {hex}"
    :please_wait => "reply {number} 3 7f1078"
    :still_here => "reply {number} 2 7e00"
    :objection_to_here => "reply {number} 3 7f3e21"
    :beginning => "reply {number} 4 {hex}"
    :rest => "part {number} 22"
  })

  is_remembered = sends_back < 8 and at >= @forgotten_count
  if line is not :objection | :success or not is_remembered { return none }
  if @answered.add(tag) { "late {tag} {hex}" } else { none }
}

fn Run.apply(edit self, event: Event) {
  var late: Text? = none
  match event {
    :send(times) => for i in 0..times {
      if i > 0 { @bench.wait(@crossing_time()) }
      @bench.say(:tool, @next_send())
    }
    :send_unserved => @bench.say_unserved(:tool, @next_send())
    :ask => @bench.say(:tool, "request 0 22f190")
    :cancel => for tag in [@last_tag, 0] { @bench.say(:tool, "cancel {tag}") }
    :answer(back, line) => if @bench.is_connected(:tractor) { late = @answer(back, line) }
    :drop => if @bench.is_connected(:tractor) { @bench.disconnect(:tractor) }
    :redial => @bench.redial(got: 0, @rate)
    :leave(side) => {
      @bench.leave(side)
      if side is :tool { @crossing = none }
      if side is :tool { @bench.join(:tool) } else { @bench.redial(got: 0, @rate) }
      @bench.wait(1s)
    }
    :start => @bench.say(:tool, "start flash")
    :pause(is_long) => @bench.wait(if is_long { 3s } else { 30ms })
  }

  @check(@bench.heard)
  told = @bench.lines(:tool)
  @bench.forget()
  expect told.filter(line => line.starts_with("late ")).join(", ") == (late else "")
  if event is :leave(:tool) { @unended.clear() }
  if event is :leave(_) or told.has("unlinked") { @forgotten_count = @gone_out.size }
}

// Each `send` ends once, and the tractor gets just those that end in `sent`. It gets nothing else
// from the tool in between.
fn Run.check(edit self, heard: [(Side, MonotonicTime, Text)]) {
  for i, (side, at, line) in heard {
    if side is :tool {
      next = heard[i + 1..].first_where(each => each.0 is :tool)?.2 else ""
      @check_told(at, line, next)
    } else if line.words().list() is ["request", number, hex] {
      expect @crossing is none
      if hex == "22f190" { continue }
      tag = @unended.keys().first_where(each => hex == "10{each.hex(4)}") else panic("not sent")
      expect not @gone_out.any(each => each.0 == tag or each.1 == number)
      @gone_out.push((tag, number))
      @crossing = (tag, at + @crossing_time())
    }
  }

  if @crossing is some((_, due)) { expect @bench.now < due }
}

fn Run.check_told(edit self, at: MonotonicTime, line: Str, next: Str) {
  if line == "unlinked" { expect @crossing is none }
  [word, digits, ..] = line.words().list() else return
  if word is not "sent" | "late" | "failed" | "refused" | "wait" | "reply" { return }
  tag = digits.to_int() else panic("no tag")
  expect word is not "reply" and line != "failed 0 garbled"  // The request is never answered.
  expect (word is "sent") == (@crossing?.0 == tag)
  if tag == 0 or word is "late" { return }
  expect word is not "wait" and @unended.has(tag)
  @unended.swap_remove(tag)
  if word is not "sent" { return }
  (_, due) = @crossing.take() else panic("it was just there")
  expect at == due or (at < due and (next == "unlinked" or next.starts_with("late {tag} ")))
}

test "each `send` ends once and on time, goes out at most once, and gets just the `late` that it's due" (
  events: List<Event>,
) {
  rate = each("", "rate=3")
  var run = Run { bench: Bench.started(tractor: "session=a got=0 {rate}"), rate }
  run.apply(:send(each(1, 9)))
  for event in events { run.apply(event) }
  for _ in 0..2 { run.apply(:pause(true)) }
  expect run.unended.is_empty()
}
