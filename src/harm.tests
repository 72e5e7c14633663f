// Puts a link through any order of events, and watches only the lines that come out for harm.
import ./bench { Bench }
import ./description { Side }

type Few = Int where 0 <= it <= 2
type Pause = blink | moment | ages

type Event =
  | ask(tag: Few)
  | ask_if_here(tag: Few)
  | send(tag: Few)
  | object(sends_back: Few)
  | cancel(tag: Few)
  | next(tag: Few)
  | answer(requests_back: Few, is_split: Bool)
  | finish_answer(requests_back: Few)
  | ask_to_wait
  | stray_here(is_split: Bool)
  | object_to_here(reason: u8, is_split: Bool)
  | here(Side)
  | leave_and_join(Side)
  | start(fits: Bool)
  | pause(Pause)

const silence = 4s

// A request is 22 and a count, and the tractor's reading for it is 62 and that count four times.
type Run {
  bench: Bench,
  has_tool_idle: Bool,
  answer_here: Bool,
  spoke_at: Map<Side, MonotonicTime>,
  owes_since: MonotonicTime? = none,  // The tractor has left a request unanswered since then.
  idle_ends: Map<Side, MonotonicTime> = Map(),  // when each side would drop its session
  may_ask: Bool = true,
  ask_count: Int = 0,
  forwarded: List<(Text, Text)> = [],  // each request's number and count
  sent: List<Text> = [],               // each `send`'s number
  open: OpenRequest? = none,
}

type OpenRequest {
  tag: Int,
  count: Text,
  progress_at: MonotonicTime,
  wait_ends: MonotonicTime,  // when the tool would give up, if the reply hasn't begun
  reading: Text = "",
  frame_at: MonotonicTime = MonotonicTime.distant_past(),
  frames_left: Int = 2,  // in this block
}

fn Run.idle_limit(self, side: Side) -> Duration {
  if side is :tractor { 2s } else if @has_tool_idle { 1s } else { forever }
}

// If the tool needs no "still here", the tractor may be quiet until it's asked something.
fn Run.silent_from(self, side: Side) -> MonotonicTime {
  if side is :tractor and not @has_tool_idle and not @answer_here {
    return (@owes_since else return MonotonicTime.distant_future()) + silence
  }

  (@spoke_at.get(side) else panic("both have spoken")) + silence
}

fn Run.idle_end(self, side: Side) -> MonotonicTime {
  @idle_ends.get(side) else panic("both have a timer")
}

// A timer that was let go is owed a message as soon as the other side is back.
fn Run.owe_message(edit self, side: Side) {
  @idle_ends[side] = max(@idle_end(side), @bench.now)
  if side is :tool and edit @open is some(open) { open.wait_ends = max(open.wait_ends, @bench.now) }
}

fn Run.say(edit self, side: Side, line: Str) {
  if @bench.now >= @silent_from(side) { @owe_message(side.other()) }
  @spoke_at[side] = @bench.now
  @bench.say(side, line)
  if side is :tractor {
    @owes_since = if @is_reply_missing() { @bench.now } else { none }
  }
}

// The tractor has yet to finish its reply to the open request, going by all that the tool was sent.
fn Run.is_reply_missing(self) -> Bool {
  @open is some(open)
    and open.reading.is_empty()
    and not @bench.heard.any(each => each.2.cut(' ').0 is "reply" | "failed")
}

fn Run.answer(edit self, requests_back: Int, line: fn(Str, Str) -> Text) {
  (number, count) = @forwarded.get(@forwarded.size - 1 - requests_back) else return
  if edit @open is some(open) and open.count == count { open.progress_at = @bench.now }
  @say(:tractor, line(number, count))
}

fn Run.answer_keep_alive(edit self, hex: Str, is_split: Bool) {
  if is_split {
    @answer(0, (number, _) => "reply {number} {hex.size / 2} {hex[..2]}")
    @answer(0, (number, _) => "part {number} {hex[2..]}")
  } else {
    @say(:tractor, "reply {@forwarded.last()?.0 else "0"} {hex.size / 2} {hex}")
    expect not @bench.heard.any(each => each.2.starts_with("failed "))
  }
}

fn Run.apply(edit self, event: Event) {
  match event {
    :ask(tag) => {
      @ask_count += 1
      count = @ask_count.hex(4)
      if @may_ask and @open is none {
        @open = OpenRequest { tag, count, progress_at: @bench.now, wait_ends: @bench.now + 50ms }
      }

      @say(:tool, "request {tag} 22{count}")
    }
    :ask_if_here(tag) => @say(:tool, "request {tag} 3e80")
    :send(tag) => @say(:tool, "send {tag} 1083")
    :object(back) => if @sent.get(@sent.size - 1 - back) is some(number) {
      @say(:tractor, "reply {number} 3 7f1022")
      expect not @bench.heard.any(each => each.2.starts_with("failed "))
    }
    :cancel(tag) => @say(:tool, "cancel {tag}")
    :next(tag) => {
      if edit @open is some(open) and open.tag == tag and open.frames_left == 0 {
        open.frames_left = 2
      }

      @say(:tool, "next {tag}")
    }
    :answer(back, false) => @answer(back, (number, count) => "reply {number} 9 62{count.repeat(4)}")
    :answer(back, true) => @answer(back, (number, count) => "reply {number} 9 62{count}")
    :finish_answer(back) => @answer(back, (number, count) => "part {number} {count.repeat(3)}")
    :ask_to_wait => @answer(0, (number, _) => "reply {number} 3 7f2278")
    :stray_here(is_split) => @answer_keep_alive("7e00", is_split)
    :object_to_here(reason, is_split) => @answer_keep_alive("7f3e{reason.hex(2)}", is_split)
    :here(side) => @say(side, "here")
    :leave_and_join(side) => {
      @bench.leave(side)
      if side is :tool { @open = none } else { @owes_since = none }
      @may_ask = false
      @spoke_at[side] = @bench.now
      @bench.join(
        side,
        if side is :tool { tool_fields(@has_tool_idle, @answer_here) } else { tractor_fields },
      )
      @bench.wait(1s)
      for each_side in Side.all { @owe_message(each_side) }
    }
    :start(fits) => {
      @may_ask = fits
      @say(:tool, if fits { "start read" } else { "start key,deadline=1,work=2" })
    }
    :pause(:blink) => @bench.wait(30ms)
    :pause(:moment) => @bench.wait(1500ms)
    :pause(:ages) => @bench.wait(5s)
  }
}

// No timer has run out by `at`, unless the other side had fallen silent.
fn Run.check_timers(self, side: Side, at: MonotonicTime) {
  expect min(at, @silent_from(side.other())) <= @idle_end(side)
  if side is :tool and @open is some(open) and open.reading.is_empty() {
    expect min(at, @silent_from(:tractor)) <= open.wait_ends
  }
}

// Each "still here" that's a question has had its one answer, and there are no others but for a
// timer.
fn Run.check_heres(self, event: Event) {
  is_asked = event is :ask_if_here(_)
  if @has_tool_idle and not is_asked { return }
  is_due = is_asked and @answer_here and @bench.now < @silent_from(:tractor)
  expect @bench.heard.count(each => each.2 == "here 7e00") == if is_due { 1 } else { 0 }
}

fn Run.check(edit self, side: Side, at: MonotonicTime, line: Str) {
  @check_timers(side, at)
  if line.cut(' ').0 is "here" | "request" | "wait" | "reply" | "part" {
    @idle_ends[side] = max(@idle_end(side), at + @idle_limit(side))
  }

  match line.words().list() {
    ["here", hex] => {
      expect hex == if side is :tool { "7e00" } else { "3e80" }
      expect at < @silent_from(side.other())
    }
    ["request", number, "1083"] => {
      expect @may_ask and @open is none
      @sent.push(number)
    }
    ["request", number, hex] => {
      expect hex == "22{@open?.count else "none"}"
        and not @forwarded.any(each => each.1 == hex[2..])
      @forwarded.push((number, hex[2..]))
      @owes_since = @owes_since else at
    }
    ["wait", tag, hex] => {
      edit open = @open else panic("nothing to wait for")
      open.wait_ends = at + 2s
      expect tag == "{open.tag}" and hex == "7f2278" and at < open.progress_at + silence
      expect at < @silent_from(:tractor)
    }
    ["reply", tag, "9", hex] | ["part", tag, hex] => {
      edit open = @open else panic("nothing was asked")
      expect hex.size <= 8 and at >= open.frame_at + 20ms and open.frames_left > 0
      open.frame_at = at
      open.frames_left -= 1
      open.reading.add(hex)
      expect tag == "{open.tag}" and "62{open.count.repeat(4)}".starts_with(open.reading)
      if open.reading.size == 18 { @open = none }
    }
    ["failed", tag, reason] => {
      open = @open.take() else panic("nothing could fail")
      expect tag == "{open.tag}"
      if reason == "silent" { expect at == open.progress_at + silence }
    }
    ["silent", name] => expect at >= @silent_from(Side.from_name(name) else panic("no such side"))
    else => expect line.cut(' ').0 is not "reply"
  }
}

fn tool_fields(has_idle: Bool, answer_here: Bool) -> Text {
  var fields = "frame=4 gap=20 block=2"
  if has_idle { fields.add(" idle=1000") }
  if answer_here { fields.add(" answer-here=1") }
  fields
}

const tractor_fields = "idle=2000"

test "nothing is invented, misdelivered, late, too fast or covered for too long" (
  events: List<Event>,
) {
  has_tool_idle = each(true, false)
  answer_here = each(false, true)
  bench = Bench.started(tool_fields(has_tool_idle, answer_here), tractor_fields)
  var run = Run {
    bench,
    has_tool_idle,
    answer_here,
    spoke_at: Map.of_pairs([(Side.tool, bench.now), (Side.tractor, bench.now - 1s)]),
  }

  run.idle_ends = Map.of(Side.all, side => (side, bench.now + run.idle_limit(side)))

  // At the end, the open request has to come to an end too, one way or the other.
  ending: List<Event> = [:pause(:blink), :next(0), :next(1), :next(2), :pause(:ages)]
  for event in events + ending {
    run.apply(event)
    run.check_heres(event)
    for (side, at, line) in replace(edit run.bench.heard, []) { run.check(side, at, line) }
    for side in Side.all { run.check_timers(side, run.bench.now) }
  }

  expect run.open is none
}
