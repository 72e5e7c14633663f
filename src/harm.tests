// Puts a link through any order of events, and watches only the lines that come out for harm.
import ./bench { Bench }
import ./description { Side }

type Few = Int where 0 <= it <= 2
type Pause = blink | moment | ages

type Event =
  | ask(tag: Few)
  | cancel(tag: Few)
  | next(tag: Few)
  | answer(requests_back: Few, is_split: Bool)
  | finish_answer(requests_back: Few)
  | ask_to_wait
  | here(Side)
  | redial(Side)
  | start(fits: Bool)
  | pause(Pause)

const silence = 4s

// A request is 22 and a count, and the tractor's reading for it is 62 and that count four times.
type Run {
  bench: Bench,
  spoke_at: Map<Side, MonotonicTime>,
  may_ask: Bool = true,
  ask_count: Int = 0,
  forwarded: List<(Text, Text)> = [],  // each request's number and count
  open: OpenRequest? = none,
}

type OpenRequest { tag: Int, count: Text, progress_at: MonotonicTime, reading: Text = "" }

fn Run.say(edit self, side: Side, line: Str) {
  @spoke_at[side] = @bench.now
  @bench.say(side, line)
}

fn Run.answer(edit self, requests_back: Int, line: fn(Str, Str) -> Text) {
  (number, count) = @forwarded.get(@forwarded.size - 1 - requests_back) else return
  if edit @open is some(open) and open.count == count { open.progress_at = @bench.now }
  @say(:tractor, line(number, count))
}

fn Run.apply(edit self, event: Event) {
  match event {
    :ask(tag) => {
      @ask_count += 1
      count = @ask_count.hex(4)
      if @may_ask and @open is none { @open = OpenRequest { tag, count, progress_at: @bench.now } }
      @say(:tool, "request {tag} 22{count}")
    }
    :cancel(tag) => @say(:tool, "cancel {tag}")
    :next(tag) => @say(:tool, "next {tag}")
    :answer(back, false) => @answer(back, (number, count) => "reply {number} 9 62{count.repeat(4)}")
    :answer(back, true) => @answer(back, (number, count) => "reply {number} 9 62{count}")
    :finish_answer(back) => @answer(back, (number, count) => "part {number} {count.repeat(3)}")
    :ask_to_wait => @answer(0, (number, _) => "reply {number} 3 7f2278")
    :here(side) => @say(side, "here")
    :redial(side) => {
      @bench.leave(side)
      if side is :tool { @open = none }
      @may_ask = false
      @spoke_at[side] = @bench.now
      @bench.join(side, if side is :tool { tool_fields } else { tractor_fields })
      @bench.wait(1s)
    }
    :start(fits) => {
      @may_ask = fits
      @say(:tool, if fits { "start read" } else { "start key,deadline=1,work=2" })
    }
    :pause(:blink) => @bench.wait(30ms)
    :pause(:moment) => @bench.wait(1500ms)
    :pause(:ages) => @bench.wait(5s)
  }
}

fn Run.check(edit self, side: Side, at: MonotonicTime, line: Str) {
  match line.words().list() {
    ["here", hex] => {
      expect hex == if side is :tool { "7e00" } else { "3e80" }
      expect at < (@spoke_at.get(side.other()) else panic("both have spoken")) + silence
    }
    ["request", number, hex] => {
      expect hex == "22{@open?.count else "none"}"
        and not @forwarded.any(each => each.1 == hex[2..])
      @forwarded.push((number, hex[2..]))
    }
    ["wait", tag, hex] => {
      open = @open else panic("nothing to wait for")
      expect tag == "{open.tag}" and hex == "7f2278" and at < open.progress_at + silence
    }
    ["reply", tag, "9", hex] | ["part", tag, hex] => {
      edit open = @open else panic("nothing was asked")
      open.reading.add(hex)
      expect tag == "{open.tag}" and "62{open.count.repeat(4)}".starts_with(open.reading)
      if open.reading.size == 18 { @open = none }
    }
    ["failed", tag, _] => expect tag == "{@open.take()?.tag else -1}"
    else => expect line.cut(' ').0 is not "reply"
  }
}

const tool_fields = "idle=1000 frame=4 gap=20 block=2"
const tractor_fields = "idle=2000"

test "nothing is invented, misdelivered or covered for too long" (events: List<Event>) {
  bench = Bench.started(tool_fields, tractor_fields)
  var run = Run {
    bench,
    spoke_at: Map.of_pairs([(Side.tool, bench.now), (Side.tractor, bench.now - 1s)]),
  }

  // At the end, the open request has to come to an end too, one way or the other.
  ending: List<Event> = [:pause(:blink), :next(0), :next(1), :next(2), :pause(:ages)]
  for event in events + ending {
    run.apply(event)
    for (side, at, line) in replace(edit run.bench.heard, []) { run.check(side, at, line) }
  }

  expect run.open is none
}
