// Decides whether a procedure can meet its deadlines over the link as it was measured and
// described.
import ./description { Description, Expectations }
import ./fields {
  Fields, Malformed, ReplySize, RequestSize, Span, max_message_size, max_reply_size, parse_name,
}
import ./timing { with_margin }

// One exchange between the tool and the tractor.
pub data Step {
  name: Text,
  deadline: Span?,  // for the whole exchange. No "please wait" extends it.
  work: Span,       // how much of that the devices themselves take
  request_size: RequestSize,
  reply_size: ReplySize,
}

// Reads a step such as "unlock,deadline=500,work=20".
pub fn Step.parse(word: Str) -> Step {
  parts = word.split(',').list()
  [first, ..] = parts else fail Malformed { part: "step" }
  name = parse_name(first, "step")
  var given = Fields.parse(parts[1..])
  step = Step {
    name,
    deadline: if given.has("deadline") { given.span("deadline", 1ms) } else { none },
    work: if given.has("work") { given.span("work", 0s) } else { 0s },
    request_size: if given.has("sends") { given.number("sends", 1, max_message_size) } else { 1 },
    reply_size: if given.has("bytes") { given.number("bytes", 1, max_reply_size) } else { 1 },
  }

  given.finish()
  step
}

// The two sides, and the round trip that was measured to each.
pub data Conditions {
  tool: read Description,
  expectations: Expectations,
  tool_delay: Duration,
  tractor: read Description,
  tractor_delay: Duration,
}

pub type Subject = step(name: Text) | timer(name: Text)

pub Subject is Shown {
  fn text(self) -> Text {
    match self {
      :step(name) => "step {name}"
      :timer(name) => "timer {name}"
    }
  }
}

// A limit that the link is too slow for.
pub data Shortfall { subject: Subject, needed: Duration, allowed: Duration }

// A step takes a round trip on each leg, its own work, the time for its bytes on the tractor's leg,
// and the playing of its reply. The gaps get a margin too, since the relay never cuts one short and
// so each runs a little over.
pub fn Conditions.time_for(self, step: Step) -> Duration {
  claim if 0s <= @tool_delay and 0s <= @tractor_delay {
    result >= @tool_delay + @tractor_delay + step.work
  }

  // What's left after the round trips and the work is enough for the step's bytes.
  claim every time: Duration {
    if 0s <= @tool_delay
        and 0s <= @tractor_delay
        and result <= 24h
        and time >= result - (@tool_delay + @tractor_delay + step.work) {
      step.crosses_within(time, @tractor)
    }
  }

  claim if @has_real_delays() {
    result.micros()
      == @micros_for(
        step,
        with_margin(@tool_delay),
        with_margin(@tractor_delay),
        with_margin(@expectations.pace.gap),
      ) + @transfer_micros(step) * 5 / 4
  }

  // The harms: a step that starts and is late, and one that's refused with a quarter to spare.
  claim if @has_real_delays() {
    bare = @micros_for(step, @tool_delay, @tractor_delay, @expectations.pace.gap)
      + @transfer_micros(step)
    bare <= result.micros() and 4 * result.micros() <= 5 * bare
  }

  tool_trip = with_margin(@tool_delay)
  pace = @expectations.pace
  gap = with_margin(pace.gap)
  gaps = (step.reply_size - 1) / pace.frame
  pauses = if pace.block is some(block) { gaps / block } else { 0 }
  proof margin_adds_up(pace.gap, gaps - pauses)
  proof margin_adds_up(max(pace.gap, @tool_delay), pauses)
  tool_trip
    + with_margin(@tractor_delay)
    + step.work
    + @tractor.crossing_time(step.request_size + step.reply_size)
    + gap * (gaps - pauses)
    + max(gap, tool_trip) * pauses
}

// A quarter more on each of many waits is at most a quarter more on all of them.
proof fn margin_adds_up(wait: Duration, count: Int) {
  claim if 0s <= wait <= 24h and count >= 0 {
    bare = wait.micros() * count
    padded = with_margin(wait).micros() * count
    bare <= padded and 4 * padded <= 5 * bare
  }
}

// Durations stop growing at 36,000 years. No step reaches that with round trips of up to a day.
spec fn Conditions.has_real_delays(self) -> Bool {
  0s <= @tool_delay <= 24h and 0s <= @tractor_delay <= 24h
}

// A step takes a trip to each side, and a gap between the frames of a block. Between two blocks,
// the gap runs while the tool's `next` is on its way.
spec fn Conditions.micros_for(
  self,
  step: Step,
  tool_trip: Duration,
  tractor_trip: Duration,
  gap: Duration,
) -> Int {
  pace = @expectations.pace
  frames = step.reply_size.ceil_div(pace.frame)
  blocks = if pace.block is some(block) { frames.ceil_div(block) } else { 1 }
  tractor_trip.micros()
    + step.work.micros()
    + tool_trip.micros()
    + gap.micros() * (frames - blocks)
    + max(gap, tool_trip).micros() * (blocks - 1)
}

// The time for both of a step's messages at the tractor's rate, in whole microseconds.
spec fn Conditions.transfer_micros(self, step: Step) -> Int {
  @tractor.transfer_micros(step.request_size + step.reply_size)
}

// The tractor's leg, as it was described, carries both of the step's messages within `time`.
pub spec fn Step.crosses_within(self, time: Duration, tractor: Description) -> Bool {
  tractor.carries(@request_size + @reply_size, time)
}

pub spec fn Conditions.allow(self, steps: [Step]) -> Bool {
  tool_trip = with_margin(@tool_delay)
  tractor_trip = with_margin(@tractor_delay)
  tool_trip <= @expectations.answer
    and tool_trip <= @expectations.patience
    and (if @tool.idle is some(idle) { tool_trip <= idle })
    and (if @tractor.idle is some(idle) { tractor_trip <= idle })
    and max(tool_trip, tractor_trip) <= min(@tool.silence, @tractor.silence)
    and every step in steps {
      crossing = @tractor.transfer_micros(step.request_size) * 5 / 4
      crossing <= min(@tool.silence, @tractor.silence).micros()
        and (if @tractor.idle is some(idle) { crossing <= idle.micros() })
        and if step.deadline is some(deadline) { @time_for(step) <= deadline }
    }
}

// Returns each limit that a procedure would miss. It may start if there are none.
pub fn Conditions.shortfalls(self, steps: [Step]) -> List<Shortfall> {
  claim result.is_empty() == @allow(steps)

  @timer_shortfalls(steps)
    + steps.filter_map(step => shortfall(:step(step.name), @time_for(step), step.deadline))
}

// The relay keeps a side's timers itself, so each of them only has to outlast that side's leg. No
// other message reaches the tractor while a request crosses, so its timers have to outlast that
// too.
fn Conditions.timer_shortfalls(self, steps: [Step]) -> List<Shortfall> {
  tool_trip = with_margin(@tool_delay)
  crossings = steps.map(step => @tractor.crossing_time(step.request_size))
  tractor_time = max(with_margin(@tractor_delay), crossings.max() else 0s)
  [
    shortfall(:timer("answer"), tool_trip, @expectations.answer),
    shortfall(:timer("patience"), tool_trip, @expectations.patience),
    shortfall(:timer("tool-idle"), tool_trip, @tool.idle),
    shortfall(:timer("tractor-idle"), tractor_time, @tractor.idle),
    shortfall(:timer("silence"), max(tool_trip, tractor_time), @tool.silence_with(@tractor)),
  ].filter_map(found => found)
}

fn shortfall(take subject: Subject, needed: Duration, limit: Duration?) -> Shortfall? {
  allowed = try limit
  if needed > allowed { Shortfall { subject, needed, allowed } } else { none }
}
