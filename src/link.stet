// One tool, one tractor, and all that passes between them. Nothing here waits or reads the clock.
import ./description { Expectations, Hello, Side }
import ./end { End }
import ./procedure { Conditions, Step }
import ./protocol { Command, Goodbye, Notice }

type Tool {
  end: End,
  expectations: Expectations,
  procedure: List<Step>? = none,  // the one that's running
}

fn Tool.conditions(self, tractor: End, now: MonotonicTime) -> Conditions {
  Conditions {
    tool: @end.description,
    expectations: @expectations,
    tool_delay: @end.leg.delay(now),
    tractor: tractor.description,
    tractor_delay: tractor.leg.delay(now),
  }
}

pub type Link {
  tool: Tool? = none,
  tractor: End? = none,
  is_linked: Bool = false,  // Both sides are here, and have been told that both legs are measured.
}
  // Both sides mean the same by each message that the relay may make up.
  claim if @tool is some(tool) and @tractor is some(tractor) {
    tool.end.description.vocabulary == tractor.description.vocabulary
  }

pub fn Link.new() -> Link { Link {} }

fn Link.end(self, side: Side) -> edit End? {
  match side {
    :tool => (try @tool).end
    :tractor => try @tractor
  }
}

fn Link.tell_both(edit self, notice: Notice) {
  if edit @tool is some(tool) { tool.end.tell(notice) }
  if edit @tractor is some(tractor) { tractor.tell(notice) }
}

// ## Coming and going

// Seats a side that has dialed in, or returns why it can't.
pub fn Link.join(edit self, hello: Hello) -> Goodbye? {
  match hello {
    :tool(description, expectations) => {
      if @tool is not none { return :taken }
      if @tractor is some(tractor) and not tractor.agrees_with(description) { return :disagree }
      @tool = Tool { end: End.new(description), expectations }
    }
    :tractor(description) => {
      if @tractor is not none { return :taken }
      if @tool is some(tool) and not tool.end.agrees_with(description) { return :disagree }
      @tractor = End.new(description)
    }
  }

  none
}

pub fn Link.leave(edit self, side: Side) {
  match side {
    :tool => @tool = none
    :tractor => {
      @tractor = none
      @end_procedure()  // The next tractor comes over a leg that this wasn't judged for.
    }
  }

  if @is_linked { @tell_both(:unlinked) }
  @is_linked = false
}

fn Link.link_if_measured(edit self) {
  tool = @tool else return
  tractor = @tractor else return
  if @is_linked or not tool.end.leg.is_measured() or not tractor.leg.is_measured() { return }
  @tell_both(:linked(tool.end.leg.slowest(), tractor.leg.slowest()))
  @is_linked = true
}

// ## From a side

pub fn Link.receive(edit self, side: Side, command: Command, now: MonotonicTime) {
  match command {
    :pong(number) => {
      if edit @end(side) is some(end) { end.leg.pong(number, now) }
      @link_if_measured()
    }
    :start(steps) => @start_procedure(steps, now)
    :end => @end_procedure()
  }
}

// The last procedure ends even if this one is refused, or its requests would pass as the last
// one's.
fn Link.start_procedure(edit self, steps: [Step], now: MonotonicTime) {
  edit tool = @tool else return
  tool.procedure = none
  tractor = @tractor else return tool.end.tell(:not_started(:unlinked))
  if not @is_linked { return tool.end.tell(:not_started(:unlinked)) }

  shortfalls = tool.conditions(tractor, now).shortfalls(steps)
  for shortfall in shortfalls { tool.end.tell(:too_slow(shortfall)) }
  if not shortfalls.is_empty() { return tool.end.tell(:not_started(:slow)) }
  tool.procedure = copy steps
  tool.end.tell(:started)
}

fn Link.end_procedure(edit self) {
  if edit @tool is some(tool) { tool.procedure = none }
}

// ## To a side

pub fn Link.take_notices(edit self, side: Side, now: MonotonicTime) -> List<Notice> {
  edit end = @end(side) else return []
  end.take_notices(now)
}

// When there's next something to do for `side`, unless a command changes that.
pub fn Link.wake_time(self, side: Side) -> MonotonicTime {
  @end(side)?.notice_time() else MonotonicTime.distant_future()
}
