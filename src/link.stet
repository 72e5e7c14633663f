// One tool, one tractor, and all that passes between them. Nothing here waits or reads the clock.
import ./description { Description, Expectations, Hello, Side }

// Why the relay hangs up on a side.
pub type Goodbye = bad(part: Text) | denied | later | taken | disagree | silent | full | shutdown

// What the relay keeps for either side.
type End { description: Description }

type Tool { end: End, expectations: Expectations }

pub type Link { tool: Tool? = none, tractor: End? = none }
  // Both sides mean the same by each message that the relay may make up.
  claim if @tool is some(tool) and @tractor is some(tractor) {
    tool.end.description.vocabulary == tractor.description.vocabulary
  }

pub fn Link.new() -> Link { Link {} }

// Seats a side that has dialed in, or returns why it can't.
pub fn Link.join(edit self, hello: Hello) -> Goodbye? {
  match hello {
    :tool(description, expectations) => {
      if @tool is not none { return :taken }
      if @tractor is some(tractor) and not tractor.agrees_with(description) { return :disagree }
      @tool = Tool { end: End { description }, expectations }
    }
    :tractor(description) => {
      if @tractor is not none { return :taken }
      if @tool is some(tool) and not tool.end.agrees_with(description) { return :disagree }
      @tractor = End { description }
    }
  }

  none
}

fn End.agrees_with(self, other: Description) -> Bool { @description.vocabulary == other.vocabulary }

pub fn Link.leave(edit self, side: Side) {
  match side {
    :tool => @tool = none
    :tractor => @tractor = none
  }
}
