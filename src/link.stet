// One tool, one tractor, and all that passes between them. Nothing here waits or reads the clock.

pub type Side = tool | tractor

// Why the relay hangs up on a side.
pub type Goodbye = bad | denied | later | taken | silent | full | shutdown

pub type Link { has_tool: Bool = false, has_tractor: Bool = false }

pub fn Link.new() -> Link { Link {} }

// Seats a side that has dialed in, or returns why it can't.
pub fn Link.join(edit self, side: Side) -> Goodbye? {
  edit is_taken = if side is :tool { @has_tool } else { @has_tractor }
  if is_taken { return :taken }
  is_taken = true
  none
}

pub fn Link.leave(edit self, side: Side) {
  match side {
    :tool => @has_tool = false
    :tractor => @has_tractor = false
  }
}
